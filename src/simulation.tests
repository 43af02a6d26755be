// Ways for other tests to step through a run, and a test that needs a Simulation's insides. Most
// whole runs are tested in stories/ and random_runs/.
import ./chain { Chain }
import ./models/audit { Tap }
import ./random_runs/worlds
import ./samples { decisions_in }
import ./scenario { Trouble }
import ./units { horizon }

// Carries on past the run's end.
pub fn go_on_for(edit ended: Simulation, minutes: Int) {
  for _ in 0..minutes { ended.tick() }
}

// Runs as `run` does, and shows `watch` all that was on the link in each minute.
pub fn run_tapped(
  world: Scenario,
  seed: Int,
  watch: fn(Tap, Simulation),
  extra_minutes: Int = 0,
) -> Simulation {
  var running = Simulation(world, seed), extra_left = extra_minutes
  while running.now < world.time_limit {
    if running.is_finished() {
      if extra_left == 0 { break }
      extra_left -= 1
    }

    tap = running.tapped_tick()
    watch(tap, running)
  }

  running
}

fn frames_on(take link: Network) -> List<network.Delivery> { link.deliver(horizon) }

// The link forgets the frames that it loses, so this runs the minute over one that loses none.
fn frames_about_to_be_sent(take twin: Simulation) -> List<network.Delivery> {
  twin.link = Network(Trouble {}, 0)
  twin.run_nodes()
  frames_on(twin.link)
}

fn Simulation.tapped_tick(edit self) -> Tap {
  minute = @now
  sent = frames_about_to_be_sent(self)
  @run_nodes()
  in_flight = frames_on(@link)
  @deliver_frames()
  Tap {
    minute,
    sent,
    carried: in_flight.filter(each => each.frame.sent_at == minute),
    arrived: in_flight.filter(each => each.due == @now),
  }
}

// Collecting one more dataset, which is the least urgent, forces a review and holds nothing up.
test "once it has heard from the mainland, the base has no plan that a review would change" {
  set_time_limit(120s)
  is_iced = each(false, true)
  for seed in 0..1000 {
    var world = worlds.stormy(seed)
    if is_iced { world = worlds.iced(world, seed) }
    world.setup.chains.push(Chain { ..world.setup.chains[4], collected: horizon })
    var running = Simulation(world, seed), has_heard = false
    while running.now < world.time_limit and running.all_published().size < 5 {
      var prompted: Simulation? = if has_heard { copy running } else { none }
      running.run_nodes()
      if edit prompted is some(twin) {
        twin.base.collect(5)
        twin.run_nodes()
        expect (seed, twin.now, decisions_in(twin).filter(each => each.chain != 5))
          == (seed, running.now, decisions_in(running))
      }

      has_heard = frames_on(running.link).any(each => each.to == :base and each.due == running.now)
      running.deliver_frames()
    }
  }
}
