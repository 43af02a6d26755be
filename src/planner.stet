// The base's decisions: it estimates every split of every unfinished chain.
import ./chain { ChainId, Site, Stage }
import ./forecast { Forecast, Leg, Route }
import ./frame { Progress }
import ./job { Job }
import ./plan { Estimate, Plan, is_sooner }
import ./units { Minutes }

pub data Choice { split: Stage, finish: Minutes? }

// `dropped` is the plan before, as it was estimated at the same moment as `chosen`.
pub data Decision { chain: ChainId, dropped: Choice?, chosen: Choice }

// `jobs` has the most urgent first. The result has the plans that are new or have changed.
pub fn review(edit jobs: [Job], take forecast: Forecast, now: Minutes) -> List<Decision> {
  var decisions = List<Decision>()
  for edit each in jobs {
    if decide(edit each, forecast, now) is some(decision) { decisions.push(decision) }
    forecast.book(route_for(each, each.goal(), now))
  }

  decisions
}

fn decide(edit job: Job, forecast: Forecast, now: Minutes) -> Decision? {
  claim if result is none { job.plan == old job.plan }
  claim if result is some(decision) {
    job.plan?.split == decision.chosen.split and (old job.plan)?.split == decision.dropped?.split
  }

  // Both figures are estimated afresh, from the same state.
  claim if result is some(decision) and decision.dropped is some(dropped) {
    is_sooner(decision.chosen.finish, dropped.finish)
      and decision.chosen.finish == estimate(old job, decision.chosen.split, forecast, now).finish
      and dropped.finish == estimate(old job, dropped.split, forecast, now).finish
  }

  // No split is overlooked.
  claim every split in 0..=job.chain.steps.size {
    not is_sooner(
      estimate(old job, split, forecast, now).finish,
      estimate(old job, job.goal(), forecast, now).finish,
    )
  }

  estimates =
    List.filled_by(job.chain.last_stage() + 1, split => estimate(job, split, forecast, now))
  dropped = job.plan.map(current => choice(current, estimates))
  var revised = job.plan else Plan(estimates)
  revised.revise(estimates)
  if job.plan == revised { return none }
  job.plan = revised
  Decision { chain: job.id, dropped, chosen: choice(revised, estimates) }
}

fn estimate(job: Job, split: Stage, forecast: Forecast, now: Minutes) -> Estimate {
  route = route_for(job, split, now)
  Estimate { finish: forecast.finish_of(route), link_bytes: route.link_bytes() }
}

fn choice(chosen: Plan, estimates: [Estimate]) -> Choice {
  Choice { split: chosen.split, finish: estimates[chosen.split].finish }
}

// What's left to do under this split. Work that's done and bytes that are sent aren't in it.
fn route_for(job: Job, split: Stage, now: Minutes) -> Route {
  if job.is_handed_over(split) and job.peer is some(peer) {
    return Route { start: peer.as_of, legs: mainland_legs(job, peer.progress) }
  }

  progress = job.progress else panic("the base holds every dataset")
  at_base = compute_leg(job, :base, progress, split)
  if not job.has_to_ship(split) { return Route { start: now, legs: [at_base] } }

  onward = mainland_legs(job, Progress { stage: split })
  var unsent: Int = job.chain.size_at(split)
  if job.uploads.get(split) is some(upload) {
    unsent = upload.unsent_bytes()

    // A window may close before the last piece is confirmed. The mainland has probably begun.
    if unsent == 0 and upload.last_sent_at() is some(sent_at) {
      return Route { start: sent_at + 1, legs: onward }
    }
  }

  Route { start: now, legs: [at_base, Leg.ship(:mainland, unsent)] + onward }
}

fn mainland_legs(job: Job, from: Progress) -> List<Leg> {
  last = job.chain.last_stage()
  var legs: List<Leg> = [compute_leg(job, :mainland, from, last)]
  if job.chain.readers == :base {
    arrived = if job.received.get(last) is some(received) { received.count() } else { 0 }
    legs.push(:ship(:base, job.chain.size_at(last) - arrived))
  }

  legs
}

fn compute_leg(job: Job, site: Site, from: Progress, goal: Stage) -> Leg {
  if from.stage >= goal { return :compute(site, []) }
  var work_of_steps = job.chain.steps[from.stage..goal].map(step => step.work_at(site))
  work_of_steps[0] -= from.work
  :compute(site, work_of_steps)
}
