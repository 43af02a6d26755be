// The base's decisions: it estimates every split of every unfinished chain.
import ./chain { ChainId, Stage }
import ./forecast { Forecast, Route, Work }
import ./frame { Progress }
import ./job { Job }
import ./plan { Estimate, Plan, is_sooner }
import ./units { Minutes, horizon }

pub data Choice { split: Stage, finish: Minutes? }

// `dropped` is the plan before, as it was estimated at the same moment as `chosen`.
pub data Decision { chain: ChainId, dropped: Choice?, chosen: Choice }

// `jobs` has the most urgent first. The result has the plans that are new or have changed.
pub fn review(edit jobs: [Job], take forecast: Forecast, now: Minutes) -> List<Decision> {
  var decisions = List<Decision>()
  for edit each in jobs {
    needs_deciding = each.published_at is none and not keeps_waiting(each, forecast, now)
    if needs_deciding and decide(edit each, forecast, now) is some(decision) {
      decisions.push(decision)
    }

    book(each, edit forecast, now)
  }

  decisions
}

// Books all that the chain will use, so that less urgent ones are estimated around it.
fn book(job: Job, edit forecast: Forecast, now: Minutes) {
  // A chain holds others up only until it expires, and the forecast ends at the horizon.
  until = min(job.chain.expiry() else horizon, horizon)
  if leftover_route(job) is some(leftover) {
    forecast.book(leftover, min(leftover_ends(job, forecast, now) else until, until))
  }

  forecast.book(route_for(job, job.goal(), now), until)
}

// Whether the plan only needs its result to come south, and the base couldn't compute it sooner. A
// queue of such results is reviewed at every frame, and this is much quicker than `decide`.
fn keeps_waiting(job: Job, forecast: Forecast, now: Minutes) -> Bool {
  require job.site == :base

  // No split is overlooked.
  claim every split in 0..=job.chain.steps.size {
    if result
        and estimate(job, split, forecast, now) returns other
        and estimate(job, job.goal(), forecast, now) returns planned {
      not is_sooner(other.finish, planned.finish)
    }
  }

  last = job.chain.last_stage()
  if not job.is_awaiting_result() or job.goal() >= last or job.has_to_ship(last) { return false }
  (some(progress), some(peer)) = (job.progress, job.peer) else return false
  forecast.comes_south_first(
    peer.as_of,
    result_bytes_left(job),
    now,
    work_left(job, progress, last),
  )
}

fn decide(edit job: Job, forecast: Forecast, now: Minutes) -> Decision? {
  require job.published_at is none
  claim if result is none { job.plan == old job.plan }
  claim if result is some(decision) {
    job.plan?.split == decision.chosen.split and (old job.plan)?.split == decision.dropped?.split
  }

  // Both figures are estimated afresh, from the same state.
  claim if result is some(decision) and decision.dropped is some(dropped) {
    is_sooner(decision.chosen.finish, dropped.finish)
      and decision.chosen.finish == estimate(old job, decision.chosen.split, forecast, now).finish
      and dropped.finish == estimate(old job, dropped.split, forecast, now).finish
  }

  // No split is overlooked.
  claim every split in 0..=job.chain.steps.size {
    not is_sooner(
      estimate(old job, split, forecast, now).finish,
      estimate(old job, job.goal(), forecast, now).finish,
    )
  }

  estimates = estimate_each(job, forecast, now)
  dropped = job.plan.map(current => choice(current, estimates))
  var revised = job.plan else Plan(estimates)
  revised.revise(estimates)
  if job.plan == revised { return none }
  job.plan = revised
  Decision { chain: job.id, dropped, chosen: choice(revised, estimates) }
}

fn estimate_each(job: Job, forecast: Forecast, now: Minutes) -> List<Estimate> {
  claim result.size == job.chain.steps.size + 1
  claim every split, each in result { each == estimate(job, split, forecast, now) }

  // The splits that the mainland is past all come to the same thing.
  var estimates = List.filled(job.chain.last_stage() + 1, estimate(job, 0, forecast, now))
  for split in 1..estimates.size {
    if not job.is_handed_over(split) { estimates[split] = estimate(job, split, forecast, now) }
  }

  estimates
}

fn estimate(job: Job, split: Stage, forecast: Forecast, now: Minutes) -> Estimate {
  route = route_for(job, split, now)
  Estimate { finish: forecast.finish_of(route), link_bytes: route.link_bytes() }
}

fn choice(chosen: Plan, estimates: [Estimate]) -> Choice {
  Choice { split: chosen.split, finish: estimates[chosen.split].finish }
}

// What's left to do under this split. Work that's done and bytes that are sent aren't in it.
fn route_for(job: Job, split: Stage, now: Minutes) -> Route {
  if route_with_mainland(job, split) is some(route) { return route }
  first = base_route(job, split, now)
  if not job.has_to_ship(split) { return first }
  onward = mainland_route(job, Progress { stage: split }, now)
  Route { ..first, on_mainland: onward.on_mainland, bytes_south: onward.bytes_south }
}

// What the mainland is doing, if it needs nothing more from the base to go on from this stage.
fn route_with_mainland(job: Job, stage: Stage) -> Route? {
  if not job.has_to_ship(stage) { return none }
  if job.is_handed_over(stage) and job.peer is some(peer) {
    return mainland_route(job, peer.progress, peer.as_of)
  }

  // A window may close before the last piece is confirmed. The mainland has probably begun.
  upload = try job.uploads.get(stage)
  if upload.unsent_bytes() > 0 { return none }
  sent_at = try upload.last_sent_at()
  mainland_route(job, Progress { stage }, sent_at + 1)
}

// What the mainland carries on with from an earlier plan. It holds up less urgent chains.
fn leftover_route(job: Job) -> Route? {
  // A review misses nothing by leaving out the dormant jobs.
  claim if job.is_dormant() { result is none }

  if job.is_handed_over(job.goal()) { return none }  // That's this plan's route too.
  for stage in reverse 0..job.goal() {
    if route_with_mainland(job, stage) is some(route) { return route }
  }

  none
}

// The mainland drops that when it gets this plan's data, or hears that the result is published.
fn leftover_ends(job: Job, forecast: Forecast, now: Minutes) -> Minutes? {
  if route_with_mainland(job, job.goal()) is some(route) { return route.start }

  // If a frame has come south since the base published, one has probably taken the news north.
  if job.published_at is some(minute) and job.peer is some(peer) and peer.as_of >= minute {
    return peer.as_of + 1
  }

  base_done = try forecast.finish_of(base_route(job, job.goal(), now))
  if job.has_to_ship(job.goal()) { base_done } else { forecast.heard_by(base_done) }
}

fn base_route(job: Job, split: Stage, start: Minutes) -> Route {
  progress = job.progress else panic("the base holds every dataset")
  var route = Route { start, at_base: work_left(job, progress, split) }
  if job.has_to_ship(split) {
    route.bytes_north = job.uploads.get(split)?.unsent_bytes() else job.chain.size_at(split)
  }

  route
}

fn mainland_route(job: Job, from: Progress, start: Minutes) -> Route {
  var route = Route { start, on_mainland: work_left(job, from, job.chain.last_stage()) }
  if job.chain.readers == :base { route.bytes_south = result_bytes_left(job) }
  route
}

fn result_bytes_left(job: Job) -> Int {
  last = job.chain.last_stage()
  arrived = if job.received.get(last) is some(received) { received.count() } else { 0 }
  job.chain.size_at(last) - arrived
}

fn work_left(job: Job, from: Progress, goal: Stage) -> Work {
  if from.stage >= goal { return Work {} }
  Work { steps: job.chain.steps[from.stage..goal], done: from.work }
}
