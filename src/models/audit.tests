// Checks the rules from outside the nodes, by tapping the link and reading their logs.
import ../base { LoggedDecision }
import ../chain { Site }
import ../frame { Chunk }
import ../network { Delivery, Usage }
import ../node { Node }
import ../scenario { Setup, Trouble }
import ../spans { Span }
import ../timetable { Pass }
import ../units { Minutes, horizon }
import ./model

// All that happened on the link in one minute.
pub data Tap {
  minute: Minutes,
  sent: List<Delivery>,     // every frame, once, even if it was then lost
  carried: List<Delivery>,  // the copies of those that are on their way
  arrived: List<Delivery>,  // as the minute ended
}

// One stage of one chain, at one site.
data Item { site: Site, chain: Int, stage: Int }
data Arrival { at: Int, span: Span }

pub type Audit {
  setup: Setup,
  trouble: Trouble,
  arrivals: Map<Item, List<Arrival>> = Map(),
  receipts: Map<Item, Set<Span>> = Map(),  // what the site has been told that the other one has
  pub readonly usage: List<Usage> = [],  // what the link's own meter should say
  pub readonly data_sent: Map<Size, Int> = Map(),  // and what it should say for each chain
}

pub fn Audit.new(take setup: Setup, take trouble: Trouble) -> Audit { Audit { setup, trouble } }

pub fn Audit.watch(edit self, tap: Tap) {
  expect tap.carried.all(
    carried => tap.sent.any(sent => sent.to == carried.to and sent.frame == carried.frame)
  )
  for to in Site.all { @check_reserve(tap, to) }
  for delivery in tap.sent {
    for chunk in delivery.frame.chunks {
      expect model.is_wanted(@setup.chains[chunk.chain], tap.minute)
      @check_is_needed(delivery.to.other(), chunk)
      @data_sent.get_or_insert(chunk.chain, 0) += chunk.span.end - chunk.span.start
    }
  }

  for delivery in tap.arrived { @record(delivery) }
}

// A window is open, and has room for all of the minute's frames beside its reserve, at the link's
// present speed. A site is silent only if there's no room for a header.
fn Audit.check_reserve(edit self, tap: Tap, to: Site) {
  bytes = tap.sent
    .filter(each => each.to == to)
    .sum(each => 1000 + each.frame.chunks.sum(chunk => chunk.span.end - chunk.span.start))
  speed = model.speed_at(@trouble, :link, tap.minute)
  if bytes == 0 {
    expect model.room_at(model.slowed(@setup, speed), tap.minute) == 0
    return
  }

  pass = model.pass_at(@setup, tap.minute) else panic("a frame was sent with no window open")
  expect 100 * (bytes.ceil_div(60) + pass.window.reserved) <= speed * pass.window.rate
  @meter(pass, to, bytes, not tap.carried.any(each => each.to == to))
}

fn Audit.meter(edit self, pass: Pass, to: Site, bytes: Int, is_lost: Bool) {
  if not @usage.any(each => each.pass == pass) { @usage.push(Usage { pass }) }
  edit used = @usage[@usage.size - 1]
  edit traffic = if to == :base { used.south } else { used.north }
  traffic.sent += bytes
  traffic.busiest_minute = max(traffic.busiest_minute, bytes)
  if is_lost { traffic.lost += bytes }
}

fn Audit.check_is_needed(self, sender: Site, chunk: Chunk) {
  known = @receipts.get(Item { site: sender, chain: chunk.chain, stage: chunk.stage }) else return
  expect known.all(span => span.end <= chunk.span.start or chunk.span.end <= span.start)
}

fn Audit.record(edit self, delivery: Delivery) {
  for chunk in delivery.frame.chunks {
    item = Item { site: delivery.to, chain: chunk.chain, stage: chunk.stage }
    @arrivals.get_or_insert(item, []).push(Arrival { at: delivery.due, span: chunk.span })
  }

  for status in delivery.frame.statuses {
    for stage, received in status.received {
      @receipts.get_or_insert(Item { site: delivery.to, chain: status.chain, stage }, Set())
        .extend(received.spans)
    }
  }
}

pub fn Audit.check_plans(self, log: [LoggedDecision]) {
  var splits = Map<Int, Size>()
  for logged in log {
    decision = logged.decision
    expect decision.dropped?.split == splits.put(decision.chain, decision.chosen.split)
    if decision.dropped is some(dropped) {
      expect decision.chosen.finish is some(finish) and finish < (dropped.finish else (horizon + 1))
    }
  }

  expect splits.size == @setup.chains.size
}

// Each step had its whole input for at least its running time, and each result was all there.
pub fn Audit.check_inputs(self, checked: Node) {
  for id, finished in checked.finished_steps {
    for each in finished {
      step = @setup.chains[id].steps[each.step]
      minutes = if checked.site == :base { step.base_time } else { step.mainland_time }
      expect @held(checked, id, each.step, each.at - minutes)
    }
  }

  for entry in checked.ledger.entries {
    expect checked.site == @setup.chains[entry.chain].readers
    expect @held(checked, entry.chain, @setup.chains[entry.chain].steps.size, entry.at)
  }
}

// No step ended, and no result was published, after its chain's expiry.
pub fn Audit.check_expiries(self, checked: Node) {
  for id, finished in checked.finished_steps {
    expect finished.all(each => model.is_wanted(@setup.chains[id], each.at - 1))
  }

  for entry in checked.ledger.entries {
    expect model.is_wanted(@setup.chains[entry.chain], entry.at - 1)
  }
}

fn Audit.held(self, holder: Node, id: Size, stage: Int, minute: Int) -> Bool {
  described = @setup.chains[id]
  if holder.site == :base and stage == 0 { return described.collected <= minute }
  was_computed = holder.finished_steps.get(id) is some(finished)
    and finished.any(each => each.step == stage - 1 and each.at <= minute)
  if was_computed { return true }

  arrivals = @arrivals.get(Item { site: holder.site, chain: id, stage }) else return false
  var reached = 0
  for arrival in arrivals.sorted_by(each => each.span.start) {
    if arrival.at <= minute and arrival.span.start <= reached {
      reached = max(reached, arrival.span.end)
    }
  }

  reached == model.size_at(described, stage)
}
