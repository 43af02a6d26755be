// A plain version of the mainland's receiving and computing. The base's estimates rest on what the
// mainland says of its speed, its progress and its receipts, so this checks that it's all true.
import ../chain { Site }
import ../frame { Frame, Progress }
import ../ledger { Publication }
import ../node { FinishedStep }
import ../scenario { Scenario }
import ../spans { Span }
import ../units { Minutes }
import ./audit { Tap }
import ./model

// What the mainland has of one chain.
data Held {
  arrived: Map<Size, List<Span>> = Map(),  // by stage
  progress: Progress? = none,
  is_published: Bool = false,
}

pub type MainlandShadow {
  world: Scenario,
  chains: List<Held>,
  pub readonly finished_steps: Map<Size, List<FinishedStep>> = Map(),
  pub readonly published: List<Publication> = [],
}

pub fn MainlandShadow.new(take world: Scenario) -> MainlandShadow {
  MainlandShadow { chains: world.setup.chains.map(_ => Held {}), world }
}

pub fn MainlandShadow.follow(edit self, tap: Tap) {
  for id, described in @world.setup.chains {
    if model.is_wanted(described, tap.minute) { continue }
    @chains[id] = Held { is_published: @chains[id].is_published }
  }

  if tap.sent.first_where(each => each.to == :base) is some(sent) { @check_news(sent.frame) }
  @work(tap.minute)
  for delivery in tap.arrived {
    if delivery.to == :mainland { @receive(tap.minute + 1, delivery.frame) }
  }
}

fn MainlandShadow.check_news(self, news: Frame) {
  expect news.speed == model.speed_at(@world.trouble, :machines(:mainland), news.sent_at)
  expect news.published.all(id => @chains[id].is_published)
  for id, held in @chains {
    expect news.statuses.any(each => each.chain == id)
      == (not held.arrived.is_empty() and not held.is_published)
    status = news.statuses.first_where(each => each.chain == id) else continue
    expect status.progress == held.progress
    expect status.received.size == held.arrived.size
    for stage, arrived in held.arrived {
      receipt = status.received[stage].spans
      either = model.covered(receipt + arrived)
      expect model.covered(receipt) == either and model.covered(arrived) == either
    }
  }
}

fn MainlandShadow.work(edit self, minute: Minutes) {
  var busy = 0
  for id in 0..@chains.size {
    progress = @chains[id].progress else continue
    step = @world.setup.chains[id].steps.get(progress.stage) else continue
    if @chains[id].is_published or busy == @world.setup.mainland_machines { continue }
    busy += 1
    work = progress.work + model.speed_at(@world.trouble, :machines(:mainland), minute)
    if work < 100 * step.mainland_time {
      @chains[id].progress = Progress { stage: progress.stage, work }
    } else {
      finished = FinishedStep { step: progress.stage, at: minute + 1 }
      @finished_steps.get_or_insert(id, []).push(finished)
      @reach(id, progress.stage + 1, minute + 1, :mainland)
    }
  }
}

fn MainlandShadow.receive(edit self, now: Minutes, delivered: Frame) {
  for id in delivered.published { @chains[id].is_published = true }
  for chunk in delivered.chunks {
    if not model.is_wanted(@world.setup.chains[chunk.chain], now - 1) { continue }
    edit held = @chains[chunk.chain]
    if held.is_published { continue }
    held.arrived.get_or_insert(chunk.stage, []).push(chunk.span)
    size = model.size_at(@world.setup.chains[chunk.chain], chunk.stage)
    is_further = chunk.stage > (held.progress?.stage else -1)
    if is_further and model.covered(held.arrived[chunk.stage]) == size {
      @reach(chunk.chain, chunk.stage, now, :base)
    }
  }
}

fn MainlandShadow.reach(edit self, id: Size, stage: Size, at: Minutes, computed_at: Site) {
  @chains[id].progress = Progress { stage }
  described = @world.setup.chains[id]
  if stage == described.steps.size and described.readers == :mainland {
    @chains[id].is_published = true
    @published.push(Publication { chain: id, at, computed_at })
  }
}
