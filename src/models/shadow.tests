// A plain version of the base, which follows it through a run. From the frames on the link and the
// speeds that it measures, it works out when a review is due, every estimate, what to send and what
// to compute. It calls none of the program's functions, and never looks inside a node.
import ../base { LoggedDecision, Reason }
import ../chain { Chain, Site }
import ../frame { Frame, Progress }
import ../node { FinishedStep }
import ../planner { Choice, Decision }
import ../scenario { Scenario }
import ../spans { Span }
import ../units { Minutes }
import ./audit { Tap }
import ./diary { Agenda, Diary, Task }
import ./model

data Piece { stage: Int, span: Span, sent_at: Int }
data Report { progress: Progress, sent_at: Int }

// What the base knows of a chain that it or the mainland may still be working on.
data Known {
  id: Size,
  chain: Chain,
  split: Int? = none,
  progress: Progress = Progress { stage: 0 },
  mainland: Report? = none,
  awaited: List<Piece> = [],                // sent, with no word of it yet
  confirmed: Map<Int, List<Span>> = Map(),  // by stage
  result_here: List<Span> = [],
  has_sent_data: Bool = false,
  published_at: Int? = none,
}

pub type Shadow {
  world: Scenario,
  chains: List<Known> = [],
  reasons: Set<Reason> = Set(),
  base_speed: Int = 100,
  mainland_speed: Int = 100,
  link_speed: Int = 100,
  newest_frame: Int = -1,
  heard_at: Int? = none,  // in this window
  is_window_lost: Bool = false,
  pub readonly decisions: List<LoggedDecision> = [],
  pub readonly finished_steps: Map<Size, List<FinishedStep>> = Map(),
}

pub fn Shadow.new(take world: Scenario) -> Shadow { Shadow { world } }

pub fn Shadow.follow(edit self, tap: Tap) {
  @look_around(tap.minute)
  @listen(tap.minute)
  if Reason.all.first_where(each => @reasons.has(each)) is some(reason) {
    @review(tap.minute, reason)
    @reasons.clear()
  }

  if tap.sent.first_where(each => each.to == :mainland) is some(sent) { @check_sent(sent.frame) }
  @work(tap.minute)
  for delivery in tap.arrived {
    if delivery.to == :base { @receive(tap.minute, delivery.frame) }
  }
}

fn Shadow.look_around(edit self, now: Int) {
  for id, each in @world.setup.chains {
    if each.collected != now { continue }
    @chains.push(Known { id, chain: each })
    @chains.sort_by(known => known.id)
    @reasons.add(:new_dataset)
  }

  @chains.retain(known => model.is_wanted(known.chain, now))
  speed = model.speed_at(@world.trouble, :machines(:base), now)
  if replace(edit @base_speed, speed) != speed { @reasons.add(:base_speed) }
  link_speed = model.speed_at(@world.trouble, :link, now)
  if replace(edit @link_speed, link_speed) != link_speed { @reasons.add(:link_speed) }
}

// Judges the window that was open in the minute that has just ended.
fn Shadow.listen(edit self, now: Int) {
  pass = model.pass_at(@world.setup, now - 1) else return
  silence = now - (@heard_at else pass.opens)
  if silence == min(5, pass.closes - pass.opens) {
    @is_window_lost = true
    @reasons.add(:window_lost)
    for edit known in @chains { known.awaited.retain(piece => piece.sent_at < pass.opens) }
  }

  if now == pass.closes {
    @is_window_lost = false
    @heard_at = none
    @reasons.add(:window_closed)
  }
}

fn Shadow.review(edit self, now: Minutes, reason: Reason) {
  link_from = if @is_window_lost and model.pass_at(@world.setup, now) is some(pass) {
    pass.closes
  } else {
    now
  }

  var bookings = Diary(model.slowed(@world.setup, @link_speed), link_from)
  for index in 0..@chains.size {
    known = copy @chains[index]
    last = known.chain.steps.size
    options = List.filled_by(last + 1, split => @what_is_left(known, split, now))
    choices = List.filled_by(options.size, split => Choice {
      split,
      finish: bookings.finish(options[split]),
    })

    best = choices.min_by(each => (rank(each), options[each.split].bytes())) else panic("no split")
    dropped = known.split.map(split => choices[split])
    var chosen = if dropped is some(current) and rank(current) == rank(best) {
      current
    } else {
      best
    }

    if known.published_at is not none {
      chosen = choices[last]  // That's what happened, whatever the plan was.
    } else if chosen != dropped {
      decision = Decision { chain: known.id, dropped, chosen }
      @decisions.push(LoggedDecision { at: now, reason, decision })
    }

    @chains[index].split = chosen.split
    plan = options[chosen.split]
    expiry: Int? = known.chain.expires.map(expires => known.chain.collected + expires)
    if choices[..chosen.split].last_where(each => known.is_shipped(each.split)) is some(earlier) {
      ends = [overtaken_at(known, chosen.split, plan, bookings), expiry]
      bookings.book(options[earlier.split], ends.filter_map(end => end).min())
    }

    bookings.book(plan, expiry)
  }
}

// When the plan makes the mainland give up what it was sent before.
fn overtaken_at(known: Known, split: Int, plan: Agenda, bookings: Diary) -> Int? {
  if known.is_shipped(split) { return plan.start }
  if known.mainland is some(report) and known.published_at is some(at) and at <= report.sent_at {
    return report.sent_at + 1
  }

  if known.stays_here(split) { return bookings.next_frame(try bookings.finish(plan)) }
  sending = plan.tasks.find_where(task => task is :send_to(_, _)) else panic("the plan ships")
  try bookings.finish(Agenda { start: plan.start, tasks: plan.tasks[..sending + 1] })
}

fn rank(choice: Choice) -> Int { choice.finish else Int.max_value() }

fn Shadow.what_is_left(self, known: Known, split: Int, now: Int) -> Agenda {
  if known.is_with_mainland(split) and known.mainland is some(report) {
    return Agenda { start: report.sent_at, tasks: @mainland_tasks(known, report.progress) }
  }

  at_base = @computing(known.chain, :base, known.progress, split)
  if known.stays_here(split) { return Agenda { start: now, tasks: at_base } }

  onward = @mainland_tasks(known, Progress { stage: split })
  if known.unsent(split) == 0
      and known.awaited.last_where(each => each.stage == split) is some(last) {
    return Agenda { start: last.sent_at + 1, tasks: onward }
  }

  Agenda { start: now, tasks: at_base + [Task.send_to(:mainland, known.unsent(split))] + onward }
}

fn Shadow.mainland_tasks(self, known: Known, from: Progress) -> List<Task> {
  var tasks = @computing(known.chain, :mainland, from, known.chain.steps.size)
  if known.chain.readers == :base { tasks.push(:send_to(:base, known.result_missing())) }
  tasks
}

fn Shadow.computing(self, subject: Chain, site: Site, from: Progress, until: Int) -> List<Task> {
  speed = if site == :base { @base_speed } else { @mainland_speed }
  var tasks = List<Task>()
  for index, step in subject.steps {
    if not (from.stage <= index < until) { continue }
    var work = 100 * if site == :base { step.base_time } else { step.mainland_time }
    if index == from.stage { work -= from.work }
    tasks.push(if speed == 0 { :forever } else { :compute(site, (work + speed - 1) / speed) })
  }

  tasks
}

// The real base has to fill its frame with the most urgent data that is ready and still unsent.
fn Shadow.check_sent(edit self, sent: Frame) {
  present = model.slowed(@world.setup, @link_speed)
  var room = if @is_window_lost { 0 } else { model.room_at(present, sent.sent_at) }
  expect sent.chunks.all(
    chunk => @chains.any(known => known.id == chunk.chain and known.split == chunk.stage)
  )
  for edit known in @chains {
    split = known.split else panic("a new dataset is planned at once")
    is_ready = known.progress.stage >= split
      and known.published_at is none
      and not known.stays_here(split)
      and not known.is_with_mainland(split)
    unsent = known.unsent(split)
    share = if is_ready { min(room, unsent) } else { 0 }
    room -= share

    pieces = sent.chunks
      .filter(chunk => chunk.chain == known.id)
      .map(chunk => Piece { stage: split, span: chunk.span, sent_at: sent.sent_at })
    known.awaited.extend(pieces)
    if share > 0 { known.has_sent_data = true }
    expect pieces.sum(piece => piece.span.end - piece.span.start) == share
    expect known.unsent(split) == unsent - share
  }
}

fn Shadow.work(edit self, minute: Int) {
  var planned = List<Size>(), spare = List<Size>()
  for known in @chains {
    split = known.split else panic("a new dataset is planned at once")
    if known.progress.stage == known.chain.steps.size { continue }
    if known.chain.readers == :mainland and known.is_with_mainland(split) { continue }
    is_planned = known.progress.stage < split and not known.is_with_mainland(split)
    if is_planned { planned.push(known.id) } else { spare.push(known.id) }
  }

  queue = planned + spare
  var finished = List<Size>()
  for edit known in @chains {
    if not queue.first_items(@world.setup.base_machines).has(known.id) { continue }
    known.progress.work += @base_speed
    if known.progress.work >= 100 * known.chain.steps[known.progress.stage].base_time {
      step = FinishedStep { step: known.progress.stage, at: minute + 1 }
      @finished_steps.get_or_insert(known.id, []).push(step)
      known.progress = Progress { stage: known.progress.stage + 1 }
      if not known.stays_here(known.progress.stage) { continue }
      @reasons.add(:chain_finished)
      if known.has_sent_data { known.published_at = minute + 1 } else { finished.push(known.id) }
    }
  }

  @forget(finished)
}

// The frame arrives as `minute` ends.
fn Shadow.receive(edit self, minute: Int, arrived: Frame) {
  if model.pass_at(@world.setup, minute) is not none {
    if @heard_at is none or @is_window_lost { @reasons.add(:contact_made) }
    @heard_at = minute + 1
    @is_window_lost = false
  }

  for chunk in arrived.chunks {
    if edit @chains.first_where(each => each.id == chunk.chain) is some(known) {
      if known.published_at is none { known.result_here.push(chunk.span) }
    }
  }

  @forget(arrived.published)
  @forget(@chains.filter(known => known.result_missing() == 0).map(known => known.id))
  is_in_turn = arrived.sent_at == minute and (@newest_frame < 0 or @newest_frame >= minute - 1)
  if not is_in_turn { @reasons.add(:late_news) }
  if arrived.sent_at > @newest_frame { @read_news(arrived) }
  for known in @chains {
    is_ready = known.mainland?.progress.stage == known.chain.steps.size
    if is_ready and known.published_at is none { @reasons.add(:result_coming) }
  }
}

fn Shadow.read_news(edit self, news: Frame) {
  @newest_frame = news.sent_at
  if replace(edit @mainland_speed, news.speed) != news.speed { @reasons.add(:mainland_speed) }
  @chains.retain(
    known => known.published_at is none or news.statuses.any(each => each.chain == known.id)
  )
  for edit known in @chains {
    if news.statuses.first_where(each => each.chain == known.id) is some(status) {
      known.mainland = status.progress.map(progress => Report { progress, sent_at: news.sent_at })
      for stage, received in status.received {
        due = known.awaited.filter(piece => piece.stage == stage and piece.sent_at < news.sent_at)
        expected = known.confirmed_at(stage) + due.map(piece => piece.span)
        if model.covered(expected + received.spans) > model.covered(expected) {
          @reasons.add(:late_news)
        }

        known.confirmed[stage] = received.spans
      }
    }

    for piece in known.awaited {
      receipt = known.confirmed_at(piece.stage)
      is_missing = model.covered(receipt + [piece.span]) > model.covered(receipt)
      if piece.sent_at < news.sent_at and is_missing { @reasons.add(:data_lost) }
    }

    known.awaited.retain(piece => piece.sent_at >= news.sent_at)
  }
}

fn Shadow.forget(edit self, published: [Size]) {
  if @chains.any(known => published.has(known.id)) { @reasons.add(:chain_finished) }
  @chains.retain(known => not published.has(known.id))
}

fn Known.stays_here(self, stage: Int) -> Bool {
  stage == @chain.steps.size and @chain.readers == :base
}

fn Known.is_with_mainland(self, stage: Int) -> Bool {
  not @stays_here(stage) and @mainland is some(report) and report.progress.stage >= stage
}

fn Known.is_shipped(self, stage: Int) -> Bool { @is_with_mainland(stage) or @unsent(stage) == 0 }

fn Known.confirmed_at(self, stage: Int) -> List<Span> { @confirmed.get(stage) else [] }

fn Known.unsent(self, stage: Int) -> Int {
  awaited = @awaited.filter(piece => piece.stage == stage).map(piece => piece.span)
  model.size_at(@chain, stage) - model.covered(@confirmed_at(stage) + awaited)
}

fn Known.result_missing(self) -> Int {
  model.size_at(@chain, @chain.steps.size) - model.covered(@result_here)
}
