// The rules that both sites follow. A node knows the other site only by the frames that it gets.
//
// Each minute, its caller calls `receive` for each frame that arrived, then `begin_minute`,
// `transmit` if a window is open, and `work`.
import ./chain { ChainId, Site, full_speed }
import ./contact { Change, Contact }
import ./forecast { Forecast }
import ./frame { Chunk, Frame, Progress, Status, bytes_in }
import ./job { Job }
import ./ledger { Ledger, Publication }
import ./machines
import ./planner { Decision }
import ./scenario { Setup }
import ./timetable { Window, header_bytes }
import ./units { Minutes, Percent }
import ./workload { Workload }

pub data FinishedStep { step: Size, at: Minutes }

// What a node has learned from one frame.
pub data Heard {
  has_made_contact: Bool,
  is_out_of_turn: Bool,          // it's late, or follows a missing frame
  has_new_speed: Bool = false,   // the other site's machines have changed speed
  has_lost_data: Bool = false,   // some of what was sent has to be sent again
  has_found_data: Bool = false,  // some of what seemed lost has arrived
}

pub type Node {
  pub readonly site: Site,
  pub readonly setup: Setup,
  pub readonly workload: Workload,
  pub readonly contact: Contact = Contact(),
  pub readonly speed: Percent = full_speed,
  latest: Frame? = none,  // the other site's newest frame
  pub readonly ledger: Ledger,
  pub readonly finished_steps: Map<ChainId, List<FinishedStep>> = Map(),
}
  // A node keeps one ledger for life, and never takes back what it has published.
  claim @ledger.site == @site
  claim every method {
    @site == old @site and @ledger.readers == old @ledger.readers
  }
  claim every method { @ledger.entries.starts_with(old @ledger.entries) }

  // No result is published after its expiry.
  claim every entry in @ledger.entries {
    entry.chain < @setup.chains.size and @setup.chains[entry.chain].lasts_until(entry.at)
  }

  claim @workload.agrees_with(@setup.chains)
  claim @workload.knows_next_expiry()

// Whether none of the chains that it could run or send expires before this time.
pub spec fn Node.jobs_last_until(self, time: Int) -> Bool {
  every each in @workload.jobs() { each.chain.lasts_until(time) }
}

pub fn Node.new(site: Site, setup: Setup) -> Node {
  Node {
    site,
    workload: Workload(site, setup.chains.size),
    setup,
    ledger: Ledger(site, setup.chains.map(each => each.readers)),
  }
}

// A dataset has been collected here.
pub fn Node.collect(edit self, id: ChainId) {
  require @site == :base

  @workload.open(id, @setup.chains[id]).progress = Progress { stage: 0 }
}

// Reviews every job's plan, and returns those that are new or have changed.
pub fn Node.replan(edit self, take forecast: Forecast, now: Minutes) -> List<Decision> {
  require @site == :base

  planner.review(edit @workload.jobs(), forecast, now)
}

pub fn Node.receive(edit self, now: Minutes, take frame: Frame) -> Heard {
  for id in frame.published {
    if not @setup.chains[id].expires_before(now) { @workload.close(id) }
  }

  for chunk in frame.chunks { @receive_data(now, chunk) }

  follows_gap = @latest is some(previous) and previous.sent_at < frame.sent_at - 1
  var heard = Heard {
    has_made_contact: @contact.hear(now),
    is_out_of_turn: follows_gap or frame.sent_at < now - 1,
  }

  // A late frame's data is still good, but its news is stale.
  is_stale = @latest is some(latest) and latest.sent_at >= frame.sent_at
  if not is_stale { @read_news(now, frame, edit heard) }
  heard
}

fn Node.receive_data(edit self, now: Minutes, chunk: Chunk) {
  id = chunk.chain
  if @workload.is_closed(id) or @setup.chains[id].expires_before(now) { return }
  edit receiving = @workload.open(id, @setup.chains[id])
  had_result = receiving.has_result()
  receiving.receive(chunk.stage, chunk.span)
  if receiving.has_result() and not had_result { @offer(id, now, @site.other()) }
}

fn Node.read_news(edit self, now: Minutes, take frame: Frame, edit heard: Heard) {
  heard.has_new_speed = frame.speed != @peer_speed()
  @workload.keep_listed(frame, now)

  var next = 0
  for edit each in @workload.jobs() {
    // The statuses are in the same order as the jobs.
    while next < frame.statuses.size and frame.statuses[next].chain < each.id { next += 1 }
    if frame.statuses.get(next) is some(status) and status.chain == each.id {
      if each.hear(status, frame.sent_at) { heard.has_found_data = true }
    }

    // What was sent before this frame was written should have been confirmed by it.
    if each.write_off(0, frame.sent_at) { heard.has_lost_data = true }
  }

  @latest = frame
}

// `speed` is that of the node's own machines. Returns what has become of the window, if anything.
pub fn Node.begin_minute(edit self, now: Minutes, speed: Percent) -> Change? {
  claim @jobs_last_until(now + 1)

  @workload.drop_expired(now)
  @speed = speed
  change = @contact.advance(now, @setup.timetable.pass_at(now))
  if change is some(:lost(pass)) { @workload.write_off(pass.opens, now) }
  change
}

// `window` has the present rate. Returns none if the reserve leaves no room even for a header.
pub fn Node.transmit(edit self, now: Minutes, window: Window) -> Frame? {
  proved require @jobs_last_until(now + 1)
  claim @jobs_last_until(now + 1)
  claim (result is none) == (window.spare() < header_bytes)
  claim if result is some(sent) { sent.sent_at == now }
  claim if result is some(sent) { bytes_in(sent) <= window.spare() }

  // None of an expired chain's data is sent.
  claim if result is some(sent) {
    every chunk in sent.chunks { @setup.chains[chunk.chain].lasts_until(now + 1) }
  }

  if window.spare() < header_bytes { return none }
  room = if @contact.is_lost() { 0 } else { window.payload() }
  chunks = fill(edit @workload.jobs(), room, now)
  var statuses = List<Status>()
  statuses.reserve(@workload.jobs().size)
  for each in @workload.jobs() {
    if each.published_at is none { statuses.push(each.status()) }
  }

  Frame {
    sent_at: now,
    speed: @speed,
    statuses: Frozen.of(statuses),
    published: @news_of_publications(),
    chunks,
  }
}

fn fill(edit jobs: [Job], room: Size, now: Minutes) -> List<Chunk> {
  claim result.sum(chunk => chunk.span.size()) <= room
  claim every chunk in result {
    any each in old jobs { each.id == chunk.chain }
  }

  var chunks = List<Chunk>(), left: Int = room
  for edit each in jobs {
    while left > 0 and each.next_piece(left, now) is some(span) {
      invariant left >= 0 and chunks.sum(chunk => chunk.span.size()) + left == room

      chunks.push(Chunk { chain: each.id, stage: each.goal(), span })
      left -= span.size()
    }
  }

  chunks
}

// The other site is told again in every frame, until it stops listing the chain as unfinished.
fn Node.news_of_publications(self) -> List<ChainId> {
  latest = @latest else return []
  latest.statuses.filter(status => @workload.is_closed(status.chain)).map(status => status.chain)
}

// Runs the machines for the minute that ends at `until`.
pub fn Node.work(edit self, until: Minutes) {
  // No machine time is spent on an expired chain.
  proved require @jobs_last_until(until)

  var results = List<ChainId>()
  for index in machines.share(@workload.jobs(), @setup.machines_at(@site)) {
    edit each = @workload.jobs()[index]
    step = each.work(@speed) else continue
    @finished_steps.get_or_insert(each.id, []).push(FinishedStep { step, at: until })
    if each.has_result() { results.push(each.id) }
  }

  for id in results { @offer(id, until, @site) }
}

pub fn Node.peer_speed(self) -> Percent { @latest?.speed else full_speed }

fn Node.offer(edit self, id: ChainId, now: Minutes, computed_at: Site) {
  proved require id < @setup.chains.size and @setup.chains[id].lasts_until(now)

  if not @ledger.offer(Publication { chain: id, at: now, computed_at }) { return }
  if computed_at == @site { @workload.close_own(id, now) } else { @workload.close(id) }
}
