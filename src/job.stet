// One site's part in one chain. Both sites follow these rules, and only the base has a plan.
import ./chain { Chain, ChainId, Site, Stage }
import ./frame { Progress, Receipts, Status }
import ./plan { Plan }
import ./spans { ByteSet, Span }
import ./units { Minutes, Percent }
import ./upload { Upload }

// What the other site last said about its progress.
pub data PeerProgress { progress: Progress, as_of: Minutes }

pub data Job {
  id: ChainId,
  chain: Chain,
  site: Site,
  progress: Progress? = none,  // none until the site holds the whole of some stage
  plan: Plan? = none,
  peer: PeerProgress? = none,
  received: Receipts = Frozen.of(Map()),
  uploads: Map<Stage, Upload> = Map(),  // kept when the plan changes, in case it changes back

  // Set if the base published its own result while the mainland may still be working on the chain.
  published_at: Minutes? = none,
}

// The stage that this site is working toward. A plan has no say once the result is published.
pub fn Job.goal(self) -> Stage {
  if @published_at is none and @plan is some(plan) { plan.split } else { @chain.last_stage() }
}

// Whether this stage is of no use to the readers until it has crossed the link.
pub fn Job.has_to_ship(self, stage: Stage) -> Bool {
  stage < @chain.last_stage() or @chain.readers != @site
}

// Whether the other site is known to have got as far as a stage that would be shipped to it.
pub fn Job.is_handed_over(self, stage: Stage) -> Bool {
  @has_to_ship(stage) and @peer is some(peer) and peer.progress.stage >= stage
}

fn Job.holds(self, stage: Stage) -> Bool { @progress is some(progress) and progress.stage >= stage }

pub fn Job.has_result(self) -> Bool { @holds(@chain.last_stage()) }

// Whether the other site is known to have the result, which this one has yet to get.
pub fn Job.is_awaiting_result(self) -> Bool {
  not @has_result() and @peer?.progress.stage == @chain.last_stage()
}

// Whether the job can affect nothing until the other site is next heard: it's published, and
// there's no sign that any of its data is there or on the way.
pub fn Job.is_dormant(self) -> Bool {
  @published_at is not none
    and @peer is none
    and @uploads.all((_, upload) => not upload.has_pieces_in_flight())
}

pub fn Job.wants_machine(self) -> Bool {
  @progress is not none and not @holds(@goal()) and not @is_handed_over(@goal())
}

// Whether the base could run a step that the plan doesn't ask of it. Once the mainland has the
// plan's data, that's only of use to readers at the base.
pub fn Job.has_spare_work(self) -> Bool {
  if @site != :base or @progress is none or @has_result() or @wants_machine() { return false }
  @chain.readers == :base or not @is_handed_over(@goal())
}

// Runs for a minute. If that finishes a step, it returns the step's index.
pub fn Job.work(edit self, speed: Percent) -> Size? {
  edit progress = @progress else panic("only a job that has its input is given a machine")
  step = progress.stage
  progress.work += speed
  if progress.work < @chain.steps[step].work_at(@site) { return none }
  progress = Progress { stage: step + 1 }
  step
}

// Picks up to `room` bytes of the goal's data to send, or none if nothing is waiting to go.
pub fn Job.next_piece(edit self, room: Int, now: Minutes) -> Span? {
  require room > 0
  claim if result is some(span) { span.size() <= room }

  goal = @goal()
  if not @holds(goal) or not @has_to_ship(goal) or @is_handed_over(goal) { return none }
  @uploads.get_or_insert(goal, Upload(@chain.size_at(goal))).next_piece(room, now)
}

pub spec fn Job.has_received(self, stage: Stage, at: Int) -> Bool {
  @received.get(stage) is some(received) and received.has(at)
}

// A stage that arrives whole replaces any work on the steps that lead up to it.
pub fn Job.receive(edit self, stage: Stage, span: Span) {
  // A site goes on from a stage that it was sent only once it has every byte.
  claim if @progress != old @progress {
    @progress == Progress { stage }
      and every at in 0..@chain.size_at(stage) { @received[stage].has(at) }
  }

  // It records the bytes that arrived, and no others.
  claim every other: Stage, at: Int {
    @has_received(other, at)
      == ((old self).has_received(other, at) or (other == stage and span.start <= at < span.end))
  }

  @received.edit_value(received => received.get_or_insert(stage, ByteSet()).add(span))
  is_whole = @received[stage].first_gap(@chain.size_at(stage)) is none
  if is_whole and not @holds(stage) { @progress = Progress { stage } }
}

pub fn Job.status(self) -> Status {
  Status { chain: @id, progress: @progress, received: @received }
}

// Takes in a status that was written at `as_of`, and returns whether it confirms data that had been
// written off.
pub fn Job.hear(edit self, status: Status, as_of: Minutes) -> Bool {
  if status.progress is some(progress) { @peer = PeerProgress { progress, as_of } }
  var has_found_data = false
  for stage, received in status.received {
    edit upload = @uploads[stage]
    if received == upload.confirmed { continue }
    if not upload.expects(received, as_of) { has_found_data = true }
    upload.confirm(received)
  }

  has_found_data
}

// Stops waiting for what was sent from `first` to just before `until`, and returns whether any of
// it now has to be sent again. It's inline because each frame calls it for every job, and few have
// anything in flight.
pub inline fn Job.write_off(edit self, first: Int, until: Int) -> Bool {
  var has_lost_data = false
  for _, edit upload in @uploads {
    if not upload.has_pieces_in_flight() { continue }
    unsent = upload.unsent_bytes()
    upload.write_off(first, until)
    if upload.unsent_bytes() > unsent { has_lost_data = true }
  }

  has_lost_data
}
