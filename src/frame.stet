// All that one node can tell the other. Each sends a frame a minute while a window is open.
import ./chain { ChainId, Stage }
import ./spans { ByteSet, Span }
import ./timetable { header_bytes }
import ./units { Minutes, Percent }

// The furthest stage that a site holds, and the work that it has done on the next step.
pub data Progress { stage: Stage, work: Int = 0 }

// The bytes that have arrived of each stage. They seldom change, so frames share them with the job.
pub type Receipts = Frozen<Map<Stage, ByteSet>>

// A status gives the whole state and not a change, so a lost one needs no retry.
pub data Status { chain: ChainId, progress: Progress?, received: Receipts = Frozen.of(Map()) }

pub data Chunk { chain: ChainId, stage: Stage, span: Span }

pub data Frame {
  sent_at: Minutes,
  speed: Percent,  // of the sender's machines

  // There's one for each chain that the sender thinks is unfinished, the most urgent first.
  statuses: Frozen<List<Status>> = Frozen.of([]),
  published: List<ChainId> = [],  // answers the statuses of chains that are in fact finished
  chunks: List<Chunk> = [],
}

pub fn Frame.lists(self, id: ChainId) -> Bool {
  @statuses.get(@statuses.partition_point(each => each.chain < id))?.chain == id
}

pub fn Frame.data_bytes(self) -> Int { @chunks.sum(chunk => chunk.span.size()) }

pub fn Frame.size(self) -> Int { header_bytes + @data_bytes() }

// What the claims take a frame to cost. It's apart from `Frame.size`, so no slip can change both.
pub spec fn bytes_in(frame: Frame) -> Int {
  header_bytes + frame.chunks.sum(chunk => chunk.span.size())
}
