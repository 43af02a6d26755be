// All that one node can tell the other. Each sends a frame a minute while a window is open.
import ./chain { ChainId, Stage }
import ./spans { ByteSet, Span }
import ./timetable { header_bytes }
import ./units { Minutes, Percent }

// The furthest stage that a site holds, and the work that it has done on the next step.
pub data Progress { stage: Stage, work: Int = 0 }

// A status gives the whole state and not a change, so a lost one needs no retry.
pub data Status { progress: Progress?, received: Map<Stage, ByteSet> }

pub data Chunk { chain: ChainId, stage: Stage, span: Span }

pub data Frame {
  sent_at: Minutes,
  speed: Percent,  // of the sender's machines
  statuses: Map<ChainId, Status> = Map(),  // for each chain that the sender thinks is unfinished
  published: List<ChainId> = [],  // answers the statuses of chains that are in fact finished
  chunks: List<Chunk> = [],
}

pub fn Frame.data_bytes(self) -> Int { @chunks.sum(chunk => chunk.span.size()) }

pub fn Frame.size(self) -> Int { header_bytes + @data_bytes() }
