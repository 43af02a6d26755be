import ./frame { Status }
import ./samples { job_at_base, two_steps }

pub fn dormant_ids(kept: Workload) -> List<ChainId> { kept.dormant.map(each => each.id) }

// The base has sent this much of chain 0's data in minute 0, and published its own result at 2.
fn published_after_sending(bytes: Size) -> Workload {
  var workload = Workload(:base, 1)
  edit opened = workload.open(0, two_steps(:base))
  opened = job_at_base(:base, 0)
  if bytes > 0 { _ = opened.next_piece(bytes, 0) }
  workload.close_own(0, 2)
  workload
}

test "a published chain's job is dropped at once if none of its data was sent" {
  workload = published_after_sending(0)
  expect workload.is_closed(0) and workload.jobs().is_empty() and workload.dormant.is_empty()
}

test "a published chain's job is set aside once its data seems lost, and is back if a frame lists it" {
  var workload = published_after_sending(100)
  expect workload.jobs().map(each => each.published_at) == [2]
  workload.write_off(0, 5)
  expect workload.jobs().is_empty() and dormant_ids(workload) == [0]

  statuses: List<Status> = each([], [Status { chain: 0, progress: none }])
  workload.keep_listed(Frame { sent_at: 1500, speed: 100, statuses: Frozen.of(statuses) }, 1501)
  expect workload.jobs().size == statuses.size and workload.dormant.is_empty()
}
