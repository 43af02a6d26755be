import ./samples { job_at_base, two_steps }

test "the base computes as far as the split, and then ships" {
  var job = job_at_base(:mainland, 1)
  expect job.wants_machine() and job.next_piece(9000, 0) is none
  expect job.work(100) is none
  expect job.work(99) is none
  expect job.work(1) == 0
  expect not job.wants_machine()
  expect job.next_piece(9000, 3) == Span { start: 0, end: 6000 }
}

test "a result isn't shipped away from its readers" {
  readers = each(Site.all)
  var job = Job { ..job_at_base(readers, 2), progress: Progress { stage: 2 } }
  expect (job.next_piece(9000, 0) is none) == (readers == :base)
}

test "none of a published chain's data is sent, whatever its plan says" {
  var job = Job { ..job_at_base(:base, each(0..=2)), progress: Progress { stage: 2 } }
  job.published_at = 5
  expect job.next_piece(9000, 5) is none
}

test "the base stops once the mainland is past the split, unless it wants the result itself" {
  split = each(0..=2)
  var job = job_at_base(:base, split)
  _ = job.hear(Status { chain: 0, progress: Progress { stage: 2 } }, 5)
  expect job.next_piece(9000, 6) is none
  expect job.wants_machine() == (split == 2)
}

test "the mainland waits for the last missing byte" {
  var job = Job { id: 0, chain: two_steps(:base), site: :mainland }
  job.receive(1, Span { start: 1, end: 6000 })
  job.receive(1, Span { start: 1, end: 6000 })
  expect not job.wants_machine()
  job.receive(1, Span { start: 0, end: 1 })
  expect job.wants_machine()
}

test "a repeated or an earlier stage doesn't undo work" {
  var job = Job { id: 0, chain: two_steps(:base), site: :mainland }
  job.receive(1, Span { start: 0, end: 6000 })
  _ = job.work(100)
  job.receive(1, Span { start: 0, end: 6000 })
  job.receive(0, Span { start: 0, end: 20_000 })
  expect job.progress == Progress { stage: 1, work: 100 }
}

test "spare work begins where planned work ends, and goes on to the last step" {
  var job = job_at_base(each(Site.all), 1)
  wishes = [0, 1, 2].map(stage => {
    job.progress = Progress { stage }
    (job.wants_machine(), job.has_spare_work())
  })

  expect wishes == [(true, false), (false, true), (false, false)]
}

test "only a chain for readers at the base gets spare work once the mainland has its plan's data" {
  readers = each(Site.all)
  stage = each(0..=2)
  var job = Job { ..job_at_base(readers, 1), progress: Progress { stage: 1 } }
  _ = job.next_piece(9000, 4)
  expect job.has_spare_work()
  _ = job.hear(Status { chain: 0, progress: Progress { stage } }, 5)
  expect job.has_spare_work() == (readers == :base or stage == 0)
}

test "spare work begins short of the split if the mainland is already past it" {
  readers = each(Site.all)
  var job = job_at_base(readers, 1)
  _ = job.hear(Status { chain: 0, progress: Progress { stage: 1 } }, 5)
  expect not job.wants_machine() and job.has_spare_work() == (readers == :base)
}
