import ./forecast { Outlook }
import ./frame { Status }
import ./link_room { LinkRoom }
import ./samples { job_at_base }
import ./scenario { Setup }
import ./spans { Span }
import ./timetable { Timetable, Window }

// The link is always open, and carries 5,000 bytes of data a minute.
fn forecast_with(base_speed: units.Percent) -> Forecast {
  window = Window { opens: 0, length: 1440, rate: 100, reserved: 0 }
  link = Frozen.of(LinkRoom(Timetable { windows: [window] }, 100))
  Forecast(Setup {}, Outlook { base_speed, mainland_speed: 100, link, link_from: 0 })
}

test "the bytes already sent can be what keeps a plan" {
  // Raw data takes 4 minutes to send. Reducing it and sending that takes 2 and 2.
  var job = job_at_base(:mainland, 0)
  _ = job.work(100)

  var half_sent = copy job
  _ = half_sent.next_piece(10_000, 9)
  expect decide(edit half_sent, forecast_with(100), 10) is none

  expect decide(edit job, forecast_with(100), 10) == Decision {
    chain: 0,
    dropped: Choice { split: 0, finish: 18 },
    chosen: Choice { split: 1, finish: 16 },
  }
}

test "data that's all sent is taken to have arrived, until it's written off" {
  var job = job_at_base(:mainland, 0)
  _ = job.next_piece(20_000, 9)
  expect route_for(job, 0, 50) == Route { start: 10, on_mainland: Work { steps: job.chain.steps } }
  expect job.write_off(0, 50)
  expect route_for(job, 0, 50).link_bytes() == 20_000
}

test "the mainland's progress counts from when it was reported" {
  var job = job_at_base(:base, 0)
  _ = job.hear(Status { chain: 0, progress: Progress { stage: 1, work: 50 } }, 7)
  expect route_for(job, 0, 50) == Route {
    start: 7,
    on_mainland: Work { steps: job.chain.steps[1..], done: 50 },
    bytes_south: 100,
  }
}

test "the part of a result that has come south counts too" {
  var job = job_at_base(:base, 0)
  _ = job.hear(Status { chain: 0, progress: Progress { stage: 2 } }, 7)
  job.receive(2, Span { start: 0, end: 60 })
  expect route_for(job, 0, 8).link_bytes() == 40
}

test "a chain is planned around the more urgent ones" {
  var jobs = List.filled_by(2, id => Job { ..job_at_base(:mainland, 0), id, plan: none })
  expect review(edit jobs, forecast_with(50), 0).map(decision => decision.chosen)
    == [Choice { split: 0, finish: 8 }, Choice { split: 1, finish: 9 }]
}

test "the mainland is taken to know of a publication once a frame has come south since" {
  var job = Job { ..job_at_base(:base, 2), progress: Progress { stage: 2 }, published_at: 10 }
  still_working = Status { chain: 0, progress: Progress { stage: 1 } }
  _ = job.hear(still_working, 9)
  expect leftover_ends(job, forecast_with(100), 15) == 16
  _ = job.hear(still_working, 10)
  expect leftover_ends(job, forecast_with(100), 15) == 11
}

test "a published chain isn't planned again, and its unsent data holds nothing up" {
  waiting = Job { ..job_at_base(:mainland, 0), id: 1, plan: none }
  published = Job { ..job_at_base(:base, 0), progress: Progress { stage: 2 }, published_at: 0 }
  var jobs: List<Job> = [published, waiting]
  expect review(edit jobs, forecast_with(50), 0)
    == [Decision { chain: 1, dropped: none, chosen: Choice { split: 0, finish: 8 } }]
}

test "the mainland carries on with a published chain's data, even if that's still the plan" {
  var job = Job { ..job_at_base(:base, 1), progress: Progress { stage: 2 }, published_at: 10 }
  _ = job.hear(Status { chain: 0, progress: Progress { stage: 1 } }, 9)
  expect leftover_route(job)
    == Route { start: 9, on_mainland: Work { steps: job.chain.steps[1..] }, bytes_south: 100 }
  expect leftover_ends(job, forecast_with(100), 15) == 16
}

test "a queued result waits its turn, until the base could compute it sooner" {
  // Each result needs the link for 101 minutes, and the base needs 202 to compute one.
  var jobs = List.filled_by(3, id => Job { ..job_at_base(:base, 0), id })
  for edit each in jobs {
    each.chain.steps[1].output = 505_000
    each.peer = job.PeerProgress { progress: Progress { stage: 2 }, as_of: 0 }
  }

  expect review(edit jobs, forecast_with(100), 0) == [
    Decision {
      chain: 2,
      dropped: Choice { split: 0, finish: 303 },
      chosen: Choice { split: 2, finish: 202 },
    },
  ]
}
