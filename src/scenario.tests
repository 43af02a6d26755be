test "an outage covers its first minute, and not the one after its last" {
  trouble = Trouble { outages: [Period { start: 10, length: 5 }] }
  expect [9, 10, 14, 15].map(minute => trouble.outage_timeline().level_at(minute))
    == [100, 0, 0, 100]
}

test "the worst of a site's slowdowns counts" {
  trouble = Trouble {
    slowdowns: [
      Slowdown { equipment: :machines(:base), period: Period { start: 5, length: 10 }, speed: 20 },
      Slowdown { equipment: :machines(:base), period: Period { start: 0, length: 10 }, speed: 50 },
    ],
  }

  expect [0, 5, 10, 15].map(minute => trouble.speed_timeline(:machines(:base)).level_at(minute))
    == [50, 20, 20, 100]
  expect trouble.speed_timeline(:machines(:mainland)).level_at(5) == 100
  expect trouble.speed_timeline(:link).level_at(5) == 100
}
