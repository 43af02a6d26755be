test "an outage covers its first minute, and not the one after its last" {
  trouble = Trouble { outages: [Period { start: 10, length: 5 }] }
  expect [9, 10, 14, 15].map(minute => trouble.is_link_down(minute)) == [false, true, true, false]
}

test "the worst of a site's slowdowns counts" {
  trouble = Trouble {
    slowdowns: [
      Slowdown { site: :base, period: Period { start: 5, length: 10 }, speed: 20 },
      Slowdown { site: :base, period: Period { start: 0, length: 10 }, speed: 50 },
    ],
  }

  expect [0, 5, 10, 15].map(minute => trouble.speed_at(:base, minute)) == [50, 20, 20, 100]
  expect trouble.speed_at(:mainland, 5) == 100
}
