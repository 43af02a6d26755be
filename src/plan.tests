fn estimate(finish: Minutes?, link_bytes: Int = 0) -> Estimate { Estimate { finish, link_bytes } }

fn revised(split: Stage, estimates: [Estimate]) -> Stage {
  var plan = Plan { split }
  plan.revise(estimates)
  plan.split
}

test "the first plan is the quickest, then the lightest on the link, then the earliest split" {
  expect Plan([estimate(9), estimate(5, 100), estimate(none)]).split == 1
  expect Plan([estimate(5, 100), estimate(5, 10), estimate(5, 10)]).split == 1
}

test "a plan changes for a minute's gain, but not for a tie" {
  expect revised(1, [estimate(4, 900), estimate(5, 100)]) == 0
  expect revised(1, [estimate(5, 1), estimate(5, 100)]) == 1
}

test "any finish is better than none" {
  expect revised(0, [estimate(none), estimate(horizon, 9)]) == 1
  expect revised(1, [estimate(none), estimate(none, 9)]) == 1
}
