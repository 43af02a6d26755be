type Small = Int where 0 <= it < 12

test "a Timeline agrees with looking through every dip" (drawn: List<(Small, Small, Percent)>) {
  dips = drawn.map(((start, length, level)) => Dip { period: Period { start, length }, level })
  timeline = Timeline(dips)
  for minute in 0..25 {
    in_force = dips.filter(dip => 0 <= minute - dip.period.start < dip.period.length)
    expect timeline.level_at(minute) == (in_force.map(dip => dip.level).min() else 100)
  }
}
