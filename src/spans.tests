type Small = Int where 0 <= it < 20

test "a ByteSet agrees with a flag for each byte" (additions: List<(Small, Small)>, size: Small) {
  var set = ByteSet(), flags = List.filled(40, false)
  for (start, extra) in additions {
    span = Span { start, end: start + extra % 4 + 1 }
    set.add(span)
    for at in span.start..span.end { flags[at] = true }
  }

  expect set.count() == flags.count(flag => flag)
  if flags[..size].find(false) is some(start) {
    end = start + (flags[start..size].find(true) else (size - start))
    expect set.first_gap(size) == Span { start, end }
  } else {
    expect set.first_gap(size) is none
  }
}
