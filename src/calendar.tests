type Small = Int where 0 <= it < 12
type Capacity = Int where 1 <= it <= 3

test "a Calendar agrees with a count for each minute" (
  capacity: Capacity,
  jobs: List<(Small, Small)>,
) {
  var calendar = Calendar(capacity), busy = Map<Int, Int>()
  for (from, amount) in jobs {
    var expected = List<Int>(), minute: Int = from
    while expected.size < amount {
      if busy.get_or_insert(minute, 0) < capacity {
        expected.push(minute)
        busy.increment(minute)
      }

      minute += 1
    }

    var found = List<Int>()
    for span in calendar.find_room(from, amount) {
      for at in span.start..span.end { found.push(at) }
      calendar.book(span)
    }

    expect found == expected
  }
}
