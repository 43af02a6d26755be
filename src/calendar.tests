type Small = Int where 0 <= it < 12
type Capacity = Int where 1 <= it <= 3

test "a Calendar agrees with a count for each minute" (
  capacity: Capacity,
  jobs: List<(Small, Small)>,
) {
  var calendar = Calendar(capacity), busy = Map<Int, Int>()
  for (from, amount) in jobs {
    var left = Int(amount), minute: Int = from
    while left > 0 {
      if busy.get_or_insert(minute, 0) < capacity {
        left -= 1
        expect calendar.end_of(from, amount - left) == minute + 1
        busy.increment(minute)
      }

      minute += 1
    }

    calendar.book(from, minute)
  }
}

test "a job that waits for one of two machines leaves the other free" {
  var calendar = Calendar(2)
  for until in [10, 10, 15] { calendar.book(0, until) }
  expect calendar.end_of(0, 1) == 11
}
