// The bookings on something that can serve a fixed number of jobs at once.
import ./spans { Span }

// This many are in use from `start` until the next level begins.
data Level { start: Int, busy: Int }

// The levels are in order, from 0. The last one is idle, and never ends.
pub type Calendar { capacity: Int, levels: List<Level> }

pub fn Calendar.new(capacity: Int) -> Calendar {
  require capacity >= 1

  Calendar { capacity, levels: [Level { start: 0, busy: 0 }] }
}

fn Calendar.index_at(self, at: Int) -> Int {
  @levels.partition_point(level => level.start <= at) - 1
}

// The earliest free spans from `from` on that add up to `amount`.
pub fn Calendar.find_room(self, from: Int, amount: Int) -> List<Span> {
  var room = List<Span>(), left = amount, index = @index_at(from)
  while left > 0 {
    if @levels[index].busy < @capacity {
      start = max(from, @levels[index].start)
      size = if @levels.get(index + 1) is some(next) { min(left, next.start - start) } else { left }
      room.push(Span { start, end: start + size })
      left -= size
    }

    index += 1
  }

  room
}

pub fn Calendar.book(edit self, span: Span) {
  first = @divide_at(span.start)
  last = @divide_at(span.end)
  for index in first..last { @levels[index].busy += 1 }
  @levels.dedup_by(level => level.busy)
}

// Makes sure that a level starts here, and returns its index.
fn Calendar.divide_at(edit self, start: Int) -> Int {
  index = @index_at(start)
  if @levels[index].start == start { return index }
  @levels.insert(index + 1, Level { start, busy: @levels[index].busy })
  index + 1
}
