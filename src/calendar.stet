// The bookings on something that can serve a fixed number of jobs at once, which is its capacity.

// This many are in use from `start` until the next level begins.
data Level { start: Int, busy: Int }

// The levels are in order, from 0, and neighbors differ. The last one is idle, and never ends.
pub type Calendar { capacity: Int, levels: List<Level> }

pub fn Calendar.new(capacity: Int) -> Calendar {
  require capacity >= 1

  Calendar { capacity, levels: [Level { start: 0, busy: 0 }] }
}

fn Calendar.index_at(self, at: Int) -> Int {
  @levels.partition_point(level => level.start <= at) - 1
}

// Whether a booking from here would just make the last queue longer, as most of a link's do.
fn Calendar.joins_last_queue(self, from: Int) -> Bool {
  last = @levels.size - 1
  @capacity == 1 and last > 0 and @levels[last - 1].start <= from <= @levels[last].start
}

// Where the earliest free spans from `from` on that add up to `amount` would end.
pub fn Calendar.end_of(self, from: Int, amount: Int) -> Int {
  require amount > 0

  if @joins_last_queue(from) { return @levels[@levels.size - 1].start + amount }
  var left = amount, index = @index_at(from)
  loop {
    if @levels[index].busy < @capacity {
      end = max(from, @levels[index].start) + left
      next = @levels.get(index + 1) else return end
      if end <= next.start { return end }
      left = end - next.start
    }

    index += 1
  }
}

// Takes all the room that there is from `from` to just before `until`.
pub fn Calendar.book(edit self, from: Int, until: Int) {
  if until <= from { return }
  if @joins_last_queue(from) {
    edit idle = @levels[@levels.size - 1]
    idle.start = max(idle.start, until)
    return
  }

  first = @divide_at(from)
  last = @divide_at(until)
  for edit level in @levels[first..last] {
    if level.busy < @capacity { level.busy += 1 }
  }

  @levels.dedup_by(level => level.busy)
}

// Makes sure that a level starts here, and returns its index.
fn Calendar.divide_at(edit self, start: Int) -> Int {
  index = @index_at(start)
  if @levels[index].start == start { return index }
  @levels.insert(index + 1, Level { start, busy: @levels[index].busy })
  index + 1
}
