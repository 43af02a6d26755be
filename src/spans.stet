// Ranges of bytes or minutes, and sets of bytes that are made of them.

// It includes `start`, and stops short of `end`.
pub data Span { start: Int, end: Int } where 0 <= start < end

pub fn Span.size(self) -> Int {
  claim @start + result == @end

  @end - @start
}

pub fn Span.has(self, at: Int) -> Bool { @start <= at < @end }

fn Span.touches(self, other: Span) -> Bool { @start <= other.end and other.start <= @end }

// The spans are in no order. No two of them touch, so no byte is counted twice.
pub type ByteSet { pub readonly spans: List<Span> = [] }

pub fn ByteSet.new() -> ByteSet { ByteSet {} }

pub spec fn ByteSet.has(self, at: Int) -> Bool {
  any span in @spans { span.start <= at < span.end }
}

pub fn ByteSet.count(self) -> Int { @spans.sum(span => span.size()) }

pub fn ByteSet.add(edit self, added: Span) {
  claim every at: Int {
    @has(at) == ((old self).has(at) or added.start <= at < added.end)
  }

  var merged = added, apart = List<Span>()
  for span in @spans {
    if span.touches(merged) {
      merged = Span { start: min(merged.start, span.start), end: max(merged.end, span.end) }
    } else {
      apart.push(span)
    }
  }

  apart.push(merged)
  @spans = apart
}

// The first run of missing bytes below `size`, or none if the set has them all.
pub fn ByteSet.first_gap(self, size: Int) -> Span? {
  claim if result is none {
    every at in 0..size { @has(at) }
  }

  claim if result is some(gap) {
    gap.end <= size and every at in gap.start..gap.end { not @has(at) }
  }

  var start = 0
  while @spans.first_where(span => span.has(start)) is some(covering) {
    invariant start >= 0 and every at in 0..start { @has(at) }

    start = covering.end
  }

  if start >= size { return none }
  var end = size
  for span in @spans {
    if start < span.start { end = min(end, span.start) }
  }

  Span { start, end }
}
