// Ranges of bytes, and sets of bytes that are made of them.

// It includes `start`, and stops short of `end`.
pub data Span { start: Int, end: Int } where 0 <= start < end

pub fn Span.size(self) -> Int {
  claim @start + result == @end

  @end - @start
}

pub fn Span.has(self, at: Int) -> Bool { @start <= at < @end }

fn Span.touches(self, other: Span) -> Bool { @start <= other.end and other.start <= @end }

// The spans are in no order. No two of them touch, so no byte is counted twice.
pub type ByteSet { pub readonly spans: List<Span> = [] }
  claim are_apart(@spans)

spec fn are_apart(spans: [Span]) -> Bool {
  every i in 0..spans.size, j in 0..i { not spans[i].touches(spans[j]) }
}

pub fn ByteSet.new() -> ByteSet { ByteSet {} }

pub spec fn ByteSet.has(self, at: Int) -> Bool {
  any span in @spans { span.start <= at < span.end }
}

pub fn ByteSet.count(self) -> Int {
  claim every size: Size {
    if @is_within(size) { result == range_list(0, size).count(at => @has(at)) }
  } by {
    counts_each_byte_once(self, size)
  }

  @spans.sum(span => span.size())
}

pub spec fn ByteSet.is_within(self, size: Int) -> Bool {
  every span in @spans { span.end <= size }
}

spec fn bytes_below(spans: [Span], limit: Int) -> Int {
  spans.sum(span => min(span.end, limit) - min(span.start, limit))
}

proof fn counts_each_byte_once(set: ByteSet, limit: Int) {
  require limit >= 0
  claim bytes_below(set.spans, limit) == range_list(0, limit).count(at => set.has(at))

  if limit > 0 {
    counts_each_byte_once(set, limit - 1)
    one_more_byte(set.spans, limit - 1)
  }
}

proof fn one_more_byte(spans: [Span], at: Int) {
  require are_apart(spans)
  claim bytes_below(spans, at + 1) - bytes_below(spans, at)
    == if any span in spans { span.start <= at < span.end } { 1 } else { 0 }

  if spans.size > 0 { one_more_byte(spans[..spans.size - 1], at) }
}

pub fn ByteSet.add(edit self, added: Span) {
  claim every at: Int {
    @has(at) == ((old self).has(at) or added.start <= at < added.end)
  }

  claim every size: Int {
    if (old self).is_within(size) and added.end <= size { @is_within(size) }
  }

  var merged = added, apart = List<Span>()
  for span in @spans {
    invariant are_apart(apart)

    if span.touches(merged) {
      merged = Span { start: min(merged.start, span.start), end: max(merged.end, span.end) }
    } else {
      apart.push(span)
    }
  }

  apart.push(merged)
  @spans = apart
}

// The first run of missing bytes below `size`, or none if the set has them all.
pub fn ByteSet.first_gap(self, size: Int) -> Span? {
  claim if result is none {
    every at in 0..size { @has(at) }
  }

  claim if result is some(gap) {
    gap.end <= size and every at in gap.start..gap.end { not @has(at) }
  }

  var start = 0
  while @spans.first_where(span => span.has(start)) is some(covering) {
    invariant start >= 0 and every at in 0..start { @has(at) }

    start = covering.end
  }

  if start >= size { return none }
  var end = size
  for span in @spans {
    if start < span.start { end = min(end, span.start) }
  }

  Span { start, end }
}
