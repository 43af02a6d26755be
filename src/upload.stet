// The sender's side of a transfer, which can be broken off and resumed any number of times.
import ./spans { ByteSet, Span }
import ./units { ByteCount, Minutes }

data Piece { span: Span, sent_at: Minutes }

pub type Upload {
  pub readonly size: ByteCount,
  pub readonly confirmed: ByteSet = ByteSet(),
  in_flight: List<Piece> = [],
}
  claim every piece in @in_flight { piece.span.end <= @size }

  // Nothing that happens to a transfer makes it forget what has arrived.
  claim every method {
    every at: Int {
      if (old @confirmed).has(at) { @confirmed.has(at) }
    }
  }

pub fn Upload.new(size: ByteCount) -> Upload { Upload { size } }

// A piece counts as sent until it's written off.
pub spec fn Upload.is_sent(self, at: Int) -> Bool {
  @confirmed.has(at) or any piece in @in_flight { piece.span.start <= at < piece.span.end }
}

fn Upload.sent(self) -> ByteSet {
  claim every at: Int { result.has(at) == @is_sent(at) }
  claim if @confirmed.is_within(@size) { result.is_within(@size) }

  var sent = copy @confirmed
  for piece in @in_flight { sent.add(piece.span) }

  sent
}

pub fn Upload.unsent_bytes(self) -> Int {
  // Unless a receipt names bytes past the end, this counts just those that are still to be sent.
  claim if @confirmed.is_within(@size) {
    result == @size - range_list(0, @size).count(at => @is_sent(at))
  }

  @size - @sent().count()
}

pub fn Upload.has_pieces_in_flight(self) -> Bool { not @in_flight.is_empty() }

// When the latest piece that's still in flight was sent.
pub fn Upload.last_sent_at(self) -> Minutes? { @in_flight.last()?.sent_at }

// Picks up to `room` bytes to send now, or none if there's nothing left to send.
pub fn Upload.next_piece(edit self, room: Int, now: Minutes) -> Span? {
  require room > 0
  claim if result is some(span) { span.size() <= room and span.end <= @size }

  // A byte that's known to have arrived is never sent again.
  claim if result is some(span) {
    every at in span.start..span.end { not @confirmed.has(at) }
  }

  // It doesn't stop while a byte is unsent, and just what it picks now counts as sent too.
  claim if result is none {
    every at in 0..@size { (old self).is_sent(at) }
  }

  claim every at: Int {
    @is_sent(at)
      == ((old self).is_sent(at) or (result is some(span) and span.start <= at < span.end))
  }

  gap = try @sent().first_gap(@size)
  span = Span { start: gap.start, end: gap.start + min(gap.size(), room) }
  @in_flight.push(Piece { span, sent_at: now })
  span
}

// Whether each byte in a receipt was already confirmed, or is in a piece that was sent before it.
pub fn Upload.expects(self, received: ByteSet, as_of: Minutes) -> Bool {
  var known = copy @confirmed
  for piece in @in_flight {
    if piece.sent_at < as_of { known.add(piece.span) }
  }

  count = known.count()
  for span in received.spans { known.add(span) }
  known.count() == count
}

pub fn Upload.confirm(edit self, received: ByteSet) {
  claim every at: Int {
    @confirmed.has(at) == ((old @confirmed).has(at) or received.has(at))
  }

  for span in received.spans { @confirmed.add(span) }
}

// Stops waiting for what was sent from `first` to just before `until`. Whatever part of it hasn't
// been confirmed will be sent again.
pub fn Upload.write_off(edit self, first: Int, until: Int) {
  @in_flight.retain(piece => not (first <= piece.sent_at < until))
}
