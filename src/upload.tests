fn receipt(spans: [Span]) -> ByteSet {
  var set = ByteSet()
  for span in spans { set.add(span) }
  set
}

test "only the piece that was lost is sent again" {
  var upload = Upload(250)
  expect upload.next_piece(100, 0) == Span { start: 0, end: 100 }
  expect upload.next_piece(100, 1) == Span { start: 100, end: 200 }
  expect upload.next_piece(100, 2) == Span { start: 200, end: 250 }
  expect upload.next_piece(100, 3) is none
  expect upload.unsent_bytes() == 0 and upload.confirmed.count() == 0

  upload.confirm(receipt([Span { start: 0, end: 100 }, Span { start: 200, end: 250 }]))
  upload.write_off(0, 3)
  expect upload.unsent_bytes() == 100
  expect upload.next_piece(500, 4) == Span { start: 100, end: 200 }

  upload.confirm(receipt([Span { start: 0, end: 250 }]))
  expect upload.confirmed.spans == [Span { start: 0, end: 250 }]
}

test "a piece is written off only if it was sent in that time" {
  var upload = Upload(300)
  for minute in 0..3 { _ = upload.next_piece(100, minute) }
  upload.write_off(1, 2)
  expect upload.last_sent_at() == 2
  expect upload.next_piece(300, 3) == Span { start: 100, end: 200 }
}

test "a late receipt saves a piece that was written off" {
  var upload = Upload(100)
  _ = upload.next_piece(100, 0)
  upload.write_off(0, 1)
  upload.confirm(receipt([Span { start: 0, end: 100 }]))
  expect upload.next_piece(100, 5) is none
}

test "a receipt for a piece that was written off is unexpected, even once that's been sent again" {
  var upload = Upload(100)
  whole = receipt([Span { start: 0, end: 100 }])
  _ = upload.next_piece(100, 0)
  expect upload.expects(whole, 1)

  upload.write_off(0, 1)
  expect not upload.expects(whole, 2)
  _ = upload.next_piece(100, 2)
  expect not upload.expects(whole, 2) and upload.expects(whole, 3)
}
