import ./timetable { Window }

fn pass_of(length: Minutes) -> Pass {
  Pass { opens: 0, closes: length, window: Window { opens: 0, length, rate: 100, reserved: 0 } }
}

test "five silent minutes lose the rest of a window, and one frame restores it" {
  pass = pass_of(60)
  var contact = Contact()
  for minute in 0..5 { expect contact.advance(minute, pass) is none }
  expect contact.advance(5, pass) == :lost(pass)
  expect contact.advance(6, pass) is none
  expect contact.usable_from(6) == 60

  expect contact.hear(7)
  expect contact.usable_from(7) == 7
  expect not contact.hear(60)
  expect contact.advance(60, none) == :closed
}

test "a short window is lost if all of it is silent, and the next one starts afresh" {
  pass = pass_of(2)
  var contact = Contact()
  for minute in 0..2 { expect contact.advance(minute, pass) is none }
  expect contact.advance(2, none) == :lost(pass)
  expect not contact.is_lost()
}

test "a late frame that arrives between windows doesn't make contact" {
  var contact = Contact()
  expect not contact.hear(3)
}
