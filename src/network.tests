import ./frame { Chunk }
import ./spans { Span }
import ./timeline { Period }
import ./timetable { Window }

const a_pass = Pass {
  opens: 0,
  closes: 1000,
  window: Window { opens: 0, length: 1000, rate: 100, reserved: 50 },
}

fn frame_at(minute: Minutes) -> Frame {
  chunk = Chunk { chain: 0, stage: 0, span: Span { start: 0, end: 500 } }
  Frame { sent_at: minute, speed: 100, chunks: [chunk] }
}

test "a frame arrives once, a minute later" {
  var link = Network(Trouble {}, 1)
  link.send(:mainland, frame_at(5), a_pass)
  expect link.deliver(5).is_empty()
  expect link.deliver(6) == [Delivery { to: :mainland, due: 6, frame: frame_at(5) }]
  expect link.deliver(7).is_empty()
}

test "a frame that's sent in an outage is lost, and is still metered" {
  var link = Network(Trouble { outages: [Period { start: 1, length: 2 }] }, 1)
  for minute in 0..5 { link.send(:base, frame_at(minute), a_pass) }
  expect link.deliver(5).map(delivery => delivery.frame.sent_at) == [0, 3, 4]
  expect link.usage
    == [Usage { pass: a_pass, south: Traffic { sent: 7500, lost: 3000, busiest_minute: 1500 } }]
}

test "the busiest minute adds up that minute's frames, in one direction" {
  var link = Network(Trouble {}, 1)
  for minute in [0, 1, 1, 2] { link.send(:base, frame_at(minute), a_pass) }
  link.send(:mainland, frame_at(2), a_pass)
  expect link.usage[0].south.busiest_minute == 3000
  expect link.usage[0].north.busiest_minute == 1500
}

test "noise can make a frame late and repeat it" {
  var link = Network(Trouble { noise: Noise { late: 100, repeated: 100 } }, 1)
  link.send(:base, frame_at(0), a_pass)
  expect link.deliver(1).is_empty()
  expect link.deliver(1 + max_extra_delay).size == 2
}

test "a late frame is from 1 to 10 minutes late" {
  var link = Network(Trouble { noise: Noise { late: 100 } }, 1)
  for minute in 0..1000 { link.send(:base, frame_at(minute), a_pass) }
  delays = link.deliver(2000).map(delivery => delivery.due - (delivery.frame.sent_at + 1))
  expect delays.min() == 1 and delays.max() == 10
}

test "noise loses about its share of frames" {
  var link = Network(Trouble { noise: Noise { lost: 30 } }, 1)
  for minute in 0..1000 { link.send(:base, frame_at(minute), a_pass) }
  expect 650 < link.deliver(1000).size < 750
}
