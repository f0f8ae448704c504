// Moving an alarm that's already set, to take up the error that a new reading shows.

import showtime { Kernel, Place, Table }
import ./helpers {
  bow, describe, events_until, gong, joined, last_time, outline, point, stage, walk,
}

// The table has just played its point at 0.
fn after_first_point(id: Int) -> Kernel {
  var kernel = stage()
  kernel.start(id, 0)
  _ = kernel.poll(0)
  kernel
}

test "an order that's joined an hour early begins and finishes on time" {
  var kernel = joined()
  for (local, show) in [(1_000_000, 1_000_200), (2_000_000, 2_000_400), (3_000_000, 3_000_600)] {
    kernel.sync(local, show)
    expect kernel.retime(walk, local) == -200
  }

  expect kernel.alarm(walk) == 3_599_400
  expect kernel.place(0, 3_000_000) == Place { scene: 0, cycle: 0, slip: 0 }
  expect kernel.retime(walk, 3_000_000) == 0
  expect events_until(edit kernel, 4_000_000).map(describe) == [
    "3599400 point(0) in_step(0) 0",
    "3599900 point(1) in_step(0) 0",
    "3600400 cycle_end in_step(0) 0",
    "3600400 point(0) in_step(0) 0",
    "3600900 point(1) in_step(0) 0",
    "3601400 finish in_step(0) 0",
  ]
}

test "a gong strikes on time after a long wait" {
  (show, moved, stroke) = each((599_300, -300, 599_700), (598_700, 300, 600_300))
  var kernel = after_first_point(gong)
  kernel.sync(599_000, show)
  expect kernel.retime(gong, 599_000) == moved
  expect events_until(edit kernel, 601_000).map(describe)
    == ["{stroke} cycle_end in_step(0) 0", "{stroke} point(0) in_step(0) 0"]
}

test "an alarm can be retimed again, even for an error within the tolerance" {
  var kernel = after_first_point(walk)
  kernel.sync(100, 92)
  expect kernel.status(walk, 100) == :running(:out_of_step(8))
  expect kernel.retime(walk, 100) == 8
  expect kernel.alarm(walk) == 508 and kernel.status(walk, 100) == :running(:in_step(0))

  kernel.sync(200, 195)
  expect kernel.retime(walk, 200) == -3
  expect events_until(edit kernel, 600).map(describe) == ["505 point(1) in_step(0) 0"]
}

test "a move stops short at now, and the next gap takes the rest" {
  var kernel = after_first_point(walk)
  kernel.sync(495, 510)
  expect kernel.retime(walk, 495) == -5
  expect kernel.poll(495).map(describe) == "495 point(1) out_of_step(-10) -10"
  expect kernel.alarm(walk) == 985
}

fn expect_no_move(edit kernel: Kernel, id: Int, now: Int) {
  status = kernel.status(id, now)
  expect kernel.retime(id, now) == 0
  expect kernel.status(id, now) == status and kernel.alarm(walk) == 500
}

test "nothing moves if the alarm is due, the table isn't running or there's no usable signal" {
  var kernel = after_first_point(walk)
  kernel.sync(100, 92)
  for now in [500, 600] { expect_no_move(edit kernel, walk, now) }

  expect_no_move(edit kernel, bow, 100)
  kernel.queue(bow, after: walk)
  expect_no_move(edit kernel, bow, 100)

  kernel.drop_signal()
  expect_no_move(edit kernel, walk, 100)
  kernel.sync(1_000_101, 1_000_093)
  expect_no_move(edit kernel, walk, 100)
}

test "a reading has to be fresh at now, and needn't last until the alarm" {
  (now, moved) = each((1_000_000, -200), (1_000_001, 0))
  var kernel = joined()
  kernel.sync(0, 200)
  expect kernel.retime(walk, now) == moved
}

test "a queued table follows from the moved end of the cycle" {
  var kernel = stage()
  kernel.start(walk, 0)
  kernel.queue(bow, after: walk)
  _ = events_until(edit kernel, 500)
  kernel.sync(600, 610)
  expect kernel.retime(walk, 600) == -10
  events = events_until(edit kernel, 1100)
  expect outline(events) == ["990 {walk} switch({bow})", "1090 {bow} point(0)"]
  expect events[0].alignment == :in_step(0)
}

test "a move stops short at its limit or the clock's last time, whichever comes first" {
  (room, moved) = each((100, 20), (10, 10))
  var kernel = stage()
  kernel.start(walk, last_time - room)
  now = last_time - 200
  kernel.sync(now, 600)
  expect kernel.status(walk, now) == :running(:out_of_step(200 + room))
  expect kernel.retime(walk, now) == moved and kernel.alarm(walk) == last_time - room + moved
  expect kernel.retime(walk, now) == 0
}

test "an alarm at the clock's last time can be brought forward, and one after it can't" {
  (due, moved) = each((last_time, -20), (last_time + 1, 0))
  var kernel = stage()
  kernel.start(bow, due - 100)
  now = due - 100
  kernel.sync(now, 30)
  expect kernel.status(bow, now) == :running(:out_of_step(-30))
  expect kernel.retime(bow, now) == moved and kernel.alarm(bow) == due + moved
}

// A retiming that looked at every table would run out of time here.
test "a hundred thousand tables are retimed, and each becomes the earliest in turn" {
  count = 100_000
  var kernel = Kernel.new(List.filled(count, Table.new(1_000_000, [point(0, count)])), 0)
  for id in 0..count { kernel.start(id, 1_000_000) }
  for id in 0..count {
    kernel.sync(0, id + 1)
    expect kernel.retime(id, 0) == -(id + 1) and kernel.next_alarm() == 999_999 - id
  }
}
