// Queuing a table to take over from another.

import showtime { Event, Kernel, Refusal, Table }
import ./helpers { bow, dance, events_until, no_timeout, outline, point, point_times, stage, walk }

// These are the ids of `striding`'s tables, whose cycles are short and whose limits are uneven.
const stride = 0
const nod = 1
const shrug = 2

fn striding() -> Kernel {
  tables = [
    Table.new(100, [point(40), point(95, 10, 7)]),
    Table.new(50, [point(0, 2, 2)]),
    Table.new(30, [point(20, 25, 25)]),
  ]

  var kernel = Kernel.new(tables, no_timeout)
  kernel.start(stride, 0)
  kernel
}

test "a queued table starts exactly when the cycle ends, however late that's polled" {
  var kernel = striding()
  _ = events_until(edit kernel, each(0, 40, 99))
  kernel.queue(nod, after: stride)
  expect kernel.status(nod, 99) == :queued and kernel.alarm(nod) is none
  _ = events_until(edit kernel, 99)
  expect events_until(edit kernel, 160).map(event => "{event.at} {event.table} {event.kind}")
    == ["100 0 switch(1)", "100 1 point(0)", "150 1 cycle_end", "150 1 point(0)"]

  expect kernel.status(stride, 160) == :stopped and kernel.alarm(stride) is none
}

test "a table that's queued after the cycle's end was reported waits for the next" {
  var kernel = striding()
  _ = events_until(edit kernel, 100)
  kernel.queue(nod, after: stride)
  expect point_times(edit kernel, 220) == [140, 195, 200]
}

test "a table that's queued while a cycle's end is overdue takes over at that end" {
  var kernel = striding()
  _ = events_until(edit kernel, 99)

  // The controller next wakes at 210, and queues before it polls.
  kernel.queue(nod, after: stride)
  expect point_times(edit kernel, 210) == [100, 150, 200]
}

test "the switch follows a corrected cycle, and the new table's first point keeps its offset" {
  (show, end) = each((30, 96), (70, 107))
  var kernel = striding()
  kernel.sync(0, show)
  kernel.queue(shrug, after: stride)
  expect events_until(edit kernel, end + 20).map(event => Int(event.at)) == [40, 95, end, end + 20]
}

test "a switch reports the error that's left, and no tasks or correction" {
  var kernel = striding()
  kernel.sync(0, 30)
  kernel.queue(shrug, after: stride)
  _ = events_until(edit kernel, 95)
  event = kernel.poll(96) else panic("the cycle has ended")
  expect kernel.tasks(event).is_empty()
  expect event == Event {
    table: stride,
    at: 96,
    kind: :switch(shrug),
    alignment: :out_of_step(-26),
    correction: 0,
  }
}

test "a switch comes before the new table's point, even if that table has the lowest id" {
  var kernel = stage()
  kernel.drop_signal()
  kernel.start(dance, 0)
  kernel.start(bow, 1700)
  kernel.queue(walk, after: bow)
  _ = events_until(edit kernel, 2399)
  expect outline(events_until(edit kernel, 2400)) == [
    "2400 {dance} cycle_end",
    "2400 {dance} point(0)",
    "2400 {bow} switch({walk})",
    "2400 {walk} point(0)",
  ]
}

test "the new table corrects around its own cycle" {
  var kernel = striding()
  kernel.sync(0, 0)
  kernel.queue(shrug, after: stride)

  // It begins at 100, which is 10 later than a multiple of its cycle.
  expect point_times(edit kernel, 170) == [40, 95, 120, 140, 170]
  expect kernel.is_in_step(shrug, 170)
}

test "queuing another table replaces the first, and queuing the same one changes nothing" {
  var kernel = striding()
  kernel.queue(nod, after: stride)
  kernel.queue(shrug, after: stride)
  kernel.queue(shrug, after: stride)
  expect kernel.status(nod, 0) == :stopped
  expect point_times(edit kernel, 130) == [40, 95, 120]
}

test "only a stopped table can be queued, and only after a running one" {
  var kernel = striding()
  expect kernel.queue(nod, after: shrug) fails :not_running(shrug)
  expect kernel.queue(stride, after: stride) fails :not_stopped(stride)
  kernel.queue(nod, after: stride)
  expect kernel.queue(shrug, after: nod) fails :not_running(nod)
  expect kernel.start(nod, 0) fails :not_stopped(nod)
  kernel.start(shrug, 0)
  expect kernel.queue(nod, after: shrug) fails :not_stopped(nod)
  expect kernel.queue(shrug, after: stride) fails :not_stopped(shrug)
  expect kernel.status(nod, 0) == :queued
  expect "{Refusal.not_running(2)}" == "table 2 isn't running"
}

test "stopping the queued table calls off the switch" {
  var kernel = striding()
  kernel.queue(nod, after: stride)
  kernel.stop(nod)
  expect point_times(edit kernel, 150) == [40, 95, 140]
}

test "stopping the running table stops the queued one too" {
  var kernel = striding()
  kernel.queue(nod, after: stride)
  kernel.stop(stride)
  expect kernel.status(nod, 0) == :stopped and kernel.next_alarm() is none
}
