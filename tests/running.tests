// Starting, polling and stopping tables.

import showtime { EventKind, Kernel, Point, Refusal, Table }
import ./helpers { events_until, no_timeout, point, point_times }

fn two_tables() -> Kernel {
  Kernel.new([Table.new(100, [point(10), point(40)]), Table.new(60, [point(0)])], no_timeout)
}

test "a table repeats its points, with one alarm at a time" {
  var kernel = two_tables()
  expect kernel.alarm(0) is none and kernel.next_alarm() is none
  kernel.start(0, 1000)
  for due in [1010, 1040, 1100, 1110, 1140, 1200] {
    expect kernel.alarm(0) == due and kernel.next_alarm() == due
    expect kernel.poll(due - 1) is none
    expect kernel.poll(due)?.at == due
  }
}

test "a late poll reports all that was missed, in order and with no drift" {
  var kernel = two_tables()
  kernel.start(1, 40)
  kernel.start(0, 0)
  expect events_until(edit kernel, 125).map(event => "{event.at} {event.table} {event.kind}") == [
    "10 0 point(0)",
    "40 0 point(1)",
    "40 1 point(0)",
    "100 0 cycle_end",
    "100 1 cycle_end",
    "100 1 point(0)",
    "110 0 point(0)",
  ]

  expect kernel.alarm(0) == 140 and kernel.alarm(1) == 160
}

test "a table that's always late and shortens its cycle to one tick still moves time on" {
  var kernel = Kernel.new([Table.new(3, [point(1, 2)])], no_timeout)
  kernel.start(0, 0)
  for now in 1..20 {
    // The show jumps before every poll, so that the next event is always a tick late.
    var kinds = List<EventKind>()
    loop {
      kernel.sync(now, if kinds.is_empty() and now > 1 { 1 } else { 2 })
      event = kernel.poll(now) else break
      kinds.push(event.kind)
    }

    expect kinds == if now == 1 { [:point(0)] } else { [:cycle_end, :point(0)] }
    expect kernel.next_alarm() == now + 1
  }
}

test "a point activates its tasks, and the end of a cycle activates none" {
  var kernel =
    Kernel.new([Table.new(10, [Point { offset: 2, tasks: [7, 3] }, point(5)])], no_timeout)
  kernel.start(0, 0)
  events = events_until(edit kernel, 10)
  expect events.map(event => copy kernel.tasks(event)) == [[7, 3], [5], []]
}

test "a running table can't be started again" {
  var kernel = two_tables()
  kernel.start(0, 0)
  expect kernel.start(0, 5) fails :not_stopped(0)
  expect kernel.alarm(0) == 10
  expect "{Refusal.not_stopped(0)}" == "table 0 isn't stopped"
}

test "a stopped table falls silent, and starts again from its first point" {
  var kernel = two_tables()
  kernel.start(0, 0)
  expect point_times(edit kernel, 10) == [10]
  kernel.stop(0)
  expect kernel.next_alarm() is none and kernel.poll(500) is none
  kernel.start(0, 500)
  expect point_times(edit kernel, 599) == [510, 540]
}

// A poll that looked at every table would run out of time here.
test "a hundred thousand tables play in order of time, and then of their ids" {
  count = 100_000
  var kernel = Kernel.new(List.filled(count, Table.new(100, [point(0)])), no_timeout)
  for id in reverse 0..count { kernel.start(id, id % 7) }
  for at in 0..7 {
    for id in at..count by 7 {
      expect kernel.poll(99) is some(event) and event.table == id and event.at == at
    }
  }

  expect kernel.poll(99) is none
}

test "a kernel with no tables has nothing to do" {
  var kernel = Kernel.new([], no_timeout)
  expect kernel.next_alarm() is none and kernel.poll(9) is none
}
