// What's reported of a table whose alarm is overdue.

import showtime { Kernel, Table }
import ./helpers { describe, events_until, last_time, no_timeout, point, walking }

test "a table that isn't polled falls behind the show" {
  var kernel = walking(5000)
  kernel.sync(0, 0)
  _ = kernel.poll(0)
  times = [500, 505, 506, 1500, 5001]
  expect times.map(now => kernel.status(0, now)) == [
    :running(:in_step(0)),
    :running(:in_step(-5)),
    :running(:out_of_step(-6)),
    :running(:out_of_step(-1000)),
    :running(:no_signal),
  ]

  expect times.filter(now => kernel.is_in_step(0, now)) == [500, 505]
}

test "a stall changes no event, and the table is in step once it has caught up" {
  var kernel = walking(5000)
  kernel.sync(0, 0)
  _ = kernel.poll(0)
  expect events_until(edit kernel, 1500).map(describe) == [
    "500 point(1) in_step(0) 0",
    "1000 cycle_end in_step(0) 0",
    "1000 point(0) in_step(0) 0",
    "1500 point(1) in_step(0) 0",
  ]

  expect kernel.status(0, 1500) == :running(:in_step(0))
}

test "being overdue doesn't put an early table in step, and a tie reports the alarm's own error" {
  var kernel = walking(5000, at: 1000)
  kernel.sync(1000, 970)
  for now in [1000, 1030, 1060] { expect kernel.status(0, now) == :running(:out_of_step(30)) }
  expect kernel.status(0, 1061) == :running(:out_of_step(-31))
  expect events_until(edit kernel, 1061).map(describe) == ["1000 point(0) out_of_step(30) 20"]
}

test "a table can be behind by the whole range of the clock" {
  var kernel = walking(200)
  kernel.sync(last_time, last_time)
  expect kernel.status(0, last_time) == :running(:out_of_step(-last_time))
}

test "the longest delay adds to the largest error" {
  cycle = 100_000_000_000_000_000
  late = cycle / 2 - 1
  var kernel = Kernel.new([Table.new(cycle, [point(0)], tolerance: cycle)], no_timeout)
  kernel.start(0, 0)
  kernel.sync(0, late)
  expect kernel.status(0, last_time) == :running(:out_of_step(-late - last_time))
}
