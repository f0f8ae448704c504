// How `poll` stretches and shortens the gaps between points.

import showtime { Kernel, Point, Span, Table, Time }
import ./helpers { events_until, last_time, no_timeout, point, point_times, started }

// A table that starts at local time 0, when the show's clock reads `show`.
fn at_show_time(cycle: Span, points: [Point], show: Time, origin: Time = 0) -> Kernel {
  var kernel = started(Table.new(cycle, points, origin: origin))
  kernel.sync(0, show)
  kernel
}

// The gaps after these points can be shortened by 2 and 3, and stretched by 4 and 5.
fn two_points() -> List<Point> { [point(0, 2, 4), point(50, 3, 5)] }

test "an early table stretches each gap up to its limit, until the error is gone" {
  var kernel = at_show_time(100, two_points(), 89)
  expect point_times(edit kernel, 300) == [0, 54, 109, 161, 211, 261]
}

test "a late table shortens each gap up to its limit, until the error is gone" {
  var kernel = at_show_time(100, two_points(), 6)
  expect point_times(edit kernel, 250) == [0, 48, 95, 144, 194, 244]
}

test "each event reports the correction to the wait that follows it" {
  var kernel = at_show_time(100, two_points(), 6)
  expect events_until(edit kernel, 150).map(event => event.correction) == [-2, -3, 0, -1, 0]
}

test "a table corrects toward the nearer alignment, and stretches on a tie" {
  (cycle, show, correction) = each(
    (100, 49, -2),
    (100, 50, 4),
    (100, 51, 4),
    (101, 50, -2),
    (101, 51, 4),
    (100, 700, 0),
    (100, 799, 1),
  )

  var kernel = at_show_time(cycle, two_points(), show)
  expect kernel.poll(0)?.correction == correction
}

test "a table that can't go the nearer way doesn't go the long way around" {
  var kernel = at_show_time(100, [point(0, 0, 50)], 1)
  expect point_times(edit kernel, 300) == [0, 100, 200, 300]
}

test "a limit or a tolerance that's left out is 0" {
  (show, error) = each((1, -1), (99, 1))
  var kernel = at_show_time(100, [Point { offset: 0, tasks: [] }], show)
  expect point_times(edit kernel, 200) == [0, 100, 200]
  expect kernel.status(0, 200) == :running(:out_of_step(error))
}

test "cycles are counted from the table's origin, even before the show reaches it" {
  var kernel = at_show_time(100, [point(0, 9, 9)], 27, origin: each(30, 130, 90_030))
  expect point_times(edit kernel, 250) == [0, 103, 203]
}

test "the gap that crosses the end of the cycle can be shortened on both sides of it" {
  var kernel = at_show_time(100, [point(40), point(95, 10)], 30)
  expect events_until(edit kernel, 130).map(event => (Int(event.at), event.correction))
    == [(40, 0), (95, -4), (96, -6), (130, 0)]
}

test "a new reading can shorten what's left of the gap across the cycle's end" {
  var kernel = at_show_time(100, [point(40), point(95, 10, 7)], 70)
  expect events_until(edit kernel, 95).map(event => event.correction) == [0, 7]
  kernel.sync(96, 126)
  expect events_until(edit kernel, 150).map(event => (Int(event.at), event.correction))
    == [(107, -6), (141, 0)]
}

test "a reading moves no alarm, and a correction under way isn't made twice" {
  var kernel = at_show_time(100, two_points(), 97)
  expect kernel.poll(0)?.correction == 3
  kernel.sync(20, 117)
  expect kernel.alarm(0) == 53
  expect point_times(edit kernel, 160) == [53, 103, 153]
}

test "a show that jumps ahead or rewinds skips and repeats nothing" {
  var kernel = at_show_time(100, two_points(), 5000)
  expect point_times(edit kernel, 60) == [0, 50]
  kernel.sync(60, each(65, 9_000_065))
  expect point_times(edit kernel, 250) == [100, 148, 195, 245]
}

test "the longest cycle works at the far ends of both clocks" {
  cycle = 100_000_000_000_000_000
  var kernel = Kernel.new(
    [Table.new(cycle, [point(0, cycle - 1, cycle)], origin: each(0, last_time))],
    no_timeout,
  )
  kernel.start(0, last_time)
  kernel.sync(each(1, last_time - cycle + 1), each(0, last_time))
  expect kernel.poll(last_time)?.correction == 1
  expect kernel.alarm(0) == last_time + cycle + 1
}
