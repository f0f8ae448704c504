// Retiming keeps to a gap's limits, and shares them with the corrections that `poll` makes.

import showtime { Kernel, Point, Table }
import ./helpers {
  describe, events_until, last_time, no_timeout, order, point, repertoire, stage, walk, walking,
}

// Takes a reading that has the show `lead` ahead of the controller, and retimes the table.
fn retime_by(edit kernel: Kernel, id: Int, now: Int, lead: Int) -> Int {
  kernel.sync(now, 10_000 + now + lead)
  kernel.retime(id, now)
}

test "a gap is retimed as far as its limit, however often it's asked" {
  (lead, moved) = each((-100, 20), (100, -20))
  var kernel = walking(no_timeout)
  _ = kernel.poll(0)
  expect retime_by(edit kernel, 0, 100, lead) == moved
  expect retime_by(edit kernel, 0, 101, lead) == 0
  expect retime_by(edit kernel, 0, 102, -lead) == -2 * moved
}

test "a gap's correction counts against its limit" {
  var kernel = walking(no_timeout)
  kernel.sync(0, 15)
  expect kernel.poll(0)?.correction == -15
  expect retime_by(edit kernel, 0, 100, 100) == -5
  expect kernel.poll(480).map(describe) == "480 point(1) out_of_step(-80) -20"
}

test "the wait after a start has limits too" {
  (lead, moved) = each((-500, 20), (499, -20))
  var kernel = walking(no_timeout, at: 1000)
  expect retime_by(edit kernel, 0, 0, lead) == moved
}

type Ending = repeat | queued | scene

// Table 0 has just played its point at `offset`, of a cycle of 1000, and the gap after that can
// lose 20 ticks or gain 30. Table 1 has a point at 200, with far wider limits.
fn in_last_gap(offset: Int, ending: Ending) -> Kernel {
  tables = [Table.new(1000, [point(offset, 20, 30)]), Table.new(1000, [point(200, 500, 500)])]
  var kernel = Kernel.with_orders(tables, [order(0, [(0, 1), (1, 1)])], no_timeout)
  if ending is :scene { kernel.start_order(0, 0) } else { kernel.start(0, 0) }
  if ending is :queued { kernel.queue(1, after: 0) }
  _ = kernel.poll(offset)
  kernel
}

test "the waits on both sides of a cycle's end or a switch share the last point's limits" {
  ending = each(Ending.all)
  (lead, rest) = each((100, -12), (-100, 38))
  var kernel = in_last_gap(200, ending)
  expect retime_by(edit kernel, 0, 900, 8) == -8
  expect events_until(edit kernel, 1000).map(event => event.at) == [992]

  id = if ending is :repeat { 0 } else { 1 }
  expect retime_by(edit kernel, id, 1000, lead) == rest
  expect kernel.alarm(id) == 1192 + rest
}

test "a cycle's end stays a tick after the last point, and the rest of the limit comes after it" {
  var kernel = in_last_gap(995, :repeat)
  expect retime_by(edit kernel, 0, 995, 100) == -4
  expect kernel.poll(996).map(describe) == "996 cycle_end out_of_step(-96) -16"
  expect retime_by(edit kernel, 0, 996, 100) == 0 and kernel.alarm(0) == 1975
}

test "a stale now doesn't put a point before the end of the cycle that came before it" {
  var kernel = Kernel.new([Table.new(1000, [point(5, 20, 20)])], no_timeout)
  kernel.start(0, 0)
  _ = events_until(edit kernel, 1000)
  expect retime_by(edit kernel, 0, 900, 100) == -5 and kernel.alarm(0) == 1000
}

test "the longest gap can be retimed by half a cycle, with the clocks as far apart as they go" {
  cycle = 100_000_000_000_000_000
  (show, moved) = each((cycle / 2, cycle / 2), (cycle / 2 - 1, 1 - cycle / 2))
  now = last_time - 2 * cycle
  var kernel = Kernel.new([Table.new(cycle, [point(0, cycle - 1, cycle)])], no_timeout)
  kernel.start(0, now)
  _ = kernel.poll(now)
  kernel.sync(last_time, show)
  expect kernel.retime(0, now) == moved and kernel.alarm(0) == now + cycle + moved
  expect kernel.status(0, now) == :running(:in_step(0))
}

test "a point with no tasks gives a long wait after a switch its own limits" {
  stroke = point(599_000)
  silent = Point { offset: 0, tasks: [], max_shorten: 1000, max_stretch: 1000 }
  (points, moved, alarm) =
    each<(List<Point>, Int, Int)>(([stroke], -20, 599_980), ([silent, stroke], -300, 599_700))
  tables = [repertoire()[walk], Table.new(600_000, points, tolerance: 5)]
  var kernel = stage([order(0, [(0, 1), (1, 1)])], tables)
  kernel.start_order(0, 0)
  _ = events_until(edit kernel, 1000)
  kernel.sync(599_000, 599_300)
  expect kernel.retime(1, 599_000) == moved and kernel.alarm(1) == alarm
}

test "late one-cycle scenes, whose only point is on the last tick, catch up only by retiming" {
  (retimes, finish) = each((false, 8100), (true, 8000))
  tables = [Table.new(1000, [point(999, 20, 20)])]
  var kernel = Kernel.with_orders(tables, [order(0, List.filled(8, (0, 1)))], no_timeout)
  kernel.sync(0, 0)
  kernel.start_order(0, 100)
  while kernel.next_alarm() is some(now) and kernel.poll(now) is some(event) {
    if retimes and event.kind is :switch(next) { _ = kernel.retime(next, now) }
    expect (event.kind is :finish) == (event.at == finish)
  }
}
