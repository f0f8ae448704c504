// Moving an alarm that's already set, to take up the error that a new reading shows. The rules for
// every wait come first, and then those for a gap, the wait after a start, and a join's wait.

import showtime { Kernel, Place, Point, Table }
import ./helpers {
  bow, dance, describe, events_until, gong, joined, last_time, no_timeout, order, outline, point,
  point_times, repertoire, stage, walk, walking,
}

// The table has just played its point at 0.
fn after_first_point(id: Int) -> Kernel {
  var kernel = stage()
  kernel.start(id, 0)
  _ = kernel.poll(0)
  kernel
}

// Takes a reading that has the show `lead` ahead of the controller, and retimes the table.
fn retime_by(edit kernel: Kernel, id: Int, now: Int, lead: Int) -> Int {
  kernel.sync(now, 10_000 + now + lead)
  kernel.retime(id, now)
}

// Retimes once after each reading, and returns the answers.
fn retime_after(edit kernel: Kernel, readings: [(Int, Int)]) -> List<Int> {
  var answers = List<Int>()
  for (local, show) in readings {
    kernel.sync(local, show)
    answers.push(kernel.retime(walk, local))
  }

  answers
}

test "a gong strikes on time after a long wait" {
  (show, moved, stroke) = each((599_300, -300, 599_700), (598_700, 300, 600_300))
  var kernel = after_first_point(gong)
  kernel.sync(599_000, show)
  expect kernel.retime(gong, 599_000) == moved
  expect events_until(edit kernel, 601_000).map(describe)
    == ["{stroke} cycle_end in_step(0) 0", "{stroke} point(0) in_step(0) 0"]
}

test "an alarm can be retimed again, even for an error within the tolerance" {
  var kernel = after_first_point(walk)
  kernel.sync(100, 92)
  expect kernel.status(walk, 100) == :running(:out_of_step(8))
  expect kernel.retime(walk, 100) == 8
  expect kernel.alarm(walk) == 508 and kernel.status(walk, 100) == :running(:in_step(0))

  kernel.sync(200, 195)
  expect kernel.retime(walk, 200) == -3
  expect events_until(edit kernel, 600).map(describe) == ["505 point(1) in_step(0) 0"]
}

test "a move stops short at now, and the next gap takes the rest" {
  var kernel = after_first_point(walk)
  kernel.sync(495, 510)
  expect kernel.retime(walk, 495) == -5
  expect kernel.poll(495).map(describe) == "495 point(1) out_of_step(-10) -10"
  expect kernel.alarm(walk) == 985
}

fn expect_no_move(edit kernel: Kernel, id: Int, now: Int) {
  status = kernel.status(id, now)
  expect kernel.retime(id, now) == 0
  expect kernel.status(id, now) == status and kernel.alarm(walk) == 500
}

test "nothing moves if the alarm is due, the table isn't running or there's no usable signal" {
  var kernel = after_first_point(walk)
  kernel.sync(100, 92)
  for now in [500, 600] { expect_no_move(edit kernel, walk, now) }

  expect_no_move(edit kernel, bow, 100)
  kernel.queue(bow, after: walk)
  expect_no_move(edit kernel, bow, 100)

  kernel.drop_signal()
  expect_no_move(edit kernel, walk, 100)
  kernel.sync(1_000_101, 1_000_093)
  expect_no_move(edit kernel, walk, 100)
}

test "a reading has to be fresh at now, and needn't last until the alarm" {
  (now, moved) = each((1_000_000, -200), (1_000_001, 0))
  var kernel = joined()
  kernel.sync(0, 200)
  expect kernel.retime(walk, now) == moved
}

test "a queued table follows from the moved end of the cycle" {
  var kernel = stage()
  kernel.start(walk, 0)
  kernel.queue(bow, after: walk)
  _ = events_until(edit kernel, 500)
  kernel.sync(600, 610)
  expect kernel.retime(walk, 600) == -10
  events = events_until(edit kernel, 1100)
  expect outline(events) == ["990 {walk} switch({bow})", "1090 {bow} point(0)"]
  expect events[0].alignment == :in_step(0)
}

test "an alarm at the clock's last time can be brought forward, and one after it can't" {
  (due, moved) = each((last_time, -20), (last_time + 1, 0))
  var kernel = stage()
  kernel.start(bow, due - 100)
  now = due - 100
  kernel.sync(now, 30)
  expect kernel.status(bow, now) == :running(:out_of_step(-30))
  expect kernel.retime(bow, now) == moved and kernel.alarm(bow) == due + moved
}

// A retiming that looked at every table would run out of time here.
test "a hundred thousand tables are retimed, and each becomes the earliest in turn" {
  count = 100_000
  var kernel = Kernel.new(List.filled(count, Table.new(1_000_000, [point(0, count)])), 0)
  for id in 0..count { kernel.start(id, 1_000_000) }
  for id in 0..count {
    kernel.sync(0, id + 1)
    expect kernel.retime(id, 0) == -(id + 1) and kernel.next_alarm() == 999_999 - id
  }
}

// A gap's limits are shared with the corrections that `poll` makes.

test "a gap is retimed as far as its limit, however often it's asked" {
  (lead, moved) = each((-100, 20), (100, -20))
  var kernel = walking(no_timeout)
  _ = kernel.poll(0)
  expect retime_by(edit kernel, 0, 100, lead) == moved
  expect retime_by(edit kernel, 0, 101, lead) == 0
  expect retime_by(edit kernel, 0, 102, -lead) == -2 * moved
}

test "a gap's correction counts against its limit" {
  var kernel = walking(no_timeout)
  kernel.sync(0, 15)
  expect kernel.poll(0)?.correction == -15
  expect retime_by(edit kernel, 0, 100, 100) == -5
  expect kernel.poll(480).map(describe) == "480 point(1) out_of_step(-80) -20"
}

type Ending = repeat | queued | scene

// Table 0 has just played its point at `offset`, of a cycle of 1000, and the gap after that can
// lose 20 ticks or gain 30. Table 1 has a point at 200, with far wider limits.
fn in_last_gap(offset: Int, ending: Ending) -> Kernel {
  tables = [Table.new(1000, [point(offset, 20, 30)]), Table.new(1000, [point(200, 500, 500)])]
  var kernel = Kernel.with_orders(tables, [order(0, [(0, 1), (1, 1)])], no_timeout)
  if ending is :scene { kernel.start_order(0, 0) } else { kernel.start(0, 0) }
  if ending is :queued { kernel.queue(1, after: 0) }
  _ = kernel.poll(offset)
  kernel
}

test "the waits on both sides of a cycle's end or a switch share the last point's limits" {
  ending = each(Ending.all)
  (lead, rest) = each((100, -12), (-100, 38))
  var kernel = in_last_gap(200, ending)
  expect retime_by(edit kernel, 0, 900, 8) == -8
  expect events_until(edit kernel, 1000).map(event => event.at) == [992]

  id = if ending is :repeat { 0 } else { 1 }
  expect retime_by(edit kernel, id, 1000, lead) == rest
  expect kernel.alarm(id) == 1192 + rest
}

test "a cycle's end stays a tick after the last point, and the rest of the limit comes after it" {
  var kernel = in_last_gap(995, :repeat)
  expect retime_by(edit kernel, 0, 995, 100) == -4
  expect kernel.poll(996).map(describe) == "996 cycle_end out_of_step(-96) -16"
  expect retime_by(edit kernel, 0, 996, 100) == 0 and kernel.alarm(0) == 1975
}

test "a stale now doesn't put a point before the end of the cycle that came before it" {
  var kernel = Kernel.new([Table.new(1000, [point(5, 20, 20)])], no_timeout)
  kernel.start(0, 0)
  _ = events_until(edit kernel, 1000)
  expect retime_by(edit kernel, 0, 900, 100) == -5 and kernel.alarm(0) == 1000
}

test "the longest gap can be retimed by half a cycle, with the clocks as far apart as they go" {
  cycle = 100_000_000_000_000_000
  (show, moved) = each((cycle / 2, cycle / 2), (cycle / 2 - 1, 1 - cycle / 2))
  now = last_time - 2 * cycle
  var kernel = Kernel.new([Table.new(cycle, [point(0, cycle - 1, cycle)])], no_timeout)
  kernel.start(0, now)
  _ = kernel.poll(now)
  kernel.sync(last_time, show)
  expect kernel.retime(0, now) == moved and kernel.alarm(0) == now + cycle + moved
  expect kernel.status(0, now) == :running(:in_step(0))
}

test "a point with no tasks gives a long wait after a switch its own limits" {
  stroke = point(599_000)
  silent = Point { offset: 0, tasks: [], max_shorten: 1000, max_stretch: 1000 }
  (points, moved, alarm) =
    each<(List<Point>, Int, Int)>(([stroke], -20, 599_980), ([silent, stroke], -300, 599_700))
  tables = [repertoire()[walk], Table.new(600_000, points, tolerance: 5)]
  var kernel = stage([order(0, [(0, 1), (1, 1)])], tables)
  kernel.start_order(0, 0)
  _ = events_until(edit kernel, 1000)
  kernel.sync(599_000, 599_300)
  expect kernel.retime(1, 599_000) == moved and kernel.alarm(1) == alarm
}

test "late one-cycle scenes, whose only point is on the last tick, catch up only by retiming" {
  (retimes, finish) = each((false, 8100), (true, 8000))
  tables = [Table.new(1000, [point(999, 20, 20)])]
  var kernel = Kernel.with_orders(tables, [order(0, List.filled(8, (0, 1)))], no_timeout)
  kernel.sync(0, 0)
  kernel.start_order(0, 100)
  while kernel.next_alarm() is some(now) and kernel.poll(now) is some(event) {
    if retimes and event.kind is :switch(next) { _ = kernel.retime(next, now) }
    expect (event.kind is :finish) == (event.at == finish)
  }
}

// The wait after a table or an order is started has the limits of that table's last point.

test "the wait after a start has limits too" {
  (lead, moved) = each((-500, 20), (499, -20))
  var kernel = walking(no_timeout, at: 1000)
  expect retime_by(edit kernel, 0, 0, lead) == moved
}

test "a gong that's started ahead of time is only brought forward as far as its limit" {
  limit = each(0, 1000)
  var kernel = stage(tables: [Table.new(600_000, [point(0, limit, limit)], tolerance: 5)])
  kernel.start(0, 290_000)
  for moved in [-limit, 0] { expect kernel.retime(0, 0) == moved }
  expect kernel.alarm(0) == 290_000 - limit
  expect kernel.status(0, 0) == :running(:out_of_step(limit - 290_000))
}

type Starting = alone | in_order | after_join

test "a start's retimings count together, and go toward the nearer alignment even in an order" {
  starting = each(Starting.all)
  table = Table.new(1000, [point(100, 1, 1), point(500, 30, 10)], tolerance: 5)
  var kernel = stage([order(2000, [(0, 2)])], [table])
  if starting is :after_join {
    kernel.join(0, 0)
    kernel.stop(0)
  }

  if starting is :alone {
    kernel.start(0, 1200)
  } else {
    kernel.start_order(0, 1200)
    expect kernel.place(0, 0)?.slip == 800
  }

  expect kernel.retime(0, 0) == -30 and kernel.alarm(0) == 1270
  kernel.sync(500, 100)
  expect kernel.retime(0, 500) == 40 and kernel.alarm(0) == 1310
}

test "a start's point can come before the time it was started for, and later gaps take the rest" {
  var kernel = stage(tables: [Table.new(1000, [point(5, 20, 20)])])
  kernel.start(0, 1050)
  expect kernel.retime(0, 0) == -20
  expect point_times(edit kernel, 4000) == [1035, 2015, 3005]
}

test "a queued table follows from a retimed start" {
  var kernel = stage()
  kernel.start(walk, 1050)
  kernel.queue(bow, after: walk)
  expect kernel.retime(walk, 0) == -20
  expect kernel.retime(bow, 0) == 0
  expect events_until(edit kernel, 2100).map(event => (Int(event.table), describe(event))) == [
    (walk, "1030 point(0) out_of_step(-30) -20"),
    (walk, "1510 point(1) out_of_step(-10) -10"),
    (walk, "2000 switch({bow}) in_step(0) 0"),
    (bow, "2100 point(0) out_of_step(100) 20"),
  ]
}

test "a start has all of its last point's limit, however near that is to the cycle's end" {
  var kernel = stage(tables: [Table.new(1000, [point(100), point(each(101, 990, 999), 50)])])
  kernel.start(0, 1200)
  expect kernel.retime(0, 0) == -50
}

test "a start whose limit reaches back before the clock's first time stops at now" {
  var kernel = stage(tables: [Table.new(1000, [point(0, 900)])])
  kernel.start(0, 100)
  kernel.sync(0, 300)
  expect kernel.retime(0, 0) == -100 and kernel.alarm(0) == 0
}

test "a move stops short at its limit or the clock's last time, whichever comes first" {
  (room, moved) = each((100, 20), (10, 10))
  var kernel = stage()
  kernel.start(walk, last_time - room)
  now = last_time - 200
  kernel.sync(now, 600)
  expect kernel.status(walk, now) == :running(:out_of_step(200 + room))
  expect kernel.retime(walk, now) == moved and kernel.alarm(walk) == last_time - room + moved
  expect kernel.retime(walk, now) == 0
}

// From a join until the first point after it, retiming goes by the order's slip.

test "an order that's joined an hour early begins and finishes on time" {
  var kernel = joined()
  for (local, show) in [(1_000_000, 1_000_200), (2_000_000, 2_000_400), (3_000_000, 3_000_600)] {
    kernel.sync(local, show)
    expect kernel.retime(walk, local) == -200
  }

  expect kernel.alarm(walk) == 3_599_400
  expect kernel.place(0, 3_000_000) == Place { scene: 0, cycle: 0, slip: 0 }
  expect kernel.retime(walk, 3_000_000) == 0
  expect events_until(edit kernel, 4_000_000).map(describe) == [
    "3599400 point(0) in_step(0) 0",
    "3599900 point(1) in_step(0) 0",
    "3600400 cycle_end in_step(0) 0",
    "3600400 point(0) in_step(0) 0",
    "3600900 point(1) in_step(0) 0",
    "3601400 finish in_step(0) 0",
  ]
}

test "a joined order gets back to its plan after an outage, by half a cycle at a time" {
  var kernel = joined()
  kernel.sync(3_000_000, 3_000_600)
  expect kernel.status(walk, 3_000_000) == :running(:out_of_step(400))
  expect kernel.place(0, 3_000_000)?.slip == -600
  for moved in [-500, -100, 0] { expect kernel.retime(walk, 3_000_000) == moved }
  expect kernel.place(0, 3_000_000)?.slip == 0
  expect events_until(edit kernel, 4_000_000).map(describe) == [
    "3599400 point(0) in_step(0) 0",
    "3599900 point(1) in_step(0) 0",
    "3600400 cycle_end in_step(0) 0",
    "3600400 point(0) in_step(0) 0",
    "3600900 point(1) in_step(0) 0",
    "3601400 finish in_step(0) 0",
  ]
}

test "a bad reading doesn't turn a joined order away from its plan" {
  var kernel = joined()
  readings = [(1_000_000, 1_000_200), (2_000_000, 1_999_850), (3_000_000, 3_000_600)]
  expect retime_after(edit kernel, readings) == [-200, 350, -500]
  expect kernel.place(0, 3_000_000)?.slip == -250
  expect kernel.retime(walk, 3_000_000) == -250
}

test "good readings undo wild ones, and a move still stops short at now" {
  var kernel = joined()
  readings = [(1000, 9_000_000), (1100, 1100), (1200, 200), (1300, 1300)]
  expect retime_after(edit kernel, readings) == [-500, 500, 500, -500]
  expect kernel.alarm(walk) == 3_600_000
  expect retime_after(edit kernel, [(3_599_900, 3_600_700)]) == [-100]
  expect kernel.alarm(walk) == 3_599_900
}

test "once its first point is polled, a joined order goes toward the nearer alignment" {
  var kernel = joined()
  expect kernel.poll(3_600_000).map(describe) == "3600000 point(0) no_signal 0"
  expect retime_after(edit kernel, [(3_600_100, 3_600_700)]) == [20]
  expect kernel.place(0, 3_600_100)?.slip == -620
}

test "a cue doesn't end a join's wait" {
  var kernel = stage([order(0, [(walk, 8), (bow, 1)])])
  kernel.join(0, 2100)
  expect kernel.place(0, 2100) == Place { scene: 0, cycle: 3, slip: 0 }
  expect kernel.alarm(walk) == 3000
  kernel.cue(0)
  kernel.sync(2200, 2800)
  expect kernel.place(0, 2200)?.slip == -600
  for moved in [-500, -100, 0] { expect kernel.retime(walk, 2200) == moved }
  events = events_until(edit kernel, 9000)
  expect events.all(event => event.alignment == :in_step(0) and event.correction == 0)
  expect outline(events) == [
    "2400 {walk} point(0)",
    "2900 {walk} point(1)",
    "3400 {walk} switch({bow})",
    "3500 {bow} point(0)",
    "4100 {bow} finish",
  ]
}

test "a join's alarm that's already due isn't retimed" {
  var kernel = stage([order(10_000, [(walk, 2)])])
  kernel.join(0, 0)
  kernel.sync(10_000, 9400)
  expect kernel.place(0, 10_000)?.slip == 600
  expect kernel.retime(walk, 10_000) == 0
  expect kernel.poll(10_000).map(describe) == "10000 point(0) out_of_step(-400) -20"
  expect kernel.place(0, 10_000)?.slip == 620
}

test "each joined order is retimed by its own table's half cycle" {
  var kernel = stage([order(10_000, [(walk, 2)]), order(10_000, [(dance, 1)])])
  for id in [0, 1] { kernel.join(id, 0) }
  kernel.sync(1000, 2500)
  expect kernel.retime(walk, 1000) == -500
  expect kernel.place(0, 1000)?.slip == -1000 and kernel.place(1, 1000)?.slip == -1500
  expect kernel.retime(dance, 1000) == -1200
  expect kernel.place(1, 1000)?.slip == -300 and kernel.next_alarm() == 8800
}

test "half a cycle is rounded down, with the clocks as far apart as they go" {
  (cycle, half) = each((1, 0), (7, 3), (100_000_000_000_000_000, 50_000_000_000_000_000))
  (local, show, sign) = each((0, last_time, -1), (last_time, 0, 1))
  var kernel =
    Kernel.with_orders([Table.new(cycle, [point(0)])], [order(last_time / 2, [(0, 1)])], no_timeout)
  kernel.sync(0, 0)
  kernel.join(0, 0)
  kernel.sync(local, show)
  expect kernel.retime(0, 0) == sign * half
}

test "a joined order stops short at the clock's last time" {
  var kernel = joined()
  kernel.stop(walk)
  kernel.sync(last_time - 200, 3_599_900)
  kernel.join(0, last_time - 200)
  expect retime_after(edit kernel, [(last_time - 200, 0), (last_time - 199, 0)]) == [100, 0]
  expect kernel.alarm(walk) == last_time
}

test "a join's first point may fall after the clock's last time, where it isn't retimed" {
  var kernel = stage([order(1000, [(bow, 1)])])
  kernel.sync(last_time - 50, 950)
  kernel.join(0, last_time - 50)
  expect kernel.alarm(bow) == last_time + 100
  kernel.sync(last_time - 40, 1200)
  expect kernel.place(0, last_time - 40)?.slip == -240
  expect kernel.retime(bow, last_time - 40) == 0
  expect kernel.poll(last_time) is none
}

// At exactly half a cycle, a table stretches. README.md lists this among the limits.
test "a wild reading that isn't undone before the first point can still cost a whole cycle" {
  (show, slip) = each((0, -1000), (9_000_000, 0))
  var kernel = joined(walks: 20)
  expect retime_after(edit kernel, [(3_599_000, show)])[0].abs() == 500
  _ = events_until(edit kernel, 3_600_500)
  kernel.sync(3_600_600, 3_600_600)
  _ = events_until(edit kernel, 3_618_000)
  expect kernel.place(0, 3_618_000)?.slip == slip and kernel.is_in_step(walk, 3_618_000)
}
