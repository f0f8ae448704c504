// From a join until the first point after it, retiming goes by the order's slip.

import showtime { Kernel, Place, Table }
import ./helpers {
  bow, dance, describe, events_until, joined, last_time, no_timeout, order, outline, point, stage,
  walk,
}

// Retimes once after each reading, and returns the answers.
fn retime_after(edit kernel: Kernel, readings: [(Int, Int)]) -> List<Int> {
  var answers = List<Int>()
  for (local, show) in readings {
    kernel.sync(local, show)
    answers.push(kernel.retime(walk, local))
  }

  answers
}

test "a joined order gets back to its plan after an outage, by half a cycle at a time" {
  var kernel = joined()
  kernel.sync(3_000_000, 3_000_600)
  expect kernel.status(walk, 3_000_000) == :running(:out_of_step(400))
  expect kernel.place(0, 3_000_000)?.slip == -600
  for moved in [-500, -100, 0] { expect kernel.retime(walk, 3_000_000) == moved }
  expect kernel.place(0, 3_000_000)?.slip == 0
  expect events_until(edit kernel, 4_000_000).map(describe) == [
    "3599400 point(0) in_step(0) 0",
    "3599900 point(1) in_step(0) 0",
    "3600400 cycle_end in_step(0) 0",
    "3600400 point(0) in_step(0) 0",
    "3600900 point(1) in_step(0) 0",
    "3601400 finish in_step(0) 0",
  ]
}

test "a bad reading doesn't turn a joined order away from its plan" {
  var kernel = joined()
  readings = [(1_000_000, 1_000_200), (2_000_000, 1_999_850), (3_000_000, 3_000_600)]
  expect retime_after(edit kernel, readings) == [-200, 350, -500]
  expect kernel.place(0, 3_000_000)?.slip == -250
  expect kernel.retime(walk, 3_000_000) == -250
}

test "good readings undo wild ones, and a move still stops short at now" {
  var kernel = joined()
  readings = [(1000, 9_000_000), (1100, 1100), (1200, 200), (1300, 1300)]
  expect retime_after(edit kernel, readings) == [-500, 500, 500, -500]
  expect kernel.alarm(walk) == 3_600_000
  expect retime_after(edit kernel, [(3_599_900, 3_600_700)]) == [-100]
  expect kernel.alarm(walk) == 3_599_900
}

test "once its first point is polled, a joined order goes toward the nearer alignment" {
  var kernel = joined()
  expect kernel.poll(3_600_000).map(describe) == "3600000 point(0) no_signal 0"
  expect retime_after(edit kernel, [(3_600_100, 3_600_700)]) == [20]
  expect kernel.place(0, 3_600_100)?.slip == -620
}

test "a cue doesn't end a join's wait" {
  var kernel = stage([order(0, [(walk, 8), (bow, 1)])])
  kernel.join(0, 2100)
  expect kernel.place(0, 2100) == Place { scene: 0, cycle: 3, slip: 0 }
  expect kernel.alarm(walk) == 3000
  kernel.cue(0)
  kernel.sync(2200, 2800)
  expect kernel.place(0, 2200)?.slip == -600
  for moved in [-500, -100, 0] { expect kernel.retime(walk, 2200) == moved }
  events = events_until(edit kernel, 9000)
  expect events.all(event => event.alignment == :in_step(0) and event.correction == 0)
  expect outline(events) == [
    "2400 {walk} point(0)",
    "2900 {walk} point(1)",
    "3400 {walk} switch({bow})",
    "3500 {bow} point(0)",
    "4100 {bow} finish",
  ]
}

test "a join's alarm that's already due isn't retimed" {
  var kernel = stage([order(10_000, [(walk, 2)])])
  kernel.join(0, 0)
  kernel.sync(10_000, 9400)
  expect kernel.place(0, 10_000)?.slip == 600
  expect kernel.retime(walk, 10_000) == 0
  expect kernel.poll(10_000).map(describe) == "10000 point(0) out_of_step(-400) -20"
  expect kernel.place(0, 10_000)?.slip == 620
}

test "each joined order is retimed by its own table's half cycle" {
  var kernel = stage([order(10_000, [(walk, 2)]), order(10_000, [(dance, 1)])])
  for id in [0, 1] { kernel.join(id, 0) }
  kernel.sync(1000, 2500)
  expect kernel.retime(walk, 1000) == -500
  expect kernel.place(0, 1000)?.slip == -1000 and kernel.place(1, 1000)?.slip == -1500
  expect kernel.retime(dance, 1000) == -1200
  expect kernel.place(1, 1000)?.slip == -300 and kernel.next_alarm() == 8800
}

test "half a cycle is rounded down, with the clocks as far apart as they go" {
  (cycle, half) = each((1, 0), (7, 3), (100_000_000_000_000_000, 50_000_000_000_000_000))
  (local, show, sign) = each((0, last_time, -1), (last_time, 0, 1))
  var kernel =
    Kernel.with_orders([Table.new(cycle, [point(0)])], [order(last_time / 2, [(0, 1)])], no_timeout)
  kernel.sync(0, 0)
  kernel.join(0, 0)
  kernel.sync(local, show)
  expect kernel.retime(0, 0) == sign * half
}

test "a joined order stops short at the clock's last time" {
  var kernel = joined()
  kernel.stop(walk)
  kernel.sync(last_time - 200, 3_599_900)
  kernel.join(0, last_time - 200)
  expect retime_after(edit kernel, [(last_time - 200, 0), (last_time - 199, 0)]) == [100, 0]
  expect kernel.alarm(walk) == last_time
}

test "a join's first point may fall after the clock's last time, where it isn't retimed" {
  var kernel = stage([order(1000, [(bow, 1)])])
  kernel.sync(last_time - 50, 950)
  kernel.join(0, last_time - 50)
  expect kernel.alarm(bow) == last_time + 100
  kernel.sync(last_time - 40, 1200)
  expect kernel.place(0, last_time - 40)?.slip == -240
  expect kernel.retime(bow, last_time - 40) == 0
  expect kernel.poll(last_time) is none
}

// At exactly half a cycle, a table stretches. README.md lists this among the limits.
test "a wild reading that isn't undone before the first point can still cost a whole cycle" {
  (show, slip) = each((0, -1000), (9_000_000, 0))
  var kernel = joined(walks: 20)
  expect retime_after(edit kernel, [(3_599_000, show)])[0].abs() == 500
  _ = events_until(edit kernel, 3_600_500)
  kernel.sync(3_600_600, 3_600_600)
  _ = events_until(edit kernel, 3_618_000)
  expect kernel.place(0, 3_618_000)?.slip == slip and kernel.is_in_step(walk, 3_618_000)
}
