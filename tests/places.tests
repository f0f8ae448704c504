// Where an order is, and how far it has slipped from its plan.

import showtime { Kernel, Place, Table }
import ./helpers {
  dance, describe, events_until, last_time, long_show, no_timeout, order, point, short_show,
  theater, walk,
}

test "a scene that's out by a whole cycle is in step, and only its slip shows that" {
  var kernel = theater()
  kernel.start_order(short_show, at: 1300)
  expect kernel.status(walk, 1300) == :running(:in_step(0))
  expect kernel.place(short_show, 1300) == Place { scene: 0, cycle: 0, slip: -1000 }

  _ = events_until(edit kernel, 3299)
  expect kernel.place(short_show, 3300) == Place { scene: 0, cycle: 1, slip: -1000 }
  expect kernel.poll(3300).map(describe) == "3300 switch(1) in_step(0) 0"
  expect kernel.place(short_show, 3300) == Place { scene: 1, cycle: 0, slip: -1000 }
  expect kernel.status(dance, 3300) == :running(:out_of_step(-1000))
  expect kernel.poll(3300).map(describe) == "3300 point(0) out_of_step(-1000) -20"
  expect kernel.place(short_show, 3300) == Place { scene: 1, cycle: 0, slip: -980 }

  kernel.drop_signal()
  expect kernel.place(short_show, 3300) == Place { scene: 1, cycle: 0, slip: none }
}

test "only a playing order has a place, even if another is playing its tables" {
  var kernel = theater()
  expect kernel.place(short_show, 0) is none
  kernel.start_order(long_show, at: 300)
  expect kernel.place(short_show, 0) is none
  expect kernel.place(long_show, 0) == Place { scene: 0, cycle: 0, slip: 0 }
}

test "a slip needs a usable reading, and leaves out how overdue the alarm is" {
  var kernel = theater()
  kernel.start_order(short_show, at: 270)
  kernel.sync(2_000_000, 2_010_000)
  slips = [999_999, 1_000_000, 3_000_000, 3_000_001].map(now => kernel.place(short_show, now)?.slip)
  expect slips == [none, 30, 30, none]
}

test "a scene corrects toward the nearer alignment, even away from its plan" {
  var kernel = theater()
  kernel.start_order(long_show, at: 900)
  expect kernel.place(long_show, 900)?.slip == -600
  _ = events_until(edit kernel, 20_000)
  expect kernel.place(long_show, 20_000)?.slip == -1000 and kernel.is_in_step(walk, 20_000)
}

test "an order that's a whole cycle out is back on its plan if it's stopped and joined" {
  var kernel = theater()
  kernel.start_order(long_show, at: 1300)
  _ = events_until(edit kernel, 5000)
  expect kernel.place(long_show, 5000) == Place { scene: 0, cycle: 3, slip: -1000 }
  kernel.stop(walk)
  kernel.join(long_show, 5000)
  expect kernel.place(long_show, 5000) == Place { scene: 0, cycle: 5, slip: 0 }
}

test "a slip can span both clocks' ranges" {
  cycle = 100_000_000_000_000_000
  orders = [order(0, [(0, 1)]), order(last_time - cycle, [(0, 1)])]
  var kernel = Kernel.with_orders([Table.new(cycle, [point(cycle - 1)])], orders, no_timeout)
  kernel.start_order(0, at: last_time)
  kernel.sync(0, last_time)
  expect kernel.place(0, 0)?.slip == -2 * last_time

  kernel.stop(0)
  kernel.start_order(1, at: 0)
  kernel.sync(last_time, 0)
  expect kernel.place(1, 0)?.slip == 2 * last_time - cycle
}
