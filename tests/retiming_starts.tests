// The wait after a table or an order is started has the limits of that table's last point.

import showtime { Table }
import ./helpers { bow, describe, events_until, order, point, point_times, stage, walk }

test "a gong that's started ahead of time is only brought forward as far as its limit" {
  limit = each(0, 1000)
  var kernel = stage(tables: [Table.new(600_000, [point(0, limit, limit)], tolerance: 5)])
  kernel.start(0, 290_000)
  for moved in [-limit, 0] { expect kernel.retime(0, 0) == moved }
  expect kernel.alarm(0) == 290_000 - limit
  expect kernel.status(0, 0) == :running(:out_of_step(limit - 290_000))
}

type Starting = alone | in_order | after_join

test "a start's retimings count together, and go toward the nearer alignment even in an order" {
  starting = each(Starting.all)
  table = Table.new(1000, [point(100, 1, 1), point(500, 30, 10)], tolerance: 5)
  var kernel = stage([order(2000, [(0, 2)])], [table])
  if starting is :after_join {
    kernel.join(0, 0)
    kernel.stop(0)
  }

  if starting is :alone {
    kernel.start(0, 1200)
  } else {
    kernel.start_order(0, 1200)
    expect kernel.place(0, 0)?.slip == 800
  }

  expect kernel.retime(0, 0) == -30 and kernel.alarm(0) == 1270
  kernel.sync(500, 100)
  expect kernel.retime(0, 500) == 40 and kernel.alarm(0) == 1310
}

test "a start's point can come before the time it was started for, and later gaps take the rest" {
  var kernel = stage(tables: [Table.new(1000, [point(5, 20, 20)])])
  kernel.start(0, 1050)
  expect kernel.retime(0, 0) == -20
  expect point_times(edit kernel, 4000) == [1035, 2015, 3005]
}

test "a queued table follows from a retimed start" {
  var kernel = stage()
  kernel.start(walk, 1050)
  kernel.queue(bow, after: walk)
  expect kernel.retime(walk, 0) == -20
  expect kernel.retime(bow, 0) == 0
  expect events_until(edit kernel, 2100).map(event => (Int(event.table), describe(event))) == [
    (walk, "1030 point(0) out_of_step(-30) -20"),
    (walk, "1510 point(1) out_of_step(-10) -10"),
    (walk, "2000 switch({bow}) in_step(0) 0"),
    (bow, "2100 point(0) out_of_step(100) 20"),
  ]
}

test "a start has all of its last point's limit, however near that is to the cycle's end" {
  var kernel = stage(tables: [Table.new(1000, [point(100), point(each(101, 990, 999), 50)])])
  kernel.start(0, 1200)
  expect kernel.retime(0, 0) == -50
}

test "a start whose limit reaches back before the clock's first time stops at now" {
  var kernel = stage(tables: [Table.new(1000, [point(0, 900)])])
  kernel.start(0, 100)
  kernel.sync(0, 300)
  expect kernel.retime(0, 0) == -100 and kernel.alarm(0) == 0
}
