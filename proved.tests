// The laws about gaps and scenes would also hold if they never got to the end of one, so these show
// that they do.

import ./showtime { Scene }

// Table 0 is 30 ticks late, and its next event is its last point, at 95. Ten ticks can come out of
// the gap after that, and only four of them before the cycle's end.
fn before_last_point(signal_timeout: Int) -> Kernel {
  last = Point { offset: 95, tasks: [], max_shorten: 10, max_stretch: 7 }
  other = Table.new(50, [Point { offset: 20, tasks: [] }])
  var kernel =
    Kernel.new([Table.new(100, [Point { offset: 40, tasks: [] }, last]), other], signal_timeout)
  kernel.start(0, 0)
  kernel.sync(0, 30)
  _ = kernel.poll(40)
  kernel
}

fn length(gap: (Event, Event)?) -> Int? { gap.map(((first, second)) => second.at - first.at) }

test "a gap is followed across a cycle's end, a new reading, a retiming or a switch" {
  (call, expected) = each(
    (Call.start(1, 90), 35),
    (Call.sync(95, 65), 41),
    (Call.drop_signal, 41),
    (Call.queue(1, 0), 21),
    (Call.retime(0, 95), 35),
  )

  var kernel = before_last_point(1000)
  calls = [call, :poll(200), :poll(200), :poll(200)]
  expect length(successive_points(edit kernel, 95, calls)) == expected
}

test "a steady gap uses its whole limit, or as much as the reading lasted for" {
  (signal_timeout, expected) = each((1000, 35), (96, 35), (95, 41), (94, 45))
  var kernel = before_last_point(signal_timeout)
  expect length(steady_gap(edit kernel, 95, [:poll(200), :poll(200)])) == expected
}

test "a gap is retimed to its limit, before or after a cycle's end or a switch" {
  (calls, later, id, due) = each<(List<Call>, Int, Int, Int)>(
    ([:sync(95, 65)], 95, 0, 107),
    ([:poll(96), :sync(95, 65)], 96, 0, 147),
    ([:queue(1, 0), :poll(96), :sync(95, 115)], 96, 1, 110),
  )

  var kernel = before_last_point(1000)
  (_, retimed) = retime_in_gap(edit kernel, 95, calls, later) else panic("the gap goes on")
  expect retimed == id and kernel.alarm(id) == due
}

// Nothing is running, and the order is one cycle of the table, at 100.
fn before_show() -> Kernel {
  beat = Table.new(10, [Point { offset: 0, tasks: [], max_stretch: 2 }])
  order = Order { begins: 100, scenes: [Scene { table: 0, cycles: 1 }] }
  var kernel = Kernel.with_orders([beat], [order], 1000)
  kernel.sync(0, 0)
  kernel
}

test "a start is followed through a retiming to its first point" {
  start = each(Start.alone(0), Start.in_order(0))
  var kernel = before_show()
  expect first_event(edit kernel, start, 98, [:retime(0, 0), :poll(200)])?.at == 100
}

test "a join is retimed after a new reading, unless its point has been polled" {
  (now, retimed) = each<(Int, (Int, Int)?)>((99, (0, 3)), (100, none))
  var kernel = before_show()
  expect retime_after_join(edit kernel, 0, 0, [:sync(3, 0), :poll(now)], now) == retimed
}

// The order is in the first of its first scene's three cycles, and is on its plan.
fn in_first_scene() -> Kernel {
  beat = Table.new(10, [Point { offset: 0, tasks: [], max_stretch: 2 }])
  order = Order { begins: 0, scenes: [3, 1].map(cycles => Scene { table: 0, cycles }) }
  var kernel = Kernel.with_orders([beat], [order], 1000)
  kernel.sync(0, 0)
  kernel.start_order(0, 0)
  kernel
}

test "a scene is followed to its end, whether it's left alone, corrected, cued or stopped" {
  (call, cycle, end) = each<(Call, Int, Int?)>(
    (Call.drop_signal, 2, 30),
    (Call.sync(3, 0), 2, 33),
    (Call.cue(0), 0, 10),
    (Call.stop(0), 0, none),
  )

  var kernel = in_first_scene()
  played = rest_of_scene(edit kernel, 0, [call] + List.filled(9, Call.poll(99)))
  expect played.cycle == cycle and played.end?.at == end
}
