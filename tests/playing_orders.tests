// Starting, playing and stopping an order.

import showtime { Event, Kernel, Refusal, Status }
import ./helpers {
  bow, dance, describe, events_until, long_show, no_timeout, order, outline, repertoire, short_show,
  short_show_outline, stage, theater, walk, wave,
}

fn statuses(kernel: Kernel, now: Int) -> List<Status> {
  [walk, dance, bow].map(id => kernel.status(id, now))
}

test "an order plays its scenes and finishes, whether it's polled on time or late" {
  has_signal = each(true, false)
  var kernel = theater(), events = List<Event>()
  if not has_signal { kernel.drop_signal() }
  kernel.start_order(short_show, at: 300)
  if each(true, false) {
    while kernel.next_alarm() is some(now) { events.extend(events_until(edit kernel, now)) }
  } else {
    events = events_until(edit kernel, 9000)
  }

  expect outline(events) == short_show_outline
  for event in events {
    expect event.alignment == if has_signal { :in_step(0) } else { :no_signal }
    expect event.correction == 0
  }

  expect kernel.tasks(events[events.size - 1]).is_empty()
  expect statuses(kernel, 9000) == [:stopped, :stopped, :stopped] and kernel.next_alarm() is none
  expect kernel.place(short_show, 9000) is none
}

test "a table goes by its own origin again once its order has finished" {
  var kernel = theater()
  kernel.start_order(short_show, at: 300)
  _ = events_until(edit kernel, 9000)
  kernel.start(dance, at: 9000)
  expect kernel.status(dance, 9000) == :running(:out_of_step(200))
}

test "an aligned start goes by the table's own origin, even in an order" {
  var kernel = stage([order(300, [(walk, 2)])])
  kernel.start_order(0, at: 300)
  expect kernel.status(walk, 100) == :running(:in_step(0))
  expect kernel.aligned_start(walk, 100) == 1000
}

test "an order that starts late catches up with its plan, across its scenes" {
  var kernel = theater()
  kernel.start_order(short_show, at: 430)
  expect events_until(edit kernel, 9000).map(describe) == [
    "430 point(0) out_of_step(-130) -20",
    "910 point(1) out_of_step(-110) -20",
    "1390 cycle_end out_of_step(-90) 0",
    "1390 point(0) out_of_step(-90) -20",
    "1870 point(1) out_of_step(-70) -20",
    "2350 switch(1) out_of_step(-50) 0",
    "2350 point(0) out_of_step(-50) -20",
    "3530 point(1) out_of_step(-30) -20",
    "4710 switch(2) out_of_step(-10) 0",
    "4810 point(0) out_of_step(-10) -10",
    "5400 finish in_step(0) 0",
  ]
}

test "an order only starts if all of its tables are stopped, and names the first that isn't" {
  var kernel = theater()
  kernel.start(bow, at: 0)
  expect kernel.start_order(short_show, at: 300) fails :not_stopped(bow)
  expect kernel.status(walk, 0) == :stopped
  kernel.queue(dance, after: bow)
  expect kernel.start_order(short_show, at: 300) fails :not_stopped(dance)

  var backward = Kernel.with_orders(repertoire(), [order(0, [(bow, 1), (walk, 1)])], no_timeout)
  for id in [walk, bow] { backward.start(id, at: 0) }
  expect backward.start_order(0, at: 0) fails :not_stopped(bow)
}

test "a playing order holds all of its tables, until any of them is stopped" {
  var kernel = theater()
  kernel.start_order(short_show, at: 300)
  _ = events_until(edit kernel, 2300)
  expect statuses(kernel, 2300) == [:queued, :running(:in_step(0)), :queued]
  expect kernel.start(walk, at: 2300) fails :not_stopped(walk)
  expect kernel.start_order(each(short_show, long_show), at: 2300) fails :not_stopped(walk)
  for id in [walk, dance, bow] { expect kernel.queue(wave, after: id) fails :in_order(id) }
  expect kernel.status(wave, 2300) == :stopped
  expect "{Refusal.in_order(dance)}" == "table 1 is in an order that's playing"

  kernel.stop(each(walk, dance, bow))
  expect statuses(kernel, 2300) == [:stopped, :stopped, :stopped]
  expect kernel.next_alarm() is none and kernel.poll(9000) is none
  expect kernel.place(short_show, 2300) is none
}

test "other tables and orders run beside an order, and outlast it" {
  orders = [order(0, [(dance, 1)]), order(0, [(walk, 1), (walk, 2)])]
  var kernel = Kernel.with_orders(repertoire(), orders, no_timeout)
  kernel.start(wave, at: 0)
  kernel.start_order(0, at: 0)
  kernel.start_order(1, at: 400)
  expect kernel.queue(walk, after: wave) fails :not_stopped(walk)
  expect outline(events_until(edit kernel, 4000).filter(event => event.kind is not :point(_))) == [
    "1400 0 switch(0)",
    "2400 0 cycle_end",
    "2400 1 finish",
    "3000 3 cycle_end",
    "3400 0 finish",
  ]

  expect kernel.next_alarm() == 6000
}

// A switch that looked at every scene would run out of time here.
test "two hundred thousand scenes play in order, and can be joined at the last" {
  count = 200_000
  scenes = List.filled_by(count, index => (if index % 2 == 0 { walk } else { bow }, 1))
  var kernel = Kernel.with_orders(repertoire(), [order(0, scenes)], no_timeout)
  kernel.sync(0, 0)
  kernel.start_order(0, at: 0)
  end = count / 2 * 1700
  var scene = 0
  while kernel.poll(end - 1) is some(event) {
    if event.kind is :switch(_) { scene += 1 }
    expect event.alignment == :in_step(0) and kernel.place(0, event.at)?.scene == scene
  }

  expect kernel.poll(end).map(describe) == "{end} finish in_step(0) 0"
  kernel.join(0, end - 700)
  expect scene == count - 1 and kernel.place(0, end - 700)?.scene == scene
}
