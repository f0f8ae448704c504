// Starting an order in the middle of the show.

import showtime { Kernel, Place, Refusal, Table }
import ./helpers {
  bow, events_until, last_time, long_show, no_timeout, order, outline, point, short_show,
  short_show_outline, stage, theater, walk,
}

test "a join begins at the first cycle that isn't past, and the rest follow in step" {
  // `missed` is the number of the whole show's events that come before that cycle.
  (now, scene, cycle, alarm, missed) = each(
    (0, 0, 0, 300, 0),
    (300, 0, 0, 300, 0),
    (301, 0, 1, 1300, 3),
    (1300, 0, 1, 1300, 3),
    (1301, 1, 0, 2300, 6),
    (4700, 2, 0, 4800, 9),
  )

  var kernel = theater()
  kernel.join(short_show, now)
  expect kernel.place(short_show, now) == Place { scene, cycle, slip: 0 }
  expect kernel.next_alarm() == alarm
  events = events_until(edit kernel, 9000)
  expect outline(events) == short_show_outline[missed..]
  expect events.all(event => event.alignment == :in_step(0) and event.correction == 0)
}

test "a join is refused as a start is, or else with no signal, or else with no cycle left" {
  var kernel = theater()
  expect kernel.join(short_show, 4701) fails :no_cycle_left(short_show)
  kernel.drop_signal()
  expect kernel.join(short_show, each(0, 4701)) fails :no_signal
  expect kernel.place(short_show, 0) is none and kernel.next_alarm() is none

  // Even a table whose scenes are over has to be stopped.
  kernel.start(walk, at: 0)
  expect kernel.join(short_show, 4701) fails :not_stopped(walk)
  kernel.sync(0, 10_000)
  expect kernel.join(short_show, 4700) fails :not_stopped(walk)
  expect kernel.status(bow, 0) == :stopped
}

test "a join doesn't use a reading that has expired, or is too far ahead" {
  var kernel = theater()
  kernel.sync(2_000_000, 10_000)
  for now in [999_999, 3_000_001] { expect kernel.join(long_show, now) fails :no_signal }
  expect kernel.join(long_show, each(1_000_000, 3_000_000)) succeeds
}

test "a join that's very far into a scene answers at once" {
  var kernel = theater()
  kernel.sync(0, 1_000_000_000_000_000_000)
  kernel.join(long_show, 0)
  expect kernel.place(long_show, 0) == Place { scene: 0, cycle: 999_999_999_999_990, slip: 0 }
  expect kernel.next_alarm() == 300
}

test "a join is refused if its cycle would begin after the clock's last time" {
  var kernel = theater()
  kernel.sync(last_time, 0)
  expect kernel.join(short_show, last_time) fails :begins_too_late(short_show)
  kernel.sync(last_time, 10_299)
  expect kernel.join(short_show, last_time) fails :begins_too_late(short_show)
  expect kernel.place(short_show, 0) is none and kernel.next_alarm() is none
  kernel.sync(last_time, 10_300)
  kernel.join(short_show, last_time)
  expect kernel.next_alarm() == last_time
}

test "show time now can be outside what the show's clock can read" {
  var kernel =
    Kernel.with_orders([Table.new(1, [point(0)])], [order(0, [(0, last_time)])], no_timeout)
  kernel.sync(0, last_time)
  expect kernel.join(0, each(0, last_time)) fails :no_cycle_left(0)
  kernel.sync(last_time, 0)
  kernel.join(0, 0)
  expect kernel.place(0, 0) == Place { scene: 0, cycle: 0, slip: 0 }
  expect kernel.next_alarm() == last_time
}

test "a join knows nothing of earlier cues" {
  var kernel = theater()
  kernel.start_order(long_show, at: 300)
  kernel.cue(long_show)
  _ = events_until(edit kernel, 2000)
  expect kernel.place(long_show, 2000)?.scene == 1
  kernel.stop(walk)
  kernel.join(long_show, 2000)
  expect kernel.place(long_show, 2000) == Place { scene: 0, cycle: 2, slip: 0 }
}

test "a controller can join after a cue if its order has the counts that were played" {
  var cued = stage([order(0, [(walk, 8), (bow, 3)])])
  cued.start_order(0, at: 0)
  cued.cue(0)
  _ = events_until(edit cued, 1700)

  var late = stage([order(0, [(walk, 1), (bow, 3)])])
  late.join(0, 1700)
  expect late.place(0, 1700) == cued.place(0, 1700)
  expect events_until(edit late, 9000) == events_until(edit cued, 9000)
}

test "a refused join says why" {
  reasons: List<Refusal> = [:no_signal, :no_cycle_left(1), :begins_too_late(2)]
  expect reasons.map(reason => "{reason}") == [
    "there's no usable signal",
    "order 1 has no cycle left to join",
    "order 2's next cycle would begin too late for the clock",
  ]
}
