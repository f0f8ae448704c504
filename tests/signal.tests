// Which readings of the show's clock are used, and what's reported with and without one.

import showtime { Kernel, Table }
import ./helpers {
  describe, events_until, last_time, no_timeout, point, point_times, started, walking,
}

// Its table is in step within 2 ticks, and a reading is good for 200.
fn beating() -> Kernel { started(Table.new(100, [point(0, 5, 5)], tolerance: 2), 200) }

test "a table is in step within its tolerance, on either side" {
  var kernel = beating()
  expect kernel.status(0, 0) == :running(:no_signal) and not kernel.is_in_step(0, 0)
  for error in -3..=3 {
    kernel.sync(0, 100 - error)
    is_close = error.abs() < 3
    expect kernel.status(0, 0)
      == :running(if is_close { :in_step(error) } else { :out_of_step(error) })
    expect kernel.is_in_step(0, 0) == is_close
  }

  kernel.sync(0, 0)
  kernel.stop(0)
  expect kernel.status(0, 0) == :stopped and not kernel.is_in_step(0, 0)
}

test "each event says how far off it was, and an error within the tolerance is still corrected" {
  var kernel = beating()
  kernel.sync(0, 7)
  points = events_until(edit kernel, 200).filter(event => event.kind is :point(_))
  expect points.map(event => event.alignment) == [:out_of_step(-7), :in_step(-2), :in_step(0)]
}

test "a reading is good up to the timeout and no longer" {
  var kernel = beating()
  kernel.sync(0, 0)
  _ = events_until(edit kernel, 200)
  expect kernel.is_in_step(0, 200)
  expect kernel.status(0, 201) == :running(:no_signal)
}

test "the timeout is the same after another reading, or a dropped signal" {
  var kernel = beating()
  kernel.sync(0, 0)
  if each(false, true) { kernel.drop_signal() }
  kernel.sync(1000, 1000)
  _ = events_until(edit kernel, 1200)
  expect kernel.is_in_step(0, 1200) and not kernel.is_in_step(0, 1201)
}

test "an event is corrected if the reading was fresh when it was due, however late it's polled" {
  var kernel = beating()
  kernel.sync(0, 70)
  expect kernel.poll(9000)?.correction == 5
  expect kernel.status(0, 9000) == :running(:no_signal)
}

test "a reading also applies to times before it was taken, up to the timeout before a call" {
  var kernel = beating()
  kernel.sync(5000, 5003)
  expect kernel.status(0, 0) == :running(:no_signal)
  expect kernel.poll(4800)?.correction == -3
  _ = events_until(edit kernel, 5200)
  expect kernel.is_in_step(0, 5200) and not kernel.is_in_step(0, 5201)
}

test "an event from an outage is in step if it's polled after the signal has returned" {
  var kernel = beating()
  kernel.sync(0, 0)
  _ = events_until(edit kernel, 300)
  has_returned = each(false, true)
  if has_returned { kernel.sync(700, 700) }
  event = kernel.poll(700) else panic("the cycle has ended")
  expect event.at == 400
  expect event.alignment == if has_returned { :in_step(0) } else { :no_signal }
}

test "an event isn't corrected if its reading was dropped, or replaced by an expired one" {
  var kernel = beating()
  _ = events_until(edit kernel, 999)
  kernel.sync(999, 970)
  if each(false, true) { kernel.drop_signal() } else { kernel.sync(500, 470) }
  expect events_until(edit kernel, 1050).map(event => (event.alignment, event.correction))
    == [(:no_signal, 0), (:no_signal, 0)]
}

test "without the signal a table keeps its written gaps, and corrects again when it returns" {
  var kernel = beating()
  kernel.sync(0, 70)
  expect point_times(edit kernel, 450) == [0, 105, 210, 310, 410]
  expect kernel.status(0, 450) == :running(:no_signal)
  kernel.sync(450, 548)
  expect point_times(edit kernel, 750) == [510, 605, 702]
}

test "a dropped signal stops corrections at once" {
  var kernel = beating()
  kernel.sync(0, 70)
  expect point_times(edit kernel, 50) == [0]
  kernel.drop_signal()
  expect kernel.status(0, 50) == :running(:no_signal)
  expect point_times(edit kernel, 350) == [105, 205, 305]
}

test "a table can wait for the show, and be in step from its first point" {
  var kernel = Kernel.new([Table.new(100, [point(10, 5, 5)], origin: 30)], 200)
  expect kernel.aligned_start(0, 0) is none
  kernel.sync(0, 1010)
  expect [0, 20, 21, 201].map(now => kernel.aligned_start(0, now)) == [20, 20, 120, none]
  kernel.start(0, 120)
  expect kernel.poll(130)?.alignment == :in_step(0)
}

// A reading's local time can be after the `now` that a call is given.

test "a reading that's dated far in the future doesn't hide an outage" {
  var kernel = walking(200)
  kernel.sync(1_000_000, 0)
  events = events_until(edit kernel, 900_000)
  expect events.size == 2701
  expect events.all(event => event.alignment is :no_signal and event.correction == 0)
  expect kernel.status(0, 900_000) == :running(:no_signal) and not kernel.is_in_step(0, 900_000)
  expect kernel.aligned_start(0, 900_000) is none
}

test "a reading counts once the clock is within the timeout of its date" {
  var kernel = walking(200)
  kernel.sync(700, 730)
  expect events_until(edit kernel, 499).map(describe) == ["0 point(0) no_signal 0"]
  expect kernel.status(0, 499) == :running(:no_signal) and kernel.aligned_start(0, 499) is none
  expect kernel.status(0, 500) == :running(:out_of_step(-30))
  expect kernel.aligned_start(0, 500) == 970
  expect events_until(edit kernel, 500).map(describe) == ["500 point(1) out_of_step(-30) -20"]
}

test "a controller that wakes late and takes a reading has its missed events corrected" {
  var kernel = walking(200)
  kernel.sync(5000, 5030)
  expect events_until(edit kernel, 5000)[..3].map(describe) == [
    "0 point(0) out_of_step(-30) -20",
    "480 point(1) out_of_step(-10) -10",
    "970 cycle_end in_step(0) 0",
  ]
}

test "a reading that's too far ahead replaces a good one, until the next" {
  var kernel = walking(200)
  kernel.sync(0, 30)
  kernel.sync(1_000_000, 0)
  expect events_until(edit kernel, 0).map(describe) == ["0 point(0) no_signal 0"]
  kernel.sync(500, 530)
  expect events_until(edit kernel, 500).map(describe) == ["500 point(1) out_of_step(-30) -20"]
}

test "the limit holds with a reading at the far end of the clock" {
  signal_timeout = each(0, last_time - 1, last_time, no_timeout)
  var kernel = walking(signal_timeout)
  kernel.sync(last_time, last_time)
  is_used = signal_timeout >= last_time
  expect kernel.is_in_step(0, 0) == is_used
  expect kernel.aligned_start(0, 0) == if is_used { 0 } else { none }
  expect kernel.poll(0)?.alignment == if is_used { :in_step(0) } else { :no_signal }
}
