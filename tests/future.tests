// Readings whose local time is after the `now` that a call is given.

import ./helpers { describe, events_until, last_time, no_timeout, walking }

test "a reading that's dated far in the future doesn't hide an outage" {
  var kernel = walking(200)
  kernel.sync(1_000_000, 0)
  events = events_until(edit kernel, 900_000)
  expect events.size == 2701
  expect events.all(event => event.alignment is :no_signal and event.correction == 0)
  expect kernel.status(0, 900_000) == :running(:no_signal) and not kernel.is_in_step(0, 900_000)
  expect kernel.aligned_start(0, 900_000) is none
}

test "a reading counts once the clock is within the timeout of its date" {
  var kernel = walking(200)
  kernel.sync(700, 730)
  expect events_until(edit kernel, 499).map(describe) == ["0 point(0) no_signal 0"]
  expect kernel.status(0, 499) == :running(:no_signal) and kernel.aligned_start(0, 499) is none
  expect kernel.status(0, 500) == :running(:out_of_step(-30))
  expect kernel.aligned_start(0, 500) == 970
  expect events_until(edit kernel, 500).map(describe) == ["500 point(1) out_of_step(-30) -20"]
}

test "a controller that wakes late and takes a reading has its missed events corrected" {
  var kernel = walking(200)
  kernel.sync(5000, 5030)
  expect events_until(edit kernel, 5000)[..3].map(describe) == [
    "0 point(0) out_of_step(-30) -20",
    "480 point(1) out_of_step(-10) -10",
    "970 cycle_end in_step(0) 0",
  ]
}

test "a reading that's too far ahead replaces a good one, until the next" {
  var kernel = walking(200)
  kernel.sync(0, 30)
  kernel.sync(1_000_000, 0)
  expect events_until(edit kernel, 0).map(describe) == ["0 point(0) no_signal 0"]
  kernel.sync(500, 530)
  expect events_until(edit kernel, 500).map(describe) == ["500 point(1) out_of_step(-30) -20"]
}

test "the limit holds with a reading at the far end of the clock" {
  signal_timeout = each(0, last_time - 1, last_time, no_timeout)
  var kernel = walking(signal_timeout)
  kernel.sync(last_time, last_time)
  is_used = signal_timeout >= last_time
  expect kernel.is_in_step(0, 0) == is_used
  expect kernel.aligned_start(0, 0) == if is_used { 0 } else { none }
  expect kernel.poll(0)?.alignment == if is_used { :in_step(0) } else { :no_signal }
}
