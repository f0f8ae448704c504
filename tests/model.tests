// Compares the kernel with a slow model, which counts down tick by tick, finds the nearer alignment
// by searching, and corrects a wait one tick at a time.

import random { Rng }
import showtime { Alignment, Event, Kernel, Point, Status, Table }
import ./helpers { events_until }

const table_count = 5
const signal_timeout = 40

data Plan { cycle: Int, points: List<Point>, tolerance: Int, origin: Int }

// `next` is the index of a point, or the number of points for the end of the cycle. `wait` is
// negative once that's overdue.
data Playing { next: Int, wait: Int, successor: Int? = none }

// `silent_for` is the age of the latest reading, which is negative if it's dated in the future.
data Model {
  plans: List<Plan>,
  playing: List<Playing?>,
  now: Int = 0,
  show: Int? = none,
  silent_for: Int = 0,
}

fn Model.is_queued(self, id: Int) -> Bool {
  @playing.any(playing => playing is some(ahead) and ahead.successor == id)
}

fn Model.is_stopped(self, id: Int) -> Bool { @playing[id] is none and not @is_queued(id) }

fn Model.start(edit self, id: Int, delay: Int) {
  @playing[id] = Playing { next: 0, wait: delay + @plans[id].points[0].offset }
}

fn Model.stop(edit self, id: Int) {
  @playing[id] = none
  for edit playing in @playing {
    if edit playing is some(ahead) and ahead.successor == id { ahead.successor = none }
  }
}

fn Model.tick(edit self) {
  @now += 1
  @silent_for += 1
  @show = @show.map(show => show + 1)
  for edit playing in @playing {
    if edit playing is some(running) { running.wait -= 1 }
  }
}

// The show's time now, unless the reading had already expired `overdue` ticks ago, or is too far
// ahead for a call that won't be made for another `delay` ticks.
fn Model.known_show(self, overdue: Int = 0, delay: Int = 0) -> Int? {
  if @silent_for - overdue > signal_timeout { return none }
  if @silent_for + delay < -signal_timeout { none } else { @show }
}

fn Plan.nearest_error(self, playing: Playing, show: Int) -> Int {
  position = @points.get(playing.next)?.offset else @cycle
  for distance in 0..@cycle {
    for error in [distance, -distance] {
      if (show + playing.wait + error - position - @origin) % @cycle == 0 { return error }
    }
  }

  panic("some alignment is within a cycle")
}

fn Plan.alignment(self, measured: Int?) -> Alignment {
  error = measured else return :no_signal
  if -@tolerance <= error <= @tolerance { :in_step(error) } else { :out_of_step(error) }
}

fn Model.status(self, id: Int) -> Status {
  playing = @playing[id] else return if @is_queued(id) { :queued } else { :stopped }
  show = @known_show() else return :running(:no_signal)
  own = @plans[id].nearest_error(playing, show)
  errors = [own, own + min(playing.wait, 0)]
  :running(@plans[id].alignment(errors.min_by(error => -error.abs())))
}

fn Model.aligned_start(self, id: Int) -> Int? {
  show = try @known_show()
  var wait = 0
  while (show + wait - @plans[id].origin) % @plans[id].cycle != 0 { wait += 1 }
  @now + wait
}

fn Model.poll(edit self, delay: Int = 0) -> Event? {
  id = try @playing.find_min_by(playing => playing?.wait else Int.max_value())
  playing = try @playing[id]
  if playing.wait > 0 { return none }
  at = @now + playing.wait
  plan = @plans[id]
  measured = @known_show(-playing.wait, delay).map(show => plan.nearest_error(playing, show))
  alignment = plan.alignment(measured)
  is_end = playing.next == plan.points.size
  if is_end and playing.successor is some(next) {
    @playing[id] = none
    @start(next, playing.wait)
    return Event { table: id, at, kind: :switch(next), alignment, correction: 0 }
  }

  point = plan.points[min(playing.next, plan.points.size - 1)]
  next = if is_end { 0 } else { playing.next + 1 }
  written = (plan.points.get(next)?.offset else plan.cycle) - if is_end { 0 } else { point.offset }
  error = measured else 0

  // After the cycle's end, a gap can only be shortened, by what could never have fitted before it.
  var correction = 0
  if is_end {
    room_before = plan.cycle - point.offset - 1
    while correction > error and room_before - correction < point.max_shorten { correction -= 1 }
  } else {
    while correction < error and correction < point.max_stretch { correction += 1 }
    while correction > error and -correction < point.max_shorten and written + correction > 1 {
      correction -= 1
    }
  }

  @playing[id] = Playing { ..playing, next, wait: playing.wait + written + correction }
  Event {
    table: id,
    at,
    kind: if is_end { :cycle_end } else { :point(playing.next) },
    alignment,
    correction,
  }
}

fn random_plan(edit rng: Rng) -> Plan {
  cycle = 1 + rng.below(24)
  surely = rng.below(cycle)
  offsets =
    List.filled_by(cycle, offset => offset).filter(offset => offset == surely or rng.below(6) == 0)
  var points = List<Point>()
  for index, offset in offsets {
    gap = (offsets.get(index + 1) else (cycle + offsets[0])) - offset
    points.push(Point { offset, tasks: [], max_shorten: rng.below(gap), max_stretch: rng.below(6) })
  }

  Plan { cycle, points, tolerance: rng.below(3), origin: rng.below(100) }
}

// The model takes each event on its tick. The kernel only wakes at the end of the wait.
fn wait_in_both(edit kernel: Kernel, edit model: Model, ticks: Int) {
  var expected = List<Event>()
  for tick in 0..=ticks {
    if tick > 0 { model.tick() }
    while model.poll(delay: ticks - tick) is some(event) { expected.push(event) }
  }

  expect events_until(edit kernel, model.now) == expected
}

fn act_in_both(edit kernel: Kernel, edit model: Model, edit rng: Rng) {
  id = rng.below(table_count)
  match rng.below(18) {
    0..=1 => {
      delay = rng.below(9)
      if model.is_stopped(id) {
        kernel.start(id, model.now + delay)
        model.start(id, delay)
      } else {
        expect kernel.start(id, model.now + delay) fails :not_stopped(id)
      }
    }
    2..=3 => {
      kernel.stop(id)
      model.stop(id)
    }
    4..=7 => queue_in_both(edit kernel, edit model, rng.below(table_count), id)
    8..=9 => {
      show = rng.below(500)

      // Some readings arrive late, when they're older than the last one or have already expired.
      // Others are dated in the future, by more or less than the timeout.
      age = match rng.below(3) {
        0 => min(rng.below(signal_timeout + 10), model.now)
        1 => -rng.below(3 * signal_timeout)
        else => 0
      }

      kernel.sync(model.now - age, show)
      model.show = show + age
      model.silent_for = age
    }
    10 => {
      kernel.drop_signal()
      model.show = none
    }
    11 => expect kernel.poll(model.now) == model.poll()
    12..=13 => {
      // The controller stalls: time passes, and nothing polls.
      for _ in 0..rng.below(30) { model.tick() }
    }
    else => wait_in_both(edit kernel, edit model, rng.below(30))
  }
}

fn queue_in_both(edit kernel: Kernel, edit model: Model, next: Int, after: Int) {
  playing = model.playing[after] else {
    expect kernel.queue(next, after) fails :not_running(after)
    return
  }

  if model.is_stopped(next) or playing.successor == next {
    kernel.queue(next, after)
    model.playing[after] = Playing { ..playing, successor: next }
  } else {
    expect kernel.queue(next, after) fails :not_stopped(next)
  }
}

test "the kernel agrees with the model" (seed: Int) {
  var rng = random.new(seed)
  plans = List.filled_by(table_count, _ => random_plan(edit rng))
  tables = plans.map(plan => Table.new(plan.cycle, plan.points, plan.tolerance, plan.origin))
  var kernel = Kernel.new(tables, signal_timeout)
  var model = Model { plans, playing: plans.map(_ => none) }
  for _ in 0..300 {
    act_in_both(edit kernel, edit model, edit rng)
    alarms = model.playing.map(playing => playing.map(running => model.now + running.wait))
    expect kernel.next_alarm() == alarms.filter_map(alarm => alarm).min()
    for id in 0..table_count {
      expect kernel.alarm(id) == alarms[id]
      expect kernel.aligned_start(id, model.now) == model.aligned_start(id)
      expect kernel.status(id, model.now) == model.status(id)
      expect kernel.is_in_step(id, model.now) == (model.status(id) is :running(:in_step(_)))
    }
  }
}
