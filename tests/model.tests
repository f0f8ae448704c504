// Compares the kernel with a slow model, which counts down tick by tick, finds the nearer alignment
// by searching, and corrects or retimes a wait one tick at a time. It lists every cycle of an
// order.

import random { Rng }
import showtime { Alignment, Event, Kernel, Order, Place, Point, Refusal, Scene, Status, Table }
import ./helpers { events_until }

const table_count = 5
const order_count = 3
const signal_timeout = 40

data WrittenTable { cycle: Int, points: List<Point>, tolerance: Int, origin: Int }

// The gap that began when `point` was played at `began`, and how much it has been changed so far.
// The wait after a start counts as the last point's gap, though that point wasn't played.
data Gap { point: Point, began: Int?, change: Int = 0 }

// `next` is the index of a point, or the number of points for the end of the cycle. `wait` is
// negative once that's overdue. After a join, there's no gap until a point has been played.
data Playing { next: Int, wait: Int, successor: Int? = none, gap: Gap? = none }

data Cycle { scene: Int, number: Int, table: Int }

// A playing order's cycles, without any that a cue has cut, and the index of the current one.
data Performance { cycles: List<Cycle>, current: Int }

// `silent_for` is the age of the latest reading, which is negative if it's dated in the future.
data Model {
  tables: List<WrittenTable>,
  playing: List<Playing?>,
  orders: List<Order>,
  performances: List<Performance?>,
  now: Int = 0,
  show: Int? = none,
  silent_for: Int = 0,
}

fn Model.order_of(self, id: Int) -> Int? {
  @performances.find_where(
    performance => performance is some(it) and it.cycles.any(cycle => cycle.table == id)
  )
}

fn Model.is_queued(self, id: Int) -> Bool {
  @order_of(id) is not none
    or @playing.any(playing => playing is some(ahead) and ahead.successor == id)
}

fn Model.is_stopped(self, id: Int) -> Bool { @playing[id] is none and not @is_queued(id) }

fn Model.begin(edit self, id: Int, delay: Int, gap: Gap?) {
  @playing[id] = Playing { next: 0, wait: delay + @tables[id].points[0].offset, gap }
}

fn Model.start(edit self, id: Int, delay: Int) {
  last = @tables[id].points.last() else panic("a table has points")
  @begin(id, delay, Gap { point: last, began: none })
}

fn Model.stop(edit self, id: Int) {
  if @order_of(id) is some(order) {
    for scene in copy @orders[order].scenes { @playing[scene.table] = none }
    @performances[order] = none
  }

  @playing[id] = none
  for edit playing in @playing {
    if edit playing is some(ahead) and ahead.successor == id { ahead.successor = none }
  }
}

fn written_cycles(order: Order) -> List<Cycle> {
  var cycles = List<Cycle>()
  for index, scene in order.scenes {
    for number in 0..scene.cycles {
      cycles.push(Cycle { scene: index, number, table: scene.table })
    }
  }

  cycles
}

// The show time at which the cycle that comes after these is planned to begin.
fn Model.planned_after(self, order: Int, cycles: [Cycle]) -> Int {
  @orders[order].begins + cycles.sum(cycle => @tables[cycle.table].cycle)
}

fn Model.origin(self, id: Int) -> Int {
  order = @order_of(id) else return @tables[id].origin
  performance = @performances[order] else panic("it's playing")
  scene = performance.cycles[performance.current].scene
  @planned_after(order, performance.cycles.filter(cycle => cycle.scene < scene))
}

fn Model.check_stopped(self, order: Int) {
  if @orders[order].scenes.first_where(scene => not @is_stopped(scene.table)) is some(scene) {
    fail Refusal.not_stopped(scene.table)
  }
}

fn Model.start_order(edit self, order: Int, delay: Int) {
  @check_stopped(order)
  cycles = written_cycles(@orders[order])
  @start(cycles[0].table, delay)
  @performances[order] = Performance { cycles, current: 0 }
}

fn Model.join(edit self, order: Int) {
  @check_stopped(order)
  show = @known_show() else fail Refusal.no_signal
  cycles = written_cycles(@orders[order])
  for current in 0..cycles.size {
    delay = @planned_after(order, cycles[..current]) - show
    if delay < 0 { continue }
    @begin(cycles[current].table, delay, none)
    @performances[order] = Performance { cycles, current }
    return
  }

  fail Refusal.no_cycle_left(order)
}

fn Model.cue(edit self, order: Int) {
  edit performance = @performances[order] else fail Refusal.not_playing(order)
  last = performance.cycles[performance.current]
  performance.cycles.retain(cycle => cycle.scene != last.scene or cycle.number <= last.number)
}

fn Model.place(self, order: Int) -> Place? {
  performance = try @performances[order]
  cycle = performance.cycles[performance.current]
  table = @tables[cycle.table]
  playing = @playing[cycle.table] else panic("its table is running")
  position = table.points.get(playing.next)?.offset else table.cycle
  planned = @planned_after(order, performance.cycles[..performance.current]) + position
  slip = @known_show().map(show => planned - (show + playing.wait))
  Place { scene: cycle.scene, cycle: cycle.number, slip }
}

fn Model.tick(edit self) {
  @now += 1
  @silent_for += 1
  @show = @show.map(show => show + 1)
  for edit playing in @playing {
    if edit playing is some(running) { running.wait -= 1 }
  }
}

// The show's time now, unless the reading had already expired `overdue` ticks ago, or is too far
// ahead for a call that won't be made for another `delay` ticks.
fn Model.known_show(self, overdue: Int = 0, delay: Int = 0) -> Int? {
  if @silent_for - overdue > signal_timeout { return none }
  if @silent_for + delay < -signal_timeout { none } else { @show }
}

fn WrittenTable.nearest_error(self, origin: Int, playing: Playing, show: Int) -> Int {
  position = @points.get(playing.next)?.offset else @cycle
  for distance in 0..@cycle {
    for error in [distance, -distance] {
      if (show + playing.wait + error - position - origin) % @cycle == 0 { return error }
    }
  }

  panic("some alignment is within a cycle")
}

fn WrittenTable.alignment(self, measured: Int?) -> Alignment {
  error = measured else return :no_signal
  if -@tolerance <= error <= @tolerance { :in_step(error) } else { :out_of_step(error) }
}

fn Model.status(self, id: Int) -> Status {
  playing = @playing[id] else return if @is_queued(id) { :queued } else { :stopped }
  show = @known_show() else return :running(:no_signal)
  own = @tables[id].nearest_error(@origin(id), playing, show)
  errors = [own, own + min(playing.wait, 0)]
  :running(@tables[id].alignment(errors.min_by(error => -error.abs())))
}

fn Model.aligned_start(self, id: Int) -> Int? {
  show = try @known_show()
  var wait = 0
  while (show + wait - @tables[id].origin) % @tables[id].cycle != 0 { wait += 1 }
  @now + wait
}

fn Model.poll(edit self, delay: Int = 0) -> Event? {
  id = try @playing.find_min_by(playing => playing?.wait else Int.max_value())
  playing = try @playing[id]
  if playing.wait > 0 { return none }
  at = @now + playing.wait
  table = @tables[id]
  measured =
    @known_show(-playing.wait, delay).map(show => table.nearest_error(@origin(id), playing, show))
  alignment = table.alignment(measured)
  is_end = playing.next == table.points.size
  if is_end and playing.successor is some(next) {
    @playing[id] = none
    @begin(next, playing.wait, playing.gap)
    return Event { table: id, at, kind: :switch(next), alignment, correction: 0 }
  }

  if is_end and @order_of(id) is some(order) {
    performance = @performances[order] else panic("it's playing")
    following = performance.cycles.get(performance.current + 1) else {
      @stop(id)
      return Event { table: id, at, kind: :finish, alignment, correction: 0 }
    }

    @performances[order] = Performance { ..performance, current: performance.current + 1 }
    if following.number == 0 {
      @playing[id] = none
      @begin(following.table, playing.wait, playing.gap)
      return Event { table: id, at, kind: :switch(following.table), alignment, correction: 0 }
    }
  }

  point = table.points[min(playing.next, table.points.size - 1)]
  next = if is_end { 0 } else { playing.next + 1 }
  written = (table.points.get(next)?.offset else table.cycle)
    - if is_end { 0 } else { point.offset }
  error = measured else 0

  // After the cycle's end, a gap can only be shortened, by what could never have fitted before it.
  var correction = 0
  if is_end {
    room_before = table.cycle - point.offset - 1
    while correction > error and room_before - correction < point.max_shorten { correction -= 1 }
  } else {
    while correction < error and correction < point.max_stretch { correction += 1 }
    while correction > error and -correction < point.max_shorten and written + correction > 1 {
      correction -= 1
    }
  }

  gap = if is_end { playing.gap else panic("a point came first") } else { Gap { point, began: at } }
  @playing[id] = Playing {
    ..playing,
    next,
    wait: playing.wait + written + correction,
    gap: Gap { ..gap, change: gap.change + correction },
  }

  Event {
    table: id,
    at,
    kind: if is_end { :cycle_end } else { :point(playing.next) },
    alignment,
    correction,
  }
}

fn Model.retime(edit self, id: Int) -> Int {
  var playing = @playing[id] else return 0
  if playing.wait <= 0 { return 0 }
  :running(alignment) = @status(id) else panic("it's running")
  error = alignment.error() else return 0
  wanted = if playing.gap is none and @order_of(id) is some(order) {
    @place(order)?.slip else panic("there's a signal")
  } else {
    error
  }

  step = wanted.sign()
  var moved = 0
  while moved != wanted and playing.wait + step >= 0 {
    if edit playing.gap is some(gap) {
      is_allowed = -gap.point.max_shorten <= gap.change + step <= gap.point.max_stretch
      if not is_allowed or gap.began == @now + playing.wait + step { break }
      gap.change += step
    } else if 2 * (moved + step).abs() > @tables[id].cycle {
      break
    }

    playing.wait += step
    moved += step
  }

  @playing[id] = playing
  moved
}

fn random_table(edit rng: Rng) -> WrittenTable {
  cycle = 1 + rng.below(24)
  surely = rng.below(cycle)
  offsets =
    List.filled_by(cycle, offset => offset).filter(offset => offset == surely or rng.below(6) == 0)
  var points = List<Point>()
  for index, offset in offsets {
    gap = (offsets.get(index + 1) else (cycle + offsets[0])) - offset
    points.push(Point { offset, tasks: [], max_shorten: rng.below(gap), max_stretch: rng.below(6) })
  }

  WrittenTable { cycle, points, tolerance: rng.below(3), origin: rng.below(100) }
}

fn random_order(edit rng: Rng) -> Order {
  scenes = List.filled_by(1 + rng.below(4), _ => Scene {
    table: rng.below(table_count),
    cycles: 1 + rng.below(5),
  })

  Order { begins: rng.below(500), scenes }
}

// The model takes each event on its tick. The kernel only wakes at the end of the wait.
fn wait_in_both(edit kernel: Kernel, edit model: Model, ticks: Int) {
  var expected = List<Event>()
  for tick in 0..=ticks {
    if tick > 0 { model.tick() }
    while model.poll(delay: ticks - tick) is some(event) { expected.push(event) }
  }

  expect events_until(edit kernel, model.now) == expected
}

fn act_in_both(edit kernel: Kernel, edit model: Model, edit rng: Rng) {
  id = rng.below(table_count)
  match rng.below(18) {
    0..=1 => {
      delay = rng.below(9)
      if model.is_stopped(id) {
        kernel.start(id, model.now + delay)
        model.start(id, delay)
      } else {
        expect kernel.start(id, model.now + delay) fails :not_stopped(id)
      }
    }
    2..=3 => {
      kernel.stop(id)
      model.stop(id)
    }
    4..=7 => queue_in_both(edit kernel, edit model, rng.below(table_count), id)
    8..=9 => {
      show = rng.below(500)

      // Some readings arrive late, when they're older than the last one or have already expired.
      // Others are dated in the future, by more or less than the timeout.
      age = match rng.below(3) {
        0 => min(rng.below(signal_timeout + 10), model.now)
        1 => -rng.below(3 * signal_timeout)
        else => 0
      }

      kernel.sync(model.now - age, show)
      model.show = show + age
      model.silent_for = age
    }
    10 => {
      kernel.drop_signal()
      model.show = none
    }
    11 => expect kernel.poll(model.now) == model.poll()
    12..=13 => {
      // The controller stalls: time passes, and nothing polls.
      for _ in 0..rng.below(30) { model.tick() }
    }
    else => wait_in_both(edit kernel, edit model, rng.below(30))
  }
}

fn refusal_of(command: fn() fails Refusal) -> Refusal? {
  command() catch reason { return reason }
  none
}

fn direct_in_both(edit kernel: Kernel, edit model: Model, edit rng: Rng) {
  order = rng.below(order_count)
  now = model.now
  match rng.below(5) {
    0 => {
      delay = max(rng.below(20) - 10, -now)
      expect refusal_of(() => kernel.start_order(order, now + delay))
        == refusal_of(() => model.start_order(order, delay))
    }
    1 => expect refusal_of(() => kernel.join(order, now)) == refusal_of(() => model.join(order))
    2 => expect refusal_of(() => kernel.cue(order)) == refusal_of(() => model.cue(order))
    3 => {
      // The show jumps to somewhere near the order, so that it's often joined partway through.
      show = model.orders[order].begins + rng.below(60)
      kernel.sync(now, show)
      model.show = show
      model.silent_for = 0
    }
    else => wait_in_both(edit kernel, edit model, rng.below(30))
  }
}

// Retimes most of the tables, often just after the show has jumped.
fn retime_in_both(edit kernel: Kernel, edit model: Model, edit rng: Rng) {
  if rng.below(2) == 0 {
    show = rng.below(500)
    kernel.sync(model.now, show)
    model.show = show
    model.silent_for = 0
  }

  for id in 0..table_count {
    if rng.below(4) > 0 { expect kernel.retime(id, model.now) == model.retime(id) }
  }
}

fn queue_in_both(edit kernel: Kernel, edit model: Model, next: Int, after: Int) {
  if model.order_of(after) is not none {
    expect kernel.queue(next, after) fails :in_order(after)
    return
  }

  playing = model.playing[after] else {
    expect kernel.queue(next, after) fails :not_running(after)
    return
  }

  if model.is_stopped(next) or playing.successor == next {
    kernel.queue(next, after)
    model.playing[after] = Playing { ..playing, successor: next }
  } else {
    expect kernel.queue(next, after) fails :not_stopped(next)
  }
}

test "the kernel agrees with the model" (seed: Int) {
  has_orders = each(false, true)
  retimes = each(false, true)
  var rng = random.new(seed)
  written = List.filled_by(table_count, _ => random_table(edit rng))
  tables = written.map(table => Table.new(table.cycle, table.points, table.tolerance, table.origin))
  orders = List.filled_by(if has_orders { order_count } else { 0 }, _ => random_order(edit rng))
  var kernel = if has_orders {
    Kernel.with_orders(tables, orders, signal_timeout)
  } else {
    Kernel.new(tables, signal_timeout)
  }

  var model = Model {
    tables: written,
    playing: written.map(_ => none),
    orders,
    performances: orders.map(_ => none),
  }

  for _ in 0..300 {
    if retimes and rng.below(4) == 0 {
      retime_in_both(edit kernel, edit model, edit rng)
    } else if has_orders and rng.below(3) > 0 {
      direct_in_both(edit kernel, edit model, edit rng)
    } else {
      act_in_both(edit kernel, edit model, edit rng)
    }

    for order in 0..orders.size { expect kernel.place(order, model.now) == model.place(order) }
    alarms = model.playing.map(playing => playing.map(running => model.now + running.wait))
    expect kernel.next_alarm() == alarms.filter_map(alarm => alarm).min()
    for id in 0..table_count {
      expect kernel.alarm(id) == alarms[id]
      expect kernel.aligned_start(id, model.now) == model.aligned_start(id)
      expect kernel.status(id, model.now) == model.status(id)
      expect kernel.is_in_step(id, model.now) == (model.status(id) is :running(:in_step(_)))
    }
  }
}
