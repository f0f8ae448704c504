// Activates tasks from repeating schedule tables, and stretches or shortens the gaps between their
// points to stay aligned with an outside clock.
//
// The kernel reads no clock and sets no timer. Its user wakes at `next_alarm`, and calls `poll`
// until that returns none.

pub module

must only panic explicitly

import ./alarms { Alarms, unset }
import ./orders { Cursor }
import ./signal { Lead, Reading, Signal }
import ./tables
import ./ticks

pub type Time = ticks.Time
pub type Span = ticks.Span
pub type Task = tables.Task
pub type Point = tables.Point
pub type Table = tables.Table
pub type InvalidTable = tables.InvalidTable
pub type Scene = orders.Scene
pub type Order = orders.Order
pub type InvalidOrder = orders.InvalidOrder
pub type OrderFault = orders.OrderFault

// A table's index in the list that its kernel was made from.
pub type TableId = Size

// An order's index in the list that its kernel was made from.
pub type OrderId = Size

// A table has reached one of its points, or the end of its cycle. `at` is when that was due on the
// controller's clock, however late it was polled. `correction` is how much was added to the wait
// from this event to the table's next one, and is negative if that wait was shortened.
pub data Event { table: TableId, at: Time, kind: EventKind, alignment: Alignment, correction: Int }

// `point` has the point's index. `switch` is the end of a cycle at which the table stopped, and the
// one that it names began, which in an order may be the same one. `finish` is the end of an order.
pub type EventKind = point(Size) | cycle_end | switch(TableId) | finish

// How a running table compares with show time. The number is its error: how early it is, or a
// negative number if it's late.
pub type Alignment = in_step(Int) | out_of_step(Int) | no_signal

pub fn Alignment.error(self) -> Int? {
  claim if result is some(error) {
    self == :in_step(error) or self == :out_of_step(error)
  } else {
    self is :no_signal
  }

  match self {
    :in_step(error) | :out_of_step(error) => error
    :no_signal => none
  }
}

pub type Status = stopped | queued | running(Alignment)

// The scene and cycle that an order is playing, both counted from 0. `slip` is how early its
// pending alarm is against the plan, which isn't taken around the cycle. It's none without a
// signal.
pub data Place { scene: Size, cycle: Int, slip: Int? }

// Why a command was refused. A refused command changes nothing.
pub type Refusal =
  | not_stopped(TableId)
  | not_running(TableId)
  | in_order(TableId)
  | not_playing(OrderId)
  | no_signal
  | no_cycle_left(OrderId)
  | begins_too_late(OrderId)

Refusal is Shown {
  fn text(self) -> Text {
    match self {
      :not_stopped(id) => "table {id} isn't stopped"
      :not_running(id) => "table {id} isn't running"
      :in_order(id) => "table {id} is in an order that's playing"
      :not_playing(order) => "order {order} isn't playing"
      :no_signal => "there's no usable signal"
      :no_cycle_left(order) => "order {order} has no cycle left to join"
      :begins_too_late(order) => "order {order}'s next cycle would begin too late for the clock"
    }
  }
}

// An alarm is set at most one stretched gap after a time that the clock can read.
type Due = Int where 0 <= it <= ticks.max_time + 2 * ticks.max_span

// The times that an alarm can be moved to without taking its gap beyond its limits.
internal data Window { earliest: Due, latest: Time }

// Only the clock's range limits the wait after a join.
const any_time = Window { earliest: 0, latest: ticks.max_time }

// A running table is on its way to `mark`, and reaches it at `due`. It's joining from a join of its
// order until its first point.
type Run { mark: Size, due: Due, window: Window, sequel: Sequel, is_joining: Bool = false }
  claim @window.earliest <= @due and min(@due, ticks.max_time) <= @window.latest
  claim if @is_joining { @mark == 0 and @sequel is :order(_) }

// When its cycle ends, a running table repeats, hands over to its successor, or follows its order.
type Sequel = repeat | successor(TableId) | order(OrderId)

// A queued table names the one whose successor it is. An order's tables wait while another of them
// is running.
type State = stopped | queued(TableId) | waiting(OrderId) | running(Run)

// The run of a started table, whose cycle begins at this time. Its wait has the limits of the last
// point, whose gap leads to the first point in every later cycle.
fn Run.starting(table: Table, at: Time, sequel: Sequel) -> Run {
  due = at + table.points[0].offset
  last = table.points[table.points.size - 1]
  window = Window {
    earliest: max(due - last.max_shorten, 0),
    latest: min(due + last.max_stretch, ticks.max_time),
  }

  Run { mark: 0, due, window, sequel }
}

// The run of a joined order, whose cycle begins at this time.
fn Run.joining(table: Table, at: Time, order: OrderId) -> Run {
  due = at + table.points[0].offset
  Run { mark: 0, due, window: any_time, sequel: :order(order), is_joining: true }
}

// The run of `next`, which takes over as this one's cycle ends. The gap across the switch keeps to
// the limits of `table`'s last point.
fn Run.hand_over(self, table: Table, next: Table, sequel: Sequel) -> Run {
  proved require @mark <= table.end_mark(), @due <= ticks.max_time

  wait = next.points[0].offset
  Run { mark: 0, due: @due + wait, window: @next_window(table, wait), sequel }
}

// The window of the alarm after this one, if the written wait between them is `wait`.
fn Run.next_window(self, table: Table, wait: Span) -> Window {
  proved require @mark <= table.end_mark(), @due <= ticks.max_time

  // A point begins a gap. A cycle's end is partway through one, so its window carries on.
  from = if @mark == table.end_mark() { @window } else { Window { earliest: @due, latest: @due } }
  leg = table.leg(@mark)
  Window {
    earliest: max(from.earliest + wait - leg.max_shorten, @due),
    latest: min(from.latest + wait + leg.max_stretch, ticks.max_time),
  }
}

// The playing order that a table in this state is in, if it's in one.
fn State.order(self) -> OrderId? {
  match self {
    :stopped | :queued(_) => none
    :waiting(order) => order
    :running(run) => if run.sequel is :order(order) { order } else { none }
  }
}

// How the run compares at `at` with a show clock that's `lead` ahead of the controller's.
fn Run.alignment(self, table: Table, origin: Time, lead: Lead?, at: Time) -> Alignment {
  proved require @mark <= table.end_mark()

  show_time = @due + (lead else return :no_signal)
  as_due = table.error_at(origin, @mark, show_time)

  // A delay isn't taken around the cycle, since every point that was missed has still to be played.
  as_delayed = as_due - max(0, at - @due)
  error = if as_delayed.abs() > as_due.abs() { as_delayed } else { as_due }
  if error.abs() <= table.tolerance { :in_step(error) } else { :out_of_step(error) }
}

pub type Kernel {
  pub readonly tables: List<Table>,
  pub readonly orders: List<Order>,
  states: List<State>,
  cursors: List<Cursor?>,  // Each order has one while it's playing.
  alarms: Alarms,
  signal: Signal,
}
  claim every method {
    identical(@tables, old @tables)
      and identical(@orders, old @orders)
      and @signal.timeout == old @signal.timeout
  }
  claim every method except [sync, drop_signal] { @signal == old @signal }

  // No other call, even one that's added later, can move a running table or call off a switch.
  claim every method except [poll, stop, retime, end_scene, stop_order] {
    every id in 0..@tables.size { (old self).run_of(id) is none or @keeps_place(id, old self) }
  }

  claim every method except [poll, stop, queue] {
    every id in 0..@tables.size { @successor(id) == (old self).successor(id) }
  }

  // Nor can any other call move a playing order.
  claim every method except [poll, stop, cue, end_scene, stop_order] {
    every order in 0..@orders.size {
      (old self).cursor(order) is none or @cursor(order) == (old self).cursor(order)
    }
  }

  claim @cursors.size == @orders.size
  claim @states.size == @tables.size and @tables.size <= @alarms.capacity()
  claim every order in @orders { order.is_playable(@tables) }

  // A running table has one alarm, for its next mark, and no other table has any.
  claim every id in 0..@alarms.capacity() {
    @alarms.time_of(id) == if @states.get(id) is some(:running(run)) { run.due } else { unset }
  }

  claim every id, state in @states {
    if state is :running(run) { run.mark <= @tables[id].points.size }
  }

  // A running table and the one that's queued after it name each other.
  claim every id, state in @states {
    if state is :running(run) and run.sequel is :successor(next) {
      @states.get(next) is some(:queued(after)) and after == id
    }
  }

  claim every id, state in @states {
    if state is :queued(after) {
      @states.get(after) is some(:running(run)) and run.sequel == :successor(id)
    }
  }

  // A playing order holds all of its tables and no others, and just its current scene's is running.
  claim every order, playing in @cursors {
    if playing is some(cursor) {
      @orders[order].has(@tables, cursor)
        and every scene in @orders[order].scenes { @order_of(scene.table) == order }
    }
  }

  claim every id, state in @states {
    if state.order() is some(order) {
      @cursor(order) is some(cursor)
        and @orders[order].names(id)
        and (state is :running(_)) == (@orders[order].scenes[cursor.scene].table == id)
    }
  }

// Makes a kernel whose tables are all stopped. The signal counts as lost when its latest reading is
// more than `signal_timeout` old, or is dated more than that after the time that a call is given.
pub fn Kernel.new(take tables: List<Table>, signal_timeout: Int) -> Kernel {
  require signal_timeout >= 0

  claim identical(result.tables, old tables) and result.states.all(state => state is :stopped)
  claim result.signal == Signal { timeout: signal_timeout, latest: none }
  claim result.orders.is_empty()

  Kernel.assemble(tables, [], signal_timeout)
}

// Like `new`, for a kernel that can also play these orders. It's refused if any of them is.
pub fn Kernel.with_orders(
  take tables: List<Table>,
  take orders: List<Order>,
  signal_timeout: Int,
) -> Kernel fails InvalidOrder {
  require signal_timeout >= 0

  claim succeeds == every order in old orders { order.is_playable(old tables) }
  claim if succeeds {
    identical(result.tables, old tables)
      and identical(result.orders, old orders)
      and result.states.all(state => state is :stopped)
      and result.signal == Signal { timeout: signal_timeout, latest: none }
  }

  // A refusal is true of the order and the scene that it names.
  claim if fails InvalidOrder(reason) {
    (old orders).get(reason.order) is some(order) and order.has_fault(old tables, reason.fault)
  }

  for id, order in orders {
    if order.fault(tables) is some(fault) { fail InvalidOrder { order: id, fault } }
  }

  Kernel.assemble(tables, orders, signal_timeout)
}

fn Kernel.assemble(
  take tables: List<Table>,
  take orders: List<Order>,
  signal_timeout: Int,
) -> Kernel {
  proved require every order in orders { order.is_playable(tables) }

  count = tables.size
  cursors: List<Cursor?> = List.filled(orders.size, none)
  Kernel {
    tables,
    orders,
    states: List.filled(count, State.stopped),
    cursors,
    alarms: Alarms.new(count),
    signal: Signal { timeout: signal_timeout },
  }
}

// Starts a table whose first cycle begins at the given time on the controller's clock.
pub fn Kernel.start(edit self, id: TableId, at: Time) fails Refusal {
  require id < @tables.size

  claim if old @states[id] is :stopped { succeeds } else { fails :not_stopped(id) }
  claim if succeeds { @starts_at(id, at) } else { identical(self, old self) }
  claim every other in 0..@tables.size { other == id or @states[other] == old @states[other] }

  if @states[id] is not :stopped { fail :not_stopped(id) }
  @begin(id, Run.starting(@tables[id], at, :repeat))
}

fn Kernel.begin(edit self, id: TableId, run: Run) {
  proved require id < @tables.size and @states[id] is :stopped
  proved require run.mark == 0 and run.sequel is :repeat

  @states[id] = :running(run)
  @alarms.set(id, run.due)
}

// Starts an order whose first scene begins at the given time on the controller's clock.
pub fn Kernel.start_order(edit self, order: OrderId, at: Time) fails Refusal {
  require order < @orders.size

  claim if (old self).first_not_stopped(order) is some(id) {
    fails :not_stopped(id)
  } else {
    succeeds
  }

  claim if succeeds {
    @cursor(order) == Cursor { scene: 0, cycle: 0, origin: @orders[order].begins, is_cued: false }
      and @starts_at(@orders[order].scenes[0].table, at)
      and @changes_only(order, old self)
  } else {
    identical(self, old self)
  }

  @check_stopped(order)
  run = Run.starting(@tables[@orders[order].scenes[0].table], at, :order(order))
  @begin_order(order, Cursor { scene: 0, origin: @orders[order].begins }, run)
}

// Starts an order partway through, at the first cycle whose planned beginning isn't before show
// time now. That cycle begins already aligned. The plan is the written one, with no cues.
pub fn Kernel.join(edit self, order: OrderId, now: Time) fails Refusal {
  require order < @orders.size

  claim if (old self).first_not_stopped(order) is some(id) {
    fails :not_stopped(id)
  } else if @signal.latest is some(reading) and @has_signal(now, now) {
    // That function's own claims say which cycle this is.
    if @orders[order].first_cycle_from(@tables, reading.show + now - reading.local) is some(first) {
      at = @orders[order].planned_cycle(@tables, first.scene, first.cycle)
        - reading.show
        + reading.local
      if at > ticks.max_time {
        fails :begins_too_late(order)
      } else {
        succeeds
          and @cursor(order) == first
          and at >= now
          and @joins_at(@orders[order].scenes[first.scene].table, at)
      }
    } else {
      fails :no_cycle_left(order)
    }
  } else {
    fails :no_signal
  }

  claim if succeeds {
    @slip(order) == 0 and @changes_only(order, old self)
  } else {
    identical(self, old self)
  }

  @check_stopped(order)
  lead = @signal.lead(now, now) else fail :no_signal
  cursor = @orders[order].first_cycle_from(@tables, now + lead) else fail :no_cycle_left(order)
  at = Time.of(@orders[order].cycle_begins(@tables, cursor) - lead)
    else fail :begins_too_late(order)
  run = Run.joining(@tables[@orders[order].scenes[cursor.scene].table], at, order)
  @begin_order(order, cursor, run)
}

fn Kernel.check_stopped(self, order: OrderId) fails Refusal {
  proved require order < @orders.size

  for scene in @orders[order].scenes {
    if @states[scene.table] is not :stopped { fail :not_stopped(scene.table) }
  }
}

fn Kernel.begin_order(edit self, order: OrderId, cursor: Cursor, run: Run) {
  proved require order < @orders.size and @orders[order].has(@tables, cursor)
  proved require every scene in @orders[order].scenes { @states[scene.table] is :stopped }
  proved require run.mark == 0 and run.sequel == :order(order)

  set_states(edit @states, @orders[order], :waiting(order))
  id = @orders[order].scenes[cursor.scene].table
  @cursors[order] = cursor
  @states[id] = :running(run)
  @alarms.set(id, run.due)
}

// Ends the scene that the order is playing, and begins the next at the same time, if there is one.
fn Kernel.end_scene(edit self, order: OrderId, cursor: Cursor) -> EventKind {
  proved require @cursor(order) == cursor
  proved require @run_of(@orders[order].scenes[cursor.scene].table) is some(run)
    and run.due <= ticks.max_time

  next = @orders[order].next_scene(@tables, cursor) else {
    @stop_order(order)
    return :finish
  }

  ended = @orders[order].scenes[cursor.scene].table
  :running(ending) = @states[ended] else panic("the current scene's table is running")
  @states[ended] = :waiting(order)
  @alarms.clear(ended)

  id = @orders[order].scenes[next.scene].table
  run = ending.hand_over(@tables[ended], @tables[id], :order(order))
  @cursors[order] = next
  @states[id] = :running(run)
  @alarms.set(id, run.due)
  :switch(id)
}

fn Kernel.stop_order(edit self, order: OrderId) {
  proved require @cursor(order) is not none

  @alarms.clear(@orders[order].scenes[@current_cursor(order).scene].table)
  set_states(edit @states, @orders[order], :stopped)
  @cursors[order] = none
}

// Puts all of an order's tables in the same state.
fn set_states(edit states: List<State>, order: Order, state: State) {
  proved require every scene in order.scenes { scene.table < states.size }

  claim states.size == (old states).size
  claim every id in 0..states.size {
    states[id] == if order.names(id) { state } else { old states[id] }
  }

  for scene in order.scenes { states[scene.table] = state }
}

fn Kernel.current_cursor(self, order: OrderId) -> Cursor {
  proved require @cursor(order) is not none

  @cursors[order] else panic("an order that holds a table is playing")
}

// The show time that a running table aligns with. In an order, that's its scene's planned
// beginning.
fn Kernel.origin(self, id: TableId) -> Time {
  proved require id < @tables.size

  if @states[id].order() is some(order) {
    @current_cursor(order).origin
  } else {
    @tables[id].origin
  }
}

// How early a playing order's pending alarm is against its plan, if the show's clock is `lead`
// ahead of the controller's.
fn Kernel.slip_by(self, order: OrderId, lead: Lead) -> Int {
  proved require @cursor(order) is not none

  cursor = @current_cursor(order)
  id = @orders[order].scenes[cursor.scene].table
  :running(run) = @states[id] else panic("the current scene's table is running")
  @orders[order].cycle_begins(@tables, cursor) + @tables[id].position(run.mark) - (run.due + lead)
}

// The first time from `now` on at which a table could start and be aligned already, or none if
// there's no signal.
pub fn Kernel.aligned_start(self, id: TableId, now: Time) -> Int? {
  require id < @tables.size

  claim (result is not none) == @has_signal(now, now)
  claim if result is some(at) and @signal.latest is some(reading) {
    now <= at < now + @tables[id].cycle
      and (@tables[id].origin - (reading.show + at - reading.local)).floor_mod(@tables[id].cycle)
        == 0
  }

  show_time = now + try @signal.lead(now, now)
  now + (@tables[id].origin - show_time).floor_mod(@tables[id].cycle)
}

// Has a stopped table take over from a running one at the next end of a cycle that `poll` reports.
// A table that was already queued there is stopped, unless it's the same one.
pub fn Kernel.queue(edit self, next: TableId, after: TableId) fails Refusal {
  require next < @tables.size, after < @tables.size

  claim if (old self).order_of(after) is not none {
    fails :in_order(after)
  } else if (old self).alarm(after) is none {
    fails :not_running(after)
  } else if old @states[next] is :stopped or (old self).successor(after) == next {
    succeeds
  } else {
    fails :not_stopped(next)
  }

  claim if succeeds { @successor(after) == next } else { identical(self, old self) }
  claim every id in 0..@tables.size {
    @keeps_place(id, old self) and (id == after or @successor(id) == (old self).successor(id))
  }

  if @states[after].order() is not none { fail :in_order(after) }
  :running(run) = @states[after] else fail :not_running(after)
  if run.sequel == :successor(next) { return }
  if @states[next] is not :stopped { fail :not_stopped(next) }
  if run.sequel is :successor(replaced) { @states[replaced] = :stopped }
  @states[after] = :running(Run { ..run, sequel: :successor(next) })
  @states[next] = :queued(after)
}

// Ends an order's current scene at the next end of a cycle that `poll` reports. The later scenes
// move up in the plan by the cycles that are cut.
pub fn Kernel.cue(edit self, order: OrderId) fails Refusal {
  require order < @orders.size

  claim if (old self).cursor(order) is some(was) {
    succeeds and @cursor(order) == Cursor { ..was, is_cued: true }
  } else {
    fails :not_playing(order) and identical(self, old self)
  }

  claim @states == old @states and @slip(order) == (old self).slip(order)
  claim every other in 0..@orders.size {
    other == order or @cursor(other) == (old self).cursor(other)
  }

  cursor = @cursors[order] else fail :not_playing(order)
  @cursors[order] = Cursor { ..cursor, is_cued: true }
}

// Stops a table at once, and drops any of its events that haven't been polled. A table that was
// queued after it is stopped too. Stopping a queued table calls off the switch. Stopping any
// table of a playing order stops the whole order.
pub fn Kernel.stop(edit self, id: TableId) {
  require id < @tables.size

  spec held_by = (old self).order_of(id)

  claim @states[id] is :stopped
  claim every other in 0..@tables.size {
    if held_by is some(order) and @orders[order].names(other) {
      @states[other] is :stopped
    } else {
      other == id or @keeps_place(other, old self)
    }
  }

  claim every order in 0..@orders.size {
    @cursor(order) == if held_by == order { none } else { (old self).cursor(order) }
  }

  claim every other in 0..@tables.size {
    successor = (old self).successor(other)
    @successor(other) == if other == id or successor == id { none } else { successor }
  }

  match @states[id] {
    :stopped => {}
    :queued(after) => if edit @states[after] is :running(run) { run.sequel = :repeat }
    :waiting(order) => return @stop_order(order)
    :running(run) => match run.sequel {
      :repeat => {}
      :successor(next) => @states[next] = :stopped
      :order(order) => return @stop_order(order)
    }
  }

  @states[id] = :stopped
  @alarms.clear(id)
}

// Records that the show's clock read `show` when the controller's read `local`, in place of any
// earlier reading. It moves no alarm: each wait is corrected as it begins, or by `retime`.
pub fn Kernel.sync(edit self, local: Time, show: Time) {
  claim @signal.latest == Reading { local, show } and @states == old @states

  @signal.latest = Reading { local, show }
}

// Treats the signal as lost until the next reading, without waiting for the timeout.
pub fn Kernel.drop_signal(edit self) {
  claim @signal.latest is none and @states == old @states

  @signal.latest = none
}

// Moves a table's pending alarm to take up the error that `status` gives, and returns how much
// later that made it. The move stops short at `now`, at the clock's last time, and at the limits of
// the gap that the table is in, which after a start are its last point's. An alarm that's already
// due, or that the clock can't reach, stays.
//
// From a join until its first point, it takes up the order's slip instead, by at most half a cycle.
// Call it once for each reading there, since each call can move the alarm again.
pub fn Kernel.retime(edit self, id: TableId, now: Time) -> Int {
  require id < @tables.size

  spec before = old self

  // It takes up as much of the error as it can, or else does nothing.
  claim if before.run_of(id) is some(run)
      and now < run.due <= ticks.max_time
      and @has_signal(now, now) {
    before.error_to_retime(id, now) is some(error)
      and run.due + result
        == max(max(now, run.window.earliest), min(run.due + error, run.window.latest))
  } else {
    result == 0 and identical(self, before)
  }

  // The alarm moves by exactly the answer, and nothing else moves at all.
  claim @run_of(id)
    == if before.run_of(id) is some(run) { Run { ..run, due: run.due + result } } else { none }

  claim every other in 0..@tables.size { other == id or @states[other] == before.states[other] }
  claim @cursors == before.cursors

  // Except in a join's wait, it goes toward the nearer alignment and never past it, and the error
  // shrinks by the answer.
  claim every error: Int {
    if before.is_off_by(id, error) and not before.is_joining(id) {
      min(0, error) <= result <= max(0, error) and @is_off_by(id, error - result)
    }
  }

  // It never makes an alarm overdue, or puts one where the clock can't reach it.
  claim if result != 0 { @alarm(id) is some(due) and now <= due <= ticks.max_time }

  // Its order's slip falls by the answer, and no other's changes.
  claim every order in 0..@orders.size {
    if before.slip(order) is some(slip) {
      @slip(order) == if @order_of(id) == order { slip - result } else { slip }
    }
  }

  :running(run) = @states[id] else return 0
  if run.due <= now or run.due > ticks.max_time { return 0 }
  lead = @signal.lead(now, now) else return 0
  error = if run.is_joining and run.sequel is :order(order) {
    half = @tables[id].cycle / 2
    @slip_by(order, lead).clamp(-half, half)
  } else {
    @tables[id].error_at(@origin(id), run.mark, run.due + lead)
  }

  due = (run.due + error).clamp(max(now, run.window.earliest), run.window.latest)
  @states[id] = :running(Run { ..run, due })
  @alarms.set(id, due)
  due - run.due
}

// Whether a table is running, and if so how its pending alarm compares with show time. If that's
// overdue, the error is the worse of the alarm's own and that of playing it at `now`.
pub fn Kernel.status(self, id: TableId, now: Time) -> Status {
  require id < @tables.size

  claim match result {
    :stopped => @states[id] is :stopped
    :queued => @states[id] is :queued(_) | :waiting(_)
    :running(alignment) => @is_accurate(id, now, now, alignment)
  }

  match @states[id] {
    :stopped => :stopped
    :queued(_) | :waiting(_) => :queued
    :running(run) => :running(run.alignment(@tables[id], @origin(id), @signal.lead(now, now), now))
  }
}

pub fn Kernel.is_in_step(self, id: TableId, now: Time) -> Bool {
  require id < @tables.size

  claim result == any error: Int { @is_accurate(id, now, now, :in_step(error)) }

  // A table that's silent or has lost the signal is never called in step.
  claim if result { @alarm(id) is not none and @has_signal(now, now) }

  // Nor is one that would be too late if its overdue event were played now, or that's too early at
  // its alarm, however long ago that was.
  claim if result and @alarm(id) is some(due) {
    tolerance = @tables[id].tolerance
    any early: Int {
      @is_off_by(id, early) and early.abs() <= tolerance and now - (due + early) <= tolerance
    }
  }

  @status(id, now) is :running(:in_step(_))
}

// Where an order is, or none if it isn't playing.
pub fn Kernel.place(self, order: OrderId, now: Time) -> Place? {
  require order < @orders.size

  claim (result is none) == (@cursor(order) is none)
  claim if result is some(place) and @cursor(order) is some(cursor) {
    place.scene == cursor.scene
      and place.cycle == cursor.cycle
      and place.slip == if @has_signal(now, now) { @slip(order) } else { none }
  }

  cursor = try @cursors[order]
  slip = @signal.lead(now, now).map(lead => @slip_by(order, lead))
  Place { scene: cursor.scene, cycle: cursor.cycle, slip }
}

// When a table's next event is due, or none if it isn't running.
pub fn Kernel.alarm(self, id: TableId) -> Int? {
  require id < @tables.size

  claim result == @run_of(id)?.due

  if @states[id] is :running(run) { run.due } else { none }
}

// The earliest of the tables' alarms, for a controller that has a single timer.
pub fn Kernel.next_alarm(self) -> Int? {
  claim if result is not none {
    any id in 0..@tables.size { @alarm(id) == result }
  }

  claim every id in 0..@tables.size {
    if @alarm(id) is some(due) { result is some(earliest) and earliest <= due }
  }

  @alarms.earliest()?.at
}

// Returns the earliest event that's due by `now`, and moves its table on. Events that are due
// together come in the order of their tables.
pub fn Kernel.poll(edit self, now: Time) -> Event? {
  claim never panics
  claim terminates
  claim never allocates
  claim never frees

  spec before = old self

  // It reports the earliest alarm if that's due, and otherwise does nothing.
  claim (result is not none) == (before.next_alarm() is some(due) and due <= now)
  claim if result is some(event) {
    event.table < @tables.size
      and before.alarm(event.table) == event.at
      and before.next_alarm() == event.at
  } else {
    identical(self, before)
  }

  // No table with a lower number had an event due at the same time.
  claim if result is some(event) {
    every id in 0..event.table { before.alarm(id) != event.at }
  }

  // The table takes one step. Outside an order, it hands over just when its cycle ends with another
  // queued.
  claim if result is some(event) {
    mark = before.next_mark(event.table)
    is_end = mark == @tables[event.table].points.size
    successor = before.successor(event.table)
    is_in_order = before.order_of(event.table) is not none
    match event.kind {
      :point(index) => not is_end
        and mark == index
        and @next_mark(event.table) == index + 1
        and @successor(event.table) == successor
      :cycle_end => is_end and successor is none and @next_mark(event.table) == 0
      :switch(next) => is_end
        and @begins_at(next, event.at)
        and if is_in_order {
          next == event.table or @states[event.table] is :waiting(_)
        } else {
          successor == next and @states[event.table] is :stopped
        }
      :finish => is_end and is_in_order
    }
  }

  claim if result is some(event) {
    every id in 0..@tables.size {
      if event.kind is :finish and before.order_of(id) == before.order_of(event.table) {
        @states[id] is :stopped
      } else {
        id == event.table or event.kind == :switch(id) or @states[id] == before.states[id]
      }
    }
  }

  // Its order moves on with it, and no other does.
  claim if result is some(event) {
    every order in 0..@orders.size {
      if before.order_of(event.table) == order {
        @moves_order_on(order, before, event)
      } else {
        @cursor(order) == before.cursor(order)
      }
    }
  }

  // A correction goes toward the nearer alignment and never past it. Without a signal it's 0.
  claim if result is some(event) {
    error = event.alignment.error() else 0
    before.is_accurate(event.table, event.at, now, event.alignment)
      and min(0, error) <= event.correction <= max(0, error)
  }

  // A point takes up as much of the error as its limits allow, and leaves a tick before the next
  // mark.
  claim if result is some(event) and event.kind is :point(index) {
    table = @tables[event.table]
    point = table.points[index]
    distance = (table.points.get(index + 1)?.offset else table.cycle) - point.offset
    error = event.alignment.error() else 0
    event.correction == max(min(error, point.max_stretch), max(-point.max_shorten, 1 - distance))
      and @alarm(event.table) == event.at + distance + event.correction
  }

  // The end of a cycle never stretches. It shortens by as much of the last gap's limit as didn't
  // fit before the end.
  claim if result is some(event) and event.kind is :cycle_end {
    table = @tables[event.table]
    last = table.points[table.points.size - 1]
    spare = max(0, last.max_shorten - (table.cycle - last.offset - 1))
    error = event.alignment.error() else 0
    event.correction == max(min(error, 0), -spare)
      and @begins_at(event.table, event.at + event.correction)
  }

  // The next alarm can be retimed within the limits of the gap that it's in.
  claim if result is some(event) { @leaves_window(before, event) }

  // A switch or a finish changes no wait, so it reports no correction.
  claim if result is some(event) and event.kind is :switch(_) | :finish { event.correction == 0 }

  // The error shrinks by just the correction that was reported, so none is made twice or lost.
  claim if result is some(event)
      and event.kind is :point(_) | :cycle_end
      and event.alignment.error() is some(error) {
    @is_off_by(event.table, error - event.correction)
  }

  // Time never runs backward, and a controller that keeps polling catches up.
  claim if result is some(event) {
    every id in 0..@tables.size {
      if @alarm(id) is some(due) { due >= event.at }
    }
  }

  claim if result is not none { @backlog(now) < before.backlog(now) }

  alarm = try @alarms.earliest()
  if alarm.at > now { return none }
  id = alarm.table
  :running(run) = @states[id] else panic("only a running table has an alarm")
  table = @tables[id]

  origin = @origin(id)
  alignment = run.alignment(table, origin, @signal.lead(run.due, now), run.due)
  is_end = run.mark == table.end_mark()
  if is_end and run.sequel is :successor(next) {
    next_run = run.hand_over(table, @tables[next], :repeat)
    @stop(id)
    @begin(next, next_run)
    return Event { table: id, at: run.due, kind: :switch(next), alignment, correction: 0 }
  }

  if is_end and run.sequel is :order(order) {
    cursor = @current_cursor(order)
    if @orders[order].is_last_cycle(cursor) {
      kind = @end_scene(order, cursor)
      return Event { table: id, at: run.due, kind, alignment, correction: 0 }
    }

    @cursors[order] = Cursor { ..cursor, cycle: cursor.cycle + 1 }
  }

  leg = table.leg(run.mark)
  correction = if alignment.error() is some(error) { leg.correction(error) } else { 0 }

  // What this wait doesn't correct is the error at the next mark.
  proof if @signal.lead(run.due, now) is some(lead) {
    tables.error_shrinks(table, origin, run.mark, run.due + lead, correction)
  }

  // The next alarm is measured from this one and not from `now`, so that waking late adds no drift.
  due = run.due + leg.length + correction
  kind: EventKind = if is_end { :cycle_end } else { :point(run.mark) }
  event = Event { table: id, at: run.due, kind, alignment, correction }
  window = run.next_window(table, leg.length)
  @states[id] = :running(Run { mark: table.mark_after(run.mark), due, window, sequel: run.sequel })
  @alarms.set(id, due)
  event
}

// The tasks that one of this kernel's events activates. The end of a cycle has none.
pub fn Kernel.tasks(self, event: Event) -> [Task] {
  require event.table < @tables.size
  require if event.kind is :point(index) { index < @tables[event.table].points.size }

  claim match event.kind {
    :point(index) => result == @tables[event.table].points[index].tasks
    :cycle_end | :switch(_) | :finish => result.is_empty()
  }

  if event.kind is :point(index) { @tables[event.table].points[index].tasks } else { [] }
}

// Whether both tables are in the same playing order. The laws in proved.stet ask this.
internal fn Kernel.are_in_one_order(self, a: TableId, b: TableId) -> Bool {
  require a < @tables.size, b < @tables.size

  @states[a].order() is some(order) and @states[b].order() == order
}

// The claims above are written in terms of these definitions.

spec fn Kernel.run_of(self, id: Int) -> Run? {
  if @states.get(id) is some(:running(run)) { run } else { none }
}

// The index of the point that a table reaches next, or its number of points for the cycle's end.
internal spec fn Kernel.next_mark(self, id: Int) -> Int? { @run_of(id)?.mark }

spec fn Kernel.successor(self, id: Int) -> Int? {
  if @run_of(id) is some(run) and run.sequel is :successor(next) { next } else { none }
}

// Where an order is, or none if it isn't playing.
internal spec fn Kernel.cursor(self, order: Int) -> Cursor? { try @cursors.get(order) }

// The planned show time of an order's pending alarm, less its show time by the latest reading.
internal spec fn Kernel.slip(self, order: Int) -> Int? {
  cursor = try @cursor(order)
  id = @orders[order].scenes[cursor.scene].table
  run = try @run_of(id)
  reading = try @signal.latest
  table = @tables[id]
  position = table.points.get(run.mark)?.offset else table.cycle
  cursor.origin + cursor.cycle * table.cycle + position - (reading.show + run.due - reading.local)
}

// The playing order that a table is in.
internal spec fn Kernel.order_of(self, id: Int) -> Int? { try (try @states.get(id)).order() }

// The first of an order's tables, in the order of its scenes, that isn't stopped.
spec fn Kernel.first_not_stopped(self, order: Int) -> Int? {
  scenes = @orders[order].scenes
  scenes[try scenes.find_where(scene => @states[scene.table] is not :stopped)].table
}

// Nothing has changed of any other order, or of any table that this order doesn't name.
spec fn Kernel.changes_only(self, order: Int, before: Kernel) -> Bool {
  (every id in 0..@tables.size { @orders[order].names(id) or @states[id] == before.states[id] })
    and every other in 0..@orders.size { other == order or @cursor(other) == before.cursor(other) }
}

// An order moves on by one cycle at each end of a cycle, and leaves a scene just at the end of its
// last. The next scene is planned for when that cycle was planned to end.
internal spec fn Kernel.moves_order_on(self, order: Int, before: Kernel, event: Event) -> Bool {
  was = before.cursor(order) else return false
  scenes = @orders[order].scenes
  is_last = was.is_cued or was.cycle + 1 == scenes[was.scene].cycles
  match event.kind {
    :point(_) => @cursor(order) == was
    :cycle_end => not is_last and @cursor(order) == Cursor { ..was, cycle: was.cycle + 1 }
    :switch(id) => is_last
      and @cursor(order) is some(next)
      and next.scene == was.scene + 1
      and scenes[next.scene].table == id
      and next.cycle == 0
      and not next.is_cued
      and next.origin == was.origin + (was.cycle + 1) * @tables[event.table].cycle
    :finish => is_last and was.scene + 1 == scenes.size and @cursor(order) is none
  }
}

// The table's next event is the first point of a cycle that begins at this time.
internal spec fn Kernel.begins_at(self, id: Int, at: Int) -> Bool {
  @run_of(id) is some(run) and run.mark == 0 and run.due == at + @tables[id].points[0].offset
}

// Like `begins_at`, for a wait that can be retimed just as far as the last point's limits allow.
spec fn Kernel.starts_at(self, id: Int, at: Int) -> Bool {
  points = @tables[id].points
  last = points[points.size - 1]
  @begins_at(id, at)
    and @window(id) is some(window)
    and window.earliest == max(0, at + points[0].offset - last.max_shorten)
    and window.latest == min(at + points[0].offset + last.max_stretch, ticks.max_time)
    and not @is_joining(id)
}

// Like `begins_at`, for a wait that can be retimed by its slip to any time that the clock can read.
spec fn Kernel.joins_at(self, id: Int, at: Int) -> Bool {
  @begins_at(id, at)
    and @window(id) == Window { earliest: 0, latest: ticks.max_time }
    and @is_joining(id)
}

internal spec fn Kernel.is_joining(self, id: Int) -> Bool {
  @run_of(id) is some(run) and run.is_joining
}

// What one retiming takes up if nothing stops it short: the error that `status` gives, or in a
// join's wait as much of the slip as fits in half a cycle.
spec fn Kernel.error_to_retime(self, id: TableId, now: Time) -> Int? {
  if id >= @tables.size { return none }
  if @is_joining(id) {
    half = @tables[id].cycle / 2
    return max(-half, min(try @slip(try @order_of(id)), half))
  }

  if @status(id, now) is :running(alignment) { alignment.error() } else { none }
}

internal spec fn Kernel.window(self, id: Int) -> Window? { @run_of(id)?.window }

// A point's limits give the next alarm its window, which leaves a tick after the point. The end of
// a cycle passes its own window on, with the part of the limit that didn't fit before it. No wait
// that follows an event is a join's.
internal spec fn Kernel.leaves_window(self, before: Kernel, event: Event) -> Bool {
  if event.kind is :finish { return true }
  table = @tables[event.table]
  id = if event.kind is :switch(next) { next } else { event.table }
  window = @window(id) else return false
  if @is_joining(id) { return false }
  if event.kind is :point(index) {
    point = table.points[index]
    distance = (table.points.get(index + 1)?.offset else table.cycle) - point.offset
    return window.earliest == event.at + max(1, distance - point.max_shorten)
      and window.latest == min(event.at + distance + point.max_stretch, ticks.max_time)
  }

  was = before.window(event.table) else return false
  last = table.points[table.points.size - 1]
  spare = max(0, last.max_shorten - (table.cycle - last.offset - 1))
  wait = @tables[id].points[0].offset
  window.earliest == max(event.at, was.earliest + wait - spare)
    and window.latest == min(was.latest + wait, ticks.max_time)
}

// The table has the same next mark and alarm as it had before, and is retimed in the same way.
internal spec fn Kernel.keeps_place(self, id: Int, before: Kernel) -> Bool {
  @next_mark(id) == before.next_mark(id)
    and @run_of(id)?.due == before.run_of(id)?.due
    and @window(id) == before.window(id)
    and @is_joining(id) == before.is_joining(id)
}

// At least as many as the events that polling could still report by `now`. A table has at most two
// in a tick: the end of a cycle, and then its first point.
internal spec fn Kernel.backlog(self, now: Time) -> Int {
  claim result >= 0

  @states.sum(state => match state {
    :stopped | :waiting(_) => 0
    :queued(_) => 2 * now + 1
    :running(run) => max(0, 2 * (now - run.due) + if run.mark == 0 { 1 } else { 2 })
  })
}

// There's a reading that hadn't expired at `at`, and that a call which is given `now` may use.
internal spec fn Kernel.has_signal(self, at: Int, now: Int) -> Bool {
  @signal.latest is some(reading)
    and at <= reading.local + @signal.timeout
    and not @is_reading_too_far_ahead(now)
}

internal spec fn Kernel.is_reading_too_far_ahead(self, now: Int) -> Bool {
  @signal.latest is some(reading) and reading.local > now + @signal.timeout
}

internal spec fn Kernel.reading(self) -> Reading? { @signal.latest }

internal spec fn Kernel.signal_timeout(self) -> Int { @signal.timeout }

// A scene uses its planned beginning in place of its table's origin.
internal spec fn Kernel.aligns_with(self, id: Int) -> Int {
  if @order_of(id) is some(order) and @cursor(order) is some(cursor) {
    cursor.origin
  } else {
    @tables[id].origin
  }
}

// This is the error at a running table's next mark, going by the latest reading.
internal spec fn Kernel.is_off_by(self, id: Int, error: Int) -> Bool {
  run = @run_of(id) else return false
  reading = @signal.latest else return false
  @tables[id].is_nearest_error(
    @aligns_with(id),
    run.mark,
    reading.show + run.due - reading.local,
    error,
  )
}

// This is the error at a running table's next mark, or that error less the ticks by which the mark
// is overdue at `at`, if that's farther from 0.
spec fn Kernel.is_worst_error(self, id: Int, at: Int, error: Int) -> Bool {
  run = @run_of(id) else return false
  overdue = max(0, at - run.due)
  (@is_off_by(id, error) and error.abs() >= (error - overdue).abs())
    or (@is_off_by(id, error + overdue) and error.abs() > (error + overdue).abs())
}

// This is how a running table compares with show time at `at`, for a call that's given `now`.
spec fn Kernel.is_accurate(self, id: Int, at: Int, now: Int, alignment: Alignment) -> Bool {
  if @run_of(id) is none { return false }
  if not @has_signal(at, now) { return alignment is :no_signal }
  match alignment {
    :in_step(error) => @is_worst_error(id, at, error) and error.abs() <= @tables[id].tolerance
    :out_of_step(error) => @is_worst_error(id, at, error) and error.abs() > @tables[id].tolerance
    :no_signal => false
  }
}
