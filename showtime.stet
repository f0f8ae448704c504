// Activates tasks from repeating schedule tables, and stretches or shortens the gaps between their
// points to stay aligned with an outside clock.
//
// The kernel reads no clock and sets no timer. Its user wakes at `next_alarm`, and calls `poll`
// until that returns none.

pub module

must only panic explicitly

import ./alarms { Alarms, unset }
import ./signal { Lead, Reading, Signal }
import ./tables
import ./ticks

pub type Time = ticks.Time
pub type Span = ticks.Span
pub type Task = tables.Task
pub type Point = tables.Point
pub type Table = tables.Table
pub type InvalidTable = tables.InvalidTable

// A table's index in the list that its kernel was made from.
pub type TableId = Size

// A table has reached one of its points, or the end of its cycle. `at` is when that was due on the
// controller's clock, however late it was polled. `correction` is how much was added to the wait
// from this event to the table's next one, and is negative if that wait was shortened.
pub data Event { table: TableId, at: Time, kind: EventKind, alignment: Alignment, correction: Int }

// `point` has the point's index. `switch` is the end of a cycle at which the table stopped, and the
// one that it names began.
pub type EventKind = point(Size) | cycle_end | switch(TableId)

// How a running table compares with show time. The number is its error: how early it is, or a
// negative number if it's late.
pub type Alignment = in_step(Int) | out_of_step(Int) | no_signal

pub fn Alignment.error(self) -> Int? {
  match self {
    :in_step(error) | :out_of_step(error) => error
    :no_signal => none
  }
}

pub type Status = stopped | queued | running(Alignment)

// Why a command was refused. A refused command changes nothing.
pub type Refusal = not_stopped(TableId) | not_running(TableId)

Refusal is Shown {
  fn text(self) -> Text {
    match self {
      :not_stopped(id) => "table {id} isn't stopped"
      :not_running(id) => "table {id} isn't running"
    }
  }
}

// An alarm is set at most one stretched gap after a time that the clock can read.
type Due = Int where 0 <= it <= ticks.max_time + 2 * ticks.max_span

// A running table is on its way to `stop`, and reaches it at `due`.
type Run { stop: Size, due: Due, successor: TableId? = none }

// A queued table names the one whose successor it is.
type State = stopped | queued(TableId) | running(Run)

// How the run's next stop compares with a show clock that's `lead` ahead of the controller's.
fn Run.alignment(self, table: Table, lead: Lead?) -> Alignment {
  proved require @stop <= table.end_stop()

  show_time = @due + (lead else return :no_signal)
  error = table.error_at(@stop, show_time)
  if error.abs() <= table.tolerance { :in_step(error) } else { :out_of_step(error) }
}

pub type Kernel {
  pub readonly tables: List<Table>,
  states: List<State>,
  alarms: Alarms,
  signal: Signal,
}
  claim @states.size == @tables.size and @tables.size <= @alarms.capacity()

  // A running table has one alarm, for its next stop, and no other table has any.
  claim every id in 0..@alarms.capacity() {
    @alarms.time_of(id) == if @states.get(id) is some(:running(run)) { run.due } else { unset }
  }

  claim every id, state in @states {
    if state is :running(run) { run.stop <= @tables[id].points.size }
  }

  // A running table and the one that's queued after it name each other.
  claim every id, state in @states {
    if state is :running(run) and run.successor is some(next) {
      @states.get(next) is some(:queued(after)) and after == id
    }
  }

  claim every id, state in @states {
    if state is :queued(after) {
      @states.get(after) is some(:running(run)) and run.successor == id
    }
  }

// Makes a kernel whose tables are all stopped. The signal counts as lost when its latest reading is
// more than `signal_timeout` old.
pub fn Kernel.new(take tables: List<Table>, signal_timeout: Int) -> Kernel {
  require signal_timeout >= 0

  count = tables.size
  Kernel {
    tables,
    states: List.filled(count, State.stopped),
    alarms: Alarms.new(count),
    signal: Signal { timeout: signal_timeout },
  }
}

// Starts a table whose first cycle begins at the given time on the controller's clock.
pub fn Kernel.start(edit self, id: TableId, at: Time) fails Refusal {
  require id < @tables.size

  if @states[id] is not :stopped { fail :not_stopped(id) }
  @begin(id, at)
}

fn Kernel.begin(edit self, id: TableId, at: Time) {
  proved require id < @tables.size and @states[id] is :stopped

  due = at + @tables[id].points[0].offset
  @states[id] = :running(Run { stop: 0, due })
  @alarms.set(id, due)
}

// The first time from `now` on at which a table could start and be aligned already, or none if
// there's no signal.
pub fn Kernel.aligned_start(self, id: TableId, now: Time) -> Int? {
  require id < @tables.size

  show_time = now + try @signal.lead(now)
  now + (@tables[id].origin - show_time).floor_mod(@tables[id].cycle)
}

// Has a stopped table take over from a running one at the next end of a cycle that `poll` reports.
// A table that was already queued there is stopped, unless it's the same one.
pub fn Kernel.queue(edit self, next: TableId, after: TableId) fails Refusal {
  require next < @tables.size, after < @tables.size

  :running(run) = @states[after] else fail :not_running(after)
  if run.successor == next { return }
  if @states[next] is not :stopped { fail :not_stopped(next) }
  if run.successor is some(replaced) { @states[replaced] = :stopped }
  @states[after] = :running(Run { ..run, successor: next })
  @states[next] = :queued(after)
}

// Stops a table at once, and drops any of its events that haven't been polled. A table that was
// queued after it is stopped too. Stopping a queued table calls off the switch.
pub fn Kernel.stop(edit self, id: TableId) {
  require id < @tables.size

  match @states[id] {
    :stopped => {}
    :queued(after) => if edit @states[after] is :running(run) { run.successor = none }
    :running(run) => if run.successor is some(next) { @states[next] = :stopped }
  }

  @states[id] = :stopped
  @alarms.clear(id)
}

// Records that the show's clock read `show` when the controller's read `local`, in place of any
// earlier reading. It moves no alarm: each gap is corrected as it begins.
pub fn Kernel.sync(edit self, local: Time, show: Time) { @signal.latest = Reading { local, show } }

// Treats the signal as lost until the next reading, without waiting for the timeout.
pub fn Kernel.drop_signal(edit self) { @signal.latest = none }

// Whether a table is running, and if so how its pending alarm compares with show time.
pub fn Kernel.status(self, id: TableId, now: Time) -> Status {
  require id < @tables.size

  match @states[id] {
    :stopped => :stopped
    :queued(_) => :queued
    :running(run) => :running(run.alignment(@tables[id], @signal.lead(now)))
  }
}

pub fn Kernel.is_in_step(self, id: TableId, now: Time) -> Bool {
  require id < @tables.size

  @status(id, now) is :running(:in_step(_))
}

// When a table's next event is due, or none if it isn't running.
pub fn Kernel.alarm(self, id: TableId) -> Int? {
  require id < @tables.size

  if @states[id] is :running(run) { run.due } else { none }
}

// The earliest of the tables' alarms, for a controller that has a single timer.
pub fn Kernel.next_alarm(self) -> Int? { @alarms.earliest()?.at }

// Returns the earliest event that's due by `now`, and moves its table on. Events that are due
// together come in the order of their tables.
pub fn Kernel.poll(edit self, now: Time) -> Event? {
  alarm = try @alarms.earliest()
  if alarm.at > now { return none }
  id = alarm.table
  :running(run) = @states[id] else panic("only a running table has an alarm")
  table = @tables[id]

  alignment = run.alignment(table, @signal.lead(run.due))
  is_end = run.stop == table.end_stop()
  if is_end and run.successor is some(next) {
    @stop(id)
    @begin(next, run.due)
    return Event { table: id, at: run.due, kind: :switch(next), alignment, correction: 0 }
  }

  leg = table.leg(run.stop)
  correction = if alignment.error() is some(error) { leg.correction(error) } else { 0 }

  // The next alarm is measured from this one and not from `now`, so that waking late adds no drift.
  due = run.due + leg.length + correction
  kind: EventKind = if is_end { :cycle_end } else { :point(run.stop) }
  event = Event { table: id, at: run.due, kind, alignment, correction }
  @states[id] = :running(Run { ..run, stop: if is_end { 0 } else { run.stop + 1 }, due })
  @alarms.set(id, due)
  event
}

// The tasks that one of this kernel's events activates. The end of a cycle has none.
pub fn Kernel.tasks(self, event: Event) -> [Task] {
  require event.table < @tables.size
  require if event.kind is :point(index) { index < @tables[event.table].points.size }

  if event.kind is :point(index) { @tables[event.table].points[index].tasks } else { [] }
}
