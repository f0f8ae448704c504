// The calls that ask about a kernel, and change nothing.

part of showtime

// When a table's next event is due, or none if it isn't running.
pub fn Kernel.alarm(self, id: TableId) -> Int? {
  require id < @tables.size

  claim result == @run_of(id)?.due

  if @roster.states[id] is :running(run) { run.due } else { none }
}

// The earliest of the tables' alarms, for a controller that has a single timer.
pub fn Kernel.next_alarm(self) -> Int? {
  claim if result is not none {
    any id in 0..@tables.size { @alarm(id) == result }
  }

  claim every id in 0..@tables.size {
    if @alarm(id) is some(due) { result is some(earliest) and earliest <= due }
  }

  @roster.earliest()?.at
}

// Whether a table is running, and if so how its pending alarm compares with show time. If that's
// overdue, the error is the worse of the alarm's own and that of playing it at `now`.
pub fn Kernel.status(self, id: TableId, now: Time) -> Status {
  require id < @tables.size

  claim match result {
    :stopped => @roster.states[id] is :stopped
    :queued => @roster.states[id] is :queued(_) | :waiting(_)
    :running(alignment) => @is_accurate(id, now, now, alignment)
  }

  match @roster.states[id] {
    :stopped => :stopped
    :queued(_) | :waiting(_) => :queued
    :running(run) => :running(@alignment(id, run, now, now))
  }
}

pub fn Kernel.is_in_step(self, id: TableId, now: Time) -> Bool {
  require id < @tables.size

  claim result == any error: Int { @is_accurate(id, now, now, :in_step(error)) }

  // A table that's silent or has lost the signal is never called in step.
  claim if result { @alarm(id) is not none and @has_signal(now, now) }

  // Nor is one that would be too late if its overdue event were played now, or that's too early at
  // its alarm, however long ago that was.
  claim if result and @alarm(id) is some(due) {
    tolerance = @tables[id].tolerance
    any early: Int {
      @is_off_by(id, early) and early.abs() <= tolerance and now - (due + early) <= tolerance
    }
  }

  @status(id, now) is :running(:in_step(_))
}

// Where an order is, or none if it isn't playing.
pub fn Kernel.place(self, order: OrderId, now: Time) -> Place? {
  require order < @orders.size

  claim (result is none) == (@cursor(order) is none)
  claim if result is some(place) and @cursor(order) is some(cursor) {
    place.scene == cursor.scene
      and place.cycle == cursor.cycle
      and place.slip == if @has_signal(now, now) { @slip(order) } else { none }
  }

  cursor = try @cursors[order]
  slip = @signal.lead(now, now).map(lead => @slip_by(order, lead))
  Place { scene: cursor.scene, cycle: cursor.cycle, slip }
}

// The first time from `now` on at which a table could start and be aligned already, or none if
// there's no signal.
pub fn Kernel.aligned_start(self, id: TableId, now: Time) -> Int? {
  require id < @tables.size

  claim (result is not none) == @has_signal(now, now)
  claim if result is some(at) and @signal.latest is some(reading) {
    now <= at < now + @tables[id].cycle
      and (@tables[id].origin - (reading.show + at - reading.local)).floor_mod(@tables[id].cycle)
        == 0
  }

  show_time = now + try @signal.lead(now, now)
  now + (@tables[id].origin - show_time).floor_mod(@tables[id].cycle)
}
