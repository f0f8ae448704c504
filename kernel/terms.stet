// The terms that the kernel's claims and the laws in proved.stet are written in. They never run.
// They work out their own sums, so that a slip in the code can't change what it's judged by.

part of showtime

spec fn Kernel.run_of(self, id: Int) -> Run? {
  if @roster.states.get(id) is some(:running(run)) { run } else { none }
}

// The index of the point that a table reaches next, or its number of points for the cycle's end.
internal spec fn Kernel.next_mark(self, id: Int) -> Int? { @run_of(id)?.mark }

internal spec fn Kernel.wait(self, id: Int) -> Wait? { @run_of(id)?.wait }

spec fn Kernel.successor(self, id: Int) -> Int? {
  if @run_of(id) is some(run) and run.sequel is :successor(next) { next } else { none }
}

// Where an order is, or none if it isn't playing.
internal spec fn Kernel.cursor(self, order: Int) -> Cursor? { try @cursors.get(order) }

// The planned show time of an order's pending alarm, less its show time by the latest reading.
internal spec fn Kernel.slip(self, order: Int) -> Int? {
  cursor = try @cursor(order)
  id = @orders[order].scenes[cursor.scene].table
  run = try @run_of(id)
  reading = try @signal.latest
  table = @tables[id]
  planned = cursor.origin + cursor.cycle * table.cycle + table.offset_of(run.mark)
  planned - (reading.show + run.due - reading.local)
}

// The playing order that a table is in.
internal spec fn Kernel.order_of(self, id: Int) -> Int? { try (try @roster.states.get(id)).order() }

// The first of an order's tables, in the order of its scenes, that isn't stopped.
spec fn Kernel.first_not_stopped(self, order: Int) -> Int? {
  scenes = @orders[order].scenes
  scenes[try scenes.find_where(scene => @roster.states[scene.table] is not :stopped)].table
}

// Nothing has changed of any other order, or of any table that this order doesn't name.
spec fn Kernel.changes_only(self, order: Int, before: Kernel) -> Bool {
  (every id in 0..@tables.size {
    @orders[order].names(id) or @roster.states[id] == before.roster.states[id]
  }) and every other in 0..@orders.size { other == order or @cursor(other) == before.cursor(other) }
}

// The table's next event is the first point of a cycle that begins at this time.
internal spec fn Kernel.begins_at(self, id: Int, at: Int) -> Bool {
  @run_of(id) is some(run) and run.mark == 0 and run.due == at + @tables[id].points[0].offset
}

// Like `begins_at`, for a wait that can be retimed just as far as the last point's limits allow.
spec fn Kernel.starts_at(self, id: Int, at: Int) -> Bool {
  due = at + @tables[id].points[0].offset
  last = @tables[id].last_point()
  @begins_at(id, at)
    and @wait(id) is some(:in_gap(window))
    and window.earliest == max(0, due - last.max_shorten)
    and window.latest == min(due + last.max_stretch, ticks.max_time)
}

// The table's next event is the end of its cycle, at a time that the clock can read.
spec fn Kernel.is_ending_cycle(self, id: Int) -> Bool {
  @run_of(id) is some(run) and run.mark == @tables[id].points.size and run.due <= ticks.max_time
}

// The table has the same next mark and alarm as it had before, and is retimed in the same way.
internal spec fn Kernel.keeps_place(self, id: Int, before: Kernel) -> Bool {
  @next_mark(id) == before.next_mark(id)
    and @run_of(id)?.due == before.run_of(id)?.due
    and @wait(id) == before.wait(id)
}

// There's a reading that hadn't expired at `at`, and that a call which is given `now` may use.
internal spec fn Kernel.has_signal(self, at: Int, now: Int) -> Bool {
  @signal.latest is some(reading)
    and at <= reading.local + @signal.timeout
    and not @is_reading_too_far_ahead(now)
}

internal spec fn Kernel.is_reading_too_far_ahead(self, now: Int) -> Bool {
  @signal.latest is some(reading) and reading.local > now + @signal.timeout
}

internal spec fn Kernel.reading(self) -> Reading? { @signal.latest }

internal spec fn Kernel.signal_timeout(self) -> Int { @signal.timeout }

// A scene uses its planned beginning in place of its table's origin.
internal spec fn Kernel.aligns_with(self, id: Int) -> Int {
  if @order_of(id) is some(order) and @cursor(order) is some(cursor) {
    cursor.origin
  } else {
    @tables[id].origin
  }
}

// This is the error at a running table's next mark, going by the latest reading.
internal spec fn Kernel.is_off_by(self, id: Int, error: Int) -> Bool {
  run = @run_of(id) else return false
  reading = @signal.latest else return false
  @tables[id].is_nearest_error(
    @aligns_with(id),
    run.mark,
    reading.show + run.due - reading.local,
    error,
  )
}

// This is the error at a running table's next mark, or that error less the ticks by which the mark
// is overdue at `at`, if that's farther from 0.
spec fn Kernel.is_worst_error(self, id: Int, at: Int, error: Int) -> Bool {
  run = @run_of(id) else return false
  overdue = max(0, at - run.due)
  (@is_off_by(id, error) and error.abs() >= (error - overdue).abs())
    or (@is_off_by(id, error + overdue) and error.abs() > (error + overdue).abs())
}

// This is how a running table compares with show time at `at`, for a call that's given `now`.
spec fn Kernel.is_accurate(self, id: Int, at: Int, now: Int, alignment: Alignment) -> Bool {
  if @run_of(id) is none { return false }
  if not @has_signal(at, now) { return alignment is :no_signal }
  match alignment {
    :in_step(error) => @is_worst_error(id, at, error) and error.abs() <= @tables[id].tolerance
    :out_of_step(error) => @is_worst_error(id, at, error) and error.abs() > @tables[id].tolerance
    :no_signal => false
  }
}
