// The terms that the kernel's claims and the laws in proved.stet are written in. They never run.
// They work out their own sums, so that a slip in the code can't change what it's judged by.

part of showtime

spec fn Kernel.run_of(self, id: Int) -> Run? {
  if @roster.states.get(id) is some(:running(run)) { run } else { none }
}

// The index of the point that a table reaches next, or its number of points for the cycle's end.
internal spec fn Kernel.next_mark(self, id: Int) -> Int? { @run_of(id)?.mark }

internal spec fn Kernel.wait(self, id: Int) -> Wait? { @run_of(id)?.wait }

spec fn Kernel.successor(self, id: Int) -> Int? {
  if @run_of(id) is some(run) and run.sequel is :successor(next) { next } else { none }
}

// Where an order is, or none if it isn't playing.
internal spec fn Kernel.cursor(self, order: Int) -> Cursor? { try @cursors.get(order) }

// The planned show time of an order's pending alarm, less its show time by the latest reading.
internal spec fn Kernel.slip(self, order: Int) -> Int? {
  cursor = try @cursor(order)
  id = @orders[order].scenes[cursor.scene].table
  run = try @run_of(id)
  reading = try @signal.latest
  table = @tables[id]
  position = table.points.get(run.mark)?.offset else table.cycle
  cursor.origin + cursor.cycle * table.cycle + position - (reading.show + run.due - reading.local)
}

// The playing order that a table is in.
internal spec fn Kernel.order_of(self, id: Int) -> Int? { try (try @roster.states.get(id)).order() }

// The first of an order's tables, in the order of its scenes, that isn't stopped.
spec fn Kernel.first_not_stopped(self, order: Int) -> Int? {
  scenes = @orders[order].scenes
  scenes[try scenes.find_where(scene => @roster.states[scene.table] is not :stopped)].table
}

// Nothing has changed of any other order, or of any table that this order doesn't name.
spec fn Kernel.changes_only(self, order: Int, before: Kernel) -> Bool {
  (every id in 0..@tables.size {
    @orders[order].names(id) or @roster.states[id] == before.roster.states[id]
  }) and every other in 0..@orders.size { other == order or @cursor(other) == before.cursor(other) }
}

// An order moves on by one cycle at each end of a cycle, and leaves a scene just at the end of its
// last. The next scene is planned for when that cycle was planned to end.
internal spec fn Kernel.moves_order_on(self, order: Int, before: Kernel, event: Event) -> Bool {
  was = before.cursor(order) else return false
  scenes = @orders[order].scenes
  is_last = was.is_cued or was.cycle + 1 == scenes[was.scene].cycles
  match event.kind {
    :point(_) => @cursor(order) == was
    :cycle_end => not is_last and @cursor(order) == Cursor { ..was, cycle: was.cycle + 1 }
    :switch(id) => is_last
      and @cursor(order) is some(next)
      and next.scene == was.scene + 1
      and scenes[next.scene].table == id
      and next.cycle == 0
      and not next.is_cued
      and next.origin == was.origin + (was.cycle + 1) * @tables[event.table].cycle
    :finish => is_last and was.scene + 1 == scenes.size and @cursor(order) is none
  }
}

// The table's next event is the first point of a cycle that begins at this time.
internal spec fn Kernel.begins_at(self, id: Int, at: Int) -> Bool {
  @run_of(id) is some(run) and run.mark == 0 and run.due == at + @tables[id].points[0].offset
}

// Like `begins_at`, for a wait that can be retimed just as far as the last point's limits allow.
spec fn Kernel.starts_at(self, id: Int, at: Int) -> Bool {
  points = @tables[id].points
  last = points[points.size - 1]
  @begins_at(id, at)
    and @wait(id) is some(:in_gap(window))
    and window.earliest == max(0, at + points[0].offset - last.max_shorten)
    and window.latest == min(at + points[0].offset + last.max_stretch, ticks.max_time)
}

// A point's limits give the next alarm its window, which leaves a tick after the point. The end of
// a cycle passes its own window on, with the part of the limit that didn't fit before it.
internal spec fn Kernel.leaves_window(self, before: Kernel, event: Event) -> Bool {
  if event.kind is :finish { return true }
  table = @tables[event.table]
  id = if event.kind is :switch(next) { next } else { event.table }
  some(:in_gap(window)) = @wait(id) else return false
  if event.kind is :point(index) {
    point = table.points[index]
    distance = (table.points.get(index + 1)?.offset else table.cycle) - point.offset
    return window.earliest == event.at + max(1, distance - point.max_shorten)
      and window.latest == min(event.at + distance + point.max_stretch, ticks.max_time)
  }

  some(:in_gap(was)) = before.wait(event.table) else return false
  last = table.points[table.points.size - 1]
  spare = max(0, last.max_shorten - (table.cycle - last.offset - 1))
  wait = @tables[id].points[0].offset
  window.earliest == max(event.at, was.earliest + wait - spare)
    and window.latest == min(was.latest + wait, ticks.max_time)
}

// The table has the same next mark and alarm as it had before, and is retimed in the same way.
internal spec fn Kernel.keeps_place(self, id: Int, before: Kernel) -> Bool {
  @next_mark(id) == before.next_mark(id)
    and @run_of(id)?.due == before.run_of(id)?.due
    and @wait(id) == before.wait(id)
}

// At least as many as the events that polling could still report by `now`. A table has at most two
// in a tick: the end of a cycle, and then its first point.
internal spec fn Kernel.backlog(self, now: Time) -> Int {
  claim result >= 0

  @roster.states.sum(state => match state {
    :stopped | :waiting(_) => 0
    :queued(_) => 2 * now + 1
    :running(run) => max(0, 2 * (now - run.due) + if run.mark == 0 { 1 } else { 2 })
  })
}

// There's a reading that hadn't expired at `at`, and that a call which is given `now` may use.
internal spec fn Kernel.has_signal(self, at: Int, now: Int) -> Bool {
  @signal.latest is some(reading)
    and at <= reading.local + @signal.timeout
    and not @is_reading_too_far_ahead(now)
}

internal spec fn Kernel.is_reading_too_far_ahead(self, now: Int) -> Bool {
  @signal.latest is some(reading) and reading.local > now + @signal.timeout
}

internal spec fn Kernel.reading(self) -> Reading? { @signal.latest }

internal spec fn Kernel.signal_timeout(self) -> Int { @signal.timeout }

// A scene uses its planned beginning in place of its table's origin.
internal spec fn Kernel.aligns_with(self, id: Int) -> Int {
  if @order_of(id) is some(order) and @cursor(order) is some(cursor) {
    cursor.origin
  } else {
    @tables[id].origin
  }
}

// This is the error at a running table's next mark, going by the latest reading.
internal spec fn Kernel.is_off_by(self, id: Int, error: Int) -> Bool {
  run = @run_of(id) else return false
  reading = @signal.latest else return false
  @tables[id].is_nearest_error(
    @aligns_with(id),
    run.mark,
    reading.show + run.due - reading.local,
    error,
  )
}

// This is the error at a running table's next mark, or that error less the ticks by which the mark
// is overdue at `at`, if that's farther from 0.
spec fn Kernel.is_worst_error(self, id: Int, at: Int, error: Int) -> Bool {
  run = @run_of(id) else return false
  overdue = max(0, at - run.due)
  (@is_off_by(id, error) and error.abs() >= (error - overdue).abs())
    or (@is_off_by(id, error + overdue) and error.abs() > (error + overdue).abs())
}

// This is how a running table compares with show time at `at`, for a call that's given `now`.
spec fn Kernel.is_accurate(self, id: Int, at: Int, now: Int, alignment: Alignment) -> Bool {
  if @run_of(id) is none { return false }
  if not @has_signal(at, now) { return alignment is :no_signal }
  match alignment {
    :in_step(error) => @is_worst_error(id, at, error) and error.abs() <= @tables[id].tolerance
    :out_of_step(error) => @is_worst_error(id, at, error) and error.abs() > @tables[id].tolerance
    :no_signal => false
  }
}
