// Reporting the events that are due, and moving their tables on.

part of showtime

// Returns the earliest event that's due by `now`, and moves its table on. Events that are due
// together come in the order of their tables.
pub fn Kernel.poll(edit self, now: Time) -> Event? {
  claim never panics
  claim terminates
  claim never allocates
  claim never frees

  spec before = old self

  // It reports the earliest alarm if that's due, and otherwise does nothing.
  claim (result is not none) == (before.next_alarm() is some(due) and due <= now)
  claim if result is some(event) { before.is_earliest(event) } else { identical(self, before) }

  // The event's table takes one step, and its order moves on with it. Nothing else moves.
  claim if result is some(event) { @takes_step(before, event, now) }
  claim if result is some(event) { @leaves_other_tables(before, event) }
  claim if result is some(event) {
    every order in 0..@orders.size {
      if before.order_of(event.table) == order {
        @moves_order_on(order, before, event)
      } else {
        @cursor(order) == before.cursor(order)
      }
    }
  }

  // Time never runs backward, and a controller that keeps polling catches up.
  claim if result is some(event) {
    every id in 0..@tables.size {
      if @alarm(id) is some(due) { due >= event.at }
    }
  }

  claim if result is not none { @backlog(now) < before.backlog(now) }

  alarm = try @roster.earliest()
  if alarm.at > now { return none }
  id = alarm.table
  run = @roster.run(id)
  alignment = @alignment(id, run, run.due, now)
  error = alignment.error() else 0
  if run.mark < @tables[id].end_mark() {
    correction = @advance(id, run, error)
    return Event { table: id, at: run.due, kind: :point(run.mark), alignment, correction }
  }

  kind = @end_cycle(id, run.sequel)
  correction = if kind is :cycle_end { @advance(id, run, error) } else { 0 }
  Event { table: id, at: run.due, kind, alignment, correction }
}

// The tasks that one of this kernel's events activates. The end of a cycle has none.
pub fn Kernel.tasks(self, event: Event) -> [Task] {
  require event.table < @tables.size
  require if event.kind is :point(index) { index < @tables[event.table].points.size }

  claim match event.kind {
    :point(index) => result == @tables[event.table].points[index].tasks
    :cycle_end | :switch(_) | :finish => result.is_empty()
  }

  if event.kind is :point(index) { @tables[event.table].points[index].tasks } else { [] }
}

// Sends a table on from its mark to the next, and returns the correction that it made to that wait.
// It's inline because a call here costs a measurable share of each event.
inline fn Kernel.advance(edit self, id: TableId, run: Run, error: Int) -> Int {
  proved require @run_of(id) == run and run.due <= ticks.max_time

  // What this wait doesn't correct is the error at the next mark.
  claim if (old self).is_off_by(id, error) { @is_off_by(id, error - result) }

  table = @tables[id]
  correction = table.leg(run.mark).correction(error)
  proof if @is_off_by(id, error) and @signal.latest is some(reading) {
    tables.error_shrinks(
      table,
      @origin(id),
      run.mark,
      reading.show + run.due - reading.local,
      correction,
    )
  }

  @roster.set(id, :running(run.advanced(table, correction)))
  correction
}

// Makes the switch or the finish that's due as a table's cycle ends, and says which it was. After a
// plain `cycle_end`, the table has still to advance.
fn Kernel.end_cycle(edit self, id: TableId, sequel: Sequel) -> EventKind {
  proved require @is_ending_cycle(id) and @run_of(id)?.sequel == sequel

  match sequel {
    :repeat => :cycle_end
    :successor(next) => {
      @roster.hand_over(@tables, id, next)
      :switch(next)
    }
    :order(order) => @end_cycle_in_order(id, order)
  }
}

// The order goes on to its scene's next cycle, or else to its next scene, or else it finishes.
fn Kernel.end_cycle_in_order(edit self, id: TableId, order: OrderId) -> EventKind {
  proved require @is_ending_cycle(id) and @order_of(id) == order

  cursor = @current_cursor(order)
  if not @orders[order].is_last_cycle(cursor) {
    @cursors[order] = Cursor { ..cursor, cycle: cursor.cycle + 1 }
    return :cycle_end
  }

  following = @orders[order].next_scene(@tables, cursor) else {
    @stop_order(order)
    return :finish
  }

  next = @orders[order].table_at(following)
  @roster.hand_over(@tables, id, next)
  @cursors[order] = following
  :switch(next)
}
