// Starting a table or an order, and joining an order partway through.

part of showtime

// Starts a table whose first cycle begins at the given time on the controller's clock.
pub fn Kernel.start(edit self, id: TableId, at: Time) fails Refusal {
  require id < @tables.size

  claim if old @roster.states[id] is :stopped { succeeds } else { fails :not_stopped(id) }
  claim if succeeds { @starts_at(id, at) } else { identical(self, old self) }
  claim every other in 0..@tables.size {
    other == id or @roster.states[other] == old @roster.states[other]
  }

  if @roster.states[id] is not :stopped { fail :not_stopped(id) }
  @roster.set(id, :running(Run.starting(@tables[id], at, :repeat)))
}

// Starts an order whose first scene begins at the given time on the controller's clock.
pub fn Kernel.start_order(edit self, order: OrderId, at: Time) fails Refusal {
  require order < @orders.size

  claim if (old self).first_not_stopped(order) is some(id) {
    fails :not_stopped(id)
  } else {
    succeeds
  }

  claim if succeeds {
    @cursor(order) == Cursor { scene: 0, cycle: 0, origin: @orders[order].begins, is_cued: false }
      and @starts_at(@orders[order].scenes[0].table, at)
      and @changes_only(order, old self)
  } else {
    identical(self, old self)
  }

  @check_stopped(order)
  cursor = Cursor { scene: 0, origin: @orders[order].begins }
  table = @tables[@orders[order].table_at(cursor)]
  @begin_order(order, cursor, Run.starting(table, at, :order(order)))
}

// Starts an order partway through, at the first cycle whose planned beginning isn't before show
// time now. That cycle begins already aligned. The plan is the written one, with no cues.
pub fn Kernel.join(edit self, order: OrderId, now: Time) fails Refusal {
  require order < @orders.size

  claim if (old self).first_not_stopped(order) is some(id) {
    fails :not_stopped(id)
  } else if @signal.latest is some(reading) and @has_signal(now, now) {
    // That function's own claims say which cycle this is.
    if @orders[order].first_cycle_from(@tables, reading.show + now - reading.local) is some(first) {
      at = @orders[order].planned_cycle(@tables, first.scene, first.cycle)
        - reading.show
        + reading.local
      id = @orders[order].scenes[first.scene].table
      if at > ticks.max_time {
        fails :begins_too_late(order)
      } else {
        succeeds
          and @cursor(order) == first
          and at >= now
          and @begins_at(id, at)
          and @wait(id) == :after_join(order)
      }
    } else {
      fails :no_cycle_left(order)
    }
  } else {
    fails :no_signal
  }

  claim if succeeds {
    @slip(order) == 0 and @changes_only(order, old self)
  } else {
    identical(self, old self)
  }

  @check_stopped(order)
  lead = @signal.lead(now, now) else fail :no_signal
  cursor = @orders[order].first_cycle_from(@tables, now + lead) else fail :no_cycle_left(order)
  at = Time.of(@orders[order].cycle_begins(@tables, cursor) - lead)
    else fail :begins_too_late(order)
  table = @tables[@orders[order].table_at(cursor)]
  @begin_order(order, cursor, Run.joining(table, at, order))
}

fn Kernel.check_stopped(self, order: OrderId) fails Refusal {
  proved require order < @orders.size

  for scene in @orders[order].scenes {
    if @roster.states[scene.table] is not :stopped { fail :not_stopped(scene.table) }
  }
}

fn Kernel.begin_order(edit self, order: OrderId, cursor: Cursor, run: Run) {
  proved require order < @orders.size and @orders[order].has(@tables, cursor)
  proved require every scene in @orders[order].scenes { @roster.states[scene.table] is :stopped }
  proved require run.mark == 0 and run.sequel == :order(order)

  @roster.set_all(@orders[order], :waiting(order))
  @roster.set(@orders[order].table_at(cursor), :running(run))
  @cursors[order] = cursor
}
