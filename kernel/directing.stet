// Changing what plays next: queuing a table, cueing an order, and stopping either.

part of showtime

// Has a stopped table take over from a running one at the next end of a cycle that `poll` reports.
// A table that was already queued there is stopped, unless it's the same one.
pub fn Kernel.queue(edit self, next: TableId, after: TableId) fails Refusal {
  require next < @tables.size, after < @tables.size

  claim if (old self).order_of(after) is not none {
    fails :in_order(after)
  } else if (old self).alarm(after) is none {
    fails :not_running(after)
  } else if old @roster.states[next] is :stopped or (old self).successor(after) == next {
    succeeds
  } else {
    fails :not_stopped(next)
  }

  claim if succeeds { @successor(after) == next } else { identical(self, old self) }
  claim every id in 0..@tables.size {
    @keeps_place(id, old self) and (id == after or @successor(id) == (old self).successor(id))
  }

  if @roster.states[after].order() is not none { fail :in_order(after) }
  :running(run) = @roster.states[after] else fail :not_running(after)
  if run.sequel == :successor(next) { return }
  if @roster.states[next] is not :stopped { fail :not_stopped(next) }
  if run.sequel is :successor(replaced) { @roster.set(replaced, :stopped) }
  @roster.set_sequel(after, :successor(next))
  @roster.set(next, :queued(after))
}

// Ends an order's current scene at the next end of a cycle that `poll` reports. The later scenes
// move up in the plan by the cycles that are cut.
pub fn Kernel.cue(edit self, order: OrderId) fails Refusal {
  require order < @orders.size

  claim if (old self).cursor(order) is some(was) {
    succeeds and @cursor(order) == Cursor { ..was, is_cued: true }
  } else {
    fails :not_playing(order) and identical(self, old self)
  }

  claim @roster.states == old @roster.states and @slip(order) == (old self).slip(order)
  claim every other in 0..@orders.size {
    other == order or @cursor(other) == (old self).cursor(other)
  }

  cursor = @cursors[order] else fail :not_playing(order)
  @cursors[order] = Cursor { ..cursor, is_cued: true }
}

// Stops a table at once, and drops any of its events that haven't been polled. A table that was
// queued after it is stopped too. Stopping a queued table calls off the switch. Stopping any
// table of a playing order stops the whole order.
pub fn Kernel.stop(edit self, id: TableId) {
  require id < @tables.size

  spec held_by = (old self).order_of(id)

  claim @roster.states[id] is :stopped
  claim every other in 0..@tables.size {
    if held_by is some(order) and @orders[order].names(other) {
      @roster.states[other] is :stopped
    } else {
      other == id or @keeps_place(other, old self)
    }
  }

  claim every order in 0..@orders.size {
    @cursor(order) == if held_by == order { none } else { (old self).cursor(order) }
  }

  claim every other in 0..@tables.size {
    successor = (old self).successor(other)
    @successor(other) == if other == id or successor == id { none } else { successor }
  }

  match @roster.states[id] {
    :stopped => {}
    :queued(after) => @roster.set_sequel(after, :repeat)
    :waiting(order) => return @stop_order(order)
    :running(run) => match run.sequel {
      :repeat => {}
      :successor(next) => @roster.set(next, :stopped)
      :order(order) => return @stop_order(order)
    }
  }

  @roster.set(id, :stopped)
}

// It's inline because a call is a measurable share of stopping a short order.
inline fn Kernel.stop_order(edit self, order: OrderId) {
  proved require @cursor(order) is not none

  @roster.set(@orders[order].table_at(@current_cursor(order)), :stopped)
  @roster.set_all(@orders[order], :stopped)
  @cursors[order] = none
}
