// What `poll` claims of the event that it reports, as terms that the laws in proved.stet share.
// `before` is the kernel as it was before the poll.

part of showtime

// The event is for the earliest alarm, and no table with a lower id had one due at the same time.
spec fn Kernel.is_earliest(self, event: Event) -> Bool {
  event.table < @tables.size
    and @alarm(event.table) == event.at
    and @next_alarm() == event.at
    and every id in 0..event.table { @alarm(id) != event.at }
}

// All that's claimed of the event's own table, for a poll that was given `now`.
internal spec fn Kernel.takes_step(self, before: Kernel, event: Event, now: Int) -> Bool {
  before.run_of(event.table)?.due == event.at
    and before.is_accurate(event.table, event.at, now, event.alignment)
    and @passes_mark(before, event)
    and @corrects_wait(event)
    and @leaves_window(before, event)
}

// The table passes just its next mark. Outside an order, it hands over just when its cycle ends
// with another queued.
spec fn Kernel.passes_mark(self, before: Kernel, event: Event) -> Bool {
  mark = before.next_mark(event.table)
  is_end = mark == @tables[event.table].points.size
  successor = before.successor(event.table)
  is_in_order = before.order_of(event.table) is not none
  match event.kind {
    :point(index) => not is_end
      and mark == index
      and @next_mark(event.table) == index + 1
      and @successor(event.table) == successor
    :cycle_end => is_end and successor is none and @next_mark(event.table) == 0
    :switch(next) => is_end
      and @begins_at(next, event.at)
      and if is_in_order {
        next == event.table or @roster.states[event.table] is :waiting(_)
      } else {
        successor == next and @roster.states[event.table] is :stopped
      }
    :finish => is_end and is_in_order
  }
}

// The wait that follows the event changes by the correction that it reports.
spec fn Kernel.corrects_wait(self, event: Event) -> Bool {
  table = @tables[event.table]
  error = event.alignment.error() else 0
  correction = event.correction

  // It goes toward the nearer alignment and never past it. Without a signal it's 0.
  if not min(0, error) <= correction <= max(0, error) { return false }

  // The error shrinks by just that much, so no correction is made twice or lost.
  shrinks_error = event.alignment is :no_signal or @is_off_by(event.table, error - correction)
  match event.kind {
    // A point takes up as much as its limits allow, and leaves a tick before the next mark.
    :point(index) => {
      point = table.points[index]
      distance = table.distance_after(index)
      correction == max(min(error, point.max_stretch), max(-point.max_shorten, 1 - distance))
        and @alarm(event.table) == event.at + distance + correction
        and shrinks_error
    }
    // The end of a cycle never stretches, and shortens by what didn't fit before it.
    :cycle_end => correction == max(min(error, 0), -table.spare_shortening())
      and @begins_at(event.table, event.at + correction)
      and shrinks_error
    :switch(_) | :finish => correction == 0
  }
}

// The next alarm can be retimed within the limits of its gap. A point's limits give it its window,
// which leaves a tick after the point. The end of a cycle passes its own window on, with the part
// of the limit that didn't fit before it.
spec fn Kernel.leaves_window(self, before: Kernel, event: Event) -> Bool {
  if event.kind is :finish { return true }
  table = @tables[event.table]
  id = if event.kind is :switch(next) { next } else { event.table }
  some(:in_gap(window)) = @wait(id) else return false
  if event.kind is :point(index) {
    point = table.points[index]
    distance = table.distance_after(index)
    return window.earliest == event.at + max(1, distance - point.max_shorten)
      and window.latest == min(event.at + distance + point.max_stretch, ticks.max_time)
  }

  some(:in_gap(was)) = before.wait(event.table) else return false
  length = @tables[id].points[0].offset
  window.earliest == max(event.at, was.earliest + length - table.spare_shortening())
    and window.latest == min(was.latest + length, ticks.max_time)
}

// No other table changes, except one that takes over, and those of an order that finishes.
spec fn Kernel.leaves_other_tables(self, before: Kernel, event: Event) -> Bool {
  every id in 0..@tables.size {
    if event.kind is :finish and before.order_of(id) == before.order_of(event.table) {
      @roster.states[id] is :stopped
    } else {
      id == event.table
        or event.kind == :switch(id)
        or @roster.states[id] == before.roster.states[id]
    }
  }
}

// An order moves on by one cycle at each end of a cycle, and leaves a scene just at the end of its
// last. The next scene is planned for when that cycle was planned to end.
internal spec fn Kernel.moves_order_on(self, order: Int, before: Kernel, event: Event) -> Bool {
  was = before.cursor(order) else return false
  scenes = @orders[order].scenes
  is_last = was.is_cued or was.cycle + 1 == scenes[was.scene].cycles
  match event.kind {
    :point(_) => @cursor(order) == was
    :cycle_end => not is_last and @cursor(order) == Cursor { ..was, cycle: was.cycle + 1 }
    :switch(id) => is_last
      and @cursor(order) is some(next)
      and next.scene == was.scene + 1
      and scenes[next.scene].table == id
      and next.cycle == 0
      and not next.is_cued
      and next.origin == was.origin + (was.cycle + 1) * @tables[event.table].cycle
    :finish => is_last and was.scene + 1 == scenes.size and @cursor(order) is none
  }
}

// At least as many as the events that polling could still report by `now`. A table has at most two
// in a tick: the end of a cycle, and then its first point.
internal spec fn Kernel.backlog(self, now: Time) -> Int {
  claim result >= 0

  @roster.states.sum(state => match state {
    :stopped | :waiting(_) => 0
    :queued(_) => 2 * now + 1
    :running(run) => max(0, 2 * (now - run.due) + if run.mark == 0 { 1 } else { 2 })
  })
}
