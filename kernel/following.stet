// Following the show's clock: recording its readings, and retiming an alarm by them.

part of showtime

// Records that the show's clock read `show` when the controller's read `local`, in place of any
// earlier reading. It moves no alarm: each wait is corrected as it begins, or by `retime`.
pub fn Kernel.sync(edit self, local: Time, show: Time) {
  claim @signal.latest == Reading { local, show } and @roster.states == old @roster.states

  @signal.latest = Reading { local, show }
}

// Treats the signal as lost until the next reading, without waiting for the timeout.
pub fn Kernel.drop_signal(edit self) {
  claim @signal.latest is none and @roster.states == old @roster.states

  @signal.latest = none
}

// Moves a table's pending alarm to take up the error that `status` gives, and returns how much
// later that made it. The move stops short at `now`, at the clock's last time, and at the limits of
// the gap that the table is in, which after a start are its last point's. An alarm that's already
// due, or that the clock can't reach, stays.
//
// From a join until its first point, it takes up the order's slip instead, by at most half a cycle.
// Call it once for each reading there, since each call can move the alarm again.
pub fn Kernel.retime(edit self, id: TableId, now: Time) -> Int {
  require id < @tables.size

  spec before = old self

  // It takes up as much of the error as it can, or else does nothing.
  claim if before.run_of(id) is some(run)
      and now < run.due <= ticks.max_time
      and @has_signal(now, now) {
    match run.wait {
      :in_gap(window) => before.status(id, now) is :running(alignment)
        and alignment.error() is some(error)
        and run.due + result == max(max(now, window.earliest), min(run.due + error, window.latest))
      :after_join(order) => before.slip(order) is some(slip) and {
        half = @tables[id].cycle / 2
        run.due + result == max(now, min(run.due + max(-half, min(slip, half)), ticks.max_time))
      }
    }
  } else {
    result == 0 and identical(self, before)
  }

  // The alarm moves by exactly the answer, and nothing else moves at all.
  claim if before.run_of(id) is some(run) {
    @run_of(id) is some(moved) and moved.is_moved(run, result)
  } else {
    @run_of(id) is none
  }

  claim every other in 0..@tables.size {
    other == id or @roster.states[other] == before.roster.states[other]
  }

  claim @cursors == before.cursors

  // Except in a join's wait, it goes toward the nearer alignment and never past it, and the error
  // shrinks by the answer.
  claim every error: Int {
    if before.is_off_by(id, error) and before.wait(id) is not some(:after_join(_)) {
      min(0, error) <= result <= max(0, error) and @is_off_by(id, error - result)
    }
  }

  // It never makes an alarm overdue, or puts one where the clock can't reach it.
  claim if result != 0 { @alarm(id) is some(due) and now <= due <= ticks.max_time }

  // Its order's slip falls by the answer, and no other's changes.
  claim every order in 0..@orders.size {
    if before.slip(order) is some(slip) {
      @slip(order) == if @order_of(id) == order { slip - result } else { slip }
    }
  }

  :running(run) = @roster.states[id] else return 0
  if run.due <= now or run.due > ticks.max_time { return 0 }
  lead = @signal.lead(now, now) else return 0
  moved = match run.wait {
    :in_gap(_) => run.retimed(@tables[id].error_at(@origin(id), run.mark, run.due + lead), now)
    :after_join(order) => {
      half = @tables[id].cycle / 2
      run.retimed(@slip_by(order, lead).clamp(-half, half), now)
    }
  }

  @roster.set(id, :running(moved))
  moved.due - run.due
}
