// A running table's progress: the mark that it reaches next, when that's due, and how far retiming
// may move it.

import ./orders { OrderId }
import ./signal { Lead }
import ./tables { Table, TableId }
import ./ticks { Span, Time, max_span, max_time }

// An alarm is set at most one stretched gap after a time that the clock can read.
internal type Due = Int where 0 <= it <= max_time + 2 * max_span

// The times that an alarm can be moved to without taking its gap beyond its limits.
internal data Window { earliest: Due, latest: Time }

// The kind of wait that a table is in, which decides how it's retimed. The wait after a start
// counts as a gap. A join's wait has no limits, and lasts until the first point.
internal type Wait = in_gap(Window) | after_join(OrderId)

// When its cycle ends, a running table repeats, hands over to its successor, or follows its order.
internal type Sequel = repeat | successor(TableId) | order(OrderId)

// A running table is on its way to `mark`, and reaches it at `due`.
internal type Run {
  internal readonly mark: Size,
  internal readonly due: Due,
  internal readonly wait: Wait,
  internal readonly sequel: Sequel,
}
  claim match @wait {
    :in_gap(window) => window.earliest <= @due and min(@due, max_time) <= window.latest
    :after_join(order) => @mark == 0 and @sequel == :order(order)
  }

// The run of a started table, whose cycle begins at this time. Its wait has the limits of the last
// point, whose gap leads to the first point in every later cycle.
internal fn Run.starting(table: Table, at: Time, sequel: Sequel) -> Run {
  due = at + table.points[0].offset
  last = table.points[table.points.size - 1]
  window = Window {
    earliest: max(due - last.max_shorten, 0),
    latest: min(due + last.max_stretch, max_time),
  }

  Run { mark: 0, due, wait: :in_gap(window), sequel }
}

// The run of a joined order, whose cycle begins at this time.
internal fn Run.joining(table: Table, at: Time, order: OrderId) -> Run {
  Run { mark: 0, due: at + table.points[0].offset, wait: :after_join(order), sequel: :order(order) }
}

// The run that follows once this one reaches its mark. The next alarm is measured from this one,
// and not from when it's polled, so that waking late adds no drift.
internal fn Run.advanced(self, table: Table, correction: Int) -> Run {
  proved require @mark <= table.end_mark(), @due <= max_time
  proved require -table.leg(@mark).max_shorten <= correction <= table.leg(@mark).max_stretch

  length = table.leg(@mark).length
  Run {
    mark: table.mark_after(@mark),
    due: @due + length + correction,
    wait: :in_gap(@next_window(table, length)),
    sequel: @sequel,
  }
}

// The run of `next`, which takes over as this one's cycle ends. The gap across the switch keeps to
// the limits of `table`'s last point. An order carries on, and a successor repeats.
internal fn Run.handed_over(self, table: Table, next: Table) -> Run {
  proved require @mark <= table.end_mark(), @due <= max_time

  length = next.points[0].offset
  sequel: Sequel = if @sequel is :order(_) { @sequel } else { :repeat }
  Run { mark: 0, due: @due + length, wait: :in_gap(@next_window(table, length)), sequel }
}

// The run with its alarm moved by as much of `error` as its wait allows, and not to before `now`.
internal fn Run.retimed(self, error: Int, now: Time) -> Run {
  proved require now < @due <= max_time, error.abs() <= max_span

  due = match @wait {
    :in_gap(window) => (@due + error).clamp(max(now, window.earliest), window.latest)
    :after_join(_) => (@due + error).clamp(now, max_time)
  }

  Run { ..self, due }
}

internal fn Run.with_sequel(self, sequel: Sequel) -> Run {
  proved require @sequel is not :order(_)

  Run { ..self, sequel }
}

// How early the run is at `at`, if the show's clock is `lead` ahead of the controller's. If its
// alarm is overdue, that's the worse of the alarm's own error and that of playing it at `at`.
internal fn Run.error(self, table: Table, origin: Time, lead: Lead, at: Time) -> Int {
  proved require @mark <= table.end_mark()

  as_due = table.error_at(origin, @mark, @due + lead)

  // A delay isn't taken around the cycle, since every point that was missed has still to be played.
  as_delayed = as_due - max(0, at - @due)
  if as_delayed.abs() > as_due.abs() { as_delayed } else { as_due }
}

// The window of the alarm after this one, if the written wait between them is `length`.
fn Run.next_window(self, table: Table, length: Span) -> Window {
  proved require @mark <= table.end_mark(), @due <= max_time

  // A point begins a gap. A cycle's end is partway through one, so its window carries on.
  from = match @wait {
    :in_gap(window) if @mark == table.end_mark() => window
    else => Window { earliest: @due, latest: @due }
  }

  leg = table.leg(@mark)
  Window {
    earliest: max(from.earliest + length - leg.max_shorten, @due),
    latest: min(from.latest + length + leg.max_stretch, max_time),
  }
}

// It differs from `before` only in being due this much later.
internal spec fn Run.is_moved(self, before: Run, later: Int) -> Bool {
  @due == before.due + later
    and @mark == before.mark
    and @wait == before.wait
    and @sequel == before.sequel
}
