// Laws about several calls, each written as a function that makes them. This file is only here for
// its proofs, and the package's users can't import it.

import ./showtime { Event, Kernel, Order, OrderId, Point, Span, Table, TableId, Time }

pub type Call =
  | poll(Time)
  | sync(Time, Time)
  | drop_signal
  | start(TableId, Time)
  | queue(TableId, TableId)
  | stop(TableId)
  | start_order(OrderId, Time)
  | join(OrderId, Time)
  | cue(OrderId)

// Any table is either made or refused, however many points it has.
pub fn make_table(cycle: Span, points: [Point], tolerance: Span, origin: Time) -> Table {
  claim never panics
  claim terminates

  Table.new(cycle, points, tolerance, origin)
}

// Any number of tables make a kernel, with any timeout that isn't negative.
pub fn make_kernel(tables: [Table], signal_timeout: Int) -> Kernel {
  require signal_timeout >= 0

  claim never panics
  claim terminates

  Kernel.new(tables, signal_timeout)
}

// Any orders either make a kernel or are refused, however large their counts are.
pub fn make_kernel_with_orders(tables: [Table], orders: [Order], signal_timeout: Int) -> Kernel {
  require signal_timeout >= 0

  claim never panics
  claim terminates

  Kernel.with_orders(tables, orders, signal_timeout)
}

// Makes a call, and returns its event if it has one.
pub fn perform(edit kernel: Kernel, call: Call) -> Event? {
  require match call {
    :poll(_) | :sync(_, _) | :drop_signal => true
    :start(id, _) | :stop(id) => id < kernel.tables.size
    :queue(next, after) => next < kernel.tables.size and after < kernel.tables.size
    :start_order(order, _) | :join(order, _) | :cue(order) => order < kernel.orders.size
  }

  claim never panics
  claim terminates
  claim never allocates
  claim never frees

  spec before = old kernel

  claim identical(kernel.tables, before.tables) and identical(kernel.orders, before.orders)
  claim kernel.signal_timeout() == before.signal_timeout()
  claim call is :sync(_, _) | :drop_signal or kernel.reading() == before.reading()
  claim if result is some(event) { call is :poll(_) and event.table < kernel.tables.size }

  // A running table is left alone by any call that doesn't stop it or report its event.
  claim every id in 0..kernel.tables.size {
    if before.next_stop(id) is not none and not stops(before, call, id) and result?.table != id {
      kernel.keeps_place(id, before) and kernel.aligns_with(id) == before.aligns_with(id)
    }
  }

  claim if result is some(event) and call is :poll(now) { is_step(before, event, now, kernel) }

  match call {
    :poll(now) => return kernel.poll(now)
    :sync(local, show) => kernel.sync(local, show)
    :drop_signal => kernel.drop_signal()
    :start(id, at) => kernel.start(id, at) catch _ {}
    :queue(next, after) => kernel.queue(next, after) catch _ {}
    :stop(id) => kernel.stop(id)
    :start_order(order, at) => kernel.start_order(order, at) catch _ {}
    :join(order, now) => kernel.join(order, now) catch _ {}
    :cue(order) => kernel.cue(order) catch _ {}
  }

  none
}

// Asks everything that can be asked about a table, and for the tasks of the next event.
pub fn ask(edit kernel: Kernel, id: TableId, now: Time) {
  require id < kernel.tables.size

  claim never panics
  claim terminates
  claim never allocates
  claim never frees

  _ = kernel.alarm(id)
  _ = kernel.next_alarm()
  _ = kernel.aligned_start(id, now)
  _ = kernel.status(id, now)
  _ = kernel.is_in_step(id, now)
  if kernel.poll(now) is some(event) { _ = kernel.tasks(event) }
}

pub fn ask_for_place(kernel: Kernel, order: OrderId, now: Time) {
  require order < kernel.orders.size

  claim never panics
  claim terminates
  claim never allocates
  claim never frees

  _ = kernel.place(order, now)
}

// An event can be kept, and asked for its tasks whatever has become of its table since.
pub fn ask_for_tasks(kernel: Kernel, event: Event) {
  require event.table < kernel.tables.size
  require if event.kind is :point(index) { index < kernel.tables[event.table].points.size }

  claim never panics
  claim terminates
  claim never allocates
  claim never frees

  _ = kernel.tasks(event)
}

// The loop that a controller runs when it wakes. However late that is, and whatever the signal
// says, it ends with nothing left overdue.
pub fn catch_up(edit kernel: Kernel, now: Time) {
  claim terminates
  claim every id in 0..kernel.tables.size {
    if kernel.alarm(id) is some(due) { due > now }
  }

  loop {
    decreases kernel.backlog(now)

    if kernel.poll(now) is none { return }
  }
}

// A table that starts when `aligned_start` says has no error to correct.
pub fn starts_in_step(edit kernel: Kernel, id: TableId, now: Time) -> Bool {
  require id < kernel.tables.size and kernel.status(id, now) is :stopped

  claim succeeds and result

  at = kernel.aligned_start(id, now) else return true
  time = Time.of(at) else return true  // The clock ends before then.
  kernel.start(id, time)
  kernel.status(id, now) == :running(:in_step(0))
}

// A reading that's dated more than the timeout after `now` is no better than none. Each call that's
// given `now` answers as it would if the signal had been dropped, and leaves the same alarm.
pub fn ignores_reading(kernel: Kernel, local: Time, show: Time, id: TableId, now: Time) -> Bool {
  require id < kernel.tables.size

  claim if local - now > kernel.signal_timeout() { result }

  var misled = copy kernel, silent = copy kernel
  misled.sync(local, show)
  silent.drop_signal()
  misled.status(id, now) == silent.status(id, now)
    and misled.is_in_step(id, now) == silent.is_in_step(id, now)
    and misled.aligned_start(id, now) == silent.aligned_start(id, now)
    and misled.poll(now) == silent.poll(now)
    and misled.alarm(id) == silent.alarm(id)
}

// Polls a point, and then makes any calls at all until the point that follows it, in its own table
// or in the one that takes over. Returns both, or none if the calls stop the table, its order
// finishes or they run out.
pub fn successive_points(edit kernel: Kernel, now: Time, calls: [Call]) -> (Event, Event)? {
  claim if result is some((first, second)) {
    first.kind is :point(from) and second.kind is :point(to) and {
      table = kernel.tables[first.table]
      point = table.points[from]
      wraps = from + 1 == table.points.size
      written = kernel.tables[second.table].points[to].offset
        - point.offset
        + if wraps { table.cycle } else { 0 }
      actual = second.at - first.at

      // No point is skipped or repeated, and the gap is within its limits and never vanishes.
      (if wraps { to == 0 } else { to == from + 1 and second.table == first.table })
        and written - point.max_shorten <= actual <= written + point.max_stretch
        and actual > 0
    }
  }

  first = try kernel.poll(now)
  :point(from) = first.kind else return none
  var id = first.table
  for call in calls {
    invariant is_in_gap(kernel, id, first, from)

    if stops(kernel, call, id) { return none }
    event = perform(edit kernel, call) else continue
    if event.table != id { continue }
    match event.kind {
      :point(_) => return (first, event)
      :cycle_end => {}
      :switch(next) => id = next
      :finish => return none
    }
  }

  none
}

// Like `successive_points`, for a gap that isn't disturbed by a switch or by news of the signal.
pub fn steady_gap(edit kernel: Kernel, now: Time, calls: [Call]) -> (Event, Event)? {
  // It's news too if the reading is too far ahead for some of the polls, and not for others.
  proved require every call in calls {
    if call is :poll(later) {
      kernel.is_reading_too_far_ahead(later) == kernel.is_reading_too_far_ahead(now)
    }
  }

  claim if result is some((first, second)) {
    first.kind is :point(from) and {
      table = kernel.tables[first.table]
      point = table.points[from]
      next = table.points.get(from + 1)?.offset else (table.cycle + table.points[0].offset)
      change = second.at - first.at - (next - point.offset)
      match (first.alignment.error(), second.alignment.error()) {
        // The whole gap takes all of the error that its limits allow, and the rest is left.
        (some(error), some(rest)) => change
            == max(-point.max_shorten, min(error, point.max_stretch))
          and rest == error - change
        // Without a signal, it has its written length.
        (none, rest) => change == 0 and rest is none
        // The reading expired partway, which can only leave some of the correction unmade.
        (some(error), none) => min(0, error) <= change <= max(0, error)
      }
    }
  }

  first = try kernel.poll(now)
  :point(from) = first.kind else return none
  for call in calls {
    invariant is_in_gap(kernel, first.table, first, from)
    invariant is_on_course(kernel, first, from, now)
    invariant every later: Int {
      kernel.is_reading_too_far_ahead(later) == (old kernel).is_reading_too_far_ahead(later)
    }

    if call is :sync(_, _) | :drop_signal or stops(kernel, call, first.table) { return none }
    event = perform(edit kernel, call) else continue
    if event.table != first.table { continue }
    match event.kind {
      :point(_) => return (first, event)
      :cycle_end => {}
      :switch(_) | :finish => return none
    }
  }

  none
}

// Whether the call is a `stop` of this running table, or of another in the order that it's playing.
fn stops(kernel: Kernel, call: Call, id: TableId) -> Bool {
  :stop(other) = call else return false
  other == id or kernel.are_in_one_order(other, id)
}

// What the laws need of `poll`'s claims, about the table whose event it reported.
spec fn is_step(before: Kernel, event: Event, now: Time, after: Kernel) -> Bool {
  id = event.table
  table = before.tables.get(id) else return false
  stop = before.next_stop(id) else return false
  error = event.alignment.error() else 0
  if before.alarm(id) != event.at { return false }
  if (event.alignment.error() is not none) != before.has_signal(event.at, now) { return false }
  if before.has_signal(event.at, now) and not before.is_off_by(id, error) { return false }
  is_corrected =
    not before.has_signal(event.at, now) or after.is_off_by(id, error - event.correction)
  match event.kind {
    :point(index) => {
      point = table.points.get(index) else return false
      distance = (table.points.get(index + 1)?.offset else table.cycle) - point.offset
      stop == index
        and after.next_stop(id) == index + 1
        and event.correction
          == max(min(error, point.max_stretch), max(-point.max_shorten, 1 - distance))
        and after.alarm(id) == event.at + distance + event.correction
        and is_corrected
    }
    :cycle_end => {
      last = table.points[table.points.size - 1]
      spare = max(0, last.max_shorten - (table.cycle - last.offset - 1))
      stop == table.points.size
        and event.correction == max(min(error, 0), -spare)
        and after.begins_at(id, event.at + event.correction)
        and is_corrected
    }
    :switch(next) => stop == table.points.size and after.begins_at(next, event.at)
    :finish => stop == table.points.size
  }
}

// The table has made all of the gap's correction that fits before its next stop.
spec fn is_on_course(kernel: Kernel, first: Event, from: Size, now: Time) -> Bool {
  if first.table >= kernel.tables.size { return false }
  table = kernel.tables[first.table]
  point = table.points.get(from) else return false
  due = kernel.alarm(first.table) else return false
  stop = kernel.next_stop(first.table) else return false
  position = if stop == 0 {
    table.cycle + table.points[0].offset
  } else {
    table.points.get(stop)?.offset else table.cycle
  }

  written = position - point.offset
  change = due - first.at - written
  error = first.alignment.error() else return change == 0 and not kernel.has_signal(first.at, now)
  if not kernel.has_signal(due, now) { return min(0, error) <= change <= max(0, error) }
  change == max(max(-point.max_shorten, 1 - written), min(error, point.max_stretch))
    and kernel.is_off_by(first.table, error - change)
}

// Table `id` is partway through the gap that began with the event `first`, at point `from`.
spec fn is_in_gap(kernel: Kernel, id: Size, first: Event, from: Size) -> Bool {
  if id >= kernel.tables.size or first.table >= kernel.tables.size { return false }
  table = kernel.tables[first.table]
  point = table.points.get(from) else return false
  due = kernel.alarm(id) else return false
  waited = due - first.at
  tail = table.cycle - point.offset
  if table.points.get(from + 1) is some(next) {
    id == first.table
      and kernel.next_stop(id) == from + 1
      and waited > 0
      and -point.max_shorten <= waited - (next.offset - point.offset) <= point.max_stretch
  } else if kernel.next_stop(id) == 0 {
    waited > 0
      and -point.max_shorten
        <= waited - (tail + kernel.tables[id].points[0].offset)
        <= point.max_stretch
  } else {
    id == first.table
      and kernel.next_stop(id) == table.points.size
      and waited > 0
      and -point.max_shorten <= waited - tail <= point.max_stretch
  }
}
