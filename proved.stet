// Laws about several calls, each written as a function that makes them. This file is only here for
// its proofs, and the package's users can't import it.

import ./orders { Cursor }
import ./showtime { Event, Kernel, Order, OrderId, Point, Span, Table, TableId, Time }
import ./ticks { max_time }

// The calls that can change a kernel.
pub type Call =
  | poll(Time)
  | sync(Time, Time)
  | drop_signal
  | start(TableId, Time)
  | queue(TableId, TableId)
  | stop(TableId)
  | start_order(OrderId, Time)
  | join(OrderId, Time)
  | cue(OrderId)
  | retime(TableId, Time)

// The calls that only read one.
pub type Question =
  | alarm(TableId)
  | next_alarm
  | aligned_start(TableId, Time)
  | status(TableId, Time)
  | is_in_step(TableId, Time)
  | place(OrderId, Time)
  | tasks(Event)

// Any table is either made or refused, however many points it has.
pub fn make_table(cycle: Span, points: [Point], tolerance: Span, origin: Time) -> Table {
  claim never panics
  claim terminates

  Table.new(cycle, points, tolerance, origin)
}

// Any number of tables make a kernel, with any timeout that isn't negative.
pub fn make_kernel(tables: [Table], signal_timeout: Int) -> Kernel {
  require signal_timeout >= 0

  claim never panics
  claim terminates

  Kernel.new(tables, signal_timeout)
}

// Any orders either make a kernel or are refused, however large their counts are.
pub fn make_kernel_with_orders(tables: [Table], orders: [Order], signal_timeout: Int) -> Kernel {
  require signal_timeout >= 0

  claim never panics
  claim terminates

  Kernel.with_orders(tables, orders, signal_timeout)
}

// Makes a call, and returns its event if it has one.
pub fn perform(edit kernel: Kernel, call: Call) -> Event? {
  require match call {
    :poll(_) | :sync(_, _) | :drop_signal => true
    :start(id, _) | :stop(id) | :retime(id, _) => id < kernel.tables.size
    :queue(next, after) => next < kernel.tables.size and after < kernel.tables.size
    :start_order(order, _) | :join(order, _) | :cue(order) => order < kernel.orders.size
  }

  claim never panics
  claim terminates
  claim never allocates
  claim never frees

  spec before = old kernel

  claim identical(kernel.tables, before.tables) and identical(kernel.orders, before.orders)
  claim kernel.signal_timeout() == before.signal_timeout()
  claim call is :sync(_, _) | :drop_signal or kernel.reading() == before.reading()
  claim if result is some(event) { call is :poll(_) and is_valid_event(kernel, event) }

  // A running table is left alone by any call that doesn't stop it or report its event, except that
  // retiming it moves its alarm within its window.
  claim every id in 0..kernel.tables.size {
    if before.next_mark(id) is not none and not stops(before, call, id) and result?.table != id {
      kernel.aligns_with(id) == before.aligns_with(id)
        and if retimes(call, id) {
          kernel.next_mark(id) == before.next_mark(id)
            and kernel.wait(id) == before.wait(id)
            and (kernel.alarm(id) == before.alarm(id) or is_in_window(kernel, id))
        } else {
          kernel.keeps_place(id, before)
        }
    }
  }

  // A playing order is left alone by any call that doesn't cue it, stop it or report its event.
  claim every order in 0..kernel.orders.size {
    if before.cursor(order) is some(was) {
      id = kernel.orders[order].scenes[was.scene].table
      if call == :cue(order) {
        kernel.cursor(order) == Cursor { ..was, is_cued: true }
      } else if result is some(event) and event.table == id {
        kernel.moves_order_on(order, before, event)
      } else {
        stops(before, call, id) or kernel.cursor(order) == was
      }
    }
  }

  claim if result is some(event) and call is :poll(now) { kernel.takes_step(before, event, now) }

  match call {
    :poll(now) => return kernel.poll(now)
    :sync(local, show) => kernel.sync(local, show)
    :drop_signal => kernel.drop_signal()
    :start(id, at) => kernel.start(id, at) catch _ {}
    :queue(next, after) => kernel.queue(next, after) catch _ {}
    :stop(id) => kernel.stop(id)
    :start_order(order, at) => kernel.start_order(order, at) catch _ {}
    :join(order, now) => kernel.join(order, now) catch _ {}
    :cue(order) => kernel.cue(order) catch _ {}
    :retime(id, now) => _ = kernel.retime(id, now)
  }

  none
}

// Asks a question, which changes nothing. An event can be kept, and asked for its tasks whatever
// has become of its table since.
pub fn ask(kernel: Kernel, question: Question) {
  require match question {
    :next_alarm => true
    :alarm(id) | :aligned_start(id, _) | :status(id, _) | :is_in_step(id, _) =>
      id < kernel.tables.size
    :place(order, _) => order < kernel.orders.size
    :tasks(event) => is_valid_event(kernel, event)
  }

  claim never panics
  claim terminates
  claim never allocates
  claim never frees

  match question {
    :alarm(id) => _ = kernel.alarm(id)
    :next_alarm => _ = kernel.next_alarm()
    :aligned_start(id, now) => _ = kernel.aligned_start(id, now)
    :status(id, now) => _ = kernel.status(id, now)
    :is_in_step(id, now) => _ = kernel.is_in_step(id, now)
    :place(order, now) => _ = kernel.place(order, now)
    :tasks(event) => _ = kernel.tasks(event)
  }
}

// The loop that a controller runs when it wakes. However late that is, and whatever the signal
// says, it ends with nothing left overdue.
pub fn catch_up(edit kernel: Kernel, now: Time) {
  claim terminates
  claim every id in 0..kernel.tables.size {
    if kernel.alarm(id) is some(due) { due > now }
  }

  loop {
    decreases kernel.backlog(now)

    if kernel.poll(now) is none { return }
  }
}

// A table that starts when `aligned_start` says has no error to correct.
pub fn starts_in_step(edit kernel: Kernel, id: TableId, now: Time) -> Bool {
  require id < kernel.tables.size and kernel.status(id, now) is :stopped

  claim succeeds and result

  at = kernel.aligned_start(id, now) else return true
  time = Time.of(at) else return true  // The clock ends before then.
  kernel.start(id, time)
  kernel.status(id, now) == :running(:in_step(0))
}

// A reading that's dated more than the timeout after `now` is no better than none. Each call that's
// given `now` answers as it would if the signal had been dropped, and leaves the same alarm. The
// claims on `join`, `place` and `retime` say the same of those.
pub fn ignores_reading(kernel: Kernel, local: Time, show: Time, id: TableId, now: Time) -> Bool {
  require id < kernel.tables.size

  claim if local - now > kernel.signal_timeout() { result }

  var misled = copy kernel, silent = copy kernel
  misled.sync(local, show)
  silent.drop_signal()
  answers_alike = misled.status(id, now) == silent.status(id, now)
    and misled.is_in_step(id, now) == silent.is_in_step(id, now)
    and misled.aligned_start(id, now) == silent.aligned_start(id, now)

  misled_event = misled.poll(now)
  silent_event = silent.poll(now)
  prove misled_event?.table == silent_event?.table
  prove misled_event?.kind == silent_event?.kind
  answers_alike and misled_event == silent_event and misled.alarm(id) == silent.alarm(id)
}

// Polls a point, and then makes any calls at all until the point that follows it, in its own table
// or in the one that takes over. Returns both, or none if the calls stop the table, its order
// finishes or they run out.
pub fn successive_points(edit kernel: Kernel, now: Time, calls: [Call]) -> (Event, Event)? {
  claim if result is some((first, second)) {
    first.kind is :point(from) and second.kind is :point(to) and {
      table = kernel.tables[first.table]
      point = table.points[from]
      wraps = from + 1 == table.points.size
      written = kernel.tables[second.table].points[to].offset
        - point.offset
        + if wraps { table.cycle } else { 0 }
      actual = second.at - first.at

      // No point is skipped or repeated, and the gap is within its limits and never vanishes.
      (if wraps { to == 0 } else { to == from + 1 and second.table == first.table })
        and written - point.max_shorten <= actual <= written + point.max_stretch
        and actual > 0
    }
  }

  first = try kernel.poll(now)
  :point(from) = first.kind else return none
  var id = first.table
  for call in calls {
    invariant is_in_gap(kernel, id, first, from)

    if stops(kernel, call, id) { return none }
    event = perform(edit kernel, call) else continue
    if event.table != id { continue }
    match event.kind {
      :point(_) => return (first, event)
      :cycle_end => {}
      :switch(next) => id = next
      :finish => return none
    }
  }

  none
}

// Like `successive_points`, for a gap that isn't disturbed by a switch, a retiming or news of the
// signal.
pub fn steady_gap(edit kernel: Kernel, now: Time, calls: [Call]) -> (Event, Event)? {
  // It's news too if the reading is too far ahead for some of the polls, and not for others.
  proved require every call in calls {
    if call is :poll(later) {
      kernel.is_reading_too_far_ahead(later) == kernel.is_reading_too_far_ahead(now)
    }
  }

  claim if result is some((first, second)) {
    first.kind is :point(from) and {
      table = kernel.tables[first.table]
      point = table.points[from]
      next = table.points.get(from + 1)?.offset else (table.cycle + table.points[0].offset)
      change = second.at - first.at - (next - point.offset)
      match (first.alignment.error(), second.alignment.error()) {
        // The whole gap takes all of the error that its limits allow, and the rest is left.
        (some(error), some(rest)) => change
            == max(-point.max_shorten, min(error, point.max_stretch))
          and rest == error - change
        // Without a signal, it has its written length.
        (none, rest) => change == 0 and rest is none
        // The reading expired partway, which can only leave some of the correction unmade.
        (some(error), none) => min(0, error) <= change <= max(0, error)
      }
    }
  }

  first = try kernel.poll(now)
  :point(from) = first.kind else return none
  for call in calls {
    invariant is_in_gap(kernel, first.table, first, from)
    invariant is_on_course(kernel, first, from, now)
    invariant every later: Int {
      kernel.is_reading_too_far_ahead(later) == (old kernel).is_reading_too_far_ahead(later)
    }

    if call is :sync(_, _) | :drop_signal or stops(kernel, call, first.table) { return none }
    if retimes(call, first.table) { return none }
    event = perform(edit kernel, call) else continue
    if event.table != first.table { continue }
    match event.kind {
      :point(_) => return (first, event)
      :cycle_end => {}
      :switch(_) | :finish => return none
    }
  }

  none
}

// Polls a point, makes any calls at all, and then retimes the gap after that point at `later`.
// Returns the point and the table that was retimed, or none if the gap had ended, or had an event
// after `later`.
pub fn retime_in_gap(
  edit kernel: Kernel,
  now: Time,
  calls: [Call],
  later: Time,
) -> (Event, TableId)? {
  // An alarm that's still to come is left with no error that the gap had room to take up.
  claim if result is some((first, id)) {
    first.kind is :point(from)
      and written_wait(kernel, id, first, from) is some(written)
      and kernel.alarm(id) is some(due)
      and kernel.status(id, later) is :running(alignment)
      and if later < due <= max_time and alignment.error() is some(left) {
        point = kernel.tables[first.table].points[from]
        change = due - first.at - written
        (left <= 0 or change == point.max_stretch or due == max_time)
          and (left >= 0 or change == -point.max_shorten or due == first.at + 1)
      }
  }

  first = try kernel.poll(now)
  :point(from) = first.kind else return none
  var id = first.table
  for call in calls {
    invariant is_in_gap(kernel, id, first, from)
    invariant written_wait(kernel, id, first, from) is some(written)
      and kernel.wait(id) is some(:in_gap(window))
      and window.earliest <= max(
        later,
        first.at + max(1, written - kernel.tables[first.table].points[from].max_shorten),
      )

    if stops(kernel, call, id) { return none }
    event = perform(edit kernel, call) else continue
    if event.table != id { continue }
    if event.at > later { return none }
    match event.kind {
      :point(_) | :finish => return none
      :cycle_end => {}
      :switch(next) => id = next
    }
  }

  _ = kernel.retime(id, later)
  (first, id)
}

pub type Start = alone(TableId) | in_order(OrderId)

// Starts a table or an order, and then makes any calls at all until that table's next event.
// Returns the event, or none if the start was refused, or the calls stop the table or run out.
pub fn first_event(edit kernel: Kernel, start: Start, at: Time, calls: [Call]) -> Event? {
  require match start {
    :alone(id) => id < kernel.tables.size
    :in_order(order) => order < kernel.orders.size
  }

  // It's the first point, and within the last point's limits of where the start put it.
  claim if result is some(event) {
    table = kernel.tables[event.table]
    last = table.last_point()
    change = event.at - (at + table.points[0].offset)
    event.kind == :point(0) and -last.max_shorten <= change <= last.max_stretch
  }

  id = match start {
    :alone(alone) => {
      kernel.start(alone, at) catch _ { return none }
      alone
    }
    :in_order(order) => {
      kernel.start_order(order, at) catch _ { return none }
      kernel.orders[order].scenes[0].table
    }
  }

  spec started = kernel
  for call in calls {
    invariant kernel.next_mark(id) == 0 and kernel.wait(id) == started.wait(id)
    invariant kernel.alarm(id) == started.alarm(id) or is_in_window(kernel, id)

    if stops(kernel, call, id) { return none }
    event = perform(edit kernel, call) else continue
    if event.table == id { return event }
  }

  none
}

// Joins an order, makes any calls at all, and then retimes it at `later`. Returns its table and the
// answer, or none if the join was refused, or the calls stopped the order or polled its first
// point.
pub fn retime_after_join(
  edit kernel: Kernel,
  order: OrderId,
  now: Time,
  calls: [Call],
  later: Time,
) -> (TableId, Int)? {
  require order < kernel.orders.size

  // It never moves away from the plan or past it, nor by more than half a cycle.
  claim if result is some((id, moved)) and moved != 0 {
    kernel.slip(order) is some(left)
      and (if moved > 0 { left >= 0 } else { left <= 0 })
      and 2 * moved.abs() <= kernel.tables[id].cycle
  }

  // An alarm that's still to come is left with no slip that the call had room to take up.
  claim if result is some((id, moved)) and kernel.has_signal(later, later) {
    kernel.slip(order) is some(left)
      and kernel.alarm(id) is some(due)
      and if later < due <= max_time {
        half = kernel.tables[id].cycle / 2
        (left <= 0 or moved == half or due == max_time) and (left >= 0 or moved == -half)
      }
  }

  kernel.join(order, now) catch _ { return none }
  place = kernel.place(order, now) else panic("the order is playing")
  id = kernel.orders[order].scenes[place.scene].table
  for call in calls {
    invariant kernel.cursor(order) is some(cursor) and cursor.scene == place.scene
    invariant kernel.wait(id) == :after_join(order)

    if stops(kernel, call, id) { return none }
    if perform(edit kernel, call)?.table == id { return none }
  }

  (id, kernel.retime(id, later))
}

// How far a scene got, going by its events. `cycle` counts on from the order's place at each
// `cycle_end`, `cued_in` is the cycle of the first cue, and `end` is the switch or the finish.
pub data Played { cycle: Int, cued_in: Int? = none, end: Event? = none }

// Makes any calls at all until an order's current scene ends, or they stop it or run out. A start,
// a join and a switch each leave a scene as this requires, so it covers every scene in turn.
pub fn rest_of_scene(edit kernel: Kernel, order: OrderId, calls: [Call]) -> Played {
  require order < kernel.orders.size
  proved require kernel.cursor(order) is some(cursor) and not cursor.is_cued

  spec scenes = (old kernel).orders[order].scenes
  spec index = (old kernel).cursor(order)?.scene else 0

  // The scene never goes past its last cycle, and never ends before it.
  claim result.cycle < scenes[index].cycles
  claim if result.cued_in is some(cued) { result.cycle == cued }
  claim if result.end is not none and result.cued_in is none {
    result.cycle == scenes[index].cycles - 1
  }

  // The next scene begins at that very time, from its first cycle, or else the order is over.
  claim if result.end is some(end) {
    if scenes.get(index + 1) is some(next) {
      end.kind == :switch(next.table)
        and kernel.begins_at(next.table, end.at)
        and kernel.cursor(order) is some(cursor)
        and cursor.scene == index + 1
        and cursor.cycle == 0
        and not cursor.is_cued
    } else {
      end.kind is :finish and kernel.cursor(order) is none
    }
  }

  place = kernel.place(order, 0) else panic("the order is playing")
  id = kernel.orders[order].scenes[place.scene].table
  var played = Played { cycle: place.cycle }
  for call in calls {
    invariant kernel.cursor(order) is some(cursor)
      and cursor.scene == place.scene
      and cursor.cycle == played.cycle
      and cursor.is_cued == (played.cued_in is not none)

    if stops(kernel, call, id) { break }
    if call == :cue(order) and played.cued_in is none { played.cued_in = played.cycle }
    event = perform(edit kernel, call) else continue
    if event.table != id { continue }
    match event.kind {
      :point(_) => {}
      :cycle_end => played.cycle += 1
      :switch(_) | :finish => return Played { ..played, end: event }
    }
  }

  played
}

// Polls once. Only a correction of the order's own changes its slip, and a switch never does.
pub fn poll_beside_slip(edit kernel: Kernel, order: OrderId, now: Time) -> Event? {
  require order < kernel.orders.size

  spec before = old kernel
  spec id = before.orders[order].scenes[before.cursor(order)?.scene else 0].table

  claim if before.slip(order) is some(slip) {
    if result is some(event) and event.table == id {
      match event.kind {
        :point(_) | :cycle_end => kernel.slip(order) == slip - event.correction
        :switch(_) => kernel.slip(order) == slip
        :finish => kernel.slip(order) is none
      }
    } else {
      kernel.slip(order) == slip
    }
  }

  // An order that's on its plan is never called out of step or pulled away from it, whatever its
  // tables' own origins are.
  claim if before.slip(order) == 0 and result is some(event) and event.table == id {
    event.alignment is :in_step(0) | :no_signal and event.correction == 0
  }

  // The plan is a whole number of cycles from the scene's origin, so no slip means no error.
  prove if kernel.slip(order) == 0 { kernel.is_off_by(id, 0) }
  kernel.poll(now)
}

// Whether the kernel has the event's table, and its point if it names one.
fn is_valid_event(kernel: Kernel, event: Event) -> Bool {
  table = kernel.tables.get(event.table) else return false
  if event.kind is :point(index) { index < table.points.size } else { true }
}

// Whether the call is a `stop` of this running table, or of another in the order that it's playing.
fn stops(kernel: Kernel, call: Call, id: TableId) -> Bool {
  :stop(other) = call else return false
  other == id or kernel.are_in_one_order(other, id)
}

fn retimes(call: Call, id: TableId) -> Bool { call is :retime(other, _) and other == id }

// The table's alarm is at a time that its wait lets it be retimed to.
spec fn is_in_window(kernel: Kernel, id: Size) -> Bool {
  due = kernel.alarm(id) else return false
  if kernel.wait(id) is some(:in_gap(window)) {
    window.earliest <= due <= window.latest
  } else {
    due <= max_time
  }
}

// The table has made all of the gap's correction that fits before its next mark.
spec fn is_on_course(kernel: Kernel, first: Event, from: Size, now: Time) -> Bool {
  if first.table >= kernel.tables.size { return false }
  table = kernel.tables[first.table]
  point = table.points.get(from) else return false
  due = kernel.alarm(first.table) else return false
  mark = kernel.next_mark(first.table) else return false
  position = if mark == 0 { table.cycle + table.points[0].offset } else { table.offset_of(mark) }

  written = position - point.offset
  change = due - first.at - written
  error = first.alignment.error() else return change == 0 and not kernel.has_signal(first.at, now)
  if not kernel.has_signal(due, now) { return min(0, error) <= change <= max(0, error) }
  change == max(max(-point.max_shorten, 1 - written), min(error, point.max_stretch))
    and kernel.is_off_by(first.table, error - change)
}

// Table `id` is partway through the gap that began with the event `first`, at point `from`. Its
// alarm is within the gap's limits, and so is any time that it could be retimed to.
spec fn is_in_gap(kernel: Kernel, id: Size, first: Event, from: Size) -> Bool {
  written = written_wait(kernel, id, first, from) else return false
  point = kernel.tables[first.table].points[from]
  due = kernel.alarm(id) else return false
  some(:in_gap(window)) = kernel.wait(id) else return false
  earliest = first.at + max(1, written - point.max_shorten)
  latest = first.at + written + point.max_stretch
  earliest <= due <= latest
    and window.latest == min(latest, max_time)
    and if kernel.next_mark(id) == 0 {
      window.earliest >= earliest
    } else {
      window.earliest == earliest
    }
}

// The written distance from the event `first`, at point `from`, to table `id`'s next mark. It's
// none if that mark isn't in the gap after the point.
spec fn written_wait(kernel: Kernel, id: Size, first: Event, from: Size) -> Int? {
  if id >= kernel.tables.size or first.table >= kernel.tables.size { return none }
  table = kernel.tables[first.table]
  if from >= table.points.size { return none }
  if from + 1 == table.points.size and kernel.next_mark(id) == 0 {
    table.distance_after(from) + kernel.tables[id].points[0].offset
  } else if id == first.table and kernel.next_mark(id) == from + 1 {
    table.distance_after(from)
  } else {
    none
  }
}
