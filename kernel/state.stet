// What a kernel holds, what's always true of that, and how one is made.

part of showtime

pub type Kernel {
  pub readonly tables: List<Table>,
  pub readonly orders: List<Order>,
  roster: Roster,
  cursors: List<Cursor?>,  // Each order has one while it's playing.
  signal: Signal,
}
  claim every method {
    identical(@tables, old @tables)
      and identical(@orders, old @orders)
      and @signal.timeout == old @signal.timeout
  }
  claim every method except [sync, drop_signal] { @signal == old @signal }

  // No other call, even one that's added later, can move a running table or call off a switch.
  claim every pub method except [poll, stop, retime] {
    every id in 0..@tables.size { (old self).run_of(id) is none or @keeps_place(id, old self) }
  }

  claim every pub method except [poll, stop, queue] {
    every id in 0..@tables.size { @successor(id) == (old self).successor(id) }
  }

  // Nor can any other call move a playing order.
  claim every pub method except [poll, stop, cue] {
    every order in 0..@orders.size {
      (old self).cursor(order) is none or @cursor(order) == (old self).cursor(order)
    }
  }

  claim @cursors.size == @orders.size
  claim @roster.states.size == @tables.size
  claim every order in @orders { order.is_playable(@tables) }

  claim every id, state in @roster.states {
    if state is :running(run) { run.mark <= @tables[id].points.size }
  }

  // A running table and the one that's queued after it name each other.
  claim every id, state in @roster.states {
    if state is :running(run) and run.sequel is :successor(next) {
      @roster.states.get(next) is some(:queued(after)) and after == id
    }
  }

  claim every id, state in @roster.states {
    if state is :queued(after) {
      @roster.states.get(after) is some(:running(run)) and run.sequel == :successor(id)
    }
  }

  // A playing order holds all of its tables and no others, and just its current scene's is running.
  claim every order, playing in @cursors {
    if playing is some(cursor) {
      @orders[order].has(@tables, cursor)
        and every scene in @orders[order].scenes { @order_of(scene.table) == order }
    }
  }

  claim every id, state in @roster.states {
    if state.order() is some(order) {
      @cursor(order) is some(cursor)
        and @orders[order].names(id)
        and (state is :running(_)) == (@orders[order].scenes[cursor.scene].table == id)
    }
  }

// Makes a kernel whose tables are all stopped. The signal counts as lost when its latest reading is
// more than `signal_timeout` old, or is dated more than that after the time that a call is given.
pub fn Kernel.new(take tables: List<Table>, signal_timeout: Int) -> Kernel {
  require signal_timeout >= 0

  claim identical(result.tables, old tables)
    and result.roster.states.all(state => state is :stopped)
  claim result.signal == Signal { timeout: signal_timeout, latest: none }
  claim result.orders.is_empty()

  Kernel.assemble(tables, [], signal_timeout)
}

// Like `new`, for a kernel that can also play these orders. It's refused if any of them is.
pub fn Kernel.with_orders(
  take tables: List<Table>,
  take orders: List<Order>,
  signal_timeout: Int,
) -> Kernel fails InvalidOrder {
  require signal_timeout >= 0

  claim succeeds == every order in old orders { order.is_playable(old tables) }
  claim if succeeds {
    identical(result.tables, old tables)
      and identical(result.orders, old orders)
      and result.roster.states.all(state => state is :stopped)
      and result.signal == Signal { timeout: signal_timeout, latest: none }
  }

  // A refusal is true of the order and the scene that it names.
  claim if fails InvalidOrder(reason) {
    (old orders).get(reason.order) is some(order) and order.has_fault(old tables, reason.fault)
  }

  for id, order in orders {
    if order.fault(tables) is some(fault) { fail InvalidOrder { order: id, fault } }
  }

  Kernel.assemble(tables, orders, signal_timeout)
}

fn Kernel.assemble(
  take tables: List<Table>,
  take orders: List<Order>,
  signal_timeout: Int,
) -> Kernel {
  proved require every order in orders { order.is_playable(tables) }

  roster = Roster.new(tables.size)
  cursors: List<Cursor?> = List.filled(orders.size, none)
  Kernel { tables, orders, roster, cursors, signal: Signal { timeout: signal_timeout } }
}

// The helpers below are shared by the other parts.

fn Kernel.current_cursor(self, order: OrderId) -> Cursor {
  proved require @cursor(order) is not none

  @cursors[order] else panic("an order that holds a table is playing")
}

// How a running table compares with show time at `at`, for a call that's given `now`.
fn Kernel.alignment(self, id: TableId, run: Run, at: Time, now: Time) -> Alignment {
  proved require @run_of(id) == run

  lead = @signal.lead(at, now) else return :no_signal
  error = run.error(@tables[id], @origin(id), lead, at)
  if error.abs() <= @tables[id].tolerance { :in_step(error) } else { :out_of_step(error) }
}

// The show time that a running table aligns with. In an order, that's its scene's planned
// beginning.
fn Kernel.origin(self, id: TableId) -> Time {
  proved require id < @tables.size

  if @roster.states[id].order() is some(order) {
    @current_cursor(order).origin
  } else {
    @tables[id].origin
  }
}

// How early a playing order's pending alarm is against its plan, if the show's clock is `lead`
// ahead of the controller's.
fn Kernel.slip_by(self, order: OrderId, lead: Lead) -> Int {
  proved require @cursor(order) is not none

  cursor = @current_cursor(order)
  id = @orders[order].table_at(cursor)
  run = @roster.run(id)
  @orders[order].cycle_begins(@tables, cursor) + @tables[id].position(run.mark) - (run.due + lead)
}

// Whether both tables are in the same playing order. The laws in proved.stet ask this.
internal fn Kernel.are_in_one_order(self, a: TableId, b: TableId) -> Bool {
  require a < @tables.size, b < @tables.size

  @roster.states[a].order() is some(order) and @roster.states[b].order() == order
}
