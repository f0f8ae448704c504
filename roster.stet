// The state of each table, and the alarm of each one that's running. A state is only set here, so
// its alarm is always set with it.

import ./alarms { Alarm, Alarms, unset }
import ./orders { Order, OrderId }
import ./runs { Run, Sequel }
import ./tables { Table, TableId }
import ./ticks { max_time }

// A queued table names the one whose successor it is. An order's tables wait while another of them
// is running.
internal type State = stopped | queued(TableId) | waiting(OrderId) | running(Run)

// The playing order that a table in this state is in, if it's in one.
internal fn State.order(self) -> OrderId? {
  match self {
    :stopped | :queued(_) => none
    :waiting(order) => order
    :running(run) => if run.sequel is :order(order) { order } else { none }
  }
}

internal type Roster { internal readonly states: List<State>, alarms: Alarms }
  claim @states.size <= @alarms.capacity()

  // A running table has one alarm, for its next mark, and no other table has any.
  claim every id in 0..@alarms.capacity() {
    @alarms.time_of(id) == if @states.get(id) is some(:running(run)) { run.due } else { unset }
  }

// Every table is stopped.
internal fn Roster.new(table_count: Size) -> Roster {
  Roster { states: List.filled(table_count, State.stopped), alarms: Alarms.new(table_count) }
}

internal fn Roster.earliest(self) -> Alarm? { @alarms.earliest() }

// The run of a table that's known to be running.
internal fn Roster.run(self, id: TableId) -> Run {
  proved require @states.get(id) is some(:running(_))

  if @states[id] is :running(run) { run } else { panic("the table is running") }
}

// It's inline so that each caller keeps only the branch that it needs.
internal inline fn Roster.set(edit self, id: TableId, state: State) {
  proved require id < @states.size

  was_running = @states[id] is :running(_)
  @states[id] = state
  if state is :running(run) { @alarms.set(id, run.due) } else if was_running { @alarms.clear(id) }
}

// Has `next` take over from `id`, whose cycle is ending. In an order they may be the same table.
internal fn Roster.hand_over(edit self, tables: [Table], id: TableId, next: TableId) {
  proved require tables.size == @states.size and next < tables.size
  proved require @states.get(id) is some(:running(run))
    and run.mark == tables[id].end_mark()
    and run.due <= max_time

  ending = @run(id)
  @set(id, if ending.sequel is :order(order) { :waiting(order) } else { :stopped })
  @set(next, :running(ending.handed_over(tables[id], tables[next])))
}

// Changes what follows a table that's running outside an order. Its alarm stays as it is.
internal fn Roster.set_sequel(edit self, id: TableId, sequel: Sequel) {
  proved require @states.get(id) is some(:running(run)) and run.sequel is not :order(_)

  @states[id] = :running(@run(id).with_sequel(sequel))
}

// Puts all of an order's tables in the same state. None of them has an alarm, before or after.
internal fn Roster.set_all(edit self, order: Order, state: State) {
  proved require state is not :running(_)
  proved require every scene in order.scenes {
    scene.table < @states.size and @states[scene.table] is not :running(_)
  }

  claim @states.size == (old @states).size
  claim every id in 0..@states.size {
    @states[id] == if order.names(id) { state } else { old @states[id] }
  }

  for scene in order.scenes { @states[scene.table] = state }
}
