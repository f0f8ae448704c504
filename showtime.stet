// Activates tasks from repeating schedule tables, and stretches or shortens the gaps between their
// points to stay aligned with an outside clock. A table plays by itself, takes over from another,
// or plays as a scene of an order, which follows a plan in show time.
//
// The kernel reads no clock and sets no timer. Its user gives it each reading with `sync`, wakes at
// `next_alarm`, and calls `poll` until that returns none. `poll` corrects each wait as it begins,
// and `retime` moves an alarm that's already set.
//
// This file has the public types. The kernel and its calls are in the parts, under kernel/.

pub module

must only panic explicitly

import ./orders { Cursor }
import ./roster { Roster }
import ./runs { Run, Sequel, Wait }
import ./signal { Lead, Reading, Signal }
import ./tables
import ./ticks

part kernel/state, kernel/starting, kernel/directing, kernel/following
part kernel/polling, kernel/asking, kernel/terms, kernel/polling_terms

pub type Time = ticks.Time
pub type Span = ticks.Span
pub type Task = tables.Task
pub type Point = tables.Point
pub type TableId = tables.TableId
pub type Table = tables.Table
pub type InvalidTable = tables.InvalidTable
pub type Scene = orders.Scene
pub type OrderId = orders.OrderId
pub type Order = orders.Order
pub type InvalidOrder = orders.InvalidOrder
pub type OrderFault = orders.OrderFault

// A table has reached one of its points, or the end of its cycle. `at` is when that was due on the
// controller's clock, however late it was polled. `correction` is how much was added to the wait
// from this event to the table's next one, and is negative if that wait was shortened.
pub data Event { table: TableId, at: Time, kind: EventKind, alignment: Alignment, correction: Int }

// `point` has the point's index. `switch` is the end of a cycle at which the table stopped, and the
// one that it names began, which in an order may be the same one. `finish` is the end of an order.
pub type EventKind = point(Size) | cycle_end | switch(TableId) | finish

// How a running table compares with show time. The number is its error: how early it is, or a
// negative number if it's late.
pub type Alignment = in_step(Int) | out_of_step(Int) | no_signal

pub fn Alignment.error(self) -> Int? {
  claim if result is some(error) {
    self == :in_step(error) or self == :out_of_step(error)
  } else {
    self is :no_signal
  }

  match self {
    :in_step(error) | :out_of_step(error) => error
    :no_signal => none
  }
}

pub type Status = stopped | queued | running(Alignment)

// The scene and cycle that an order is playing, both counted from 0. `slip` is how early its
// pending alarm is against the plan, which isn't taken around the cycle. It's none without a
// signal.
pub data Place { scene: Size, cycle: Int, slip: Int? }

// Why a command was refused. A refused command changes nothing.
pub type Refusal =
  | not_stopped(TableId)
  | not_running(TableId)
  | in_order(TableId)
  | not_playing(OrderId)
  | no_signal
  | no_cycle_left(OrderId)
  | begins_too_late(OrderId)

Refusal is Shown {
  fn text(self) -> Text {
    match self {
      :not_stopped(id) => "table {id} isn't stopped"
      :not_running(id) => "table {id} isn't running"
      :in_order(id) => "table {id} is in an order that's playing"
      :not_playing(order) => "order {order} isn't playing"
      :no_signal => "there's no usable signal"
      :no_cycle_left(order) => "order {order} has no cycle left to join"
      :begins_too_late(order) => "order {order}'s next cycle would begin too late for the clock"
    }
  }
}
