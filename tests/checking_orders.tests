// Which orders a kernel can be made with.

import showtime { InvalidOrder, Kernel, Order, OrderFault }
import ./helpers { bow, dance, last_time, no_timeout, order, repertoire, walk }

// This is the first id that the repertoire doesn't have.
const missing = repertoire().size

fn fault_of(checked: Order) -> OrderFault? {
  _ = Kernel.with_orders(repertoire(), [checked], no_timeout) catch InvalidOrder(reason) {
    return reason.fault
  }

  none
}

test "an order can end at the last show time, and no later" {
  expect fault_of(order(0, [(walk, last_time / 1000)])) is none
  expect fault_of(order(1, [(walk, last_time / 1000)])) == :ends_too_late(0)
  expect fault_of(order(last_time - 1700, [(walk, 1), (bow, 1)])) is none
  expect fault_of(order(last_time - 1699, [(walk, 1), (bow, 1)])) == :ends_too_late(1)
  expect fault_of(order(last_time, [(bow, 1)])) == :ends_too_late(0)
}

test "an order whose length doesn't fit in 64 bits is refused" {
  expect fault_of(order(0, [(dance, each(last_time, Int.max_value()))])) == :ends_too_late(0)
  expect fault_of(order(0, List.filled(5, (walk, last_time / 1000)))) == :ends_too_late(1)
}

test "an order needs scenes, each with one of the kernel's tables and at least one cycle" {
  expect fault_of(order(0, [])) == :no_scenes
  expect fault_of(order(0, [(walk, 1), (bow, each(0, -1, Int.min_value()))])) == :no_cycles(1)
  expect fault_of(order(0, [(walk, 1), (missing, 1)])) == :missing_table(1)
}

test "a refusal names the first order and scene that are at fault" {
  orders = [order(0, [(walk, 1)]), order(0, [(walk, 1), (bow, 0), (missing, 1)]), order(0, [])]
  expect Kernel.with_orders(repertoire(), orders, no_timeout) fails InvalidOrder {
    order: 1,
    fault: :no_cycles(1),
  }

  faults: List<OrderFault> = [:no_scenes, :missing_table(2), :no_cycles(3), :ends_too_late(4)]
  expect faults.map(fault => "{InvalidOrder { order: 1, fault }}") == [
    "order 1 has no scenes",
    "order 1's scene 2 names a table that doesn't exist",
    "order 1's scene 3 has a count below 1",
    "order 1's scene 4 would end after the last show time",
  ]
}
