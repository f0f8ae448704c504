// One alarm for each table, in a tournament tree. Finding the earliest takes constant time, and
// setting one takes logarithmic time and no allocation.

// The time of an alarm that isn't set. It's later than any that is.
const unset = Int.max_value()

internal data Alarm { at: Int, table: Size }

// Node 1 is the root, and node n holds the earlier of nodes 2n and 2n + 1. The leaves begin at
// `width`. That's a power of two, which keeps them in order from left to right, so a tie goes to
// the table with the lower number.
internal type Alarms { width: Size, nodes: List<Alarm> }

internal fn Alarms.new(table_count: Size) -> Alarms {
  var width: Size = 1
  while width < table_count { width *= 2 }
  Alarms { width, nodes: List.filled(2 * width, Alarm { at: unset, table: 0 }) }
}

internal fn Alarms.earliest(self) -> Alarm? {
  root = @nodes[1]
  if root.at == unset { none } else { root }
}

internal fn Alarms.clear(edit self, table: Size) { @set(table, unset) }

// Replaces the table's alarm, if it had one.
internal fn Alarms.set(edit self, table: Size, at: Int) {
  var node = @width + table, winner = Alarm { at, table }
  @nodes[node] = winner
  while node > 1 {
    is_right = node % 2
    rival = @nodes[node + 1 - 2 * is_right]
    if rival.at - is_right < winner.at { winner = rival }
    node /= 2
    @nodes[node] = winner
  }
}
