// One alarm for each table, in a tournament tree. Finding the earliest takes constant time, and
// setting one takes logarithmic time and no allocation.

// The time of an alarm that isn't set. It's later than any that is.
internal const unset = Int.max_value()

internal data Alarm { at: Int, table: Size } where at >= 0

// Node 1 is the root, and node n holds the earlier of nodes 2n and 2n + 1. The leaves begin at
// `width`. That's a power of two, which keeps them in order from left to right, so a tie goes to
// the table with the lower number.
internal type Alarms { width: Size, nodes: List<Alarm> }
  claim @width >= 1 and @nodes.size == 2 * @width
  claim is_power_of_two(@width)
  claim every node in @width..2 * @width {
    @nodes[node].at == unset or @nodes[node].table == node - @width
  }
  claim every node in 1..@width { holds_winner(@nodes, node) }

internal fn Alarms.new(table_count: Size) -> Alarms {
  claim result.capacity() >= table_count
  claim every table in 0..result.capacity() { result.time_of(table) == unset }

  var width: Size = 1
  while width < table_count { width *= 2 }
  Alarms { width, nodes: List.filled(2 * width, Alarm { at: unset, table: 0 }) }
}

internal fn Alarms.earliest(self) -> Alarm? {
  claim if result is some(alarm) {
    alarm.table < @capacity() and alarm.at == @time_of(alarm.table) and alarm.at != unset
  }

  claim every table in 0..@capacity() { @time_of(table) >= (result?.at else unset) }

  // A tie goes to the table with the lower number.
  claim if result is some(alarm) {
    every table in 0..alarm.table { @time_of(table) > alarm.at }
  }

  proof winner_is_a_leaf(self, 1)
  prove every table in 0..@width { rings_first(@nodes[1], @nodes[@width + table]) } by {
    root_is_earliest(self, @width, @width + table)
  }

  root = @nodes[1]
  if root.at == unset { none } else { root }
}

internal fn Alarms.clear(edit self, table: Size) {
  proved require table < @capacity()

  @set(table, unset)
}

// Replaces the table's alarm, if it had one.
internal fn Alarms.set(edit self, table: Size, at: Int) {
  proved require table < @capacity(), at >= 0

  claim @capacity() == (old self).capacity()
  claim every other in 0..@capacity() {
    @time_of(other) == if other == table { at } else { (old self).time_of(other) }
  }

  var node = @width + table, winner = Alarm { at, table }
  @nodes[node] = winner
  while node > 1 {
    invariant 1 <= node < 2 * @width and @nodes.size == 2 * @width and @nodes[node] == winner
    invariant every other in 1..@width { other == node / 2 or holds_winner(@nodes, other) }

    is_right = node % 2
    rival = @nodes[node + 1 - 2 * is_right]
    if rival.at - is_right < winner.at { winner = rival }
    node /= 2
    @nodes[node] = winner
  }
}

internal spec fn Alarms.capacity(self) -> Int { @width }

internal spec fn Alarms.time_of(self, table: Int) -> Int {
  @nodes.get(@width + table)?.at else unset
}

spec fn holds_winner(nodes: [Alarm], node: Int) -> Bool {
  0 <= node
    and 2 * node + 1 < nodes.size
    and nodes[node]
      == if nodes[2 * node + 1].at < nodes[2 * node].at {
        nodes[2 * node + 1]
      } else {
        nodes[2 * node]
      }
}

proof fn winner_is_a_leaf(alarms: Alarms, node: Int) {
  require 1 <= node < alarms.nodes.size
  decreases alarms.nodes.size - node

  spec winner = alarms.nodes[node]
  claim winner.at == unset
    or (winner.table < alarms.width and alarms.time_of(winner.table) == winner.at)

  if node < alarms.width {
    winner_is_a_leaf(alarms, 2 * node)
    winner_is_a_leaf(alarms, 2 * node + 1)
  }
}

spec fn is_power_of_two(n: Int) -> Bool {
  n == 1 or (n > 1 and n % 2 == 0 and is_power_of_two(n / 2))
}

// The nodes from `first` up to twice that are one whole level of the tree.
spec fn is_level(first: Int, width: Int) -> Bool {
  decreases width - first

  first >= 1 and (first == width or (first < width and is_level(2 * first, width)))
}

// `a` is `b`, or comes before it.
spec fn rings_first(a: Alarm, b: Alarm) -> Bool {
  b.at == unset or a.at < b.at or (a.at == b.at and a.table <= b.table)
}

// Along any level, the alarms that are set are in the order of their tables.
proof fn level_is_in_order(alarms: Alarms, first: Int, left: Int, right: Int) {
  require is_level(first, alarms.width), first <= left < right < 2 * first
  decreases alarms.width - first

  claim first <= alarms.width
  claim alarms.nodes[left].at == unset
    or alarms.nodes[right].at == unset
    or alarms.nodes[left].table < alarms.nodes[right].table

  if first < alarms.width {
    level_is_in_order(alarms, 2 * first, 2 * left, 2 * right)
    level_is_in_order(alarms, 2 * first, 2 * left, 2 * right + 1)
    level_is_in_order(alarms, 2 * first, 2 * left + 1, 2 * right)
    level_is_in_order(alarms, 2 * first, 2 * left + 1, 2 * right + 1)
  }
}

proof fn root_is_earliest(alarms: Alarms, first: Int, node: Int) {
  require is_power_of_two(first), is_level(first, alarms.width), first <= node < 2 * first

  claim rings_first(alarms.nodes[1], alarms.nodes[node])

  if first > 1 {
    root_is_earliest(alarms, first / 2, node / 2)
    level_is_in_order(alarms, first, node / 2 * 2, node / 2 * 2 + 1)
  }
}
