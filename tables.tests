fn point(offset: Span, max_shorten: Span = 0, max_stretch: Span = 0) -> Point {
  Point { offset, tasks: [], max_shorten, max_stretch }
}

test "a table needs points that are in order and inside its cycle" {
  expect Table.new(100, []) fails :no_points
  expect Table.new(0, [point(0)]) fails :outside_cycle(0)
  expect Table.new(100, [point(0), point(100)]) fails :outside_cycle(1)
  expect Table.new(100, [point(10), point(10)]) fails :out_of_order(1)
  expect Table.new(100, [point(0), point(50), point(20)]) fails :out_of_order(2)
  expect Table.new(1, [point(0)]) succeeds
}

test "a gap can be shortened to one tick, but not to nothing" {
  expect Table.new(100, [point(10, 29), point(40, 69)]) succeeds
  expect Table.new(100, [point(10, 30), point(40, 69)]) fails :gap_could_vanish(0)
  expect Table.new(100, [point(10, 29), point(40, 70)]) fails :gap_could_vanish(1)
}

test "the legs on either side of the cycle's end share the last gap's limits" {
  expect Table.new(100, [point(40, 1, 2), point(95, 10, 7)]).legs == [
    Leg { length: 55, max_shorten: 1, max_stretch: 2 },
    Leg { length: 5, max_shorten: 4, max_stretch: 7 },
    Leg { length: 40, max_shorten: 6, max_stretch: 0 },
  ]
}

test "a refusal names the point that's at fault" {
  expect "{InvalidTable.no_points}" == "a table needs at least one point"
  expect "{InvalidTable.outside_cycle(1)}" == "point 1 isn't before the end of the cycle"
  expect "{InvalidTable.out_of_order(2)}" == "point 2 isn't later than the point before it"
  expect "{InvalidTable.gap_could_vanish(3)}"
    == "point 3's max_shorten isn't less than the gap after it"
}
