test "alarms that tie ring in the order of their tables" {
  var alarms = Alarms.new(5)
  for table in [3, 0, 4, 1, 2] { alarms.set(table, 70) }
  for table in 0..5 {
    expect alarms.earliest() == Alarm { at: 70, table }
    alarms.clear(table)
  }

  expect alarms.earliest() is none
}

expect Alarms.new(0).earliest() is none

// There are few times, so that many alarms tie.
type Soon = Int where 0 <= it <= 5
type TableCount = Int where 1 <= it <= 20

test "the earliest alarm is the one that a search finds" (
  count: TableCount,
  changes: List<(u8, Soon?)>,
) {
  var alarms = Alarms.new(count), model = List<Alarm>()
  for (pick, time) in changes {
    table = Int(pick) % count
    model.retain(alarm => alarm.table != table)
    if time is some(at) {
      alarms.set(table, at)
      model.push(Alarm { at, table })
    } else {
      alarms.clear(table)
    }

    expect alarms.earliest() == model.min_by(alarm => (alarm.at, alarm.table))
  }
}
