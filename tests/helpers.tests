// The tables, kernels and ways of reading events that the tests share.

import showtime { Event, Kernel, Order, Point, Scene, Span, Table, Time }

pub const last_time = 4_000_000_000_000_000_000
pub const no_timeout = Int.max_value()

// A point whose one task has the same number as its offset.
pub fn point(offset: Span, max_shorten: Span = 0, max_stretch: Span = 0) -> Point {
  Point { offset, tasks: [offset], max_shorten, max_stretch }
}

// These are the ids of `repertoire`'s tables.
pub const walk = 0
pub const dance = 1
pub const bow = 2
pub const wave = 3
pub const gong = 4

pub fn repertoire() -> List<Table> {
  [
    Table.new(1000, [point(0, 20, 20), point(500, 20, 20)], tolerance: 5),
    Table.new(2400, [point(0, 20, 20), point(1200, 20, 20)], tolerance: 5),
    Table.new(700, [point(100, 20, 20)], tolerance: 5),
    Table.new(3000, [point(0, 20, 20)], tolerance: 5),
    Table.new(600_000, [point(0, 1000, 1000)], tolerance: 5),
  ]
}

// Each scene is a table and its number of cycles.
pub fn order(begins: Time, scenes: [(Int, Int)]) -> Order {
  Order { begins, scenes: scenes.map(((id, cycles)) => Scene { table: id, cycles }) }
}

// Its one table has been started, and there's no reading yet.
pub fn started(table: Table, signal_timeout: Int = no_timeout, at: Time = 0) -> Kernel {
  var kernel = Kernel.new([table], signal_timeout)
  kernel.start(0, at)
  kernel
}

pub fn walking(signal_timeout: Int, at: Time = 0) -> Kernel {
  started(repertoire()[walk], signal_timeout, at)
}

// Nothing is running, and the two clocks agree.
pub fn stage(orders: [Order] = [], tables: [Table] = repertoire()) -> Kernel {
  var kernel = Kernel.with_orders(tables, orders, 1_000_000)
  kernel.sync(0, 0)
  kernel
}

// An order of walks has just been joined, an hour before it begins.
pub fn joined(walks: Int = 2) -> Kernel {
  var kernel = stage([order(3_600_000, [(walk, walks)])])
  kernel.join(0, 0)
  kernel
}

// These are the ids of `theater`'s orders.
pub const short_show = 0
pub const long_show = 1

// Nothing is playing yet, and show time is 10,000 ahead of the controller's.
pub fn theater() -> Kernel {
  var kernel = stage([
    order(10_300, [(walk, 2), (dance, 1), (bow, 1)]),
    order(10_300, [(walk, 1_000_000_000_000_000), (dance, 1), (walk, 1), (walk, 1)]),
  ])

  kernel.sync(0, 10_000)
  kernel
}

// The outline of the short show, if it begins at 300 and needs no correction.
pub const short_show_outline: List<Text> = [
  "300 0 point(0)",
  "800 0 point(1)",
  "1300 0 cycle_end",
  "1300 0 point(0)",
  "1800 0 point(1)",
  "2300 0 switch(1)",
  "2300 1 point(0)",
  "3500 1 point(1)",
  "4700 1 switch(2)",
  "4800 2 point(0)",
  "5400 2 finish",
]

pub fn events_until(edit kernel: Kernel, now: Time) -> List<Event> {
  var events = List<Event>()
  while kernel.poll(now) is some(event) { events.push(event) }
  events
}

// The times of the points that are due by `now`.
pub fn point_times(edit kernel: Kernel, now: Time) -> List<Int> {
  events_until(edit kernel, now)
    .filter(event => event.kind is :point(_))
    .map(event => Int(event.at))
}

pub fn describe(event: Event) -> Text {
  "{event.at} {event.kind} {event.alignment} {event.correction}"
}

// When each event was due, its table and its kind.
pub fn outline(events: [Event]) -> List<Text> {
  events.map(event => "{event.at} {event.table} {event.kind}")
}
