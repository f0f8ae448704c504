import showtime { Event, Kernel, Order, Point, Scene, Span, Table, Time }

pub const no_timeout = Int.max_value()

// A point whose one task has the same number as its offset.
pub fn point(offset: Span, max_shorten: Span = 0, max_stretch: Span = 0) -> Point {
  Point { offset, tasks: [offset], max_shorten, max_stretch }
}

// Its one table takes a step every 500 ticks, and is in step within 5.
pub fn marching(signal_timeout: Int, from: Time = 0) -> Kernel {
  march = Table.new(1000, [point(0, 20, 20), point(500, 20, 20)], tolerance: 5)
  var kernel = Kernel.new([march], signal_timeout)
  kernel.start(0, from)
  kernel
}

pub fn events_until(edit kernel: Kernel, now: Time) -> List<Event> {
  var events = List<Event>()
  while kernel.poll(now) is some(event) { events.push(event) }
  events
}

// The times of the points that are due by `now`.
pub fn point_times(edit kernel: Kernel, now: Time) -> List<Int> {
  events_until(edit kernel, now)
    .filter(event => event.kind is :point(_))
    .map(event => Int(event.at))
}

pub fn describe(event: Event) -> Text {
  "{event.at} {event.kind} {event.alignment} {event.correction}"
}

pub const last_time = 4_000_000_000_000_000_000

// These are the ids of `repertoire`'s tables.
pub const walk = 0
pub const dance = 1
pub const bow = 2
pub const wave = 3

pub fn repertoire() -> List<Table> {
  [
    Table.new(1000, [point(0, 20, 20), point(500, 20, 20)], tolerance: 5),
    Table.new(2400, [point(0, 20, 20), point(1200, 20, 20)], tolerance: 5),
    Table.new(700, [point(100, 20, 20)], tolerance: 5),
    Table.new(3000, [point(0, 20, 20)], tolerance: 5),
  ]
}

// Each scene is a table and its number of cycles.
pub fn order(begins: Time, scenes: [(Int, Int)]) -> Order {
  Order { begins, scenes: scenes.map(((id, cycles)) => Scene { table: id, cycles }) }
}
