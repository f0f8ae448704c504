import showtime { Event, Kernel, Point, Span, Table, Time }

pub const no_timeout = Int.max_value()

// A point whose one task has the same number as its offset.
pub fn point(offset: Span, max_shorten: Span = 0, max_stretch: Span = 0) -> Point {
  Point { offset, tasks: [offset], max_shorten, max_stretch }
}

// Its one table takes a step every 500 ticks, and is in step within 5.
pub fn marching(signal_timeout: Int, from: Time = 0) -> Kernel {
  march = Table.new(1000, [point(0, 20, 20), point(500, 20, 20)], tolerance: 5)
  var kernel = Kernel.new([march], signal_timeout)
  kernel.start(0, from)
  kernel
}

pub fn events_until(edit kernel: Kernel, now: Time) -> List<Event> {
  var events = List<Event>()
  while kernel.poll(now) is some(event) { events.push(event) }
  events
}

// The times of the points that are due by `now`.
pub fn point_times(edit kernel: Kernel, now: Time) -> List<Int> {
  events_until(edit kernel, now)
    .filter(event => event.kind is :point(_))
    .map(event => Int(event.at))
}

pub fn describe(event: Event) -> Text {
  "{event.at} {event.kind} {event.alignment} {event.correction}"
}
