import showtime { Event, Kernel, Point, Span, Time }

pub const no_timeout = Int.max_value()

// A point whose one task has the same number as its offset.
pub fn point(offset: Span, max_shorten: Span = 0, max_stretch: Span = 0) -> Point {
  Point { offset, tasks: [offset], max_shorten, max_stretch }
}

pub fn events_until(edit kernel: Kernel, now: Time) -> List<Event> {
  var events = List<Event>()
  while kernel.poll(now) is some(event) { events.push(event) }
  events
}

// The times of the points that are due by `now`.
pub fn point_times(edit kernel: Kernel, now: Time) -> List<Int> {
  events_until(edit kernel, now)
    .filter(event => event.kind is :point(_))
    .map(event => Int(event.at))
}
