// A schedule table, checked once and then laid out as the legs that the kernel walks through.
//
// A table with n points has n + 1 marks: its points, and then the end of its cycle. A leg leads
// from one mark to the next, so the gap after the last point is made of two legs.

import ./ticks { Estimate, Span, Time }

// A table's index in the list that its kernel was made from.
pub type TableId = Size

// The user's number for a task.
pub type Task = Int

// Activates tasks at an offset from the start of each cycle. The limits are for the gap that
// follows this point. After the last point, that gap runs to the first point of the next cycle.
pub data Point { offset: Span, tasks: List<Task>, max_shorten: Span = 0, max_stretch: Span = 0 }

// Why a table was refused. The number is the index of the point that's at fault.
pub type InvalidTable =
  | no_points
  | outside_cycle(Size)
  | out_of_order(Size)
  | gap_could_vanish(Size)

InvalidTable is Shown {
  fn text(self) -> Text {
    match self {
      :no_points => "a table needs at least one point"
      :outside_cycle(point) => "point {point} isn't before the end of the cycle"
      :out_of_order(point) => "point {point} isn't later than the point before it"
      :gap_could_vanish(point) => "point {point}'s max_shorten isn't less than the gap after it"
    }
  }
}

internal data Leg { length: Span, max_shorten: Span, max_stretch: Span }

pub type Table {
  pub readonly cycle: Span,
  pub readonly points: List<Point>,
  pub readonly tolerance: Span,
  pub readonly origin: Time,
  legs: List<Leg>,
}
  claim is_playable(@cycle, @points)
  claim @legs.size == @points.size + 1
  claim every mark, leg in @legs { leg == leg_after(@cycle, @points, mark) }

// Makes a table that repeats every `cycle` ticks. Its points have to be in order of their offsets.
// It's aligned when its cycles begin a whole number of cycles from `origin`, in show time, and in
// step when it's no more than `tolerance` from that.
pub fn Table.new(
  cycle: Span,
  take points: List<Point>,
  tolerance: Span = 0,
  origin: Time = 0,
) -> Table fails InvalidTable {
  claim succeeds == is_playable(cycle, old points)
  claim if succeeds { result.cycle == cycle and result.points == old points }
  claim if succeeds { result.tolerance == tolerance and result.origin == origin }

  // A refusal is true of the point that it names.
  claim if fails InvalidTable(reason) { is_at_fault(cycle, old points, reason) }

  if points.is_empty() { fail :no_points }
  for index, point in points {
    if point.offset >= cycle { fail :outside_cycle(index) }
    if index > 0 and point.offset <= points[index - 1].offset { fail :out_of_order(index) }
  }

  for index, point in points {
    if point.max_shorten >= gap_after(cycle, points, index) { fail :gap_could_vanish(index) }
  }

  legs = List.filled_by(points.size + 1, mark => leg_after(cycle, points, mark))
  Table { cycle, points, tolerance, origin, legs }
}

// The mark that stands for the end of the cycle.
internal fn Table.end_mark(self) -> Size { @points.size }

internal fn Table.mark_after(self, mark: Size) -> Size {
  proved require mark <= @end_mark()

  if mark == @end_mark() { 0 } else { mark + 1 }
}

// The leg that begins at a mark.
internal fn Table.leg(self, mark: Size) -> Leg {
  proved require mark <= @end_mark()

  @legs[mark]
}

// How far a mark is from the start of its cycle.
internal fn Table.position(self, mark: Size) -> Span {
  proved require mark <= @end_mark()

  if mark == @end_mark() { @cycle } else { @points[mark].offset }
}

// How early it is to reach a mark at this show time, or a negative number if it's late. The answer
// is for the nearer alignment with `origin`, and at exactly half a cycle the table counts as early.
internal fn Table.error_at(self, origin: Time, mark: Size, show_time: Estimate) -> Int {
  proved require mark <= @end_mark()

  claim @is_nearest_error(origin, mark, show_time, result)

  early = (origin + @position(mark) - show_time).floor_mod(@cycle)
  if 2 * early > @cycle { early - @cycle } else { early }
}

// The part of an error that this leg can take up.
internal fn Leg.correction(self, error: Int) -> Int { error.clamp(-@max_shorten, @max_stretch) }

// The written distance from a point to the next one, which may be in the next cycle.
fn gap_after(cycle: Span, points: [Point], index: Size) -> Int {
  proved require index < points.size

  next = if index + 1 < points.size { points[index + 1].offset } else { cycle + points[0].offset }
  next - points[index].offset
}

// The two legs of the last gap share its limits. The one before the end of the cycle takes all that
// it can while staying a tick long, so a queued table never starts on top of the last point.
fn leg_after(cycle: Span, points: [Point], mark: Size) -> Leg {
  proved require is_playable(cycle, points), mark <= points.size

  if mark + 1 < points.size {
    point = points[mark]
    length = gap_after(cycle, points, mark)
    return Leg { length, max_shorten: point.max_shorten, max_stretch: point.max_stretch }
  }

  last = points[points.size - 1]
  tail = cycle - last.offset
  tail_shorten = min(last.max_shorten, tail - 1)
  if mark < points.size {
    Leg { length: tail, max_shorten: tail_shorten, max_stretch: last.max_stretch }
  } else {
    Leg { length: points[0].offset, max_shorten: last.max_shorten - tail_shorten, max_stretch: 0 }
  }
}

// The claims go by these four, which read the written points and never the legs.

// The written offset of a mark.
internal spec fn Table.offset_of(self, mark: Int) -> Int { @points.get(mark)?.offset else @cycle }

// The written distance from a point to the next mark.
internal spec fn Table.distance_after(self, point: Int) -> Int {
  @offset_of(point + 1) - @offset_of(point)
}

internal spec fn Table.last_point(self) -> Point { @points[@points.size - 1] }

// How much of the last point's `max_shorten` doesn't fit before the cycle's end, which has to stay
// a tick after that point.
internal spec fn Table.spare_shortening(self) -> Int {
  max(0, @last_point().max_shorten - (@distance_after(@points.size - 1) - 1))
}

// Reaching the mark `error` ticks later would align the table, and no smaller change would.
internal spec fn Table.is_nearest_error(
  self,
  origin: Int,
  mark: Int,
  show_time: Int,
  error: Int,
) -> Bool {
  opaque

  position = @offset_of(mark)
  -@cycle < 2 * error <= @cycle and (origin + position - show_time - error).floor_mod(@cycle) == 0
}

// Every point is inside the cycle, and comes before the next even if its gap is fully shortened.
spec fn is_playable(cycle: Int, points: [Point]) -> Bool {
  points.size > 0 and every index, point in points {
    next = if index + 1 < points.size { points[index + 1].offset } else { cycle + points[0].offset }
    point.offset < cycle and point.offset < next - point.max_shorten
  }
}

spec fn is_at_fault(cycle: Int, points: [Point], reason: InvalidTable) -> Bool {
  match reason {
    :no_points => points.size == 0
    :outside_cycle(index) => index < points.size and points[index].offset >= cycle
    :out_of_order(index) =>
      0 < index < points.size and points[index].offset <= points[index - 1].offset
    :gap_could_vanish(index) => index < points.size
      and points[index].offset + points[index].max_shorten
        >= (points.get(index + 1)?.offset else (cycle + points[0].offset))
  }
}

proof fn nearest_error_is_unique(
  table: Table,
  origin: Int,
  mark: Int,
  show_time: Int,
  a: Int,
  b: Int,
) {
  about table.is_nearest_error(origin, mark, show_time, a),
    table.is_nearest_error(origin, mark, show_time, b)

  claim if table.is_nearest_error(origin, mark, show_time, a)
      and table.is_nearest_error(origin, mark, show_time, b) {
    a == b
  }
}

// What a leg doesn't correct is the error at the next mark, so the direction never flips midway.
internal proof fn error_shrinks(
  table: Table,
  origin: Time,
  mark: Size,
  show_time: Estimate,
  correction: Int,
) {
  require mark <= table.end_mark()

  spec error = table.error_at(origin, mark, show_time)
  spec arrival = show_time + table.leg(mark).length + correction

  require min(0, error) <= correction <= max(0, error)

  claim every remaining: Int {
    if table.is_nearest_error(origin, table.mark_after(mark), arrival, remaining) {
      remaining == error - correction
    }
  }
}
