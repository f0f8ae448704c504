// Times `poll` on kernels of several sizes, with a drifting clock and a reading every 25,000 ticks.
// It then times `retime` on the same kernels.

import random
import showtime { Kernel, Point, Table }

const event_count = 20_000_000
const reading_interval = 25_000

fn busy_kernel(table_count: Size, point_count: Size) -> Kernel {
  var rng = random.new(1), tables = List<Table>()
  for _ in 0..table_count {
    gap = 5000 + rng.below(10_000)
    points = List.filled_by(point_count, index => Point {
      offset: index * gap,
      tasks: [index],
      max_shorten: 50,
      max_stretch: 50,
    })

    tables.push(Table.new(point_count * gap, points, tolerance: 20))
  }

  var kernel = Kernel.new(tables, signal_timeout: 4 * reading_interval)
  for id in 0..table_count { kernel.start(id, rng.below(10_000)) }
  kernel
}

// Returns the sum of the corrections.
fn play(edit kernel: Kernel) -> Int {
  var total = 0, next_reading = 0
  for _ in 0..event_count {
    now = kernel.next_alarm() else panic("the tables never stop")
    if now >= next_reading {
      kernel.sync(now, now - now / 5000)
      next_reading += reading_interval
    }

    event = kernel.poll(now) else panic("an alarm is due")
    total += event.correction
  }

  total
}

// Retimes each table in turn, by readings that jitter. Returns how far the alarms moved in all.
fn retime_all(edit kernel: Kernel) -> Int {
  now = kernel.next_alarm() else panic("the tables never stop")
  var total = 0
  for round in 0..event_count / kernel.tables.size {
    kernel.sync(now - 100, now - 100 - now / 5000 + round % 7)
    for id in 0..kernel.tables.size { total += kernel.retime(id, now - 100).abs() }
  }

  total
}

fn nanoseconds_each(elapsed: Duration) -> Text {
  (elapsed.float_seconds() * 1e9 / F64(event_count)).to_fixed(1)
}

fn main() {
  for (table_count, point_count) in [(1, 16), (8, 16), (64, 16), (10_000, 16), (4, 250_000)] {
    var kernel = busy_kernel(table_count, point_count)
    start = Clock.monotonic()
    corrected = play(edit kernel)
    middle = Clock.monotonic()
    moved = retime_all(edit kernel)
    polling = nanoseconds_each(middle - start)
    retiming = nanoseconds_each(Clock.monotonic() - middle)
    size = "{table_count} x {point_count} points"
    Console.print("{size.pad_end(18)} {polling} ns an event, {corrected} ticks corrected")
    Console.print("{"".pad_end(18)} {retiming} ns a retiming, {moved} ticks moved")
  }
}
