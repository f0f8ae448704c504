// Times `poll` on kernels of several sizes, with a drifting clock and a reading every 25,000 ticks.

import random
import showtime { Kernel, Point, Table }

const event_count = 20_000_000
const reading_interval = 25_000

fn busy_kernel(table_count: Size, point_count: Size) -> Kernel {
  var rng = random.new(1), tables = List<Table>()
  for _ in 0..table_count {
    gap = 5000 + rng.below(10_000)
    points = List.filled_by(point_count, index => Point {
      offset: index * gap,
      tasks: [index],
      max_shorten: 50,
      max_stretch: 50,
    })

    tables.push(Table.new(point_count * gap, points, tolerance: 20))
  }

  var kernel = Kernel.new(tables, signal_timeout: 4 * reading_interval)
  for id in 0..table_count { kernel.start(id, rng.below(10_000)) }
  kernel
}

// Returns the sum of the corrections.
fn play(edit kernel: Kernel) -> Int {
  var total = 0, next_reading = 0
  for _ in 0..event_count {
    now = kernel.next_alarm() else panic("the tables never stop")
    if now >= next_reading {
      kernel.sync(now, now - now / 5000)
      next_reading += reading_interval
    }

    event = kernel.poll(now) else panic("an alarm is due")
    total += event.correction
  }

  total
}

fn main() {
  for (table_count, point_count) in [(1, 16), (8, 16), (64, 16), (10_000, 16), (4, 250_000)] {
    var kernel = busy_kernel(table_count, point_count)
    start = Clock.monotonic()
    total = play(edit kernel)
    nanoseconds = (Clock.monotonic() - start).float_seconds() * 1e9 / F64(event_count)
    size = "{table_count} x {point_count} points"
    Console.print(
      "{size.pad_end(18)} {nanoseconds.to_fixed(1)} ns an event, {total} ticks corrected"
    )
  }
}
