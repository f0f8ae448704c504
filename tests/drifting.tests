// Whole shows on a drifting clock, judged by the true show time and not by the kernel's estimate.

import random
import showtime { Kernel, Point, Table }
import ./helpers { events_until, no_timeout, order, point, repertoire, walk }

const cycle = 10_000
const tolerance = 25

// Parts per million that the show's clock gains on the controller's.
type Drift = Int where -3000 <= it <= 3000

fn uneven_points() -> List<Point> {
  [point(700, 40, 30), point(3000, 60, 50), point(9990, 30, 40)]
}

fn show_at(local: Int, head_start: Int, drift: Drift) -> Int {
  head_start + local + local * drift / 1_000_000
}

// How far a point was from its place in the show, in either direction.
fn true_error(index: Size, show_time: Int) -> Int {
  late = (show_time - uneven_points()[index].offset).floor_mod(cycle)
  min(late, cycle - late)
}

test "a drifting controller locks on, rides out an outage and locks on again" (
  drift: Drift,
  head_start: u16,
  seed: Int,
) {
  var rng = random.new(seed)
  var kernel = Kernel.new([Table.new(cycle, uneven_points(), tolerance)], 2000)
  kernel.start(0, 0)
  var now = 0, played = 0
  while now < 160 * cycle {
    // The controller wakes at uneven times, and so is often late.
    now += 1 + rng.below(1000)
    if not 70 * cycle <= now < 100 * cycle { kernel.sync(now, show_at(now, head_start, drift)) }
    for event in events_until(edit kernel, now) {
      :point(index) = event.kind else continue
      expect index == played % 3
      played += 1
      if 60 * cycle <= event.at < 69 * cycle or event.at >= 115 * cycle {
        expect event.alignment is :in_step(_)
        expect true_error(index, show_at(event.at, head_start, drift)) <= tolerance
      } else if 71 * cycle <= event.at < 99 * cycle {
        expect event.alignment is :no_signal and event.correction == 0
      }
    }
  }

  expect played >= 3 * 158
}

test "every error is gone after the fewest whole cycles that the limits allow" {
  error = each(-4999, -1301, -1300, -130, -1, 1, 120, 1200, 1201, 5000)
  var kernel = Kernel.new([Table.new(cycle, uneven_points())], no_timeout)
  kernel.start(0, 0)
  kernel.sync(0, cycle - error)
  cycles = if error > 0 { error.ceil_div(30 + 50 + 40) } else { (-error).ceil_div(40 + 60 + 30) }
  firsts = events_until(edit kernel, 50 * cycle).filter(event => event.kind == :point(0))
  expect firsts.find_where(event => event.alignment == :in_step(0)) == cycles
}

// Without retiming, each stroke would be up to 1800 ticks off.
test "a gong that's retimed after each reading is only off by the drift since the last" (
  drift: Drift,
) {
  var kernel = Kernel.new([Table.new(600_000, [point(0, 2000, 2000)], tolerance: 5)], 2000)
  kernel.start(0, 0)
  var strokes = 0
  for now in 0..3_300_000 by 1000 {
    kernel.sync(now, show_at(now, 0, drift))
    _ = kernel.retime(0, now)
    for event in events_until(edit kernel, now + 999) {
      if event.kind is not :point(_) { continue }
      expect event.alignment is :in_step(_)
      expect (show_at(event.at, 0, drift) - strokes * 600_000).abs() <= 4
      strokes += 1
    }
  }

  expect strokes == 6
}

// The clock drifts by up to ten cycles while the order waits, and one reading in fifty is wild. The
// last hundred readings have no outage, and the last ten are good.
test "an order that's joined an hour early plays on its plan, after an outage and wild readings" (
  drift: Drift,
  seed: Int,
) {
  begins = 3_600_000
  var rng = random.new(seed)
  var kernel = Kernel.with_orders(repertoire(), [order(begins, [(walk, 2)])], 2000)
  kernel.sync(0, 0)
  kernel.join(0, 0)
  lost = rng.below(1_000_000)
  found = lost + rng.below(2_400_000)
  var played = 0
  for now in 0..begins + 20_000 by 1000 {
    show = show_at(now, 0, drift)
    if not lost <= now < found {
      is_wild = show < begins - 10_000 and rng.below(50) == 0
      kernel.sync(now, if is_wild { rng.below(2 * begins) } else { show })
      _ = kernel.retime(walk, now)
    }

    for event in events_until(edit kernel, now + 999) {
      if event.kind is not :point(_) { continue }
      expect (show_at(event.at, 0, drift) - (begins + played * 500)).abs() <= 4
      played += 1
    }
  }

  expect played == 4
}
