# showtime
A Stet package that activates tasks from repeating schedule tables, and stretches or shortens the gaps between their points to follow an outside clock. It's for controllers, such as a puppet theater's, whose own clocks drift from the show's time signal.

The kernel reads no clock and sets no timer. You tell it the time, and it tells you what's due and when to wake next. Add it with `stet add PATH/TO/THIS/FOLDER theater/showtime`.

```stet
import theater/showtime { Kernel, Point, Table }

const walk = 0  // A table's id is its index in the kernel's list.
const left_foot = 1
const right_foot = 2

fn main() {
  // A point's limits are for the gap that follows it.
  walking = Table.new(1000, [
    Point { offset: 0, tasks: [left_foot], max_shorten: 20, max_stretch: 20 },
    Point { offset: 500, tasks: [right_foot], max_shorten: 20, max_stretch: 20 },
  ])

  var kernel = Kernel.new([walking], signal_timeout: 5000)
  kernel.start(walk, at: 0)
  kernel.sync(local: 0, show: 30)  // Call this for each reading of the signal.

  // A real controller would sleep until each alarm, and then read its clock.
  while kernel.next_alarm() is some(now) and now < 1500 {
    while kernel.poll(now) is some(event) {
      for task in kernel.tasks(event) {
        Console.print("{event.at}: task {task}, {event.alignment}, gap {event.correction}")
      }
    }
  }
}
```
```text
0: task 1, out_of_step(-30), gap -20
480: task 2, out_of_step(-10), gap -10
970: task 1, in_step(0), gap 0
1470: task 2, in_step(0), gap 0
```
demo/main.stet adds a drifting clock, a lost signal and a switch of tables. To run it, use `stet build demo/main.stet -o tmp/demo && tmp/demo`.

## Calls
| Call | What it does |
|-|-|
| `Table.new(cycle, points, tolerance, origin)` | Checks a table. It's aligned when its cycles begin a whole number of cycles from `origin` in show time, and in step within `tolerance` of that. Both are 0 if left out. |
| `Kernel.new(tables, signal_timeout)` | Makes a kernel with every table stopped. A reading is used until it's older than the timeout. |
| `start(id, at)`, `stop(id)` | Begins a stopped table's first cycle at a local time, or stops a table at once. |
| `aligned_start(id, now)` | The next time at which a table could start already in step, or none without a signal. |
| `queue(next, after)` | Has `next` take over when the current cycle of `after` ends. |
| `sync(local, show)`, `drop_signal()` | Records a reading of the show's clock, or forgets it. |
| `alarm(id)`, `next_alarm()` | A table's one pending alarm, or the earliest of them all. Ask again after `poll`, `start` or `stop`. |
| `poll(now)` | The next event that's due: a `point`, a `cycle_end` or a `switch`. It has the table's `alignment`, and the `correction` to the wait that follows. You may make any other call between polls. |
| `tasks(event)` | The tasks that an event activates. |
| `status(id, now)`, `is_in_step(id, now)` | Whether a table is stopped, queued or running, and how its pending alarm compares with show time. |

An error is positive when the table is early. Both clocks count the same ticks, of a length that you choose, from 0 to 4 × 10^18, so widen a hardware counter that wraps. A cycle can be up to 10^17 ticks. A time outside its range, or an id that the kernel doesn't have, is the caller's bug and panics. NOTES.md has the finer rules.

## What's proved
- Whatever calls come in between, short of stopping the table, each point is followed by the next one in its table, or after the last by the first of the next cycle. The gap between them is within its limits and at least a tick long. That includes the gap across a switch.
- A correction goes toward the nearer alignment, as the latest reading shows it, and never past it. The error then shrinks by just the amount that was reported.
- A queued table's cycle begins at the very time that the current one ends, unless it's replaced or one of the two is stopped.
- Without a fresh reading, tables run on with no corrections, and none is reported in step. With one, an event or a status says `in_step` exactly when its error is within the tolerance.
- A running table has one alarm. `poll` reports the earliest exactly when it's due, and never panics.
- A table is refused exactly when it has no points, they're out of order or outside its cycle, or a gap could be shortened to nothing.
- Polls and commands don't use the heap, and no sum overflows.

These are about the times that events are due. How promptly they're polled is up to the controller.

## What's only tested
- The order of events that are due together, the tasks that an event lists, and which reason a refusal gives.
- That a table with a drifting clock locks on and stays in step, which needs limits and a tolerance that cover the drift over a gap.
- The whole kernel is also compared with a tick-by-tick model, over random tables and commands.

## Speed
`poll` takes time in proportion to the logarithm of the number of tables, and `sync` takes constant time. On one core of a Xeon server, bench/main.stet measures about 20 ns an event for one table, 30 to 50 ns for 64 tables or for a million points, and 200 to 300 ns for 10,000 tables.
