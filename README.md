# showtime
This Stet package activates tasks from repeating schedule tables, and stretches or shortens the gaps between their points to follow an outside clock. It's for controllers, such as a puppet theater's, whose own clocks drift from the show's time signal. If the signal disappears, the tables keep running.

The kernel reads no clock and sets no timer. You tell it the time, and it tells you what's due and when to wake next.

## Playing a table
A *table* repeats a *cycle* of *points*, each of which activates tasks. A point's *limits* say how far the *gap* after it may be shortened or stretched. A table is *aligned* when its cycles begin a whole number of cycles from its origin in show time. Its *error* is how early it is for the nearer alignment, which is negative if it's late.

In your own project, run `stet add PATH/TO/THIS/FOLDER theater/showtime`, save this as example.stet, and run `stet run example.stet`. The table starts 30 ticks late, and catches up in two gaps.

```stet
import theater/showtime { Kernel, Point, Table }

const walk = 0  // A table's id is its index in the kernel's list.
const left_foot = 1
const right_foot = 2

fn main() {
  // A point's limits are for the gap that follows it.
  walking = Table.new(1000, [
    Point { offset: 0, tasks: [left_foot], max_shorten: 20, max_stretch: 20 },
    Point { offset: 500, tasks: [right_foot], max_shorten: 20, max_stretch: 20 },
  ])

  var kernel = Kernel.new([walking], signal_timeout: 5000)
  kernel.start(walk, at: 0)
  kernel.sync(local: 0, show: 30)  // Call this for each reading of the signal.

  // A real controller would sleep until each alarm, and then read its clock.
  while kernel.next_alarm() is some(now) and now < 1500 {
    while kernel.poll(now) is some(event) {
      for task in kernel.tasks(event) {
        Console.print("{event.at}: task {task}, {event.alignment}, gap {event.correction}")
      }
    }
  }
}
```
```text
0: task 1, out_of_step(-30), gap -20
480: task 2, out_of_step(-10), gap -10
970: task 1, in_step(0), gap 0
1470: task 2, in_step(0), gap 0
```
demo/main.stet adds a drifting clock, a lost signal and a switch of tables. Run it from this folder with `stet run demo/main.stet`.

## Retiming
A wait is corrected as it begins, so a long one takes on all of the clock's drift. To take that up too, call `retime` once for each table after each reading. Do that before you poll and ask for the next alarm, since it can bring an alarm forward to now.

```stet
import theater/showtime { Kernel, Point, Table }

const gong = 0

fn main() {
  stroke = Point { offset: 0, tasks: [1], max_shorten: 1000, max_stretch: 1000 }
  var kernel = Kernel.new([Table.new(600_000, [stroke], tolerance: 5)], signal_timeout: 500_000)
  kernel.start(gong, at: 0)

  // A real controller would sleep until its next alarm or its next reading, whichever comes first.
  var now = 0, next_reading = 0
  while now < 600_000 {
    if now == next_reading {
      kernel.sync(local: now, show: now + now / 2000)  // This clock loses 500 parts in a million.
      for id in 0..kernel.tables.size { Console.print("{now}: moved {kernel.retime(id, now)}") }
      next_reading += 299_000
    }

    while kernel.poll(now) is some(event) {
      for task in kernel.tasks(event) {
        Console.print("{event.at}: task {task}, {event.alignment}")
      }
    }

    now = min(kernel.next_alarm() else next_reading, next_reading)
  }
}
```
```text
0: moved 0
0: task 1, in_step(0)
299000: moved -149
598000: moved -150
599701: task 1, in_step(0)
```
Retiming takes up the error that `status` gives, but never moves an alarm to before `now`. How far it can go depends on the wait:
- **In a gap,** the limits cover its correction and all of its retimings together, even across a cycle's end or a switch. Later gaps take whatever is left.
- **After a start,** the wait has the limits of the starting table's last point, counted from where the start put the alarm.
- **In a join's wait,** which lasts until the first point after the join is polled, no limits apply. Each call moves the alarm toward the order's plan by its slip, or by half the table's cycle if that's less.

## Playing an order
An *order* plays a list of *scenes*, each of which is a table and a number of cycles, and then finishes. Its *plan* has each cycle begin at the order's beginning in show time, plus the written lengths of all the cycles before it. A scene aligns with its planned beginning in place of its table's origin. The order's *slip* is how early its pending alarm is against the plan, and isn't taken around the cycle.

```stet
import theater/showtime { Kernel, Order, Point, Scene, Table }

const walk = 0
const bow = 1
const finale = 0  // An order's id is its index in the kernel's list.

fn main() {
  walking = Table.new(1000, [Point { offset: 0, tasks: [1], max_shorten: 20, max_stretch: 20 }])
  bowing = Table.new(700, [Point { offset: 100, tasks: [2], max_shorten: 20, max_stretch: 20 }])
  order = Order {
    begins: 10_300,
    scenes: [Scene { table: walk, cycles: 8 }, Scene { table: bow, cycles: 1 }],
  }

  var kernel = Kernel.with_orders([walking, bowing], [order], signal_timeout: 60_000)
  kernel.sync(local: 0, show: 16_000)  // The controller was switched on in mid-show.
  kernel.join(finale, now: 0)

  while kernel.next_alarm() is some(now) {
    while kernel.poll(now) is some(event) {
      Console.print("{event.at}: table {event.table}, {event.kind}, {event.alignment}")
    }
  }
}
```
```text
300: table 0, point(0), in_step(0)
1300: table 0, cycle_end, in_step(0)
1300: table 0, point(0), in_step(0)
2300: table 0, switch(1), in_step(0)
2400: table 1, point(0), in_step(0)
3000: table 1, finish, in_step(0)
```
While an order plays, one of its tables is running and the others are queued, even those whose scenes are over. Nothing can be queued after any of them, and stopping any of them stops the whole order, with no event. Other tables and orders can run beside it.

## Calls
| Call | What it does |
|-|-|
| `Table.new(cycle, points, tolerance, origin)` | Makes a table, which is *in step* when its error is within `tolerance`. The tolerance, the origin and a point's limits are 0 if left out. It's refused if it has no points, they're out of order or outside the cycle, or a gap could be shortened to nothing. |
| `Kernel.new(tables, signal_timeout)` | Makes a kernel with every table stopped. |
| `Kernel.with_orders(tables, orders, signal_timeout)` | Makes one that has orders too. It's refused if an order has no scenes, names a missing table, has a count below 1, or would end after 4 × 10^18. |
| `sync(local, show)`, `drop_signal()` | Records a reading of the show's clock, or forgets it. A reading is *usable* unless it's older than the timeout, or dated more than the timeout after a call's `now`. |
| `start(id, at)`, `stop(id)` | Begins a stopped table's first cycle at a local time, or stops a table at once. |
| `aligned_start(id, now)` | Gives the next time at which a table could start by itself with no error, or none without a usable reading. |
| `queue(next, after)` | Has `next` take over when the current cycle of `after` ends. That's a *switch*, as a change of scene is. |
| `start_order(order, at)` | Begins an order's first scene at a local time, with or without a signal. |
| `join(order, now)` | Starts an order on its plan, at the first cycle whose planned beginning isn't before show time now. It needs a usable reading. |
| `cue(order)` | Makes the current cycle the last of its scene. Later scenes move up in the plan, until the order finishes or is stopped. |
| `place(order, now)` | Gives a playing order's `scene` and `cycle`, counted from 0, and its `slip` if there's a usable reading. |
| `retime(id, now)` | Moves a table's pending alarm, and answers with how much later that made it. |
| `alarm(id)`, `next_alarm()` | Gives a table's one pending alarm, or the earliest of them all. Ask again after `poll`, `retime`, `start`, `start_order`, `join` or `stop`. |
| `poll(now)` | Gives the next event that's due: a `point`, a `cycle_end`, a `switch` or an order's `finish`. It has the time `at` which it was due, the table's `alignment`, and the `correction` to the wait that follows. You may make any other call between polls. |
| `tasks(event)` | Gives the tasks that an event activates. Only a point has any. |
| `status(id, now)`, `is_in_step(id, now)` | Says whether a table is stopped, queued or running, and how it compares with show time, going by its pending alarm and how overdue that is. |

NOTES.md has the finer rules, such as when each command is refused.

## Limits that can spoil a show
**Long waits**
- **A gap can't take up more drift than its limits allow,** however often it's retimed. Give a long gap limits that cover its drift.
- **Retiming can play a table before the time that it was started for,** by as much as its last point's `max_shorten`. If that mustn't happen, don't retime it until its first point.
- **The wait after a switch has the limits of the old table's last point,** which may not cover a long wait's drift. To give it limits of its own, put a point with no tasks at the new table's offset 0.
- **Polling doesn't shorten the wait after a switch.** So a late run of one-cycle scenes, whose only point is on the cycle's last tick, catches up only by retiming. Retime after each reading, or retime the new table as you poll each `switch`.

**Orders that leave their plan**
- **A scene that's out by whole cycles counts as in step.** A bad reading or an outage can leave it so, since it corrects toward the nearer alignment even when that's away from the plan. Only its slip shows that, so ask `place`. Stopping the order and joining it again puts it back on its written plan.
- **The wait after `start_order` is retimed toward the nearer alignment too,** so half a cycle of drift can leave the order a whole cycle out. If an order has to follow the show through a long wait before it begins, `join` it.
- **A wild reading in a join's wait can leave the order a whole cycle out,** if it isn't undone before the first point. So can half a cycle or more of other slip that's left then. Again, only the slip shows it. Retime just once for each reading, so that a wild one costs at most half a cycle, which good ones can undo.

**Cues**
- **Joining knows nothing of earlier cues,** so a controller that joins after a cue has cut a scene is behind those that were cued. Give it an order with the counts that were really played.
- **A cue near a cycle's end can reach two controllers in different cycles.** They're then a cycle apart for good, and both have a slip of 0. Agree on a scene and a cycle that's still to come, and have each controller cue when its `place` first gives those. Ask after each event, since a controller that wakes late can poll through a whole cycle.

**Waking late**
- **A late poll reports every event that was missed,** and so does a start in the past. The motors get them all at once, unless you drop events by their `at`.
- **A late `queue` or `cue` can switch at a cycle's end that's already past,** and the new table's missed points then all play at once. So poll until there's no event first. A cue at an agreed place is the exception, and should be made as soon as `place` gives that.
- **An event's `alignment` leaves out how late it was polled,** so one from an outage can be in step once the signal has returned. Only `status` and `is_in_step` show a delay, and only until the event is polled. Ask them before you poll to detect a stall, and afterward to ignore one.

**Clocks**
- **The latest call of `sync` wins,** even if its reading is wrong, has expired or is too far ahead. Don't pass on a reading that you doubt.
- **Both clocks count the same ticks, from 0 to 4 × 10^18,** and a cycle can be up to 10^17 of them. You choose their length. Widen a hardware counter that wraps. An alarm can fall after the last time, and then can't be polled.
- **An invalid argument panics.** That's a time or a length outside its range, a negative timeout, or a table, an order or an event's point that the kernel doesn't have.

## What's proved
`stet prove` proves these for every input, whatever calls come in between.
- **Points.** No point is skipped, repeated or played out of order, until its table or order is stopped or finishes. Each activates just the tasks that it lists.
- **Gaps.** Every gap stays within its limits and at least a tick long, however often it's retimed. A started table's first point comes at its offset, or within the last point's limits of that if it's retimed.
- **Corrections.** A correction goes toward the nearer alignment and never past it, and the error shrinks by just what's reported. A gap takes as much of the error as its limits allow, if it has no switch or retiming in it and one reading is usable throughout. A table that starts when `aligned_start` says has no error.
- **Switches.** A queued table, or the next scene, begins at the very time that the current cycle ends, unless it's replaced or stopped first.
- **Orders.** Unless it's stopped, an order plays each scene for exactly its cycles, less any that a join skips or a cue cuts, and then finishes. It holds its tables as described above, and `place` gives its scene, cycle and slip exactly. A join begins at the cycle described above, with a slip of 0. A poll changes the slip only by the correction that it reports, and a cue never does. An order with no slip is never corrected, and none of its events is out of step.
- **Retiming.** It moves just that table's alarm, by exactly its answer, and never past the alignment or the plan that it's making for. It goes as far as the section on retiming says, except that it stops at 4 × 10^18, and a tick after the point that began the gap. That's for a `now` that isn't before the table's last event.
- **The signal.** Without a usable reading, tables run on, and nothing is corrected, retimed, joined or called in step. With one, a table is called in step exactly when its error is within the tolerance. Being overdue can put it out of step, but never in step.
- **Alarms.** A running table has one alarm, which only its own event, a retiming or a stop changes. `poll` reports the earliest, exactly when it's due, and polling until there's no event always ends.
- **Refusals.** A table, an order or a command is refused exactly as this page and NOTES.md say, with a reason that's true, and a refused command changes nothing.
- **Resources.** Given valid arguments, making a table or a kernel and every call on a kernel return, with no panic or overflow. No call uses the heap once the kernel is made, though that isn't checked again in an importer's build or in JavaScript.

The proofs are about the times that events are due, and about show time as the latest reading gives it. They can't say that a reading is right, that events are polled promptly, or that an order gets back to its plan.

## What's only tested
`stet test` checks these on examples and on random inputs.
- A table with a drifting clock locks on and stays in step, if its limits and tolerance cover the drift over a gap. With retiming, the tolerance only has to cover the drift between readings.
- An order that's joined an hour early plays on its plan after an outage and wild readings, if enough good readings come before its first point.
- The ways around the limits of cues, of the wait after a switch and of an order that's a cycle out work as described.
- `poll` and `retime` stay quick with 100,000 tables, `poll` with 200,000 scenes, and orders with a count of 10^15. No limit on a call's time is proved.
- The whole kernel agrees with a tick-by-tick model, over random tables, orders, commands, readings and stalls.
- The defaults, the ranges of times and cycles, the wording of refusals, which of several faults is named, and the demo are only tested too.

## Speed
`poll` and `retime` take time in proportion to the logarithm of the number of tables, and `sync`, `cue` and `place` take constant time. Starting, joining, stopping or finishing an order also takes time in proportion to its number of scenes. On one core of a Xeon server, bench/main.stet measures about 20 ns an event for one table, 30 to 50 ns for 64 tables or for a million points, and 200 to 300 ns for 10,000 tables. A retiming takes no longer than an event.
