# showtime
A Stet package that activates tasks from repeating schedule tables, and stretches or shortens the gaps between their points to follow an outside clock. It's for controllers, such as a puppet theater's, whose own clocks drift from the show's time signal.

The kernel reads no clock and sets no timer. You tell it the time, and it tells you what's due and when to wake next. Add it with `stet add PATH/TO/THIS/FOLDER theater/showtime`.

```stet
import theater/showtime { Kernel, Point, Table }

const walk = 0  // A table's id is its index in the kernel's list.
const left_foot = 1
const right_foot = 2

fn main() {
  // A point's limits are for the gap that follows it.
  walking = Table.new(1000, [
    Point { offset: 0, tasks: [left_foot], max_shorten: 20, max_stretch: 20 },
    Point { offset: 500, tasks: [right_foot], max_shorten: 20, max_stretch: 20 },
  ])

  var kernel = Kernel.new([walking], signal_timeout: 5000)
  kernel.start(walk, at: 0)
  kernel.sync(local: 0, show: 30)  // Call this for each reading of the signal.

  // A real controller would sleep until each alarm, and then read its clock.
  while kernel.next_alarm() is some(now) and now < 1500 {
    while kernel.poll(now) is some(event) {
      for task in kernel.tasks(event) {
        Console.print("{event.at}: task {task}, {event.alignment}, gap {event.correction}")
      }
    }
  }
}
```
```text
0: task 1, out_of_step(-30), gap -20
480: task 2, out_of_step(-10), gap -10
970: task 1, in_step(0), gap 0
1470: task 2, in_step(0), gap 0
```
demo/main.stet adds a drifting clock, a lost signal and a switch of tables. To run it, use `stet build demo/main.stet -o tmp/demo && tmp/demo`.

## Retiming
A wait is corrected as it begins, so a long one takes on all of the clock's drift. To take that up too, call `retime` for each table after each reading. Do it before you poll and ask for the next alarm, since it can bring an alarm forward to now.

```stet
import theater/showtime { Kernel, Point, Table }

const gong = 0

fn main() {
  stroke = Point { offset: 0, tasks: [1], max_shorten: 1000, max_stretch: 1000 }
  var kernel = Kernel.new([Table.new(600_000, [stroke], tolerance: 5)], signal_timeout: 500_000)
  kernel.start(gong, at: 0)

  // A real controller would sleep until its next alarm or its next reading, whichever comes first.
  var now = 0, next_reading = 0
  while now < 600_000 {
    if now == next_reading {
      kernel.sync(local: now, show: now + now / 2000)  // This clock loses 500 parts in a million.
      for id in 0..kernel.tables.size { Console.print("{now}: moved {kernel.retime(id, now)}") }
      next_reading += 299_000
    }

    while kernel.poll(now) is some(event) {
      for task in kernel.tasks(event) {
        Console.print("{event.at}: task {task}, {event.alignment}")
      }
    }

    now = min(kernel.next_alarm() else next_reading, next_reading)
  }
}
```
```text
0: moved 0
0: task 1, in_step(0)
299000: moved -149
598000: moved -150
599701: task 1, in_step(0)
```
- **Retiming keeps to a gap's limits.** They cover its correction and all of its retimings together, even across a cycle's end or a switch, so give a long gap limits that cover its drift. Later gaps take whatever is left.
- **The wait after a start has the limits of the starting table's last point,** whose gap leads to the first point in every later cycle. All of its retimings count together, from where the start put the alarm. Within those limits, the point may come before the time that the table was started for.
- **Retiming goes toward the nearer alignment,** as corrections do, even after `start_order`. An order that drifts by half a cycle can settle a whole cycle from its plan. So if an order has to follow the show through a long wait before it begins, `join` it.
- **A join's wait goes by the slip instead.** From a join until the first point after it is polled, one call moves the alarm toward the plan by the order's slip, or by half the table's cycle, rounded down, if that's less. No gap's limits apply. Retime once for each reading there, since each call can move it again. Then one wild reading does little harm, and good ones undo it if they come before the point.

Take care with the wait after a switch:
- **It has the limits of the old table's last point,** which may not cover the drift of a long wait. To give it limits of its own, put a point with no tasks at the new table's offset 0.
- **Polling doesn't shorten it.** So a late run of one-cycle scenes, whose only point is on the cycle's last tick, catches up only by retiming. Retime after each reading, as above, or retime the new table as you poll each `switch`.

## Running orders
An order plays a list of scenes, each of which is a table and a number of cycles, and then finishes. Its *plan* has each cycle begin at the order's beginning in show time, plus the written lengths of all the cycles before it. A scene aligns with its planned beginning in place of its table's origin.

```stet
import theater/showtime { Kernel, Order, Point, Scene, Table }

const walk = 0
const bow = 1
const finale = 0  // An order's id is its index in the kernel's list.

fn main() {
  walking = Table.new(1000, [Point { offset: 0, tasks: [1], max_shorten: 20, max_stretch: 20 }])
  bowing = Table.new(700, [Point { offset: 100, tasks: [2], max_shorten: 20, max_stretch: 20 }])
  order = Order {
    begins: 10_300,
    scenes: [Scene { table: walk, cycles: 8 }, Scene { table: bow, cycles: 1 }],
  }

  var kernel = Kernel.with_orders([walking, bowing], [order], signal_timeout: 60_000)
  kernel.sync(local: 0, show: 16_000)  // The controller was switched on in mid-show.
  kernel.join(finale, now: 0)

  while kernel.next_alarm() is some(now) {
    while kernel.poll(now) is some(event) {
      Console.print("{event.at}: table {event.table}, {event.kind}, {event.alignment}")
    }
  }
}
```
```text
300: table 0, point(0), in_step(0)
1300: table 0, cycle_end, in_step(0)
1300: table 0, point(0), in_step(0)
2300: table 0, switch(1), in_step(0)
2400: table 1, point(0), in_step(0)
3000: table 1, finish, in_step(0)
```
While an order plays, one of its tables is running and the others are queued, even those whose scenes are over. Nothing can be queued after any of them, and stopping any of them stops the whole order, with no event. Other tables and orders can run beside it.

There are four limits:
- **A scene that's out by whole cycles counts as in step,** since it's corrected and judged by the nearer alignment around its cycle. Only its slip shows that, so ask `place`.
- **A wild reading in a join's wait can leave the order a whole cycle out,** if it isn't undone before the first point. Only the order's slip shows that.
- **Joining knows nothing of earlier cues.** It goes by the plan as written, so a controller that joins after a cue has cut a scene is behind those that were cued.
- **A cue near a cycle's end can reach two controllers in different cycles.** They're then a cycle apart for good, and both have a slip of 0. To be safe, agree on a scene and a cycle that's still to come, and have each controller cue when its `place` first gives those. Ask after each event, since a controller that wakes late can poll through a whole cycle.

## Calls
| Call | What it does |
|-|-|
| `Table.new(cycle, points, tolerance, origin)` | Checks a table. It's aligned when its cycles begin a whole number of cycles from `origin` in show time, and in step within `tolerance` of that. Both are 0 if left out, and so are a point's limits. |
| `Kernel.new(tables, signal_timeout)` | Makes a kernel with every table stopped. A reading is used until it's older than the timeout, but not while it's dated more than the timeout ahead. |
| `Kernel.with_orders(tables, orders, signal_timeout)` | The same, with orders. It's refused if one has no scenes, names a missing table, has a count below 1, or would end after 4 × 10^18. |
| `start(id, at)`, `stop(id)` | Begins a stopped table's first cycle at a local time, or stops a table at once. |
| `aligned_start(id, now)` | The next time at which a table could start by itself already in step, or none without a signal. |
| `queue(next, after)` | Has `next` take over when the current cycle of `after` ends. |
| `start_order(order, at)` | Begins an order's first scene at a local time, with or without a signal. All of its tables have to be stopped. |
| `join(order, now)` | Starts an order, already aligned, at the first cycle whose planned beginning isn't before show time now. It needs a signal too. |
| `cue(order)` | Makes the current cycle the last of its scene. Later scenes move up in the plan, until the order finishes or is stopped. |
| `place(order, now)` | A playing order's `scene` and `cycle`, counted from 0. With a signal it has the `slip`: how early its pending alarm is against the plan, not taken around the cycle. |
| `sync(local, show)`, `drop_signal()` | Records a reading of the show's clock, or forgets it. |
| `retime(id, now)` | Moves a table's pending alarm to take up the error that `status` gives, and answers with how much later that made it, which is negative for earlier. In a join's wait it takes up the slip instead, by at most half a cycle. It stops short at `now`, at 4 × 10^18 and at the limits of the gap, or after a start those of the last point. It answers 0 if the table isn't running, there's no usable signal, or the alarm is at or before `now` or after 4 × 10^18. |
| `alarm(id)`, `next_alarm()` | A table's one pending alarm, or the earliest of them all. Ask again after `poll`, `retime`, `start`, `start_order`, `join` or `stop`. |
| `poll(now)` | The next event that's due: a `point`, a `cycle_end`, a `switch` or an order's `finish`. It has the table's `alignment`, and the `correction` to the wait that follows. You may make any other call between polls. |
| `tasks(event)` | The tasks that an event activates. |
| `status(id, now)`, `is_in_step(id, now)` | Whether a table is stopped, queued or running, and how it compares with show time, going by its pending alarm and how overdue that is. |

A controller that wakes late should poll until there's no event before it calls `queue` or `cue`. Otherwise the switch can come at a cycle's end that's already past, and the new table's missed points all play at once. A cue at an agreed place is the exception: make it as soon as `place` gives that, even between polls.

A call that's given `now` doesn't use a reading whose local time is more than the timeout after `now`, and answers as it does without a signal. One that's exactly the timeout ahead is used. The reading isn't forgotten, so it counts once the clock comes that near. `poll` goes by its `now` for this, so a controller that wakes late, takes a reading and then polls has all of its missed events corrected.

An error is positive when the table is early. When a table's alarm is before `now`, `status` weighs two errors: the alarm's own, and that less the ticks by which it's overdue, which isn't taken around the cycle. It reports the one that's farther from 0, or the alarm's own if they tie. So a stalled controller goes out of step, as one that merely wakes late can if it asks before it polls. An event's `alignment` leaves out how late it was polled.

Both clocks count the same ticks, of a length that you choose, from 0 to 4 × 10^18, so widen a hardware counter that wraps. A cycle can be up to 10^17 ticks. A time outside its range, or an id that the kernel doesn't have, is the caller's bug and panics. NOTES.md has the finer rules.

## What's proved
**Points and gaps**
- A table or an order that's started reaches its first point at that point's offset, unless it's retimed. However often it is, the point stays within the limits of that table's last point.
- No point is skipped, repeated or played out of order, whatever calls come in between. That holds until the table or its order is stopped, or the order finishes.
- The gap from one point to the next is within its limits and at least a tick long, however often it's retimed. A gap across a switch has the limits of the old table's last point.
- A point activates just the tasks that it lists. The end of a cycle, a switch and a finish activate none.
- A table that's queued by `queue` begins at the very time that the current cycle ends, unless it's replaced or one of the two is stopped.

**Orders**
- Unless the order is stopped, each scene plays exactly its cycles, less any that a join skips or a cue cuts. A cue makes the current cycle the scene's last.
- The next scene begins at the very time that one ends, from its first cycle. After the last there's a finish, and all of the order's tables are stopped.
- A started order's first scene is planned for the order's beginning. Each later scene is planned to follow straight on from the cycles that were played, at their written lengths. A scene aligns with its planned beginning.
- `place` gives the current scene and cycle exactly while the order plays, and the slip whenever there's also a usable reading.
- A poll changes an order's slip only by the correction that it reports for that order. A switch or a cue never changes it.
- While an order's slip is 0, it gets no correction, and none of its events is out of step.
- A join begins at the first cycle of the written plan that isn't past, no earlier than `now`, and with a slip of 0.
- A playing order holds all of its tables, and just one of them is running. Stopping any of them stops them all.
- Starting, joining, cueing or stopping an order moves no other order, and no table outside it.

**Corrections**
- A correction goes toward the nearer alignment, and never past it. The wait that follows changes, and the error shrinks, by just the amount that was reported. A switch or a finish changes no wait, and reports 0.
- A gap takes as much of the error as its limits allow, even across a cycle's end. That's for a gap with no switch or retiming in it, and one reading that's usable throughout.
- A table that starts by itself when `aligned_start` says has no error.

**Retiming**
- The alarm moves by exactly the answer. It isn't moved to a time before `now` or after 4 × 10^18.
- From a join until its first point is polled, whatever calls come in between, it never moves the order away from its plan or past it. A call takes up the whole slip, unless it first reaches `now`, 4 × 10^18 or half a cycle, which it never exceeds.
- In every other wait, it goes toward the nearer alignment and never past it, and the error shrinks by the answer.
- In those waits it takes up the whole error, unless it first reaches `now`, 4 × 10^18, the gap's limits, or the tick after the point that began the gap. That's for a `now` that isn't before the table's last event. The wait after a start has the limits of its table's last point.
- No other alarm moves, and no table gains or loses a point or a switch.
- It answers 0 and changes nothing in each case that the table of calls lists.
- An order's slip falls by the answer, and no order's plan, scene or cycle changes.

**The signal, and what's reported**
- The latest reading is *usable* unless it's been dropped, is older than the timeout, or is dated more than the timeout after the call's `now`. No call changes the timeout, and only `sync` and `drop_signal` change the reading.
- Without a usable reading, tables run on with no corrections, and none is reported in step. `aligned_start` gives none, `join` is refused, `place` gives no slip, and `retime` moves nothing.
- With one, an event, `status` and `is_in_step` say that a running table is in step exactly when its error is within the tolerance.
- An event goes by the reading that's held when it's polled, and by how old that was when the event was due. So an event from an outage can be reported in step, if it's only polled after the signal has returned.
- `status` reports the alarm's own error. If the alarm is overdue, and playing it at `now` would be farther out, it reports that instead. So being overdue can put a table out of step, but never in step.
- `status` says `stopped`, `queued` or `running` exactly when the table is.

**Alarms**
- A running table has one alarm. It changes only when the table's own event is polled, the table is retimed, or the table or its order is stopped.
- `poll` reports the earliest alarm, exactly when it's due. A tie goes to the table with the lowest id.
- `poll` never sets an alarm earlier than the event that it reports. Polling until there's no event always ends, with nothing left overdue.

**Refusals and resources**
- A table is refused exactly when it has no points, they're out of order or outside its cycle, or a gap could be shortened to nothing. An order is refused exactly as the table of calls says.
- `start`, `queue`, `start_order` and `join` are refused exactly as NOTES.md says, and `cue` exactly when the order isn't playing. A refused call changes nothing, and every refusal gives a reason that's true.
- Given valid arguments, `Table.new`, `Kernel.new`, `Kernel.with_orders` and every call on a kernel return, with no panic, and no sum overflows. No call on a kernel uses the heap.

## Where the proofs stop
- They're about the times that events are due, and about show time as the latest reading gives it. Whether that reading is right, and how promptly events are polled, is up to the controller. Only `status` and `is_in_step` show a delay, and only until the event is polled.
- A new reading can change any error or slip, so a rule that compares two of them goes by the same reading.
- They don't say that an order gets back to its plan. Outside a join's wait it goes toward the nearer alignment, so a bad reading or an outage can leave it a whole cycle out, and still in step. So can half a cycle or more of slip that's left when a join's first point is polled.
- Valid arguments are checked at run time, with a panic: ids, times and spans in range, a timeout that isn't negative, and an event whose table and point exist for `tasks`.
- An alarm can fall after the last time that the clock can read, and then can't be polled.
- The heap isn't checked again in an importer's build or in JavaScript. Making a table or a kernel does allocate.
- The rules about several calls, and those about panics and the heap, are in proved.stet. They cover the calls that it makes, so a new call has to be added there.

## What's only tested
- That a table with a drifting clock locks on and stays in step, which needs limits and a tolerance that cover the drift over a gap. With retiming, the tolerance only has to cover the drift between readings.
- That an order which is joined an hour early, and retimed once for each reading, plays on its plan after an outage and wild readings. That needs enough good readings before its first point.
- The ways around the limits of a cue, and of the wait after a switch.
- That `poll` and `retime` stay quick with 100,000 tables, and `poll` with 200,000 scenes, and that a count of 10^15 slows nothing down. No limit on a call's time is proved.
- What's 0 if it's left out, how large a time or a cycle can be, the wording of refusals, which fault is named when a table or a kernel's orders have several, and the demo.
- The whole kernel is also compared with a tick-by-tick model, over random tables, orders, commands, readings and stalls, with and without retiming.

## Speed
`poll` and `retime` take time in proportion to the logarithm of the number of tables, and `sync`, `cue` and `place` take constant time. Starting, joining, stopping or finishing an order also takes time in proportion to its number of scenes, whatever their counts. On one core of a Xeon server, bench/main.stet measures about 20 ns an event for one table, 30 to 50 ns for 64 tables or for a million points, and 200 to 300 ns for 10,000 tables. A retiming takes no longer than an event.
