# Notes

## Rules that must always hold
1. No point is ever skipped, repeated or played out of order, whatever the signal does and however late the controller wakes.
2. No gap is stretched or shortened by more than its limit, including the gap that crosses the end of a cycle or a switch. Its corrections and all of its retimings count together. The wait after a table or an order is started has the limits of that table's last point, counted from where the start put the alarm.
3. A table is corrected or retimed toward the nearer alignment around its cycle, and never past it. The one exception is retiming in a join's wait, which never moves the order away from its plan or past it, nor by more than half a cycle in one call. A retiming moves its table's alarm by exactly its answer, and moves no other.
4. A queued table starts exactly when the current cycle ends, and a scene exactly when the one before it ends. A change of scene never alters the slip.
5. Without a usable reading the tables keep running, and no call corrects a gap, retimes an alarm, says that a table is in step, joins an order or gives a slip. A reading isn't usable if it's been dropped, has expired, or is dated more than the timeout after the time that the call was given.
6. A running table has exactly one pending alarm, and nothing happens before its alarm.
7. A table isn't in step if playing its overdue event at `now` would be later than its tolerance allows. Being overdue never puts a table in step.
8. An order plays its scenes in order, each for exactly its cycles, less any cut by a cue or a join, whatever the signal does and however late the controller wakes.
9. A refused call changes nothing.
10. No call uses the heap once the kernel is made, or takes longer for a larger count of cycles.

## Other rules
**Corrections**
- A table never goes the long way around, so one that's late and may not shorten any gap stays late. At exactly half a cycle from alignment, it stretches.
- An error within the tolerance is still corrected and retimed. The tolerance only decides what's reported.
- A table that's queued by `queue` is aligned with its own `origin`, so one that takes over at another time starts out of step. `aligned_start` goes by that origin too, even while the table is in a playing order.
- `poll` stretches the gap after a table's last point before the cycle's end. It shortens it there too, down to one tick, and the rest of its limit applies after the end. So a reading that comes before the end can change the wait after it.
- `poll` never corrects the wait from a start, a join or a switch to the first point, even if a table switches to itself. A `switch` or a `finish` has the alignment of the table that ended, and a correction of 0.

**Retiming**
- It answers 0 and changes nothing if the table isn't running, there's no usable reading, or the alarm is at or before `now` or after 4 × 10^18.
- A gap's limits apply to its net change, so a gap that was stretched by 20 can be retimed by -40 if its limits are both 20.
- It leaves a cycle's end at least a tick after the last point. It never puts an alarm before the cycle's end or the switch that began its wait, even if `now` is earlier than that.
- In a join's wait, half a cycle is rounded down, so a table whose cycle is 1 is never retimed there. `status` still goes by the nearer alignment, so its error can have the opposite sign to the answer. A cue doesn't end that wait.
- It makes no event, and no event's correction includes it. Later events and a queued table follow from the moved alarm. An order's slip falls by the answer, and its plan, scene and cycle stay as they were.

**The signal, and what's reported**
- A new reading moves no alarm. An error that's left when the signal disappears is no longer corrected, and the drift isn't extrapolated.
- A reading is usable from exactly a timeout before its date to exactly a timeout after it, unless it's replaced or dropped. One that's too far ahead isn't forgotten. Only `sync` and `drop_signal` change the reading, and no call changes the timeout.
- An event is judged by the reading that's held when it's polled. That's usable if it hadn't expired when the event was due, and isn't too far ahead of the poll's `now`. So a controller that wakes late, takes a reading and then polls has all of its missed events corrected.
- `status` gives the error at the pending alarm, so a table is in step just after a late point whose gap takes up all of the error. If the alarm is overdue, it also weighs that error less the overdue ticks, which isn't taken around the cycle. It reports the one that's farther from 0, or the alarm's own if they tie.
- An order's place and slip go by its pending alarm, and leave out how overdue that is. `now` only decides whether the reading is usable.

**Events and commands**
- Events that are due together come in the order of their tables' ids, except that a switch comes before the new table's first point. `poll` never sets an alarm earlier than the event that it reports.
- The end of a cycle has its own alarm. "The current cycle" is the one whose end `poll` hasn't yet reported, which for a table that's waiting to begin is its first.
- Only a stopped table can be started or queued, and only after a running one that isn't in a playing order. Queuing the same one there again changes nothing, and queuing a second table replaces the first. Stopping a queued table calls off the switch, and stopping a running one also stops the one that's queued after it.

**Orders**
- An order that's refused refuses the whole kernel. The reason is the first fault of the first order that has one, going scene by scene.
- An order plays from the call that starts or joins it, even if its first cycle is still to begin, until its `finish` is polled or it's stopped. All of its tables are then stopped. No command on an order moves another order, or a table outside it.
- Starting an order is refused unless all of its tables are stopped, naming the first in scene order that isn't. Joining is refused in the same way, or else without a usable reading, or else if no cycle is left, or else if that cycle would begin after local time 4 × 10^18. Its first point may fall after that.
- A cue is refused unless its order is playing. One in a scene's last cycle cuts nothing, and one in the last scene brings the finish forward.
