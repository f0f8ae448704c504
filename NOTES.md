# Notes

## Rules that must always hold
1. No point is ever skipped, repeated or played out of order, whatever the signal does and however late the controller wakes.
2. No gap is stretched or shortened by more than its limit, including the gap that crosses the end of a cycle or a switch. Its corrections and all of its retimings count together. The wait after a table or an order is started has the limits of that table's last point, counted from where the start put the alarm.
3. A table is corrected or retimed toward the nearer alignment around its cycle, and never past it. The one exception is retiming in a join's wait, which never moves the order away from its plan or past it, nor by more than half a cycle in one call. A retiming moves its table's alarm by exactly its answer, and moves no other.
4. A queued table starts exactly when the current cycle ends, and a scene exactly when the one before it ends. A change of scene never alters the slip.
5. Without a usable reading the tables keep running, and no call corrects a gap, retimes an alarm, says that a table is in step, joins an order or gives a slip. A reading isn't usable if it's been dropped, has expired, or is dated more than the timeout after the time that the call was given.
6. A running table has exactly one pending alarm, and nothing happens before its alarm.
7. A table isn't in step if playing its overdue event at `now` would be later than its tolerance allows. Being overdue never puts a table in step.
8. An order plays its scenes in order, each for exactly its cycles, less any cut by a cue or a join, whatever the signal does and however late the controller wakes.
9. A refused call changes nothing.
10. No call uses the heap once the kernel is made, or takes longer for a larger count of cycles.

## Other rules
- A table that's queued by `queue` is aligned with its own `origin` too, so that controllers agree whenever they started. One that takes over away from such a time starts out of step, and then corrects.
- A table never goes the long way around. One that's late and may not shorten any gap stays late.
- An error that's left when the signal disappears is no longer corrected, and the drift isn't extrapolated.
- At exactly half a cycle from alignment, a table stretches.
- An error within the tolerance is still corrected. The tolerance only decides what's reported.
- A table whose alarm isn't overdue is judged by that alarm alone. So it's in step just after a point that was 30 ticks late, if the gap after it takes up all 30.
- A wait's correction is fixed as it begins, so a new reading never moves a pending alarm until the table is retimed. The gap across a cycle's end is two waits, so a reading that comes during the first can change the second.
- The latest call of `sync` wins, even if its reading is older, or the show has jumped or rewound. So one that has expired, or is too far ahead, puts out a good signal.
- A reading that's wrongly dated in the future counts as a signal from a timeout before its date to a timeout after it, unless it's replaced or dropped first.
- An event is judged by the reading that's held when it's polled. It's corrected if that hadn't expired when the event was due, and isn't too far ahead of the poll's `now`, however late the poll is.
- `poll` stretches the gap after a table's last point before the cycle's end. It shortens it there too, down to one tick, and the rest of its limit applies after the end.
- `poll` never corrects the wait from a start, a join or a switch to the first point, however long it is. That includes a switch from a table to itself.
- Retiming takes up the error that `status` gives, even within the tolerance, or in a join's wait the slip. It stops short at `now`, at 4 × 10^18, and at the gap's limits. It answers 0 if the table isn't running, there's no usable signal, or the alarm is at or before `now` or after 4 × 10^18.
- In a join's wait, half a cycle is rounded down, so a table whose cycle is 1 is never retimed there. `status` still goes by the nearer alignment, so its error can have the opposite sign to the answer.
- A gap's limits apply to its net change, so a gap that was stretched by 20 can be retimed by -40 if its limits are both 20. After a cycle's end or a switch, retiming has whatever is left of the limits of the last point that was played.
- Retiming leaves a cycle's end at least a tick after the last point, so that a queued table never starts on top of it. Nor does it put an alarm before the cycle's end or the switch that began its wait, even if `now` is earlier than that.
- Retiming makes no event, and no event's correction includes it. Later events and a queued table follow from the moved alarm. An order's slip falls by the answer, and its plan, scene and cycle stay as they were.
- A `switch` or a `finish` has the alignment of the table that ended, and a correction of 0.
- The end of a cycle has its own alarm. "The current cycle" is the one whose end `poll` hasn't yet reported, which for a table that's waiting to begin is its first. So a controller that wakes late, and queues or cues before it polls, can get a switch or a finish in the past.
- A late poll reports every event that was missed, however many there are, with the time that it was due. So does a start in the past. The motors get them all at once, unless the controller drops events by their `at`.
- Events that are due together come in the order of their tables, except that a switch comes before the new table's first point.
- Only a stopped table can be started or queued, and only after a running one that isn't in a playing order. Queuing the same one there again changes nothing, queuing a second table replaces the first, and stopping a table also stops the one that's queued after it.
- An order that's refused refuses the whole kernel. The reason is the first fault of the first order that has one, going scene by scene.
- An order plays from the call that starts or joins it, even if its first cycle is still to begin, until its `finish` is polled or it's stopped. Until then its tables can't be started or queued, even those whose scenes are over.
- Starting an order is refused unless all of its tables are stopped, naming the first in scene order that isn't. Joining is refused in the same way, or else without a usable signal, or else if no cycle is left, or else if that cycle would begin after local time 4 × 10^18. Its first point may fall after that.
- A scene corrects toward the nearer alignment around its cycle even when that's away from the plan. So one that's 600 late in a cycle of 1000 stretches until it's 1000 late.
- A cue in a scene's last cycle is accepted, and cuts nothing. A cue in the last scene brings the finish forward.
- An order's place and slip go by its pending alarm, and leave out how overdue that is. `now` only decides whether the signal is usable.
- `aligned_start` always goes by a table's own `origin`, even while the table is in a playing order.
