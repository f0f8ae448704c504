# Reviews

## 2027-01-09, at 2952bc5
**No bug was found.** Everything was tried through a program that imports the package.

- It agreed with a second model, written for this review in unbounded integers, on 60,000 random kernels of 250 calls each. They had cycles from 1 to 10^17, limits of 0 and at their largest, clocks at 0 and at 4 × 10^18, stale and future values of `now`, wild readings, and tables shared by orders.
- The 15,000 of those that never retime gave the same answers as the package did before retiming was added.
- 200,000 tables that were all retimed to the same tick came out in the order of their ids. That took under half a second, as did 200,000 orders, 200,000 cued scenes, and retiming in a table of a million points.
- README.md's three examples print what it says, and the demo and the benchmark run.

### For the owner to decide
Each of these follows the written rules, but could spoil a show. Walk has a cycle of 1000, points at 0 and 500, and limits of 20. Every tolerance is 5, the timeout is 1,000,000, and each case begins with the reading (0, 0).

1. **One bad reading or an outage, in the wait after a join, can leave an order a whole cycle late for good.** Join an order of walk twice that begins at 3,600,000. Retime after each of the readings (1,000,000, 1,000,200), (2,000,000, 1,999,850) and (3,000,000, 3,000,600), of which the second is 550 out. The answers are -200, 350 and 250. The slip is then -1000, and walk says `in_step(0)`. The same happens if the first two readings are lost: the answer is 400, where -600 would have met the plan. Should an order that's still waiting for its first point be retimed by its slip?
2. **A long wait after a switch can't be given limits that cover its drift.** An order plays walk once from 0, and then a gong whose cycle is 600,000, with one point at 599,000 and limits of 1000. Poll up to 1000, take the reading (599,000, 599,300), and retime the gong. The answer is -20, and it strikes 280 late. Started by itself, it's retimed by the whole 300. The wait has the limits of walk's last point, whose `max_shorten` has to be under 500. This belongs with the open question in NOTES.md, whose own case is as it says: a walk that's 100 early is retimed by 20.
3. **Retiming can move a start by up to half a cycle, even if the table's limits are 0.** A gong has a cycle of 600,000, and one point at 0 with limits of 0. Start it at 290,000, and retime at 0, as README.md's loop does for every table. The answer is -290,000, and it strikes at once. Should retiming stop at the time that a table was started for, or leave alone a table that allows no correction?

These were seen too, and earlier tickets have settled them: a controller that cues before it catches up gets a switch in the past, with all of the missed points at once; a join ignores earlier cues; and an older reading replaces a newer one, so `retime` goes by it.

## 2027-01-09, a second review, at 6f10653
**No bug was found.** It looked where the first didn't, mostly through a program that imports the package.

- The package's tests pass as JavaScript and as Wasm, and `stet release` passes.
- With 200,000 tables, points and scenes, a round of about 20 calls took under 1 µs in an importer's build or development build, and 20 µs in JavaScript. A sampled heap log was about the same size after 3,000,000 rounds as after 100.
- 10,000 random shows gave the same answers with either clock shifted to near 4 × 10^18, with the tables' ids reversed, with other tables running beside them, and with each reading, cue and retiming made twice.
- In 10,000 random orders, a controller that joined on a cycle's beginning, or a tick to either side, played just what one that was there from the start played from then on.
- 10,000 orders were joined an hour early and run by README.md's retiming loop, with up to 1000 parts in a million of drift, 2 ticks of jitter, and limits that cover those. No point was lost, or more than 3 ticks from its planned time in the true show.
- The compiler refused ten ways for an importer to change a checked table or a kernel directly. An empty kernel works, and a cycle of 0 and the extreme counts are refused with true reasons.

### For the owner to decide
Both follow the written rules. Walk, the tolerance and the timeout are as above, and each case begins with the reading (0, 0).

1. **A cue near a cycle's end can put two controllers a whole cycle apart for good, and neither can tell.** Dance has a cycle of 2400, points at 0 and 1200, and limits of 20. On two controllers, start at 0 an order that begins at 0 and is walk 8 times and dance twice, and poll up to 1600. The second then takes the reading (1600, 1603), so it's 3 late, and still in step. At show time 2001, which is 1998 on the second's clock, poll and cue both. The first switches to dance at show time 3000, and the second at 2003. At 4500 both have a slip of 0, and their events say `in_step(0)`, since each has moved its own plan. README.md warns only that a join misses earlier cues. Should a cue be able to name the cycle that it ends, or should README.md say to cue well clear of a cycle's end?
2. **Without retiming, a run of one-cycle scenes may never catch up, whatever its limits.** A table has a cycle of 1000, and one point at 999 with limits of 20. Start at 100 an order that begins at 0. As one scene of 8 cycles, it's in step by the sixth point. As 8 scenes of one cycle, every correction is 0, and it finishes 100 late, though it does say that it's out of step. Retiming catches it up. Should a switch shorten the wait after it, as a cycle's end does?

These were seen too, and seem fair: an order plays on to its finish while the show's clock is paused; a loop that polls at each `next_alarm()` panics once that passes 4 × 10^18; and the compiler refuses `stop` inside `for task in kernel.tasks(event)`, so a task that stops a table has to do it after that loop.
