# Reviews

## 2027-01-09, at 2952bc5
**No bug was found.** Everything was tried through a program that imports the package.

- It agreed with a second model, written for this review in unbounded integers, on 60,000 random kernels of 250 calls each. They had cycles from 1 to 10^17, limits of 0 and at their largest, clocks at 0 and at 4 × 10^18, stale and future values of `now`, wild readings, and tables shared by orders.
- The 15,000 of those that never retime gave the same answers as the package did before retiming was added.
- 200,000 tables that were all retimed to the same tick came out in the order of their ids. That took under half a second, as did 200,000 orders, 200,000 cued scenes, and retiming in a table of a million points.
- README.md's three examples print what it says, and the demo and the benchmark run.

### For the owner to decide
Each of these follows the written rules, but could spoil a show. Walk has a cycle of 1000, points at 0 and 500, and limits of 20. Every tolerance is 5, the timeout is 1,000,000, and each case begins with the reading (0, 0).

1. **One bad reading or an outage, in the wait after a join, can leave an order a whole cycle late for good.** Join an order of walk twice that begins at 3,600,000. Retime after each of the readings (1,000,000, 1,000,200), (2,000,000, 1,999,850) and (3,000,000, 3,000,600), of which the second is 550 out. The answers are -200, 350 and 250. The slip is then -1000, and walk says `in_step(0)`. The same happens if the first two readings are lost: the answer is 400, where -600 would have met the plan. Should an order that's still waiting for its first point be retimed by its slip?
2. **A long wait after a switch can't be given limits that cover its drift.** An order plays walk once from 0, and then a gong whose cycle is 600,000, with one point at 599,000 and limits of 1000. Poll up to 1000, take the reading (599,000, 599,300), and retime the gong. The answer is -20, and it strikes 280 late. Started by itself, it's retimed by the whole 300. The wait has the limits of walk's last point, whose `max_shorten` has to be under 500. This belongs with the open question in NOTES.md, whose own case is as it says: a walk that's 100 early is retimed by 20.
3. **Retiming can move a start by up to half a cycle, even if the table's limits are 0.** A gong has a cycle of 600,000, and one point at 0 with limits of 0. Start it at 290,000, and retime at 0, as README.md's loop does for every table. The answer is -290,000, and it strikes at once. Should retiming stop at the time that a table was started for, or leave alone a table that allows no correction?

These were seen too, and earlier tickets have settled them: a controller that cues before it catches up gets a switch in the past, with all of the missed points at once; a join ignores earlier cues; and an older reading replaces a newer one, so `retime` goes by it.
