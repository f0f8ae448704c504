# Notes

## Open questions
SPEC.md is a short brief. These are the choices that its owner may want to overrule.

- **What is a table aligned with?** Its cycles should begin at its `origin` in show time, and at every whole number of cycles before or after that. This holds for a queued table too, so that controllers agree whenever they started. A queued table that takes over away from such a time starts out of step, and then corrects.
- **How is an error spread?** Each gap takes as much as its limit allows, until none is left. The limits alone say how gentle that is.
- **What if the nearer direction isn't allowed?** A table that is late and may not shorten any gap stays late. It never goes the long way around.
- **What happens to an error that's left when the signal disappears?** It is no longer corrected. Gaps go back to their written lengths, and the drift isn't extrapolated.

## Rules that must always hold
1. No point is ever skipped, repeated or played out of order, whatever the signal does and however late the controller wakes.
2. No gap is stretched or shortened by more than its limit, including the gap that crosses the end of a cycle.
3. A table corrects toward the nearer alignment around its cycle, and never past it.
4. A queued table starts exactly when the current cycle ends.
5. When the signal disappears, the tables keep running, and none says that it's in step.
6. A running table has exactly one pending alarm, and nothing happens before its alarm.
