# Notes

## Open questions
- **The spec gives no formula.** The board takes the way out to cost as much air as the way in did, and turns a team back in time to come out with the reserve untouched. The academy should confirm that.
- **What does "missing reports never lengthen a countdown" cover?** It's taken to mean that silence, or the loss of the report file, never moves a turnaround time, and that a missing entry reading is replaced by the worst case. The board can't know that a check which never came would have shown faster breathing. It calls for that check.
- **May a new report lengthen a countdown?** It's taken that it may, if it shows more air than was projected.

## Rules that must always hold
1. A team's turnaround time is that of its most limited member.
2. Missing reports never stop or lengthen a countdown.
3. Everyone who entered stays on the board until they are confirmed out, one person at a time, even if the program is restarted.
4. Nobody is given time inside that would take the air for their way out, or their reserve.
5. A team that has to turn back, and a check that is overdue, are always called.
6. The debrief never passes off an estimate as actual use.
