# Notes

## Rules that must always hold
1. A team's turnaround time is that of its most limited member.
2. Missing reports never stop or lengthen a countdown. Silence, or the loss of the report file, never moves a turnaround time, and a missing entry reading is replaced by the worst case. The board isn't expected to guess what a check that never came would have shown, or that a missing entry reading was lower than the first one inside.
3. Everyone who entered stays on the board until they are confirmed out, one person at a time, even if the program is restarted.
4. Nobody is given time inside that would take the air for their way out, or their reserve.
5. A gauge that keeps giving the same reading never gives anyone more time than silence would. Neither of them raises anyone's air at the door, or ends SHORT OF AIR.
6. A larger margin never gives anyone more time, or more air at the door.
7. Nobody at the task is counted as having a shorter way in than a teammate who is there too. `j` and `u` change a leg or a way in only for that, or to bring someone as far in as a teammate.
8. A team that has to turn back, a check that is overdue, and anyone who has turned back and is two minutes late are always called. The last call stands until they're confirmed out or their turn is taken back, whatever reports come or don't. Every new call rings the bell.
9. The box for a pressure changes nothing until Enter takes a figure, and then only that person's readings.
10. A figure that was taken stays taken, and a reading that was withdrawn stays withdrawn, after a restart and in the printed debrief. The one exception, for the sake of rule 5, is a reading that a run of corrections comes back to.
11. A slip in `c` that's put right with `c`, in the same run of corrections, gives no more time than the right figure alone would have.
12. The debrief never passes off an estimate as actual use.
13. The debrief says so whenever a believed reading shows that someone who has come out was into their reserve.
14. Nothing that's reported after a turn changes how late it was, or its predicted way out.
15. A board never changes another drill's record, or takes in its reports.

## Other rules
These are the ones that neither SPEC.md nor README.md gives.

Readings
- Trainees go on air as they enter, so the last reading from up to one check interval earlier is their entry pressure. On a second trip, it has to be from after the person came out.
- Entry is never refused. Someone with no reading has no time and is due a check, so their team is called back at once. If their first reading comes after entry, they're taken to have entered with a full cylinder. But the gauge may have been stuck, so their turnaround time, reserve time and air at the door are never more than if they had entered with that first reading. That can turn a team early, and the board says when it has cut them short.
- A check is due one interval after the last reading that answered one was taken. A reading that's ignored as too high doesn't answer one.
- Of two readings with the same time, the lower counts, also as a first reading or an exit reading. The higher counts toward the rate until it's voided, so 250 and 230, both at 14:05, show at least 20 a minute. It never gives more time.
- A repeat is a reading with the same pressure as the person's last believed reading on that trip, the entry reading included. A full cylinder that was only assumed isn't a reading. A new reading may lengthen a countdown, but a repeat changes no projection, then or later.
- Count the time spent inside between the first reading of a pressure and its repeat. Under two minutes, the repeat answers a check and may be the exit reading. From two minutes on it does neither, and while the person is inside the board warns of a stuck gauge, until a lower reading comes.
- For someone inside, take the last report to come that isn't refused or withdrawn. If it's dated before their entry and isn't their entry reading, the board warns under their row that it's ignored, and doesn't ring.

Estimates
- Until a person's readings span a minute, they're taken to use at least the planned rate, and after that at least half of it. The rate is rounded toward faster breathing, so at 14 a minute, two minutes count as 29.
- The air used going in is counted up to `t`, or up to `b` if the task wasn't reached, and on through any time that's added for a teammate's longer way in. It's projected from the last reading before then. The next reading corrects it: the faster of the two rates is used, but never for more air than that reading shows had gone.
- With the margin, the air for the way out can be more than a cylinder holds. It's shown in full, in the debrief too.
- For someone going in, Turn@ is (reserve + k × entry pressure) ÷ (1 + k), rounded up. k is 1 plus the margin, but 1 if they entered below the reserve. Their Return has the margin even then.

The way out
- The time due out counts any time that was added for a teammate, but not the margin. The heading says "ago" once it has come.
- The air at the door starts from the latest reading that's projected from, or from the projected air at the turn if that's later. For the time from then until they're due, if any, it takes off the greater of what they'd use at their rate and that time's share of their air for the way out, rounded up. It's never above their air now, nor below 0. With no reading there's no such figure.
- Half the reserve isn't rounded, so 30 at the door is short of air if the reserve is 61.
- Whatever takes back a turn, be it `t`, `g`, `j` or `u`, takes away the time due out, the figure at the door and their calls. A later `b` starts afresh.

Reports
- A line counts once it ends with a newline. Names ignore case, and `#` begins a comment.
- A line is refused if it's malformed, names nobody on the board or is above `full`.
- A time is taken on the nearest day. One that's up to a minute ahead is taken as now. One that's further ahead is refused, and stays refused.
- A line that came while the board was closed is taken on the day of the drill, if its time falls between the first entry and the last exit on record, give or take a check interval. So a debrief can wait for another day.
- A line that repeats an earlier one is the same report, even on another day. A report that stands below its own void is refused, even if that void matched nothing. To count, it needs another time.

Typed pressures
- A typed figure is the report `HH:MM:SS NAME FIGURE`, at the whole second of Enter by the board's clock. If that line wouldn't count at that second, because it's been voided, was refused or was taken at another time, the figure is refused and the box stays open. Enter takes it a second later.
- `c` replaces the reading that the box named when it opened, whatever comes meanwhile. If that has been voided since, nothing else is withdrawn. Two reports that were given just the same time and pressure are one reading, and go together.
- The reading that stands when `c` repeats it is the one that's projected from on the person's last trip, even once they're out, since `u` can put them back.
- When a run of corrections comes back to a figure, the readings that it replaced with that figure are judged by that same rule at that moment, as if there had been no slip. So an entry reading stands again even if the slip came before entry. One that doesn't stand then is withdrawn for good, and so is any that a build from before this rule withdrew.
- A reading that's refused, or has been voided since, doesn't end a run of corrections.
- `p` and `c` leave the marks and the cursor as they are. The box takes the place of the key help, so it covers no call.

Teams and calls
- The bell rings whenever a call appears that wasn't there a moment before, whatever others end. Calls that appear together ring once, and one that goes on or ends rings nothing.
- Each part of a split team is a team of its own, so splitting a team that's being called rings again. So does a restart, if there's a call once the report file has been read.
- Pressing `t` or `b` twice keeps the first time. `t`, `b` and `g` are refused while anyone is marked, and marks are dropped when the cursor leaves the team.
- A team that's split off stays on the same leg until `g` or `b`. Someone who enters late joins the first part. Teams inside are listed by name.
- After `j`, everyone in the team is going in if its furthest member is, and otherwise at the task since that member reached it. The same goes for someone who is put back with `u`. A teammate doesn't count if they've turned back, or entered after the person had stopped going in. Splitting again doesn't undo this. Someone who has turned back stays turned back, unless a teammate who counts has gone further in.
- Whenever `t`, `j` or `u` then leaves teammates at the task together, each is counted as going in, from their own entry, for as long as the longest way in among them. The air for it comes from their own readings, and is all kept at once, even if that way in hasn't ended yet. The same goes for teammates at the task in a record that an earlier build saved.
- A person keeps that added time until they're going in again, and it counts as their way in for anyone who joins them. It isn't a later arrival at the task, so it's no reason for another `t`, `j` or `u` to change anything. Each `j` does compare the real arrivals afresh, so it can still move someone up to a teammate who really arrived later.

Debrief
- The exit reading is the first one in the check interval after a person is confirmed out, or else the last in the minute before.
- The exit reading shows how far someone went into the reserve, and a lower reading after it isn't from the trip. With no exit reading, the trip's lowest believed reading, which may be the entry reading, gives "at least" that shortfall. A projection never brings either note.
- How late a turn was, and its predicted way out, are the person's own countdown and Return just before `b`, with any added time, from the readings that counted then. A second `b` doesn't change them, and after a turn is taken back the next is judged afresh. A turn that was saved without its readings, by an earlier build, is judged by the readings dated up to it that count now.
- Both notes go by whether there was an entry reading at the turn, even if one comes or is withdrawn later.
- The air used on the way out is the air at the turn less the exit reading, to the nearest unit, with halves rounded up. For this note alone, the air at the turn is on a straight line between the nearest readings on either side that count now and answer a check. The entry reading is counted at entry, and the exit reading at no later than coming out. The note needs an exit reading from after the turn.
- The note on coming out late needs no readings. Someone who never turned back was never due.
- The debrief uses the rules that roster.txt has now.

Running
- The roster is read at the start. To change it, quit and start again. Someone who is inside stays on the board even if they've been taken off it. A name that changes only its case is the same person or team, and keeps the spelling that's on record.
- The margin is 0 if the roster gives none. A bad or second one is refused, naming its line.
- A roster is refused if one team's name is another's followed by `/` and digits, ignoring case. The refusal names the later line. When the board starts, the names that teams on record entered with count too, either way round and even if they're out, and the refusal names the roster's line. The printed debrief doesn't count them.
- A change is saved within about half a second.
- A drill's file may be a link to another file in its folder. Once the folder has moved, such a file can't be read or saved, and the board says so.
- The board won't start on a damaged record.json, or on a folder that another board has open.
- If the computer's clock is set back, the board keeps its own time and says so. After a restart it goes on from no earlier than the last time on record, and while anyone is inside the time is recorded every five seconds.
