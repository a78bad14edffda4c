# Notes

## Rules that must always hold
1. A team's turnaround time is that of its most limited member.
2. Missing reports never stop or lengthen a countdown. Silence, or the loss of the report file, never moves a turnaround time, and a missing entry reading is replaced by the worst case. The board isn't expected to guess what a check that never came would have shown, or that a missing entry reading was lower than the first one inside.
3. Everyone who entered stays on the board until they are confirmed out, one person at a time, even if the program is restarted.
4. Nobody is given time inside that would take the air for their way out, or their reserve.
5. A team that has to turn back, and a check that is overdue, are always called.
6. The debrief never passes off an estimate as actual use.
7. Every new call rings the bell.
8. A gauge that keeps giving the same reading never gives anyone more time than silence would.
9. Nobody at the task is counted as having a shorter way in than a teammate who is there too.
10. `j` and `u` change nobody's leg or way in, except as the rules below call for.
11. The debrief says so whenever a believed reading shows that someone who has come out was into their reserve.
12. Anyone who has turned back and is two minutes late is called until they're confirmed out or their turn is taken back, whatever reports come or don't.
13. Silence and repeated readings never raise anyone's air at the door, and never end SHORT OF AIR.
14. A larger margin never gives anyone more time, or more air at the door.
15. A figure that was taken stays taken, and a reading that was withdrawn stays withdrawn, after a restart and in the printed debrief. The one exception, for the sake of rule 8, is a reading that a run of corrections comes back to.
16. The box for a pressure changes nothing until Enter takes a figure, and then only that person's readings.
17. A board never changes another drill's record, or takes in its reports.
18. A slip in `c` that's put right with `c`, in the same run of corrections, gives no more time than the right figure alone would have.
19. Nothing that's reported after a turn changes how late it was, or its predicted way out.

## Other rules
Estimates
- A person turns back when what's left is the reserve plus the air for the way out. That's the air used going in plus the roster's margin, rounded up, in the debrief too. It can be more than a cylinder holds, and is shown in full.
- For someone going in, Turn@ is (reserve + k × entry pressure) ÷ (1 + k), rounded up. k is 1 plus the margin, but 1 if they entered below the reserve. Their Return has the margin even then.
- Trainees go on air as they enter, so the last reading from up to one check interval earlier is their entry pressure.
- Until a person's readings span a minute, they're taken to use at least the planned rate, and after that at least half of it. A drop in under a minute is spread over a minute.
- The air used going in is counted up to `t`, or up to `b` if the task wasn't reached, and on through any time that's added for a teammate's longer way in. It's projected from the last reading before then. The next reading corrects it: the faster of the two rates is used, but never for more air than that reading shows had gone.
- Entry is never refused. Someone with no reading has no time, so their team is called back at once. If their first reading comes after entry, they're taken to have entered with a full cylinder. But the gauge may have been stuck, so their turnaround and reserve times are never later than if they had entered with that first reading. That can turn a team early, and the board says when it has cut them short.
- On a second trip, the entry reading has to be from after the person came out.
- A reading that's higher than an earlier one on the same trip is shown and ignored, and doesn't count as a check.
- Of two readings with the same time, the lower counts, also as a first reading or an exit reading. The higher counts toward the rate until it's voided, so 250 and 230, both at 14:05, show at least 20 a minute. It never gives more time.

The way out
- Someone who has turned back is due out as long after the turn as their way in lasted, with any time added for a teammate, whatever the margin.
- Once a whole team has turned back, its heading gives the time of the member who is due earliest, and says "ago" from that moment on. Before that, a member who has turned back still has their own figure at the door and their own calls.
- The air at the door starts from the latest reading that's projected from, or from the projected air at the turn if that's later. For the time from then until they're due, if any, it takes off the greater of what they'd use at their rate and that time's share of their air for the way out, rounded up.
- It's never above their air now, nor below 0. With no entry reading, it's no higher than if they had entered with their first reading. With no reading there's no such figure.
- The rate is the one that their air is projected at, which is rounded toward faster breathing. So at 14 a minute, two minutes count as 29.
- Whatever takes back a turn, be it `t`, `g`, `j` or `u`, takes away the time due out, the figure at the door and their calls. A later `b` starts afresh. Nothing else moves the time due out.

Repeats
- A repeat is a reading with the same pressure as the person's last believed reading on that trip, the entry reading included. A full cylinder that was only assumed isn't a reading.
- A new reading may lengthen a countdown, but a repeat may not. It changes nothing about the person's projected air, rate, air for the way out, air at the door or turnaround time, then or later.
- Count the time spent inside between the first reading of that pressure and the repeat. Under two minutes, the repeat answers a check and may be the exit reading. From two minutes on it does neither, and while the person is inside the board warns of a stuck gauge, until a lower reading comes.
- A repeat can still be the entry reading of the next trip.

Reports
- A line counts once it ends with a newline. Names ignore case, and `#` begins a comment.
- A line is refused if it's malformed, names nobody on the board or is above `full`.
- A time is taken on the nearest day. One that's up to a minute ahead is taken as now. One that's further ahead is refused, and stays refused.
- A line that came while the board was closed is taken on the day of the drill, if its time falls between the first entry and the last exit on record, give or take a check interval. So a debrief can wait for another day.
- A line that repeats an earlier one is the same report, even on another day. A report that stands below its own void is refused, even if that void matched nothing. To count, it needs another time.
- For someone inside, take the last report to come that isn't refused or voided. If it's dated before their entry and isn't their entry reading, the board warns under their row that it's ignored. That changes no figure and rings nothing.

Typed pressures
- A typed figure is the report `HH:MM:SS NAME FIGURE`, at the whole second of Enter by the board's clock. The same line in the file is the same report.
- If that line wouldn't count at that second, because it's been voided, was refused or was taken at another time, the figure is refused and the box stays open. Enter takes it a second later.
- `c` replaces the reading that the box named when it opened, whatever comes meanwhile. If that has been voided since, nothing else is withdrawn. Two reports that were given just the same time and pressure are one reading, and go together.
- If the figure for `c` is the same as the reading that it replaces, and that's the one that the person's air is projected from, the reading stands and the figure is a repeat of it. That goes for their last trip even once they're out, since `u` can put them back. If `c` later replaces the repeat with another figure, both are withdrawn.
- When a run of corrections comes back to a figure, the readings that it replaced with that figure are judged by that same rule at that moment, as if there had been no slip. So an entry reading stands again even if the slip came before entry. One that doesn't stand then is withdrawn for good, and so is any that an earlier build withdrew.
- Any other reading that counts for that person ends a run of corrections, even while the box is open. One that's refused, or has been voided since, doesn't.
- `p` and `c` leave the marks and the cursor as they are. The box takes the place of the key help, so it covers no call.

Teams and calls
- A check is due one interval after the last reading that answered one was taken, also on the way out.
- A team that has turned back is no longer called to, and counts down to its reserve. Anyone who is projected to be on their reserve is called.
- A person is overdue from two minutes after they're due out, and short of air while their air at the door is below half the reserve. Half isn't rounded, so 30 is short if the reserve is 61.
- A call is a team to turn back, a person who is overdue, short of air or on their reserve, or a person's pressure check. The bell rings whenever one appears that wasn't there a moment before, whatever others end. Calls that appear together ring once, and one that goes on or ends rings nothing.
- Each part of a split team is a team of its own, so splitting a team that's being called rings again. So does a restart, if there's a call once the report file has been read.
- Pressing `t` or `b` twice keeps the first time, and `t` takes back `b`. `t`, `b` and `g` are refused while anyone is marked.
- A team that's split off is named Red/2, Red/3 and so on, and stays on the same leg until `g` or `b`. Someone who enters late joins the first part.
- `j` takes the further meeting place, without asking. So everyone in the team is taken to be as far in as its furthest member: going in if that one is, and otherwise at the task since they reached it. The same goes for someone who is put back with `u`. A teammate doesn't count if they've turned back, or entered after the person had stopped going in. Splitting again doesn't undo this. Someone who has turned back stays turned back, unless a teammate who counts has gone further in.
- Whenever `t`, `j` or `u` then leaves teammates at the task together, each is counted as going in, from their own entry, for as long as the longest way in among them. The air for it comes from their own readings, and is all kept at once, even if that way in hasn't ended yet. The same goes for teammates at the task in a record that an earlier build saved.
- A person keeps that added time until they're going in again, and it counts as their way in for anyone who joins them. It isn't a later arrival at the task, so it's no reason for another `t`, `j` or `u` to change anything. Each `j` does compare the real arrivals afresh, so it can still move someone up to a teammate who really arrived later.
- Teams inside are listed by name. Marks are dropped when the cursor leaves the team.

Debrief
- The exit reading is the first one in the check interval after a person is confirmed out, or else the last in the minute before. A figure that needs a missing reading is shown as `?`.
- The exit reading shows how far someone went into the reserve, and a lower reading after it isn't from the trip. With no exit reading, the trip's lowest believed reading, which may be the entry reading, gives "at least" that shortfall. A projection never brings either note.
- How late a turn was, and its predicted way out, are the person's own countdown and Return just before `b`, with any added time, from the readings that counted then. A second `b` doesn't change them, and after a turn is taken back the next is judged afresh. A turn that an earlier build saved is judged by the readings dated up to it that count now.
- Someone who had no entry reading when they turned gets neither note, even if one comes later. Someone who had one keeps both, even if it's withdrawn.
- The air used on the way out is the air at the turn less the exit reading, to the nearest unit, with halves rounded up. For this note alone, the air at the turn is on a straight line between the nearest readings on either side that count now and answer a check. The entry reading is counted at entry, and the exit reading at no later than coming out. The note needs an exit reading from after the turn.
- Anyone who was confirmed out two minutes or more after they were due gets a note of how long, with or without readings. Someone who never turned back was never due.
- The debrief uses the rules that roster.txt has now.

Running
- The roster is read at the start. To change it, quit and start again. Someone who is inside stays on the board even if they've been taken off it. A name that changes only its case is the same person or team, and keeps the spelling that's on record.
- A roster may have one margin, a whole percentage from 0 to 200. It's 0 if there's none, and a bad or second one is refused, naming its line.
- A roster is refused if one team's name is another's followed by `/` and digits, ignoring case. The refusal names the later line. When the board starts, the names that teams on record entered with count too, either way round and even if they're out, and the refusal names the roster's line. The printed debrief doesn't count them.
- `q` and Ctrl-C ask first while anyone is inside.
- A change is saved within about half a second. A save that fails is shown and tried again, and if the last one fails, the record is printed.
- A drill's file may be a link to another file in its folder. Once the folder has moved, such a file can't be read or saved, and the board says so.
- The board won't start on a damaged record.json, or on a folder that another board has open.
- If the computer's clock is set back, the board keeps its own time and says so. After a restart it goes on from no earlier than the last time on record, and while anyone is inside the time is recorded every five seconds. If the clock is behind that, the time that the board was closed can't be counted.
