# Training Air Supply Board

A full-screen terminal board for an instructor outside a firefighter drill. It projects each trainee's remaining air, counts down to when each team must turn back, calls overdue pressure checks, watches the way out, and gives a debrief. Each new call rings the bell.

```
AIR BOARD  14:04:00  3 inside                     reserve 60 · checks every 5:00
Next to turn back: Red in 7:00
────────────────────────────────────────────────────────────────────────────────
   Name            Air                  Use/m Return  Turn@    Time       Check
 TURN BACK IN 7:00       Red · going in · limited by Ben
>  Ana             260 ░░░▒▒████████··     10     40    180    8:00     in 1:00
   Ben             240 ░░░▒▒███████···     10     40    170    7:00     in 1:00
   Cy              260 ░░░▒▒████████··     10     40    180    8:00     in 1:00
```

The bar shows the reserve (░), the air for the way out (▒) and what's spare (█). *Return* is the air for the way out, and *Turn@* the pressure at which to turn back. *Time* is how long that person has until then, or until their reserve once they're coming out.

## The way out

```
AIR BOARD  14:13:00  1 inside                     reserve 60 · checks every 5:00
SHORT OF AIR: Ana
────────────────────────────────────────────────────────────────────────────────
   Name            Air                  Use/m Return  Turn@    Time       Check
 RESERVE IN 2:00         Red · due out in 5:00 · limited by Ana
>  Ana              92 ░░░▒▒··········     16     80    →12    2:00     in 5:00
```

Someone who has turned back is *due out* as long after the turn as their way in lasted. Once the whole team has turned back, its heading counts down to the member who is due earliest.

In place of Turn@, →12 is the air that they should have at the door, and Return is their air less that. The board starts from their latest reading, or from their projected air at the turn if that's later. For the time until they're due, it takes off what they'd use at their rate, or that time's share of their air for the way out if that's more. The figure is never above their air now, so it falls if they're late. With no entry reading, it's no higher than if they had entered with their first reading.

| Call | When |
|-|-|
| TURN BACK | A team's time is up, and it hasn't turned back |
| OVERDUE | From two minutes after a person was due out, whatever is reported |
| SHORT OF AIR | Their air at the door is below half the reserve. Someone with no reading has no such figure |
| ON RESERVE | They're projected to be breathing their reserve |
| PRESSURE CHECK | Their check is due |

Confirming someone out ends their calls. Taking back their turn takes away their time due out, their figure at the door, OVERDUE and SHORT OF AIR, and a later `b` starts afresh. The debrief notes anyone who came out two minutes or more after they were due, as in "out 2:30 after due".

Tired trainees use more air coming out, so the roster may have a line such as `margin 50`, a whole percentage from 0 to 200. It's 0 if it's left out, and above 0 the top line shows it. The air for the way out is the air used going in plus that percentage, rounded up, in the debrief too. So with a reserve of 60, someone who enters with 300 turns at 204 and not 180. The margin doesn't change when anyone is due out.

## Running it

Each drill needs a new folder with a roster.txt, which has the teams and the academy's rules. [example/roster.txt](example/roster.txt) explains its lines.

    stet build
    mkdir drill && cp example/roster.txt drill
    tmp/main drill

Take a pressure for each person before they enter. Ana is selected at the start, so press `p`, type 300 and press Enter. Press ↓ and do the same for Ben, and then for Cy. Now `e` sends team Red in, and its countdown begins. Type each pressure that comes over the radio in the same way.

| Key | |
|-|-|
| ↑ ↓, Tab | Select a person, or the next team |
| Space | Mark a person, for `e` or `s` |
| `p` | Type the selected person's pressure |
| `c` | Correct the selected person's last reading |
| `e` | The team enters, or just those who are marked |
| `t` | The team has reached the task. All keep air for the longest way in among them |
| `s` | Split off those who are marked, or else the selected person |
| `b` | The team has turned back |
| `o`, then `y` | The selected person is out |
| `g` | The team is going further in. This takes back `t` and `b` |
| `j` | A team that was split off has rejoined. All are then as far in as the furthest |
| `u` | The selected person isn't out after all |
| `r`, `d` | Show the refused reports, or the debrief |
| `q` | Quit |
| Ctrl-Z | Nothing, so that it can't stop the calls |

The drill is saved in the folder's record.json as it goes, so the same command resumes it. A board keeps to the folder that it opened, even if that's renamed or another takes its name. If it can't save there, it shows NOT SAVED, carries on, and prints the record when it quits. To print the debrief:

    tmp/main drill --debrief

That also takes in the reports that came after the board was closed, and lists any refused lines on standard error.

The debrief judges a turn by the countdown and the Return that the person had just before `b`, whatever is reported or corrected afterwards. In a note such as "way out: 29 predicted, about 18 used", the second figure takes the air at the turn from a straight line between the readings on either side of it.

Report a person's exit reading first, before that of a fresh cylinder. The board can't always tell them apart: with 300 on entry and no other reading, a fresh cylinder's 290 is shown as 10 used.

## Typing and correcting a pressure

`p` and `c` are for the selected person, inside or outside, whoever is marked. Both open a box that takes digits and Backspace. Enter takes the figure as a reading at that second by the board's clock, and Esc or Ctrl-C closes the box and changes nothing. An empty figure, or one above `full`, is refused. While the box is open, the countdowns, calls and bell go on, and the other keys do nothing.

Use `c` when you doubt a reading and have had the gauge read again. Its box names the person's last reading to come that isn't refused or withdrawn, typed or from the file, as in "Replaces 27 at 14:03:00". Enter withdraws that reading and takes the new one. The new one is timed at Enter, so correct an entry reading before the person goes in, or they'll be left without one.

If the gauge gives the same figure again, it may be stuck. So if the person's air is projected from the old reading, that one stands, the new one is a repeat, and the board says so. A later `c` with another figure withdraws both.

A slip in `c` can be put right with `c`. If a run of corrections to one person, with no other reading for them in between, comes back to a figure that it replaced, and their air was projected from that reading, the reading stands again and the new figure repeats it. A reading that a `void` line names stays withdrawn.

## The report file

Someone else can take the pressures, by adding lines of `TIME NAME PRESSURE` to reports.txt in the drill's folder. From another terminal:

    for name in Ana Ben Cy; do echo "$(date +%T) $name 300" >> drill/reports.txt; done

The time is local, as HH:MM or HH:MM:SS, and commas may stand for the spaces. Deleting a line doesn't withdraw it. To do that, add it again with `void` in front, as in `void 14:03 Ana 27`. That withdraws a typed reading too, given its time to the second. Voiding the first of two equal readings can still give time, since the second is then believed as new, even if the gauge is stuck.

The board never writes this file, and doesn't need it. Without it the board shows "No reports", and `--debrief` says that it's using only the saved reports. Typed readings count all the same.

## How it works out the time

A person's rate is the fastest average between any earlier reading and their latest. A drop in under a minute is spread over a minute. Their air is projected from the latest at that rate. They must turn back when all that's left is the reserve plus the air that they used going in, with any margin. At the task, someone who entered late is counted as going in for as long as any teammate there did. A reading that repeats the last one may be from a stuck gauge, so it changes none of this. [NOTES.md](NOTES.md) has the finer rules.

## What's proved, and what's only tested

The proofs cover how the record changes, and how the figures and calls are worked out from it. They don't rule out a crash: indexes and arithmetic that aren't proved safe are checked as the program runs. Below, a reading *counts* if it hasn't been refused or withdrawn. One that counts may still be ignored, as too high or too early.

Proved of who is inside:
- Only confirming a person out ends their time inside, and it ends nobody else's. Nobody is inside twice.
- Everyone inside is in their team on the board, nobody else is, and no team is there twice.
- Entering, `t`, `b`, `g`, splitting and rejoining change only the people that they're for. Putting someone back may also add to their teammates' way in. Splitting changes nothing about a person but their team.
- Someone who rejoins a team, or is put back in it, is counted as being as far in as the furthest teammate, and otherwise stays as they were. That leaves out teammates who have turned back, or who entered after that person stopped going in.
- Nobody at the task has a shorter way in than a teammate who is there too, even in an earlier build's record. Time is added only to match such a teammate, and is kept until the person is going in again.
- The board always matches the record, and every change to the record is marked for saving.

Proved of reports:
- No line removes a report that has come, or changes its time or pressure. Only a void withdraws a report, and only the one that it names. No line makes a withdrawn report count again, and nothing at all does once a void has named it.
- No line gives a report above `full`, or one that's dated later than it came.
- Each person's figures use the roster's rules and all of their own readings that count, in order of time, and nobody else's.
- The rules in NOTES.md decide which is the entry reading, and which readings are projected from, answer a check or are ignored as too high. Nobody is credited with more air than any reading on their trip has shown.
- A person's last report is pointed out exactly when it's dated before their entry and isn't their entry reading. That changes no figure.
- A gauge is held to be stuck exactly when its lowest pressure has been repeated after two minutes inside.

Proved of typed pressures:
- The reports change only when the file is read or Enter takes a figure. An Enter that leaves the box open changes none.
- `p` and `c` open the box for the selected person. `c` opens it exactly when they have a reading that counts, and names the last of those to come.
- When Enter closes the box, the figure is no more than `full`, and counts for that person at that second. No other report is added, and no trip or mark changes.
- `c` with another figure withdraws the reading that it named. It withdraws no other report, except one that the named reading had repeated. A withdrawn reading counts again only if `c` had replaced it, and `c` now gives that person the same figure.

Proved of air and time:
- A person's rate is their fastest average from an earlier reading to their latest, or the least rate in NOTES.md if that's faster. A drop in under a minute is spread over a minute, so a short burst can be faster than the rate.
- The air used going in follows the rule in NOTES.md. What's kept for the way out is never less than a reading showed had gone on the way in, plus the margin.
- Until a person's turnaround time, their projected air covers the reserve and the way out, and until their reserve time it covers the reserve. Neither time is earlier than it need be, unless it's cut short for a missing entry reading.
- A team's turnaround time is the earliest of its members', and so is its reserve time.
- With no new report or key, a team's time left falls by exactly the time that passes, and projected air keeps falling. So a missed check adds no time, but the board can't know if it would have taken some away.
- Each step of the board's clock is at least the time that the machine has counted, even if the computer's clock is set back.
- Someone who has no reading for their trip has no time, and is due a check from the moment they enter. For anyone else, a check is due one interval after the last reading that answered one.
- Repeats of a reading leave a person the same air and time as silence would, at the door too. That holds only while the first reading stands: if it's withdrawn, the next is believed as new, and a stuck gauge can gain time.
- Silence never raises the air at the door or ends SHORT OF AIR.
- A larger margin never gives anyone more time, or more air at the door.
- A missing entry reading never gives anyone more time, or more air at the door, unless it would have been lower than their first reading inside.

Proved of the way out:
- A person has a time due out exactly when they have turned back, and it's the one given above. Nothing moves it without taking back the turn. A team that has all turned back is due at the earliest of its members' times.
- A person has a figure at the door exactly when they have turned back and have a reading, and it's the one that NOTES.md describes.

Proved of calls:
- A team is called exactly when a member's time is up and not all have turned back.
- A person is called exactly when their check is due, they were due out two minutes ago or more, their air at the door is below half the reserve, or they have a reading and their reserve time has come.
- Each time that the board looks for new calls, it rings once if there are any, and otherwise not at all.

Proved of the debrief:
- Every trip is reviewed. Used is never an estimate, and never negative. It's the drop between two of that person's own readings, one from the check interval before they entered and one from around when they came out.
- Among the readings that could be the exit reading, it takes the one that NOTES.md describes. Finding those readings is only tested.
- If a reading from inside counts and is below the reserve, the debrief mentions the reserve once the person is out.
- `b` saves just the readings that count for each person who turns, and no report or other key changes what it saved. The figures that the turn is judged by depend on no later report. That they match the screen, and the notes that are made from them, are only tested.

Only tested:
- The keys, including that each one records the right step, at the right time, for the people that the cursor and the marks mean.
- All that's drawn, including the Return column and the time in a stuck gauge's warning, and that the board looks for new calls on every frame.
- Reading the roster and the report file: names and their case, team names that clash, dates, times in the future, keeping reports in the order that they came, and that reading the file again changes nothing.
- That Enter takes every figure that it should, what `c` does with the same figure, and which reading stands again after a slip, including that neither gains time.
- That the higher of two readings with the same time never gives more time.
- The rest of the debrief: Planned, Predicted, the size of a shortfall and all the other notes.
- That a board keeps to its own folder when that's moved. The compiler checks only that a drill's files are all reached through src/folder.stet.
- Keeping the clock, saving and resuming, including after a power cut or with a failing disk. So it's only tested that a restart keeps everyone inside, and keeps readings taken or withdrawn.
