# Training Air Supply Board

A full-screen terminal board for an instructor outside a firefighter drill. It projects each trainee's remaining air, counts down to when each team must turn back, calls overdue pressure checks, watches the way out, and gives a debrief. Each new call rings the bell.

```
AIR BOARD  14:04:00  3 inside                     reserve 60 · checks every 5:00
Next to turn back: Red in 7:00
────────────────────────────────────────────────────────────────────────────────
   Name            Air                  Use/m Return  Turn@    Time       Check
 TURN BACK IN 7:00       Red · going in · limited by Ben
>  Ana             260 ░░░▒▒████████··     10     40    180    8:00     in 1:00
   Ben             240 ░░░▒▒███████···     10     40    170    7:00     in 1:00
   Cy              260 ░░░▒▒████████··     10     40    180    8:00     in 1:00
```

The bar shows the reserve (░), the air for the way out (▒) and what's spare (█). *Return* is the air for the way out, and *Turn@* the pressure at which to turn back. *Time* is how long that person has until then, or until their reserve once they're coming out.

## The way out

```
AIR BOARD  14:13:00  1 inside                     reserve 60 · checks every 5:00
SHORT OF AIR: Ana
────────────────────────────────────────────────────────────────────────────────
   Name            Air                  Use/m Return  Turn@    Time       Check
 RESERVE IN 2:00         Red · due out in 5:00 · limited by Ana
>  Ana              92 ░░░▒▒··········     16     80    →12    2:00     in 5:00
```

Someone who has turned back is *due out* as long after the turn as their way in lasted. Once the whole team has turned back, its heading counts down to the member who is due earliest.

In place of Turn@, →12 is the air that they should have at the door, and Return is their air less that. The board starts from their latest reading, or from their projected air at the turn if that's later. For the time until they're due, it takes off what they'd use at their rate, or that time's share of their air for the way out if that's more. The figure is never above their air now, so it falls if they're late. With no entry reading, it's no higher than if they had entered with their first reading.

| Call | When |
|-|-|
| TURN BACK | A team's time is up, and it hasn't turned back |
| OVERDUE | From two minutes after a person was due out, whatever is reported |
| SHORT OF AIR | Their air at the door is below half the reserve. Someone with no reading has no such figure |
| ON RESERVE | They're projected to be breathing their reserve |
| PRESSURE CHECK | Their check is due |

Confirming someone out ends their calls. Taking back their turn takes away their time due out, their figure at the door, OVERDUE and SHORT OF AIR, and a later `b` starts afresh. The debrief notes anyone who came out two minutes or more after they were due, as in "out 2:30 after due".

Tired trainees use more air coming out, so the roster may have a line such as `margin 50`, a whole percentage from 0 to 200. It's 0 if it's left out, and above 0 the top line shows it. The air for the way out is the air used going in plus that percentage, rounded up, in the debrief too. So with a reserve of 60, someone who enters with 300 turns at 204 and not 180. The margin doesn't change when anyone is due out.

## Running it

Each drill needs a new folder with a roster.txt, which has the teams and the academy's rules. [example/roster.txt](example/roster.txt) explains its lines.

    stet build
    mkdir drill && cp example/roster.txt drill
    tmp/main drill

Take a pressure for each person before they enter. Ana is selected at the start, so press `p`, type 300 and press Enter. Press ↓ and do the same for Ben, and then for Cy. Now `e` sends team Red in, and its countdown begins. Type each pressure that comes over the radio in the same way.

| Key | |
|-|-|
| ↑ ↓, Tab | Select a person, or the next team |
| Space | Mark a person, for `e` or `s` |
| `p` | Type the selected person's pressure |
| `c` | Correct the selected person's last reading |
| `e` | The team enters, or just those who are marked |
| `t` | The team has reached the task. All keep air for the longest way in among them |
| `s` | Split off those who are marked, or else the selected person |
| `b` | The team has turned back |
| `o`, then `y` | The selected person is out |
| `g` | The team is going further in. This takes back `t` and `b` |
| `j` | A team that was split off has rejoined. All are then as far in as the furthest |
| `u` | The selected person isn't out after all |
| `r`, `d` | Show the refused reports, or the debrief |
| `q` | Quit |

The drill is saved in the folder's record.json as it goes, so the same command resumes it. To print the debrief:

    tmp/main drill --debrief

That also takes in the reports that came after the board was closed, and lists any refused lines on standard error.

Report a person's exit reading first, before that of a fresh cylinder. The board can't always tell them apart: with 300 on entry and no other reading, a fresh cylinder's 290 is shown as 10 used.

## Typing and correcting a pressure

`p` and `c` are for the selected person, inside or outside, whoever is marked. Both open a box that takes digits and Backspace. Enter takes the figure as a reading at that second by the board's clock, and Esc or Ctrl-C closes the box and changes nothing. An empty figure, or one above `full`, is refused. While the box is open, the countdowns, calls and bell go on, and the other keys do nothing.

Use `c` when you doubt a reading and have had the gauge read again. Its box names the person's last reading to come that isn't refused or withdrawn, typed or from the file, as in "Replaces 27 at 14:03:00". Enter withdraws that reading and takes the new one. The new one is timed at Enter, so correct an entry reading before the person goes in, or they'll be left without one.

If the gauge gives the same figure again, it may be stuck. So if the person's air is projected from the old reading, that one stands, the new one is a repeat, and the board says so. A later `c` with another figure withdraws both.

## The report file

Someone else can take the pressures, by adding lines of `TIME NAME PRESSURE` to reports.txt in the drill's folder. From another terminal:

    for name in Ana Ben Cy; do echo "$(date +%T) $name 300" >> drill/reports.txt; done

The time is local, as HH:MM or HH:MM:SS, and commas may stand for the spaces. Deleting a line doesn't withdraw it. To do that, add it again with `void` in front, as in `void 14:03 Ana 27`. That withdraws a typed reading too, given its time to the second.

The board never writes this file, and doesn't need it. Without it the board shows "No reports", and `--debrief` says that it's using only the saved reports. Typed readings count all the same.

## How it works out the time

A person's rate is the fastest average between any earlier reading and their latest. Their air is projected from the latest at that rate. They must turn back when all that's left is the reserve plus the air that they used going in, with any margin. At the task, someone who entered late is counted as going in for as long as any teammate there did. A reading that repeats the last one may be from a stuck gauge, so it changes none of this. [NOTES.md](NOTES.md) has the finer rules.

## What's proved, and what's only tested

The proofs start from a report line that has been parsed, and from the action that a key calls. They stop at the figures and the calls that the screen is given, and cover the calls of a function that return.

Proved of who is inside:
- No action but confirming a person out ends their time inside, and that ends only the selected person's. No action puts anyone inside twice.
- Everyone inside is in their team on the board, nobody else is, and no team is there twice.
- Entering, starting a leg, splitting, rejoining and putting someone back in touch nobody but those they name, which for rejoining is both parts. Putting someone back may also add to their teammates' way in. Splitting changes nothing about a person but their team. Working out who is meant, from the cursor and the marks, is only tested.
- Rejoining a team, or being put back in it, changes a person's leg just when a teammate has gone further in, and then puts them where the furthest is. That leaves out teammates who have turned back, or who entered after that person stopped.
- No action leaves anyone at the task with a shorter way in than a teammate who is there too, and nor does opening an earlier build's record. Time is added only to match such a teammate, and is kept just until the person is going in again.
- The board is never out of date with the record, and every change to the record is marked for saving.

Proved of reports:
- Reading the report file never removes a report that has come, or changes its time or pressure. No line but a void withdraws one, and that withdraws only its own. No line gives a report above `full`, or one that's dated later than it came. Going through the file's lines is only tested.
- Each person's figures come from the roster's rules and from the reports that count under their name: all of those, in order, and no others.
- The entry reading, and the readings that are projected from, answer a check or are ignored as too high, are just those that NOTES.md describes. Nobody is credited with more air than any reading on their trip has shown.
- The last report to come that counts for a person is pointed out just when it's dated before their entry and isn't their entry reading, and that changes no figure. Keeping the reports in the order that they came is only tested.
- A gauge is held to be stuck just when its lowest pressure has been repeated after two minutes inside. The time that the warning names is only tested.

Proved of typed pressures:
- No action changes the reports but reading the file and Enter in the box. An Enter that leaves the box open changes none.
- `p` and `c` open the box for the selected person. `c` opens it just when they have a reading that counts, and names the last of those to come.
- When Enter closes the box, the figure is no more than `full`, and counts for that person at that second. No other report is added, and no trip or mark changes. That Enter does take every figure that it should is only tested.
- `c` with another figure withdraws the reading that it named. It changes no other report, except one that the named reading had repeated. That `c` with the same figure gains no time, and when it withdraws the reading, are only tested.
- No line and no action makes a withdrawn report count again. That taken and withdrawn readings stay so over a restart is only tested.

Proved of air and time:
- A person's rate is the slowest that's no slower than their average since any earlier reading, and than the least rate that NOTES.md allows.
- The air used going in follows the rule in NOTES.md, and what's kept for the way out is never less than a reading showed had gone by then, plus the margin.
- Until a person's turnaround time, their projected air covers the reserve and the way out, and until their reserve time it covers the reserve. After each it doesn't, unless the board has cut their time short for a missing entry reading.
- A team's turnaround time is the earliest of its members', and so is its reserve time.
- A team's time left falls by exactly the time that passes, and with no new report, projected air keeps falling. A step of the board's clock is at least the time that the machine has counted, whatever the wall clock does. Keeping that clock between ticks and over a restart is only tested.
- Someone who has no reading for their trip has no time, and is due a check from the moment they enter. For anyone else, a check is due one interval after the last reading that answered one.
- Any number of repeats on a trip leave a person just the air and the time that silence would, at the door too. Silence never raises the air at the door or ends SHORT OF AIR.
- A larger margin never gives anyone more time, or more air at the door.
- With no entry reading, nobody has more time left, or more air at the door, than they'd have with one. That leaves out an entry reading that was lower than the first one inside, which the board can't guess.

Proved of the way out:
- A person is due out just when they have turned back, at the time given above. No action moves that time without taking back the turn. A team that has all turned back is due at the earliest of its members' times.
- A person has a figure at the door just when they have turned back and have a reading, and it's the one that NOTES.md describes. The Return that's shown beside it is only tested.

Proved of calls:
- A team is called just when a member's time is up and not all have turned back. A person is called just when their check is due, they were due out two minutes ago or more, their air at the door is below half the reserve, or they have a reading and their reserve time has come.
- The list that the bell goes by has all of those calls and no others. Each time that it's compared with the one before, one ring is sent if there's a new call, and otherwise none. That this happens on every frame is only tested.

Proved of the debrief:
- Every trip has a review. Any actual use is the drop between two of that person's own reports, one from the check interval before they entered and one from around when they came out, and it's never negative.
- Of the readings that may be the exit reading, it takes the one that NOTES.md describes, and gives the use whenever it has both. Leaving out those of the person's next trip is only tested.
- If a reading that was taken inside is below the reserve, the review of that trip mentions the reserve once the person is out. The shortfall that it gives, that a low entry reading brings it too, and that a projection never does, are only tested.

Only tested: parsing the roster and the reports, with their names, dates and times in the future; that a name in another case is the same person; that reading the report file again changes nothing; that the higher of two readings with the same time never gives more time; the keys; all that's drawn; the rest of the debrief; and saving and resuming, including after a power cut or with a failing disk. Indexes and arithmetic that aren't proved safe are checked at run time.
