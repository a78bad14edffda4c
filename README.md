# Training Air Supply Board

This is a full-screen terminal board for the instructor who stands outside a firefighter drill. You give it the pressures that the trainees read from their cylinders. It projects each person's remaining air, counts down to when each team must turn back, and calls for overdue pressure checks. Afterwards, a debrief compares the air that it predicted with the air that was used.

The board makes three promises:

1. A team's turnaround time is always that of its most limited member.
2. Missing reports never stop or lengthen a countdown.
3. Everyone who entered stays on the board until they are individually confirmed out.

It knows only what it's told, so read [its limits](#limits) before you rely on it.

## Run a drill

Each drill needs a new folder with a roster.txt, which gives the academy's rules and the teams. This example uses [example/roster.txt](example/roster.txt), whose comments explain each line. In it, a full cylinder holds 300, the reserve is 60, and team Red is Ana, Ben and Cy. Run these commands from the top of the project:

    stet build
    mkdir drill && cp example/roster.txt drill
    tmp/main drill

The screens below are from a drill that began at 14:00:00. You needn't wait between the steps, but if you don't, the board will take the trainees to be breathing very fast, and will call them.

**1. Take each person's pressure before they enter.** Ana is selected at the start, so press `p`, type 300 and press Enter. Press ↓ and give Ben 280 in the same way. Press ↓ again and give Cy 300.

**2. Send the team in** by pressing `e`. Ben has the least air, so the countdown is his. Three minutes later, the board shows this:

```
AIR BOARD  14:03:00  3 inside                     reserve 60 · checks every 5:00
Next to turn back: Red in 8:00
────────────────────────────────────────────────────────────────────────────────
   Name            Air                  Use/m Return  Turn@    Time       Check
 TURN BACK IN 8:00       Red · going in · limited by Ben
   Ana             270 ░░░▒▒█████████·     10     30    180    9:00     in 2:00
   Ben             250 ░░░▒▒████████··     10     30    170    8:00     in 2:00
>  Cy              270 ░░░▒▒█████████·     10     30    180    9:00     in 2:00
```

**3. Press `t` when the team reaches its task,** which it does at 14:03. The way out gets no longer from then on, so the countdown goes up.

**4. Type each pressure that comes over the radio.** At 14:05 the bell rings for a check. Give Cy 250, press ↑ and give Ben 225, and press ↑ and give Ana 250.

**5. Press `b` when the team turns back,** which it does at 14:07. The board now shows when the team is due out, and the air that each person should have at the door:

```
 RESERVE IN 12:59        Red · due out in 3:00 · limited by Ben
>  Ana             230 ░░░▒▒███████···     10     30   →200   17:00     in 3:00
   Ben             202 ░░░▒▒█████·····     11     34   →168   12:59     in 3:00
   Cy              230 ░░░▒▒███████···     10     30   →200   17:00     in 3:00
```

**6. Confirm each person out, with their pressure at the door.** At 14:10, give Ana 200, and press `o` and then `y`. The cursor moves to Ben. Do the same for him with 165, and then for Cy with 205.

**7. Press `d` for the debrief,** and `q` to quit. You can print the debrief at any time with the command below, which here also warns that there's no report file:

    tmp/main drill --debrief

```
Name  Team  Inside  Used  Planned  Diff  Predicted  Diff  Left
Ana   Red    10:00   100      100     0        100     0   200
  - way out: 30 predicted, about 30 used
Ben   Red    10:00   115      100   +15        111    +4   165
  - way out: 34 predicted, about 36 used
Cy    Red    10:00    95      100    -5        100    -5   205
  - way out: 30 predicted, about 27 used
```

*Used* is the drop from the entry reading to the exit reading. *Planned* goes by the roster's rate, and *Predicted* is what the board had projected before the exit reading came. A figure that needs a missing reading is shown as `?`. The notes also say who went into their reserve, turned back late, or came out two minutes or more after they were due.

## The keys

| Key | What it does |
|-|-|
| ↑ ↓, Tab | Selects a person, or the next team. |
| Space | Marks a person, for `e` or `s`. |
| `p` | Takes the selected person's pressure. |
| `c` | Corrects the selected person's last reading. |
| `e` | Sends in the team, or just those who are marked. |
| `t` | Records that the team has reached the task. This takes back `b`. |
| `b` | Records that the team has turned back. |
| `g` | Records that the team is going further in. This takes back `t` and `b`. |
| `s` | Splits off those who are marked, or else the selected person, as Red/2, Red/3 and so on. |
| `j` | Puts a part that was split off back in its team. All are then as far in as the furthest. |
| `o`, then `y` | Confirms that the selected person is out. |
| `u` | Puts back someone who isn't out after all. |
| `r`, `d` | Shows the refused reports, or the debrief. |
| `q`, Ctrl-C | Quits, and asks first if anyone is inside. |
| Ctrl-Z | Does nothing, so that it can't stop the calls. |

## Reading the board

*Air* is projected from the person's latest reading, at their rate, which is *Use/m*. That rate is the fastest average between any earlier reading and the latest. The bar shows the reserve (░), the air for the way out (▒) and what's spare (█).

*Return* is the air for the way out, which is taken to be the air used going in. A person must turn back when all that's left is that and the reserve, and *Turn@* is that pressure. *Time* is how long they have until then. It turns yellow for the last two minutes, and then red.

Tired trainees use more air coming out, so the roster may have a line such as `margin 50`. That adds a whole percentage, from 0 to 200, to the air for the way out, rounded up. With a reserve of 60, someone who enters with 300 then turns at 204 and not 180. The top line shows a margin that's above 0.

Once someone has turned back, they're *due out* as long after the turn as their way in lasted. A figure such as →200 is the air that they should have at the door, Return is their air less that, and Time runs to their reserve. Once the whole team has turned back, its heading shows when the first of them is due.

The calls are at the top of every page, and each new one rings the bell. Confirming someone out ends their calls.

| Call | When it's made |
|-|-|
| TURN BACK | A team's time is up, and not all of it has turned back. |
| OVERDUE | A person was due out two minutes ago or more. |
| SHORT OF AIR | A person's air at the door is below half the reserve. |
| ON RESERVE | A person is projected to be breathing their reserve. |
| PRESSURE CHECK | A person's check is due. |

A reading that's higher than an earlier one on the same trip is shown and ignored. One that repeats the last may be from a stuck gauge, so it changes neither the person's air nor their time. [NOTES.md](NOTES.md) has the finer rules.

## Typing and correcting a pressure

`p` and `c` are for the selected person, inside or outside, whoever is marked. Both open a box that takes digits and Backspace. Enter takes the figure as a reading at that second, and Esc or Ctrl-C closes the box. An empty figure, or one above `full`, is refused. While the box is open, the countdowns and calls go on, and the other keys do nothing.

Use `c` when you doubt a reading and have had the gauge read again. Its box names the person's last reading to come that isn't refused or withdrawn, as in "Replaces 27 at 14:03:00". Enter withdraws that reading and takes the new one.

If the gauge gives the same figure again, it may be stuck. So if the person's air is projected from the old reading, that one stands, and the board says that the new one is a repeat. A later `c` with another figure withdraws both.

A slip in `c` can be put right with `c`. Corrections to one person make a *run*, until any other reading that counts comes for that person. If a run comes back to a figure that it replaced, and the air was projected from that reading, the reading stands again and the new figure repeats it.

## The report file

Someone else can take the pressures, by adding lines of `TIME NAME PRESSURE` to reports.txt in the drill's folder. From another terminal, this gives each of team Red a reading of 300:

    for name in Ana Ben Cy; do echo "$(date +%T) $name 300" >> drill/reports.txt; done

The time is local, as HH:MM:SS or HH:MM, and commas may stand for the spaces. Deleting a line doesn't withdraw it. To withdraw it for good, add it again with `void` in front, as in `void 14:03:00 Ana 27`. That works for a typed reading too, given its time to the second.

The board never writes this file, and doesn't need it. Without it the board shows "No reports", and `--debrief` says that it's using only the saved reports. Typed readings count all the same. `--debrief` takes in the lines that came after the board was closed, and lists any that it refuses on standard error.

## Saving

The drill is saved in the folder's record.json as it goes, so `tmp/main drill` resumes it. A board keeps to the folder that it opened, even if that's renamed or another takes its name. If it can't save, it shows NOT SAVED and keeps trying, and if it still can't when you quit, it prints the record.

## Limits

These can show **more time or air than a person has:**

- **A gauge that's all but stuck is believed.** After 250, 250 and then 249, the warning goes and the countdown can jump by many minutes. If you doubt the 249, void it.
- **Voiding the first of two equal readings makes the second count as new,** even if the gauge is stuck. Void the second as well, unless you trust it.
- **Another reading ends a run of corrections, even while the box is open.** If a line comes between a slip in `c` and its correction, the reading that the slip replaced stays withdrawn, and a stuck gauge can gain time. Add that reading to the file again, timed a second later.
- **A stuck gauge is trusted again on the next trip.** Change it before the person goes back in.
- **A drop in under a minute is spread over a minute,** so 30 used in 20 seconds shows as 30 a minute and not 90. Ask for another reading a minute later.
- **A time without seconds can replace the entry reading.** `14:00 Ana 280` is taken as 14:00:00, even if she entered at 14:00:05 and read it later. Always give the seconds.
- **A line that `c` withdrew is dropped in silence if it's sent again.** Enter that figure with `c`, or send it with another time.
- **Someone who is put back with `u` after their team has turned keeps their old way in,** even if the team went further. Press `u` before `b`, or else go by a teammate's Return.
- **`j` always joins the first part of a team.** If Red/3 meets Red/2, leave them apart on the board, and press `g`, `t` or `b` for each.
- **A stray `g` or `u` can't be taken back, and neither asks first.** Pressing `b` again after `g` makes the team due out later, which delays OVERDUE. Confirming someone out again after `u` moves their time out, and can lose their exit reading.
- **Once the computer's clock has been set back, time can go uncounted** while it sleeps or the board is closed. Keep it awake, with the board open.

These can **call a team early, or lose a person's readings:**

- **A slip that's answered with `p` needs a `void`.** If you type 27 and then 260 with `p`, the 260 is ignored as higher, and `c` can no longer reach the 27. Void the 27 in reports.txt.
- **A correction is timed at Enter,** so a late `c` can leave someone with no entry or exit reading. Correct it at once, or add the right figure to the file with the time that it was read.
- **A forgotten reading of a new cylinder leaves the exit reading as the next entry reading,** and the true ones are then ignored as higher. Add the new cylinder's reading to the file, timed between the exit reading and the entry.
- **Shortening `check` during a drill can take away entry readings.** Change it between drills.
- **`#` in a name begins a comment.** `team Red: Recruit #1, Recruit #2` gives a team of one, with no warning. Leave `#` out of names.
- **Someone who was taken off the roster while inside leaves the board once they're out.** Take their exit reading before you confirm them out, or put them back on the roster.

These affect **only the debrief:**

- **`--debrief` can refuse an exit reading after the clock was set back,** as being in the future. Take the exit readings before you quit, or print the debrief again once the computer's clock has passed their time.
- **A later reading can pass for the exit reading,** such as a new cylinder's or a drained one's. Void it, or report the exit reading just after you confirm the person out, and before any other.
- **An exit reading that's given twice, before and after the person is confirmed out, flatters Predicted.** Give it once.
- **A missed turn isn't always noted.** There's no note if `b` was never pressed, or if the person had no entry reading when they turned.

## What's proved, and what's only tested

`stet prove` shows that a rule holds for every input, and `stet test --scripts` tries examples and random drills. The proofs cover how the record changes, and how the figures and calls are worked out from it. They don't rule out a crash, since some indexes and arithmetic are only checked as the program runs.

### The three promises

1. **The most limited member.** It's proved that a team's turnaround time is the earliest of its members', and that each team is on the board once, with all of its members who are inside. Drawing that time on the screen is only tested.
2. **Missing reports.** It's proved that with no new report or key, a team's time left falls by exactly the time that passes. Someone with no reading has no time. A missing entry reading never gives more time, unless it would have been lower than the first reading inside. The board can't know if a missed check would have taken time away. That a countdown outlasts a restart, or a clock that's set back, is only tested.
3. **Everyone stays on the board.** It's proved that only confirming a person out ends their time inside, that it ends nobody else's, and that everyone inside is on the board. That each key is for the right person, and that a restart keeps everyone inside, is only tested.

### Also proved

- **Air and time.** Each person's figures come from the roster's rules and their own readings, by the rules here and in NOTES.md. Nobody is credited with more air than any reading on their trip has shown. Until a person's turnaround time, their projected air covers the reserve and the way out.
- **What can't gain time.** A larger margin never gives more time, or more air at the door. Nor does a repeated reading, so long as the first one stands. Silence never raises the air at the door, or ends SHORT OF AIR.
- **Teams.** Splitting changes nothing about a person but their team. `j` and `u` count a person as being as far in as their furthest teammate, with the exceptions in NOTES.md. Nobody at the task has a shorter way in than a teammate there.
- **Calls.** Each call is made exactly when the table above says, and a time due out never moves unless the turn is taken back. Each time that the board looks for new calls, it rings once if there are any, and otherwise not at all.
- **Reports.** No line removes or alters a report, except that a void withdraws the one that it names, for good. No line gives a reading above `full`, or one that's dated later than it came.
- **Typed pressures.** When Enter takes a figure, it counts for that person at that second, and nobody else's readings change. `c` with another figure withdraws the reading that it named. A withdrawn reading counts again only if `c` had replaced it, and now gives the same figure.
- **The debrief.** Every trip is reviewed. Used is the drop between two of the person's own readings, and never an estimate. A reading from inside that's below the reserve is always mentioned once the person is out, unless it was refused or withdrawn. No later report changes the figures that a turn is judged by, unless an earlier build saved that turn.

### Only tested

- The keys and all that's drawn are only tested, including that the board looks for new calls on every frame.
- So is reading the roster and the report file, with their names and dates.
- So is what `c` does with the same figure, and which reading stands again after a slip, including that neither gains time.
- So is the rule that the higher of two readings with the same time never gives more time.
- So is the rest of the debrief: Planned, Predicted, which readings could be the exit reading, the size of a shortfall, the other notes and the table.
- So are saving and resuming, even after a power cut or with a failing disk, and keeping to a folder that has moved.
