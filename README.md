# Training Air Supply Board

A full-screen terminal board for an instructor outside a firefighter drill. It projects each trainee's remaining air, counts down to when each team must turn back, calls overdue pressure checks, and gives a debrief. Each new call rings the bell.

```
AIR BOARD  14:04:00  3 inside                     reserve 60 · checks every 5:00
Next to turn back: Red in 7:00
────────────────────────────────────────────────────────────────────────────────
   Name            Air                     Use/m Return  Turn@   Time      Check
 TURN BACK IN 7:00       Red · going in · limited by Ben
>  Ana             260 ░░░▒▒▒█████████··     10     40    180   8:00    in 1:00
   Ben             240 ░░░▒▒▒████████···     10     40    170   7:00    in 1:00
   Cy              260 ░░░▒▒▒█████████··     10     40    180   8:00    in 1:00
```

The bar shows the reserve (░), the air for the way out (▒) and what's spare (█). *Return* is the air for the way out, and *Turn@* the pressure at which to turn back. *Time* is how long that person has until then, or until their reserve once they're coming out.

## Running it

Each drill needs a new folder with a roster.txt, which has the teams and the academy's rules. [example/roster.txt](example/roster.txt) explains its lines.

    stet build
    mkdir drill && cp example/roster.txt drill
    tmp/main drill

Whoever takes the pressures adds lines of `TIME NAME PRESSURE` to reports.txt in that folder. Take one for each person before they enter. From another terminal:

    for name in Ana Ben Cy; do echo "$(date +%T) $name 300" >> drill/reports.txt; done

The time is local, as HH:MM or HH:MM:SS, and commas may stand for the spaces. Deleting a line doesn't withdraw it. To do that, add it again with `void` in front, as in `void 14:03 Ana 27`.

| Key | |
|-|-|
| ↑ ↓, Tab | Select a person, or the next team |
| Space | Mark a person, for `e` or `s` |
| `e` | The team enters, or just those who are marked |
| `t` | The team has reached the task |
| `s` | Split off those who are marked, or else the selected person |
| `b` | The team has turned back |
| `o`, then `y` | The selected person is out |
| `g` | The team is going further in. This takes back `t` and `b` |
| `j` | A team that was split off has rejoined |
| `u` | The selected person isn't out after all |
| `r`, `d` | Show the refused reports, or the debrief |
| `q` | Quit |

The drill is saved in the folder's record.json as it goes, so the same command resumes it. To print the debrief:

    tmp/main drill --debrief

## How it works out the time

A person's rate is the fastest average between any earlier reading and their latest. Their air is projected from the latest at that rate. They must turn back when all that's left is the reserve plus the air that they used going in. A reading that repeats the last one may be from a stuck gauge, so it changes none of this. [NOTES.md](NOTES.md) has the finer rules.

## What's proved, and what's only tested

Proved:
- A team's turnaround time is the earliest of its members'.
- A team's time left falls by exactly the time that passes, and with no new report, projected air keeps falling. The board's clock advances by at least the time that the machine has counted, whatever the wall clock does.
- Someone who has never had a reading has no time, and is due a check from the moment they enter. Matching reports to people is only tested.
- Reading the report file never removes a report that has come, or changes its time or pressure. Only a void line withdraws one.
- No action on the drill but confirming a person out ends their time inside, and that ends nobody else's. Everyone inside is in their team on the board, and no team is there twice. Splitting and rejoining change nothing about a person but their team.
- Of the readings that are picked to project a trip from, none repeats the pressure of the entry reading or of an earlier one on that trip. Putting the reports in order first is only tested, and so is that the other readings are all used.
- Until a person's turnaround time, their projected air covers the reserve and the way out. After it, it doesn't, unless the board has cut their time short for a missing entry reading. Estimating their rate and the air that they used going in is only tested.
- If a member who hasn't turned back has reached their turnaround time, their team is among the calls, and so is everyone whose check is due. Working out when a check is due is only tested.
- Any actual use in the debrief is the entry reading less a later one. Picking those readings is only tested.

Only tested: parsing the roster and the reports, that a missing entry reading never gives more time, when a repeat answers a check or brings a warning, the bell, the keys, all that's drawn, the rest of the debrief, and saving and resuming, including after a power cut or with a failing disk. Indexes and arithmetic that aren't proved safe are checked at run time.
