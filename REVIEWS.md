# Reviews

## 2027-01-08, at 3894f9a

I found three bugs, all in the debrief's notes on the turn and the way out. I found none in the countdowns, the calls, who is inside, or saving.

### What I tried
- The built program in a terminal: README.md's first drill, clicks and pastes while the box or a question was open, a 200-digit figure, long and non-Latin names, kPa with `margin 200`, and seven settings of TZ.
- Its files: odd report lines (CRLF, a BOM, control codes, bad UTF-8, future times), a pipe as reports.txt, a record that was cut short or empty, a second board through a link, the folder moved while in use, a hang-up just after a key, and a roster changed with people inside.
- 200 people and 40,000 reports. `--debrief` took 0.7 s, and keys answered in about 0.1 s.
- Timed drills through a `Session`, which gave the figures below, and random runs of 60 keys with restarts. Nothing panicked, and no restart changed the board or the debrief.

In the cases below, the rules are full 300, reserve 60, rate 10 and check 5. Unless it says otherwise, Ana has 300 typed at 14:00:00 and enters alone in that second.

### Bugs, worst first

**1. The debrief says that someone turned back late, when they turned before the board's countdown ended.**
- Input: `b` at 14:10:20, while the board shows TURN BACK IN 1:40 and Return 104. The line `14:10 Ana 150` comes at 14:10:40. She's out at 14:18:00, with 70.
- Right answer: no note of a late turn, and 104 predicted. NOTES.md says "A turn is judged by the way out that the board showed then".
- The program: "turned back 2:20 late" and "way out: 155 predicted".
- It happens with `c` too. Type 230 at 14:10:00, and press `b` at 14:15:00, at TURN BACK IN 2:08 and Return 106. Enter 188 with `c` at 14:16:00. She's out at 14:28:00, with 100. The debrief has "turned back 3:00 late" and "way out: 150 predicted". TURN BACK was never called in either case.

**2. The debrief says that a way out of several minutes used no air.**
- Input: `t` at 14:02:00, 230 typed at 14:05:00, and `b` at 14:09:30. She's out at 14:11:30, with 170. No check is missed, and no reading is a repeat.
- Right answer: about 18, since her last two readings show 60 used in 6:30 and the way out took 2:00, or else no figure. It can't be 0, and this is the figure that an academy would choose its margin by.
- The program: "way out: 29 predicted, about 0 used".

**3. The debrief gives a predicted way out that the board never showed.**
- Input: 200 typed at 14:02:00, and `b` at 14:08:00, while the board shows Return 300. She's out at 14:14:00, with 40.
- Right answer: 300 predicted, by the rule in bug 1. With no margin, the way out is the air used going in, and she took in only 300.
- The program: "way out: 400 predicted".

### For the owner to decide
Each of these follows README.md, NOTES.md or the ticket, but could hurt someone. I saw them all. The first four can show more time or air than a person has.

1. **A slip in `c` lets a stuck gauge gain time.** 250 is typed at 14:05. At 14:10 the gauge still shows 250, and the countdown is 2:00. The instructor slips and enters 25 with `c`, and five seconds later 250 with `c`. The countdown is now 14:00, with no warning. Rule 8 is against that, but rule 15 keeps the first 250 withdrawn. Which should win?
2. **A gauge that's all but stuck is believed.** With 250 at 14:05, 250 at 14:10 and 249 at 14:11, the stuck warning goes, and the countdown jumps from 1:00 to 13:48.
3. **Someone who is put back after their team has turned keeps their old way in.** Ana and Ben enter, and reach the task at 14:02. At 14:03 Ben is confirmed out by mistake, and `g` is pressed. `b` is pressed at 14:10, and then `u` for Ben. He's shown at the task with Return 20, and Ana beside him has 98.
4. **A drop in under a minute is understated.** 270 at 14:00:20 is 90 a minute, and is shown as 30.
5. **`p` can put a slip out of the reach of `c`.** Type 27 at 14:03, and then 270 with `p`. The 270 is ignored as higher, and `c` now only ever replaces that. TURN BACK and ON RESERVE stay, and every true reading is ignored, until a void line is written from a second terminal.
6. **`c` can lose an entry or exit reading, and the box doesn't warn of it.** Entering 270 with `c` at 14:00:10 leaves her with no entry reading, and a countdown of 3:00. If she's out at 14:18, and an exit reading of 11 is corrected to 110 at 14:24, the debrief has "no exit reading". README.md warns only of the first.
7. **A stray `u` or `g` can't be taken back, and neither asks first.** She's out on time at 14:12, with 180. After `u`, `o` and `y` at 14:30, her Used is `?` and she's "out 18:00 after due". After `t` at 14:04 and `b` at 14:10, `g` and `b` at 14:11 move her time due out from 14:14 to 14:22, and OVERDUE with it.
8. **A `#` in a name drops the rest of the team.** `team Red: Recruit #1, Recruit #2` gives a team of one, named Recruit, with no warning.
9. **Someone who was taken off the roster while inside vanishes once they're out.** They can't be selected for `p` or `u`. Their exit line is refused, so an exit reading of 50 brings no note about the reserve.
