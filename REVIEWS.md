# Reviews

## 2027-01-08, at 3894f9a

I found three bugs, all in the debrief's notes on the turn and the way out. I found none in the countdowns, the calls, who is inside, or saving.

### What I tried
- The built program in a terminal: README.md's first drill, clicks and pastes while the box or a question was open, a 200-digit figure, long and non-Latin names, kPa with `margin 200`, and seven settings of TZ.
- Its files: odd report lines (CRLF, a BOM, control codes, bad UTF-8, future times), a pipe as reports.txt, a record that was cut short or empty, a second board through a link, the folder moved while in use, a hang-up just after a key, and a roster changed with people inside.
- 200 people and 40,000 reports. `--debrief` took 0.7 s, and keys answered in about 0.1 s.
- Timed drills through a `Session`, which gave the figures below, and random runs of 60 keys with restarts. Nothing panicked, and no restart changed the board or the debrief.

In the cases below, the rules are full 300, reserve 60, rate 10 and check 5. Unless it says otherwise, Ana has 300 typed at 14:00:00 and enters alone in that second.

### Bugs, worst first

**1. The debrief says that someone turned back late, when they turned before the board's countdown ended.**
- Input: `b` at 14:10:20, while the board shows TURN BACK IN 1:40 and Return 104. The line `14:10 Ana 150` comes at 14:10:40. She's out at 14:18:00, with 70.
- Right answer: no note of a late turn, and 104 predicted. NOTES.md says "A turn is judged by the way out that the board showed then".
- The program: "turned back 2:20 late" and "way out: 155 predicted".
- It happens with `c` too. Type 230 at 14:10:00, and press `b` at 14:15:00, at TURN BACK IN 2:08 and Return 106. Enter 188 with `c` at 14:16:00. She's out at 14:28:00, with 100. The debrief has "turned back 3:00 late" and "way out: 150 predicted". TURN BACK was never called in either case.

**2. The debrief says that a way out of several minutes used no air.**
- Input: `t` at 14:02:00, 230 typed at 14:05:00, and `b` at 14:09:30. She's out at 14:11:30, with 170. No check is missed, and no reading is a repeat.
- Right answer: about 18, since her last two readings show 60 used in 6:30 and the way out took 2:00, or else no figure. It can't be 0, and this is the figure that an academy would choose its margin by.
- The program: "way out: 29 predicted, about 0 used".

**3. The debrief gives a predicted way out that the board never showed.**
- Input: 200 typed at 14:02:00, and `b` at 14:08:00, while the board shows Return 300. She's out at 14:14:00, with 40.
- Right answer: 300 predicted, by the rule in bug 1. With no margin, the way out is the air used going in, and she took in only 300.
- The program: "way out: 400 predicted".

### For the owner to decide
Each of these follows README.md, NOTES.md or the ticket, but could hurt someone. I saw them all. The first four can show more time or air than a person has.

1. **A slip in `c` lets a stuck gauge gain time.** 250 is typed at 14:05. At 14:10 the gauge still shows 250, and the countdown is 2:00. The instructor slips and enters 25 with `c`, and five seconds later 250 with `c`. The countdown is now 14:00, with no warning. Rule 8 is against that, but rule 15 keeps the first 250 withdrawn. Which should win?
2. **A gauge that's all but stuck is believed.** With 250 at 14:05, 250 at 14:10 and 249 at 14:11, the stuck warning goes, and the countdown jumps from 1:00 to 13:48.
3. **Someone who is put back after their team has turned keeps their old way in.** Ana and Ben enter, and reach the task at 14:02. At 14:03 Ben is confirmed out by mistake, and `g` is pressed. `b` is pressed at 14:10, and then `u` for Ben. He's shown at the task with Return 20, and Ana beside him has 98.
4. **A drop in under a minute is understated.** 270 at 14:00:20 is 90 a minute, and is shown as 30.
5. **`p` can put a slip out of the reach of `c`.** Type 27 at 14:03, and then 270 with `p`. The 270 is ignored as higher, and `c` now only ever replaces that. TURN BACK and ON RESERVE stay, and every true reading is ignored, until a void line is written from a second terminal.
6. **`c` can lose an entry or exit reading, and the box doesn't warn of it.** Entering 270 with `c` at 14:00:10 leaves her with no entry reading, and a countdown of 3:00. If she's out at 14:18, and an exit reading of 11 is corrected to 110 at 14:24, the debrief has "no exit reading". README.md warns only of the first.
7. **A stray `u` or `g` can't be taken back, and neither asks first.** She's out on time at 14:12, with 180. After `u`, `o` and `y` at 14:30, her Used is `?` and she's "out 18:00 after due". After `t` at 14:04 and `b` at 14:10, `g` and `b` at 14:11 move her time due out from 14:14 to 14:22, and OVERDUE with it.
8. **A `#` in a name drops the rest of the team.** `team Red: Recruit #1, Recruit #2` gives a team of one, named Recruit, with no warning.
9. **Someone who was taken off the roster while inside vanishes once they're out.** They can't be selected for `p` or `u`. Their exit line is refused, so an exit reading of 50 brings no note about the reserve.

## 2027-01-08, second review, at 20d775b

I looked where the review above didn't, and found two more bugs. One loses a whole drill's record, and the other is in the printed debrief. I didn't try the three above again, and the code hasn't changed since.

### What I tried
- The built program in a terminal: a folder replaced, and a link pointed elsewhere, while a board was open on it; Ctrl-Z, and then `fg` or a hang-up; rules changed between runs; 40,000 refused lines; and screens from 80 by 24 down to 1 by 1.
- Folders saved by three earlier builds (3301e87, a000e4f's parent and 1e2c2d7), with a void, a refused line and people inside. All opened correctly.
- `main` on a simulated machine, with the clock set back and then a sleep or a printed debrief.
- Timed drills through a `Session`: second trips, a team in three parts, times without seconds, several readings at the door, and the gaps that README.md and NOTES.md name.

The rules, and Ana's entry, are as in the review above.

### Bugs, worst first

**1. Quitting a board that was left open overwrites another drill's record.**
- Input: run a drill in `drill` with Ana, and leave its board open on the debrief. In another terminal, run `mv drill morning`, and make a new `drill` with a roster. Run a second drill there with Ben, and quit it. `--debrief` now shows Ben's trip. Then press `q` on the first board.
- Right answer: `drill` still has Ben's trip. The first board was opened on another folder, and NOTES.md's rule 15 says that a figure that was taken stays taken. Either board could also have refused to go on.
- The program: both boards run and end with no warning. `drill`'s debrief now has only Ana's morning trip. Ben's trip and readings are in neither folder.
- It happens with a link too, as when `today` is pointed at a new folder for each drill. I quit the second board with Ben inside, quit the first, and started the second again. It showed "0 inside", with Ben outside, against rule 3.

**2. After the clock is set back, `--debrief` refuses an exit reading that the board takes.**
- Input: Ana enters with 300 at 09:00:00, and the computer's clock is set back an hour. The board says "Time reports by the board's clock". She's confirmed out at 09:04:01 by that clock, and the board is quit. Add `09:04:02 Ana 50` to reports.txt, and run `--debrief`.
- Right answer: Used 250, Left 50 and "10 INTO THE RESERVE". README.md says that `--debrief` takes in the reports that came after the board was closed, and this one is timed as the board asked. The board shows just that if it's opened again.
- The program: Used `?`, "no exit reading" and nothing about the reserve. Standard error has "its time was in the future".

### For the owner to decide
I saw each of these. The first six can show more time or air than a person has, or leave a call unmade.

1. **A time without seconds can replace the entry reading.** 300 is typed at 14:00:00, and she enters at 14:00:05. The line `14:00 Ana 280` comes at 14:00:55. With no warning, she's taken to have entered with 280, and has Turn@ 170 and 10:10 left. With `14:00:55` she has Turn@ 180 and 5:00.
2. **A stuck gauge is trusted again on the next trip.** It shows 250 at 14:05 and 14:10, and the board warns of it. She's out at 14:18, when her air is projected at 120, and it still shows 250. She enters again at 14:19, with air 250, 9:30 left and no warning.
3. **`j` can't put a third part back with the second.** Red is at the task from 14:02. Ben and Cy go further in as Red/2, and Ben stops at 14:05 as Red/3. At 14:09 he catches up with Cy, but `j` puts him with Ana, at the task. He has 8:00 and Return 50, while Cy has 3:00 and Return 90.
4. **Ctrl-Z stops the board without asking, even with people inside.** Nothing is called or rung until `fg`, and neither README.md nor NOTES.md mentions the key. An entry that was made just before it also stayed unsaved while the board was stopped, though a hang-up then saved it.
5. **Once the clock has been set back, a laptop's sleep isn't counted in full.** Red has 10:58, the clock goes back 5 minutes, and then there's a sleep of 10, which I simulated. Red has 5:57 and not 0:57, and the warning about the clock has gone. NOTES.md gives this limit only for a board that was closed.
6. **A line that `c` withdrew is dropped in silence if it's sent again.** `14:05 Ana 205` is wrongly replaced by 250 at 14:05:20, and the reporter adds the same line again at 14:05:40. It neither counts nor is refused, and she's shown with 246. After a `void` line it would be refused.
7. **The debrief can leave out a missed turn.** She's called to turn back at 14:12, `b` is never pressed, and she's out at 14:22 with 80. There's no note at all. Someone with no entry reading who turns at "TURN BACK NOW -6:00" gets only "no entry reading".
8. **A later reading can pass for the exit reading.** If she's out at 14:26 with no other reading, a fresh cylinder's 290 gives Used 10, as README.md warns. It also happens when the exit reading does come first, as README.md asks: with 110 at 14:17:50 and out at 14:18, a 0 at 14:22 from the drained set gives Used 300 and "60 INTO THE RESERVE".
9. **Giving the exit reading twice flatters the board's prediction.** With 250 at 14:05, 110 at 14:17:50 and out at 14:18, Predicted is 179 and its Diff +11. Another 110 at 14:18:10 makes them 192 and -2.
10. **A forgotten reading after a change of cylinder can't be put right with the keys.** She's out at 14:18 with 110, and enters at 14:21 with a fresh cylinder. The 110 is her entry reading, so her team is called back at 14:23:30. Her true readings are ignored as higher, with `p` or `c`.
11. **Shortening `check` during a drill can take away entry readings.** With one from three minutes before entry, a restart with `check 2` turns 9:29 left into NO READING and TURN BACK.
