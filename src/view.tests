import ./desk {
  Desk, down, end_column, is_lined_up, line_with, notes_on, up, ways_out, with_ana_coming_out,
  with_ana_inside, with_ana_typed_in, with_ben_late, with_red_of,
}
import ./samples { academy_with_margin, app_of, at, line_at }

test "overdue checks are called, the longest overdue first" {
  var desk = Desk(["14:00 Ana 300", "13:59 Ben 300", "14:00 Cy 300", "14:03 Cy 270"])
  _ = desk.press(0s, "e")
  expect not desk.press(4m - 1s).contains("PRESSURE CHECK")
  expect line_with(desk.press(4m), "PRESSURE CHECK") == "PRESSURE CHECK: Ben"
  expect line_with(desk.press(5m), "PRESSURE CHECK") == "PRESSURE CHECK (2): Ben, Ana"
}

test "a team is called while it's out of sight and a question is open" {
  var desk = Desk(size: (80, 14))
  expect desk.press(0s, "e\x1b[F").contains("Next to turn back: Red in 11:00")
  screen = desk.press(23m, "q")
  expect not screen.contains("limited by")
  expect screen.contains("TURN BACK: Red") and screen.contains("ON RESERVE: Ben")
}

test "every call is on every page" {
  var desk = Desk()
  _ = desk.press(0s, "es")
  screen = desk.press(24m, each("", "r", "d"))
  expect screen.lines()[1..4].map(line => copy line.trim()) == [
    "TURN BACK (2): Red, Red/2",
    "ON RESERVE (3): Ben, Cy, Ana",
    "PRESSURE CHECK (3): Ben, Cy, Ana",
  ]
}

test "refused lines are listed until they're mended" {
  var desk = Desk()
  desk.app.take_reports(Frozen.of("14:00 Anna 300\n14:00 Dev 3000\n"), at(0s))
  expect line_with(desk.press(0s), "2 refused")
    == "2 refused. Line 2, more than a full cylinder: 14:00 Dev 3000"
  expect desk.press(0s, "r").contains("Line 1, nobody has that name: 14:00 Anna 300")

  desk.app.take_reports(Frozen.of("14:00 Dev 300\n"), at(0s))
  screen = desk.press(0s, "r")
  expect not screen.contains("Line") and line_with(screen, "Dev") == "Dev 300 at 14:00:00"
}

test "the debrief can be read while the calls go on" {
  var desk = Desk(["14:00 Ana 300", "14:09 Ana 200"])
  _ = desk.press(0s, "e")
  screen = desk.press(9m, "oyd")
  expect line_with(screen, "Ana") == "Ana Red 9:00 100 90 +10 90 +10 200"
  expect screen.contains("TURN BACK: Red")
  expect desk.press(9m, "\x1b").contains("limited by")
}

test "quitting asks first while anyone is inside" {
  var desk = Desk()
  expect desk.press(0s, "e" + each("q", "\x03")).contains("Quit with 3 still inside?")
  expect not desk.session.has_quit()
  _ = desk.press(0s, "y")
  expect desk.session.has_quit()
}

test "Ctrl-C closes a question, and doesn't quit past it" {
  var desk = Desk()
  _ = desk.press(0s, "eo\x03")
  expect not desk.session.has_quit() and desk.app.question is none
}

test "no key but y takes anyone off the board, and y takes one" (choices: List<u8>) {
  var desk = Desk()
  _ = desk.press(0s, "e")
  for second, choice in choices.first_items(60) {
    events = desk.session.active_events()
    event = events[choice % events.size]
    inside = desk.app.seats().filter(seat => seat.is_inside)
    desk.session.send_event(event)
    _ = desk.press(20s * second)
    gone = inside.count(
      was => not desk.app.seats().any(seat => seat.is_inside and seat.name == was.name)
    )
    expect gone <= if event == :key(:char('y'), :plain) { 1 } else { 0 }
    expect desk.app.seats().size == 5
  }
}

test "two long names that begin alike can be told apart" {
  var desk = with_red_of(["Firefighter 1", "Firefighter 2"])
  expect line_with(desk.press(0s, "e{down}"), ">").starts_with("> Firefighter 2 300 ")
  expect desk.set_file(0s, "void 14:00 Firefighter 2 300").contains("Firefighter 2 NO READING")
}

type NameLength = Int where 1 <= it <= 28

test "in 80 columns, each name is whole and so are the figures beside it" (
  lengths: [NameLength; 3],
) {
  names: List<Text> = List.filled_by(3, index => ["x", "y", "é"][index].repeat(lengths[index]))
  var desk = with_red_of(names)
  outside = desk.press(0s)
  expect names.all(name => outside.contains(" {name} "))

  lines = desk.press(0s, "e").lines().map(line => copy line)
  titles = lines.first_where(line => line.contains("Turn@")) else panic("there are titles")
  for name in names {
    row = lines.first_where(line => line.contains(" {name} ") and line.contains("in 5:00"))
    expect row is some(found)
      and end_column(found, " 300") == end_column(titles, " Air")
      and line_with(found, name).ends_with(" 10 0 180 12:00 in 5:00")
  }
}

test "times of over 99 minutes are shown whole, under their titles" {
  var desk = with_red_of(["Ana"])
  _ = desk.press(0s, "e")
  screen = desk.press(2h)
  expect line_with(screen, ">").ends_with(" -108:00 LATE 115:00")
  expect is_lined_up(screen, ["10", "300", "180", "-108:00", "LATE 115:00"])
}

type Minutes = Int where 0 <= it <= 999

test "in 80 columns, figures are whole and under their titles at any time, scrolling or not" (
  length: NameLength,
  elapsed: Minutes,
  scrolls: Bool,
) {
  name = "x".repeat(length + 1)
  var desk = with_red_of([name], (80, if scrolls { 11 } else { 24 }))
  _ = desk.press(0s, "e")
  screen = desk.press(1m * elapsed)
  check = if elapsed < 5 { "in {5 - elapsed}:00" } else { "LATE {elapsed - 5}:00" }
  expect is_lined_up(screen, ["10", "{min(10 * elapsed, 300)}", "180", "{12 - elapsed}:00", check])
  expect screen.contains(">  {name} ")
}

test "a name that can't fit is cut, and not the figures" {
  var desk = with_red_of(["x".repeat(40)])
  screen = desk.press(0s, "e")
  expect screen.contains("x…    300 ")
    and is_lined_up(screen, ["10", "0", "180", "12:00", "in 5:00"])
}

test "a screen of any size can be drawn" (columns: u8, rows: u8) {
  var desk = Desk(size: (Int(columns), Int(rows)))
  _ = desk.press(0s, "e")
  _ = desk.press(30m, "o")
}

// Each of these people is a team that has to turn back, or has every other call.
fn crowded_desk() -> Desk {
  names: List<Text> = List.filled_by(30, index => "Trainee {index}")
  var desk = with_red_of(names)
  _ = desk.press(0s, "e")
  for name in names[..15] {
    desk.app.select(name)
    desk.app.split()
  }

  desk.app.select(names[15])
  _ = desk.press(12m, "b")
  desk
}

test "all five calls fit on 80 by 24, in order, however many are called and whatever is open" {
  var desk = crowded_desk()
  screen = desk.press(30m, each("", "r", "d", "o", "q", "p", "c"))
  for index, call in ["TURN BACK", "OVERDUE", "SHORT OF AIR", "ON RESERVE", "PRESSURE CHECK"] {
    expect screen.lines()[1 + 2 * index].starts_with("{call} ({if index < 3 { 15 } else { 30 }}): ")
  }
}

test "the five calls and every warning leave room for the selected person and the keys" {
  var desk = crowded_desk()
  _ = desk.set_file(30m, "14:30 Zoe 100")
  (desk.app.read_failure, desk.app.save_failure, desk.app.clock_lead) = ("gone", "full", 1h)
  screen = desk.press(30m)
  expect screen.contains("due out 6:00 ago") and line_with(screen, ">").contains(" →0 ")
  expect screen.contains("o out") and screen.contains("clock went back")
}

test "a typed pressure is an entry reading, and the marks outlast it" {
  var desk = Desk([])
  expect desk.press(300ms, " p").contains("Pressure for Ana")
  screen = desk.press(600ms, "300\r")
  expect screen.contains("Took 300 for Ana at 14:00:00.") and not screen.contains("Pressure for")

  inside = desk.press(900ms, "e")
  expect inside.contains("1 inside") and not inside.contains("No reading")
  expect line_with(inside, ">").ends_with(" 180 12:00 in 4:59")
}

test "a typed pressure is timed at Enter, answers a check, outlasts a restart and can be voided" {
  var desk = with_ana_typed_in()
  expect desk.turnaround() == 12m and desk.press(5m).contains("PRESSURE CHECK: Ana")
  _ = desk.press(5m + 50s, "p210")
  _ = desk.press(6m, "\r")
  if each(false, true) { desk.restart() }
  screen = desk.press(6m)
  expect not screen.contains("PRESSURE CHECK") and desk.turnaround() == 8m
  expect line_with(screen, ">").starts_with("> Ana 210 ")
  expect line_with(screen, ">").ends_with(" 15 90 180 2:00 in 5:00")

  expect desk.set_file(6m + 30s, "void 14:06:00 Ana 210").contains("PRESSURE CHECK: Ana")
  expect desk.app.refusals == [] and desk.turnaround() == 12m
}

test "an empty figure, or one above full, is refused, and closing the box leaves all as it was" {
  (figure, reason) = each(
    ("", "Type the pressure first."),
    ("301", "more than a full cylinder"),
    ("999999", "more than a full cylinder"),
    ("99999999999999999999999", "more than a full cylinder"),
  )
  var desk = with_ana_typed_in()
  (before, record) = (desk.press(1m), desk.app.record)
  screen = desk.press(1m, "p{figure}\r")
  expect screen.contains("Pressure for Ana") and screen.contains(reason)
  expect not desk.press(1m, each("1", "\x7f")).contains(reason)
  expect desk.press(1m, each("\x1b", "\x03")) == before and desk.app.record == record
}

test "the box takes digits and Backspace" {
  (keys, figure) = each(("259\x7f0", 250), ("259\x080", 250), ("0", 0), ("\x7f-02x5.0", 250))
  var desk = with_ana_typed_in()
  screen = desk.press(1m, "p{keys}\r")
  expect screen.contains("Took {figure} for Ana")
  expect line_with(screen, ">").starts_with("> Ana {figure} ")
}

test "a figure is for the selected person, whoever is marked" {
  var desk = Desk([])
  screen = desk.press(0s, " {down}p280\r")
  expect line_with(screen, ">") == "> Ben 280 at 14:00:00" and desk.app.marked == ["Ana"]
  expect line_with(screen, "* Ana") == "* Ana · no fresh reading"
}

test "the calls go on while the box is open, and the board's other keys do nothing" {
  var desk = with_ana_typed_in()
  _ = desk.press(5m - 5s, "p24")
  screen = desk.press(5m)
  expect screen.contains("PRESSURE CHECK: Ana") and screen.contains("TURN BACK IN 7:00")
  expect screen.contains("24_")

  click_on_ben = "\x1b[<0;5;8M\x1b[<0;5;8m"
  for keys in ["bq", down, up, "\t", "\x1b[F", " etsgjuoyrdpc", click_on_ben] {
    expect desk.press(5m, keys) == screen
  }

  taken = desk.press(5m, "0\r")
  expect taken.contains("Took 240 for Ana") and taken.contains("Red · going in")
  expect desk.app.selected == "Ana" and not desk.session.has_quit()
  expect line_with(desk.press(5m, click_on_ben), ">").starts_with("> Ben")
}

test "Ctrl-C only closes the box, even with nobody inside" {
  var desk = Desk()
  expect not desk.press(0s, "p1\x03").contains("Pressure for") and not desk.session.has_quit()
}

test "a figure that the file has voided in advance waits in the box for the next second" {
  var desk = with_ana_typed_in()
  _ = desk.set_file(5m, "void 14:06 Ana 210")
  expect desk.press(6m, "p210\r").contains("That can't count at this second. Press Enter again.")
  expect desk.turnaround() == 12m
  expect desk.press(6m + 1s, "\r").contains("Took 210 for Ana at 14:06:01.")
}

test "the five calls and every warning leave room for the box and the selected person" {
  var desk = crowded_desk()
  _ = desk.set_file(30m, "14:30 Zoe 100")
  (desk.app.read_failure, desk.app.save_failure, desk.app.clock_lead) = ("gone", "full", 1h)
  screen = desk.press(30m, "p999\r")
  expect screen.contains("Pressure for Trainee 15") and screen.contains("more than a full")
  expect screen.contains("due out 6:00 ago") and screen.contains("clock went back")
}

test "the key help is whole in 80 columns" {
  var desk = Desk()
  expect line_with(desk.press(0s), "q quit")
    == "↑↓ Tab select Space mark p pressure c correct r refused d debrief q quit"
}

test "c says so if the person has no reading, and opens nothing" {
  var desk = with_ana_typed_in()
  _ = desk.set_file(1m, each("", "14:30 Ben 200", "14:01 Ben 200\nvoid 14:01 Ben 200"))
  screen = desk.press(1m, "{down}c")
  expect screen.contains("Ben has no reading") and not screen.contains("Pressure for")
}

test "c puts right a slip, and the calls stand until it does" {
  var desk = with_ana_typed_in()
  _ = desk.press(3m, "p27\r")
  expect desk.press(3m, "c").contains("Replaces 27 at 14:03:00")
  doubted = desk.press(3m, each("25", "\r", "301\r") + "\x1b")
  expect doubted.contains("TURN BACK: Red") and doubted.contains("ON RESERVE: Ana")

  _ = desk.press(3m + 50s, "c252")
  screen = desk.press(4m, "\r")
  expect screen.contains("Took 252 for Ana at 14:04:00.") and desk.turnaround() == 10m
  expect Calls.new(desk.app.board, at(4m)).list() == []
  expect line_with(screen, ">").starts_with("> Ana 252 ")
  expect line_with(screen, ">").ends_with(" 12 48 180 6:00 in 5:00")
}

test "a line that c has withdrawn stays withdrawn while it's in the file, and isn't refused" {
  var desk = with_ana_typed_in()
  _ = desk.set_file(5m, "14:05:00 Ana 205")
  _ = desk.press(6m, "c240\r")
  if each(false, true) { desk.restart() }
  screen = desk.set_file(6m, "14:05:00 Ana 205\n")
  expect line_with(screen, ">").ends_with(" 10 60 180 6:00 in 5:00")
  expect desk.turnaround() == 12m and desk.app.refusals == []
}

test "c replaces the last reading to come, even if it was ignored" {
  var desk = with_ana_typed_in()
  _ = desk.press(5m, "p240\r")
  expect desk.press(5m + 30s, "p250\r").contains("Ignored 250 at 14:05:30")
  expect desk.press(5m + 40s, "c").contains("Replaces 250 at 14:05:30")
  screen = desk.press(6m, "228\r")
  expect not screen.contains("Ignored") and desk.turnaround() == 10m
  expect line_with(screen, ">").ends_with(" 12 72 180 4:00 in 5:00")

  _ = desk.set_file(6m, "13:06 Ana 90")
  expect desk.press(6m, "c").contains("Replaces 90 at 13:06:00")
}

test "c withdraws just the reading that it named, whatever comes while the box is open" {
  var desk = with_ana_typed_in()
  _ = desk.set_file(3m, "14:03 Ana 27\n14:03 Ben 27")
  _ = desk.press(3m, "c")
  screen = desk.set_file(4m, each("", "void 14:03 Ana 27\n") + "14:04 Ana 260")
  expect screen.contains("Replaces 27 at 14:03:00")
  _ = desk.press(5m, "250\r")
  expect desk.pressures_of("Ana") == [300, 260, 250] and desk.pressures_of("Ben") == [27]
}

test "several figures in one second neither lose the last nor bring back one that was withdrawn" {
  var desk = with_ana_typed_in()
  _ = desk.press(5m, "p250\rc250\r")
  expect desk.pressures_of("Ana") == [300, 250]
  expect desk.press(5m, "c240\rc250\r").contains("Press Enter again")
  expect desk.pressures_of("Ana") == [300, 240]
  expect desk.press(5m + 1s, "\r").contains("the first 250 stands")
  expect desk.pressures_of("Ana") == [300, 250, 250]
}

test "c puts right an exit reading in the debrief" {
  var desk = with_ana_typed_in()
  for (elapsed, keys) in [(6m, "t"), (12m, "b"), (18m, "oy"), (18m + 10s, "p11\r")] {
    _ = desk.press(elapsed, keys)
  }

  expect desk.press(18m + 15s, "d").contains("INTO THE RESERVE")
  screen = desk.press(18m + 20s, "dc110\rd")
  expect line_with(screen, "Ana  ") == "Ana Red 18:00 190 180 +10 180 +10 110"
  expect not screen.contains("RESERVE")
}

test "a stuck gauge gains no time by being read again with c" {
  var desk = with_ana_typed_in()
  _ = desk.press(5m, "p250\r")
  for elapsed in [8m, 10m] {
    screen = desk.press(elapsed, "c250\r")
    expect desk.turnaround() == 12m and screen.contains("hasn't moved since 14:05:00")
    expect screen.contains("It's a repeat, so the first 250 stands.")
    desk.restart()
  }

  expect desk.pressures_of("Ana") == [300, 250, 250]
}

test "c gains no time for a gauge that has been stuck since entry, or is read while wrongly out" {
  var desk = Desk(["13:59 Ana 300", "14:00 Ana 280"])
  _ = desk.press(0s, " e")
  _ = desk.press(4m, each("c280\r", "oy\x1b[Hc280\ru"))
  expect desk.turnaround() == 11m and desk.press(4m).contains("hasn't moved since 14:00:00")
}

test "a slip that c has repeated can still be put right, after a restart too" {
  var desk = with_ana_typed_in()
  _ = desk.press(3m, "p27\r")
  for repeat in 1..=each(1, 2) { _ = desk.press(3m + 10s * repeat, "c27\r") }
  desk.restart()
  expect not desk.press(4m, "c252\r").contains("stands")
  expect desk.pressures_of("Ana") == [300, 252] and desk.turnaround() == 10m
}

test "c withdraws a reading for the same figure if no air is projected from it" {
  var desk = Desk(["13:58 Ana 300"])
  _ = desk.press(0s, "c300\r e")
  _ = desk.set_file(5m, "14:05 Ana 240\n" + each("14:05 Ana 250", "14:06 Ana 250", "13:06 Ana 250"))
  expect not desk.press(6m + 1s, "c250\r").contains("stands")
  expect desk.pressures_of("Ana") == [300, 240, 250]
}

// Ana has 250 at 14:05, and `c` is given 25 at 14:10.
fn with_a_slip() -> Desk {
  var desk = with_ana_typed_in()
  _ = desk.press(5m, "p250\r")
  _ = desk.press(10m, "c25\r")
  desk
}

test "a stuck gauge gains no time from a slip in c that's put right" {
  var desk = with_a_slip()
  if each(false, true) { desk.restart() }
  if each(false, true) { _ = desk.press(10m + 2s, "c205\r") }
  if each(false, true) { desk.restart() }
  expect desk.press(10m + 5s, "c250\r").contains("It's a repeat, so the first 250 stands.")
  if each(false, true) { desk.restart() }
  screen = desk.press(10m + 5s)
  expect line_with(screen, ">").starts_with("> Ana 199 ") and desk.turnaround() == 12m
  expect screen.contains("PRESSURE CHECK: Ana") and screen.contains("hasn't moved since 14:05:00")

  moved = desk.press(11m, "c256\r")
  expect line_with(moved, ">").starts_with("> Ana 256 ") and not moved.contains("hasn't moved")
  expect desk.pressures_of("Ana") == [300, 256]
}

test "an entry reading stands again when a slip in c is put right" {
  var desk = with_ana_typed_in()
  _ = desk.press(5m, "c30\r")
  screen = desk.press(5m + 10s, "c300\r")
  expect line_with(screen, ">").starts_with("> Ana 248 ") and desk.turnaround() == 12m
  expect screen.contains("hasn't moved since 14:00:00") and not screen.contains("No reading")
}

test "a reading that a void names stays withdrawn, even once the line has gone" {
  var desk = with_a_slip()
  _ = desk.set_file(10m + 1s, "void 14:05:00 Ana 250")
  expect desk.app.refusals == []
  _ = desk.set_file(10m + 2s, "")
  desk.restart()
  expect not desk.press(10m + 5s, "c250\r").contains("stands")
  expect desk.pressures_of("Ana") == [300, 250]
}

test "only another reading that counts for that person ends a run of corrections" {
  (lines, stands) = each(
    ("14:10 Ana 260", false),
    ("14:10 Ben 260", true),
    ("14:30 Ana 260", true),
    ("14:10 Ana 260\nvoid 14:10 Ana 260", true),
    ("void 14:10 Ana 25", true),
  )
  var desk = with_a_slip()
  _ = desk.press(10m + 1s, "c")
  _ = desk.set_file(10m + 2s, lines)
  expect desk.press(10m + 5s, "250\r").contains("stands") == stands
  expect desk.pressures_of("Ana") == [300, if stands { 250 } else { 260 }, 250]
}

test "a run of corrections doesn't reach back past p" {
  var desk = with_ana_typed_in()
  for minute, keys in ["p250\r", "c260\r", "p255\rc255\r", "c25\r", "c250\r"] {
    _ = desk.press(5m + 1m * minute, keys)
  }

  expect desk.pressures_of("Ana") == [300, 260, 250]
}

test "a run can come back to any of its figures, and more than once" {
  var desk = with_a_slip()
  _ = desk.press(11m, "c250\r")
  expect desk.press(12m, "c25\r").contains("hasn't moved since 14:10:00")
  expect desk.press(13m, "c250\r").contains("hasn't moved since 14:05:00")
  expect desk.pressures_of("Ana") == [300, 250, 250]
}

test "a reading that no air was projected from doesn't stand again" {
  var desk = with_ana_typed_in()
  for minute, keys in ["p240\r", "p250\r", "c25\r", "c250\r"] {
    expect not desk.press(5m + 1m * minute, keys).contains("stands")
  }

  expect desk.pressures_of("Ana") == [300, 240, 250]
}
