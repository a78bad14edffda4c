// The screen as a whole: its calls, its pages, its questions and its columns. The view_*.tests
// beside this file take one subject each.
import ./desk { Desk, down, end_column, is_lined_up, line_with, with_red_of }
import ./samples { at }

// Each of these people is a team that has to turn back, or has every other call.
fn crowded_desk() -> Desk {
  names: List<Text> = List.filled_by(30, index => "Trainee {index}")
  var desk = with_red_of(names)
  _ = desk.press(0s, "e")
  for name in names[..15] {
    desk.app.select(name)
    desk.app.split()
  }

  desk.app.select(names[15])
  _ = desk.press(12m, "b")
  desk
}

type NameLength = Int where 1 <= it <= 28

type Minutes = Int where 0 <= it <= 999

test "overdue checks are called, the longest overdue first" {
  var desk = Desk(["14:00 Ana 300", "13:59 Ben 300", "14:00 Cy 300", "14:03 Cy 270"])
  _ = desk.press(0s, "e")
  expect not desk.press(4m - 1s).contains("PRESSURE CHECK")
  expect line_with(desk.press(4m), "PRESSURE CHECK") == "PRESSURE CHECK: Ben"
  expect line_with(desk.press(5m), "PRESSURE CHECK") == "PRESSURE CHECK (2): Ben, Ana"
}

test "a team is called while it's out of sight and a question is open" {
  var desk = Desk(size: (80, 14))
  expect desk.press(0s, "e\x1b[F").contains("Next to turn back: Red in 11:00")
  screen = desk.press(23m, "q")
  expect not screen.contains("limited by")
  expect screen.contains("TURN BACK: Red") and screen.contains("ON RESERVE: Ben")
}

test "every call is on every page" {
  var desk = Desk()
  _ = desk.press(0s, "es")
  screen = desk.press(24m, each("", "r", "d"))
  expect screen.lines()[1..4].map(line => copy line.trim()) == [
    "TURN BACK (2): Red, Red/2",
    "ON RESERVE (3): Ben, Cy, Ana",
    "PRESSURE CHECK (3): Ben, Cy, Ana",
  ]
}

test "all five calls fit on 80 by 24, in order, however many are called and whatever is open" {
  var desk = crowded_desk()
  screen = desk.press(30m, each("", "r", "d", "o", "q", "p", "c"))
  for index, call in ["TURN BACK", "OVERDUE", "SHORT OF AIR", "ON RESERVE", "PRESSURE CHECK"] {
    expect screen.lines()[1 + 2 * index].starts_with("{call} ({if index < 3 { 15 } else { 30 }}): ")
  }
}

test "the five calls and every warning leave room for the selected person and the keys" {
  var desk = crowded_desk()
  _ = desk.set_file(30m, "14:30 Zoe 100")
  (desk.app.read_failure, desk.app.save_failure, desk.app.clock_lead) = ("gone", "full", 1h)
  screen = desk.press(30m)
  expect screen.contains("due out 6:00 ago") and line_with(screen, ">").contains(" →0 ")
  expect screen.contains("o out") and screen.contains("clock went back")
}

test "the five calls and every warning leave room for the box and the selected person" {
  var desk = crowded_desk()
  _ = desk.set_file(30m, "14:30 Zoe 100")
  (desk.app.read_failure, desk.app.save_failure, desk.app.clock_lead) = ("gone", "full", 1h)
  screen = desk.press(30m, "p999\r")
  expect screen.contains("Pressure for Trainee 15") and screen.contains("more than a full")
  expect screen.contains("due out 6:00 ago") and screen.contains("clock went back")
}

test "refused lines are listed until they're mended" {
  var desk = Desk()
  desk.app.take_reports(Frozen.of("14:00 Anna 300\n14:00 Dev 3000\n"), at(0s))
  expect line_with(desk.press(0s), "2 refused")
    == "2 refused. Line 2, more than a full cylinder: 14:00 Dev 3000"
  expect desk.press(0s, "r").contains("Line 1, nobody has that name: 14:00 Anna 300")

  desk.app.take_reports(Frozen.of("14:00 Dev 300\n"), at(0s))
  screen = desk.press(0s, "r")
  expect not screen.contains("Line") and line_with(screen, "Dev") == "Dev 300 at 14:00:00"
}

test "the debrief can be read while the calls go on" {
  var desk = Desk(["14:00 Ana 300", "14:09 Ana 200"])
  _ = desk.press(0s, "e")
  screen = desk.press(9m, "oyd")
  expect line_with(screen, "Ana") == "Ana Red 9:00 100 90 +10 90 +10 200"
  expect screen.contains("TURN BACK: Red")
  expect desk.press(9m, "\x1b").contains("limited by")
}

test "quitting asks first while anyone is inside" {
  var desk = Desk()
  expect desk.press(0s, "e" + each("q", "\x03")).contains("Quit with 3 still inside?")
  expect not desk.session.has_quit()
  _ = desk.press(0s, "y")
  expect desk.session.has_quit()
}

test "Ctrl-C closes a question, and doesn't quit past it" {
  var desk = Desk()
  _ = desk.press(0s, "eo\x03")
  expect not desk.session.has_quit() and desk.app.question is none
}

test "no key but y takes anyone off the board, and y takes one" (choices: List<u8>) {
  var desk = Desk()
  _ = desk.press(0s, "e")
  for second, choice in choices.first_items(60) {
    events = desk.session.active_events()
    event = events[choice % events.size]
    inside = desk.app.seats().filter(seat => seat.is_inside)
    desk.session.send_event(event)
    _ = desk.press(20s * second)
    gone = inside.count(
      was => not desk.app.seats().any(seat => seat.is_inside and seat.name == was.name)
    )
    expect gone <= if event == :key(:char('y'), :plain) { 1 } else { 0 }
    expect desk.app.seats().size == 5
  }
}

test "two long names that begin alike can be told apart" {
  var desk = with_red_of(["Firefighter 1", "Firefighter 2"])
  expect line_with(desk.press(0s, "e{down}"), ">").starts_with("> Firefighter 2 300 ")
  expect desk.set_file(0s, "void 14:00 Firefighter 2 300").contains("Firefighter 2 NO READING")
}

test "in 80 columns, each name is whole and so are the figures beside it" (
  lengths: [NameLength; 3],
) {
  names: List<Text> = List.filled_by(3, index => ["x", "y", "é"][index].repeat(lengths[index]))
  var desk = with_red_of(names)
  outside = desk.press(0s)
  expect names.all(name => outside.contains(" {name} "))

  lines = desk.press(0s, "e").lines().map(line => copy line)
  titles = lines.first_where(line => line.contains("Turn@")) else panic("there are titles")
  for name in names {
    row = lines.first_where(line => line.contains(" {name} ") and line.contains("in 5:00"))
    expect row is some(found)
      and end_column(found, " 300") == end_column(titles, " Air")
      and line_with(found, name).ends_with(" 10 0 180 12:00 in 5:00")
  }
}

test "a name that can't fit is cut, and not the figures" {
  var desk = with_red_of(["x".repeat(40)])
  screen = desk.press(0s, "e")
  expect screen.contains("x…    300 ")
    and is_lined_up(screen, ["10", "0", "180", "12:00", "in 5:00"])
}

test "times of over 99 minutes are shown whole, under their titles" {
  var desk = with_red_of(["Ana"])
  _ = desk.press(0s, "e")
  screen = desk.press(2h)
  expect line_with(screen, ">").ends_with(" -108:00 LATE 115:00")
  expect is_lined_up(screen, ["10", "300", "180", "-108:00", "LATE 115:00"])
}

test "in 80 columns, figures are whole and under their titles at any time, scrolling or not" (
  length: NameLength,
  elapsed: Minutes,
  scrolls: Bool,
) {
  name = "x".repeat(length + 1)
  var desk = with_red_of([name], (80, if scrolls { 11 } else { 24 }))
  _ = desk.press(0s, "e")
  screen = desk.press(1m * elapsed)
  check = if elapsed < 5 { "in {5 - elapsed}:00" } else { "LATE {elapsed - 5}:00" }
  expect is_lined_up(screen, ["10", "{min(10 * elapsed, 300)}", "180", "{12 - elapsed}:00", check])
  expect screen.contains(">  {name} ")
}

test "the key help is whole in 80 columns" {
  var desk = Desk()
  expect line_with(desk.press(0s), "q quit")
    == "↑↓ Tab select Space mark p pressure c correct r refused d debrief q quit"
}

test "a screen of any size can be drawn" (columns: u8, rows: u8) {
  var desk = Desk(size: (Int(columns), Int(rows)))
  _ = desk.press(0s, "e")
  _ = desk.press(30m, "o")
}
