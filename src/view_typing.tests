// On the screen: the box in which a pressure is typed.
import ./desk { Desk, down, line_with, up, with_ana_typed_in }

test "a typed pressure is an entry reading, and the marks outlast it" {
  var desk = Desk([])
  expect desk.press(300ms, " p").contains("Pressure for Ana")
  screen = desk.press(600ms, "300\r")
  expect screen.contains("Took 300 for Ana at 14:00:00.") and not screen.contains("Pressure for")

  inside = desk.press(900ms, "e")
  expect inside.contains("1 inside") and not inside.contains("No reading")
  expect line_with(inside, ">").ends_with(" 180 12:00 in 4:59")
}

test "a typed pressure is timed at Enter, answers a check, outlasts a restart and can be voided" {
  var desk = with_ana_typed_in()
  expect desk.turnaround() == 12m and desk.press(5m).contains("PRESSURE CHECK: Ana")
  _ = desk.press(5m + 50s, "p210")
  _ = desk.press(6m, "\r")
  if each(false, true) { desk.restart() }
  screen = desk.press(6m)
  expect not screen.contains("PRESSURE CHECK") and desk.turnaround() == 8m
  expect line_with(screen, ">").starts_with("> Ana 210 ")
  expect line_with(screen, ">").ends_with(" 15 90 180 2:00 in 5:00")

  expect desk.set_file(6m + 30s, "void 14:06:00 Ana 210").contains("PRESSURE CHECK: Ana")
  expect desk.app.refusals == [] and desk.turnaround() == 12m
}

test "an empty figure, or one above full, is refused, and closing the box leaves all as it was" {
  (figure, reason) = each(
    ("", "Type the pressure first."),
    ("301", "more than a full cylinder"),
    ("999999", "more than a full cylinder"),
    ("99999999999999999999999", "more than a full cylinder"),
  )
  var desk = with_ana_typed_in()
  (before, record) = (desk.press(1m), desk.app.record)
  screen = desk.press(1m, "p{figure}\r")
  expect screen.contains("Pressure for Ana") and screen.contains(reason)
  expect not desk.press(1m, each("1", "\x7f")).contains(reason)
  expect desk.press(1m, each("\x1b", "\x03")) == before and desk.app.record == record
}

test "the box takes digits and Backspace" {
  (keys, figure) = each(("259\x7f0", 250), ("259\x080", 250), ("0", 0), ("\x7f-02x5.0", 250))
  var desk = with_ana_typed_in()
  screen = desk.press(1m, "p{keys}\r")
  expect screen.contains("Took {figure} for Ana")
  expect line_with(screen, ">").starts_with("> Ana {figure} ")
}

test "a figure is for the selected person, whoever is marked" {
  var desk = Desk([])
  screen = desk.press(0s, " {down}p280\r")
  expect line_with(screen, ">") == "> Ben 280 at 14:00:00" and desk.app.marked == ["Ana"]
  expect line_with(screen, "* Ana") == "* Ana · no fresh reading"
}

test "the calls go on while the box is open, and the board's other keys do nothing" {
  var desk = with_ana_typed_in()
  _ = desk.press(5m - 5s, "p24")
  screen = desk.press(5m)
  expect screen.contains("PRESSURE CHECK: Ana") and screen.contains("TURN BACK IN 7:00")
  expect screen.contains("24_")

  click_on_ben = "\x1b[<0;5;8M\x1b[<0;5;8m"
  for keys in ["bq", down, up, "\t", "\x1b[F", " etsgjuoyrdpc", click_on_ben] {
    expect desk.press(5m, keys) == screen
  }

  taken = desk.press(5m, "0\r")
  expect taken.contains("Took 240 for Ana") and taken.contains("Red · going in")
  expect desk.app.selected == "Ana" and not desk.session.has_quit()
  expect line_with(desk.press(5m, click_on_ben), ">").starts_with("> Ben")
}

test "Ctrl-C only closes the box, even with nobody inside" {
  var desk = Desk()
  expect not desk.press(0s, "p1\x03").contains("Pressure for") and not desk.session.has_quit()
}

test "a figure that the file has voided in advance waits in the box for the next second" {
  var desk = with_ana_typed_in()
  _ = desk.set_file(5m, "void 14:06 Ana 210")
  expect desk.press(6m, "p210\r").contains("That can't count at this second. Press Enter again.")
  expect desk.turnaround() == 12m
  expect desk.press(6m + 1s, "\r").contains("Took 210 for Ana at 14:06:01.")
}
