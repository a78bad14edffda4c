// On the screen: a team's countdown, and what entering, splitting, rejoining and coming out do to
// it.
import extra/tui
import ./desk {
  Desk, down, is_lined_up, line_with, up, ways_out, with_ana_typed_in, with_ben_late, with_red_of,
}
import ./samples { at, roster_of }

// Ben uses 15 a minute, and the others 10.
const heavy_ben: [Str] = ["14:00 Ana 300", "14:00 Ben 300", "14:00 Cy 300", "14:01 Ben 285"]

// Returns the color of each piece of the screen that has `text`, from the top down.
fn colors_of(frame: tui.Frame, text: Str) -> List<tui.Color> {
  frame.runs()
    .flat_map(row => row.filter(run => run.text.contains(text)).map(run => run.style.color))
}

test "a team counts down to its most limited member's time" {
  var desk = Desk()
  expect line_with(desk.press(0s, "e"), "Red ·")
    == "TURN BACK IN 11:00 Red · going in · limited by Ben"
  screen = desk.press(4m)
  expect screen.contains("TURN BACK IN 7:00") and screen.contains("14:04:00  3 inside")
  expect line_with(screen, "  Cy") == "Cy 260 ░░░▒▒████████·· 10 40 180 8:00 in 1:00"
  expect desk.press(11m + 5s).contains("TURN BACK NOW -0:05")
}

test "a countdown and a person's Time are yellow for the last two minutes, and then red" {
  (elapsed, left, color) = each(
    (10m - 1s, "2:01", tui.Color.green),
    (10m, "2:00", tui.Color.yellow),
    (12m - 1s, "0:01", tui.Color.yellow),
    (12m, "0:00", tui.Color.red),
  )
  var desk = with_ana_typed_in()
  frame = desk.frame(elapsed)
  expect colors_of(frame, " TURN BACK ") == [color] and colors_of(frame, "  {left}") == [color]
}

test "the rules may be in psi" {
  psi = roster_of("full 4500\nreserve 1500\nrate 150\ncheck 10\nteam Red: Ana, Ben, Cy")
  var desk = Desk([], psi)
  _ = desk.press(0s, " p4500\re")
  screen = desk.press(4m)
  expect line_with(screen, ">").starts_with("> Ana 3900 ")
  expect is_lined_up(screen, ["150", "600", "3000", "6:00", "in 6:00"])
}

test "reaching the task fixes the air for the way out, and g takes that back" {
  var desk = Desk()
  _ = desk.press(0s, "e")
  expect line_with(desk.press(3m, "t"), "Red ·")
    == "TURN BACK IN 16:00 Red · at the task · limited by Ben"
  expect desk.press(4m, "g").contains("TURN BACK IN 7:00")
}

test "teams inside are listed by name, and not as they entered" {
  var desk = Desk()
  screen = desk.press(0s, "es\te")
  headings = screen.lines().filter(line => line.contains("limited by"))
  expect headings.map(line => copy line.words().get(4) else "") == ["Blue", "Red", "Red/2"]
}

test "each part of a split team has its own limit, leg and countdown" {
  var desk = Desk()
  _ = desk.press(0s, "e")
  _ = desk.press(3m, "t")
  screen = desk.press(4m, "{down}s")
  expect line_with(screen, "Red ·") == "TURN BACK IN 17:00 Red · at the task · limited by Ana"
  expect line_with(screen, "Red/2 ·") == "TURN BACK IN 15:00 Red/2 · at the task · limited by Ben"

  deeper = desk.press(4m, "g")
  expect deeper.contains("TURN BACK IN 17:00") and deeper.contains("TURN BACK IN 7:00")
  expect line_with(desk.press(5m, "j"), "Red ·")
    == "TURN BACK IN 6:00 Red · going in · limited by Ben"
}

test "someone who rejoins a team that's going in needs more air for the way out as they go" {
  var desk = Desk(heavy_ben)
  _ = desk.press(0s, "e")
  _ = desk.press(1m, "{down}st")
  expect line_with(desk.press(2m, "j"), "Red ·")
    == "TURN BACK IN 6:00 Red · going in · limited by Ben"
  expect line_with(desk.press(7m, "t"), "Red ·")
    == "TURN BACK IN 2:00 Red · at the task · limited by Ben"
}

test "someone who rejoins a team at a further task keeps the air to come out from there" {
  var desk = Desk(heavy_ben)
  _ = desk.press(0s, "e")
  _ = desk.press(1m, "{down}st")
  _ = desk.press(6m, "\t\tt")
  expect line_with(desk.press(7m, "\tj"), "Red ·")
    == "TURN BACK IN 3:00 Red · at the task · limited by Ben"
}

test "someone who has turned back stays turned back through j and u" {
  var desk = with_red_of(["Ana", "Ben"])
  _ = desk.press(0s, "e")
  _ = desk.press(2m, "t")
  _ = desk.press(3m, "b")
  expect line_with(desk.press(4m, down + each("sj", "oy\tu")), "Red ·")
    == "RESERVE IN 20:00 Red · due out in 1:00 · limited by Ana"
  expect desk.app.board.inside[0].members.map(member => member.trip.leg())
    == [:coming_out, :coming_out]
  expect not desk.press(22m).contains("TURN BACK")
}

test "each person is confirmed out by name" {
  var desk = Desk()
  expect desk.press(0s, "e{down}o").contains("Have you seen Ben come out?")
  expect desk.press(1m, "\r\tn").contains("3 inside")
  expect desk.press(1m, "yoyy").contains("2 inside") and not desk.app.record.drill.is_inside("Ben")
  expect desk.press(1m).contains("limited by Ana")
}

test "u puts back someone who was confirmed out, with the time that they'd have had" {
  var desk = Desk()
  _ = desk.press(0s, "e")
  expect desk.press(1m, "{down}oy").contains("TURN BACK IN 11:00")
  screen = desk.press(2m, "\tu")
  expect screen.contains("3 inside") and screen.contains("TURN BACK IN 9:00")
}

test "someone who wasn't out after all has gone further in with their team" {
  var desk = Desk(heavy_ben)
  _ = desk.press(0s, "e")
  _ = desk.press(1m, "t{down}oyg")
  expect line_with(desk.press(2m, "\tu"), "Red ·")
    == "TURN BACK IN 6:00 Red · going in · limited by Ben"
}

test "someone who entered late keeps the air for their teammate's way in" {
  var desk = with_ben_late(5m + 30s)
  screen = desk.press(6m, "t")
  expect ways_out(screen) == ["60 120", "60 120"]
  expect line_with(screen, "Red ·") == "TURN BACK IN 7:30 Red · at the task · limited by Ben"

  before = copy desk.app.board
  _ = desk.press(7m, "t")
  expect desk.app.board == before
  desk.restart()
  expect desk.app.board == before and desk.app.record.latest_time() == at(6m)

  faster = desk.set_file(7m + 30s, "14:07:30 Ben 170")
  expect ways_out(faster) == ["60 120", "90 150"] and faster.contains("TURN BACK IN 1:20")
}

test "the added time isn't a later arrival, and is kept when the teammate has gone" {
  var desk = with_ben_late(5m + 30s)
  _ = desk.press(6m, "t")
  for (keys, inside) in [("s", 2), ("j", 2), ("{up}oy", 1), ("\tu", 2)] {
    screen = desk.press(12m, keys)
    expect ways_out(screen) == List.filled(inside, "60 120")
    expect line_with(screen, "limited by Ben").starts_with("TURN BACK IN 1:30 ")
  }
}

test "g takes the added time back" {
  var desk = with_ben_late(5m + 30s)
  _ = desk.press(6m, "t")
  screen = desk.press(7m, "g")
  expect ways_out(screen) == ["70 180", "15 130"]
  expect line_with(screen, "Red ·") == "TURN BACK IN 5:00 Red · going in · limited by Ana"
  expect ways_out(desk.press(7m, "st")) == ["70 180", "15 75"]
}

test "someone who enters after the task was reached gets its way in from t, j or u" {
  var desk = with_ben_late(7m, task_before: 6m)
  (apart, together) = each(("", "t"), ("st", "j"), ("{up}oyt", "\tu"))
  if not apart.is_empty() { expect ways_out(desk.press(8m, apart)).last() == "10 70" }
  _ = desk.press(if apart.is_empty() { 8m } else { 10m }, together)
  screen = desk.press(10m)
  expect ways_out(screen) == ["60 120", "60 120"]
  expect line_with(screen, "Red ·") == "TURN BACK IN 5:00 Red · at the task · limited by Ben"
}
