// On the screen: the margin, the reserve, the time due out, the air at the door and their calls.
import ./desk {
  Desk, down, is_lined_up, line_with, up, ways_out, with_ana_coming_out, with_ana_inside,
  with_ben_late,
}

test "the top line shows a margin that's above 0" {
  expect line_with(with_ana_inside(50).press(0s), "AIR BOARD")
    == "AIR BOARD 14:00:00 1 inside margin 50% · reserve 60 · checks every 5:00"
  expect not with_ana_inside(0).press(0s).contains("margin")
}

test "the margin adds to the air for the way out, going in and at the task" {
  var desk = with_ana_inside(50)
  expect line_with(desk.press(4m), ">") == "> Ana 260 ░░░▒▒▒███████·· 10 60 204 5:36 in 1:00"
  screen = desk.press(6m, "t")
  expect ways_out(screen) == ["90 150"] and screen.contains("TURN BACK IN 9:00")
}

test "figures with a margin are rounded up" {
  expect ways_out(with_ana_inside(25).press(4m)) == ["50 194"]
  expect ways_out(with_ana_inside(33).press(6m, "t")) == ["80 140"]
}

test "the way out may need more than a cylinder, though nobody used more than that going in" {
  var desk = with_ana_inside(200)
  expect ways_out(desk.press(12m)) == ["360 240"]
  expect line_with(desk.press(1h), ">").contains(" 10 900 240 ")
}

test "a team that's coming out counts down to its reserve" {
  var desk = Desk()
  _ = desk.press(0s, "e")
  expect line_with(desk.press(10m, "b"), "Red ·")
    == "RESERVE IN 12:00 Red · due out in 10:00 · limited by Ben"
  expect desk.press(23m).contains("ON RESERVE -1:00")
}

test "the first to reach their reserve needn't be the one who limited the turn" {
  var desk =
    Desk(["14:00 Ana 300", "14:04 Ana 220", "14:10 Ana 190", "14:00 Ben 260", "14:00 Cy 300"])
  _ = desk.press(0s, "e")
  _ = desk.press(4m, "t")
  expect line_with(desk.press(10m), "Red ·")
    == "TURN BACK IN 4:32 Red · at the task · limited by Ana"

  screen = desk.press(10m, "b")
  expect line_with(screen, "Red ·") == "RESERVE IN 10:00 Red · due out in 4:00 · limited by Ben"
  expect line_with(screen, ">").ends_with(" 11 80 →110 11:49 in 5:00")
}

test "the countdown to the reserve is cut short too if there's no entry reading" {
  var desk = Desk(["14:05 Ana 250"])
  _ = desk.press(0s, " e")
  screen = desk.press(5m, "b")
  expect screen.contains("RESERVE IN 14:00") and line_with(screen, ">").ends_with(" 14:00 in 5:00")
}

test "the heading says when a team is due out, whatever the margin" {
  var desk = with_ana_coming_out(each(0, 50))
  expect line_with(desk.press(14m), "Red ·")
    == "RESERVE IN 10:00 Red · due out in 4:00 · limited by Ana"
  expect desk.press(18m + 30s).contains("Red · due out 0:30 ago · limited by Ana")
}

test "the heading goes by the member who is due earliest" {
  var desk = with_ben_late(1m)
  expect desk.press(4m, "b").contains("due out in 3:00")
  expect desk.press(4m, "oy").contains("due out in 4:00")
}

test "the time due out has a teammate's added time, and outlasts b, s, j, u and a restart" {
  var desk = with_ben_late(5m + 30s)
  _ = desk.press(6m, "t")
  expect desk.press(10m, "b").contains("due out in 6:00")
  for (keys, teams) in [("b", 1), ("s", 2), ("j", 1), ("oy\tu", 1)] {
    _ = desk.press(11m, keys)
    desk.restart()
    screen = desk.press(11m, down)
    expect screen.count("due out in 5:00") == teams and screen.contains("2 inside")
  }
}

test "taking back a turn takes away the time due out, and a later b starts afresh" {
  (key, expected) = each(("g", "11:30"), ("t", "11:00"))
  var desk = with_ana_inside()
  expect desk.press(4m, "b").contains("due out in 4:00")
  expect not desk.press(11m, key).contains("due out")
  expect desk.press(11m + 30s, "b").contains("due out in {expected}")
}

test "someone is overdue from two minutes after they're due out, whatever is reported" {
  var desk = with_ana_coming_out(reports: [each("14:00 Ana 300", "14:05 Ana 250", "")])
  expect not desk.press(20m - 1us).contains("OVERDUE")
  expect line_with(desk.press(20m), "OVERDUE") == "OVERDUE: Ana"
  expect desk.set_file(20m + 30s, "14:20:30 Ana 95").contains("OVERDUE: Ana")
  expect not desk.press(21m, each("oy", "g", "t")).contains("OVERDUE")
}

test "each person is overdue until they're out, and at once if they're put back" {
  var desk = with_ben_late(5m + 30s)
  _ = desk.press(6m, "t")
  _ = desk.press(10m, "b")
  _ = desk.press(16m, "{up}oy")
  expect line_with(desk.press(18m), "OVERDUE") == "OVERDUE: Ben"
  expect line_with(desk.press(19m, "\tu"), "OVERDUE") == "OVERDUE (2): Ana, Ben"
}

test "someone is still overdue when a teammate enters after them" {
  var desk = with_ana_coming_out()
  screen = desk.press(20m, "\t e")
  expect screen.contains("Red · going in") and line_with(screen, "OVERDUE") == "OVERDUE: Ana"
}

test "someone who has turned back shows their air at the door, and needs the rest to get there" {
  var desk = with_ana_coming_out()
  expect line_with(desk.press(14m), ">") == "> Ana 160 ░░░▒▒███······· 10 40 →120 10:00 LATE 9:00"
  expect line_with(desk.press(18m + 30s), ">")
    == "> Ana 115 ░░░███········· 10 0 →115 5:30 LATE 13:30"
  expect is_lined_up(desk.press(1h), ["10", "0", "→0", "-36:00", "LATE 55:00"])
  expect ways_out(with_ana_coming_out(50).press(12m)) == ["90 →90"]
}

test "a rest at the task doesn't make the way out cheaper than the way in" {
  var desk = with_ana_inside(reports: ["14:00 Ana 300", "14:05 Ana 200", "14:10 Ana 180"])
  _ = desk.press(5m, "t")
  turning = desk.press(10m, "b")
  expect turning.contains("due out in 5:00") and ways_out(turning) == ["100 →80"]
  expect ways_out(desk.press(12m)) == ["76 →80"]
  expect ways_out(desk.set_file(12m, "14:12:00 Ana 156")) == ["60 →96"]
}

test "the air at the door allows for a teammate's way in, through b, s, j and a restart" {
  var desk = with_ben_late(5m + 30s)
  _ = desk.press(6m, "t")
  expect ways_out(desk.press(10m, "b")) == ["60 →140", "60 →95"]
  for key in ["b", "s", "j"] {
    expect ways_out(desk.press(11m, key)) == ["50 →140", "50 →95"]
  }

  desk.restart()
  expect ways_out(desk.press(11m)) == ["50 →140", "50 →95"]
}

test "g takes away the air at the door, and a later b works it out afresh" {
  var desk = with_ana_inside()
  expect ways_out(desk.press(4m, "b")) == ["40 →220"]
  expect not desk.press(10m - 1s).contains("OVERDUE") and desk.press(10m).contains("OVERDUE: Ana")
  screen = desk.press(11m, "g")
  expect ways_out(screen) == ["110 180"] and not screen.contains("OVERDUE")
  expect ways_out(desk.press(11m + 30s, "b")) == ["115 →70"]
}

test "with no entry reading, the air at the door allows for a gauge that was stuck from the start" {
  screen = with_ana_coming_out(reports: ["14:05 Ana 250"]).press(12m)
  expect line_with(screen, ">").starts_with("> Ana 180 ") and ways_out(screen) == ["110 →70"]
}

test "a repeat doesn't end SHORT OF AIR, but a new reading can" {
  var desk = with_ana_coming_out()
  low = desk.set_file(13m, "14:13:00 Ana 92")
  expect ways_out(low) == ["80 →12"] and line_with(low, "SHORT") == "SHORT OF AIR: Ana"
  repeated = desk.set_file(14m, "14:14:00 Ana 92")
  expect repeated.contains(" →12 ") and repeated.contains("SHORT OF AIR: Ana")
  easier = desk.set_file(16m, "14:16:00 Ana 76")
  expect easier.contains(" →44 ") and not easier.contains("SHORT")
}

test "half the reserve isn't short, until being late uses some of it" {
  var desk = with_ana_coming_out()
  _ = desk.set_file(13m, "14:13:00 Ana 105")
  (due_soon, late) = (desk.press(17m), desk.press(18m + 20s))
  expect due_soon.contains(" →30 ") and not due_soon.contains("SHORT")
  expect late.contains(" →25 ") and late.contains("SHORT OF AIR: Ana")
  expect not desk.press(19m, each("oy", "g", "t")).contains("SHORT")
}

test "someone with no reading is never short of air" {
  screen = with_ana_coming_out(reports: []).press(each(12m, 20m, 2h))
  expect screen.contains("NO READING") and not screen.contains("→") and not screen.contains("SHORT")
}
