// On the screen: what `c` replaces, what it does with the same figure, and runs of corrections.
import ./calls { Calls }
import ./desk { Desk, down, line_with, with_ana_typed_in }
import ./samples { at }

// Ana has 250 at 14:05, and `c` is given 25 at 14:10.
fn with_a_slip() -> Desk {
  var desk = with_ana_typed_in()
  _ = desk.press(5m, "p250\r")
  _ = desk.press(10m, "c25\r")
  desk
}

test "c says so if the person has no reading, and opens nothing" {
  var desk = with_ana_typed_in()
  _ = desk.set_file(1m, each("", "14:30 Ben 200", "14:01 Ben 200\nvoid 14:01 Ben 200"))
  screen = desk.press(1m, "{down}c")
  expect screen.contains("Ben has no reading") and not screen.contains("Pressure for")
}

test "c puts right a slip, and the calls stand until it does" {
  var desk = with_ana_typed_in()
  _ = desk.press(3m, "p27\r")
  expect desk.press(3m, "c").contains("Replaces 27 at 14:03:00")
  unchanged = desk.press(3m, each("25", "\r", "301\r") + "\x1b")
  expect unchanged.contains("TURN BACK: Red") and unchanged.contains("ON RESERVE: Ana")

  _ = desk.press(3m + 50s, "c252")
  screen = desk.press(4m, "\r")
  expect screen.contains("Took 252 for Ana at 14:04:00.") and desk.turnaround() == 10m
  expect Calls.new(desk.app.board, at(4m)).list() == []
  expect line_with(screen, ">").starts_with("> Ana 252 ")
  expect line_with(screen, ">").ends_with(" 12 48 180 6:00 in 5:00")
}

test "a line that c has withdrawn stays withdrawn while it's in the file, and isn't refused" {
  var desk = with_ana_typed_in()
  _ = desk.set_file(5m, "14:05:00 Ana 205")
  _ = desk.press(6m, "c240\r")
  if each(false, true) { desk.restart() }
  screen = desk.set_file(6m, "14:05:00 Ana 205\n")
  expect line_with(screen, ">").ends_with(" 10 60 180 6:00 in 5:00")
  expect desk.turnaround() == 12m and desk.app.refusals == []
}

test "c replaces the last reading to come, even if it was ignored" {
  var desk = with_ana_typed_in()
  _ = desk.press(5m, "p240\r")
  expect desk.press(5m + 30s, "p250\r").contains("Ignored 250 at 14:05:30")
  expect desk.press(5m + 40s, "c").contains("Replaces 250 at 14:05:30")
  screen = desk.press(6m, "228\r")
  expect not screen.contains("Ignored") and desk.turnaround() == 10m
  expect line_with(screen, ">").ends_with(" 12 72 180 4:00 in 5:00")

  _ = desk.set_file(6m, "13:06 Ana 90")
  expect desk.press(6m, "c").contains("Replaces 90 at 13:06:00")
}

test "c withdraws just the reading that it named, whatever comes while the box is open" {
  var desk = with_ana_typed_in()
  _ = desk.set_file(3m, "14:03 Ana 27\n14:03 Ben 27")
  _ = desk.press(3m, "c")
  screen = desk.set_file(4m, each("", "void 14:03 Ana 27\n") + "14:04 Ana 260")
  expect screen.contains("Replaces 27 at 14:03:00")
  _ = desk.press(5m, "250\r")
  expect desk.pressures_of("Ana") == [300, 260, 250] and desk.pressures_of("Ben") == [27]
}

test "several figures in one second neither lose the last nor bring back one that was withdrawn" {
  var desk = with_ana_typed_in()
  _ = desk.press(5m, "p250\rc250\r")
  expect desk.pressures_of("Ana") == [300, 250]
  expect desk.press(5m, "c240\rc250\r").contains("Press Enter again")
  expect desk.pressures_of("Ana") == [300, 240]
  expect desk.press(5m + 1s, "\r").contains("the first 250 stands")
  expect desk.pressures_of("Ana") == [300, 250, 250]
}

test "c puts right an exit reading in the debrief" {
  var desk = with_ana_typed_in()
  for (elapsed, keys) in [(6m, "t"), (12m, "b"), (18m, "oy"), (18m + 10s, "p11\r")] {
    _ = desk.press(elapsed, keys)
  }

  expect desk.press(18m + 15s, "d").contains("INTO THE RESERVE")
  screen = desk.press(18m + 20s, "dc110\rd")
  expect line_with(screen, "Ana  ") == "Ana Red 18:00 190 180 +10 180 +10 110"
  expect not screen.contains("RESERVE")
}

test "a stuck gauge gains no time by being read again with c" {
  var desk = with_ana_typed_in()
  _ = desk.press(5m, "p250\r")
  for elapsed in [8m, 10m] {
    screen = desk.press(elapsed, "c250\r")
    expect desk.turnaround() == 12m and screen.contains("hasn't moved since 14:05:00")
    expect screen.contains("It's a repeat, so the first 250 stands.")
    desk.restart()
  }

  expect desk.pressures_of("Ana") == [300, 250, 250]
}

test "c gains no time for a gauge that has been stuck since entry, or is read while wrongly out" {
  var desk = Desk(["13:59 Ana 300", "14:00 Ana 280"])
  _ = desk.press(0s, " e")
  _ = desk.press(4m, each("c280\r", "oy\x1b[Hc280\ru"))
  expect desk.turnaround() == 11m and desk.press(4m).contains("hasn't moved since 14:00:00")
}

test "a slip that c has repeated can still be put right, after a restart too" {
  var desk = with_ana_typed_in()
  _ = desk.press(3m, "p27\r")
  for repeat in 1..=each(1, 2) { _ = desk.press(3m + 10s * repeat, "c27\r") }
  desk.restart()
  expect not desk.press(4m, "c252\r").contains("stands")
  expect desk.pressures_of("Ana") == [300, 252] and desk.turnaround() == 10m
}

test "c withdraws a reading for the same figure if no air is projected from it" {
  var desk = Desk(["13:58 Ana 300"])
  _ = desk.press(0s, "c300\r e")
  _ = desk.set_file(5m, "14:05 Ana 240\n" + each("14:05 Ana 250", "14:06 Ana 250", "13:06 Ana 250"))
  expect not desk.press(6m + 1s, "c250\r").contains("stands")
  expect desk.pressures_of("Ana") == [300, 240, 250]
}

test "a stuck gauge gains no time from a slip in c that's put right" {
  var desk = with_a_slip()
  if each(false, true) { desk.restart() }
  if each(false, true) { _ = desk.press(10m + 2s, "c205\r") }
  if each(false, true) { desk.restart() }
  expect desk.press(10m + 5s, "c250\r").contains("It's a repeat, so the first 250 stands.")
  if each(false, true) { desk.restart() }
  screen = desk.press(10m + 5s)
  expect line_with(screen, ">").starts_with("> Ana 199 ") and desk.turnaround() == 12m
  expect screen.contains("PRESSURE CHECK: Ana") and screen.contains("hasn't moved since 14:05:00")

  moved = desk.press(11m, "c256\r")
  expect line_with(moved, ">").starts_with("> Ana 256 ") and not moved.contains("hasn't moved")
  expect desk.pressures_of("Ana") == [300, 256]
}

test "an entry reading stands again when a slip in c is put right" {
  var desk = with_ana_typed_in()
  _ = desk.press(5m, "c30\r")
  screen = desk.press(5m + 10s, "c300\r")
  expect line_with(screen, ">").starts_with("> Ana 248 ") and desk.turnaround() == 12m
  expect screen.contains("hasn't moved since 14:00:00") and not screen.contains("No reading")
}

test "a reading that a void names stays withdrawn, even once the line has gone" {
  var desk = with_a_slip()
  _ = desk.set_file(10m + 1s, "void 14:05:00 Ana 250")
  expect desk.app.refusals == []
  _ = desk.set_file(10m + 2s, "")
  desk.restart()
  expect not desk.press(10m + 5s, "c250\r").contains("stands")
  expect desk.pressures_of("Ana") == [300, 250]
}

test "only another reading that counts for that person ends a run of corrections" {
  (lines, stands) = each(
    ("14:10 Ana 260", false),
    ("14:10 Ben 260", true),
    ("14:30 Ana 260", true),
    ("14:10 Ana 260\nvoid 14:10 Ana 260", true),
    ("void 14:10 Ana 25", true),
  )
  var desk = with_a_slip()
  _ = desk.press(10m + 1s, "c")
  _ = desk.set_file(10m + 2s, lines)
  expect desk.press(10m + 5s, "250\r").contains("stands") == stands
  expect desk.pressures_of("Ana") == [300, if stands { 250 } else { 260 }, 250]
}

test "a run of corrections doesn't reach back past p" {
  var desk = with_ana_typed_in()
  for minute, keys in ["p250\r", "c260\r", "p255\rc255\r", "c25\r", "c250\r"] {
    _ = desk.press(5m + 1m * minute, keys)
  }

  expect desk.pressures_of("Ana") == [300, 260, 250]
}

test "a run can come back to any of its figures, and more than once" {
  var desk = with_a_slip()
  _ = desk.press(11m, "c250\r")
  expect desk.press(12m, "c25\r").contains("hasn't moved since 14:10:00")
  expect desk.press(13m, "c250\r").contains("hasn't moved since 14:05:00")
  expect desk.pressures_of("Ana") == [300, 250, 250]
}

test "a reading that no air was projected from doesn't stand again" {
  var desk = with_ana_typed_in()
  for minute, keys in ["p240\r", "p250\r", "c25\r", "c250\r"] {
    expect not desk.press(5m + 1m * minute, keys).contains("stands")
  }

  expect desk.pressures_of("Ana") == [300, 240, 250]
}
