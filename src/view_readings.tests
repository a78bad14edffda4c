// On the screen: the warnings about readings that are missing, too high, too early or repeated.
import zone { Zone }
import ./calls { Calls }
import ./desk { Desk, line_with, with_ana_typed_in }
import ./samples { at, line_at }
import ./wording { clock_time }

// Around an entry at 14:00. The last is in the future when it comes.
const stamps: [Duration] = [-56m, -5m - 1s, -5m, -1s, 0s, 3m, 1h]

type Stamp = Int where 0 <= it <= 6
data Typed { is_ben: Bool, stamp: Stamp, is_low: Bool }

fn Typed.time(self) -> Duration { stamps[@stamp] }

fn Typed.pressure(self) -> Int {
  if @is_low { 90 } else { 280 }
}

// `own` are one person's reports that count, in the order that they came.
fn warning_for(own: [Typed]) -> Text {
  last = own.last() else return ""
  fresh = own.filter(each => -5m <= each.time() <= 0s)
  if last.time() >= 0s or fresh.max_by(each => (each.time(), each.is_low)) == last { return "" }
  stamp = clock_time(at(last.time()), Zone.new_utc())
  "Ignored {last.pressure()} at {stamp}, as it's from before this trip."
}

test "missing and doubtful readings are pointed out" {
  var desk = Desk(["13:50 Ana 300", "14:01 Ben 280", "14:02 Ben 290"])
  expect line_with(desk.press(0s), "Ana") == "> Ana 300 at 13:50:00 · no fresh reading"
  _ = desk.press(0s, "e")
  screen = desk.press(2m)
  expect line_with(screen, ">") == "> Ana NO READING LATE 2:00"
  expect screen.contains("No reading from before entry at 14:00:00")
  expect screen.contains("Ignored 290 at 14:02:00")
  expect desk.press(2m, "b").contains("AIR UNKNOWN")
}

test "someone who is out has a fresh reading for one check interval, if it's from since then" {
  var desk = with_ana_typed_in()
  expect line_with(desk.press(3m, "oy"), ">")
    == "> Ana 300 at 14:00:00 · out at 14:03:00 · no fresh reading"
  _ = desk.press(4m, "p260\r")
  expect line_with(desk.press(9m), ">") == "> Ana 260 at 14:04:00 · out at 14:03:00"
  expect line_with(desk.press(9m + 1s), ">")
    == "> Ana 260 at 14:04:00 · out at 14:03:00 · no fresh reading"
}

test "a slip that's answered with p stands until it's voided" {
  var desk = with_ana_typed_in()
  _ = desk.press(3m, "p27\r")
  slipped = desk.press(4m, "p260\r")
  expect slipped.contains("Ignored 260 at 14:04:00, as an earlier reading was lower.")
  expect slipped.contains("TURN BACK: Red") and slipped.contains("ON RESERVE: Ana")

  voided = desk.set_file(4m + 30s, "void 14:03:00 Ana 27")
  expect not voided.contains("Ignored") and Calls.new(desk.app.board, at(4m + 30s)).list() == []
  expect line_with(voided, ">").starts_with("> Ana 255 ") and desk.turnaround() == 12m
}

test "with no entry reading, the time allows for a gauge that was stuck from the start" {
  var desk = Desk(["14:05 Ana 290"])
  _ = desk.press(0s, " e")
  screen = desk.press(5m)
  expect line_with(screen, ">") == "> Ana 290 ░░░▒███████████ 5 10 180 6:30 in 5:00"
  expect screen.contains("The time is cut short, in case the gauge was stuck at 290 on entry.")

  var moving = Desk(["14:02 Ana 280", "14:05 Ana 250"])
  _ = moving.press(0s, " e")
  expect moving.press(5m).contains("TURN BACK IN 7:00")
    and not moving.press(5m).contains("cut short")
}

test "a gauge that doesn't move is pointed out" {
  var desk =
    Desk(["14:00 Ana 300", "14:01 Ana 290", "14:03 Ana 290", "14:00 Ben 300", "14:01:59 Ben 300"])
  _ = desk.press(0s, "e")
  screen = desk.press(3m)
  expect screen.count("may be stuck") == 1 and screen.contains("hasn't moved since 14:01:00")
}

test "a gauge that repeats itself doesn't hold off the turnaround" {
  var desk = Desk(["14:00 Ana 300", "14:05 Ana 250", "14:10 Ana 250"])
  _ = desk.press(0s, " e")
  screen = desk.press(10m)
  expect line_with(screen, ">") == "> Ana 200 ░░░▒▒▒▒▒██····· 10 100 180 2:00 LATE 0:00"
  expect screen.contains("TURN BACK IN 2:00") and screen.contains("PRESSURE CHECK: Ana")
  expect screen.contains("hasn't moved since 14:05:00")
  expect not desk.press(12m - 1s).contains("TURN BACK: Red")
  expect desk.press(12m).contains("TURN BACK: Red")
}

test "a lower reading after a repeat counts as usual" {
  var desk = Desk(["14:00 Ana 300", "14:05 Ana 250", "14:10 Ana 250", "14:11 Ana 190"])
  _ = desk.press(0s, " e")
  screen = desk.press(11m)
  expect line_with(screen, ">") == "> Ana 190 ░░░▒▒▒▒▒▒█····· 10 110 180 1:00 in 5:00"
  expect screen.contains("TURN BACK IN 1:00") and not screen.contains("may be stuck")
}

// README.md gives this as a limit.
test "once the first of two equal readings is voided, the second is believed as new" {
  var desk = with_ana_typed_in()
  for elapsed in [5m, 10m] { _ = desk.press(elapsed, "p250\r") }
  screen = desk.set_file(11m, "void 14:05:00 Ana 250")
  expect line_with(screen, ">").starts_with("> Ana 245 ") and desk.turnaround() == 24m
  expect not screen.contains("stuck") and not screen.contains("Ignored")
}

test "a report that's dated before the trip is pointed out, until it's voided or another comes" {
  var desk = Desk(["14:00 Ana 300"])
  _ = desk.press(0s, " e")
  stamp = each("13:04:00", "13:58:00")
  warning = "Ignored 90 at {stamp}, as it's from before this trip."
  row = line_with(desk.press(4m), ">")
  screen = desk.set_file(4m, "{stamp} Ana 90")
  expect line_with(screen, "Ignored") == warning and screen.contains("TURN BACK IN 8:00")
  expect line_with(screen, ">") == row and row.starts_with("> Ana 260 ")
  expect Calls.new(desk.app.board, at(4m)).list() == []

  desk.restart()
  expect desk.press(4m) == screen.trim_suffix("Entered: Ana.")
  expect not desk.set_file(4m + 30s, each("void {stamp} Ana 90", "14:04:30 Ana 255"))
    .contains("Ignored")
}

test "each person's last report is pointed out just when it's too early to be used" (
  lines: [(Typed, Bool); 6],
) {
  var desk = Desk([]), counted = List<Typed>(), seen = List<Typed>()
  _ = desk.press(0s, "e")
  for (drawn, voids_last) in lines {
    withdrawn = if voids_last { counted.pop() } else { none }
    typed = withdrawn else drawn
    if not seen.has(typed) and typed.time() <= 4m { counted.push(typed) }
    seen.push(typed)

    line = line_at(at(typed.time()), if typed.is_ben { "Ben" } else { "Ana" }, typed.pressure())
    screen = desk.set_file(4m, if withdrawn is none { line } else { "void {line}" })
    (above_ben, below_ben) = screen.cut_text("   Ben ")
    expect line_with(above_ben, "this trip") == warning_for(counted.filter(each => not each.is_ben))
    expect line_with(below_ben else "", "this trip")
      == warning_for(counted.filter(each => each.is_ben))
    desk.restart()
  }
}
