import zone { Zone }
import ./samples { at, readings_in }

fn context_at(elapsed: Duration) -> Context {
  Context { names: ["Ana", "Mary Ann"], full: 300, zone: Zone.new_utc(), now: at(elapsed) }
}

fn inbox_after(text: Str) -> Inbox {
  var inbox = Inbox.new()
  expect inbox.take_file(text, context_at(10m)) == []
  inbox
}

fn faults_in(text: Str) -> List<Fault> {
  var inbox = Inbox.new()
  refusals = inbox.take_file(text, context_at(10m))
  expect inbox.readings().is_empty()
  refusals.map(refusal => refusal.fault)
}

test "a report is a time, a name and a pressure" {
  line = each("14:03:00 Mary Ann 270", "14:03, mary  ANN, 270\r", "\u{feff}14:03 Mary Ann 270 # ok")
  expect readings_in(inbox_after("{line}\n\n"), "Mary Ann") == [(3m, 270)]
  expect readings_in(inbox_after("9:00 Ana 0\n"), "Ana") == [(-5h, 0)]
}

test "reports may come in any order, or twice" {
  inbox = inbox_after("14:05 Ana 240\n14:01 Ana 290\n14:05 Ana 250\n14:01:00 ana 290\n")
  expect readings_in(inbox, "Ana") == [(1m, 290), (5m, 250), (5m, 240)]
}

test "a line that can't be used says why" {
  expect faults_in(
    each("Ana 270\n", "25:00 Ana 270\n", "14:03 Ana -5\n", "14:03 Ana 2.5\n", "void\n")
  ) == [:malformed]
  expect faults_in("14:03 Anna 270\n") == [:unknown_name]
  expect faults_in(each("14:03 Ana 301\n", "14:03 Ana 9999999\n")) == [:above_full]
  expect faults_in("void 14:03 Ana 270\n") == [:unmatched]
  expect faults_in("14:03 Ana 27") == [:unfinished]
}

test "a bad line doesn't hold up the others" {
  var inbox = Inbox.new()
  expect inbox.take_file("\nrubbish\n14:03 Ana 270\n", context_at(10m))
    == [Refusal { line_number: 2, line: "rubbish", fault: :malformed }]
  expect readings_in(inbox, "Ana") == [(3m, 270)]
}

test "a report from the future never counts, even when its time comes" {
  var inbox = Inbox.new()
  for elapsed in [10m, 30m] {
    expect inbox.take_file("14:11:01 Ana 270\n", context_at(elapsed))[0].fault == :from_future
    expect readings_in(inbox, "Ana") == []
  }
}

test "a report from a watch that's a little fast is dated when it first came" {
  var inbox = inbox_after("14:11 Ana 270\n")
  _ = inbox.take_file("14:11 Ana 270\n", context_at(20m))
  expect readings_in(inbox, "Ana") == [(10m, 270)]
}

test "only a void line withdraws a report" {
  var inbox = inbox_after("14:03 Ana 27\n")
  _ = inbox.take_file("", context_at(11m))
  expect readings_in(inbox, "Ana") == [(3m, 27)]

  _ = inbox.take_file("VOID 14:03:00 ana 27\n14:03 Ana 270\n", context_at(12m))
  _ = inbox.take_file("14:03 Ana 27\n", context_at(13m))
  expect readings_in(inbox, "Ana") == [(3m, 270)]
}

test "a void that matched nothing doesn't take a reading away at some later line" {
  // The reporter meant to void 17, and gave the right pressure by mistake.
  text = "14:03 Ana 17\nvoid 14:03 Ana 170\nvoid 14:03 Ana 17\n14:03 Ana 170\n"
  var inbox = Inbox.new()
  refusals = inbox.take_file(text, context_at(10m))
  before = readings_in(inbox, "Ana")
  expect inbox.take_file("{text}14:04 Mary Ann 250\n", context_at(11m)) == refusals
  expect readings_in(inbox, "Ana") == before
}

test "a report that's given again after its void is refused, and not just dropped" {
  var inbox = Inbox.new()
  refusals = inbox.take_file("14:03 Ana 170\nvoid 14:03 Ana 170\n14:03 Ana 170\n", context_at(10m))
  expect refusals.map(refusal => refusal.line_number) == [3] and readings_in(inbox, "Ana") == []
}

test "no other text changes a report that has come" (text: Text) {
  var inbox = inbox_after("14:03 Ana 270\n")
  _ = inbox.take_file(text, context_at(11m))
  expect text.lower_ascii().contains("void") or readings_in(inbox, "Ana").has((3m, 270))
}

// With so few reports, a file often has the same one several times, before and after its void.
type Minute = Int where 1 <= it <= 2
type Entries = List<(Bool, Minute)> where it.size <= 8

test "each report counts, is refused or is voided below, however often the file is read" (
  entries: Entries,
) {
  var followed = Inbox.new(), text = ""
  for (is_void, minute) in entries {
    text.add("{if is_void { "void " } else { "" }}14:0{minute} Ana 200\n")
    _ = followed.take_file(text, context_at(10m))
  }

  var at_once = Inbox.new()
  refusals = at_once.take_file(text, context_at(10m))
  expect followed.take_file(text, context_at(10m)) == refusals and followed == at_once

  for index, (is_void, minute) in entries {
    if is_void { continue }
    counts = readings_in(at_once, "Ana").has((1m * minute, 200))
    is_refused = refusals.any(refusal => refusal.line_number == index + 1)
    expect counts == not (is_refused or entries[index + 1..].has((true, minute)))
  }
}

test "a typed figure is the same report as its line, at the whole second" {
  local = zone.parse_posix(each("UTC0", "IST-5:30")) else panic("a zone")
  context = Context { ..context_at(6m + each(0ms, 999ms)), zone: local }
  line = "{local.format("%H:%M:%S", at(6m))} Mary Ann 210\n"
  var typed = Inbox.new(), read_in = Inbox.new()
  for _ in 0..2 {
    expect typed.take_typed("Mary Ann", 210, [], context) == Reading { at: at(6m), pressure: 210 }
  }

  expect read_in.take_file(line, context) == [] and typed == read_in
  expect typed.take_file(line, context) == [] and typed == read_in
  expect typed.take_file("void {line}", context) == [] and readings_in(typed, "Mary Ann") == []
}

test "a typed figure whose line wouldn't count is refused, and is taken a second later" {
  (text, came) = each(
    ("14:06 Ana 210\nvoid 14:06 Ana 210\n", 6m),
    ("Void, 14:06, ana, 210\n", 5m),
    ("14:06 Ana 210\n", 0m),        // from the future
    ("14:06 Ana 210\n", 5m + 30s),  // from a watch that's fast
    ("14:06 Ana 210\n", 6m - 24h),
  )
  var inbox = Inbox.new()
  refusals = inbox.take_file(text, context_at(came))
  before = copy inbox
  expect inbox.take_typed("Ana", 210, refusals, context_at(6m)) is none and inbox == before
  expect inbox.take_typed("Ana", 210, refusals, context_at(6m + 1s)) is not none

  _ = inbox.take_file(text, context_at(7m))
  expect readings_in(inbox, "Ana").has((6m + 1s, 210))
}
