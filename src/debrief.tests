import ./drill { Drill }
import ./evidence
import ./review { reviews }
import ./samples { academy, at, entered, inbox_of, line_at, red }
import ./trip_log { TripLog }

// Ana reaches the task at 14:03, turns back at 14:13 and is out at 14:16.
fn one_trip() -> Drill {
  var drill = entered(["Ana"])
  drill.start_leg(red(), :at_task, at(3m))
  drill.start_leg(red(), :coming_out, at(13m))
  drill.confirm_out("Ana", at(16m))
  drill
}

fn reviews_of(drill: Drill, reports: [Str]) -> List<Review> {
  reviews(Record { drill, inbox: inbox_of(reports) }, academy().rules)
}

fn worded(found: Review) -> List<Text> { found.notes.map(note => note.text()) }

test "the debrief sets actual use beside the plan and the board's prediction" {
  var drill = one_trip()
  drill.enter("Mary Ann", "Blue", at(5m))
  inbox = inbox_of(["14:00 Ana 300", "14:03 Ana 255", "14:13 Ana 95", "14:16 Ana 40"])
  expect lines(Record { drill, inbox }, academy().rules)[..7].join("\n") == """
    Name      Team  Inside  Used  Planned  Diff  Predicted  Diff  Left
    Ana       Red    16:00   260      160  +100        253    +7    40
      - 20 INTO THE RESERVE
      - turned back 0:37 late
      - way out: 45 predicted, about 55 used
    Mary Ann  Blue       ?     ?        ?     ?          ?     ?     ?
      - STILL INSIDE
    """
}

test "without both readings there's no actual use" {
  no_exit = reviews_of(one_trip(), ["14:00 Ana 300", "14:14:59 Ana 150", "14:21:01 Ana 100"])[0]
  expect no_exit.actual is none and no_exit.left is none and worded(no_exit) == ["no exit reading"]

  no_entry = reviews_of(one_trip(), ["14:16 Ana 150"])[0]
  expect no_entry.actual is none and no_entry.predicted is none and no_entry.left == 150
  expect worded(no_entry) == ["no entry reading"]
}

test "the exit reading may be a little before or after the key" {
  line = "{each("14:15", "14:16", "14:21")} Ana 140"
  expect reviews_of(one_trip(), ["14:00 Ana 300", line])[0].actual == 160
}

test "the prediction is for the time of an early exit reading, and doesn't use it" {
  found = reviews_of(one_trip(), ["14:00 Ana 300", "14:15 Ana 100"])[0]
  expect found.actual == 200 and found.predicted == 150
}

test "of two exit readings with the same time, the lower counts" {
  stamp = each("14:15:30", "14:16", "14:18")
  found = reviews_of(one_trip(), ["14:00 Ana 300", "{stamp} Ana 40", "{stamp} Ana 90"])[0]
  expect found.actual == 260 and found.left == 40 and worded(found)[0] == "20 INTO THE RESERVE"
}

test "a fresh cylinder isn't an exit reading, and each trip has its own review" {
  var drill = one_trip()
  drill.enter("Ana", "Red", at(18m))
  drill.confirm_out("Ana", at(20m))
  found = reviews_of(drill, ["14:00 Ana 300", "14:10 Ana 290", "14:17 Ana 300", "14:20 Ana 270"])
  expect found.map(each => each.actual) == [none, 30]
}

fn out_after_five_minutes() -> Drill {
  var drill = entered(["Ana"])
  drill.confirm_out("Ana", at(5m))
  drill
}

test "a fresh cylinder at the entry pressure isn't an exit reading" {
  inbox = inbox_of(["14:00 Ana 300", "14:06:10 Ana 300"])
  expect lines(Record { drill: out_after_five_minutes(), inbox }, academy().rules)[..3].join("\n")
    == """
      Name  Team  Inside  Used  Planned  Diff  Predicted  Diff  Left
      Ana   Red     5:00     ?       50     ?         50     ?     ?
        - no exit reading
      """
}

test "a repeat is the exit reading if under two minutes of the gap were inside" {
  drill = out_after_five_minutes()
  soon = reviews_of(drill, ["14:00 Ana 300", "14:03:30 Ana 260", "14:08 Ana 260"])[0]
  expect soon.actual == 40 and soon.left == 260

  late = reviews_of(drill, ["14:00 Ana 300", "14:03 Ana 260", "14:08 Ana 260"])[0]
  expect late.actual is none and late.left is none
}

test "a repeat as the exit reading shows no use on the way out, and not less than none" {
  var drill = entered(["Ana"])
  drill.start_leg(red(), :coming_out, at(4m))
  drill.confirm_out("Ana", at(5m))
  expect worded(reviews_of(drill, ["14:00 Ana 300", "14:03:30 Ana 260", "14:08 Ana 260"])[0])
    == ["way out: 46 predicted, about 0 used"]
}

// Ana enters at 14:00, and is out at 14:18.
fn long_trip(reports: [Str]) -> Review {
  var drill = entered(["Ana"])
  drill.confirm_out("Ana", at(18m))
  reviews_of(drill, reports)[0]
}

test "a reading below the reserve is mentioned even if there's no exit reading" {
  expected: List<Text> = ["no exit reading", "at least 20 INTO THE RESERVE"]
  unusable = each("", "14:18 Ana 40", "14:19 Ana 300")
  found = long_trip(["14:00 Ana 300", "14:15 Ana 40", unusable])
  expect found.actual is none and found.left is none and worded(found) == expected
  expect worded(long_trip(["14:00 Ana 40"])) == expected
}

test "a projection never brings that note, and an exit reading replaces it" {
  expect worded(long_trip(["14:00 Ana 300", "14:15 Ana 60"])) == ["no exit reading"]
  expect worded(long_trip(["14:00 Ana 300", "14:15 Ana 40", "14:18:10 Ana 10"]))
    == ["50 INTO THE RESERVE"]
}

test "coming out two minutes or more after being due is noted, with or without readings" {
  (out, expected) =
    each((20m - 1s, ""), (20m, "out 2:00 after due"), (20m + 30s, "out 2:30 after due"))
  var drill = entered(["Ana"])
  drill.start_leg(red(), :at_task, at(6m))
  drill.start_leg(red(), :coming_out, at(12m))
  drill.confirm_out("Ana", at(out))
  found = reviews_of(drill, [each("", "14:00 Ana 300"), each("", "14:20:30 Ana 95")])[0]
  expect worded(found).filter(note => note.contains("due")).join("\n") == expected
}

test "there may be nothing to debrief" {
  expect lines(Record.new(), academy().rules) == ["Nobody has entered."]
}

type HalfMinutes = Int where 1 <= it <= 20
type Level = Int where 0 <= it <= 5

test "the way out used what a straight line through the answered checks gives" (
  lines: [(HalfMinutes, Level); 5],
  turn: HalfMinutes,
  exit: (HalfMinutes, Level),
) {
  (turned, out, exit_time) = (at(30s * turn), at(10m), 9m + 15s * exit.0)
  var drill = entered(["Ana"])
  drill.start_leg(red(), :coming_out, turned)
  drill.confirm_out("Ana", out)

  // The set is drained after an exit reading that's taken outside.
  timed = lines.map(((time, level)) => (30s * time, 290 - 7 * time - 21 * level))
    + [(-2m, 300), (exit_time, 10 + exit.1), (if exit_time < 10m { 1h } else { 15m }, 0)]
  inbox = inbox_of([timed.map(((time, left)) => line_at(at(time), "Ana", left)).join("")])
  found = reviews(Record { drill, inbox }, academy().rules)[0]

  // One of the other lines is the exit reading if it's from just when she came out.
  left = found.left else panic("there's an exit reading")
  if (if left == 10 + exit.1 { at(exit_time) } else { out }) <= turned {
    expect not worded(found).any(note => note.starts_with("way out"))
    return
  }

  // The lowest pressure at each second inside that has a reading.
  var known = Map.of_pairs([(0, 300)])
  own = inbox.readings()
  log = TripLog { trip: drill.trips[0], last_out: none, readings: own["Ana"] }
  for answer in evidence.gather(log, none, academy().rules).answers {
    if answer.pressure >= left {
      known[(min(answer.at, out) - at(0s)).seconds()] = answer.pressure
    }
  }

  var from = 30 * turn, to = 30 * turn, used = 0
  while not known.has(from) { from -= 1 }
  while not known.has(to) { to += 1 }
  (span, weighted) = if from == to {
    (1, known[from])
  } else {
    (to - from, known[from] * (to - 30 * turn) + known[to] * (30 * turn - from))
  }

  while (2 * (left + used) + 1) * span <= 2 * weighted { used += 1 }
  expect worded(found).any(note => note.ends_with(" predicted, about {used} used"))
}

test "the air used on the way out rounds a half up, and counts the entry reading at entry" {
  expect worded(reviews_of(one_trip(), ["13:56 Ana 300", "14:16 Ana 148"])[0])
    == ["way out: 30 predicted, about 29 used"]
}
