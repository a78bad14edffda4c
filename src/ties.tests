// Two readings often have the same time, since a report needn't give the seconds. The lower counts.
import zone
import ./board { Board, Member }
import ./drill { TeamId }
import ./samples { academy, at, entered, inbox_of }

// Ana enters at 14:00, and reaches the task this long afterward.
fn ana(task: Duration?, lines: [Str]) -> Member {
  var drill = entered(["Ana"])
  if task is some(elapsed) {
    drill.start_leg(TeamId { name: "Red" }, :at_task, at(elapsed))
  }

  Board.new(academy(), drill, inbox_of(lines)).inside[0].members[0]
}

test "the higher of two readings with one time doesn't shorten the way out" {
  higher = each("", "14:05 Ana 290")
  member = ana(4m, ["14:00 Ana 300", "14:05 Ana 250", higher, "14:20 Ana 100"])
  expect member.forecast?.way_in == if higher.is_empty() { 40 } else { 50 }
  expect member.turnaround() <= at(20m)
}

test "with no entry reading, the gauge may have been stuck at the lower of the first two" {
  member = ana(none, ["14:05 Ana 250", each("", "14:05 Ana 255")])
  expect member.turnaround() == at(9m + 30s) and member.if_stuck?.entry_pressure == 250
}

test "the drop between two readings with one time still counts toward the rate" {
  member = ana(none, ["14:00 Ana 300", "14:05 Ana 250", "14:05 Ana 230"])
  expect member.forecast?.pace == 3s and member.forecast?.latest.pressure == 230
}

type Drop = Int where 1 <= it <= 50
type Minutes = Int where 1 <= it <= 15

fn line_at(elapsed: Duration, pressure: Int) -> Text {
  "{zone.format("%H:%M", at(elapsed))} Ana {pressure}\n"
}

test "a higher reading with the same time as another never gives more time" (
  has_entry_reading: Bool,
  checks: [(Minutes, Drop, Drop?); 3],
  task: Minutes?,
) {
  var lower = if has_entry_reading { line_at(0s, 300) } else { "" }
  var higher = "", elapsed = 0s, pressure = 300
  stopped = task.map(minutes => 1m * minutes)
  for (gap, drop, excess) in checks {
    elapsed += 1m * gap
    pressure -= drop
    lower.add(line_at(elapsed, pressure))
    if excess is some(more) { higher.add(line_at(elapsed, min(pressure + more, 300))) }

    (alone, tied) = (ana(stopped, [lower]), ana(stopped, [lower, higher]))
    expect tied.turnaround() <= max(alone.turnaround(), at(elapsed))
    expect tied.reserve_time() <= max(alone.reserve_time(), at(elapsed))
    expect tied.check_due == alone.check_due
  }
}
