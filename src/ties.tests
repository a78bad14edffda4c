// Two readings often have the same time, since a report needn't give the seconds. The lower counts.
import ./samples { ana, at, line_at }

test "the higher of two readings with one time doesn't shorten the way out" {
  higher = each("", "14:05 Ana 290")
  member = ana(["14:00 Ana 300", "14:05 Ana 250", higher, "14:20 Ana 100"], task: 4m)
  expect member.forecast?.way_in == if higher.is_empty() { 40 } else { 50 }
  expect member.turnaround() <= at(20m)
}

test "with no entry reading, the gauge may have been stuck at the lower of the first two" {
  member = ana(["14:05 Ana 250", each("", "14:05 Ana 255")])
  expect member.turnaround() == at(9m + 30s) and member.if_stuck?.entry_pressure == 250
}

test "the drop between two readings with one time still counts toward the rate" {
  member = ana(["14:00 Ana 300", "14:05 Ana 250", "14:05 Ana 230"])
  expect member.forecast?.pace == 3s and member.forecast?.latest.pressure == 230
}

type Drop = Int where 1 <= it <= 50
type Minutes = Int where 1 <= it <= 15

test "a higher reading with the same time as another never gives more time" (
  has_entry_reading: Bool,
  checks: [(Minutes, Drop, Drop?); 3],
  task: Minutes?,
) {
  var lower = if has_entry_reading { line_at(at(0s), "Ana", 300) } else { "" }
  var higher = "", elapsed = 0s, pressure = 300
  way_in = task.map(minutes => 1m * minutes)
  for (gap, drop, excess) in checks {
    elapsed += 1m * gap
    pressure -= drop
    lower.add(line_at(at(elapsed), "Ana", pressure))
    if excess is some(more) {
      higher.add(line_at(at(elapsed), "Ana", min(pressure + more, 300)))
    }

    (alone, tied) = (ana([lower], way_in), ana([lower, higher], way_in))
    expect tied.turnaround() <= max(alone.turnaround(), at(elapsed))
    expect tied.reserve_time() <= max(alone.reserve_time(), at(elapsed))
    expect tied.check_due == alone.check_due
  }
}
