// Draws trips on which a gauge often repeats itself, and compares the board and the debrief with a
// plain model of the rules for repeats.
import ./debrief
import ./drill { Drill }
import ./record { Record }
import ./roster { Rules }
import ./samples { academy, ana, at, entered, inbox_of, line_at }

// There are few pressures and gaps, so that repeats and gaps of exactly two minutes are common.
type Level = Int where 0 <= it <= 3
type HalfMinutes = Int where 1 <= it <= 6
type Minute = Int where 1 <= it <= 12
type Later = List<(HalfMinutes, Level)> where it.size <= 8

// Ana enters at 14:00, so an entry reading has a time below zero.
data Seen { time: Duration, pressure: Int }

fn readings_from(entry: (HalfMinutes, Level)?, later: Later) -> List<Seen> {
  var all = List<Seen>(), time = 0s
  if entry is some((lead, level)) {
    all.push(Seen { time: -30s * lead, pressure: 300 - 30 * level })
  }

  for (gap, level) in later {
    time += 30s * gap
    all.push(Seen { time, pressure: 300 - 30 * level })
  }

  all
}

fn Seen.is_believed(self, all: [Seen]) -> Bool {
  not all.any(other => other.time < @time and other.pressure < @pressure)
}

fn Seen.first_time(self, all: [Seen]) -> Duration {
  (all.first_where(other => other.pressure == @pressure) else self).time
}

fn Seen.is_repeat(self, all: [Seen]) -> Bool { @is_believed(all) and @first_time(all) < @time }

// Whether it answers a check, and may be the exit reading.
fn Seen.counts(self, all: [Seen], out: Duration) -> Bool {
  @is_believed(all) and min(@time, out) - max(@first_time(all), 0s) < 2m
}

fn lines_of(all: [Seen]) -> Text {
  all.map(seen => line_at(at(seen.time), "Ana", seen.pressure)).join("")
}

fn record_of(drill: Drill, all: [Seen]) -> Record {
  Record { drill, inbox: inbox_of([lines_of(all)]) }
}

test "repeats leave a person just the air and the time that silence would" (
  entry: (HalfMinutes, Level)?,
  later: Later,
  task: Minute?,
) {
  (all, way_in) = (readings_from(entry, later), task.map(minute => 1m * minute))
  repeating = ana([lines_of(all)], way_in)
  silent = ana([lines_of(all.filter(seen => not seen.is_repeat(all)))], way_in)
  expect repeating.forecast == silent.forecast
  expect repeating.turnaround() == silent.turnaround()
  expect repeating.reserve_time() == silent.reserve_time()
}

test "a repeat answers a check for two minutes inside, and then brings a warning" (
  entry: (HalfMinutes, Level)?,
  later: Later,
) {
  all = readings_from(entry, later)
  member = ana([lines_of(all)])
  answer = all.last_where(seen => seen.counts(all, out: 1h))
  expect member.check_due == at(answer.map(seen => seen.time + 5m) else 0s)

  last = all.last_where(seen => seen.is_believed(all))
  expect member.stuck_since
    == if last is some(seen) and last != answer { at(max(seen.first_time(all), 0s)) } else { none }
}

fn exit_reading(all: [Seen], out: Duration) -> Seen? {
  usable = all.filter(seen => seen.time > 0s and seen.counts(all, out))
  usable.first_where(seen => out <= seen.time <= out + 5m)
    else usable.last_where(seen => out - 1m <= seen.time < out)
}

test "a repeat can be the exit reading for two minutes inside" (
  entry: (HalfMinutes, Level)?,
  later: Later,
  minutes_inside: Minute,
) {
  var drill = entered(["Ana"])
  out = 1m * minutes_inside
  drill.confirm_out("Ana", at(out))

  all = readings_from(entry, later)
  row = debrief.lines(record_of(drill, all), academy().rules)[1]
  expect row.words().last() == (exit_reading(all, out).map(seen => "{seen.pressure}") else "?")
}

test "the debrief mentions the reserve just when a believed reading on the trip is below it" (
  entry: (HalfMinutes, Level)?,
  later: Later,
  minutes_inside: Minute,
  reserve_level: Level,
) {
  var drill = entered(["Ana"])
  (out, reserve) = (1m * minutes_inside, 270 - 15 * reserve_level)
  drill.confirm_out("Ana", at(out))

  all = readings_from(entry, later)
  exit = exit_reading(all, out)
  on_trip = all.filter(seen => seen.is_believed(all) and seen.time <= (exit?.time else out))
  worst = on_trip.map(seen => reserve - seen.pressure).max() else 0

  lines = debrief.lines(record_of(drill, all), Rules { ..academy().rules, reserve })
  expected = "  - {if exit is none { "at least " } else { "" }}{worst} INTO THE RESERVE"
  expect lines.filter(line => line.contains("RESERVE")).join("\n")
    == if worst > 0 { expected } else { "" }
}
