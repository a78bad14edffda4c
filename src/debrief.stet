// Compares the air that each person was expected to use with what their gauge showed.
import unicode
import ./air { Reading }
import ./board { Member }
import ./drill { Trip }
import ./evidence { Evidence }
import ./record { Record }
import ./roster { Rules }
import ./trip_log { TripLog, readings_of }
import ./turns
import ./wording { minutes }

// An amount is none if a reading that it needs is missing.
data Review {
  trip: Trip,
  time_inside: Duration? = none,
  // At the academy's rate, for that time.
  planned: Int? = none,
  // What the board had projected, before the exit reading came.
  predicted: Int? = none,
  actual: Int? = none,
  left: Int? = none,
  notes: List<Text> = [],
}

// Only two readings make an actual use, and never a projection or an assumed full cylinder.
fn actual_use(entry: Reading?, exit: Reading?) -> Int? {
  (try entry).pressure - (try exit).pressure
}

fn review(trip: Trip, out: Moment, before_turn: Member?, known: Evidence, rules: Rules) -> Review {
  proved require air.is_in_order(known.answers)

  claim result.trip == trip and result.left == known.exit_reading(out)?.pressure
  claim if known.entry is some(entry) and result.left is some(left) {
    result.actual == entry.pressure - left
  } else {
    result.actual is none
  }

  claim if result.actual is some(used) {
    known.entry is some(entry) and any exit in known.answers {
      exit.at >= out - evidence.exit_lead and used == entry.pressure - exit.pressure
    }
  }

  claim result.notes == notes_on(trip, before_turn, known, known.exit_reading(out), rules)

  exit = known.exit_reading(out)
  end = min(exit?.at else out, out)
  forecast = known.gauge.until(end - 1us).forecast(trip.way_in_end(), rules)
  Review {
    trip,
    time_inside: out - trip.entered,
    planned: ((out - trip.entered) * rules.planned_rate + 30s) / 1m,
    predicted: known.entry.map(entry => entry.pressure - max(forecast.pressure_at(end), 0)),
    actual: actual_use(known.entry, exit),
    left: exit?.pressure,
    notes: notes_on(trip, before_turn, known, exit, rules),
  }
}

fn notes_on(
  trip: Trip,
  before_turn: Member?,
  known: Evidence,
  exit: Reading?,
  rules: Rules,
) -> List<Text> {
  claim if (exit else known.latest()) is some(lowest) and lowest.pressure < rules.reserve {
    mentions_reserve(result)
  }

  var notes = List<Text>()
  if known.entry is none { notes.push("no entry reading") }
  if exit is none { notes.push("no exit reading") }
  if (exit else known.latest()) is some(lowest) and lowest.pressure < rules.reserve {
    qualifier = if exit is none { "at least " } else { "" }
    notes.push("{qualifier}{rules.reserve - lowest.pressure} INTO THE RESERVE")
  }

  if before_turn is some(shown) and not shown.lacks_entry_reading {
    notes.append(way_out_notes(trip, shown, known, exit))
  }

  if trip.due_out() is some(due) and trip.came_out is some(out) and trip.is_overdue(out) {
    notes.push("out {minutes(out - due)} after due")
  }

  notes
}

// Judges the turn by what the board had for the person just before it, which is `shown`.
fn way_out_notes(trip: Trip, shown: Member, known: Evidence, exit: Reading?) -> List<Text> {
  (some(turned), some(forecast)) = (trip.turned_back, shown.forecast) else return []
  var notes = List<Text>()
  if turned > shown.turnaround() {
    notes.push("turned back {minutes(turned - shown.turnaround())} late")
  }

  if exit is some(reading) and reading.at > turned {
    used = amount(used_coming_out(trip, known, reading))
    notes.push("way out: {forecast.capped_way_out_at(turned)} predicted, about {used} used")
  }

  notes
}

// The board's own estimate of the air at the turn errs low, which would make the way out look
// cheap.
fn used_coming_out(trip: Trip, known: Evidence, exit: Reading) -> Int? {
  (turned, out) = (try trip.turned_back, try trip.came_out)
  var readings = known.answers.filter(answer => answer.at < exit.at)
  if known.entry is some(entry) { readings.insert(0, Reading { ..entry, at: trip.entered }) }
  readings.push(Reading { ..exit, at: min(exit.at, out) })
  (try interpolate(readings, turned)) - exit.pressure
}

// Returns the pressure at `time` on a straight line between the nearest readings on either side. Of
// several with the same time, the lowest comes last, and counts.
fn interpolate(readings: [Reading], time: Moment) -> Int? {
  before = try readings.last_where(reading => reading.at <= time)
  if before.at == time { return before.pressure }
  next = try readings.first_where(reading => reading.at > time)
  after = try readings.last_where(reading => reading.at == next.at)
  (left, whole) = (after.at - time, after.at - before.at)
  after.pressure
    + (try (before.pressure - after.pressure).mul_div(left.micros(), whole.micros(), :half_up))
}

// It's the drop between two of this person's reports, from before they entered and as they came
// out.
spec fn is_measured(used: Int, trip: Trip, readings: [Reading], rules: Rules) -> Bool {
  trip.came_out is some(out) and any entry in readings {
    trip.entered - rules.check_interval <= entry.at <= trip.entered and any exit in readings {
      out - 1m <= exit.at <= out + rules.check_interval and used == entry.pressure - exit.pressure
    }
  }
}

// It was taken during the trip at this index, and before that person's next.
spec fn is_from_inside(reading: Reading, trips: [Trip], index: Int) -> Bool {
  trip = trips.get(index) else return false
  trip.came_out is some(out)
    and trip.entered < reading.at <= out
    and every later in trips[index + 1..] {
      if later.name == trip.name { reading.at <= later.entered }
    }
}

spec fn mentions_reserve(notes: [Text]) -> Bool {
  any note in notes { note.ends_with(" INTO THE RESERVE") }
}

// Returns a review of each trip, in order of entry.
fn reviews(record: Record, rules: Rules) -> List<Review> {
  claim result.map(each => each.trip) == record.drill.trips
  claim every each in result {
    if each.actual is some(used) {
      used >= 0
        and is_measured(
          used,
          each.trip,
          readings_of(record.inbox.readings(), each.trip.name),
          rules,
        )
    }
  }

  // Under any rules that a roster can give, no reading from inside that's below the reserve goes
  // unmentioned.
  claim if rules.reserve < rules.full and rules.check_interval > 0s {
    every index, each in result {
      every reading in readings_of(record.inbox.readings(), each.trip.name) {
        if is_from_inside(reading, record.drill.trips, index) and reading.pressure < rules.reserve {
          mentions_reserve(each.notes)
        }
      }
    }
  }

  readings = record.inbox.readings()
  trips = record.drill.trips[..]
  var found = List<Review>()
  for index, trip in trips {
    out = trip.came_out else {
      found.push(Review { trip, notes: ["STILL INSIDE"] })
      continue
    }

    next_trip = trips[index + 1..].first_where(later => later.name == trip.name)
    until = min(out + rules.check_interval, next_trip?.entered else out + rules.check_interval)
    log = TripLog.new(record.drill, index, readings)
    known = evidence.gather(log, until, rules)

    // The note is made from a reading that's no higher than any from inside.
    prove every reading in log.readings {
      if trip.entered < reading.at <= min(out, until) and reading.pressure < rules.full {
        (known.exit_reading(out) else known.latest()) is some(lowest)
          and lowest.pressure <= reading.pressure
      }
    }

    found.push(
      review(trip, out, turns.before_turn(log, record.turns.get(index), rules), known, rules)
    )
  }

  found
}

const headings: List<Text> = [
  "Name", "Team", "Inside", "Used", "Planned", "Diff", "Predicted", "Diff", "Left",
]

fn Review.cells(self) -> List<Text> {
  [
    @trip.name,
    "{@trip.team}",
    @time_inside.map(time => minutes(time)) else "?",
    amount(@actual),
    amount(@planned),
    difference(@actual, @planned),
    amount(@predicted),
    difference(@actual, @predicted),
    amount(@left),
  ]
}

fn amount(pressure: Int?) -> Text {
  if pressure is some(known) { "{known}" } else { "?" }
}

fn difference(actual: Int?, expected: Int?) -> Text {
  (some(used), some(estimate)) = (actual, expected) else return "?"
  if used > estimate { "+{used - estimate}" } else { "{used - estimate}" }
}

pub fn lines(record: Record, rules: Rules) -> List<Text> {
  found = reviews(record, rules)
  if found.is_empty() { return ["Nobody has entered."] }

  alignments = List.filled_by(headings.size, column => if column < 2 {
    unicode.Align.left
  } else {
    unicode.Align.right
  })

  table = unicode.format_table([headings] + found.map(each => each.cells()), alignments)
  rows = table.lines()
  var text: List<Text> = [rows[0]]
  for index, each in found {
    text.push(rows[index + 1])
    for note in each.notes { text.push("  - {note}") }
  }

  text + [
    "",
    "Planned is {rules.planned_rate} a minute. Diff is how much more was used.",
    "Predicted is what the board projected before the exit reading.",
  ]
}
