// Compares the air that each person was expected to use with what their gauge showed.
import ./air { Reading }
import ./drill { Trip }
import ./evidence { Evidence }
import ./note { Note }
import ./record { Record }
import ./roster { Rules }
import ./trip_log { TripLog, readings_of }
import ./turns { Verdict }

// An amount is none if a reading that it needs is missing.
pub data Review {
  trip: Trip,
  time_inside: Duration? = none,
  // At the academy's rate, for that time.
  planned: Int? = none,
  // What the board had projected, before the exit reading came.
  predicted: Int? = none,
  actual: Int? = none,
  left: Int? = none,
  notes: List<Note> = [],
}

// Returns a review of each trip, in order of entry.
pub fn reviews(record: Record, rules: Rules) -> List<Review> {
  claim result.map(each => each.trip) == record.drill.trips
  claim every each in result {
    if each.actual is some(used) {
      used >= 0
        and is_measured(
          used,
          each.trip,
          readings_of(record.inbox.readings(), each.trip.name),
          rules,
        )
    }
  }

  // Under any rules that a roster can give, no reading from inside that's below the reserve goes
  // unmentioned.
  claim if rules.reserve < rules.full and rules.check_interval > 0s {
    every index, each in result {
      every reading in readings_of(record.inbox.readings(), each.trip.name) {
        if is_from_inside(reading, record.drill.trips, index) and reading.pressure < rules.reserve {
          mentions_reserve(each.notes)
        }
      }
    }
  }

  readings = record.inbox.readings()
  trips = record.drill.trips[..]
  var found = List<Review>()
  for index, trip in trips {
    out = trip.came_out else {
      found.push(Review { trip, notes: [:still_inside] })
      continue
    }

    next_trip = trips[index + 1..].first_where(later => later.name == trip.name)
    until = min(out + rules.check_interval, next_trip?.entered else out + rules.check_interval)
    log = TripLog.new(record.drill, index, readings)
    known = evidence.gather(log, until, rules)
    exit = known.exit_reading(out)

    // The note is made from a reading that's no higher than any from inside.
    prove every reading in log.readings {
      if trip.entered < reading.at <= min(out, until) and reading.pressure < rules.full {
        (exit else known.latest()) is some(lowest) and lowest.pressure <= reading.pressure
      }
    }

    turn = turns.judge(record, index, log, rules)
    found.push(FinishedTrip { trip, out, known, exit, turn, rules }.review())
  }

  found
}

// All that a trip is judged by, once the person is out.
type FinishedTrip {
  trip: Trip,
  out: Moment,
  known: Evidence,
  exit: Reading?,
  turn: Verdict?,
  rules: Rules,
}
  claim air.is_in_order(@known.answers) and @exit == @known.exit_reading(@out)

fn FinishedTrip.review(self) -> Review {
  claim result.trip == @trip and result.left == @known.exit_reading(@out)?.pressure
  claim if @known.entry is some(entry) and result.left is some(left) {
    result.actual == entry.pressure - left
  } else {
    result.actual is none
  }

  claim if result.actual is some(used) {
    @known.entry is some(entry) and any exit in @known.answers {
      exit.at >= @out - 1m and used == entry.pressure - exit.pressure
    }
  }

  claim result.notes == @notes()
  claim if (@exit else @known.latest()) is some(lowest) and lowest.pressure < @rules.reserve {
    mentions_reserve(result.notes)
  }

  end = min(@exit?.at else @out, @out)
  forecast = @known.gauge.until(end - 1us).forecast(@trip.way_in_end(), @rules)
  Review {
    trip: @trip,
    time_inside: @out - @trip.entered,
    planned: ((@out - @trip.entered) * @rules.planned_rate + 30s) / 1m,
    predicted: @known.entry.map(entry => entry.pressure - max(forecast.pressure_at(end), 0)),
    actual: actual_use(@known.entry, @exit),
    left: @exit?.pressure,
    notes: @notes(),
  }
}

// Only two readings make an actual use, and never a projection or an assumed full cylinder.
fn actual_use(entry: Reading?, exit: Reading?) -> Int? {
  (try entry).pressure - (try exit).pressure
}

fn FinishedTrip.notes(self) -> List<Note> {
  claim if (@exit else @known.latest()) is some(lowest) and lowest.pressure < @rules.reserve {
    mentions_reserve(result)
  }

  var notes = List<Note>()
  if @known.entry is none { notes.push(:no_entry_reading) }
  if @exit is none { notes.push(:no_exit_reading) }
  if (@exit else @known.latest()) is some(lowest) and lowest.pressure < @rules.reserve {
    notes.push(:into_reserve(shortfall: @rules.reserve - lowest.pressure, is_least: @exit is none))
  }

  if @turn is some(turn) {
    if turn.lateness > 0s { notes.push(:turned_late(turn.lateness)) }
    if @exit is some(exit) and exit.at > turn.turned {
      notes.push(:way_out(predicted: turn.way_out, used: @used_between(turn.turned, exit)))
    }
  }

  if @trip.due_out() is some(due) and @trip.is_overdue(@out) { notes.push(:out_late(@out - due)) }
  notes
}

// The board's own estimate of the air at the turn errs low, which would make the way out look
// cheap.
fn FinishedTrip.used_between(self, turned: Moment, exit: Reading) -> Int? {
  var readings = @known.answers.filter(answer => answer.at < exit.at)
  if @known.entry is some(entry) { readings.insert(0, Reading { ..entry, at: @trip.entered }) }
  readings.push(Reading { ..exit, at: min(exit.at, @out) })
  (try interpolate(readings, turned)) - exit.pressure
}

// Returns the pressure at `time` on a straight line between the nearest readings on either side. Of
// several with the same time, the lowest comes last, and counts.
fn interpolate(readings: [Reading], time: Moment) -> Int? {
  before = try readings.last_where(reading => reading.at <= time)
  if before.at == time { return before.pressure }
  next = try readings.first_where(reading => reading.at > time)
  after = try readings.last_where(reading => reading.at == next.at)
  (left, whole) = (after.at - time, after.at - before.at)
  after.pressure
    + (try (before.pressure - after.pressure).mul_div(left.micros(), whole.micros(), :half_up))
}

// It's the drop between two of this person's reports, from before they entered and as they came
// out.
spec fn is_measured(used: Int, trip: Trip, readings: [Reading], rules: Rules) -> Bool {
  trip.came_out is some(out) and any entry in readings {
    trip.entered - rules.check_interval <= entry.at <= trip.entered and any exit in readings {
      out - 1m <= exit.at <= out + rules.check_interval and used == entry.pressure - exit.pressure
    }
  }
}

// It was taken during the trip at this index, and before that person's next.
spec fn is_from_inside(reading: Reading, trips: [Trip], index: Int) -> Bool {
  trip = trips.get(index) else return false
  trip.came_out is some(out)
    and trip.entered < reading.at <= out
    and every later in trips[index + 1..] {
      if later.name == trip.name { reading.at <= later.entered }
    }
}

spec fn mentions_reserve(notes: [Note]) -> Bool {
  any note in notes { note is :into_reserve(_, _) }
}
