// Picks out the readings that belong to one trip, since a person may change cylinders and go in
// again.
import ./air { Gauge, Reading }
import ./drill { Trip }
import ./history { History, is_fresh }
import ./roster { Rules }
import ./trip_log { TripLog }

// Nobody can breathe for this long without moving the needle.
const stuck_time = 2m

// A gauge is often read at the door, a little before the person is confirmed out.
const exit_lead = 1m

pub data Evidence {
  // The reading that was taken before going in, with its own time.
  entry: Reading?,
  // What's projected from. It has no repeats, since a gauge that repeats itself may be stuck.
  gauge: Gauge,
  // Those since entry that answer a check, and may be the exit reading. Some may be repeats.
  answers: List<Reading> = [],
  // Those that were higher than an earlier reading, and so aren't in the gauge.
  too_high: List<Reading> = [],
  stuck_since: Moment? = none,
}

// Returns the last of `readings` that was taken in the check interval before `time`, and since the
// person last came out.
pub fn entry_reading(
  readings: [Reading],
  last_out: Moment?,
  time: Moment,
  rules: Rules,
) -> Reading? {
  proved require air.is_in_order(readings)

  claim if result is some(entry) {
    readings.has(entry) and is_fresh(entry, last_out, time, rules)
  }

  claim every other in readings {
    if is_fresh(other, last_out, time, rules) {
      result is some(entry) and not entry.precedes(other)
    }
  }

  reading = try readings.last_where(each => each.at <= time)
  if reading.at < time - rules.check_interval { return none }
  if last_out is some(out) and reading.at < out { return none }
  reading
}

spec fn keeps_only_firsts(gauge: Gauge, readings: [Reading], trip: Trip) -> Bool {
  every kept in gauge.readings[1..] {
    every other in readings {
      if other.at > trip.entered and other.pressure == kept.pressure { kept.at <= other.at }
    }
  }
}

spec fn had_fallen_to(gauge: Gauge, reading: Reading) -> Bool {
  any kept in gauge.readings { kept.at <= reading.at and kept.pressure <= reading.pressure }
}

// Each of these says that one part of the evidence has just those of `readings` that belong in it.
pub spec fn is_gauge_of(gauge: Gauge, readings: [Reading], history: History) -> Bool {
  (every kept in gauge.readings[1..] { readings.has(kept) and history.is_projected_from(kept) })
    and every reading in readings {
      if history.is_projected_from(reading) { gauge.readings[1..].has(reading) }
    }
}

spec fn are_answers_of(answers: [Reading], readings: [Reading], history: History) -> Bool {
  (every answer in answers { readings.has(answer) and history.is_answer(answer) })
    and every reading in readings {
      if history.is_answer(reading) { answers.has(reading) }
    }
}

spec fn are_too_high_of(too_high: [Reading], readings: [Reading], history: History) -> Bool {
  (every reading in too_high { readings.has(reading) and history.is_too_high(reading) })
    and every reading in readings {
      if history.is_too_high(reading) { too_high.has(reading) }
    }
}

spec fn is_stuck_at(pressure: Int, readings: [Reading], history: History) -> Bool {
  any reading in readings {
    reading.pressure == pressure and history.is_on_trip(reading) and history.is_stuck(reading)
  }
}

// Readings after `until` are left out.
pub fn gather(log: TripLog, until: Moment?, rules: Rules) -> Evidence {
  proved require air.is_in_order(log.readings)

  // Every projection is made from the gauge, and that has only the first reading of any pressure.
  claim every kept in result.gauge.readings[1..] { result.entry?.pressure != kept.pressure }
  claim keeps_only_firsts(result.gauge, log.readings, log.trip)
  claim result.gauge.readings[1..].strictly_sorted((a, b) => a.pressure > b.pressure)
  claim every answer in result.answers { log.readings.has(answer) and answer.at > log.trip.entered }

  // No reading on the trip shows less air than the one that's projected from, then or now.
  claim every reading in log.readings {
    if log.trip.entered < reading.at <= (until else reading.at) {
      result.gauge.latest().pressure <= reading.pressure and had_fallen_to(result.gauge, reading)
    }
  }

  spec history = History.new(log.trip, log.last_out, log.readings, until, rules)
  claim result.entry == history.entry
  claim result.gauge.readings[0]
    == Reading { at: log.trip.entered, pressure: result.entry?.pressure else rules.full }
  claim is_gauge_of(result.gauge, log.readings, history)
  claim history.has_reading() == (result.entry is not none or result.gauge.readings.size > 1)
  claim history.has_reading() == (result.latest() is not none)
  claim (result.latest()?.pressure else rules.full) == result.gauge.latest().pressure
  claim are_answers_of(result.answers, log.readings, history) and air.is_in_order(result.answers)
  claim are_too_high_of(result.too_high, log.readings, history)
  claim (result.stuck_since is not none)
    == is_stuck_at(result.gauge.latest().pressure, log.readings, history)

  entry = entry_reading(log.readings, log.last_out, log.trip.entered, rules)
  prove entry == history.entry

  // Without an entry reading, a full cylinder makes later readings show the fastest breathing and
  // the longest way out. gauge_if_stuck has the one case that can be worse.
  gauge = Gauge.new(Reading { at: log.trip.entered, pressure: entry?.pressure else rules.full })
  var known = Evidence { entry, gauge }
  for index, reading in log.readings {
    invariant (known.latest()?.pressure else rules.full) == known.gauge.latest().pressure

    // A pressure that has been seen can't get in again: it's either too high, or a repeat.
    invariant keeps_only_firsts(known.gauge, log.readings, log.trip)
    invariant every i, other in log.readings {
      if other.at > log.trip.entered {
        if i < index {
          other.pressure > known.gauge.latest().pressure
            or other.pressure == known.latest()?.pressure
        } else {
          other.at >= known.gauge.latest().at
        }
      }
    }

    invariant is_gauge_of(known.gauge, log.readings[..index], history)
    invariant are_answers_of(known.answers, log.readings[..index], history)
    invariant are_too_high_of(known.too_high, log.readings[..index], history)
    invariant (known.stuck_since is not none)
      == is_stuck_at(known.gauge.latest().pressure, log.readings[..index], history)
    invariant if entry is none { known.answers.is_empty() == (known.gauge.readings.size == 1) }

    if reading.at <= log.trip.entered { continue }
    if until is some(end) and reading.at > end { break }
    known.add(reading, log.trip)
  }

  known
}

fn Evidence.add(edit self, reading: Reading, trip: Trip) {
  if @latest()?.pressure == reading.pressure {
    first = @gauge.latest()
    if trip.time_inside(first.at, reading.at) < stuck_time {
      @answers.push(reading)
    } else {
      @stuck_since = first.at
    }
  } else if @gauge.add(reading) {
    @answers.push(reading)
    @stuck_since = none
  } else {
    @too_high.push(reading)
  }
}

// Returns the last reading that answered a check, as it was reported. A full cylinder that was only
// assumed isn't one.
pub fn Evidence.latest(self) -> Reading? { @answers.last() else @entry }

// Returns the reading that the air is projected from, as it was reported.
pub fn Evidence.basis(self) -> Reading? { @gauge.readings[1..].last() else @entry }

// The first from the time of coming out is best, and then the last before it.
spec fn is_better_exit(reading: Reading, other: Reading, out: Moment) -> Bool {
  if reading.at == other.at { return reading.pressure < other.pressure }
  if other.at >= out { out <= reading.at < other.at } else { reading.at > other.at }
}

// The evidence has to run on a little past `out`, the time of coming out.
pub fn Evidence.exit_reading(self, out: Moment) -> Reading? {
  proved require air.is_in_order(@answers)

  claim if result is some(exit) { @answers.has(exit) and exit.at >= out - 1m }
  claim every other in @answers {
    if other.at >= out - 1m {
      result is some(exit) and not is_better_exit(other, exit, out)
    }
  }

  first = @answers.first_where(reading => reading.at >= out)
    else return @answers.last_where(reading => reading.at >= out - exit_lead)

  // Of several with the same time, the lowest comes last.
  @answers.last_where(reading => reading.at == first.at)
}

// A missing entry reading may have been the same as the first one that came, which would then have
// been a repeat. Returns the gauge as it would be in that case.
pub fn Evidence.gauge_if_stuck(self) -> Gauge? {
  claim (result is not none) == (@entry is none and @gauge.readings.size > 1)
  claim if result is some(stuck) {
    start = @gauge.until(@gauge.readings[1].at)
    stuck.readings
      == [Reading { at: @gauge.readings[0].at, pressure: start.latest().pressure }]
        + @gauge.readings[start.readings.size..]
  }

  if @entry is not none { return none }

  // If several came with the first time, the lowest counts.
  start = @gauge.until((try @gauge.readings.get(1)).at)
  var stuck = Gauge.new(Reading { at: @gauge.readings[0].at, pressure: start.latest().pressure })
  spec assumed = stuck.readings[0]
  later = @gauge.readings[start.readings.size..]
  for index, reading in later {
    invariant stuck.readings == [assumed] + later[..index]

    _ = stuck.add(reading)
  }

  stuck
}
