// Picks out the readings that belong to one trip, since a person may change cylinders and go in
// again.
import ./air { Gauge, Reading }
import ./drill { Trip }
import ./roster { Rules }

pub data Evidence {
  // The reading that was taken before going in, with its own time.
  entry: Reading?,
  gauge: Gauge,
  // Those that were higher than an earlier reading, and so aren't in the gauge.
  doubted: List<Reading>,
}

// Returns the last of `readings` that was taken in the check interval before `time`, and since the
// person last came out.
pub fn entry_reading(
  readings: [Reading],
  last_out: Moment?,
  time: Moment,
  rules: Rules,
) -> Reading? {
  reading = try readings.last_where(each => each.at <= time)
  if reading.at < time - rules.check_interval { return none }
  if last_out is some(out) and reading.at < out { return none }
  reading
}

spec fn is_oldest_first(readings: [Reading]) -> Bool {
  every i in 0..readings.size {
    every j in 0..i { readings[j].at <= readings[i].at }
  }
}

// `readings` are all of this person's, the oldest first. Those after `until` are left out.
pub fn gather(
  trip: Trip,
  last_out: Moment?,
  readings: [Reading],
  until: Moment?,
  rules: Rules,
) -> Evidence {
  // Every projection is made from the gauge, and that has only the first reading of any pressure.
  claim every kept in result.gauge.readings[1..] { result.entry?.pressure != kept.pressure }
  claim if is_oldest_first(readings) {
    every kept in result.gauge.readings[1..] {
      every other in readings {
        if other.at > trip.entered and other.pressure == kept.pressure { kept.at <= other.at }
      }
    }
  }

  entry = entry_reading(readings, last_out, trip.entered, rules)

  // Without an entry reading, a full cylinder is the worst case. It makes later readings show the
  // fastest breathing and the longest way out.
  var gauge = Gauge.new(Reading { at: trip.entered, pressure: entry?.pressure else rules.full })
  var doubted = List<Reading>()
  for reading in readings {
    if reading.at <= trip.entered { continue }
    if until is some(end) and reading.at > end { break }
    if not gauge.add(reading) { doubted.push(reading) }
  }

  Evidence { entry, gauge, doubted }
}

// Returns the last reading that was believed, as it was reported.
pub fn Evidence.latest(self) -> Reading? {
  if @gauge.readings.size > 1 { @gauge.latest() } else { @entry }
}
