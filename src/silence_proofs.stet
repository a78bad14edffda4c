// Proves that silence, repeats and a missing entry reading never add to a person's time or air.
part of board

pub proof fn silence_never_raises_the_air_at_the_door(
  member: Member,
  earlier: Moment,
  later: Moment,
) {
  require earlier <= later

  claim if member.air_at_door(earlier) is some(before) {
    member.air_at_door(later) is some(after) and after <= before
  }

  claim if member.is_short_of_air(earlier) { member.is_short_of_air(later) }
}

// `heard` is `silent` with any number of repeats added.
pub proof fn a_repeat_is_the_same_as_silence(
  trip: Trip,
  last_out: Moment?,
  silent: [Reading],
  heard: [Reading],
  last_heard: (Reading?, Reading?),
  rules: Rules,
  now: Moment,
) {
  require air.is_in_order(silent), air.is_in_order(heard)
  require every reading in silent { heard.has(reading) }
  require every reading in heard {
    history = History.new(trip, last_out, silent, none, rules)
    silent.has(reading) or (history.is_on_trip(reading) and history.is_repeat(reading))
  }

  spec silent_log = TripLog { trip, last_out, readings: silent }
  spec heard_log = TripLog { trip, last_out, readings: heard }
  spec quiet = Member.new(silent_log, last_heard.0, rules)
  spec repeating = Member.new(heard_log, last_heard.1, rules)
  claim repeating.forecast == quiet.forecast
  claim repeating.turnaround() == quiet.turnaround()
  claim repeating.reserve_time() == quiet.reserve_time()
  claim repeating.air_at_door(now) == quiet.air_at_door(now)
  claim repeating.is_short_of_air(now) == quiet.is_short_of_air(now)

  // The two gauges have the same readings, and both are in falling order, so they're equal.
  few = History.new(trip, last_out, silent, none, rules)
  many = History.new(trip, last_out, heard, none, rules)
  prove few.entry == many.entry
  prove every reading in silent { few.is_believed(reading) == many.is_believed(reading) }
  prove every reading in heard { few.is_repeat(reading) == many.is_repeat(reading) }

  from_few = evidence.gather(silent_log, none, rules).gauge.readings[1..]
  from_many = evidence.gather(heard_log, none, rules).gauge.readings[1..]
  prove every kept in from_few { from_many.has(kept) }
  prove every kept in from_many { from_few.has(kept) }
  same_members_sorted(from_few, from_many, (a, b) => a.pressure > b.pressure)
}

// `partial` is `complete` without an entry reading. If both times have passed, there's no
// countdown.
pub proof fn a_missing_entry_reading_gives_no_time(
  trip: Trip,
  last_out: Moment?,
  complete: [Reading],
  partial: [Reading],
  last_heard: (Reading?, Reading?),
  entry: Reading,
  rules: Rules,
  now: Moment,
) {
  require air.is_in_order(complete), air.is_in_order(partial)
  require History.new(trip, last_out, complete, none, rules).entry == entry,
    entry.pressure <= rules.full
  require History.new(trip, last_out, partial, none, rules).entry is none
  require every reading in partial { complete.has(reading) }
  require every reading in complete { reading.at <= trip.entered or partial.has(reading) }
  require trip.entered <= now, every reading in complete { reading.at <= now }

  // The board can't know that the first reading inside was higher than the one that's missing.
  require every reading in partial {
    if reading.at > trip.entered {
      any first in partial {
        trip.entered < first.at <= reading.at and first.pressure <= entry.pressure
      }
    }
  }

  spec complete_log = TripLog { trip, last_out, readings: complete }
  spec partial_log = TripLog { trip, last_out, readings: partial }
  spec informed = Member.new(complete_log, last_heard.0, rules)
  spec guessing = Member.new(partial_log, last_heard.1, rules)
  claim guessing.turnaround() <= max(informed.turnaround(), now)
  claim guessing.reserve_time() <= max(informed.reserve_time(), now)
  claim match (informed.air_at_door(now), guessing.air_at_door(now)) {
    (some(door), some(guess)) => guess <= door
    (_, guess) => guess is none
  }

  actual = evidence.gather(complete_log, none, rules).gauge
  known = evidence.gather(partial_log, none, rules)
  if known.gauge_if_stuck() is some(stuck) {
    the_same_readings_count_below_the_entry(
      History.new(trip, last_out, complete, none, rules),
      History.new(trip, last_out, partial, none, rules),
      entry,
      actual,
      known.gauge,
    )
    prove informed.forecast == actual.forecast(trip.way_in_end(), rules)
    prove guessing.forecast == known.gauge.forecast(trip.way_in_end(), rules)

    prove stuck.readings[0].pressure <= entry.pressure

    // Either the gauge really was stuck, or the full cylinder that was assumed is a worse case.
    if stuck.readings[0].pressure == entry.pressure {
      prove every kept in stuck.readings[1..] { actual.readings[1..].has(kept) }
      prove every kept in actual.readings[1..] { stuck.readings[1..].has(kept) }
      same_members_sorted(
        stuck.readings[1..],
        actual.readings[1..],
        (a, b) => a.pressure > b.pressure,
      )
      prove stuck.readings == actual.readings
      prove guessing.if_stuck == informed.forecast
    } else {
      prove actual.readings[1..].has(known.gauge.until(known.gauge.readings[1].at).latest())
      air.a_worse_gauge_gives_no_more_time(known.gauge, actual, trip.way_in_end(), rules)
      if trip.turned_back is some(turned)
          and trip.due_out() is some(due)
          and trip.way_in_end() is some(end) {
        air.a_worse_gauge_leaves_no_more_at_the_door(
          known.gauge, actual, end, turned, due, rules, now,
        )
      }
    }
  }
}

proof fn the_same_readings_count_below_the_entry(
  complete: History,
  partial: History,
  entry: Reading,
  actual: air.Gauge,
  assumed: air.Gauge,
) {
  require complete.trip == partial.trip, complete.until is none, partial.until is none
  require complete.entry == entry, partial.entry is none, entry.pressure <= partial.full
  require every reading in partial.readings { complete.readings.has(reading) }
  require every reading in complete.readings {
    reading.at <= complete.trip.entered or partial.readings.has(reading)
  }

  require evidence.is_gauge_of(actual, complete.readings, complete)
  require evidence.is_gauge_of(assumed, partial.readings, partial)

  claim every kept in actual.readings[1..] {
    assumed.readings[1..].has(kept) and kept.pressure < entry.pressure
  }

  claim every kept in assumed.readings[1..] {
    kept.pressure >= entry.pressure or actual.readings[1..].has(kept)
  }
}
