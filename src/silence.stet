// What the readings that come, or don't, can never do to a person's time.
part of board

// `heard` is `silent` with any number of repeats added.
pub proof fn a_repeat_is_the_same_as_silence(
  trip: Trip,
  last_out: Moment?,
  silent: [Reading],
  heard: [Reading],
  rules: Rules,
) {
  require air.is_in_order(silent), air.is_in_order(heard)
  require every reading in silent { heard.has(reading) }
  require every reading in heard {
    history = History.new(trip, last_out, silent, none, rules)
    silent.has(reading) or (history.is_on_trip(reading) and history.is_repeat(reading))
  }

  spec quiet = Member.new(trip, last_out, silent, rules)
  spec repeating = Member.new(trip, last_out, heard, rules)
  claim repeating.forecast == quiet.forecast
  claim repeating.turnaround() == quiet.turnaround()
  claim repeating.reserve_time() == quiet.reserve_time()

  few = History.new(trip, last_out, silent, none, rules)
  many = History.new(trip, last_out, heard, none, rules)
  a = evidence.gather(trip, last_out, silent, none, rules)
  b = evidence.gather(trip, last_out, heard, none, rules)
  prove few.entry == many.entry
  prove every reading in silent { few.is_believed(reading) == many.is_believed(reading) }
  prove every reading in heard { few.is_repeat(reading) == many.is_repeat(reading) }
  prove few.has_reading() == many.has_reading()
  prove every kept in a.gauge.readings[1..] { b.gauge.readings[1..].has(kept) }
  prove every kept in b.gauge.readings[1..] { a.gauge.readings[1..].has(kept) }
  same_members_sorted(
    a.gauge.readings[1..],
    b.gauge.readings[1..],
    (x, y) => x.pressure > y.pressure,
  )
  prove a.gauge.readings == b.gauge.readings
  prove a.gauge == b.gauge
  prove a.gauge_if_stuck() == b.gauge_if_stuck()
}
