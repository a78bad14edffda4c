// Proves that a larger margin never gives anyone more time, or more air at the door.
part of board

pub proof fn a_larger_margin_gives_no_more_time_or_air(
  log: TripLog,
  last_heard: Reading?,
  rules: Rules,
  margin: Margin,
  now: Moment,
) {
  require air.is_in_order(log.readings), margin >= rules.margin

  spec smaller = Member.new(log, last_heard, rules)
  spec larger = Member.new(log, last_heard, Rules { ..rules, margin })
  claim larger.turnaround() <= smaller.turnaround()
  claim larger.reserve_time() == smaller.reserve_time()
  claim if smaller.air_at_door(now) is some(more) {
    larger.air_at_door(now) is some(less) and less <= more
  } else {
    larger.air_at_door(now) is none
  }

  // The margin plays no part in which readings count.
  one = evidence.gather(log, none, rules)
  other = evidence.gather(log, none, Rules { ..rules, margin })
  prove History.new(log.trip, log.last_out, log.readings, none, rules)
    == History.new(log.trip, log.last_out, log.readings, none, Rules { ..rules, margin })
  prove one.gauge == other.gauge
  prove one.gauge_if_stuck() == other.gauge_if_stuck()

  it_gives_no_more_from_one_gauge(one.gauge, log.trip, rules, margin, now)
  if one.gauge_if_stuck() is some(stuck) {
    it_gives_no_more_from_one_gauge(stuck, log.trip, rules, margin, now)
  }
}

proof fn it_gives_no_more_from_one_gauge(
  gauge: air.Gauge,
  trip: Trip,
  rules: Rules,
  margin: Margin,
  now: Moment,
) {
  require margin >= rules.margin

  spec smaller = gauge.forecast(trip.way_in_end(), rules)
  spec larger = gauge.forecast(trip.way_in_end(), Rules { ..rules, margin })
  claim larger.turnaround() <= smaller.turnaround()
  claim larger.reserve_time() == smaller.reserve_time()
  claim if trip.turned_back is some(turned) and trip.due_out() is some(due) {
    larger.air_at_door(turned, due, now) <= smaller.air_at_door(turned, due, now)
  }

  prove larger == Forecast { ..smaller, margin }
  prove larger.turn_pressure() >= smaller.turn_pressure()
  if trip.turned_back is some(turned) and trip.due_out() is some(due) {
    air.a_larger_margin_leaves_less_at_the_door(smaller, larger, turned, due, now)
  }
}
