// Compares two gauges that end up at the same pressures, where one has fallen further to get there.
part of air

// This one started no lower, and any reading that only it has is the higher of two with one time.
pub spec fn Gauge.is_no_better_than(self, other: Gauge) -> Bool {
  @readings[0].at == other.readings[0].at
    and @readings[0].pressure >= other.readings[0].pressure
    and (every reading in other.readings[1..] { @readings[1..].has(reading) })
    and every reading in @readings[1..] {
      any tied in other.readings[1..] {
        tied.at == reading.at and tied.pressure <= reading.pressure
      }
    }
}

// If both times had passed by the latest reading, it doesn't matter which passed first.
pub proof fn a_worse_gauge_gives_no_more_time(
  worse: Gauge,
  better: Gauge,
  way_in_end: Moment?,
  rules: Rules,
) {
  require worse.is_no_better_than(better), better.readings.size > 1

  spec short = worse.forecast(way_in_end, rules)
  spec long = better.forecast(way_in_end, rules)
  claim short.turnaround() <= max(long.turnaround(), long.latest.at)
  claim short.reserve_time() <= max(long.reserve_time(), long.latest.at)

  it_breathes_faster(worse, better, rules)
  if way_in_end is some(time) { it_has_used_more(worse, better, time, rules) }
  it_runs_down_sooner(short, long, short.turn_pressure(), long.turn_pressure())
  it_runs_down_sooner(short, long, rules.reserve, rules.reserve)
}

pub proof fn a_worse_gauge_leaves_no_more_at_the_door(
  worse: Gauge,
  better: Gauge,
  way_in_end: Moment,
  turned: Moment,
  due: Moment,
  rules: Rules,
  now: Moment,
) {
  require worse.is_no_better_than(better), better.readings.size > 1

  spec short = worse.forecast(way_in_end, rules)
  spec long = better.forecast(way_in_end, rules)
  claim short.air_at_door(turned, due, now) <= long.air_at_door(turned, due, now)

  it_breathes_faster(worse, better, rules)
  it_has_used_more(worse, better, way_in_end, rules)
  it_needs_more_to_get_out(short, long, turned, due, now)
}

proof fn it_needs_more_to_get_out(
  short: Forecast,
  long: Forecast,
  turned: Moment,
  due: Moment,
  now: Moment,
) {
  require short.latest == long.latest, short.pace <= long.pace, short.margin == long.margin
  require short.way_in is some(more) and long.way_in is some(less) and more >= less

  claim short.air_at_door(turned, due, now) <= long.air_at_door(turned, due, now)

  start = max(long.latest.at, turned)
  a_faster_pace_leaves_less(long.latest, short.pace, long.pace, now)
  a_faster_pace_leaves_less(long.latest, short.pace, long.pace, start)
  prove short.air_needed(due - start, due - turned, short.capped_way_out_at(turned))
    >= long.air_needed(due - start, due - turned, long.capped_way_out_at(turned))
}

proof fn it_runs_down_sooner(short: Forecast, long: Forecast, high: Int, low: Int) {
  require short.latest == long.latest, short.pace <= long.pace, 0 <= low <= high <= Int.max_value()

  claim short.time_of(high) <= max(long.time_of(low), long.latest.at)
}

proof fn it_breathes_faster(worse: Gauge, better: Gauge, rules: Rules) {
  require worse.is_no_better_than(better)

  claim worse.latest().at == better.latest().at
  claim if better.readings.size > 1 {
    worse.latest() == better.latest()
  } else {
    worse.readings.size == 1
  }

  claim worse.pace(rules) <= better.pace(rules)

  prove is_fast_enough(worse.pace(rules).micros(), better, rules)
}

proof fn it_was_always_worse(worse: Gauge, better: Gauge, time: Moment) {
  require worse.is_no_better_than(better)

  claim worse.until(time).is_no_better_than(better.until(time))
}

proof fn it_has_used_more(worse: Gauge, better: Gauge, time: Moment, rules: Rules) {
  require worse.is_no_better_than(better)

  claim worse.readings[0].pressure - worse.estimate_at(time, rules)
    >= better.readings[0].pressure - better.estimate_at(time, rules)

  (known, hoped) = (worse.until(time), better.until(time))
  it_was_always_worse(worse, better, time)
  it_breathes_faster(known, hoped, rules)
  a_faster_pace_leaves_less(hoped.latest(), known.pace(rules), hoped.pace(rules), time)

  next = better.readings.first_where(reading => reading.at > time)
  prove worse.readings.first_where(reading => reading.at > time)?.at == next?.at
  if next is some(reading) {
    it_was_always_worse(worse, better, reading.at)
    it_breathes_faster(worse.until(reading.at), better.until(reading.at), rules)
    a_faster_pace_leaves_less(
      hoped.latest(),
      worse.until(reading.at).pace(rules),
      better.until(reading.at).pace(rules),
      time,
    )
  }
}
