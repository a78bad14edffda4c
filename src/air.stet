// Projects one person's air from their readings. A forecast doesn't depend on what time it is, so
// only a report or a key can move a turnaround time, and silence never does.
part door, gauge_proofs

import ./roster { Margin, Pressure, Rules }

pub data Reading { at: Moment, pressure: Pressure }

// The oldest comes first. Of two with the same time, the lower comes last.
pub spec fn Reading.precedes(self, other: Reading) -> Bool {
  @at < other.at or (@at == other.at and @pressure > other.pressure)
}

pub spec fn is_in_order(readings: [Reading]) -> Bool {
  every i in 0..readings.size {
    every j in 0..i { not readings[i].precedes(readings[j]) }
  }
}

// Consumption is kept as the time that one unit of pressure lasts, so a shorter pace is faster
// breathing. It has an upper limit so that a countdown runs on after a reading that shows no use.
pub type Pace = Duration where 1us <= it <= 2m

// Gauges are coarse, so a drop over a shorter time than this is spread over this long.
const shortest_span = 1m

// One person's readings since they entered, the oldest first.
pub type Gauge { pub readonly readings: List<Reading> }
  claim @readings.size > 0
  claim every i, later in @readings {
    every earlier in @readings[..i] {
      earlier.at <= later.at and earlier.pressure >= later.pressure
    }
  }

pub fn Gauge.new(entry: Reading) -> Gauge { Gauge { readings: [entry] } }

pub fn Gauge.latest(self) -> Reading { @readings[@readings.size - 1] }

// Air can't come back into a cylinder, so this refuses a reading that's higher than the last one.
pub fn Gauge.add(edit self, reading: Reading) -> Bool {
  if reading.at < @latest().at or reading.pressure > @latest().pressure { return false }
  @readings.push(reading)
  true
}

// Returns the gauge as it was known at `time`. That always has the entry reading.
pub fn Gauge.until(self, time: Moment) -> Gauge {
  claim result.readings.is_prefix_of(@readings)
  claim every i in 1..@readings.size { (i < result.readings.size) == (@readings[i].at <= time) }

  var earlier = Gauge.new(@readings[0])
  for index, reading in @readings[1..] {
    invariant earlier.readings.size <= index + 1 and earlier.readings.is_prefix_of(@readings)
    invariant every i in 1..index + 1 { (i < earlier.readings.size) == (@readings[i].at <= time) }

    if reading.at <= time { _ = earlier.add(reading) }
  }

  earlier
}

// At this many microseconds to the unit, someone would breathe at least the planned rate, or half
// of it once a minute has been measured, and at least as fast as they have since any earlier
// reading.
pub spec fn is_fast_enough(pace: Int, gauge: Gauge, rules: Rules) -> Bool {
  latest = gauge.latest()
  is_measured = latest.at - gauge.readings[0].at >= 1m
  pace <= 1m.micros() / rules.planned_rate * (if is_measured { 2 } else { 1 })
    and every earlier in gauge.readings {
      pace * (earlier.pressure - latest.pressure) <= max(latest.at - earlier.at, 1m).micros()
    }
}

// Returns the fastest average between any earlier reading and the latest. So a burst of hard work
// counts at once, and a rest doesn't make the board forget it.
pub fn Gauge.pace(self, rules: Rules) -> Pace {
  claim is_fast_enough(result.micros(), self, rules)
  claim not is_fast_enough(result.micros() + 1, self, rules)

  latest = @latest()
  planned = 1m / rules.planned_rate
  is_measured = latest.at - @readings[0].at >= shortest_span
  var pace: Pace = if is_measured { planned * 2 } else { planned }
  for earlier in @readings {
    used = earlier.pressure - latest.pressure
    if used > 0 {
      pace = min(pace, max(latest.at - earlier.at, shortest_span) / used)
    }
  }

  pace
}

// The lower of what was foreseen at the time and what the next reading's pace shows in hindsight.
// It's no lower than that reading, which is the lowest of those with its time.
spec fn is_estimate(pressure: Int, gauge: Gauge, time: Moment, rules: Rules) -> Bool {
  known = gauge.until(time)
  foreseen = project(known.latest(), known.pace(rules), time)
  next = gauge.readings.first_where(reading => reading.at > time) else return pressure == foreseen
  later = gauge.until(next.at)
  in_hindsight = project(known.latest(), later.pace(rules), time)
  pressure == max(min(foreseen, in_hindsight), later.latest().pressure)
}

// Estimates the pressure at a time since entry. Between two readings it takes the faster of the
// paces that they gave, since it can't know when the air was used.
pub fn Gauge.estimate_at(self, time: Moment, rules: Rules) -> Int {
  claim is_estimate(result, self, time, rules)

  // It agrees with the readings on either side. Of two with the same time, the lower counts.
  claim result <= @readings[0].pressure
  claim every reading in @readings[1..] {
    if reading.at <= time {
      result <= reading.pressure
    } else {
      any tied in @readings { tied.at == reading.at and result >= tied.pressure }
    }
  }

  before = @until(time)
  next = @readings.first_where(reading => reading.at > time)
    else return project(before.latest(), before.pace(rules), time)

  // This ends with the lowest of the readings that have that time, which `next` may not be.
  after = @until(next.at)
  pace = min(before.pace(rules), after.pace(rules))
  proof a_faster_pace_leaves_less(before.latest(), pace, before.pace(rules), time)
  proof a_faster_pace_leaves_less(before.latest(), pace, after.pace(rules), time)
  max(project(before.latest(), pace, time), after.latest().pressure)
}

// A unit of pressure counts as gone as soon as it's begun.
fn project(from: Reading, pace: Pace, time: Moment) -> Int {
  spec elapsed = max(time.micros() - from.at.micros(), 0)
  claim elapsed <= (from.pressure - result) * pace.micros() < elapsed + pace.micros()

  from.pressure - max(time - from.at, 0s).micros().ceil_div(pace.micros())
}

proof fn a_faster_pace_leaves_less(from: Reading, fast: Pace, slow: Pace, time: Moment) {
  require fast <= slow

  claim project(from, fast, time) <= project(from, slow, time)
}

pub data Forecast {
  entry_pressure: Pressure,
  latest: Reading,
  pace: Pace,
  reserve: Pressure,
  margin: Margin,
  // The air used going in. It's none for as long as the person is still going in.
  way_in: Pressure?,
} where latest.pressure <= entry_pressure and (way_in else 0) <= entry_pressure

// `way_in_end` is none while the person is still going in. It may be in the future.
pub fn Gauge.forecast(self, way_in_end: Moment?, rules: Rules) -> Forecast {
  claim result.entry_pressure == @readings[0].pressure and result.latest == @readings.last()
  claim result.pace == @pace(rules) and result.reserve == rules.reserve
  claim result.margin == rules.margin
  claim (result.way_in is none) == (way_in_end is none)
  claim if way_in_end is some(time) and result.way_in is some(used) {
    used == min(result.entry_pressure - @estimate_at(time, rules), result.entry_pressure)
  }

  entry_pressure = @readings[0].pressure
  Forecast {
    entry_pressure,
    latest: @latest(),
    pace: @pace(rules),
    reserve: rules.reserve,
    margin: rules.margin,
    // A projection can fall below zero, but nobody used more than they took in.
    way_in: way_in_end.map(time => entry_pressure - max(@estimate_at(time, rules), 0)),
  }
}

// This goes below zero once the cylinder should be empty.
pub fn Forecast.pressure_at(self, now: Moment) -> Int { project(@latest, @pace, now) }

// The way out is taken to cost the air that was `used` going in, plus the margin.
fn Forecast.with_margin(self, used: Int) -> Int {
  claim 100 * (result - 1) < used * (100 + @margin) <= 100 * result

  used + (used * @margin).ceil_div(100)
}

fn Forecast.way_in_at(self, now: Moment) -> Int {
  @way_in else (@entry_pressure - @pressure_at(now))
}

pub fn Forecast.way_out_at(self, now: Moment) -> Int { @with_margin(@way_in_at(now)) }

// A projection can fall below zero, but this counts no more as used than they took in.
pub fn Forecast.capped_way_out_at(self, now: Moment) -> Size {
  @with_margin(min(@way_in_at(now), @entry_pressure))
}

// Each unit that's used going in is needed again coming out, with the margin. So with no margin,
// someone who is still going in has to turn halfway between their entry pressure and the reserve.
pub fn Forecast.turn_pressure(self) -> Int {
  if @way_in is some(used) { return @reserve + @with_margin(used) }

  // If they entered below the reserve, a margin would lower the result, and give them more time.
  weight = if @entry_pressure < @reserve { 100 } else { 100 + @margin }
  (100 * @reserve + weight * @entry_pressure).ceil_div(100 + weight)
}

pub fn Forecast.turnaround(self) -> Moment { @time_of(@turn_pressure()) }

pub fn Forecast.reserve_time(self) -> Moment { @time_of(@reserve) }

fn Forecast.time_of(self, pressure: Int) -> Moment {
  @latest.at + @pace * (@latest.pressure - pressure)
}

// Until the turnaround time, the projected air covers the way out and the reserve. After it, it
// doesn't, so nobody is turned back early either.
pub proof fn turnaround_is_the_last_safe_moment(forecast: Forecast, now: Moment) {
  require now >= forecast.latest.at

  claim if now < forecast.turnaround() {
    forecast.pressure_at(now) >= forecast.reserve + forecast.way_out_at(now)
  }

  claim if now > forecast.turnaround() {
    forecast.pressure_at(now) < forecast.reserve + forecast.way_out_at(now)
  }
}

pub proof fn the_reserve_is_whole_until_its_time(forecast: Forecast, now: Moment) {
  require now >= forecast.latest.at

  claim if now < forecast.reserve_time() { forecast.pressure_at(now) >= forecast.reserve }
  claim if now > forecast.reserve_time() { forecast.pressure_at(now) < forecast.reserve }
}

// The air that's kept for the way out is never less than a reading showed had gone on the way in,
// plus the margin.
pub proof fn the_way_out_covers_the_way_in(
  gauge: Gauge,
  way_in_end: Moment?,
  rules: Rules,
  now: Moment,
) {
  claim every reading in gauge.readings {
    if reading.at <= (way_in_end else reading.at) {
      100 * gauge.forecast(way_in_end, rules).way_out_at(now)
        >= (100 + rules.margin) * (gauge.readings[0].pressure - reading.pressure)
    }
  }
}

// With no new report, projected air never rises, and never stands still for two minutes.
pub proof fn silence_uses_air(forecast: Forecast, earlier: Moment, later: Moment) {
  require forecast.latest.at <= earlier <= later

  claim forecast.pressure_at(later) <= forecast.pressure_at(earlier)
  claim if later - earlier >= 2m { forecast.pressure_at(later) < forecast.pressure_at(earlier) }
}
