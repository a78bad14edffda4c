// The rules for which readings count on a trip, for claims to use. Each reading is judged against
// all the others, where evidence makes one pass. Keep the two apart, so that one checks the other.
import ./air { Forecast, Reading }
import ./drill { Trip }
import ./roster { Rules }

// It could be the entry reading of someone who enters at `time`.
pub spec fn is_fresh(reading: Reading, last_out: Moment?, time: Moment, rules: Rules) -> Bool {
  time - rules.check_interval <= reading.at <= time and reading.at >= (last_out else reading.at)
}

// `readings` are all that were reported of the person, on any trip.
pub spec data History {
  trip: Trip,
  entry: Reading?,
  readings: List<Reading>,
  until: Moment?,
  full: Int,
}

pub spec fn History.new(
  trip: Trip,
  last_out: Moment?,
  readings: [Reading],
  until: Moment?,
  rules: Rules,
) -> History {
  entry = readings.last_where(reading => is_fresh(reading, last_out, trip.entered, rules))
  History { trip, entry, readings, until, full: rules.full }
}

pub spec fn History.is_on_trip(self, reading: Reading) -> Bool {
  @trip.entered < reading.at <= (@until else reading.at)
}

pub spec fn History.is_believed(self, reading: Reading) -> Bool {
  @is_on_trip(reading)
    and reading.pressure <= (@entry?.pressure else @full)
    and every other in @readings {
      if @is_on_trip(other) and other.at < reading.at { other.pressure >= reading.pressure }
    }
}

pub spec fn History.is_too_high(self, reading: Reading) -> Bool {
  @is_on_trip(reading) and not @is_believed(reading)
}

pub spec fn History.is_repeat(self, reading: Reading) -> Bool {
  @entry?.pressure == reading.pressure or any first in @readings {
    @is_on_trip(first) and first.pressure == reading.pressure and first.at < reading.at
  }
}

// It repeats a pressure after two minutes or more inside.
pub spec fn History.is_stuck(self, reading: Reading) -> Bool {
  end = min(reading.at, @trip.came_out else reading.at)
  (@entry?.pressure == reading.pressure and end - @trip.entered >= 2m) or any first in @readings {
    @is_on_trip(first) and first.pressure == reading.pressure and end - first.at >= 2m
  }
}

pub spec fn History.is_projected_from(self, reading: Reading) -> Bool {
  @is_believed(reading) and not @is_repeat(reading)
}

pub spec fn History.is_answer(self, reading: Reading) -> Bool {
  @is_believed(reading) and not @is_stuck(reading)
}

pub spec fn History.has_reading(self) -> Bool {
  @entry is not none or any reading in @readings { @is_believed(reading) }
}

// A check is due an interval after the last reading that answered one, or at once if there's none.
pub spec fn History.is_check_due_at(self, due: Moment, rules: Rules) -> Bool {
  if not @has_reading() { return due == @trip.entered }
  (any last in @readings {
    (@entry == last or @is_answer(last)) and due == last.at + rules.check_interval
  })
    and every other in @readings {
      if @entry == other or @is_answer(other) { due >= other.at + rules.check_interval }
    }
}

// The forecast starts from the entry pressure, keeps the academy's reserve and margin, and credits
// the person with no more air than any reading on the trip has shown.
pub spec fn History.supports(self, forecast: Forecast, rules: Rules) -> Bool {
  forecast.entry_pressure == (@entry?.pressure else @full)
    and forecast.reserve == rules.reserve
    and forecast.margin == rules.margin
    and every reading in @readings {
      if @is_on_trip(reading) { forecast.latest.pressure <= reading.pressure }
    }
}
