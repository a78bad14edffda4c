// Works out the air that someone who has turned back will have at the door.
part of air

pub fn Forecast.air_at_door(self, turned: Moment, due: Moment, now: Moment) -> Pressure {
  claim if @way_in is some(used) {
    (from, air) = if @latest.at < turned {
      (turned, @pressure_at(turned))
    } else {
      (@latest.at, Int(@latest.pressure))
    }

    needed = @air_needed(due - from, due - turned, @with_margin(used))
    result == (air - needed).clamp(0, max(@pressure_at(now), 0))
  }

  way_out = @capped_way_out_at(turned)
  start = max(@latest.at, turned)
  expected = @pressure_at(start) - @air_needed(due - start, due - turned, way_out)
  max(min(expected, @pressure_at(now)), 0)
}

// `air` lasts for the time that's `left` at this pace, and is at least that time's share of the air
// for the `whole` way out.
spec fn is_enough(air: Int, pace: Pace, left: Duration, whole: Duration, way_out: Int) -> Bool {
  air * pace.micros() >= left.micros() and air * whole.micros() >= way_out * left.micros()
}

// A rest at the task slows a person's rate, but doesn't make the rest of the way out any easier.
fn Forecast.air_needed(self, left: Duration, whole: Duration, way_out: Size) -> Int {
  require left <= whole
  claim if left > 0s {
    is_enough(result, @pace, left, whole, way_out)
      and not is_enough(result - 1, @pace, left, whole, way_out)
  } else {
    result == 0
  }

  if left <= 0s { return 0 }
  share = way_out.mul_div(left.micros(), whole.micros(), :ceiling) else never
  max(left.micros().ceil_div(@pace.micros()), share)
}

// `dear` differs from `cheap` only by its larger margin.
pub proof fn a_larger_margin_leaves_less_at_the_door(
  cheap: Forecast,
  dear: Forecast,
  turned: Moment,
  due: Moment,
  now: Moment,
) {
  require dear == Forecast { ..cheap, margin: dear.margin }, dear.margin >= cheap.margin

  claim dear.air_at_door(turned, due, now) <= cheap.air_at_door(turned, due, now)
}
