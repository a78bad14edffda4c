import ./samples { academy, at }

fn gauge_of(entry: Pressure, later: [(Duration, Pressure)]) -> Gauge {
  var gauge = Gauge.new(Reading { at: at(0s), pressure: entry })
  for (elapsed, pressure) in later { expect gauge.add(Reading { at: at(elapsed), pressure }) }
  gauge
}

fn pace_of(later: [(Duration, Pressure)]) -> Duration { gauge_of(300, later).pace(academy().rules) }

test "the planned rate is used until a minute has been measured" {
  expect pace_of([]) == 6s
  expect pace_of([(59s, 300)]) == 6s
  expect pace_of([(1m, 292)]) == 7.5s
}

test "a large early drop counts, but a flicker of the needle doesn't" {
  expect pace_of([(20s, 270)]) == 2s
  expect pace_of([(2s, 295)]) == 6s
}

test "hard work counts at once, and a rest doesn't undo it" {
  expect pace_of([(5m, 250), (7m, 210)]) == 3s
  expect pace_of([(2m, 220), (4m, 220)]) == 3s
}

test "a first reading that shows no use is taken as half the planned rate" {
  expect pace_of([(9m, 300)]) == 12s
}

test "a reading that rises or goes back in time is refused" {
  var gauge = gauge_of(300, [(2m, 250)])
  expect not gauge.add(Reading { at: at(3m), pressure: 251 })
  expect not gauge.add(Reading { at: at(1m), pressure: 240 })
  expect gauge.readings.size == 2
}

test "going in, a person turns halfway between their entry pressure and the reserve" {
  forecast = gauge_of(300, [(2m, 270)]).forecast(none, academy().rules)
  expect forecast.turn_pressure() == 180 and forecast.turnaround() == at(8m)
  expect forecast.pressure_at(at(4m)) == 240 and forecast.way_out_at(at(4m)) == 60
}

test "at the task, they keep back the reserve and the air that they used going in" {
  forecast = gauge_of(300, [(2m, 270)]).forecast(at(4m), academy().rules)
  expect forecast.way_in == 60 and forecast.turn_pressure() == 120
  expect forecast.turnaround() == at(12m) and forecast.reserve_time() == at(16m)
}

test "a later reading corrects the air used going in" {
  rules = academy().rules
  expect gauge_of(300, [(4m, 200)]).forecast(at(2m), rules).way_in == 50
  expect gauge_of(300, [(4m, 290)]).forecast(at(2m), rules).way_in == 10
  expect gauge_of(300, [(1m, 270), (6m, 220)]).forecast(at(2m), rules).way_in == 60
}

test "someone who enters on their reserve has no time at all" {
  expect gauge_of(each(0, 59, 60), []).forecast(none, academy().rules).turnaround() <= at(0s)
}

test "a margin doesn't move the turn of someone who enters below the reserve" {
  rules = Rules { ..academy().rules, margin: each(0, 50, 200) }
  expect gauge_of(20, []).forecast(none, rules).turn_pressure() == 40
}

type Rate = Int where 1 <= it <= 60

// The trainee here really does breathe steadily, and the board knows only what they have
// reported so far.
test "a steady breather who turns back on time comes out with the reserve" (
  rate: Rate,
  minutes_to_task: Rate,
  reports_more: Set<Rate>,
) {
  task = at(1m * minutes_to_task)
  var gauge = gauge_of(300, []), minute = 0
  loop {
    now = at(1m * minute)
    if minute == 1 or reports_more.any(reported => reported == minute) {
      expect gauge.add(Reading { at: now, pressure: 300 - rate * minute })
    }

    turnaround = gauge.forecast(if now >= task { task } else { none }, academy().rules).turnaround()
    if turnaround < now + 1m {
      turned = max(turnaround, now)
      time_inside = (turned - at(0s)) + (min(turned, task) - at(0s))
      expect time_inside * rate <= 1m * (300 - 60)
      return
    }

    minute += 1
  }
}
