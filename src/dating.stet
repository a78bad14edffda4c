// Works out the date of a report, which gives only a time of day.
import time { TimeOfDay }
import zone { LocalTime, Zone }
import ./drill { Period }

// An exit reading that came after the board was closed may not be read until another day. So a
// time that fits in `drill` is taken on its day.
pub fn moment_of(stamp: TimeOfDay, local: Zone, now: Moment, drill: Period?) -> Moment {
  if drill is some(period) {
    moment = nearest_moment(stamp, local, period.end)
    if period.start <= moment <= period.end { return moment }
  }

  nearest_moment(stamp, local, now)
}

// A stamp has no date, and a drill may run past midnight or a change of the clocks.
fn nearest_moment(stamp: TimeOfDay, local: Zone, now: Moment) -> Moment {
  today = local.to_local(now).date
  var candidates = List<Moment>()
  for days in -1..=1 {
    date = today.plus_days(days) else continue
    match local.to_moment(LocalTime { date, time: stamp }) {
      :unique(moment) => candidates.push(moment)
      :ambiguous(first, second) | :skipped(first, second) => candidates.extend([first, second])
    }
  }

  candidates.min_by(moment => (moment - now).abs()) else panic("today is a date")
}
