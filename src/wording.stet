// How times and amounts are written, on the board and in the debrief.
import zone { Zone }

// Rounds toward less time, so that a countdown never shows more than there is.
pub fn minutes(time: Duration) -> Text {
  seconds = time.micros().floor_div(1_000_000)
  "{if seconds < 0 { "-" } else { "" }}{seconds.abs() / 60}:{(seconds.abs() % 60).zero_pad(2)}"
}

pub fn clock_time(moment: Moment, local: Zone) -> Text { local.format("%H:%M:%S", moment) }

// A figure that needs a missing reading is none.
pub fn amount(pressure: Int?) -> Text {
  if pressure is some(known) { "{known}" } else { "?" }
}

expect minutes(0s) == "0:00" and minutes(59.9s) == "0:59" and minutes(2h + 5s) == "120:05"
expect minutes(-1ms) == "-0:01" and minutes(-61s) == "-1:01"
