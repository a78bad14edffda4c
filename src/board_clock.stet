// The time that countdowns run on. The wall clock can be set back, and the monotonic clock stops
// while a laptop sleeps, so this follows whichever has gone further.

// Clocks are corrected by less than this all the time.
const noticeable_lead = 5s

// The board's time at one reading of the monotonic clock.
pub data BoardClock { time: Moment, tick: MonotonicTime }

pub fn BoardClock.advance(self, wall: Moment, tick: MonotonicTime) -> BoardClock {
  claim result.time >= wall and result.time >= @time + (tick - @tick)

  BoardClock { time: max(wall, @time + (tick - @tick)), tick }
}

// Returns how far the wall clock has been set back, if that's enough to matter.
pub fn BoardClock.lead(self, wall: Moment) -> Duration? {
  if @time - wall >= noticeable_lead { @time - wall } else { none }
}

test "it keeps going when the wall clock is set back, and catches up after a sleep" {
  (noon, tick) = (Moment.epoch() + 12h, Clock.monotonic())
  clock = BoardClock { time: noon, tick }
  expect clock.advance(noon - 1h, tick + 1s).time == noon + 1s
  expect clock.advance(noon + 1h, tick + 1s).time == noon + 1h
  expect clock.lead(noon - 1h) == 1h and clock.lead(noon - 1s) is none
}
