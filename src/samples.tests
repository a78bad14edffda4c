// What several files of tests share.
import ./roster { Roster }

pub const roster_text = """
  full 300
  reserve 60
  rate 10
  check 5
  team Red: Ana, Ben, Cy
  team Blue: Dev, Mary Ann
  """

pub fn academy() -> Roster {
  roster.parse(roster_text) catch e { panic("{e.message}") }
}

// The time that's this long after 14:00 UTC on the day of the drill.
pub fn at(elapsed: Duration) -> Moment { Moment.from_seconds(1_799_330_400) + elapsed }
