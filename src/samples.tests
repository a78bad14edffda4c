// What several files of tests share.
import zone { Zone }
import ./drill { Drill }
import ./reports { Context, Inbox }
import ./roster { Roster }

pub const roster_text = """
  full 300
  reserve 60
  rate 10
  check 5
  team Red: Ana, Ben, Cy
  team Blue: Dev, Mary Ann
  """

pub fn academy() -> Roster {
  roster.parse(roster_text) catch e { panic("{e.message}") }
}

// The time that's this long after 14:00 UTC on the day of the drill.
pub fn at(elapsed: Duration) -> Moment { Moment.from_seconds(1_799_330_400) + elapsed }

// An inbox that was given these lines well after the drill.
pub fn inbox_of(lines: [Str]) -> Inbox {
  var inbox = Inbox.new()
  names = academy().teams.flat_map(team => copy team.members)
  context = Context { names, full: 300, zone: Zone.new_utc(), now: at(6h) }
  expect inbox.take_file(lines.join("\n") + "\n", context) == []
  inbox
}

// These people enter as team Red at 14:00.
pub fn entered(names: [Str]) -> Drill {
  var drill = Drill.new()
  for name in names { drill.enter(name, "Red", at(0s)) }
  drill
}
