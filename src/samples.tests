// What several files of tests share. Those that look at the screen also have desk.tests.
import json
import zone { Zone }
import ./app { App }
import ./board { Board, Member, Team }
import ./drill { Drill, TeamId }
import ./record { Record }
import ./report_line { Context }
import ./reports { Inbox }
import ./roster { Pressure, Roster }

pub const roster_text = """
  full 300
  reserve 60
  rate 10
  check 5
  team Red: Ana, Ben, Cy
  team Blue: Dev, Mary Ann
  """

pub fn roster_of(text: Str) -> Roster {
  roster.parse(text) catch e { panic("{e.message}") }
}

pub fn academy() -> Roster { roster_of(roster_text) }

pub fn academy_with_margin(margin: Int) -> Roster { roster_of("{roster_text}\nmargin {margin}") }

pub fn red(part: Int = 1) -> TeamId { TeamId { name: "Red", part } }

// The time that's this long after 14:00 UTC on the day of the drill.
pub fn at(elapsed: Duration) -> Moment { Moment.from_seconds(1_799_330_400) + elapsed }

// A line of the report file, with its newline.
pub fn line_at(time: Moment, name: Str, pressure: Int) -> Text {
  "{zone.format("%H:%M:%S", time)} {name} {pressure}\n"
}

// An inbox that was given these lines well after the drill.
pub fn inbox_of(lines: [Str], people: Roster = academy()) -> Inbox {
  var inbox = Inbox.new()
  names = people.teams.flat_map(team => copy team.members)
  context = Context { names, full: people.rules.full, zone: Zone.new_utc(), now: at(6h) }
  expect inbox.take_file(lines.join("\n") + "\n", context) == []
  inbox
}

// A person's readings that count, each with its time since 14:00.
pub fn readings_in(inbox: Inbox, name: Str) -> List<(Duration, Pressure)> {
  all = inbox.readings()
  own = all.get(name) else return []
  own.map(reading => (reading.at - at(0s), reading.pressure))
}

// These people enter as team Red at 14:00.
pub fn entered(names: [Str]) -> Drill {
  var drill = Drill.new()
  for name in names { drill.enter(name, "Red", at(0s)) }
  drill
}

pub fn first_team(drill: Drill, lines: [Str]) -> Team {
  Board.new(academy(), drill, inbox_of(lines)).inside[0]
}

// Ana enters alone at 14:00, and reaches the task at `task` after that, if it's given.
pub fn ana(lines: [Str], task: Duration? = none) -> Member {
  var drill = entered(["Ana"])
  if task is some(elapsed) { drill.start_leg(red(), :at_task, at(elapsed)) }
  first_team(drill, lines).members[0]
}

// The record as it's read back once it has been saved.
pub fn reloaded(record: Record) -> Record { json.decode_saved<Record>(json.encode(record)) }

pub fn app_of(record: Record = Record.new(), people: Roster = academy()) -> App {
  App.new(people, Zone.new_utc(), record)
}

// The board is quit, and started again from what it saved.
pub fn restarted(app: App) -> App { app_of(reloaded(app.record.value), app.roster) }
