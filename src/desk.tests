// A Desk runs the screen with no terminal, for view.tests and the view_*.tests beside it. Each time
// here is the time since 14:00.
import extra/term_ui as ui
import extra/tui
import ./app { App }
import ./drill { Drill }
import ./record { Record }
import ./roster { Roster }
import ./samples {
  academy, app_of, at, inbox_of, line_at, readings_in, reloaded, academy_with_margin,
}
import ./view

pub const up = "\x1b[A"
pub const down = "\x1b[B"
const red_reports: [Str] = ["14:00 Ana 300", "14:00 Ben 280", "14:00 Cy 300"]

pub data Desk { app: App, session: ui.Session }

// Nobody has entered yet, and `reports` are on record.
pub fn Desk.new(
  reports: [Str] = red_reports,
  people: Roster = academy(),
  size: (Int, Int) = (80, 24),
) -> Desk {
  Desk {
    app: app_of(Record { drill: Drill.new(), inbox: inbox_of(reports, people) }, people),
    session: ui.Session.new(size, view.options().theme),
  }
}

// Presses the keys, and returns what the screen then shows.
pub fn Desk.press(edit self, elapsed: Duration, keys: Str = "") -> Text {
  @session.send_keys(keys)
  @frame(elapsed).text()
}

pub fn Desk.frame(edit self, elapsed: Duration) -> tui.Frame {
  @session.render((edit provider) => with ui.View = edit provider {
    view.show(edit @app, at(elapsed))
  })
}

// Replaces the whole report file with `lines`, and returns what the screen then shows. The reports
// that it had before stay on record.
pub fn Desk.set_file(edit self, elapsed: Duration, lines: Str) -> Text {
  @app.take_reports(Frozen.of("{lines}\n"), at(elapsed))
  @press(elapsed)
}

pub fn Desk.restart(edit self) { @restart_with(copy @app.roster) }

pub fn Desk.restart_with(edit self, people: Roster) {
  @app = app_of(reloaded(@app.record.value), people)
}

// The selected person is confirmed out, with this pressure at that time. Returns the debrief's
// notes.
pub fn Desk.come_out(edit self, elapsed: Duration, pressure: Int) -> List<Text> {
  notes_on(@press(elapsed, "p{pressure}\royd"))
}

// That of the first team on the board.
pub fn Desk.turnaround(self) -> Duration { @app.board.inside[0].turnaround() - at(0s) }

pub fn Desk.pressures_of(self, name: Str) -> List<Int> {
  readings_in(@app.record.inbox, name).map(((_, pressure)) => Int(pressure))
}

// Drills to start from

// Team Red has just these people, who each read 300.
pub fn with_red_of(names: [Text], size: (Int, Int) = (80, 24)) -> Desk {
  var people = academy()
  people.teams[0].members = names
  Desk([names.map(name => line_at(at(0s), name, 300)).join("")], people, size)
}

// Ana enters alone at 14:00.
pub fn with_ana_inside(margin: Int = 0, reports: [Str] = ["14:00 Ana 300"]) -> Desk {
  var desk = Desk(reports, academy_with_margin(margin))
  _ = desk.press(0s, " e")
  desk
}

// Ana enters alone at 14:00, reaches the task at 14:06 and turns back at 14:12.
pub fn with_ana_coming_out(margin: Int = 0, reports: [Str] = ["14:00 Ana 300"]) -> Desk {
  var desk = with_ana_inside(margin, reports)
  _ = desk.press(6m, "t")
  _ = desk.press(12m, "b")
  desk
}

// Ana is marked, has 300 typed for her at 14:00, and enters alone in that second.
pub fn with_ana_typed_in() -> Desk {
  var desk = Desk([])
  _ = desk.press(300ms, " p300\r")
  _ = desk.press(0s, "e")
  desk
}

// Ana enters with 300 at 14:00, and Ben later with 200. The cursor is left on him.
pub fn with_ben_late(entry: Duration, task_before: Duration? = none) -> Desk {
  var desk = with_ana_inside()
  if task_before is some(task) { _ = desk.press(task, "t") }
  _ = desk.set_file(entry, line_at(at(entry), "Ben", 200))
  _ = desk.press(entry, "\t e")
  desk
}

// Reading a screen

// Returns the words of the first line that contains `text`.
pub fn line_with(screen: Str, text: Str) -> Text {
  line = screen.lines().first_where(each => each.contains(text)) else return ""
  line.words().list().join(" ")
}

// Returns the Return and Turn@ of each person inside, from the top down.
pub fn ways_out(screen: Str) -> List<Text> {
  screen.lines().filter(line => line.contains("░")).map(line => {
    words = line.words().list()
    words[words.size - 5..words.size - 3].join(" ")
  })
}

pub fn notes_on(screen: Str) -> List<Text> {
  screen.lines().filter_map(line => copy (try line.strip_prefix("  - ")).trim())
}

pub fn end_column(line: Str, text: Str) -> Int { line.cut_text(text).0.char_count() + text.size }

// Whether the selected row has these figures, each ending in the same column as its title.
pub fn is_lined_up(screen: Str, figures: [Text; 5]) -> Bool {
  titles = screen.lines().first_where(line => line.contains("Turn@")) else return false
  row = screen.lines().first_where(line => line.starts_with(">")) else return false
  for index, title in ["Use/m", "Return", "Turn@", "Time", "Check"] {
    (cell, end) = (" {figures[index]}".char_list(), end_column(titles, title))
    if row.char_list().first_items(end).last_items(cell.size) != cell { return false }
  }

  true
}
