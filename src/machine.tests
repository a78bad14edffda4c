// Drives a board on the simulated machine, for main.tests and the main_*.tests beside it.
import extra/tui
import server/scenarios { HostProcess, becomes_true, read_file, start_command, write_file }
import ./samples { line_at }

pub fn screen(board: HostProcess) -> Text {
  var pane = tui.Pane.new(80, 24, 0)
  _ = pane.push(board.terminal_output().bytes)
  pane.frame(0).text()
}

pub fn shows(board: HostProcess, text: Str) -> Bool {
  becomes_true(2s, () => screen(board).contains(text))
}

pub fn rings(board: HostProcess) -> Int { board.terminal_output().count("\x07") }

// Adds a line to the report file, with the time now.
pub fn report(name: Str, pressure: Int) {
  before = read_file("drill/reports.txt") else ""
  write_file("drill/reports.txt", before + line_at(Clock.now(), name, pressure))
}

pub fn start_board() -> HostProcess {
  board = start_command("drill", has_terminal: true)
  expect shows(board, "Ana")
  board
}

// Team Red has 11 minutes when this returns.
pub fn start_with_red_inside() -> HostProcess {
  board = start_board()
  for (name, pressure) in [("Ana", 300), ("Ben", 280), ("Cy", 300)] { report(name, pressure) }
  expect shows(board, "280 at")
  board.type_text("e")
  expect shows(board, "TURN BACK IN 10:59")
  board
}

// The first of team Red, as many as are named, read 300 and enter.
pub fn start_with_full_cylinders(names: [Str]) -> HostProcess {
  board = start_board()
  for name in names { report(name, 300) }
  expect shows(board, "300 at")
  board.type_text(" \x1b[B".repeat(names.size - 1) + " e")
  expect shows(board, "{names.size} inside")
  board
}

// Ana has 300 typed for her and enters alone, with no pause between the keys.
pub fn start_with_ana_typed_in() -> HostProcess {
  board = start_board()
  board.type_text(" p300\re")
  expect shows(board, "1 inside") and not screen(board).contains("No reading")
  board
}

pub type Stop = quit | kill | power_cut
