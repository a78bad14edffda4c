// Runs the built program, PROGRAM, on a terminal of its own, for the scripts beside this file.
import exec
import settings
import tasks
import extra/tui

// `screen` is a terminal emulator, on which the program's output is played.
pub type Board { child: exec.Child, screen: tui.Pane }

// Starts the board on the folder named drill.
pub fn Board.new() -> Board {
  program = settings.program("PROGRAM") else panic("PROGRAM isn't set")
  options = exec.Start {
    input: :terminal,
    output: :terminal,
    rows: 24,
    columns: 80,
    input_permit: exec.any_input(),
  }

  :started(child) = exec.start("{program} drill", options) else panic("it didn't start")
  Board { child, screen: tui.Pane.new(80, 24, 0) }
}

fn Board.type_keys(self, keys: Str) {
  terminal = Exec.stream(@child, :input) else panic("it has no terminal")
  terminal.add(keys.bytes)
}

fn Board.next_output(self) -> List<u8>? {
  terminal = Exec.stream(@child, :input) else panic("it has no terminal")
  terminal.next()
}

pub fn Board.wait_for(edit self, text: Str) {
  // The clock keeps the output coming, so the limit is on the whole wait.
  tasks.limit_waits(
    30s,
    () => while not @screen.frame(0).text().contains(text) {
      output = @next_output() catch _ { none }
      _ = @screen.push(output else panic("it didn't show {text}, but {@screen.frame(0).text()}"))
    },
  )
}

pub fn Board.press(edit self, keys: Str, expected: Str) {
  @type_keys(keys)
  @wait_for(expected)
}

pub fn Board.quit(take self, keys: Str) {
  @type_keys(keys)

  // Read to the end, since it can't end while the terminal's buffer is full.
  while tasks.limit_waits(10s, () => @next_output()) is not none {}
  if not exec.wait_for_end(@child) is :exited(0) { panic("it didn't end cleanly") }
}
