// These tests run the real main on a simulated machine, where waiting takes no time.
import extra/tui
import server/scenarios { HostProcess, becomes_true, run_command, start_command, write_file }
import ./samples { roster_text }

fn in_drill_folder(scene: fn()) {
  scenarios.run(main, autostart: false, files: [("drill/roster.txt", roster_text)], scene)
}

fn screen(board: HostProcess) -> Text {
  var pane = tui.Pane.new(80, 24, 0)
  _ = pane.push(board.terminal_output().bytes)
  pane.frame(0).text()
}

fn shows(board: HostProcess, text: Str) -> Bool {
  becomes_true(2s, () => screen(board).contains(text))
}

fn start_board() -> HostProcess {
  board = start_command("drill", has_terminal: true)
  expect shows(board, "Ana")
  board
}

test "the board shows the roster, and q quits" with scenarios {
  in_drill_folder(() => {
    board = start_board()
    board.type_text("q")
    expect board.wait_for_exit(1s) == 0
  })
}

test "Ctrl-C isn't a success" with scenarios {
  in_drill_folder(() => {
    board = start_board()
    board.type_text("\x03")
    expect board.wait_for_exit(1s) == 130
  })
}

test "the terminal is put back after SIGTERM" with scenarios {
  in_drill_folder(() => {
    board = start_board()
    board.signal(:term)
    expect board.wait_for_exit(1s) == 143
    expect board.terminal_output().contains("\x1b[?1049l")
  })
}

test "it says so if there's no terminal" with scenarios {
  in_drill_folder(() => {
    result = run_command("drill")
    expect result.exit_code == 1 and result.stderr.contains("can't use the terminal")
  })
}

test "a mistake in the roster stops it from starting" with scenarios {
  in_drill_folder(() => {
    write_file("drill/roster.txt", "ful 300")
    result = run_command("drill")
    expect result.exit_code == 1
    expect result.stderr
      == "airboard: can't use roster.txt: line 1: expected team, full, reserve, rate or check\n"
  })
}
