// These tests run the real main on a simulated machine, where waiting takes no time. Those
// here start and quit it, and the main_*.tests beside this file take one subject each.
import server/scenarios { read_file, run_command, start_command, wait, write_file }
import ./machine { rings, screen, shows, start_board, start_with_ana_typed_in }
import ./roster
import ./samples { roster_text }

pub const tick_length = tick
const ctrl_z = "\x1a"
const leave_screen = "\x1b[?1049l"

pub fn in_drill_folder(scene: fn()) {
  scenarios.run(main, autostart: false, files: [("drill/roster.txt", roster_text)], scene)
}

fn rename_red(name: Str) {
  write_file("drill/roster.txt", roster_text.replace("Red", name))
}

test "the board shows the roster, and q quits" with scenarios {
  in_drill_folder(() => {
    board = start_board()
    board.type_text("q")
    expect board.wait_for_exit(1s) == 0
  })
}

test "Ctrl-C isn't a success" with scenarios {
  in_drill_folder(() => {
    board = start_board()
    board.type_text("\x03")
    expect board.wait_for_exit(1s) == 130
  })
}

test "the terminal is put back after SIGTERM" with scenarios {
  in_drill_folder(() => {
    board = start_board()
    board.signal(:term)
    expect board.wait_for_exit(1s) == 143
    expect board.terminal_output().contains(leave_screen)
  })
}

test "Ctrl-Z doesn't keep a check from being called" with scenarios {
  in_drill_folder(() => {
    (keys, shown) =
      each(("", "o out"), ("d", "STILL INSIDE"), ("o", "Have you seen"), ("p24", "24_"))
    board = start_with_ana_typed_in()
    scenarios.move_clock(5m - 3s)
    board.type_text(keys + ctrl_z)
    wait(1s)
    expect rings(board) == 0 and not board.terminal_output().contains(leave_screen)
    wait(3s)
    expect shows(board, "PRESSURE CHECK: Ana") and shows(board, shown) and rings(board) == 1
  })
}

test "whatever is open, no control key but Ctrl-C takes the board off the screen" with scenarios {
  in_drill_folder(() => {
    board = start_command("drill", has_terminal: true)
    expect shows(board, "No reports")
    board.type_text(each("", "p300\re") + each("", "r", "d", "o", "p24", "c", "eq"))
    wait(1s)

    // Only the clock and the countdowns have digits that change.
    before = screen(board).bytes.filter(byte => byte.is_letter())
    board.type_text(ctrl_z)
    wait(100ms)
    expect screen(board).bytes.filter(byte => byte.is_letter()) == before

    for code in 0..32 {
      if code != 3 { board.type_bytes([u8(code)]) }
    }

    board.type_text("\x1b{ctrl_z}")
    wait(1s)
    expect board.exit_code() is none and not board.terminal_output().contains(leave_screen)
  })
}

test "it says so if there's no terminal" with scenarios {
  in_drill_folder(() => {
    result = run_command("drill")
    expect result.exit_code == 1 and result.stderr.contains("can't use the terminal")
  })
}

test "a mistake in the roster stops it from starting" with scenarios {
  in_drill_folder(() => {
    write_file("drill/roster.txt", "ful 300")
    result = run_command("drill")
    expect result.exit_code == 1
    expect result.stderr
      == "airboard: can't use roster.txt: line 1: expected team, full, reserve, rate, check or margin\n"
  })
}

test "a team can't be renamed as a part of one that's on record" with scenarios {
  in_drill_folder(() => {
    board = start_with_ana_typed_in()
    board.type_text("qy")
    expect board.wait_for_exit(1s) == 0
    saved = read_file("drill/record.json")

    rename_red("Red/2")
    refused = start_command("drill", has_terminal: true)
    expect refused.wait_for_exit(1s) == 1 and read_file("drill/record.json") == saved
    expect refused.terminal_output()
      .contains("line 5: team Red/2 would look like a part of team Red")
    expect run_command("drill --debrief").exit_code == 0

    rename_red("Green")
    expect shows(start_board(), "Red · going in · limited by Ana")
  })
}

test "a name on record clashes with just the names that it would in the roster" with scenarios {
  in_drill_folder(() => {
    (first, second) = (each("Red", "Red/2"), each("RED", "red/2", "Red/3", "Red/2/2", "Red/b"))
    rename_red(first)
    board = start_board()
    board.type_text(each("esqy", " eoyq"))
    expect board.wait_for_exit(1s) == 0

    var clashes = false
    _ = roster.parse("team {first}: Ana\nteam {second}: Ben") catch e {
      clashes = e.message.contains("a part of")
    }

    rename_red(second)
    restarted = start_command("drill", has_terminal: true)
    expect shows(restarted, if clashes { "roster.txt: line 5: " } else { "AIR BOARD" })
  })
}
