// These tests run the real main on a simulated machine, where waiting takes no time.
import time
import zone
import extra/tui
import server/scenarios {
  HostProcess, read_file, remove_file, run_command, start_command, wait, write_file,
}
import ./machine {
  Stop, report, rings, screen, shows, start_board, start_with_ana_typed_in,
  start_with_full_cylinders, start_with_red_inside,
}
import ./reports
import ./roster
import ./samples { line_at, roster_text }

pub fn in_drill_folder(scene: fn()) {
  scenarios.run(main, autostart: false, files: [("drill/roster.txt", roster_text)], scene)
}

test "the board shows the roster, and q quits" with scenarios {
  in_drill_folder(() => {
    board = start_board()
    board.type_text("q")
    expect board.wait_for_exit(1s) == 0
  })
}

test "Ctrl-C isn't a success" with scenarios {
  in_drill_folder(() => {
    board = start_board()
    board.type_text("\x03")
    expect board.wait_for_exit(1s) == 130
  })
}

test "the terminal is put back after SIGTERM" with scenarios {
  in_drill_folder(() => {
    board = start_board()
    board.signal(:term)
    expect board.wait_for_exit(1s) == 143
    expect board.terminal_output().contains(leave_screen)
  })
}

test "it says so if there's no terminal" with scenarios {
  in_drill_folder(() => {
    result = run_command("drill")
    expect result.exit_code == 1 and result.stderr.contains("can't use the terminal")
  })
}

test "a mistake in the roster stops it from starting" with scenarios {
  in_drill_folder(() => {
    write_file("drill/roster.txt", "ful 300")
    result = run_command("drill")
    expect result.exit_code == 1
    expect result.stderr
      == "airboard: can't use roster.txt: line 1: expected team, full, reserve, rate, check or margin\n"
  })
}

test "setting the clock back doesn't lengthen a countdown, and a sleep shortens it" with scenarios {
  in_drill_folder(() => {
    board = start_with_red_inside()
    scenarios.move_clock(-1h)
    wait(10s)
    expect shows(board, "TURN BACK IN 10:49") and shows(board, "clock went back")

    scenarios.move_clock(1h + 5m)
    expect shows(board, "TURN BACK IN 5:4")

    // The time that the sleep took isn't given back either.
    wait(1s)
    scenarios.move_clock(-1h)
    wait(10s)
    expect shows(board, "TURN BACK IN 5:3")
  })
}

test "a board that restarts with the clock set back doesn't go back before its record"
    with scenarios {
  in_drill_folder(() => {
    board = start_with_red_inside()
    wait(1m)
    report("Ben", 270)
    wait(1s)
    board.type_text("qy")
    expect board.wait_for_exit(1s) == 0

    scenarios.move_clock(-1h)
    expect shows(start_board(), "TURN BACK IN 9:5")
  })
}

test "a restart with the clock set back doesn't give back the time that passed in silence"
    with scenarios {
  in_drill_folder(() => {
    board = start_with_red_inside()
    scenarios.move_clock(-1h)
    wait(5m + 10s)
    expect shows(board, "TURN BACK IN 5:4")
    board.type_text("qy")
    expect board.wait_for_exit(1s) == 0

    restarted = start_board()
    expect shows(restarted, "TURN BACK IN 5:") and shows(restarted, "PRESSURE CHECK (3)")
  })
}

// Every countdown runs on the time in the title.
fn time_shown(board: HostProcess) -> Moment {
  shown = screen(board)
  clock = shown.words().get(2) else panic("the title has the time")
  time.parse("2027-01-01T{clock}Z") else panic("it's a time")
}

test "however the board stops and the clock goes back, a restart gives back only seconds"
    with scenarios {
  in_drill_folder(() => {
    board = start_with_red_inside()
    (has_slept, goes_back_first) = (each(false, true), each(false, true))
    if has_slept { scenarios.move_clock(3m) }
    wait(1s)
    if goes_back_first { scenarios.move_clock(-1h) }
    wait(each(1s, 9s, 18s))
    before = time_shown(board)
    match each(Stop.all) {
      :quit => board.type_text("qy")
      :kill => board.signal(:kill)
      :power_cut => scenarios.power_loss()
    }

    wait(1s)
    if not goes_back_first { scenarios.move_clock(-1h) }

    // The time is recorded every five seconds, and a save may take one more.
    expect time_shown(start_board()) >= before - 6s
  })
}

test "--debrief prints the debrief, with readings that came after the board closed" with scenarios {
  in_drill_folder(() => {
    board = start_with_red_inside()
    wait(2m)
    board.type_text("oyoyoyq")
    expect board.wait_for_exit(1s) == 0
    wait(10s)
    report("Ben", 250)

    result = run_command("drill --debrief")
    expect result.exit_code == 0 and result.stderr == ""
    expect result.stdout.contains("Ben   Red     2:00    30       20   +10         21    +9   250")
  })
}

test "an exit reading that came after the board closed is still there the next morning"
    with scenarios {
  in_drill_folder(() => {
    board = start_with_red_inside()
    wait(2m)
    board.type_text("oyoyoyq")
    expect board.wait_for_exit(1s) == 0
    wait(10s)
    report("Ben", 40)

    wait(19h)
    if each(false, true) {
      reopened = start_board()
      reopened.type_text("d")
      expect shows(reopened, "20 INTO THE RESERVE")
      reopened.type_text("q")
      expect reopened.wait_for_exit(1s) == 0
    }

    expect run_command("drill --debrief").stdout.contains("20 INTO THE RESERVE")
  })
}

test "--debrief says so if an exit reading is in the file but can't be used" with scenarios {
  in_drill_folder(() => {
    board = start_with_red_inside()
    board.type_text("oyoyoyq")
    expect board.wait_for_exit(1s) == 0

    // Many editors don't end the last line.
    line = copy line_at(Clock.now() + 1s, "Ben", 40).trim()
    wait(10s)
    write_file("drill/reports.txt", line)
    result = run_command("drill --debrief")
    expect result.exit_code == 0 and result.stdout.contains("no exit reading")
    expect result.stderr == "airboard: reports.txt: Line 1, the line hasn't been ended: {line}\n"
  })
}

test "--debrief names every line that the board refuses, in the same words" with scenarios {
  in_drill_folder(() => {
    (now, later) = (zone.format("%H:%M", Clock.now()), zone.format("%H:%M", Clock.now() + 1h))
    write_file(
      "drill/reports.txt",
      "Ana\n{now} Zoe 1\n{now} Ana 301\n{later} Ana 1\nvoid {now} Cy 1\n{now} Cy 1\n{now} Ben 1",
    )
    board = start_board()
    board.type_text("r")
    expect shows(board, "7 lines of reports.txt")
    shown = screen(board)
    expect reports.Fault.all.all(fault => shown.contains(fault.message))

    warnings = run_command("drill --debrief").stderr
    for line in shown.lines() {
      if line.starts_with("Line") { expect warnings.contains(line.trim()) }
    }
  })
}

test "--debrief uses the saved reports if the report file has gone" with scenarios {
  in_drill_folder(() => {
    board = start_with_red_inside()
    wait(2m)
    report("Ben", 250)
    wait(1s)
    board.type_text("oyoyoyq")
    expect board.wait_for_exit(1s) == 0

    complete = run_command("drill --debrief").stdout
    remove_file("drill/reports.txt")
    result = run_command("drill --debrief")
    expect result.exit_code == 0 and result.stderr.contains("using only the saved reports")
    expect result.stdout == complete and complete.contains(" 250\n")
  })
}

test "the bell rings once for a new call" with scenarios {
  in_drill_folder(() => {
    board = start_with_red_inside()
    expect rings(board) == 0
    wait(1s)
    report("Ben", 100)
    wait(10s)
    expect shows(board, "TURN BACK: Red") and rings(board) == 1
  })
}

test "the answer to a check rings the bell if it turns the team back" with scenarios {
  in_drill_folder(() => {
    (pressure, turns_back) = each((170, true), (250, false))
    board = start_with_full_cylinders(["Ana"])
    wait(5m + 9s)
    expect shows(board, "PRESSURE CHECK: Ana") and rings(board) == 1

    report("Ana", pressure)
    wait(2s)
    expect not screen(board).contains("PRESSURE CHECK")
    expect screen(board).contains("TURN BACK: Red") == turns_back
    expect rings(board) == if turns_back { 2 } else { 1 }
  })
}

test "two checks ring once, and a call that comes as both end rings again" with scenarios {
  in_drill_folder(() => {
    board = start_with_full_cylinders(["Ana", "Ben"])
    wait(5m + 9s)
    expect shows(board, "PRESSURE CHECK (2)") and rings(board) == 1

    report("Ana", 170)
    report("Ben", 260)
    wait(2s)
    expect not screen(board).contains("PRESSURE CHECK")
    expect shows(board, "TURN BACK: Red") and rings(board) == 2
  })
}

test "the answer to a check rings the bell if it's on the reserve" with scenarios {
  in_drill_folder(() => {
    board = start_with_full_cylinders(["Ana"])
    wait(4m)
    board.type_text("b")
    wait(69s)
    expect shows(board, "PRESSURE CHECK: Ana") and rings(board) == 1

    report("Ana", 55)
    wait(2s)
    expect not screen(board).contains("PRESSURE CHECK")
    expect shows(board, "ON RESERVE: Ana") and rings(board) == 2
  })
}

test "being overdue rings once, and again if the person is put back" with scenarios {
  in_drill_folder(() => {
    board = start_with_full_cylinders(["Ana"])
    wait(10s)
    board.type_text("b")
    wait(2m + 9s)
    expect rings(board) == 0
    wait(5s)
    expect shows(board, "OVERDUE: Ana") and rings(board) == 1

    board.type_text("oy")
    expect shows(board, "0 inside") and not screen(board).contains("OVERDUE")
    board.type_text("u")
    wait(1s)
    expect shows(board, "OVERDUE: Ana") and rings(board) == 2
  })
}

test "being short of air rings once, and a repeat doesn't ring again" with scenarios {
  in_drill_folder(() => {
    board = start_with_full_cylinders(["Ana"])
    wait(3m)
    board.type_text("b")
    for _ in 0..2 {
      wait(5s)
      report("Ana", 150)
      wait(2s)
      expect shows(board, "SHORT OF AIR: Ana") and rings(board) == 1
    }
  })
}

test "a call that one key ends and the next brings straight back rings again" with scenarios {
  in_drill_folder(() => {
    board = start_board()
    board.type_text("e")
    wait(1s + tick * each(0..4) / 4)
    expect shows(board, "TURN BACK: Red") and rings(board) == 1

    board.type_text("b")
    wait(10ms)
    expect not screen(board).contains("TURN BACK: Red")
    board.type_text("g")
    wait(1s)
    expect shows(board, "TURN BACK: Red") and rings(board) == 2
  })
}

test "a restart rings once for the calls that stand after the report file is read" with scenarios {
  in_drill_folder(() => {
    (pressure, expected_rings) = each((250, 0), (170, 1))
    board = start_with_full_cylinders(["Ana"])
    board.type_text("qy")
    expect board.wait_for_exit(1s) == 0

    wait(6m)
    report("Ana", pressure)
    restarted = start_board()
    wait(1s)
    expect rings(restarted) == expected_rings
  })
}

table Key     | typed: Str {
  next_person | "\x1b[B"
  next_team   | "\t"
  enter       | "e"
  at_task     | "t"
  turn_back   | "b"
  go_in       | "g"
  split       | "s"
  rejoin      | "j"
  out         | "o"
  yes         | "y"
  not_out     | "u"
}

type Trainee = ana | ben | cy | dev
type Quarters = Int where 0 <= it <= 4
type Step = press(Key) | answer(Trainee, Quarters) | sleep(Quarters)
type Steps = List<Step> where it.size <= 16

// Returns each call at the top of the screen, such as ("ON RESERVE", "Ana").
fn calls_on(screen: Str) -> List<(Text, Text)> {
  var found = List<(Text, Text)>()
  for line in screen.lines() {
    (heading, some(names)) = line.cut(':') else continue
    for kind in ["TURN BACK", "OVERDUE", "SHORT OF AIR", "ON RESERVE", "PRESSURE CHECK"] {
      if not heading.starts_with(kind) { continue }
      for name in names.split(',') { found.push((kind, name.trim())) }
    }
  }

  found
}

const end_of_frame = "\x1b[?2026l"

test "the bell rings once with each frame that shows a new call, and with no other" (steps: Steps)
    with scenarios {
  in_drill_folder(() => {
    board = start_with_red_inside()
    for step in steps {
      match step {
        :press(key) => board.type_text(key.typed)
        :answer(trainee, left) => report(trainee.name, 55 * left)
        :sleep(length) => scenarios.move_clock(5m * length)
      }

      wait(if step is :press(_) { 70ms } else { 1s })
    }

    var pane = tui.Pane.new(80, 24, 0), before = List<(Text, Text)>()
    for output in board.terminal_output().split_text(end_of_frame) {
      _ = pane.push(output.bytes)
      shown = calls_on(pane.frame(0).text())
      expect output.count("\x07") == if shown.all(call => before.has(call)) { 0 } else { 1 }
      before = shown
    }
  })
}

test "the bell rings while the box is open, and the figure is still there" with scenarios {
  in_drill_folder(() => {
    board = start_with_ana_typed_in()
    wait(5m - 5s)
    board.type_text("p24")
    wait(1s)
    expect rings(board) == 0
    wait(5s)
    expect shows(board, "PRESSURE CHECK: Ana") and shows(board, "24_") and rings(board) == 1

    board.type_text("bq\x1b[B0\r")
    expect shows(board, "Took 240 for Ana") and shows(board, "going in") and rings(board) == 1
    expect read_file("drill/reports.txt") is none
  })
}

test "a typed figure is timed by the board's clock, when the computer's has gone back"
    with scenarios {
  in_drill_folder(() => {
    board = start_with_ana_typed_in()
    scenarios.move_clock(-1h)
    wait(10s)
    board.type_text("p100\r")
    expect shows(board, "TURN BACK: Red") and not screen(board).contains("before this trip")
  })
}

const ctrl_z = "\x1a"
const leave_screen = "\x1b[?1049l"

test "Ctrl-Z doesn't keep a check from being called" with scenarios {
  in_drill_folder(() => {
    (keys, shown) =
      each(("", "o out"), ("d", "STILL INSIDE"), ("o", "Have you seen"), ("p24", "24_"))
    board = start_with_ana_typed_in()
    scenarios.move_clock(5m - 3s)
    board.type_text(keys + ctrl_z)
    wait(1s)
    expect rings(board) == 0 and not board.terminal_output().contains(leave_screen)
    wait(3s)
    expect shows(board, "PRESSURE CHECK: Ana") and shows(board, shown) and rings(board) == 1
  })
}

test "whatever is open, no control key but Ctrl-C takes the board off the screen" with scenarios {
  in_drill_folder(() => {
    board = start_command("drill", has_terminal: true)
    expect shows(board, "No reports")
    board.type_text(each("", "p300\re") + each("", "r", "d", "o", "p24", "c", "eq"))
    wait(1s)

    // Only the clock and the countdowns have digits that change.
    before = screen(board).bytes.filter(byte => byte.is_letter())
    board.type_text(ctrl_z)
    wait(100ms)
    expect screen(board).bytes.filter(byte => byte.is_letter()) == before

    for code in 0..32 {
      if code != 3 { board.type_bytes([u8(code)]) }
    }

    board.type_text("\x1b{ctrl_z}")
    wait(1s)
    expect board.exit_code() is none and not board.terminal_output().contains(leave_screen)
  })
}

test "the printed debrief judges a turn by the readings that had come by then" with scenarios {
  in_drill_folder(() => {
    board = start_with_ana_typed_in()
    scenarios.move_clock(10m + 20s)
    board.type_text("b")
    wait(1s)
    write_file("drill/reports.txt", "{zone.format("%H:%M", Clock.now())} Ana 150\n")
    scenarios.move_clock(7m + 39s)
    board.type_text("p70\royq")
    expect board.wait_for_exit(1s) == 0
    expect run_command("drill --debrief").stdout.lines().filter(line => line.starts_with("  - "))
      == ["  - way out: 104 predicted, about 77 used"]
  })
}

fn rename_red(name: Str) {
  write_file("drill/roster.txt", roster_text.replace("Red", name))
}

test "a team can't be renamed as a part of one that's on record" with scenarios {
  in_drill_folder(() => {
    board = start_with_ana_typed_in()
    board.type_text("qy")
    expect board.wait_for_exit(1s) == 0
    saved = read_file("drill/record.json")

    rename_red("Red/2")
    refused = start_command("drill", has_terminal: true)
    expect refused.wait_for_exit(1s) == 1 and read_file("drill/record.json") == saved
    expect refused.terminal_output()
      .contains("line 5: team Red/2 would look like a part of team Red")
    expect run_command("drill --debrief").exit_code == 0

    rename_red("Green")
    expect shows(start_board(), "Red · going in · limited by Ana")
  })
}

test "a name on record clashes with just the names that it would in the roster" with scenarios {
  in_drill_folder(() => {
    (first, second) = (each("Red", "Red/2"), each("RED", "red/2", "Red/3", "Red/2/2", "Red/b"))
    rename_red(first)
    board = start_board()
    board.type_text(each("esqy", " eoyq"))
    expect board.wait_for_exit(1s) == 0

    var clashes = false
    _ = roster.parse("team {first}: Ana\nteam {second}: Ben") catch e {
      clashes = e.message.contains("a part of")
    }

    rename_red(second)
    restarted = start_command("drill", has_terminal: true)
    expect shows(restarted, if clashes { "roster.txt: line 5: " } else { "AIR BOARD" })
  })
}
