// Through main: the debrief that --debrief prints.
import zone
import server/scenarios { remove_file, run_command, wait, write_file }
import ./machine {
  report, screen, shows, start_board, start_with_ana_typed_in, start_with_red_inside,
}
import ./main { in_drill_folder }
import ./report_line
import ./samples { line_at }

test "--debrief prints the debrief, with readings that came after the board closed" with scenarios {
  in_drill_folder(() => {
    board = start_with_red_inside()
    wait(2m)
    board.type_text("oyoyoyq")
    expect board.wait_for_exit(1s) == 0
    wait(10s)
    report("Ben", 250)

    result = run_command("drill --debrief")
    expect result.exit_code == 0 and result.stderr == ""
    expect result.stdout.contains("Ben   Red     2:00    30       20   +10         21    +9   250")
  })
}

test "an exit reading that came after the board closed is still there the next morning"
    with scenarios {
  in_drill_folder(() => {
    board = start_with_red_inside()
    wait(2m)
    board.type_text("oyoyoyq")
    expect board.wait_for_exit(1s) == 0
    wait(10s)
    report("Ben", 40)

    wait(19h)
    if each(false, true) {
      reopened = start_board()
      reopened.type_text("d")
      expect shows(reopened, "20 INTO THE RESERVE")
      reopened.type_text("q")
      expect reopened.wait_for_exit(1s) == 0
    }

    expect run_command("drill --debrief").stdout.contains("20 INTO THE RESERVE")
  })
}

test "the printed debrief judges a turn by the readings that had come by then" with scenarios {
  in_drill_folder(() => {
    board = start_with_ana_typed_in()
    scenarios.move_clock(10m + 20s)
    board.type_text("b")
    wait(1s)
    write_file("drill/reports.txt", "{zone.format("%H:%M", Clock.now())} Ana 150\n")
    scenarios.move_clock(7m + 39s)
    board.type_text("p70\royq")
    expect board.wait_for_exit(1s) == 0
    expect run_command("drill --debrief").stdout.lines().filter(line => line.starts_with("  - "))
      == ["  - way out: 104 predicted, about 77 used"]
  })
}

test "--debrief says so if an exit reading is in the file but can't be used" with scenarios {
  in_drill_folder(() => {
    board = start_with_red_inside()
    board.type_text("oyoyoyq")
    expect board.wait_for_exit(1s) == 0

    // Many editors don't end the last line.
    line = copy line_at(Clock.now() + 1s, "Ben", 40).trim()
    wait(10s)
    write_file("drill/reports.txt", line)
    result = run_command("drill --debrief")
    expect result.exit_code == 0 and result.stdout.contains("no exit reading")
    expect result.stderr == "airboard: reports.txt: Line 1, the line hasn't been ended: {line}\n"
  })
}

test "--debrief names every line that the board refuses, in the same words" with scenarios {
  in_drill_folder(() => {
    (now, later) = (zone.format("%H:%M", Clock.now()), zone.format("%H:%M", Clock.now() + 1h))
    write_file(
      "drill/reports.txt",
      "Ana\n{now} Zoe 1\n{now} Ana 301\n{later} Ana 1\nvoid {now} Cy 1\n{now} Cy 1\n{now} Ben 1",
    )
    board = start_board()
    board.type_text("r")
    expect shows(board, "7 lines of reports.txt")
    shown = screen(board)
    expect report_line.Fault.all.all(fault => shown.contains(fault.message))

    warnings = run_command("drill --debrief").stderr
    for line in shown.lines() {
      if line.starts_with("Line") { expect warnings.contains(line.trim()) }
    }
  })
}

test "--debrief uses the saved reports if the report file has gone" with scenarios {
  in_drill_folder(() => {
    board = start_with_red_inside()
    wait(2m)
    report("Ben", 250)
    wait(1s)
    board.type_text("oyoyoyq")
    expect board.wait_for_exit(1s) == 0

    complete = run_command("drill --debrief").stdout
    remove_file("drill/reports.txt")
    result = run_command("drill --debrief")
    expect result.exit_code == 0 and result.stderr.contains("using only the saved reports")
    expect result.stdout == complete and complete.contains(" 250\n")
  })
}
