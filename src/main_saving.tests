// Through main: losing the report file, a failing disk, and what outlasts a stop.
import json
import server/scenarios { read_file, remove_file, run_command, set_disk_fault, wait, write_file }
import ./machine {
  Stop, report, rings, screen, shows, start_board, start_with_ana_typed_in,
  start_with_full_cylinders, start_with_red_inside,
}
import ./main { in_drill_folder }
import ./record { Record }
import ./samples { line_at }

test "a report that's added to the file moves the countdown" with scenarios {
  in_drill_folder(() => {
    board = start_with_red_inside()
    wait(1m)
    report("Cy", 240)
    expect shows(board, "limited by Cy")
    wait(65s)
    expect shows(board, "TURN BACK: Red")
  })
}

test "the countdown carries on as it was, whatever becomes of the report file" with scenarios {
  in_drill_folder(() => {
    board = start_with_red_inside()
    write_file("drill/reports.txt", "")
    wait(10s)
    expect shows(board, "TURN BACK IN 10:49")

    remove_file("drill/reports.txt")
    wait(10s)
    expect shows(board, "No reports") and shows(board, "TURN BACK IN 10:39")

    write_file("drill/reports.txt", [0xff, 0, '\n'])
    wait(10s)
    expect shows(board, "1 refused") and shows(board, "TURN BACK IN 10:29")
    expect not screen(board).contains("No reports")
  })
}

test "a disk that hangs doesn't stop the countdown" with scenarios {
  in_drill_folder(() => {
    board = start_with_red_inside()
    set_disk_fault(:stalled("drill"))
    wait(10s)
    expect shows(board, "takes too long") and shows(board, "TURN BACK IN 10:49")
    set_disk_fault(:ok)
  })
}

test "a report with the wrong hour rings nothing, and its warning outlasts the file and a restart"
    with scenarios {
  in_drill_folder(() => {
    board = start_with_full_cylinders(["Ana"])
    write_file("drill/reports.txt", line_at(Clock.now() - 1h, "Ana", 90))
    expect shows(board, "from before this trip") and rings(board) == 0
    board.type_text("qy")
    expect board.wait_for_exit(1s) == 0

    remove_file("drill/reports.txt")
    expect shows(start_board(), "from before this trip")
  })
}

test "a key that's pressed just before the end is saved" with scenarios {
  in_drill_folder(() => {
    board = start_with_red_inside()
    board.type_text("oyqy")
    expect board.wait_for_exit(1s) == 0
    expect shows(start_board(), "2 inside")
  })
}

test "after a power cut, everyone is still inside and has lost the time that passed"
    with scenarios {
  in_drill_folder(() => {
    _ = start_with_red_inside()
    remove_file("drill/reports.txt")
    wait(1s)
    scenarios.power_loss()
    wait(3m)
    board = start_board()
    expect shows(board, "3 inside") and shows(board, "TURN BACK IN 7:5")
  })
}

test "whatever fails as someone is confirmed out, the others stay inside" with scenarios {
  in_drill_folder(() => {
    board = start_with_red_inside()
    wait(1s)
    simulate(() => {
      board.type_text("oy")
      wait(1s)
    })

    board.signal(:kill)
    _ = board.wait_for_exit(1s)

    expect shows(start_board(), "limited by Ben")
    saved = json.decode<Record>(read_file("drill/record.json") else "")
    expect saved.drill.is_inside("Ben") and saved.drill.is_inside("Cy")
  })
}

test "a slip rings once, and its correction outlasts any stop and is in the printed debrief"
    with scenarios {
  in_drill_folder(() => {
    board = start_with_ana_typed_in()
    wait(3m)
    if each(false, true) { board.type_text("p27\r") } else { report("Ana", 27) }
    expect shows(board, "TURN BACK: Red") and shows(board, "ON RESERVE: Ana") and rings(board) == 1

    file = read_file("drill/reports.txt")
    wait(1s)
    board.type_text("c270\roy")
    wait(1s)
    match each(Stop.all) {
      :quit => board.type_text("q")
      :kill => board.signal(:kill)
      :power_cut => scenarios.power_loss()
    }

    wait(1s)
    printed = run_command("drill --debrief")
    expect printed.stdout.contains(" 270\n") and not printed.stdout.contains("RESERVE")
    expect not printed.stderr.contains("Line") and read_file("drill/reports.txt") == file

    restarted = start_board()
    wait(1s)
    restarted.type_text("uc")
    expect shows(restarted, "Replaces 270") and shows(restarted, "TURN BACK IN")
    expect rings(restarted) == 0 and not screen(restarted).contains("refused.")
  })
}

test "a save that fails is shown, and made once the disk recovers" with scenarios {
  in_drill_folder(() => {
    board = start_with_red_inside()
    wait(1s)
    set_disk_fault(:full)
    board.type_text("t")
    expect shows(board, "NOT SAVED")

    set_disk_fault(:ok)
    wait(1s)
    expect not screen(board).contains("NOT SAVED")
    expect (read_file("drill/record.json") else "").contains("reached_task")
  })
}

test "a record that can't be saved at the end is printed" with scenarios {
  in_drill_folder(() => {
    board = start_board()
    set_disk_fault(:full)
    board.type_text("eqy")
    expect board.wait_for_exit(1s) == 1 and board.terminal_output().contains(`"name":"Ana"`)
    set_disk_fault(:ok)
  })
}

test "a damaged record is left alone" with scenarios {
  in_drill_folder(() => {
    damaged = each("", "\{}", `{"drill":{"trips":[`)
    write_file("drill/record.json", damaged)
    result = run_command("drill")
    expect result.exit_code == 1 and result.stderr.contains("can't use record.json")
    expect read_file("drill/record.json") == damaged
  })
}
