// Through main: the bell rings for each new call, and for nothing else.
import extra/tui
import server/scenarios { read_file, wait }
import ./machine {
  report, rings, screen, shows, start_board, start_with_ana_typed_in, start_with_full_cylinders,
  start_with_red_inside,
}
import ./main { in_drill_folder, tick_length }

table Key     | typed: Str {
  next_person | "\x1b[B"
  next_team   | "\t"
  enter       | "e"
  at_task     | "t"
  turn_back   | "b"
  go_in       | "g"
  split       | "s"
  rejoin      | "j"
  out         | "o"
  yes         | "y"
  not_out     | "u"
}

type Trainee = ana | ben | cy | dev
type Quarters = Int where 0 <= it <= 4
type Step = press(Key) | answer(Trainee, Quarters) | sleep(Quarters)
type Steps = List<Step> where it.size <= 16

// Returns each call at the top of the screen, such as ("ON RESERVE", "Ana").
fn calls_on(screen: Str) -> List<(Text, Text)> {
  var found = List<(Text, Text)>()
  for line in screen.lines() {
    (heading, some(names)) = line.cut(':') else continue
    for kind in ["TURN BACK", "OVERDUE", "SHORT OF AIR", "ON RESERVE", "PRESSURE CHECK"] {
      if not heading.starts_with(kind) { continue }
      for name in names.split(',') { found.push((kind, name.trim())) }
    }
  }

  found
}

const end_of_frame = "\x1b[?2026l"

test "the bell rings once for a new call" with scenarios {
  in_drill_folder(() => {
    board = start_with_red_inside()
    expect rings(board) == 0
    wait(1s)
    report("Ben", 100)
    wait(10s)
    expect shows(board, "TURN BACK: Red") and rings(board) == 1
  })
}

test "the answer to a check rings the bell if it turns the team back" with scenarios {
  in_drill_folder(() => {
    (pressure, turns_back) = each((170, true), (250, false))
    board = start_with_full_cylinders(["Ana"])
    wait(5m + 9s)
    expect shows(board, "PRESSURE CHECK: Ana") and rings(board) == 1

    report("Ana", pressure)
    wait(2s)
    expect not screen(board).contains("PRESSURE CHECK")
    expect screen(board).contains("TURN BACK: Red") == turns_back
    expect rings(board) == if turns_back { 2 } else { 1 }
  })
}

test "two checks ring once, and a call that comes as both end rings again" with scenarios {
  in_drill_folder(() => {
    board = start_with_full_cylinders(["Ana", "Ben"])
    wait(5m + 9s)
    expect shows(board, "PRESSURE CHECK (2)") and rings(board) == 1

    report("Ana", 170)
    report("Ben", 260)
    wait(2s)
    expect not screen(board).contains("PRESSURE CHECK")
    expect shows(board, "TURN BACK: Red") and rings(board) == 2
  })
}

test "the answer to a check rings the bell if it's on the reserve" with scenarios {
  in_drill_folder(() => {
    board = start_with_full_cylinders(["Ana"])
    wait(4m)
    board.type_text("b")
    wait(69s)
    expect shows(board, "PRESSURE CHECK: Ana") and rings(board) == 1

    report("Ana", 55)
    wait(2s)
    expect not screen(board).contains("PRESSURE CHECK")
    expect shows(board, "ON RESERVE: Ana") and rings(board) == 2
  })
}

test "being overdue rings once, and again if the person is put back" with scenarios {
  in_drill_folder(() => {
    board = start_with_full_cylinders(["Ana"])
    wait(10s)
    board.type_text("b")
    wait(2m + 9s)
    expect rings(board) == 0
    wait(5s)
    expect shows(board, "OVERDUE: Ana") and rings(board) == 1

    board.type_text("oy")
    expect shows(board, "0 inside") and not screen(board).contains("OVERDUE")
    board.type_text("u")
    wait(1s)
    expect shows(board, "OVERDUE: Ana") and rings(board) == 2
  })
}

test "being short of air rings once, and a repeat doesn't ring again" with scenarios {
  in_drill_folder(() => {
    board = start_with_full_cylinders(["Ana"])
    wait(3m)
    board.type_text("b")
    for _ in 0..2 {
      wait(5s)
      report("Ana", 150)
      wait(2s)
      expect shows(board, "SHORT OF AIR: Ana") and rings(board) == 1
    }
  })
}

test "the bell rings while the box is open, and the figure is still there" with scenarios {
  in_drill_folder(() => {
    board = start_with_ana_typed_in()
    wait(5m - 5s)
    board.type_text("p24")
    wait(1s)
    expect rings(board) == 0
    wait(5s)
    expect shows(board, "PRESSURE CHECK: Ana") and shows(board, "24_") and rings(board) == 1

    board.type_text("bq\x1b[B0\r")
    expect shows(board, "Took 240 for Ana") and shows(board, "going in") and rings(board) == 1
    expect read_file("drill/reports.txt") is none
  })
}

test "a call that one key ends and the next brings straight back rings again" with scenarios {
  in_drill_folder(() => {
    board = start_board()
    board.type_text("e")
    wait(1s + tick_length * each(0..4) / 4)
    expect shows(board, "TURN BACK: Red") and rings(board) == 1

    board.type_text("b")
    wait(10ms)
    expect not screen(board).contains("TURN BACK: Red")
    board.type_text("g")
    wait(1s)
    expect shows(board, "TURN BACK: Red") and rings(board) == 2
  })
}

test "a restart rings once for the calls that stand after the report file is read" with scenarios {
  in_drill_folder(() => {
    (pressure, expected_rings) = each((250, 0), (170, 1))
    board = start_with_full_cylinders(["Ana"])
    board.type_text("qy")
    expect board.wait_for_exit(1s) == 0

    wait(6m)
    report("Ana", pressure)
    restarted = start_board()
    wait(1s)
    expect rings(restarted) == expected_rings
  })
}

test "the bell rings once with each frame that shows a new call, and with no other" (steps: Steps)
    with scenarios {
  in_drill_folder(() => {
    board = start_with_red_inside()
    for step in steps {
      match step {
        :press(key) => board.type_text(key.typed)
        :answer(trainee, left) => report(trainee.name, 55 * left)
        :sleep(length) => scenarios.move_clock(5m * length)
      }

      wait(if step is :press(_) { 70ms } else { 1s })
    }

    var pane = tui.Pane.new(80, 24, 0), before = List<(Text, Text)>()
    for output in board.terminal_output().split_text(end_of_frame) {
      _ = pane.push(output.bytes)
      shown = calls_on(pane.frame(0).text())
      expect output.count("\x07") == if shown.all(call => before.has(call)) { 0 } else { 1 }
      before = shown
    }
  })
}
