// Through main: a clock that's set back, and a computer that sleeps.
import time
import server/scenarios { HostProcess, wait }
import ./machine {
  Stop, report, screen, shows, start_board, start_with_ana_typed_in, start_with_red_inside,
}
import ./main { in_drill_folder }

// Every countdown runs on the time in the title.
fn time_shown(board: HostProcess) -> Moment {
  shown = screen(board)
  clock = shown.words().get(2) else panic("the title has the time")
  time.parse("2027-01-01T{clock}Z") else panic("it's a time")
}

test "setting the clock back doesn't lengthen a countdown, and a sleep shortens it" with scenarios {
  in_drill_folder(() => {
    board = start_with_red_inside()
    scenarios.move_clock(-1h)
    wait(10s)
    expect shows(board, "TURN BACK IN 10:49") and shows(board, "clock went back")

    scenarios.move_clock(1h + 5m)
    expect shows(board, "TURN BACK IN 5:4")

    // The time that the sleep took isn't given back either.
    wait(1s)
    scenarios.move_clock(-1h)
    wait(10s)
    expect shows(board, "TURN BACK IN 5:3")
  })
}

test "a typed figure is timed by the board's clock, when the computer's has gone back"
    with scenarios {
  in_drill_folder(() => {
    board = start_with_ana_typed_in()
    scenarios.move_clock(-1h)
    wait(10s)
    board.type_text("p100\r")
    expect shows(board, "TURN BACK: Red") and not screen(board).contains("before this trip")
  })
}

test "a board that restarts with the clock set back doesn't go back before its record"
    with scenarios {
  in_drill_folder(() => {
    board = start_with_red_inside()
    wait(1m)
    report("Ben", 270)
    wait(1s)
    board.type_text("qy")
    expect board.wait_for_exit(1s) == 0

    scenarios.move_clock(-1h)
    expect shows(start_board(), "TURN BACK IN 9:5")
  })
}

test "a restart with the clock set back doesn't give back the time that passed in silence"
    with scenarios {
  in_drill_folder(() => {
    board = start_with_red_inside()
    scenarios.move_clock(-1h)
    wait(5m + 10s)
    expect shows(board, "TURN BACK IN 5:4")
    board.type_text("qy")
    expect board.wait_for_exit(1s) == 0

    restarted = start_board()
    expect shows(restarted, "TURN BACK IN 5:") and shows(restarted, "PRESSURE CHECK (3)")
  })
}

test "however the board stops and the clock goes back, a restart gives back only seconds"
    with scenarios {
  in_drill_folder(() => {
    board = start_with_red_inside()
    (has_slept, goes_back_first) = (each(false, true), each(false, true))
    if has_slept { scenarios.move_clock(3m) }
    wait(1s)
    if goes_back_first { scenarios.move_clock(-1h) }
    wait(each(1s, 9s, 18s))
    before = time_shown(board)
    match each(Stop.all) {
      :quit => board.type_text("qy")
      :kill => board.signal(:kill)
      :power_cut => scenarios.power_loss()
    }

    wait(1s)
    if not goes_back_first { scenarios.move_clock(-1h) }

    // The time is recorded every five seconds, and a save may take one more.
    expect time_shown(start_board()) >= before - 6s
  })
}
