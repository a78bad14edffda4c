// Through main: a board keeps to the folder that it opened, and has it to itself.
import file_details
import io
import json
import zone
import server/scenarios { HostProcess, main_host, read_file, start_command, wait, write_file }
import ./machine { screen, shows, start_board, start_with_ana_typed_in }
import ./main { in_drill_folder }
import ./record { Record }
import ./samples { line_at, roster_text }

fn move_folder(from: Path, to: Path) {
  main_host().run_function(() => io.rename(from, to) catch e { panic("{e}") })
}

// Makes `link` lead to `target`, wherever it led before.
fn point_link(link: Path, target: Path) {
  main_host().run_function(() => {
    io.remove(link) catch e { panic("{e}") }
    file_details.make_symlink(target, link) catch e { panic("{e}") }
  })
}

fn record_in(folder: Str) -> Record {
  saved = read_file("{folder}/record.json") else return Record.new()
  json.decode_saved<Record>(saved) catch e { panic("{e}") }
}

const places: [Str] = ["drill", "morning", "noon"]

type Place = Int where 0 <= it <= 2

test "of two boards that open one folder at once, only one runs" with scenarios {
  in_drill_folder(() => {
    boards = [
      start_command("drill", has_terminal: true),
      start_command("drill", has_terminal: true),
    ]
    wait(1s)
    expect boards.count(board => board.exit_code() is none) == 1
    expect boards.count(board => screen(board).contains("another board is open")) == 1
  })
}

test "a board that's left open keeps to its own folder when another takes its name" with scenarios {
  in_drill_folder(() => {
    is_link = each(false, true)
    if is_link {
      move_folder("drill", "morning")
      point_link("drill", "morning")
    }

    first = start_with_ana_typed_in()
    wait(1s)
    folder = if is_link { "noon" } else { "drill" }
    if is_link { point_link("drill", "noon") } else { move_folder("drill", "morning") }
    write_file("{folder}/roster.txt", roster_text)
    second = start_board()
    second.type_text("\x1b[B eqy")
    expect second.wait_for_exit(1s) == 0
    left = read_file("{folder}/record.json")

    write_file("{folder}/reports.txt", line_at(Clock.now(), "Ana", 111))
    wait(6s)
    first.type_text("qy")
    expect first.wait_for_exit(1s) == 0
    expect read_file("{folder}/record.json") == left
    expect not first.terminal_output().contains("111")
    expect record_in("morning").drill.is_inside("Ana") and shows(start_board(), "limited by Ben")
  })
}

// Each of three drills has one trainee and one report. A step swaps two folders' names, and then
// starts or quits the board of the drill that's now at the first, by its name or through a link.
test "however folders are renamed and linked, each one's record has just its own drill" (
  steps: [(Place, Place, Bool); 5],
) with scenarios {
  in_drill_folder(() => {
    var trainees: List<Text> = ["Ana", "Ben", "Cy"]
    var boards = Map<Text, HostProcess>(), entered = Set<Text>()
    for place, name in trainees {
      write_file("{places[place]}/roster.txt", roster_text)
      write_file("{places[place]}/reports.txt", "{zone.format("%H:%M", Clock.now())} {name} 300\n")
    }

    for (one, other, is_linked) in steps {
      move_folder("./{places[one]}", "spare")
      if one != other { move_folder("./{places[other]}", "./{places[one]}") }
      move_folder("spare", "./{places[other]}")
      trainees.swap(one, other)
      point_link("today", if one == 0 { "drill" } else if one == 1 { "morning" } else { "noon" })

      name = trainees[one]
      if boards.swap_remove(name) is some(board) {
        board.type_text("qy")
        expect board.wait_for_exit(1s) == 0
      } else {
        board = start_command(if is_linked { "today" } else { places[one] }, has_terminal: true)
        expect shows(board, "Ana")
        row = samples.academy().teams[0].members.find(name) else panic("they're in team Red")
        if not entered.has(name) { board.type_text("\x1b[B".repeat(row) + " e") }
        entered.add(name)
        boards[name] = board
      }

      wait(1s)
      for place, own in trainees {
        saved = record_in(places[place])
        expected: List<Text> = if entered.has(own) { [own] } else { [] }
        expect saved.drill.trips.map(trip => trip.name) == expected
        expect saved.inbox.reports.map((_, each) => each.name) == expected
      }
    }
  })
}

test "each of a drill's files may be a link to another in its folder" with scenarios {
  in_drill_folder(() => {
    write_file("drill/kept/teams", roster_text)
    if each(false, true) { write_file("drill/kept/saved", json.encode(Record.new())) }
    point_link("drill/roster.txt", "kept/teams")
    point_link("drill/record.json", "kept/saved")
    board = start_board()

    write_file("drill/kept/radio", "{zone.format("%H:%M", Clock.now())} Ana 280\n")
    point_link(
      "drill/reports.txt",
      if each(false, true) { "/here/drill/kept/radio" } else { "kept/radio" },
    )
    expect shows(board, "280 at")
    board.type_text("q")
    expect board.wait_for_exit(1s) == 0
    expect (read_file("drill/kept/saved") else "").contains("Ana 280")
  })
}

test "a board that can't follow its folder says so, goes on, and prints its record" with scenarios {
  in_drill_folder(() => {
    is_removed = each(false, true)
    if not is_removed {
      write_file("drill/saved", json.encode(Record.new()))
      point_link("drill/record.json", "saved")
    }

    board = start_with_ana_typed_in()
    wait(1s)
    move_folder("drill", "morning")
    if is_removed {
      main_host().run_function(() => io.remove_tree("morning") catch e { panic("{e}") })
    }

    write_file("drill/roster.txt", roster_text)
    board.type_text("p100\r")
    expect shows(board, "NOT SAVED") and shows(board, "TURN BACK: Red")

    board.type_text("qy")
    expect board.wait_for_exit(1s) == 1 and board.terminal_output().contains("Ana 100")
    expect read_file("drill/record.json") is none and read_file("drill/saved") is none
  })
}
