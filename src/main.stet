// airboard FOLDER
//
// Shows each trainee's remaining air, and counts down to when each team must turn back.
import cli
import io
import screen_io { ScreenIo }
import system
import terminal
import zone { Zone }
import extra/term_ui as ui
import ./app { App }
import ./drill { Drill }
import ./reports { Inbox }
import ./roster { Roster }
import ./view

// Shows the air supply board for the drill in FOLDER, which holds roster.txt.
data Options { folder: cli.File }

Options is cli.Cli { folder as "FOLDER" }

// How long the program has to finish after a signal such as SIGTERM.
const time_to_stop = 5s

type Failure { message: LogLine }

fn load_roster(folder: Path) -> Roster {
  roster.parse(io.read_text("{folder}/roster.txt")) catch e {
    fail Failure { message: "can't use roster.txt: {e}" }
  }
}

fn local_zone() -> Zone {
  zone.local(system.time_zone()) catch e { fail Failure { message: "can't tell the time: {e}" } }
}

// Takes over the terminal, runs the view until it ends, and then puts the terminal back.
fn run_on_screen(edit state: App) -> ui.Ending {
  (ending, received) = terminal.full_screen(time_to_stop, screen => with ScreenIo = screen.io() {
    ui.run(edit state, view.options(), (edit draft, edit provider) => with ui.View = edit provider {
      view.show(edit draft, Clock.now())
    })
  }) catch e {
    fail Failure { message: "can't use the terminal: {e}" }
  }

  // If a signal stopped the program, it exits by that signal once main has returned.
  if received is some(signal) { Signals.exit_with_signal(signal) }
  ending
}

fn run_board(folder: Path) -> u8 {
  var state = App.new(load_roster(folder), local_zone(), Drill.new(), Inbox.new())
  match run_on_screen(edit state) {
    :quit => 0
    :interrupted => 130  // as a shell reports Ctrl-C
  }
}

fn main() -> u8 {
  options = cli.read<Options>("airboard") catch e { return cli.report(e) }
  run_board(options.folder.path()) catch e { io.report(1, "airboard: {e.message}") }
}
