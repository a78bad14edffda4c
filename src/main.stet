// airboard FOLDER
//
// Shows each trainee's remaining air, and counts down to when each team must turn back.
import cli
import io
import screen_io { ScreenIo }
import system
import tasks
import terminal
import zone { Zone }
import extra/term_ui as ui
import ./app { App }
import ./drill { Drill }
import ./files { Failure, Mail, Tray }
import ./reports { Inbox }
import ./view

// Shows the air supply board for the drill in FOLDER, which holds roster.txt and reports.txt.
data Options { folder: cli.File }

Options is cli.Cli { folder as "FOLDER" }

// How long the program has to finish after a signal such as SIGTERM.
const time_to_stop = 5s
const tick = 200ms

fn local_zone() -> Zone {
  zone.local(system.time_zone()) catch e { fail Failure { message: "can't tell the time: {e}" } }
}

fn show(edit state: App) {
  now = Clock.now()
  if ui.every("tick", tick) {
    match Mail.reports() {
      some(:contents(text)) => state.take_reports(text, now)
      some(:unreadable(reason)) => state.read_failure = reason
      none => {}
    }
  }

  view.show(edit state, now)
}

fn run_view(edit state: App) -> ui.Ending {
  ui.run(edit state, view.options(), (edit draft, edit provider) => with ui.View = edit provider {
    show(edit draft)
  })
}

// Takes over the terminal, runs the view until it ends, and then puts the terminal back.
fn run_on_screen(folder: Path, edit state: App) -> ui.Ending {
  (ending, received) = terminal.full_screen(time_to_stop, screen => {
    with ScreenIo = screen.io(), Mail = Tray.new() {
      tasks.cancel_when(() => run_view(edit state), () => files.watch_reports(folder))
    }
  }) catch e {
    fail Failure { message: "can't use the terminal: {e}" }
  }

  // If a signal stopped the program, it exits by that signal once main has returned.
  if received is some(signal) { Signals.exit_with_signal(signal) }
  ending
}

fn run_board(folder: Path) -> u8 {
  var state = App.new(files.load_roster(folder), local_zone(), Drill.new(), Inbox.new())
  match run_on_screen(folder, edit state) {
    :quit => 0
    :interrupted => 130  // as a shell reports Ctrl-C
  }
}

fn main() -> u8 {
  options = cli.read<Options>("airboard") catch e { return cli.report(e) }
  run_board(options.folder.path()) catch e { io.report(1, "airboard: {e.message}") }
}
