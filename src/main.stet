// airboard FOLDER
//
// Shows each trainee's remaining air, and counts down to when each team must turn back.
import cli
import io
import json
import screen_io { ScreenIo }
import system
import tasks
import terminal
import zone { Zone }
import extra/term_ui as ui
import ./app { App }
import ./board_clock { BoardClock }
import ./calls { Call, Calls }
import ./debrief
import ./files { Failure, Mail, Tray }
import ./folder { Folder }
import ./view

// Shows the air supply board for the drill in FOLDER, which holds roster.txt and reports.txt.
data Options {
  folder: cli.File,
  debrief: Bool,  // print the debrief, and don't show the board
}

Options is cli.Cli { folder as "FOLDER" }

// A path can come to name another drill's files, so only the folder that was opened is used.
claim never uses files except [
  Folder.open_to_read,
  Folder.open_to_edit,
  Folder.lock,
  Folder.read,
  Folder.read_text,
  Folder.save,
  local_zone,
]

// How long the program has to finish after a signal such as SIGTERM.
const time_to_stop = 5s
const tick = 200ms

fn local_zone() -> Zone {
  zone.local(system.time_zone()) catch e { fail Failure { message: "can't tell the time: {e}" } }
}

type State { app: App, clock: BoardClock, has_ticked: Bool = false, calls: List<Call> = [] }

fn State.new(app: App) -> State {
  State {
    app,
    clock: BoardClock { time: app.record.latest_time() else Clock.now(), tick: Clock.monotonic() },
  }
}

fn show(edit state: State) {
  wall = Clock.now()
  clock = state.clock.advance(wall, Clock.monotonic())
  if ui.every("tick", tick) {
    state.clock = clock
    state.app.clock_lead = clock.lead(wall)
    state.app.record_clock(clock.time)
    exchange_mail(edit state.app, clock.time)
    state.has_ticked = true
  }

  // The first tick brings the reports that came while the board was closed, which may end calls.
  if state.has_ticked { ring_for_new_calls(edit state, clock.time) }
  view.show(edit state.app, clock.time)
}

// The instructor is usually watching the door and not the screen. This runs on every pass, since
// a call can end and come back between two ticks. A pass that finds the same calls does nothing.
fn ring_for_new_calls(edit state: State, now: Moment) {
  claim state.calls == Calls.new(state.app.board, now).list()
  claim ScreenIo.draw.calls.size
    == if every call in state.calls { (old state.calls).has(call) } { 0 } else { 1 }
  claim before ScreenIo.draw(text) { text == "\x07" }

  current = Calls.new(state.app.board, now).list()
  if current.any(call => not state.calls.has(call)) { _ = ScreenIo.draw("\x07") }
  state.calls = current
}

fn exchange_mail(edit app: App, now: Moment) {
  match Mail.reports() {
    some(:contents(text)) => app.take_reports(text, now)
    some(:unreadable(reason)) => app.read_failure = reason
    none => {}
  }

  app.save_failure = Mail.save_failure()
  Mail.post_record(app.revision, app.record)
}

fn run_view(edit state: State) -> ui.Ending {
  ui.run(edit state, view.options(), (edit draft, edit provider) => with ui.View = edit provider {
    show(edit draft)
  })
}

// Takes over the terminal, runs the view until it ends, and then puts the terminal back.
fn run_on_screen(folder: Folder, edit state: State) -> ui.Ending {
  (ending, received) = terminal.full_screen(time_to_stop, screen => {
    with ScreenIo = screen.io(), Mail = Tray.new() {
      tasks.cancel_when(
        () => run_view(edit state),
        () => {
          _ = tasks.all(() => files.watch_reports(folder), () => files.keep_saving(folder))
        },
      )
    }
  }) catch e {
    fail Failure { message: "can't use the terminal: {e}" }
  }

  // If a signal stopped the program, it exits by that signal once main has returned.
  if received is some(signal) { Signals.exit_with_signal(signal) }
  ending
}

fn save_at_end(folder: Folder, app: App) {
  if app.revision == 0 { return }
  files.save_record(folder, app.record.value) catch e {
    Console.print(json.encode(app.record.value))
    fail Failure { message: "can't save record.json, so it's printed above: {e.reason}" }
  }
}

fn open_failure(cause: io.Error) -> Failure { Failure { message: "can't use roster.txt: {cause}" } }

fn run_board(path: Path) -> u8 {
  folder = Folder.open_to_edit(path) catch e { fail open_failure(e) }
  _lock = files.lock(folder)
  saved = files.load_record(folder)
  roster = files.load_roster(folder, saved.drill.team_names())
  var state = State.new(App.new(roster, local_zone(), saved))
  ending = run_on_screen(folder, edit state) catch e {
    save_at_end(folder, state.app)
    fail e
  }

  save_at_end(folder, state.app)
  match ending {
    :quit => 0
    :interrupted => 130  // as a shell reports Ctrl-C
  }
}

// This saves nothing, so it can run while the board is up.
fn print_debrief(path: Path) -> u8 {
  folder = Folder.open_to_read(path) catch e { fail open_failure(e) }
  var app = App.new(files.load_roster(folder), local_zone(), files.load_record(folder))
  match files.read_reports(folder) {
    :contents(text) => app.take_reports(text, Clock.now())
    :unreadable(reason) => io.print_error("airboard: using only the saved reports: {reason}")
  }

  for refusal in app.refusals { io.print_error("airboard: reports.txt: {refusal}") }
  for line in debrief.lines(app.record.value, app.roster.rules) { Console.print(line) }
  0
}

fn main() -> u8 {
  options = cli.read<Options>("airboard") catch e { return cli.report(e) }
  path = options.folder.path()
  (if options.debrief { print_debrief(path) } else { run_board(path) }) catch e {
    io.report(1, "airboard: {e.message}")
  }
}
