// What the screen shows, and what each key does.
import zone { Zone }
import extra/term_ui as ui
import extra/tui { Style }
import ./app { App }
import ./calls { Calls }
import ./debrief
import ./prompt { Prompt }
import ./rows
import ./wording { clock_time, minutes }

const message_time = 5s

// The rows draw their own cursor, since a highlight would hide their colors.
pub fn options() -> ui.Options {
  ui.Options { theme: ui.Theme { selection: Style {}, inactive_selection: Style {} } }
}

// This runs again after every key or timer, so change the state only inside a handler, such as
// `if ui.is_pressed(…)` or `if ui.every(…)`.
pub fn show(edit app: App, now: Moment) {
  // Ctrl-Z would suspend the board, and nothing would be called.
  ui.intercept_keys(event => event == :key(:char('z'), :ctrl))

  title(app, now)
  call_lines(app, now)
  match app.page {
    :board => board_page(edit app, now)
    :refusals => refusals_page(edit app)
    :debrief => debrief_page(edit app)
  }

  machine_warnings(app)
  message_line(edit app)
  quit_keys(edit app)
  match app.question {
    some(:is_out) => out_dialog(edit app, now)
    some(:quit) => quit_dialog(edit app)
    none => {}
  }
}

fn title(app: App, now: Moment) {
  rules = app.roster.rules
  margin = if rules.margin > 0 { "margin {rules.margin}% · " } else { "" }
  ui.row(gap: 2, () => {
    ui.label(
      "AIR BOARD  {clock_time(now, app.zone)}  {app.record.drill.count_inside()} inside",
      style: Style { bold: true },
    )
    ui.label(
      "{margin}reserve {rules.reserve} · checks every {minutes(rules.check_interval)}",
      style: rows.muted,
      align: :right,
      width: :fill,
    )
  })
}

fn call_lines(app: App, now: Moment) {
  due = Calls.new(app.board, now)
  call_line("TURN BACK", due.turn_back.map(team => "{team.id}"), rows.alarm)
  call_line("OVERDUE", due.overdue.map(member => member.trip.name), rows.alarm)
  call_line("SHORT OF AIR", due.short_of_air.map(member => member.trip.name), rows.alarm)
  call_line("ON RESERVE", due.on_reserve.map(member => member.trip.name), rows.alarm)
  call_line("PRESSURE CHECK", due.to_check.map(member => member.trip.name), Style {
    ..rows.caution,
    reverse: true,
  })

  if calls.next_to_turn(app.board, now) is some(team) {
    ui.label("Next to turn back: {team.id} in {minutes(team.time_left(now))}")
  }

  ui.separator()
}

// The count comes first, since the names may not all fit.
fn call_line(call: Str, names: [Text], style: Style) {
  if names.is_empty() { return }
  count = if names.size > 1 { " ({names.size})" } else { "" }
  ui.column(height: :at_most(2), () => ui.text("{call}{count}: {names.join(", ")}", style: style))
}

fn board_page(edit app: App, now: Moment) {
  seats = app.seats()
  was = seats.find(app.seat()) else panic("the cursor is on the board")
  rows.column_titles(app)
  selected = ui.list("people", seats.size, was, index => rows.seat(app, seats[index], now))

  // A click gets past the box, and mustn't move the cursor from the person that it names.
  if selected != was and app.prompt is none { app.select(seats[selected].name) }

  ui.intercept_keys(event => {
    if app.prompt is not none { return prompt_key(edit app, event, now) }
    if app.question is not none or event != :key(:tab, :plain) { return false }
    app.select_next_team()
    true
  })

  if ui.is_pressed(:char(' ')) { app.toggle_mark() }
  if ui.is_pressed(:char('e')) { app.enter(now) }
  if ui.is_pressed(:char('t')) { app.start_leg(:at_task, now) }
  if ui.is_pressed(:char('b')) { app.start_leg(:coming_out, now) }
  if ui.is_pressed(:char('g')) { app.start_leg(:going_in, now) }
  if ui.is_pressed(:char('s')) { app.split() }
  if ui.is_pressed(:char('j')) { app.rejoin() }
  if ui.is_pressed(:char('o')) and app.selected_team() is not none { app.question = :is_out }
  if ui.is_pressed(:char('u')) { app.undo_out() }
  if ui.is_pressed(:char('p')) { app.ask_pressure() }
  if ui.is_pressed(:char('c')) { app.ask_correction() }
  if ui.is_pressed(:char('r')) { app.page = :refusals }
  if ui.is_pressed(:char('d')) { app.page = :debrief }

  file_warnings(app)
  if app.prompt is some(asked) { prompt_box(asked, app.zone) } else { key_help() }
}

fn key_help() {
  ui.label(
    "e enter  t at task  s split  b turn back  o out  g going in  j rejoin  u not out",
    style: rows.muted,
  )
  ui.label(
    "↑↓ Tab select  Space mark  p pressure  c correct  r refused  d debrief  q quit",
    style: rows.muted,
  )
}

// This isn't a dialog, which would cover the countdowns in the middle of the screen.
fn prompt_box(asked: Prompt, local: Zone) {
  ui.panel("Pressure for {asked.name}", () => {
    ui.row(gap: 2, () => {
      ui.label("{asked.figure}_", style: Style { bold: true }, width: :fill)
      if asked.replaces is some(replaced) {
        ui.label("Replaces {replaced.pressure} at {clock_time(replaced.at, local)}")
      }
    })

    ui.row(gap: 2, () => {
      ui.label(asked.refusal?.message else "", style: rows.caution, width: :fill)
      ui.label("Enter take  Esc close", style: rows.muted)
    })
  })
}

// Returns true if the event goes no further. Only the terminal's key to redraw gets past the box.
fn prompt_key(edit app: App, event: tui.Event, now: Moment) -> Bool {
  edit asked = app.prompt else return false
  match event {
    :key(:char(digit), :plain) if digit is '0'..='9' => asked.add_digit(digit)
    :key(:backspace, :plain) | :key(:char('h'), :ctrl) => asked.backspace()
    :key(:enter, :plain) => app.take_figure(now)
    :key(:escape, :plain) | :key(:char('c'), :ctrl) => app.prompt = none
    :key(:char('l'), :ctrl) => return false
    else => {}
  }

  true
}

fn file_warnings(app: App) {
  if app.read_failure is some(reason) { ui.label("No reports: {reason}", style: rows.caution) }
  if app.refusals.last() is some(last) {
    ui.label("{app.refusals.size} refused. {last}", style: rows.caution)
  }
}

fn refusals_page(edit app: App) {
  ui.label("{app.refusals.size.with_noun("line", "lines")} of reports.txt can't be used.")
  ui.scroll_list(
    "refusals",
    app.refusals.size,
    follows_end: true,
    index => ui.text("{app.refusals[index]}"),
  )
  back_key(edit app, 'r')
}

fn debrief_page(edit app: App) {
  lines = debrief.lines(app.record.value, app.roster.rules)
  ui.scroll_list("debrief", lines.size, index => ui.text(lines[index]))
  back_key(edit app, 'd')
}

// The key that opened a page closes it too.
fn back_key(edit app: App, key: Char) {
  if ui.is_pressed(:escape) or ui.is_pressed(:char(key)) { app.page = :board }
  ui.label("↑↓ scroll  Esc board  q quit", style: rows.muted)
}

fn machine_warnings(app: App) {
  if app.save_failure is some(reason) { ui.label("NOT SAVED: {reason}", style: rows.alarm) }
  if app.clock_lead is some(lead) {
    ui.label(
      "The computer's clock went back {minutes(lead)}. Time reports by the board's clock.",
      style: rows.caution,
    )
  }
}

fn message_line(edit app: App) {
  ui.label(app.message, style: Style { color: :cyan })

  // The timer is named after the message, so a new message gets its full time.
  if ui.after("message {app.message}", message_time) { app.message.clear() }
}

fn quit_keys(edit app: App) {
  is_anyone_inside = app.record.drill.count_inside() > 0
  if is_anyone_inside and ui.is_pressed(:char('c'), mods: :ctrl) { app.question = :quit }
  if ui.is_pressed(:char('q')) {
    if is_anyone_inside { app.question = :quit } else { ui.quit() }
  }
}

fn out_dialog(edit app: App, now: Moment) {
  if ask(edit app, "Confirm out", "Have you seen {app.selected} come out?") { app.confirm_out(now) }
}

fn quit_dialog(edit app: App) {
  if ask(edit app, "Quit", "Quit with {app.record.drill.count_inside()} still inside?") {
    ui.quit()
  }
}

// Returns true when the answer is yes.
fn ask(edit app: App, heading: Str, question: Str) -> Bool {
  var is_yes = false
  ui.dialog("question", heading, () => {
    ui.text(question)
    is_yes = ui.is_pressed(:char('y'), help: "yes")
    is_no = ui.is_pressed(:char('n'), help: "no")
      or ui.is_pressed(:escape)
      or ui.is_pressed(:char('c'), mods: :ctrl)
    if is_yes or is_no { app.question = none }
    ui.key_help()
  })

  is_yes
}
