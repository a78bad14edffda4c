// Draws the teams, with a row for each person.
import unicode
import zone { Zone }
import extra/term_ui as ui
import extra/tui { Frame, Style }
import ./air { Forecast }
import ./app { App, Seat }
import ./board { Member, Outsider, Team }
import ./wording { clock_time, minutes }

// A countdown turns yellow when it's this short.
const warning_time = 2m

const min_name_width = 12
const number_width = 6

pub const alarm = Style { color: :red, bold: true, reverse: true }
pub const caution = Style { color: :yellow, bold: true }
pub const muted = Style { dim: true }

// Two names may differ only at the end, so the bar gives up its room to them.
fn name_width(app: App) -> Int {
  max(app.seats().map(each => unicode.display_width(each.name)).max() else 0, min_name_width)
}

pub fn column_titles(app: App) {
  ui.row(style: muted, () => {
    ui.label("   {unicode.fit("Name", name_width(app))}")
    number("Air")
    ui.label("", width: :fill)
    rate_cell("Use/m")
    for title in ["Return", "Turn@"] { number(title) }
    time_cell("Time")
    check_cell("Check")
    gap()  // The list below keeps this column for its scrollbar.
  })
}

// Draws one person, below their team's heading if they're its first.
pub fn seat(app: App, place: Seat, now: Moment) {
  if place.is_inside {
    team = app.board.inside[place.team]
    if place.member == 0 { team_heading(team, now) }
    member_row(app, team.members[place.member], now)
  } else {
    team = app.board.outside[place.team]
    if place.member == 0 { ui.label("{team.name} · outside", style: muted) }
    outsider_row(app, team.members[place.member], now)
  }
}

fn team_heading(team: Team, now: Moment) {
  (countdown, style) = if team.leg() is :coming_out {
    reserve_countdown(team, now)
  } else {
    turn_countdown(team, now)
  }

  ui.row(gap: 1, () => {
    ui.label(countdown, style: style, width: :fixed(24))
    ui.label("{team.id}", style: Style { bold: true })
    limited = if team.leg() is :coming_out { team.first_on_reserve() } else { team.most_limited() }
    ui.label("· {progress(team, now)} · limited by {limited.trip.name}", width: :fill)
  })
}

fn progress(team: Team, now: Moment) -> Text {
  due = team.due_out() else return team.leg().title
  if now < due { "due out in {minutes(due - now)}" } else { "due out {minutes(now - due)} ago" }
}

fn turn_countdown(team: Team, now: Moment) -> (Text, Style) {
  left = team.time_left(now)
  if team.must_turn_back(now) { return (" TURN BACK NOW {minutes(left)}", alarm) }
  (" TURN BACK IN {minutes(left)}", Style { ..urgency(left), bold: true, reverse: true })
}

fn reserve_countdown(team: Team, now: Moment) -> (Text, Style) {
  first = team.first_on_reserve()
  left = first.reserve_time() - now
  if first.forecast is none { return (" AIR UNKNOWN", alarm) }
  if left <= 0s { return (" ON RESERVE {minutes(left)}", alarm) }
  (" RESERVE IN {minutes(left)}", Style { color: :cyan, bold: true, reverse: true })
}

fn urgency(left: Duration) -> Style {
  if left <= 0s { alarm } else if left <= warning_time { caution } else { Style { color: :green } }
}

fn member_row(app: App, member: Member, now: Moment) {
  ui.row(() => {
    name_cell(app, member.trip.name)
    if member.forecast is some(forecast) {
      pressure = max(forecast.pressure_at(now), 0)
      (way_out, target) = if member.air_at_door(now) is some(door) {
        (pressure - door, "→{door}")
      } else {
        (forecast.capped_way_out_at(now), "{forecast.turn_pressure()}")
      }

      number("{pressure}", Style { bold: true })
      ui.canvas(
        height: :fixed(1),
        (edit frame) => draw_air(edit frame, forecast, way_out, app.roster.rules.full, now),
      )
      rate_cell("{(1m + forecast.pace / 2) / forecast.pace}")
      number("{way_out}")
      number(target)
      left = (if member.trip.leg() is :coming_out {
        member.reserve_time()
      } else {
        member.turnaround()
      }) - now

      time_cell(minutes(left), urgency(left))
    } else {
      ui.label(" NO READING", style: Style { color: :red, bold: true }, width: :fill)
    }

    if member.needs_check(now) {
      check_cell("LATE {minutes(now - member.check_due)}", Style { ..caution, reverse: true })
    } else {
      check_cell("in {minutes(member.check_due - now)}")
    }
  })

  warnings(member, app.zone)
}

fn warnings(member: Member, local: Zone) {
  if member.lacks_entry_reading and member.forecast is not none {
    entered = clock_time(member.trip.entered, local)
    ui.label(
      "     No reading from before entry at {entered}, so a full cylinder is assumed.",
      style: caution,
    )
  }

  if member.if_stuck is some(stuck) and member.is_cut_short() {
    ui.label(
      "     The time is cut short, in case the gauge was stuck at {stuck.entry_pressure} on entry.",
      style: caution,
    )
  }

  if member.stuck_since is some(since) {
    ui.label(
      "     The gauge hasn't moved since {clock_time(since, local)}. It may be stuck.",
      style: caution,
    )
  }

  if member.too_high.last() is some(reading) {
    ui.label(
      "     Ignored {reading.pressure} at {clock_time(reading.at, local)}, as an earlier reading was lower.",
      style: caution,
    )
  }

  if member.before_trip is some(reading) {
    ui.label(
      "     Ignored {reading.pressure} at {clock_time(reading.at, local)}, as it's from before this trip.",
      style: caution,
    )
  }
}

// The bar is a full cylinder. The spare air at its right end runs out at the turnaround time.
fn draw_air(edit frame: Frame, forecast: Forecast, way_out: Int, full: Int, now: Moment) {
  pressure = forecast.pressure_at(now)

  // Its padding is in the frame, so that it gives that up too for a long name.
  width = frame.columns - 2
  for column in 1..=width {
    level = full * (2 * column - 1) / (2 * width)
    if level > pressure {
      frame.put(column, 0, "·", muted)
    } else if level <= forecast.reserve {
      frame.put(column, 0, "░", Style { color: :red })
    } else if level <= forecast.reserve + way_out {
      frame.put(column, 0, "▒", Style { color: :yellow })
    } else {
      frame.put(column, 0, "█", Style { color: :green })
    }
  }
}

fn outsider_row(app: App, person: Outsider, now: Moment) {
  ui.row(gap: 1, () => {
    name_cell(app, person.name)
    if person.latest is some(reading) {
      cell("{reading.pressure}", number_width)
      ui.label("at {clock_time(reading.at, app.zone)}", style: muted)
    }

    if person.came_out is some(out) {
      ui.label("· out at {clock_time(out, app.zone)}", style: muted)
    }

    if not person.has_entry_reading(now, app.roster.rules) {
      ui.label("· no fresh reading", style: Style { color: :yellow })
    }
  })
}

fn name_cell(app: App, name: Str) {
  is_selected = name == app.selected
  cursor = if is_selected { ">" } else { " " }
  mark = if app.marked.any(marked => marked == name) { "*" } else { " " }
  padded = unicode.fit(name, name_width(app))
  ui.label("{cursor}{mark} {padded}", style: Style { reverse: is_selected })
}

fn number(text: Str, style: Style = Style {}) {
  gap()
  cell(text, number_width, style)
}

// This follows the bar's padding.
fn rate_cell(text: Str) { cell(text, number_width) }

fn time_cell(text: Str, style: Style = Style {}) {
  gap()
  cell(text, "-999:59".size, style)
}

fn check_cell(text: Str, style: Style = Style {}) {
  gap()
  cell(text, "LATE 999:59".size, style)
}

fn cell(text: Str, width: Size, style: Style = Style {}) {
  ui.label(text, style: style, align: :right, width: :fixed(width))
}

fn gap() { cell("", 1) }
