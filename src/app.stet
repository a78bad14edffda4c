// The state of the board, and what the instructor can do to it. There are no ports here, so the
// caller says what time it is.
import zone { Zone }
import ./board { Board }
import ./drill { Leg }
import ./air { Reading }
import ./prompt { Prompt }
import ./record { Record }
import ./report { Report }
import ./report_line { Context }
import ./reports { Correction, Inbox, Refusal }
import ./roster { Pressure, Roster }
import ./turns
import ./wording { clock_time }

// If the computer's clock has gone back, a restart can give back this much of a countdown.
const clock_interval = 5s

// Where a person is on the board, as the positions of their team and of them within it.
pub data Seat { name: Text, is_inside: Bool, team: Size, member: Size }

// What has to be confirmed before it's done.
pub type Question = is_out | quit

pub type Page = board | refusals | debrief

pub type App {
  pub readonly roster: Roster,
  pub readonly zone: Zone,
  // The screen copies the App for every event, and the saver keeps a version too.
  pub readonly record: Frozen<Record>,
  // This goes up whenever the record changes.
  pub readonly revision: Int = 0,
  pub save_failure: Text? = none,
  // How far the board's clock is ahead of the computer's.
  pub clock_lead: Duration? = none,
  pub readonly board: Board,
  // The report file as it was last read, and the lines in it that can't be used.
  report_text: Frozen<Text>? = none,
  pub readonly refusals: List<Refusal> = [],
  pub read_failure: Text? = none,
  // The cursor is kept by name, so that it follows a person who moves on the board.
  pub readonly selected: Text,
  // Some members of the selected person's team, for a key that isn't meant for all of them.
  pub readonly marked: List<Text> = [],
  // What the last key did, or why it did nothing.
  pub message: Text = "",
  pub page: Page = :board,
  pub question: Question? = none,
  pub prompt: Prompt? = none,
}
  claim @board == Board.new(@roster, @record.drill, @record.inbox)
  claim every method { @roster == old @roster }
  // The saver goes by the revision.
  claim every method {
    @revision > old @revision or (@revision == old @revision and identical(@record, old @record))
  }
  claim every method except [take_reports, take_figure, change] {
    identical(@record.inbox, old @record.inbox)
  }
  claim every method except [start_leg, change] { identical(@record.turns, old @record.turns) }
  // `change` does what its caller asks, so the caller answers for it.
  claim every method except [confirm_out, change] {
    every i, trip in old @record.drill.trips {
      if trip.came_out is none {
        @record.drill.trips.get(i) is some(kept)
          and kept.name == trip.name
          and kept.came_out is none
      }
    }
  }

pub fn App.new(as_written: Roster, zone: Zone, record: Record) -> App {
  roster = as_written.respell(record.names(), record.drill.team_names())
  board = Board.new(roster, record.drill, record.inbox)
  App { roster, zone, record: Frozen.of(record), board, selected: seats_on(board)[0].name }
}

// Every change goes through here, so that the board is never stale and nothing goes unsaved.
fn App.change(edit self, change: fn(edit Record)) {
  @record.edit_value(record => change(edit record))
  @board = Board.new(@roster, @record.drill, @record.inbox)
  @revision += 1
}

pub fn App.take_reports(edit self, text: Frozen<Text>, now: Moment) {
  claim identical(@record.drill, old @record.drill)

  @read_failure = none
  if @report_text == text { return }

  // The first read brings the lines that came while the board was closed.
  interval = @roster.rules.check_interval
  drill = if @report_text is none { @record.drill.period(interval) } else { none }
  context = Context { ..@context(now), drill }
  var refusals = List<Refusal>()
  @change((edit record) => refusals = record.inbox.take_file(text.value, context))
  (@report_text, @refusals) = (text, refusals)
}

fn App.context(self, now: Moment) -> Context {
  Context { names: @seats().map(seat => seat.name), full: @roster.rules.full, zone: @zone, now }
}

pub fn App.ask_pressure(edit self) {
  claim identical(self, App { ..old self, prompt: Prompt { name: @selected } })

  @prompt = Prompt { name: @selected }
}

pub fn App.ask_correction(edit self) {
  claim identical(self, App { ..old self, prompt: @prompt, message: @message })
  claim if @record.inbox.last_heard().get(@selected) is some(heard) {
    @prompt == Prompt { name: @selected, replaces: heard }
  } else {
    @prompt == old @prompt
  }

  last = @record.inbox.last_heard().get(@selected)
    else return @say("{@selected} has no reading to correct.")
  @prompt = Prompt { name: @selected, replaces: last }
}

// The figure counts for the person in the box, at this second. No other report is added, and none
// changes but the one that it replaces, with any that that one had repeated, and those that earlier
// corrections replaced. One of those counts again only if it has this figure.
spec fn has_taken(before: Inbox, after: Inbox, asked: Prompt, full: Pressure, now: Moment) -> Bool {
  number = asked.figure.parse_digits(10) else return false
  pressure = Pressure.of(number) else return false
  typed = Reading { at: Moment.from_seconds(now.seconds()), pressure }
  pressure <= full
    and after.counts(asked.name, typed)
    and (every key, report in after.reports {
      before.reports.has(key) or (report.name == asked.name and report.reading == typed)
    })
    and (every key, report in before.reports {
      after.reports.get(key) == report or (report.name == asked.name and is_replaced(asked, report))
    })
    and (every key, report in before.reports {
      if report.status() is not :counted and after.reports.get(key)?.status() == :counted {
        report.reading.pressure == pressure
      }
    })
    and if asked.replaces is some(named) and named.pressure != pressure {
      not after.counts(asked.name, named)
    }
}

spec fn is_replaced(asked: Prompt, report: Report) -> Bool {
  asked.replaces is some(named)
    and if report.status() is :counted {
      report.reading == named or report.repeated_by == named
    } else {
      not report.is_gone_for_good()
    }
}

// Takes the figure in the box, or else leaves the box open with the reason. The marks stay, since
// entry readings are typed just before those who are marked go in.
pub fn App.take_figure(edit self, now: Moment) {
  claim identical(@record.drill, old @record.drill)
  claim @selected == old @selected and @marked == old @marked
  claim if old @prompt is some(box) and @prompt is none {
    has_taken(old @record.inbox, @record.inbox, box, @roster.rules.full, now)
  } else {
    identical(@record.inbox, old @record.inbox)
  }

  asked = @prompt else return
  pressure = asked.pressure(@roster.rules.full) catch refusal {
    @prompt = Prompt { ..asked, refusal }
    return
  }

  (refusals, context, rules) = (@refusals, @context(now), @roster.rules)
  var taken: Reading? = none, stands = false
  @change((edit record) => {
    taken = record.inbox.take_typed(asked.name, pressure, refusals, context)
    if taken is some(typed) and asked.replaces is some(named) {
      correction = Correction { name: asked.name, named, typed }
      stands = record.inbox.correct(correction, record.drill, rules)
    }
  })

  reading = taken else {
    @prompt = Prompt { ..asked, refusal: :second_is_used }
    return
  }

  @prompt = none
  note = if stands { " It's a repeat, so the first {pressure} stands." } else { "" }
  @say("Took {pressure} for {asked.name} at {clock_time(reading.at, @zone)}.{note}")
}

pub fn App.record_clock(edit self, now: Moment) {
  claim if @record.drill.count_inside() > 0 { @record.clock is some(time) and now - time < 5s }

  if @record.drill.count_inside() == 0 { return }
  if @record.clock is some(time) and now - time < clock_interval { return }
  @change((edit record) => record.clock = now)
}

fn seats_on(board: Board) -> List<Seat> {
  var seats = List<Seat>()
  for team, inside in board.inside {
    for member, person in inside.members {
      seats.push(Seat { name: person.trip.name, is_inside: true, team, member })
    }
  }

  for team, waiting in board.outside {
    for member, person in waiting.members {
      seats.push(Seat { name: person.name, is_inside: false, team, member })
    }
  }

  seats
}

// Everyone, from the top of the board down.
pub fn App.seats(self) -> List<Seat> { seats_on(@board) }

pub fn App.seat(self) -> Seat {
  @seats().first_where(seat => seat.name == @selected) else panic("the cursor is on the board")
}

// The selected person, and everyone who is shown under the same heading.
fn App.teammates(self) -> List<Text> {
  own = @seat()
  @seats()
    .filter(seat => seat.is_inside == own.is_inside and seat.team == own.team)
    .map(seat => seat.name)
}

pub fn App.select(edit self, name: Str) {
  // A forgotten mark would leave the rest of a team out of a later entry.
  if not @teammates().has(name) { @marked.clear() }
  @selected = name
}

// Goes round to the top after the last team.
pub fn App.select_next_team(edit self) {
  seats = @seats()
  below = seats[(seats.find(@seat()) else panic("the cursor is on the board")) + 1..]
  @select((below.first_where(seat => seat.member == 0) else seats[0]).name)
}

pub fn App.toggle_mark(edit self) {
  if @marked.find(@selected) is some(index) {
    _ = @marked.remove(index)
  } else {
    @marked.push(@selected)
  }
}

// Sends in those who are marked, or else the whole team.
pub fn App.enter(edit self, now: Moment) {
  if @seat().is_inside { return @say("{@selected} is already inside.") }
  team = @board.outside[@seat().team].name
  names = @teammates().filter(name => @marked.is_empty() or @marked.has(name))
  @change((edit record) => for name in names { record.drill.enter(name, team, now) })
  @finish("Entered: {names.join(", ")}.")
  if not names.has(@selected) { @select(names[0]) }
}

pub fn App.start_leg(edit self, leg: Leg, now: Moment) {
  team = @selected_team() else return

  // An instructor who meant only those who are marked would silence the call for all the rest.
  if not @marked.is_empty() {
    return @say("That key is for the whole team. Split it first, or unmark.")
  }

  @change((edit record) => turns.start_leg(edit record, team.id, leg, now))
  @finish("{team.id} is {leg.title}.")
}

// Splits off those who are marked, or else the selected person.
pub fn App.split(edit self) {
  team = @selected_team() else return
  names: List<Text> = if @marked.is_empty() { [@selected] } else { @marked }
  if names.size == team.members.size { return @say("Someone has to stay in {team.id}.") }
  @change((edit record) => record.drill.split(team.id, names))
  @selected = names[0]
  @finish("Split off: {names.join(", ")}. Press g if they go further in, or b if they turn back.")
}

pub fn App.rejoin(edit self) {
  team = @selected_team() else return
  if team.id.part == 1 { return @say("{team.id} wasn't split off.") }
  @change((edit record) => record.drill.rejoin(team.id))
  @finish("{team.id} has rejoined {team.id.name}.")
}

// The cursor stays with the team, ready for the next person out.
pub fn App.confirm_out(edit self, now: Moment) {
  claim not @record.drill.is_inside(old @selected)
  claim every i, trip in old @record.drill.trips {
    if trip.name != old @selected { @record.drill.trips.get(i) == trip }
  }

  name = copy @selected
  others = @teammates().filter(other => other != name)
  @change((edit record) => record.drill.confirm_out(name, now))
  @finish("{name} is out.")
  @selected = others.first() else @seats()[0].name
}

pub fn App.undo_out(edit self) {
  name = copy @selected
  var was_out = false
  @change((edit record) => was_out = record.drill.undo_out(name))
  @finish(if was_out { "{name} is still inside." } else { "{name} hasn't been confirmed out." })
}

// Returns the selected person's team if they're inside, and otherwise says that they aren't.
pub fn App.selected_team(edit self) -> board.Team? {
  if @seat().is_inside { return @board.inside[@seat().team] }
  @say("{@selected} isn't inside.")
  none
}

fn App.say(edit self, message: Str) { @message = message }

fn App.finish(edit self, message: Str) {
  @marked.clear()
  @say(message)
}
