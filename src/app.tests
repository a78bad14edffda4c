import ./debrief
import ./samples { academy, app_of, at, line_at, restarted }

fn App.names_inside(self) -> List<Text> {
  @seats().filter(seat => seat.is_inside).map(seat => seat.name)
}

test "the selected person's whole team enters" {
  var app = app_of()
  app.select("Mary Ann")
  app.enter(at(0s))
  expect app.names_inside() == ["Dev", "Mary Ann"] and app.selected == "Mary Ann"
  expect app.message == "Entered: Dev, Mary Ann."
}

test "if some are marked, only they enter" {
  var app = app_of()
  for name in ["Ana", "Ben", "Ana", "Cy"] {
    app.select(name)
    app.toggle_mark()
  }

  app.select("Ana")
  app.enter(at(0s))
  expect app.names_inside() == ["Ben", "Cy"] and app.selected == "Ben" and app.marked.is_empty()
}

test "marks are dropped on leaving the team" {
  var app = app_of()
  app.toggle_mark()
  app.select_next_team()
  expect app.selected == "Dev"
  app.select_next_team()
  app.enter(at(0s))
  expect app.names_inside() == ["Ana", "Ben", "Cy"]
}

test "marks never bring more than one person out" {
  var app = app_of()
  app.enter(at(0s))
  for name in ["Cy", "Ben", "Ana"] {
    app.select(name)
    app.toggle_mark()
  }

  app.confirm_out(at(9m))
  expect app.names_inside() == ["Ben", "Cy"] and app.selected == "Ben"

  app.select("Ana")
  app.undo_out()
  expect app.names_inside() == ["Ana", "Ben", "Cy"]
}

test "those who are marked are split off together, and a part can be split again" {
  var app = app_of()
  app.enter(at(0s))
  for name in ["Cy", "Ben"] {
    app.select(name)
    app.toggle_mark()
  }

  app.split()
  expect app.record.drill.trips.map(trip => "{trip.team}") == ["Red", "Red/2", "Red/2"]
  app.split()
  expect app.record.drill.trips.map(trip => "{trip.team}") == ["Red", "Red/2", "Red/3"]
  app.split()
  expect app.message == "Someone has to stay in Red/3."
}

test "a key for the whole team waits while some are marked" {
  var app = app_of()
  app.enter(at(0s))
  app.toggle_mark()
  app.start_leg(:coming_out, at(1m))
  expect app.board.inside[0].leg() == :going_in and app.message.contains("Split it first")
}

test "a key that doesn't apply says so" {
  var app = app_of()
  app.start_leg(:at_task, at(0s))
  expect app.message == "Ana isn't inside."
  app.undo_out()
  expect app.message == "Ana hasn't been confirmed out."
  app.enter(at(0s))
  app.enter(at(1m))
  expect app.message == "Ana is already inside."
  app.rejoin()
  expect app.message == "Red wasn't split off."
}

test "someone who is inside but off the roster still has their reports taken" {
  var record = Record.new()
  record.drill.enter("Zoe", "Green", at(0s))
  var app = app_of(record)
  app.take_reports(Frozen.of("14:00 Zoe 280\n"), at(1m))
  expect app.refusals == [] and app.board.inside[0].turnaround() == at(11m)
}

type Hour = Int where 0 <= it <= 23
type Minutes = Int where 0 <= it <= 10_000
type Lines = Int where 0 <= it <= 4

fn App.debrief(self) -> List<Text> { debrief.lines(@record.value, @roster.rules) }

test "the debrief is the same whenever it's read, whichever lines came after the board closed" (
  hour: Hour,
  seen: Lines,
  delay: Minutes,
) {
  start = at(1h * hour - 5m)
  lines = [(-5m, 300), (4m, 250), (9m, 150), (15m, 40)].map(
    ((elapsed, pressure)) => line_at(start + elapsed, "Ana", pressure)
  )
  var live = app_of()
  live.enter(start)
  live.confirm_out(start + 10m)
  live.take_reports(Frozen.of(lines[..seen].join("")), start + 15m)

  var reopened = restarted(live)
  live.take_reports(Frozen.of(lines.join("")), start + 15m)
  reopened.take_reports(Frozen.of(lines.join("")), start + 15m + 1m * delay)
  expect reopened.debrief() == live.debrief() and reopened.refusals == []
}

test "a line that comes while the board is open is today's, even in yesterday's folder" {
  var yesterday = app_of()
  yesterday.enter(at(0s))
  var app = restarted(yesterday)
  app.take_reports(Frozen.of(""), at(24h))
  app.take_reports(Frozen.of("14:00 Dev 280\n"), at(24h))
  expect app.board.outside[0].members[0].latest?.at == at(24h)
}

test "someone whose name is put in capitals while they're inside isn't also outside" {
  var record = Record.new()
  record.drill.enter("ana", "Red", at(0s))
  var app = app_of(record)
  expect app.seats().size == 5

  app.select("Ben")
  app.enter(at(1m))
  expect app.names_inside() == ["ana", "Ben", "Cy"]
}

type Action = next_team | mark | enter | split | out | not_out

fn App.act(edit self, action: Action, now: Moment) {
  match action {
    :next_team => @select_next_team()
    :mark => @toggle_mark()
    :enter => @enter(now)
    :split => @split()
    :out => @confirm_out(now)
    :not_out => @undo_out()
  }
}

fn academy_in_capitals() -> Roster {
  teams = academy().teams.map(team => roster.Team {
    name: team.name.upper_ascii(),
    members: team.members.map(name => name.upper_ascii()),
  })

  Roster { ..academy(), teams }
}

fn App.summary(self) -> Text {
  teams = @board.inside.map(team => "{team.id} {team.turnaround()} {team.members.size}")
  "{teams} {@seats().map(seat => seat.name)} {@debrief()}".lower_ascii()
}

test "a restart with the roster's names in another case changes nothing that follows" (
  before: [Action; 4],
  after: [Action; 4],
) {
  var app = app_of()
  app.take_reports(Frozen.of("14:00 Ana 300\n14:00 Ben 280\n14:00 Dev 290\n"), at(0s))
  for action in before { app.act(action, at(1m)) }

  var same = app_of(app.record.value)
  var respelled = app_of(app.record.value, academy_in_capitals())
  for action in after {
    same.act(action, at(2m))
    respelled.act(action, at(2m))
    expect respelled.summary() == same.summary()
  }
}
