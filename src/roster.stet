// The academy's rules and the teams, as the instructor writes them before a drill.
import system
import unicode

// In whatever unit the gauges show. The range leaves room for bar, psi and kPa.
pub type Pressure = Int where 0 <= it <= 100_000
pub type PositivePressure = Int where 1 <= it <= 100_000

// How much more air the way out is taken to need than the way in, as a percentage.
pub type Margin = Int where 0 <= it <= 200

pub data Rules {
  full: PositivePressure,
  reserve: Pressure,
  // The pressure that a person is expected to use in a minute.
  planned_rate: PositivePressure,
  check_interval: Duration,
  margin: Margin = 0,
}

pub data Team { name: Text, members: List<Text> }
pub data Roster { rules: Rules, teams: List<Team> }

pub data Invalid { message: Text }

Invalid is Shown {
  fn text(self) -> LogLine { "{system.unquoted_line(@message)}" }
}

// None of these has a default, since a guess at one would put people at risk.
type Setting = full | reserve | rate | check

pub fn is_same_name(a: Str, b: Str) -> Bool { unicode.name_key(a) == unicode.name_key(b) }

// The roster ignores the case of a name, but trips and reports are matched exactly. So this gives
// each person and team the spelling that's already on record.
pub fn Roster.respell(self, people: [Text], team_names: [Text]) -> Roster {
  claim result.rules == @rules

  teams = @teams.map(team => Team {
    name: spelling_in(team_names, team.name),
    members: team.members.map(name => spelling_in(people, name)),
  })

  Roster { ..self, teams }
}

fn spelling_in(known: [Text], name: Text) -> Text {
  known.first_where(other => is_same_name(other, name)) else name
}

// Returns the words of a line, less any comment.
pub fn words_of(line: Str) -> List<Text> { unicode.words(line.cut('#').0).map(word => copy word) }

// `on_record` are the names that teams have already entered with.
pub fn parse(text: Str, on_record: [Text] = []) -> Roster {
  var settings = Map<Setting, PositivePressure>(), teams = List<Team>()
  var margin: Margin? = none
  for index, line in text.trim_prefix("\u{feff}").lines() {
    words = words_of(line)
    keyword = words.first() else continue
    rest = words[1..].join(" ")
    {
      match keyword {
        "team" => add_team(edit teams, rest, on_record)
        "margin" => set_margin(edit margin, rest)
        else => set(edit settings, keyword, rest)
      }
    } catch e {
      fail Invalid { message: "line {index + 1}: {e.message}" }
    }
  }

  rules = Rules {
    full: required(settings, :full),
    reserve: required(settings, :reserve),
    planned_rate: required(settings, :rate),
    check_interval: 1m * required(settings, :check),
    margin: margin else 0,
  }

  if rules.reserve >= rules.full { fail Invalid { message: "reserve has to be less than full" } }
  if teams.is_empty() { fail Invalid { message: "there are no teams" } }
  Roster { rules, teams }
}

fn set(edit settings: Map<Setting, PositivePressure>, keyword: Str, value: Str) {
  setting = Setting.from_name(keyword)
    else fail Invalid { message: "expected team, full, reserve, rate, check or margin" }
  if settings.has(setting) { fail Invalid { message: "{keyword} is given twice" } }
  settings[setting] = parse_amount(value)
    else fail Invalid { message: "{keyword} has to be a whole number from 1 to 100,000" }
}

fn parse_amount(text: Str) -> PositivePressure? { PositivePressure.of(try text.to_int()) }

fn set_margin(edit margin: Margin?, value: Str) {
  if margin is not none { fail Invalid { message: "margin is given twice" } }
  margin = parse_margin(value)
    else fail Invalid { message: "margin has to be a whole number from 0 to 200" }
}

fn parse_margin(text: Str) -> Margin? { Margin.of(try text.to_int()) }

fn required(settings: Map<Setting, PositivePressure>, setting: Setting) -> PositivePressure {
  settings.get(setting) else fail Invalid { message: "there's no line for {setting.name}" }
}

// A report gives only a name, so no two people may share one.
fn add_team(edit teams: List<Team>, text: Str, on_record: [Text]) {
  (title, names) = text.cut(':')
  var team = Team { name: title.trim(), members: [] }
  if teams.any(other => is_same_name(other.name, team.name)) {
    fail Invalid { message: "team {team.name} is listed twice" }
  }

  for other in teams { refuse_clash(team.name, other.name) }
  for other in on_record {
    refuse_clash(team.name, other) catch e {
      fail Invalid { message: "{e.message}, and {other} has entered in this drill" }
    }
  }

  for part in (names else "").split(',') {
    name = part.trim()
    if team.name.is_empty() or name.is_empty() {
      fail Invalid { message: "expected a team such as: team Red: Ana, Ben" }
    }

    if team.has(name) or teams.any(other => other.has(name)) {
      fail Invalid { message: "{name} is listed twice" }
    }

    team.members.push(name)
  }

  teams.push(team)
}

fn refuse_clash(one: Str, other: Str) {
  refuse_part_name(one, other)
  refuse_part_name(other, one)
}

// The board names the parts of a split team Red/2, Red/3 and so on.
fn refuse_part_name(name: Str, whole: Str) {
  key = unicode.name_key(name)
  number = key.strip_prefix("{unicode.name_key(whole)}/") else return
  if not number.is_empty() and number.bytes.all(byte => byte.is_digit()) {
    fail Invalid { message: "team {name} would look like a part of team {whole}" }
  }
}

fn Team.has(self, name: Str) -> Bool { @members.any(member => is_same_name(member, name)) }
