// Puts the trips and the reports together, into teams and the times at which to call them.
part margin_proofs, silence_proofs

import ./air { Forecast, Reading }
import ./drill { Drill, Leg, TeamId, Trip }
import ./evidence
import ./history { History }
import ./reports { Inbox }
import ./roster { Margin, Pressure, Roster, Rules }
import ./trip_log { TripLog, readings_of }

// Someone who is inside.
pub data Member {
  trip: Trip,
  // This is none if there has been no reading at all.
  forecast: Forecast?,
  // With no entry reading, the gauge may have been stuck from the start. This can only cut the
  // time.
  if_stuck: Forecast?,
  check_due: Moment,
  lacks_entry_reading: Bool,
  too_high: List<Reading>,
  stuck_since: Moment?,
  // The last report to come, if it's too early to be used. Its time may have been mistyped.
  before_trip: Reading?,
}

pub fn Member.new(log: TripLog, last_heard: Reading?, rules: Rules) -> Member {
  proved require air.is_in_order(log.readings)
  claim result.trip == log.trip
  claim result.lacks_entry_reading or result.if_stuck is none
  claim if log.readings.is_empty() {
    result.turnaround() == log.trip.entered and result.check_due == log.trip.entered
  }

  spec history = History.new(log.trip, log.last_out, log.readings, none, rules)
  claim result.lacks_entry_reading == (history.entry is none)
  claim (result.forecast is not none) == history.has_reading()
  claim if result.forecast is some(forecast) { history.supports(forecast, rules) }
  claim history.is_check_due_at(result.check_due, rules)
  claim if last_heard is some(heard) and heard.at < log.trip.entered and history.entry != heard {
    result.before_trip == heard
  } else {
    result.before_trip is none
  }

  spec gathered = evidence.gather(log, none, rules)
  claim if result.forecast is some(forecast) {
    forecast == gathered.gauge.forecast(log.trip.way_in_end(), rules)
  }

  claim if gathered.gauge_if_stuck() is some(gauge) {
    result.if_stuck == gauge.forecast(log.trip.way_in_end(), rules)
  } else {
    result.if_stuck is none
  }

  claim result.too_high == gathered.too_high and result.stuck_since == gathered.stuck_since

  known = evidence.gather(log, none, rules)
  trip = log.trip
  latest = known.latest()
  is_early = last_heard is some(heard) and heard.at < trip.entered
  Member {
    trip,
    forecast: if latest is none { none } else { known.gauge.forecast(trip.way_in_end(), rules) },
    if_stuck: known.gauge_if_stuck().map(gauge => gauge.forecast(trip.way_in_end(), rules)),
    check_due: if latest is some(reading) {
      reading.at + rules.check_interval
    } else {
      trip.entered
    },
    lacks_entry_reading: known.entry is none,
    too_high: known.too_high,
    stuck_since: known.stuck_since,
    before_trip: if is_early and last_heard != known.entry { last_heard } else { none },
  }
}

// Someone with no reading may have no air, so they have no time.
pub fn Member.turnaround(self) -> Moment {
  claim if @forecast is some(projected) {
    result <= projected.turnaround() and (@if_stuck is not none or result == projected.turnaround())
  }

  claim if @forecast is some(projected) and @if_stuck is some(stuck) {
    result == min(projected.turnaround(), stuck.turnaround())
  }

  claim if @forecast is none { result == @trip.entered }

  forecast = @forecast else return @trip.entered
  min(forecast.turnaround(), (@if_stuck else forecast).turnaround())
}

pub fn Member.reserve_time(self) -> Moment {
  claim result == match (@forecast, @if_stuck) {
    (none, _) => @trip.entered
    (some(projected), none) => projected.reserve_time()
    (some(projected), some(stuck)) => min(projected.reserve_time(), stuck.reserve_time())
  }

  forecast = @forecast else return @trip.entered
  min(forecast.reserve_time(), (@if_stuck else forecast).reserve_time())
}

// This is none until they've turned back, or if they have no reading.
pub fn Member.air_at_door(self, now: Moment) -> Pressure? {
  claim (result is not none) == (@forecast is not none and @trip.turned_back is not none)
  claim if result is some(door) and @forecast is some(projected) {
    door <= max(projected.pressure_at(now), 0)
  }

  claim if @trip.turned_back is some(turn) and @trip.due_out() is some(end) {
    match (@forecast, @if_stuck) {
      (none, _) => result is none
      (some(projected), none) => result == projected.air_at_door(turn, end, now)
      (some(projected), some(stuck)) =>
        result == min(projected.air_at_door(turn, end, now), stuck.air_at_door(turn, end, now))
    }
  }

  (forecast, turned, due) = (try @forecast, try @trip.turned_back, try @trip.due_out())
  min(
    forecast.air_at_door(turned, due, now),
    (@if_stuck else forecast).air_at_door(turned, due, now),
  )
}

pub fn Member.is_cut_short(self) -> Bool {
  @forecast is some(forecast)
    and (@turnaround() < forecast.turnaround() or @reserve_time() < forecast.reserve_time())
}

pub fn Member.needs_check(self, now: Moment) -> Bool { now >= @check_due }

pub fn Member.is_on_reserve(self, now: Moment) -> Bool {
  @forecast is not none and now >= @reserve_time()
}

pub fn Member.is_short_of_air(self, now: Moment) -> Bool {
  claim never panics
  claim result == match (@air_at_door(now), @forecast) {
    (some(door), some(projected)) => door < projected.reserve - door
    else => false
  }

  (some(door), some(forecast)) = (@air_at_door(now), @forecast) else return false
  2 * door < forecast.reserve
}

// By neither forecast does anyone breathe their reserve uncalled, and nor is anyone called early.
pub proof fn the_reserve_is_called_on_time(member: Member, forecast: Forecast, now: Moment) {
  require member.forecast == forecast
  require now >= forecast.latest.at and now >= (member.if_stuck else forecast).latest.at

  spec is_short = forecast.pressure_at(now) < forecast.reserve
    or (member.if_stuck is some(stuck) and stuck.pressure_at(now) < stuck.reserve)

  claim if is_short { member.is_on_reserve(now) }
  claim if member.is_on_reserve(now) { is_short or now == member.reserve_time() }
}

pub data Team { id: TeamId, members: List<Member> } where members.size > 0

pub fn Team.most_limited(self) -> read Member {
  claim @members.has(result)
  claim every member in @members { result.turnaround() <= member.turnaround() }

  @members.min_by(member => member.turnaround()) else panic("a team has members")
}

pub fn Team.turnaround(self) -> Moment {
  claim every member in @members { result <= member.turnaround() }
  claim any member in @members { result == member.turnaround() }

  @most_limited().turnaround()
}

pub fn Team.first_on_reserve(self) -> read Member {
  claim @members.has(result)
  claim every member in @members { result.reserve_time() <= member.reserve_time() }

  @members.min_by(member => member.reserve_time()) else panic("a team has members")
}

// Members can be on different legs if one entered late. The team has got only as far as all have.
pub fn Team.leg(self) -> Leg {
  claim (result is :coming_out) == every member in @members { member.trip.turned_back is not none }

  if @members.any(member => member.trip.leg() is :going_in) { return :going_in }
  if @members.any(member => member.trip.leg() is :at_task) { :at_task } else { :coming_out }
}

// A team is due out only once all of it has turned back, and then as soon as any member is.
pub fn Team.due_out(self) -> Moment? {
  claim (result is not none) == (@leg() is :coming_out)
  claim if result is some(first) {
    (any member in @members { member.trip.due_out() == first })
      and every member in @members { member.trip.due_out() is some(due) and first <= due }
  }

  if @leg() is not :coming_out { return none }
  @members.filter_map(member => member.trip.due_out()).min()
}

// This goes down by a second every second, and on below zero.
pub fn Team.time_left(self, now: Moment) -> Duration { @turnaround() - now }

pub fn Team.must_turn_back(self, now: Moment) -> Bool {
  claim every member in @members {
    if member.trip.turned_back is none and now >= member.turnaround() { result }
  }

  claim if result {
    any member in @members { now >= member.turnaround() }
  }

  @leg() is not :coming_out and @time_left(now) <= 0s
}

pub proof fn a_countdown_never_stops(team: Team, earlier: Moment, later: Moment) {
  claim team.time_left(earlier).micros() - team.time_left(later).micros()
    == later.micros() - earlier.micros()
}

// Someone on the roster who isn't inside.
pub data Outsider { name: Text, came_out: Moment?, latest: Reading? }

pub fn Outsider.has_entry_reading(self, now: Moment, rules: Rules) -> Bool {
  @latest is some(reading) and evidence.entry_reading([reading], @came_out, now, rules) is not none
}

pub data WaitingTeam { name: Text, members: List<Outsider> }

pub data Board { inside: List<Team>, outside: List<WaitingTeam> }

spec fn is_shown(teams: [Team], trip: Trip) -> Bool {
  any team in teams {
    team.id == trip.team and any member in team.members { member.trip == trip }
  }
}

// It isn't told the time, so nothing on it can change while no report comes and no key is pressed.
pub fn Board.new(roster: Roster, drill: Drill, inbox: Inbox) -> Board {
  claim every trip in drill.trips {
    if trip.came_out is none { is_shown(result.inside, trip) }
  }

  // A team is shown once, so its countdown can't leave out any of its members.
  claim every team in result.inside { result.inside.count(other => other.id == team.id) == 1 }

  // Nobody else is there, and each one's figures come from their own readings and the roster's
  // rules.
  claim every team in result.inside {
    every member in team.members {
      member.trip.team == team.id and any index, trip in drill.trips {
        trip.came_out is none
          and member == Member.new(
            TripLog {
              trip,
              last_out: drill.last_out(trip.name, before: index),
              readings: readings_of(inbox.readings(), trip.name),
            },
            inbox.last_heard().get(trip.name),
            roster.rules,
          )
      }
    }
  }

  readings = inbox.readings()
  last_heard = inbox.last_heard()
  var inside = List<Team>()
  for index, trip in drill.trips {
    if not trip.is_inside() { continue }
    log = TripLog.new(drill, index, readings)
    add_member(edit inside, Member.new(log, last_heard.get(trip.name), roster.rules))
  }

  // A team keeps its place however urgent it becomes, so that a key never lands on the wrong one.
  inside.sort_by(team => (team.id.name[..], team.id.part))
  Board { inside, outside: waiting_teams(roster, drill, readings) }
}

fn add_member(edit teams: List<Team>, take member: Member) {
  if teams.find_where(team => team.id == member.trip.team) is some(index) {
    teams[index].members.push(member)
  } else {
    teams.push(Team { id: member.trip.team, members: [member] })
  }
}

fn waiting_teams(
  roster: Roster,
  drill: Drill,
  readings: Map<Text, List<Reading>>,
) -> List<WaitingTeam> {
  teams = roster.teams.map(team => WaitingTeam {
    name: team.name,
    members: team.members.filter(name => not drill.is_inside(name)).map(name => Outsider {
      name,
      came_out: drill.last_out(name, before: drill.trips.size),
      latest: readings_of(readings, name).last(),
    }),
  })

  teams.filter(team => not team.members.is_empty())
}
