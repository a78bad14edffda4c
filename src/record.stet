// All that has to survive a restart. The rest of the board is worked out from it.
import json { Json }
import ./air { Reading }
import ./board { Member }
import ./drill { Drill, Leg, TeamId, Trip }
import ./evidence
import ./reports { Inbox }
import ./roster { Roster, Rules, Team }
import ./trip_log { TripLog, readings_of }

// A person's readings that counted just before they turned back. It keeps those and not the
// figures, since the roster's rules may change.
pub data Turn { readings: List<Reading> }
  where every i in 1..readings.size {
    readings[i - 1].at < readings[i].at
      or (readings[i - 1].at == readings[i].at and readings[i - 1].pressure >= readings[i].pressure)
  }

pub data Record {
  drill: Drill,
  inbox: Inbox,
  // How far the board's clock had got, since there may be no key or report for a long time.
  clock: Moment? = none,
  // The last turn on each trip, by the trip's index. An earlier build's turns aren't here.
  turns: Map<Int, Turn> = Map(),
}

pub Record is Json { is_saved = true }

pub fn Record.new() -> Record { Record { drill: Drill.new(), inbox: Inbox.new() } }

// The roster ignores the case of a name, but trips and reports are matched exactly. So this gives
// each person and team the spelling that's already on record.
pub fn Record.respell(self, academy: Roster) -> Roster {
  claim result.rules == academy.rules

  var people = Set.of(@drill.trips.map(trip => trip.name))
  for _, report in @inbox.reports { people.add(report.name) }
  (names, team_names) = (people.keys(), @drill.team_names())
  teams = academy.teams.map(team => Team {
    name: spelling_in(team_names, team.name),
    members: team.members.map(name => spelling_in(names, name)),
  })

  Roster { ..academy, teams }
}

fn spelling_in(known: [Text], name: Text) -> Text {
  known.first_where(other => roster.is_same_name(other, name)) else name
}

pub fn Record.start_leg(edit self, team: TeamId, leg: Leg, now: Moment) {
  claim every index, trip in old @drill.trips {
    if trip.turned_back is none and @drill.trips[index].turned_back is not none {
      @turns.get(index) is some(turn) and turn.readings == readings_of(@inbox.readings(), trip.name)
    } else {
      @turns.get(index) == (old @turns).get(index)
    }
  }

  (before, readings) = (copy @drill.trips, @inbox.readings())
  @drill.start_leg(team, leg, now)
  for index, trip in before {
    invariant every i, was in before {
      if i < index and was.turned_back is none and @drill.trips[i].turned_back is not none {
        @turns.get(i) is some(turn) and turn.readings == readings_of(readings, was.name)
      } else {
        @turns.get(i) == (old @turns).get(i)
      }
    }

    if trip.turned_back is none and @drill.trips[index].turned_back is not none {
      @turns[index] = Turn { readings: readings_of(readings, trip.name) }
    }
  }
}

// Returns the person on the trip at this index as the board had them just before they turned back.
// The log's own readings are used only for a turn that an earlier build saved.
pub fn Record.before_turn(self, index: Size, log: TripLog, rules: Rules) -> Member? {
  proved require air.is_in_order(log.readings)

  turned = try log.trip.turned_back
  trip = Trip { ..log.trip, turned_back: none, came_out: none }
  readings = @turns.get(index)?.readings else log.readings.filter(reading => reading.at <= turned)
  Member.new(TripLog { ..log, trip, readings }, none, rules)
}

// Whatever the inbox comes to hold, a turn that this build saved is judged by the same figures.
pub proof fn later_reports_leave_a_turn_alone(
  record: Record,
  later: Inbox,
  index: Size,
  rules: Rules,
) {
  require index < record.drill.trips.size, record.turns.has(index)

  spec changed = Record { ..record, inbox: later }
  claim if record.before_turn(
    index,
    TripLog.new(record.drill, index, record.inbox.readings()),
    rules,
  ) returns was {
    if changed.before_turn(
      index,
      TripLog.new(record.drill, index, later.readings()),
      rules,
    ) returns now {
      now == was
    }
  }
}

// Puts `typed`, which has just been taken, in the place of `named`. Returns true if it's a repeat
// of a reading that stands.
pub fn Record.correct(edit self, name: Str, named: Reading, typed: Reading, rules: Rules) -> Bool {
  claim identical(self, Record { ..old self, inbox: @inbox })
  claim every key, _ in @inbox.reports { (old @inbox.reports).has(key) }
  claim every key, report in old @inbox.reports {
    @inbox.reports.get(key) == report
      or (report.name == name and (report.goes_with(named) or report.may_return()))
  }

  claim every key, report in old @inbox.reports {
    if report.status is not :counted and @inbox.reports.get(key)?.status == :counted {
      report.reading.pressure == typed.pressure
    }
  }

  claim if @inbox.counts(name, named) { named.pressure == typed.pressure }
  claim if (old @inbox).counts(name, typed) { @inbox.counts(name, typed) }

  @inbox.replace(name, named, typed)
  @inbox.repeat(name, named, typed, @basis(name, rules))
}

// Returns the reading that a person's air is projected from on their last trip. They needn't be
// inside, since someone who is out can be put back.
fn Record.basis(self, name: Str, rules: Rules) -> Reading? {
  index = try @drill.trips.find_last_where(trip => trip.name == name)
  readings = @inbox.readings()
  evidence.gather(TripLog.new(@drill, index, readings), none, rules).basis()
}

spec fn is_no_later(time: Moment?, latest: Moment?) -> Bool {
  if time is some(recorded) { latest is some(last) and recorded <= last } else { true }
}

// Returns the last time that's on record, which a board that restarts mustn't go back before.
pub fn Record.latest_time(self) -> Moment? {
  claim is_no_later(@clock, result)
  claim every _, report in @inbox.reports { is_no_later(report.reading.at, result) }
  claim every trip in @drill.trips {
    is_no_later(trip.entered, result)
      and is_no_later(trip.reached_task, result)
      and is_no_later(trip.turned_back, result)
      and is_no_later(trip.came_out, result)
  }

  var times = @inbox.reports.map((_, report) => report.reading.at)
  for index, trip in @drill.trips {
    invariant every done in @drill.trips[..index] {
      times.has(done.entered)
        and times.has(done.reached_task else done.entered)
        and times.has(done.turned_back else done.entered)
        and times.has(done.came_out else done.entered)
    }

    times.push(trip.entered)
    for step in [trip.reached_task, trip.turned_back, trip.came_out] {
      if step is some(time) { times.push(time) }
    }
  }

  if @clock is some(time) { times.push(time) }
  times.max()
}
