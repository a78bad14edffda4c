// What the instructor has to call out now. It's worked out from the whole board, so a team that has
// scrolled out of sight is still called.
import ./board { Board, Member, Team }
import ./drill { TeamId }

pub data Calls {
  turn_back: List<Team>,
  overdue: List<Member>,
  short_of_air: List<Member>,
  on_reserve: List<Member>,
  to_check: List<Member>,
}

// Someone's time is up, and someone hasn't turned back. After a late entry they may be two people.
spec fn is_out_of_time(team: Team, now: Moment) -> Bool {
  (any member in team.members { now >= member.turnaround() })
    and any member in team.members { member.trip.turned_back is none }
}

// This looks only at the keys that were pressed, so no report can bring the call or end it.
spec fn is_two_minutes_late(member: Member, now: Moment) -> Bool {
  member.trip.due_out() is some(due) and now >= due + 2m
}

pub fn Calls.new(board: Board, now: Moment) -> Calls {
  claim every team in board.inside {
    every member in team.members {
      if member.trip.turned_back is none and now >= member.turnaround() {
        result.turn_back.has(team)
      }
    }
  }

  claim every team in board.inside {
    every member in team.members {
      if now >= member.check_due { result.to_check.has(member) }
    }
  }

  claim every member in result.to_check { now >= member.check_due }

  claim every team in board.inside {
    every member in team.members {
      if member.forecast is not none and now >= member.reserve_time() {
        result.on_reserve.has(member)
      }
    }
  }

  claim every team in board.inside {
    every member in team.members {
      if is_two_minutes_late(member, now) { result.overdue.has(member) }
    }
  }

  claim every team in board.inside {
    every member in team.members {
      if member.is_short_of_air(now) { result.short_of_air.has(member) }
    }
  }

  // There are no false alarms.
  claim every member in result.short_of_air { member.is_short_of_air(now) }
  claim every member in result.overdue { is_two_minutes_late(member, now) }
  claim every team in result.turn_back { board.inside.has(team) and is_out_of_time(team, now) }
  claim every member in result.on_reserve {
    member.forecast is not none and now >= member.reserve_time()
  }

  claim every member in result.overdue + result.short_of_air + result.on_reserve + result.to_check {
    any team in board.inside { team.members.has(member) }
  }

  members = board.inside.flat_map(team => copy team.members)
  Calls {
    turn_back: board.inside.filter(team => team.must_turn_back(now)),
    overdue: members.filter(member => member.trip.is_overdue(now)),
    short_of_air: those_short_of_air(members, now),
    on_reserve: members.filter(member => member.is_on_reserve(now)),
    to_check: members
      .filter(member => member.needs_check(now))
      .sorted_by(member => member.check_due),
  }
}

// This is a loop because the prover doesn't find these claims of a filter.
fn those_short_of_air(members: [Member], now: Moment) -> List<Member> {
  claim every member in result { members.has(member) and member.is_short_of_air(now) }
  claim every member in members {
    if member.is_short_of_air(now) { result.has(member) }
  }

  var short = List<Member>()
  for member in members {
    if member.is_short_of_air(now) { short.push(member) }
  }

  short
}

// A call stays the same one for as long as it goes on, whatever happens to the figures behind it.
pub type Call =
  | turn_back(TeamId)
  | overdue(Text)
  | short_of_air(Text)
  | on_reserve(Text)
  | check(Text)

pub fn Calls.list(self) -> List<Call> {
  claim every call: Call {
    result.has(call) == match call {
      :turn_back(id) => any team in @turn_back { team.id == id }
      :overdue(name) => any member in @overdue { member.trip.name == name }
      :short_of_air(name) => any member in @short_of_air { member.trip.name == name }
      :on_reserve(name) => any member in @on_reserve { member.trip.name == name }
      :check(name) => any member in @to_check { member.trip.name == name }
    }
  }

  @turn_back.map(team => Call.turn_back(team.id))
    + @overdue.map(member => Call.overdue(member.trip.name))
    + @short_of_air.map(member => Call.short_of_air(member.trip.name))
    + @on_reserve.map(member => Call.on_reserve(member.trip.name))
    + @to_check.map(member => Call.check(member.trip.name))
}

pub spec fn is_due(call: Call, board: Board, now: Moment) -> Bool {
  any team in board.inside {
    match call {
      :turn_back(id) => team.id == id and is_out_of_time(team, now)
      :overdue(name) => any member in team.members {
        member.trip.name == name and is_two_minutes_late(member, now)
      }
      :short_of_air(name) => any member in team.members {
        member.trip.name == name and member.is_short_of_air(now)
      }
      :on_reserve(name) => any member in team.members {
        member.trip.name == name and member.forecast is not none and now >= member.reserve_time()
      }
      :check(name) => any member in team.members {
        member.trip.name == name and now >= member.check_due
      }
    }
  }
}

pub proof fn the_list_has_just_the_calls_that_are_due(board: Board, now: Moment, call: Call) {
  claim Calls.new(board, now).list().has(call) == is_due(call, board, now)
}

// Returns the team that will be called to turn back next.
pub fn next_to_turn(board: Board, now: Moment) -> Team? {
  claim if result is some(next) {
    board.inside.has(next) and next.leg() is not :coming_out and now < next.turnaround()
  }

  claim every team in board.inside {
    if team.leg() is not :coming_out and now < team.turnaround() {
      result is some(next) and next.turnaround() <= team.turnaround()
    }
  }

  working =
    board.inside.filter(team => team.leg() is not :coming_out and not team.must_turn_back(now))
  working.min_by(team => team.turnaround())
}
