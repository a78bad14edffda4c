// What the instructor has to call out now. It's worked out from the whole board, so a team that has
// scrolled out of sight is still called.
import ./board { Board, Member, Team }
import ./drill { TeamId }

pub data Calls { turn_back: List<Team>, on_reserve: List<Member>, overdue: List<Member> }

pub fn Calls.new(board: Board, now: Moment) -> Calls {
  claim every team in board.inside {
    every member in team.members {
      if member.trip.turned_back is none and now >= member.turnaround() {
        result.turn_back.has(team)
      }
    }
  }

  claim every team in board.inside {
    every member in team.members {
      if now >= member.check_due { result.overdue.has(member) }
    }
  }

  claim every member in result.overdue { now >= member.check_due }

  members = board.inside.flat_map(team => copy team.members)
  Calls {
    turn_back: board.inside.filter(team => team.must_turn_back(now)),
    on_reserve: members.filter(member => member.is_on_reserve(now)),
    overdue: members.filter(member => member.is_overdue(now)).sorted_by(member => member.check_due),
  }
}

// A call stays the same one for as long as it goes on, whatever happens to the figures behind it.
pub type Call = turn_back(TeamId) | on_reserve(Text) | check(Text)

pub fn Calls.list(self) -> List<Call> {
  @turn_back.map(team => Call.turn_back(team.id))
    + @on_reserve.map(member => Call.on_reserve(member.trip.name))
    + @overdue.map(member => Call.check(member.trip.name))
}

// Returns the team that will be called to turn back next.
pub fn next_to_turn(board: Board, now: Moment) -> Team? {
  working =
    board.inside.filter(team => team.leg() is not :coming_out and not team.must_turn_back(now))
  working.min_by(team => team.turnaround())
}
