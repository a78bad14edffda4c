// A turn is judged by what the board showed just before it, whatever is reported afterwards.
import ./air
import ./board { Member }
import ./drill { Leg, TeamId, Trip }
import ./record { Record, Turn }
import ./reports { Inbox }
import ./roster { Rules }
import ./trip_log { TripLog, readings_of }

// Starts the leg, and saves the readings of each person who turns back by it.
pub fn start_leg(edit record: Record, team: TeamId, leg: Leg, now: Moment) {
  claim every index, trip in old record.drill.trips {
    if trip.turned_back is none and record.drill.trips[index].turned_back is not none {
      record.turns.get(index) is some(turn)
        and turn.readings == readings_of(record.inbox.readings(), trip.name)
    } else {
      record.turns.get(index) == (old record.turns).get(index)
    }
  }

  (before, readings) = (copy record.drill.trips, record.inbox.readings())
  record.drill.start_leg(team, leg, now)
  for index, trip in before {
    invariant every i, was in before {
      if i < index and was.turned_back is none and record.drill.trips[i].turned_back is not none {
        record.turns.get(i) is some(turn) and turn.readings == readings_of(readings, was.name)
      } else {
        record.turns.get(i) == (old record.turns).get(i)
      }
    }

    if trip.turned_back is none and record.drill.trips[index].turned_back is not none {
      record.turns[index] = Turn { readings: readings_of(readings, trip.name) }
    }
  }
}

// How a turn compared with what the board showed.
pub data Verdict {
  turned: Moment,
  // It's below zero if they turned with time to spare.
  lateness: Duration,
  way_out: Size,
}

// `log` is that of the trip at this index. Returns none if the person didn't turn back, or had no
// entry reading when they did.
pub fn judge(record: Record, index: Size, log: TripLog, rules: Rules) -> Verdict? {
  proved require air.is_in_order(log.readings)

  turned = try log.trip.turned_back
  shown = before_turn(log, turned, record.turns.get(index), rules)
  if shown.lacks_entry_reading { return none }
  way_out = (try shown.forecast).capped_way_out_at(turned)
  Verdict { turned, lateness: turned - shown.turnaround(), way_out }
}

// Returns the person on this trip as the board had them just before they turned back. `saved` is
// none for a turn that an earlier build saved, which goes by the readings that count now.
fn before_turn(log: TripLog, turned: Moment, saved: Turn?, rules: Rules) -> Member {
  proved require air.is_in_order(log.readings)

  trip = Trip { ..log.trip, turned_back: none, came_out: none }
  readings = saved?.readings else log.readings.filter(reading => reading.at <= turned)
  Member.new(TripLog { ..log, trip, readings }, none, rules)
}

// Whatever the inbox comes to hold, a turn that this build saved is judged by the same figures.
pub proof fn later_reports_leave_a_turn_alone(
  record: Record,
  later: Inbox,
  index: Size,
  rules: Rules,
) {
  require index < record.drill.trips.size, record.turns.has(index)

  spec saved = record.turns.get(index)
  spec first_log = TripLog.new(record.drill, index, record.inbox.readings())
  spec later_log = TripLog.new(record.drill, index, later.readings())
  claim if record.drill.trips[index].turned_back is some(turned) {
    if before_turn(first_log, turned, saved, rules) returns was {
      if before_turn(later_log, turned, saved, rules) returns now { now == was }
    }
  }

  claim if judge(record, index, first_log, rules) returns was {
    if judge(Record { ..record, inbox: later }, index, later_log, rules) returns now { now == was }
  }
}
