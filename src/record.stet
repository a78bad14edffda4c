// All that has to survive a restart. The rest of the board is worked out from it.
import json { Json }
import ./air { Reading }
import ./drill { Drill }
import ./reports { Inbox }

// A person's readings that counted just before they turned back. It keeps those and not the
// figures, since the roster's rules may change.
//
// The proofs need the readings to meet air.is_in_order, even if they're read from a damaged file.
// That compares every pair, and is only for claims, so the test that runs compares neighbors.
pub data Turn { readings: List<Reading> }
  where every i in 1..readings.size {
    readings[i - 1].at < readings[i].at
      or (readings[i - 1].at == readings[i].at and readings[i - 1].pressure >= readings[i].pressure)
  }

pub data Record {
  drill: Drill,
  inbox: Inbox,
  // How far the board's clock had got, since there may be no key or report for a long time.
  clock: Moment? = none,
  // The last turn on each trip, by the trip's index. An earlier build's turns aren't here.
  turns: Map<Int, Turn> = Map(),
}

pub Record is Json { is_saved = true }

pub fn Record.new() -> Record { Record { drill: Drill.new(), inbox: Inbox.new() } }

// Returns the name of each person who has a trip or a report, once.
pub fn Record.names(self) -> List<Text> {
  var people = Set.of(@drill.trips.map(trip => trip.name))
  for _, report in @inbox.reports { people.add(report.name) }
  people.keys()
}

spec fn is_no_later(time: Moment?, latest: Moment?) -> Bool {
  if time is some(recorded) { latest is some(last) and recorded <= last } else { true }
}

// Returns the last time that's on record, which a board that restarts mustn't go back before.
pub fn Record.latest_time(self) -> Moment? {
  claim is_no_later(@clock, result)
  claim every _, report in @inbox.reports { is_no_later(report.reading.at, result) }
  claim every trip in @drill.trips {
    is_no_later(trip.entered, result)
      and is_no_later(trip.reached_task, result)
      and is_no_later(trip.turned_back, result)
      and is_no_later(trip.came_out, result)
  }

  var times = @inbox.reports.map((_, report) => report.reading.at)
  for index, trip in @drill.trips {
    invariant every done in @drill.trips[..index] {
      times.has(done.entered)
        and times.has(done.reached_task else done.entered)
        and times.has(done.turned_back else done.entered)
        and times.has(done.came_out else done.entered)
    }

    times.push(trip.entered)
    for step in [trip.reached_task, trip.turned_back, trip.came_out] {
      if step is some(time) { times.push(time) }
    }
  }

  if @clock is some(time) { times.push(time) }
  times.max()
}
