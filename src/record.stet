// All that has to survive a restart. The rest of the board is worked out from it.
import json { Json }
import ./drill { Drill }
import ./reports { Inbox }

pub data Record { drill: Drill, inbox: Inbox }

pub Record is Json { is_saved = true }

pub fn Record.new() -> Record { Record { drill: Drill.new(), inbox: Inbox.new() } }

// Returns the last time that's on record, which a board that restarts mustn't go back before.
pub fn Record.latest_time(self) -> Moment? {
  var times = @inbox.reports.map((_, report) => report.reading.at)
  for trip in @drill.trips {
    times.push(trip.entered)
    for step in [trip.reached_task, trip.turned_back, trip.came_out] {
      if step is some(time) { times.push(time) }
    }
  }

  times.max()
}
