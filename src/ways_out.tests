// Draws trips that have turned back, and compares the air at the door and the calls with a plain
// model of the rules for the way out.
import ./air { Forecast, Reading }
import ./board { Board }
import ./calls { Calls }
import ./roster { Margin }
import ./samples { academy, at, entered, inbox_of, line_at, red }

type Seconds = Int where 0 <= it <= 400
type Drop = Int where 0 <= it <= 60
type Reserve = Int where 1 <= it <= 299

// Ana enters at 14:00.
data Walk {
  reserve: Reserve,
  margin: Margin,
  way_in: Seconds,
  at_task: Seconds?,
  // How far her gauge has fallen at each of the times in `readings`, if it's read then.
  drops: [Drop?; 5],
}

fn Walk.turned(self) -> Moment { at(1s * (@way_in + (@at_task else 0))) }

fn Walk.due(self) -> Moment { @turned() + 1s * @way_in }

// They're from her entry, her way in, her turn, her way out and after she was due.
fn Walk.readings(self) -> List<Reading> {
  times = [at(0s), at(1s * (@way_in / 2)), @turned(), @turned() + 1s * (@way_in / 3), @due() + 30s]
  var readings = List<Reading>(), pressure = 300
  for index, drop in @drops {
    pressure -= drop else continue
    readings.push(Reading { at: times[index], pressure })
  }

  readings
}

fn Walk.board(self, readings: [Reading]) -> Board {
  var roster = academy(), drill = entered(["Ana"])
  (roster.rules.reserve, roster.rules.margin) = (@reserve, @margin)
  if @at_task is not none { drill.start_leg(red(), :at_task, at(1s * @way_in)) }
  drill.start_leg(red(), :coming_out, @turned())
  lines = readings.map(reading => line_at(reading.at, "Ana", reading.pressure))
  Board.new(roster, drill, inbox_of([lines.join("")]))
}

// This takes the rate and the air used going in from the forecast, and counts up unit by unit.
fn Walk.model_door(self, forecast: Forecast, now: Moment) -> Int {
  (start, air) = if forecast.latest.at < @turned() {
    (@turned(), forecast.pressure_at(@turned()))
  } else {
    (forecast.latest.at, Int(forecast.latest.pressure))
  }

  way_in = forecast.way_in else panic("she has turned back")
  left = max(@due() - start, 0s)
  var way_out = 0, used = 0
  while 100 * way_out < (100 + @margin) * way_in { way_out += 1 }
  while forecast.pace * used < left or 1s * @way_in * used < left * way_out { used += 1 }
  (air - used).clamp(0, max(forecast.pressure_at(now), 0))
}

test "the air at the door and the calls are those that the rules give" (walk: Walk) {
  readings = walk.readings()
  board = walk.board(readings)

  // As if she had entered with her first reading, which is the lowest of those with its time.
  first = readings.last_where(reading => reading.at == readings[0].at)
  stuck = if first is some(reading) {
    walk.board(readings + [Reading { ..reading, at: at(0s) }])
  } else {
    board
  }

  for time in [walk.turned(), walk.due(), walk.due() + 2m - 1us, walk.due() + 2m, at(1h)] {
    now = max(time, readings.last()?.at else time)
    expected = [board, stuck]
      .filter_map(each => walk.model_door(try each.inside[0].members[0].forecast, now))
      .min()
    expect board.inside[0].members[0].air_at_door(now) == expected

    due = Calls.new(board, now).list()
    expect due.has(:short_of_air("Ana")) == (expected is some(door) and 2 * door < walk.reserve)
    expect due.has(:overdue("Ana")) == (now >= walk.due() + 2m)
  }
}
