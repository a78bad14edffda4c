// Runs the built program on a drill far larger than an academy's: 60 people, whose cylinders have
// each reported every 5 seconds for two hours.
import io
import system
import zone
import ./driver { Board }

const teams = 15
const team_size = 4
const rounds = 1440

fn main() {
  local = zone.local(system.time_zone())
  start = Clock.now() - 2h
  var roster = "full 3000\nreserve 600\nrate 10\ncheck 5\n", reports = "", trips = List<Text>()
  for team in 0..teams {
    names = List.filled_by(team_size, member => "P{team}-{member}")
    roster.add("team T{team}: {names.join(", ")}\n")
    for name in names {
      trips.push(
        `{"name":"` + name + `","team":{"name":"T` + "{team}" + `"},"entered":"` + "{start}" + `"}`
      )
      for round in 0..rounds {
        reports.add("{local.format("%H:%M:%S", start + 5s * round)} {name} {3000 - round / 2}\n")
      }
    }
  }

  io.make_folders("drill")
  io.save("drill/roster.txt", roster)
  io.save("drill/reports.txt", reports)
  io.save(
    "drill/record.json",
    `{"inbox":{"reports":{}},"drill":{"trips":[` + trips.join(",") + "]}}",
  )

  var board = Board()
  board.wait_for("60 inside")
  board.wait_for("TURN BACK IN")
  io.append_lines("drill/reports.txt", "{local.format("%H:%M:%S", Clock.now())} P9-3 700\n")
  board.wait_for("TURN BACK: T9")
  board.press("b", "due out in")
  board.press("\t".repeat(teams - 1) + "b", "SHORT OF AIR: P9-3")
  board.press("p100\r", "ON RESERVE")
  board.press("c", "Replaces 100")
  board.press("2200\r", "Took 2200")
  board.press("oy", "59 inside")
  board.press("d", "Predicted")
  board.quit("qy")
}
