// Takes the built program through a short drill, with a restart in the middle.
import io
import system
import zone
import ./driver { Board }

fn report(name: Str, pressure: Int) {
  stamp = zone.local(system.time_zone()).format("%H:%M:%S", Clock.now())
  io.append_lines("drill/reports.txt", "{stamp} {name} {pressure}\n")
}

fn main() {
  io.make_folders("drill")
  io.save("drill/roster.txt", "full 300\nreserve 60\nrate 10\ncheck 5\nteam Red: Ana, Ben\n")
  var board = Board()
  board.wait_for("No reports")
  report("Ana", 300)
  report("Ben", 280)
  board.wait_for("280 at")
  board.press("e", "limited by Ben")
  board.press("t", "at the task")
  board.press("s", "Red/2")
  board.quit("qy")

  io.remove("drill/reports.txt")
  var restarted = Board()
  restarted.wait_for("Red/2 · at the task · limited by Ana")
  restarted.press("p27\r", "ON RESERVE: Ben")
  restarted.press("c", "Replaces 27")
  restarted.press("279\x7f0\r", "Took 270 for Ben")
  restarted.press("oy", "1 inside")
  restarted.press("oy", "0 inside")
  restarted.press("d", "Predicted")
  restarted.quit("q")
}
