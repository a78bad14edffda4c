// Gives a running board's folder another name, and runs a second drill under the old one.
import io
import ./driver { Board }

fn start_drill(name: Str) -> Board {
  io.make_folders("drill")
  io.save("drill/roster.txt", "full 300\nreserve 60\nrate 10\ncheck 5\nteam Red: {name}\n")
  var board = Board()
  board.wait_for(name)
  board.press("e", "1 inside")
  board
}

fn main() {
  var first = start_drill("Ana")
  io.rename("drill", "morning")
  start_drill("Ben").quit("qy")
  left = io.read("drill/record.json")

  first.press("p250\r", "Took 250")
  first.quit("qy")
  if io.read("drill/record.json") != left { panic("the second drill's record changed") }
  if not io.read("morning/record.json").contains("Ana 250") { panic("the first wasn't saved") }
}
