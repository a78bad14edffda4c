// Takes the board through README.md's example, with the roster that it names.
import ./desk { Desk, down, up }
import ./samples { roster_of }

const readme: [u8] = embed "../README.md"
const example_roster: [u8] = embed "../example/roster.txt"

fn is_in_readme(lines: [Str]) -> Bool {
  readme.contains("```\n{lines.map(line => line.trim_end()).join("\n")}\n```")
}

test "the example gives the screens and the debrief that are shown" {
  var desk = Desk([], roster_of(example_roster.utf8_lossy()))
  _ = desk.press(0s, "p300\r{down}p280\r{down}p300\re")
  expect is_in_readme(desk.press(3m).lines()[..8])

  _ = desk.press(3m, "t")
  _ = desk.press(5m, "p250\r{up}p225\r{up}p250\r")
  expect is_in_readme(desk.press(7m, "b").lines()[3..7])

  for pressure in [200, 165, 205] { _ = desk.press(10m, "p{pressure}\roy") }
  expect is_in_readme(desk.press(10m, "d").lines()[2..9])
}
