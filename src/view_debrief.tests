// On the screen: how the debrief judges a turn and the way out, from the keys and the reports.
import ./desk {
  line_with, notes_on, up, ways_out, with_ana_coming_out, with_ana_inside, with_ana_typed_in,
  with_ben_late,
}
import ./samples { academy_with_margin, at, line_at, roster_of, roster_text }
import ./wording { minutes }

type Move = task | back | further | typed | corrected | line | void | restart
type Tens = Int where 0 <= it <= 9

test "a short way out is given its share of the air between the readings around the turn" {
  var desk = with_ana_typed_in()
  for (elapsed, keys) in [(2m, "t"), (5m, "p230\r"), (9m + 30s, "b"), (11m + 30s, "oyd")] {
    _ = desk.press(elapsed, keys)
  }

  expect notes_on(desk.set_file(14m, "{each("14:11:30", "14:14:00")} Ana 170"))
    == ["way out: 29 predicted, about 18 used"]
}

test "the predicted way out is the Return that was shown, though the air had run out" {
  var desk = with_ana_typed_in()
  _ = desk.press(2m, "p200\r")
  _ = desk.press(8m, "b")
  expect desk.come_out(14m, 40)
    == ["20 INTO THE RESERVE", "turned back 5:36 late", "way out: 300 predicted, about 80 used"]
}

test "the debrief judges the turn and the way out with the margin" {
  var desk = with_ana_inside(50)
  _ = desk.press(6m, "t")
  _ = desk.press(16m, "b")
  _ = desk.press(22m, "oyd")
  expect notes_on(desk.set_file(22m, "14:22:00 Ana 80"))
    == ["turned back 1:00 late", "way out: 90 predicted, about 60 used"]
}

test "the debrief judges a late entrant's turn by the way out that the board showed" {
  var desk = with_ben_late(5m + 30s)
  _ = desk.press(6m, "t")
  expect ways_out(desk.press(14m)) == ["60 120", "60 120"]
  expect ways_out(desk.press(14m, "b")) == ["60 →100", "60 →55"]
  _ = desk.set_file(20m, "14:20 Ben 55")
  screen = desk.press(20m, "oyd")
  expect screen.contains("turned back 0:30 late") and screen.contains("way out: 60 predicted")
}

test "a turn is judged by the roster's present rules" {
  var desk = with_ana_coming_out()
  _ = desk.set_file(13m, "14:06 Ana 200")
  desk.restart_with(academy_with_margin(150))
  expect desk.come_out(18m, 80)
    == ["turned back 3:00 late", "way out: 150 predicted, about 60 used"]
}

test "a line from before the turn that comes after it doesn't make the turn late" {
  var desk = with_ana_typed_in()
  _ = desk.press(10m + 20s, "b")
  _ = desk.set_file(10m + 40s, "14:10 Ana 150")
  if each(false, true) { desk.restart() }
  _ = desk.press(11m, each("", "b"))
  expect desk.come_out(18m, 70) == ["way out: 104 predicted, about 77 used"]
}

test "a correction after the turn doesn't make the turn late" {
  var desk = with_ana_typed_in()
  for (elapsed, keys) in [(10m, "p230\r"), (15m, "b"), (16m, "c188\r")] {
    _ = desk.press(elapsed, keys)
  }

  expect desk.come_out(28m, 100) == ["way out: 106 predicted, about 95 used"]
}

test "a turn's notes outlast the entry reading, and don't come with a late one" {
  var desk = with_ana_typed_in()
  _ = desk.press(13m, "b")
  _ = desk.press(14m, "c160\r")
  expect desk.come_out(20m, 90)
    == ["no entry reading", "turned back 1:00 late", "way out: 130 predicted, about ? used"]

  var unread = with_ana_coming_out(reports: [])
  _ = unread.set_file(13m, "14:00 Ana 300")
  expect unread.come_out(18m, 90) == []
}

test "a teammate's later turn leaves the first as it was" {
  var desk = with_ana_coming_out()
  _ = desk.set_file(13m, "14:06 Ana 200\n14:13 Ben 300")
  _ = desk.press(13m, "\t e")
  _ = desk.press(14m, "b{up}")
  expect desk.come_out(18m, 80) == ["way out: 60 predicted, about 60 used", "STILL INSIDE"]
}

test "the debrief gives the time and Return from just before the last turn, whatever came after" (
  first: [(Move, Tens, Tens); 3],
  later: [(Move, Tens, Tens); 3],
  has_margin: Bool,
) {
  var desk = with_ana_inside(if has_margin { 50 } else { 0 }), now = 0s, expected = List<Text>()
  for (move, tens, pause) in first[..] + [(:back, 0, 9)] + later[..] {
    now += 1s + 30s * pause
    (before, member) = (desk.press(now), copy desk.app.board.inside[0].members[0])
    (pressure, lines) = (300 - 30 * tens, desk.app.record.inbox.reports.keys())
    match move {
      :task | :further => {
        _ = desk.press(now, if move is :task { "t" } else { "g" })
        expected.clear()
      }
      :back => _ = desk.press(now, "b")
      :typed => _ = desk.press(now, "p{pressure}\r")
      :corrected => _ = desk.press(now, "c{pressure}\r")
      :line => _ = desk.set_file(now, line_at(at(now - 3m), "Ana", pressure))
      :void => _ = desk.set_file(now, "void {lines[tens % lines.size]}")
      :restart => desk.restart()
    }

    if move is :back and member.trip.turned_back is none and not member.lacks_entry_reading {
      late = at(now) - member.turnaround()
      if late > 0s { expected.push("turned back {minutes(late)} late") }
      row = line_with(before, ">").words().list()
      expected.push("way out: {row[row.size - 5]} predicted")
    }
  }

  notes = desk.come_out(now + 1m, 1).map(note => copy note.cut(',').0)
  expect notes.filter(note => note.starts_with("turned") or note.starts_with("way")) == expected
}

test "each of a person's trips is judged by its own readings and turn" {
  var desk = with_ana_typed_in()
  for (elapsed, keys) in [
    (4m, "b"),
    (8m, "p220\roy"),
    (20m, "p300\r e"),
    (33m, "b"),
    (44m, "p70\roy"),
  ] {
    _ = desk.press(elapsed, keys)
  }

  desk.restart()
  expect desk.press(45m, "d").lines()[3..8].map(line => line.words().list().join(" ")) == [
    "Ana Red 8:00 80 80 0 80 0 220",
    "- way out: 40 predicted, about 40 used",
    "Ana Red 24:00 230 240 -10 240 -10 70",
    "- turned back 1:00 late",
    "- way out: 130 predicted, about 105 used",
  ]
}

test "someone who was taken off the roster leaves the board once they're out, but not the debrief" {
  var desk = with_ana_typed_in()
  desk.restart_with(roster_of(roster_text.replace("Ana, ", "")))
  expect desk.press(1m).contains("limited by Ana")
  expect not desk.press(8m, "p220\roy").replace("Ana is out.", "").contains("Ana")
  expect line_with(desk.press(8m, "d"), "Ana  ") == "Ana Red 8:00 80 80 0 80 0 220"
}
