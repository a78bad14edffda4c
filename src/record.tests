// The board goes on from a record.json that an earlier build saved.
import ./desk { Desk, line_with, ways_out, with_ben_late }
import ./samples { app_of, at }

// Ana entered with 300 at 14:00, had 250 at 14:05 and turned back at 14:09. At 14:10, `c` was given
// 25. This is the text that the board saved then, so don't bring it up to date.
const saved_after_a_slip = `{"drill":{"stet_version":2,"trips":[{"name":"Ana",`
  + `"team":{"name":"Red","part":1},`
  + `"entered":"2027-01-07T14:00:00.000Z","turned_back":"2027-01-07T14:09:00.000Z"}]},`
  + `"inbox":{"reports":{"14:00:00 Ana 300":{"name":"Ana",`
  + `"reading":{"at":"2027-01-07T14:00:00.000Z","pressure":300},"status":"counted"},`
  + `"14:05:00 Ana 250":{"name":"Ana",`
  + `"reading":{"at":"2027-01-07T14:05:00.000Z","pressure":250},"status":"voided",`
  + `"replaced_by":{"at":"2027-01-07T14:10:00.000Z","pressure":25}},`
  + `"14:10:00 Ana 25":{"name":"Ana",`
  + `"reading":{"at":"2027-01-07T14:10:00.000Z","pressure":25},"status":"counted"}}},`
  + `"clock":"2027-01-07T14:10:00.000Z",`
  + `"turns":[[0,{"readings":[{"at":"2027-01-07T14:00:00.000Z","pressure":300},`
  + `{"at":"2027-01-07T14:05:00.000Z","pressure":250}]}]]}`

test "a run of corrections and a turn carry on from the text that was saved" {
  var desk = Desk()
  desk.app = app_of(json.decode_saved<Record>(saved_after_a_slip))
  screen = desk.press(11m, "c250\r")
  expect line_with(screen, ">").starts_with("> Ana 190 ") and ways_out(screen) == ["70 →120"]
  expect screen.contains("The gauge hasn't moved since 14:05:00.")
  expect desk.come_out(18m, 120) == ["way out: 90 predicted, about 90 used"]
}

test "that record is saved again as the same text" {
  expect json.encode(json.decode_saved<Record>(saved_after_a_slip)) == saved_after_a_slip
}

test "a late entrant in a record that an earlier build saved gets the longer way in too" {
  var desk = with_ben_late(5m + 30s)
  trips = [("Ana", 0s), ("Ben", 5m + 30s)].map(((name, entry)) => """
    \{"name":"{name}","team":\{"name":"Red"},"entered":"{at(entry)}","reached_task":"{at(6m)}"}
    """)
  saved = json.decode_saved<Record>(
    `{"inbox":{"reports":{}},"drill":{"trips":[` + trips.join(",") + "]}}"
  )
  desk.app = app_of(Record { ..saved, inbox: desk.app.record.inbox })
  expect ways_out(desk.press(6m)) == ["60 120", "60 120"]
}

test "a turn that an earlier build saved is judged by the readings dated up to it" {
  var desk = Desk()
  saved = json.decode_saved<Record>("""
    \{"inbox":\{"reports":\{}},"drill":\{"stet_version":2,"trips":[
    \{"name":"Ana","team":\{"name":"Red"},"entered":"{at(0s)}","turned_back":"{at(10m + 20s)}"}]}}
    """)
  desk.app = app_of(saved)
  _ = desk.set_file(11m, "14:00 Ana 300")
  _ = desk.press(11m, "b")
  _ = desk.set_file(11m, "14:10 Ana 150")
  expect desk.come_out(18m, 70)
    == ["turned back 2:20 late", "way out: 155 predicted, about 77 used"]
}
