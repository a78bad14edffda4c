import ./samples { academy, roster_text }

fn refusal(text: Str) -> Text {
  _ = parse(text) catch e { return e.message }
  "accepted"
}

test "a roster gives the rules and the teams" {
  expect academy().rules == Rules { full: 300, reserve: 60, planned_rate: 10, check_interval: 5m }
  expect academy().teams == [
    Team { name: "Red", members: ["Ana", "Ben", "Cy"] },
    Team { name: "Blue", members: ["Dev", "Mary Ann"] },
  ]
}

test "comments, spacing and a Windows editor make no difference" {
  expect parse(
    "\u{feff}# Monday\n\n" + roster_text.replace("\n", " # note\r\n").replace(" ", " \t")
  ) == academy()
}

test "no rule has a default" {
  setting = each(Setting.all).name
  expect refusal(roster_text.replace(setting, "#")) == "there's no line for {setting}"
}

test "a rule has to be a whole number in range" {
  value = each("0", "-1", "100001", "9.5", "ten", "", "10 20")
  expect refusal("rate {value}") == "line 1: rate has to be a whole number from 1 to 100,000"
}

test "other mistakes are refused, and say where they are" {
  expect refusal("rate 1\nrate 2") == "line 2: rate is given twice"
  expect refusal("reserv 60") == "line 1: expected team, full, reserve, rate, check or margin"
  expect refusal("team A: Ana\nteam B: ANA") == "line 2: ANA is listed twice"
  expect refusal("team A: Ana, Ana") == "line 1: Ana is listed twice"
  expect refusal("team A: Ana\nteam a: Ben") == "line 2: team a is listed twice"
  expect refusal(each("team A", "team A:", "team : Ana", "team A: Ana,,Ben"))
    == "line 1: expected a team such as: team Red: Ana, Ben"
  expect refusal(roster_text.replace("60", "300")) == "reserve has to be less than full"
  expect refusal(roster_text.replace("team", "#")) == "there are no teams"
}

const settings = "full 300\nreserve 60\nrate 10\ncheck 5\n"

test "a margin is a whole percentage up to 200, and 0 if there's none" {
  expect academy().rules.margin == 0
  margin = each(0, 50, 200)
  expect parse("{roster_text}\nmargin {margin}").rules == Rules { ..academy().rules, margin }
}

test "a bad margin is refused, and so is a second" {
  expect refusal("{settings}margin {each("201", "-1", "50%", "1.5", "", "5 0")}")
    == "line 5: margin has to be a whole number from 0 to 200"
  expect refusal("margin {each(0, 50)}\n{settings}margin 50") == "line 6: margin is given twice"
}

test "no team may have the name that a part of another would get" {
  expected = "line 6: team red/2 would look like a part of team Red"
  expect refusal("{settings}team Red: Ana, Ben\nteam red/2: Cy") == expected
  expect refusal("{settings}team red/2: Cy\nteam Red: Ana, Ben") == expected

  (first, second) = each(("Red", "Red/Blue"), ("Blue", "Red/2"))
  expect refusal("{settings}team {first}: Ana, Ben\nteam {second}: Cy") == "accepted"
}

test "two teams clash just when one's name is the other's with a slash and digits" {
  (name, respelled) = each(("Red", "RED"), ("Équipe 1", "éQUIPE 1"), ("A/2", "a/2"))
  clashing: [Str] = ["/0", "/1", "/2", "/02", "/99999999999999999999"]
  for ending in clashing + ["/", "2", "/2b", "/-2", "/+2", "/ 2", " /2", "//2", "/2/3", "s/2"] {
    longer = "{respelled}{ending}"
    for (first, last) in [(name, longer[..]), (longer[..], name)] {
      answer = refusal("{settings}team {first}: Ana\nteam Blue: Ben\nteam {last}: Cy")
      expect answer.starts_with(if clashing.has(ending) { "line 7: " } else { "accepted" })
    }
  }
}

test "no text makes it panic" (text: Text) { _ = refusal(text) }
