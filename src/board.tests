import ./samples { academy, ana, at, entered, first_team, line_at, red }

test "the most limited member needn't be the one with the least air" {
  team = first_team(entered(["Ana", "Ben"]), [
    "14:00 Ana 300", "14:00 Ben 240", "14:02 Ana 260", "14:02 Ben 220",
  ])
  expect team.members.map(member => member.turnaround()) == [at(6m), at(9m)]
  expect team.most_limited().trip.name == "Ana" and team.time_left(at(2m)) == 4m
  expect not team.must_turn_back(at(6m - 1us)) and team.must_turn_back(at(6m))
}

test "a team is called until it turns back, and then its reserve is watched" {
  var drill = entered(["Ana"])
  expect first_team(drill, ["14:00 Ana 300"]).must_turn_back(at(100h))

  drill.start_leg(red(), :coming_out, at(12m))
  team = first_team(drill, ["14:00 Ana 300"])
  expect not team.must_turn_back(at(13m))
  expect not team.members[0].is_on_reserve(at(24m - 1s)) and team.members[0].is_on_reserve(at(24m))
}

test "one member with no reading leaves the whole team no time" {
  team = first_team(entered(["Ana", "Ben"]), ["14:00 Ana 300"])
  expect team.must_turn_back(at(0s)) and team.members[1].needs_check(at(0s))
}

test "the entry reading is the last in the check interval before entry" {
  expect ana(["13:56 Ana 100", "13:58 Ana 280"]).turnaround() == at(11m)
  expect ana(["13:55 Ana 280"]).turnaround() == at(11m)
  expect ana(["13:54:59 Ana 280"]).forecast is none
}

test "a missing entry reading is taken as a full cylinder" {
  member = ana(["14:02 Ana 240"])
  expect member.lacks_entry_reading and member.turnaround() == at(4m)
}

test "a missing entry reading doesn't hide that the first reading may be a repeat" {
  for member in [ana(["14:00 Ana 300", "14:02 Ana 300"]), ana(["14:02 Ana 300"])] {
    expect member.turnaround() == at(12m)
    expect not member.is_on_reserve(at(24m - 1s)) and member.is_on_reserve(at(24m))
  }
}

test "a check is due an interval after the last reading was taken" {
  expect ana(["13:58 Ana 300"]).check_due == at(3m)
  member = ana(["13:58 Ana 300", "14:02 Ana 280"])
  expect not member.needs_check(at(7m - 1s)) and member.needs_check(at(7m))
}

test "a reading that rises gives no time, and doesn't answer a check" {
  honest = ana(["14:00 Ana 300", "14:02 Ana 260"])
  too_high = ana(["14:00 Ana 300", "14:02 Ana 260", "14:04 Ana 280"])
  expect too_high == Member { ..honest, too_high: [Reading { at: at(4m), pressure: 280 }] }
}

test "a gauge that's stuck for twenty minutes buys no time" {
  repeats = ["14:05", "14:10", "14:15", "14:20", "14:25"].map(stamp => "{stamp} Ana 250")
  member = ana(["14:00 Ana 300", repeats.join("\n")])
  expect member.turnaround() == at(12m) and member.check_due == at(10m)
  expect member.stuck_since == at(5m)
}

test "a repeat answers a check only within two minutes" {
  soon = ana(["14:00 Ana 300", "14:05 Ana 250", "14:06:59 Ana 250"])
  expect soon.turnaround() == at(12m) and soon.check_due == at(11m + 59s)
  expect soon.stuck_since is none

  late = ana(["14:00 Ana 300", "14:05 Ana 250", "14:07 Ana 250"])
  expect late.turnaround() == at(12m) and late.check_due == at(10m) and late.stuck_since == at(5m)
}

test "the entry reading can be repeated, and the time before entry doesn't count" {
  soon = ana(["13:57 Ana 300", "14:01:59 Ana 300"])
  expect soon.turnaround() == at(12m) and soon.check_due == at(6m + 59s)
  expect soon.stuck_since is none

  late = ana(["13:57 Ana 300", "14:02 Ana 300"])
  expect late.turnaround() == at(12m) and late.check_due == at(2m) and late.stuck_since == at(0s)
}

test "a full cylinder that was only assumed can't be repeated" {
  first = ana(["14:03 Ana 300"])
  expect first.forecast?.latest == Reading { at: at(3m), pressure: 300 }
  expect first.check_due == at(8m) and first.stuck_since is none
  expect ana(["14:03 Ana 300", "14:05 Ana 300"]) == Member { ..first, stuck_since: at(3m) }
}

test "a repeat that came between two trips is still the second one's entry reading" {
  var drill = entered(["Ana"])
  drill.confirm_out("Ana", at(5m))
  drill.enter("Ana", "Red", at(7m))
  expect first_team(drill, ["14:00 Ana 300", "14:06:10 Ana 300"]).turnaround() == at(19m)
}

test "a second trip uses none of the first one's readings" {
  var drill = entered(["Ana"])
  drill.confirm_out("Ana", at(10m))
  drill.enter("Ana", "Red", at(12m))
  expect first_team(drill, ["14:00 Ana 300", "14:09 Ana 200"]).members[0].forecast is none
  expect first_team(drill, ["14:09 Ana 200", "14:11 Ana 300"]).turnaround() == at(24m)
}

test "everyone is either inside or outside, even if they've left the roster" {
  var drill = entered(["Ana", "Ben", "Zoe"])
  drill.confirm_out("Ben", at(3m))
  board = Board.new(academy(), drill, Inbox.new())
  expect board.inside[0].members.map(member => member.trip.name) == ["Ana", "Zoe"]
  expect board.outside[0].members.map(person => (person.name, person.came_out))
    == [("Ben", at(3m)), ("Cy", none)]
}

type Drop = Int where 0 <= it <= 60
type Minute = Int where 1 <= it <= 30

test "a missing entry reading never gives more time" (
  short_of_full: Drop,
  drops: [Drop; 4],
  checks: u8,
  task: Minute?,
) {
  var drill = entered(["Ana"]), lines = List<Text>(), pressure = 300 - short_of_full, now = at(0s)
  if task is some(minute) { drill.start_leg(red(), :at_task, at(1m * minute)) }

  entry_line = "14:00 Ana {pressure}"
  for drop in drops[..checks % 5] {
    pressure -= drop
    now += 2m
    lines.push(line_at(now, "Ana", pressure))
  }

  without = first_team(drill, lines.map(line => line[..]))
  lines.push(entry_line)
  complete = first_team(drill, lines.map(line => line[..]))
  expect without.time_left(now) <= max(complete.time_left(now), 0s)
  expect without.members[0].reserve_time() <= max(complete.members[0].reserve_time(), now)
}
