import ./samples { at, red }

fn both_teams_inside() -> Drill {
  var drill = Drill.new()
  for name in ["Ana", "Ben", "Cy"] { drill.enter(name, "Red", at(0s)) }
  drill.enter("Dev", "Blue", at(1m))
  drill
}

test "entering twice doesn't restart a trip" {
  var drill = both_teams_inside()
  drill.enter("Ana", "Red", at(5m))
  expect drill == both_teams_inside()
}

test "people come out one at a time, and may go in again" {
  var drill = both_teams_inside()
  drill.confirm_out("Ben", at(9m))
  expect drill.count_inside() == 3 and not drill.is_inside("Ben")

  drill.enter("Ben", "Red", at(20m))
  drill.confirm_out("Ben", at(30m))
  expect drill.trips.map(trip => trip.came_out) == [none, at(9m), none, none, at(30m)]
}

test "a leg is recorded for one team, at the first press of its key" {
  var drill = both_teams_inside()
  for minute in 2..4 { drill.start_leg(red(), :at_task, at(1m * minute)) }
  for minute in 6..8 { drill.start_leg(red(), :coming_out, at(1m * minute)) }
  expect drill.trips[0].stopped() == at(2m) and drill.trips[0].turned_back == at(6m)
  expect drill.trips.map(trip => trip.leg()) == [:coming_out, :coming_out, :coming_out, :going_in]
  expect drill.count_inside() == 4
}

test "a team can turn back without reaching the task" {
  var drill = both_teams_inside()
  drill.start_leg(red(), :coming_out, at(3m))
  expect drill.trips[0].stopped() == at(3m)
}

test "a wrong key can be taken back" {
  var drill = both_teams_inside()
  drill.start_leg(red(), :at_task, at(2m))
  at_task = copy drill
  drill.start_leg(red(), :coming_out, at(3m))
  drill.start_leg(red(), :at_task, at(4m))
  expect drill == at_task

  drill.start_leg(red(), :going_in, at(5m))
  drill.confirm_out("Ana", at(5m))
  expect drill.undo_out("Ana") and drill == both_teams_inside()
  expect not drill.undo_out("Ana") and not drill.undo_out("Mary Ann")
}

// Ben is split off, and the others reach the task at 14:03.
fn with_ben_apart() -> Drill {
  var drill = both_teams_inside()
  drill.split(red(), ["Ben"])
  drill.start_leg(red(), :at_task, at(3m))
  drill
}

test "both parts of a team that rejoins are as far in as the further one" {
  (task, expected) = each((2m, 3m), (5m, 5m))
  var drill = with_ben_apart()
  drill.start_leg(red(2), :at_task, at(task))
  drill.rejoin(red(2))
  expect drill.trips[..3].all(trip => trip.stopped() == at(expected))
}

test "a part that has turned back to rejoin doesn't take the others further in" {
  var drill = with_ben_apart()
  drill.start_leg(red(2), :coming_out, at(5m))
  drill.rejoin(red(2))
  expect drill.trips[..3].map(trip => trip.stopped()) == [at(3m), at(5m), at(3m)]
}

test "someone who entered after the others had stopped, or is in another team, takes nobody further in" {
  var drill = with_ben_apart()
  drill.start_leg(red(2), :at_task, at(3m))
  drill.enter("Eli", "Red", at(4m))
  drill.rejoin(red(2))
  expect drill.trips.map(trip => trip.stopped()) == [at(3m), at(3m), at(3m), none, none]
}
