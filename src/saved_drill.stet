// How a drill is saved, and how one that an earlier build saved is brought up to date.
part of drill

pub Drill is Json {
  version = 2

  fn upgrade(take old: DrillV1) -> Drill {
    claim are_ways_in_shared(result.trips)

    var trips = copy old.trips
    for edit trip in trips { trip.share_way_in(old.trips) }
    Drill { trips }
  }
}

// As it was saved before teammates at the task shared their way in.
data DrillV1 { trips: List<Trip> }

pub DrillV1 is Json
