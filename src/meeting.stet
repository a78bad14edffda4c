// What `j` and `u` do. When people come together, each catches up with the teammate who is furthest
// in, and then those at the task share the longest way in. `t` shares it too.
part of drill

// `j` puts a team that was split off back under the name that it entered with.
pub fn Drill.rejoin(edit self, team: TeamId) {
  spec first = TeamId { name: team.name }
  spec moved = (old @trips).map(trip => if trip.came_out is none and trip.team == team {
    Trip { ..trip, team: first }
  } else {
    trip
  })

  claim @trips.size == old @trips.size
  claim every i, trip in moved {
    if trip.came_out is none and trip.team == first {
      has_met(trip, unextended(trip, @trips[i]), moved)
    } else {
      @trips[i] == trip
    }
  }

  joined = TeamId { name: team.name }
  for edit trip in @trips {
    if trip.is_inside() and trip.team == team { trip.team = joined }
  }

  met = copy @trips
  prove met == moved
  for edit trip in @trips {
    if trip.is_inside() and trip.team == joined { trip.catch_up(met) }
  }

  share_ways_in(edit @trips, joined)
}

// `u` puts someone back who was confirmed out by mistake. Returns false if they weren't out.
pub fn Drill.undo_out(edit self, name: Str) -> Bool {
  claim @trips.size == old @trips.size
  claim every i, trip in old @trips {
    is_last = trip.name == name and every j in i + 1..@trips.size { @trips[j].name != name }
    if is_last and trip.came_out is not none {
      has_met(Trip { ..trip, came_out: none }, unextended(trip, @trips[i]), old @trips)
    } else {
      unextended(trip, @trips[i]) == trip
    }
  }

  claim every i, trip in old @trips {
    @trips[i] == trip
      or trip.name == name
      or any back in @trips { back.name == name and are_together(trip, back) }
  }

  claim result == (@trips != old @trips)

  index = @trips.find_last_where(trip => trip.name == name) else return false
  if @trips[index].is_inside() { return false }
  var trip = Trip { ..@trips[index], came_out: none }
  trip.catch_up(@trips)
  @trips[index] = trip
  share_ways_in(edit @trips, trip.team)
  true
}

// The board can't tell where people met, so it takes that to be as far in as any teammate is.
fn Trip.catch_up(edit self, trips: [Trip]) {
  proved require @came_out is none
  claim has_met(old self, unextended(old self, self), trips)

  ahead = trips.filter(mate => @is_behind(mate))
  if ahead.any(mate => mate.reached_task is none) { return @go_further() }
  furthest = ahead.max_by(mate => mate.reached_task else mate.entered)
  if furthest is some(mate) { (@reached_task, @turned_back) = (mate.reached_task, none) }
}

// Whether `mate` has gone further in since this person stopped. Someone who entered after that may
// only be catching up.
fn Trip.is_behind(self, mate: Trip) -> Bool {
  stop = @stopped() else return false
  mate.is_inside()
    and mate.team == @team
    and mate.turned_back is none
    and mate.entered <= stop
    and (mate.reached_task is none or (mate.reached_task is some(task) and task > stop))
}

fn share_ways_in(edit trips: [Trip], team: TeamId) {
  claim every i, trip in old trips {
    if trip.came_out is none and trip.team == team {
      has_shared_way_in(trip, trips[i], old trips)
    } else {
      trips[i] == trip
    }
  }

  mates = copy trips
  for edit trip in trips {
    if trip.is_inside() and trip.team == team { trip.share_way_in(mates) }
  }
}

// Someone who entered late may still be on their way, and has as far to come out as the others.
fn Trip.share_way_in(edit self, trips: [Trip]) {
  claim has_shared_way_in(old self, self, trips)

  if not @is_at_task() { return }

  for mate in trips {
    if not mate.is_at_task() or mate.team != @team { continue }
    (some(own), some(other)) = (@way_in_end(), mate.way_in_end()) else continue
    end = @entered + (other - mate.entered)
    if end > own { @way_in_extended_to = end }
  }
}
