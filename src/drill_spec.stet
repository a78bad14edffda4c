// The terms that the claims about a drill use. None of this is built. Keep it apart from the code
// that it checks, however alike they look.
part of drill

// No trip is removed, given to someone else or made to start at another time.
spec fn keeps_trips(before: [Trip], after: [Trip]) -> Bool {
  before.size <= after.size and every i in 0..before.size {
    after[i].name == before[i].name and after[i].entered == before[i].entered
  }
}

// Only a person's last trip can still be going on. The cursor and the calls go by name.
spec fn is_nobody_in_twice(trips: [Trip]) -> Bool {
  every i in 0..trips.size {
    every j in 0..i {
      if trips[j].name == trips[i].name { trips[j].came_out is not none }
    }
  }
}

// Only the times of the legs change. One that's kept never moves, and a new one is now.
spec fn has_started_leg(before: Trip, after: Trip, leg: Leg, now: Moment) -> Bool {
  after == match leg {
    :going_in => Trip { ..before, reached_task: none, turned_back: none }
    :at_task => Trip { ..before, reached_task: before.reached_task else now, turned_back: none }
    :coming_out => Trip { ..before, turned_back: before.turned_back else now }
  } and after.leg() == leg
}

spec fn only_teams_differ(before: [Trip], after: [Trip]) -> Bool {
  before.size == after.size
    and every i, trip in before { after[i] == Trip { ..trip, team: after[i].team } }
}

spec fn are_together(one: Trip, other: Trip) -> Bool {
  one.came_out is none and other.came_out is none and one.team == other.team
}

// Someone who had stopped is now counted as going in for at least as long as `mate`. That leaves
// out a mate who has turned back, or who entered later and may only have been catching up.
spec fn is_as_far_in(before: Trip, after: Trip, mate: Trip) -> Bool {
  stop = before.stopped() else return after.stopped() is none
  if mate.turned_back is not none or mate.entered > stop { return true }
  new_stop = after.stopped() else return true
  mate.reached_task is some(task) and new_stop >= task
}

spec fn has_gone_further(mate: Trip, trip: Trip) -> Bool {
  are_together(trip, mate) and not is_as_far_in(trip, trip, mate)
}

// Nothing has changed, unless a teammate has gone further in. They're then where the furthest is.
spec fn has_met(before: Trip, after: Trip, mates: [Trip]) -> Bool {
  if not any mate in mates { has_gone_further(mate, before) } { return after == before }
  (any mate in mates {
    has_gone_further(mate, before)
      and after == Trip { ..before, reached_task: mate.reached_task, turned_back: none }
  })
    and every mate in mates {
      if are_together(before, mate) { is_as_far_in(before, after, mate) }
    }
}

spec fn are_at_task_together(one: Trip, other: Trip) -> Bool {
  are_together(one, other)
    and one.reached_task is not none
    and one.turned_back is none
    and other.reached_task is not none
    and other.turned_back is none
}

// From their own entry, `trip` is counted as going in for at least as long as `mate`.
spec fn has_as_long_a_way_in(trip: Trip, mate: Trip) -> Bool {
  (some(own), some(other)) = (trip.way_in_end(), mate.way_in_end()) else return false
  own >= trip.entered + (other - mate.entered)
}

spec fn are_ways_in_shared(trips: [Trip]) -> Bool {
  every trip in trips {
    every mate in trips {
      if are_at_task_together(trip, mate) { has_as_long_a_way_in(trip, mate) }
    }
  }
}

// `after`, without any change to its added time. The claims on legs use this, and leave that time
// to extends_only_to_match.
spec fn unextended(before: Trip, after: Trip) -> Trip {
  Trip { ..after, way_in_extended_to: before.way_in_extended_to }
}

spec fn is_extended_to_match(before: Trip, after: Trip, mate: Trip) -> Bool {
  are_at_task_together(before, mate)
    and not has_as_long_a_way_in(before, mate)
    and mate.way_in_end() is some(end)
    and after.way_in_extended_to == before.entered + (end - mate.entered)
}

// It's the longest of their own and those of the `mates` who are at the task with them.
spec fn has_shared_way_in(before: Trip, after: Trip, mates: [Trip]) -> Bool {
  unextended(before, after) == before
    and (after == before or any mate in mates { is_extended_to_match(before, after, mate) })
    and every mate in mates {
      if are_at_task_together(before, mate) { has_as_long_a_way_in(after, mate) }
    }
}

// Added time is kept until the person is going in again. It changes only by growing, to just the
// way in that a teammate at the task would have had anyway.
spec fn extends_only_to_match(before: [Trip], after: [Trip]) -> Bool {
  before.size <= after.size and every i, trip in before {
    own = unextended(trip, after[i])
    if after[i].leg() is :going_in {
      after[i].way_in_extended_to is none or (trip.leg() is :going_in and after[i] == own)
    } else {
      after[i] == own or any j, other in before {
        is_extended_to_match(own, after[i], unextended(other, after[j]))
      }
    }
  }
}
