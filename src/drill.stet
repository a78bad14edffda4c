// What the instructor has recorded: who went in, with which team, and how far they have got.
// The keys are below, except `j` and `u`, which are in meeting.stet.
part trip, meeting, saved_drill, drill_spec

import json { Json }

// The trips are in order of entry.
pub type Drill { pub readonly trips: List<Trip> }
  // Nobody at the task is counted as having a shorter way in than a teammate who is there too.
  claim every method {
    if are_ways_in_shared(old @trips) { are_ways_in_shared(@trips) }
  }
  claim every method { extends_only_to_match(old @trips, @trips) }
  claim every method { keeps_trips(old @trips, @trips) }
  // A time due out never moves, and goes only when the turn is taken back.
  claim every method {
    every i, trip in old @trips {
      if trip.turned_back is not none and @trips[i].turned_back is not none {
        @trips[i].due_out() == trip.due_out()
      }
    }
  }
  claim every method except [confirm_out] {
    every i, trip in old @trips {
      if trip.came_out is none { @trips[i].came_out is none }
    }
  }
  claim every method {
    if is_nobody_in_twice(old @trips) { is_nobody_in_twice(@trips) }
  }
  // However two people come to be in one team, neither keeps a way out that's too short for it.
  claim every method {
    every i, trip in old @trips {
      every j, mate in old @trips {
        if mate.came_out is none and are_together(@trips[i], @trips[j]) {
          are_together(trip, mate) or is_as_far_in(trip, @trips[i], mate)
        }
      }
    }
  }

pub fn Drill.new() -> Drill { Drill { trips: [] } }

pub fn Drill.is_inside(self, name: Str) -> Bool {
  @trips.any(trip => trip.name == name and trip.is_inside())
}

pub fn Drill.count_inside(self) -> Size { @trips.count(trip => trip.is_inside()) }

// Returns the name that each team entered with, once.
pub fn Drill.team_names(self) -> List<Text> { Set.of(@trips.map(trip => trip.team.name)).keys() }

pub data Period { start: Moment, end: Moment }

// Returns the time from the first entry to the last entry or exit, with `leeway` on each side.
pub fn Drill.period(self, leeway: Duration) -> Period? {
  start = try @trips.map(trip => trip.entered).min()
  end = try @trips.map(trip => trip.came_out else trip.entered).max()
  Period { start: start - leeway, end: end + leeway }
}

// Returns when this person came out of their last trip before the one at this index.
pub fn Drill.last_out(self, name: Str, before: Size) -> Moment? {
  claim every i in 0..before {
    if @trips[i].name == name and every j in i + 1..before { @trips[j].name != name } {
      result == @trips[i].came_out
    }
  }

  claim result is none or any i in 0..before { @trips[i].name == name }

  @trips[..before].last_where(trip => trip.name == name)?.came_out
}

// `e` sends a person in. An entry is never refused, since the person is inside whether or not the
// board approves.
pub fn Drill.enter(edit self, name: Str, team: Str, now: Moment) {
  claim any trip in @trips { trip.name == name and trip.came_out is none }
  claim every i, trip in old @trips { @trips[i] == trip }
  claim every trip in @trips[old @trips.size..] {
    trip == Trip { name, team: TeamId { name: team }, entered: now }
  }

  if @is_inside(name) { return }
  @trips.push(Trip { name, team: TeamId { name: team }, entered: now })
}

// `t`, `b` and `g` each start a leg for the whole team.
pub fn Drill.start_leg(edit self, team: TeamId, leg: Leg, now: Moment) {
  claim @trips.size == old @trips.size
  claim every i, trip in old @trips {
    if trip.came_out is none and trip.team == team {
      has_started_leg(trip, unextended(trip, @trips[i]), leg, now)
    } else {
      @trips[i] == trip
    }
  }

  for edit trip in @trips {
    if trip.is_inside() and trip.team == team { trip.start_leg(leg, now) }
  }

  share_ways_in(edit @trips, team)
}

// `s` makes these members of `team` a team of their own.
pub fn Drill.split(edit self, team: TeamId, names: [Text]) {
  claim only_teams_differ(old @trips, @trips)
  claim every i, trip in old @trips {
    if trip.came_out is none and trip.team == team and names.has(trip.name) {
      // They don't land in a part that's already there.
      @trips[i].team.name == team.name
        and every other in old @trips { other.team != @trips[i].team }
    } else {
      @trips[i] == trip
    }
  }

  // Those who move stay together.
  claim every i, one in old @trips {
    every j, other in old @trips {
      if @trips[i] != one and @trips[j] != other { @trips[i].team == @trips[j].team }
    }
  }

  last_part = @trips.filter(trip => trip.team.name == team.name).map(trip => trip.team.part).max()
  new_team = TeamId { name: team.name, part: (last_part else team.part) + 1 }
  for edit trip in @trips {
    if trip.is_inside() and trip.team == team and names.has(trip.name) { trip.team = new_team }
  }
}

// `o` ends one person's time inside.
pub fn Drill.confirm_out(edit self, name: Str, now: Moment) {
  claim every i, trip in old @trips {
    if trip.name != name { @trips[i] == trip }
  }

  claim every trip in @trips {
    if trip.name == name { trip.came_out is not none }
  }

  for edit trip in @trips {
    if trip.is_inside() and trip.name == name { trip.came_out = now }
  }
}
