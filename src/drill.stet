// What the instructor has recorded: who went in, with which team, and how far they have got.
part drill_spec

import json { Json }

// Someone is overdue from this long after they were due out.
const grace_period = 2m

// A team that has been split has several parts, of which the first keeps the team's name.
pub data TeamId { name: Text, part: Int = 1 }

TeamId is Json

TeamId is Shown {
  fn text(self) -> Text {
    if @part == 1 { @name } else { "{@name}/{@part}" }
  }
}

// In the order that a trip goes through them.
pub table Leg | title: Str {
  going_in    | "going in"
  at_task     | "at the task"
  coming_out  | "coming out"
}

// One person's time inside. Its times belong to the person and not the team, so that changing
// teams can't give them more air.
pub data Trip {
  name: Text,
  team: TeamId,
  entered: Moment,
  reached_task: Moment? = none,
  turned_back: Moment? = none,
  came_out: Moment? = none,
  // Set if they've been at the task with someone whose way in was longer. It may be in the future,
  // and it isn't a time of arrival.
  way_in_extended_to: Moment? = none,
}

pub fn Trip.is_inside(self) -> Bool { @came_out is none }

pub fn Trip.leg(self) -> Leg {
  if @turned_back is not none { return :coming_out }
  if @reached_task is not none { :at_task } else { :going_in }
}

// When they stopped going further in.
fn Trip.stopped(self) -> Moment? { @reached_task else @turned_back }

// The air for the way out is what's used from entry until this time.
pub fn Trip.way_in_end(self) -> Moment? {
  claim result == match (@reached_task else @turned_back, @way_in_extended_to) {
    (some(stop), some(extended)) if extended > stop => extended
    (stop, _) => stop
  }

  stop = try @stopped()
  max(stop, @way_in_extended_to else stop)
}

// The way out is taken to last as long as the way in. This is none until they've turned back.
pub fn Trip.due_out(self) -> Moment? {
  claim (result is none) == (@turned_back is none)
  claim if @turned_back is some(turned) and @way_in_end() is some(end) {
    result == turned + (end - @entered)
  }

  (try @turned_back) + ((try @way_in_end()) - @entered)
}

pub fn Trip.is_overdue(self, time: Moment) -> Bool {
  @due_out() is some(due) and time >= due + grace_period
}

// Returns how much of the time between these two moments was spent inside.
pub fn Trip.time_inside(self, from: Moment, to: Moment) -> Duration {
  max(min(to, @came_out else to) - max(from, @entered), 0s)
}

fn Trip.go_further(edit self) {
  (@reached_task, @turned_back, @way_in_extended_to) = (none, none, none)
}

// Pressing a key twice keeps the first time.
fn Trip.start_leg(edit self, leg: Leg, now: Moment) {
  match leg {
    :going_in => @go_further()
    :at_task => (@reached_task, @turned_back) = (@reached_task else now, none)
    :coming_out => @turned_back = @turned_back else now
  }
}

// Whether `mate` has gone further in since this person stopped. Someone who entered after that may
// only be catching up.
fn Trip.is_behind(self, mate: Trip) -> Bool {
  stop = @stopped() else return false
  mate.is_inside()
    and mate.team == @team
    and mate.turned_back is none
    and mate.entered <= stop
    and (mate.reached_task is none or (mate.reached_task is some(task) and task > stop))
}

// The board can't tell where people met, so it takes that to be as far in as any teammate is.
fn Trip.catch_up(edit self, trips: [Trip]) {
  proved require @came_out is none
  claim has_met(old self, unextended(old self, self), trips)

  ahead = trips.filter(mate => @is_behind(mate))
  if ahead.any(mate => mate.reached_task is none) { return @go_further() }
  furthest = ahead.max_by(mate => mate.reached_task else mate.entered)
  if furthest is some(mate) { (@reached_task, @turned_back) = (mate.reached_task, none) }
}

fn Trip.is_at_task(self) -> Bool { @is_inside() and @leg() is :at_task }

// Someone who entered late may still be on their way, and has as far to come out as the others.
fn Trip.share_way_in(edit self, trips: [Trip]) {
  claim has_shared_way_in(old self, self, trips)

  if not @is_at_task() { return }

  for mate in trips {
    if not mate.is_at_task() or mate.team != @team { continue }
    (some(own), some(other)) = (@way_in_end(), mate.way_in_end()) else continue
    end = @entered + (other - mate.entered)
    if end > own { @way_in_extended_to = end }
  }
}

fn share_ways_in(edit trips: [Trip], team: TeamId) {
  claim every i, trip in old trips {
    if trip.came_out is none and trip.team == team {
      has_shared_way_in(trip, trips[i], old trips)
    } else {
      trips[i] == trip
    }
  }

  mates = copy trips
  for edit trip in trips {
    if trip.is_inside() and trip.team == team { trip.share_way_in(mates) }
  }
}

// The trips are in order of entry.
pub type Drill { pub readonly trips: List<Trip> }
  // Nobody at the task is counted as having a shorter way in than a teammate who is there too.
  claim every method {
    if are_ways_in_shared(old @trips) { are_ways_in_shared(@trips) }
  }
  claim every method { extends_only_to_match(old @trips, @trips) }
  claim every method { keeps_trips(old @trips, @trips) }
  // A time due out never moves, and goes only when the turn is taken back.
  claim every method {
    every i, trip in old @trips {
      if trip.turned_back is not none and @trips[i].turned_back is not none {
        @trips[i].due_out() == trip.due_out()
      }
    }
  }
  claim every method except [confirm_out] {
    every i, trip in old @trips {
      if trip.came_out is none { @trips[i].came_out is none }
    }
  }
  claim every method {
    if is_nobody_in_twice(old @trips) { is_nobody_in_twice(@trips) }
  }
  // However two people come to be in one team, neither keeps a way out that's too short for it.
  claim every method {
    every i, trip in old @trips {
      every j, mate in old @trips {
        if mate.came_out is none and are_together(@trips[i], @trips[j]) {
          are_together(trip, mate) or is_as_far_in(trip, @trips[i], mate)
        }
      }
    }
  }

pub Drill is Json {
  version = 2

  fn upgrade(take old: DrillV1) -> Drill {
    claim are_ways_in_shared(result.trips)

    var trips = copy old.trips
    for edit trip in trips { trip.share_way_in(old.trips) }
    Drill { trips }
  }
}

// As it was saved before teammates at the task shared their way in.
data DrillV1 { trips: List<Trip> }

pub DrillV1 is Json

pub fn Drill.new() -> Drill { Drill { trips: [] } }

pub fn Drill.is_inside(self, name: Str) -> Bool {
  @trips.any(trip => trip.name == name and trip.is_inside())
}

pub fn Drill.count_inside(self) -> Size { @trips.count(trip => trip.is_inside()) }

// Returns the name that each team entered with, once.
pub fn Drill.team_names(self) -> List<Text> { Set.of(@trips.map(trip => trip.team.name)).keys() }

pub data Period { start: Moment, end: Moment }

// Returns the time from the first entry to the last entry or exit, with `margin` on each side.
pub fn Drill.period(self, margin: Duration) -> Period? {
  start = try @trips.map(trip => trip.entered).min()
  end = try @trips.map(trip => trip.came_out else trip.entered).max()
  Period { start: start - margin, end: end + margin }
}

// Returns when this person came out of their last trip before the one at this index.
pub fn Drill.last_out(self, name: Str, before: Size) -> Moment? {
  claim every i in 0..before {
    if @trips[i].name == name and every j in i + 1..before { @trips[j].name != name } {
      result == @trips[i].came_out
    }
  }

  claim result is none or any i in 0..before { @trips[i].name == name }

  @trips[..before].last_where(trip => trip.name == name)?.came_out
}

// An entry is never refused, since the person is inside whether or not the board approves.
pub fn Drill.enter(edit self, name: Str, team: Str, now: Moment) {
  claim any trip in @trips { trip.name == name and trip.came_out is none }
  claim every i, trip in old @trips { @trips[i] == trip }
  claim every trip in @trips[old @trips.size..] {
    trip == Trip { name, team: TeamId { name: team }, entered: now }
  }

  if @is_inside(name) { return }
  @trips.push(Trip { name, team: TeamId { name: team }, entered: now })
}

pub fn Drill.start_leg(edit self, team: TeamId, leg: Leg, now: Moment) {
  claim @trips.size == old @trips.size
  claim every i, trip in old @trips {
    if trip.came_out is none and trip.team == team {
      has_started_leg(trip, unextended(trip, @trips[i]), leg, now)
    } else {
      @trips[i] == trip
    }
  }

  for edit trip in @trips {
    if trip.is_inside() and trip.team == team { trip.start_leg(leg, now) }
  }

  share_ways_in(edit @trips, team)
}

// Makes these members of `team` a team of their own.
pub fn Drill.split(edit self, team: TeamId, names: [Text]) {
  claim only_teams_differ(old @trips, @trips)
  claim every i, trip in old @trips {
    if trip.came_out is none and trip.team == team and names.has(trip.name) {
      // They don't land in a part that's already there.
      @trips[i].team.name == team.name
        and every other in old @trips { other.team != @trips[i].team }
    } else {
      @trips[i] == trip
    }
  }

  // Those who move stay together.
  claim every i, one in old @trips {
    every j, other in old @trips {
      if @trips[i] != one and @trips[j] != other { @trips[i].team == @trips[j].team }
    }
  }

  last_part = @trips.filter(trip => trip.team.name == team.name).map(trip => trip.team.part).max()
  new_team = TeamId { name: team.name, part: (last_part else team.part) + 1 }
  for edit trip in @trips {
    if trip.is_inside() and trip.team == team and names.has(trip.name) { trip.team = new_team }
  }
}

// Puts a team that was split off back under the name that it entered with.
pub fn Drill.rejoin(edit self, team: TeamId) {
  spec first = TeamId { name: team.name }
  spec moved = (old @trips).map(trip => if trip.came_out is none and trip.team == team {
    Trip { ..trip, team: first }
  } else {
    trip
  })

  claim @trips.size == old @trips.size
  claim every i, trip in moved {
    if trip.came_out is none and trip.team == first {
      has_met(trip, unextended(trip, @trips[i]), moved)
    } else {
      @trips[i] == trip
    }
  }

  joined = TeamId { name: team.name }
  for edit trip in @trips {
    if trip.is_inside() and trip.team == team { trip.team = joined }
  }

  met = copy @trips
  prove met == moved
  for edit trip in @trips {
    if trip.is_inside() and trip.team == joined { trip.catch_up(met) }
  }

  share_ways_in(edit @trips, joined)
}

pub fn Drill.confirm_out(edit self, name: Str, now: Moment) {
  claim every i, trip in old @trips {
    if trip.name != name { @trips[i] == trip }
  }

  claim every trip in @trips {
    if trip.name == name { trip.came_out is not none }
  }

  for edit trip in @trips {
    if trip.is_inside() and trip.name == name { trip.came_out = now }
  }
}

// Puts someone back who was confirmed out by mistake. Returns false if they weren't out.
pub fn Drill.undo_out(edit self, name: Str) -> Bool {
  claim @trips.size == old @trips.size
  claim every i, trip in old @trips {
    is_last = trip.name == name and every j in i + 1..@trips.size { @trips[j].name != name }
    if is_last and trip.came_out is not none {
      has_met(Trip { ..trip, came_out: none }, unextended(trip, @trips[i]), old @trips)
    } else {
      unextended(trip, @trips[i]) == trip
    }
  }

  claim every i, trip in old @trips {
    @trips[i] == trip
      or trip.name == name
      or any back in @trips { back.name == name and are_together(trip, back) }
  }

  claim result == (@trips != old @trips)

  index = @trips.find_last_where(trip => trip.name == name) else return false
  if @trips[index].is_inside() { return false }
  var trip = Trip { ..@trips[index], came_out: none }
  trip.catch_up(@trips)
  @trips[index] = trip
  share_ways_in(edit @trips, trip.team)
  true
}
