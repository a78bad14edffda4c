// One person's time inside: their team, the legs that they've been through, and when they're due.
part of drill

// Someone is overdue from this long after they were due out.
const grace_period = 2m

// A team that has been split has several parts, of which the first keeps the team's name.
pub data TeamId { name: Text, part: Int = 1 }

TeamId is Json

TeamId is Shown {
  fn text(self) -> Text {
    if @part == 1 { @name } else { "{@name}/{@part}" }
  }
}

// In the order that a trip goes through them.
pub table Leg | title: Str {
  going_in    | "going in"
  at_task     | "at the task"
  coming_out  | "coming out"
}

// Its times belong to the person and not the team, so that changing teams can't give them more air.
pub data Trip {
  name: Text,
  team: TeamId,
  entered: Moment,
  reached_task: Moment? = none,
  turned_back: Moment? = none,
  came_out: Moment? = none,
  // Set if they've been at the task with someone whose way in was longer. It may be in the future,
  // and it isn't a time of arrival.
  way_in_extended_to: Moment? = none,
}

pub fn Trip.is_inside(self) -> Bool { @came_out is none }

pub fn Trip.leg(self) -> Leg {
  if @turned_back is not none { return :coming_out }
  if @reached_task is not none { :at_task } else { :going_in }
}

fn Trip.is_at_task(self) -> Bool { @is_inside() and @leg() is :at_task }

// When they stopped going further in.
fn Trip.stopped(self) -> Moment? { @reached_task else @turned_back }

// The air for the way out is what's used from entry until this time.
pub fn Trip.way_in_end(self) -> Moment? {
  claim result == match (@reached_task else @turned_back, @way_in_extended_to) {
    (some(stop), some(extended)) if extended > stop => extended
    (stop, _) => stop
  }

  stop = try @stopped()
  max(stop, @way_in_extended_to else stop)
}

// The way out is taken to last as long as the way in. This is none until they've turned back.
pub fn Trip.due_out(self) -> Moment? {
  claim (result is none) == (@turned_back is none)
  claim if @turned_back is some(turned) and @way_in_end() is some(end) {
    result == turned + (end - @entered)
  }

  (try @turned_back) + ((try @way_in_end()) - @entered)
}

pub fn Trip.is_overdue(self, time: Moment) -> Bool {
  @due_out() is some(due) and time >= due + grace_period
}

// Returns how much of the time between these two moments was spent inside.
pub fn Trip.time_inside(self, from: Moment, to: Moment) -> Duration {
  max(min(to, @came_out else to) - max(from, @entered), 0s)
}

// Pressing a key twice keeps the first time.
fn Trip.start_leg(edit self, leg: Leg, now: Moment) {
  match leg {
    :going_in => @go_further()
    :at_task => (@reached_task, @turned_back) = (@reached_task else now, none)
    :coming_out => @turned_back = @turned_back else now
  }
}

fn Trip.go_further(edit self) {
  (@reached_task, @turned_back, @way_in_extended_to) = (none, none, none)
}
