// Draws the keys for one team, and compares each person's leg and air for the way out with a plain
// model of the rules for teams.
import ./board { Board }
import ./drill { Drill, Leg, TeamId }
import ./record { Record }
import ./samples { academy, at, inbox_of, line_at, red, reloaded }

const names: [Str] = ["Ana", "Ben", "Cy"]

type Trainee = Int where 0 <= it <= 2
type Key = task | back | further | split | rejoin | out

data Person {
  part: Int = 1,
  entered: Duration,
  task: Duration? = none,
  back: Duration? = none,
  is_inside: Bool = true,
  least_way_in: Duration = 0s,
}

fn Person.leg(self) -> Leg {
  if @back is not none { :coming_out } else if @task is not none { :at_task } else { :going_in }
}

fn Person.way_in(self, now: Duration) -> Duration {
  max((@task else @back else now) - @entered, @least_way_in)
}

fn members(people: Map<Trainee, Person>, part: Int) -> List<Person> {
  people.values().filter(person => person.is_inside and person.part == part)
}

fn Person.meet(edit self, mates: [Person]) {
  stop = (@task else @back) else return
  var furthest = stop
  for mate in mates {
    if mate.back is none and mate.entered <= stop { furthest = max(furthest, mate.task else 24h) }
  }

  if furthest == 24h {
    self = Person { part: @part, entered: @entered }
  } else if furthest > stop {
    (@task, @back) = (furthest, none)
  }
}

// The program's drill, beside the model's account of each person's last trip.
type Run { drill: Drill, people: Map<Trainee, Person>, lines: Text = "" }

fn Run.enter(edit self, who: Trainee, now: Duration) {
  @lines.add(line_at(at(now), names[who], 300))
  @drill.enter(names[who], "Red", at(now))
  @people[who] = Person { entered: now }
}

// So that no key is wasted, someone who is outside goes in: by `e` at first, and later by `u`,
// unless the key is `out`.
fn Run.press(edit self, key: Key, who: Trainee, now: Duration) {
  part = @people.get(who)?.part else return @enter(who, now)
  if not @people[who].is_inside {
    if key is :out { return @enter(who, now) }
    expect @drill.undo_out(names[who])
    mates = members(@people, part)
    @people[who].is_inside = true
    @people[who].meet(mates)
    return @share(part, now)
  }

  team = red(part)
  match key {
    :task => @start_leg(team, :at_task, now)
    :back => @start_leg(team, :coming_out, now)
    :further => @start_leg(team, :going_in, now)
    :split => {
      @drill.split(team, [names[who]])
      trip = @drill.trips.last_where(each => each.name == names[who]) else panic("they're inside")
      @people[who].part = trip.team.part
    }
    :rejoin => {
      @drill.rejoin(team)
      for _, edit person in @people {
        if person.is_inside and person.part == part { person.part = 1 }
      }

      mates = members(@people, 1)
      for _, edit person in @people {
        if person.is_inside and person.part == 1 { person.meet(mates) }
      }

      @share(1, now)
    }
    :out => {
      @drill.confirm_out(names[who], at(now))
      @people[who].is_inside = false
    }
  }
}

fn Run.start_leg(edit self, team: TeamId, leg: Leg, now: Duration) {
  @drill.start_leg(team, leg, at(now))
  for _, edit person in @people {
    if not person.is_inside or person.part != team.part { continue }
    match leg {
      :going_in => person = Person { part: person.part, entered: person.entered }
      :at_task => (person.task, person.back) = (person.task else now, none)
      :coming_out => person.back = person.back else now
    }
  }

  @share(team.part, now)
}

fn Run.share(edit self, part: Int, now: Duration) {
  there = members(@people, part).filter(person => person.leg() is :at_task)
  longest = there.map(person => person.way_in(now)).max() else return
  for _, edit person in @people {
    if there.has(person) { person.least_way_in = longest }
  }
}

test "after any keys and restarts, each person has the leg and the way out that the rules give" (
  steps: [(Key, Trainee); 24],
) {
  var run = Run { drill: Drill.new(), people: Map() }, now = 0s
  for (key, who) in steps {
    // Keys don't come on the second, and the record has to keep their times exactly.
    now += 1m + 333us
    run.press(key, who, now)

    record = Record { drill: run.drill, inbox: inbox_of([run.lines]) }
    expect reloaded(record) == record

    shown =
      Board.new(academy(), record.drill, record.inbox).inside.flat_map(team => copy team.members)
    for trainee, person in run.people {
      if not person.is_inside { continue }
      member =
        shown.first_where(each => each.trip.name == names[trainee]) else panic("they're shown")
      expect member.trip.leg() == person.leg()
      expect member.forecast?.way_out_at(at(now))
        == person.way_in(now).micros().ceil_div(6s.micros())
    }
  }
}
