// Draws runs of typed pressures and corrections. Each is compared with something plainer: lines
// and voids in the report file, silence, or the right figure with no slip before it.
import ./app { App }
import ./samples { app_of, at, line_at, restarted }

// With so few figures and seconds, the same report often comes in several ways.
type Level = Int where 1 <= it <= 3
type Way = typed | corrected | line | void | next_second | restart
data Step { way: Way, is_ben: Bool, level: Level }

data Entry { second: Int, name: Text, pressure: Int }

fn Entry.line(self) -> Text { line_at(at(1s * @second), @name, @pressure) }

// A new board that has read this report file.
fn app_reading(file: Str, now: Moment) -> App {
  var app = app_of()
  app.take_reports(Frozen.of("{file}"), now)
  app
}

// Nobody enters, so no reading stands for being repeated.
test "typing counts as lines and voids would, among the file's own and through restarts" (
  steps: [Step; 12],
) {
  var app = app_reading("", at(0s)), file = "", second = 0
  var model = "", counted = List<Entry>(), voided = List<Entry>()
  for step in steps {
    entry = Entry { second, name: if step.is_ben { "Ben" } else { "Ana" }, pressure: step.level }
    now = at(1s * second + 500ms)
    var withdrawn: Entry? = none, is_added = false
    match step.way {
      :typed | :corrected => {
        named = counted.last_where(each => step.way is :corrected and each.name == entry.name)
        app.select(entry.name)
        if step.way is :typed { app.ask_pressure() } else { app.ask_correction() }
        expect (app.prompt is none) == (step.way is :corrected and named is none)
        edit asked = app.prompt else continue
        asked.figure = "{entry.pressure}"
        app.take_figure(now)
        is_added = app.prompt is none
        expect is_added == not voided.has(entry)
        if is_added and named != entry { withdrawn = named }
        app.prompt = none
      }
      :line => (file, is_added) = (file + entry.line(), true)
      :void => (file, withdrawn) = ("{file}void {entry.line()}", entry)
      :next_second => second += 1
      :restart => app = restarted(app)
    }

    if withdrawn is some(gone) {
      model.add("void {gone.line()}")
      voided.push(gone)
      counted.retain(each => each != gone)
    }

    if is_added { model.add(entry.line()) }
    if is_added and not voided.has(entry) { counted.push_unique(entry) }

    app.take_reports(Frozen.of(file), now)

    // Unlike a void, a correction remembers what took a reading's place.
    var reports = copy app.record.inbox.reports
    for _, edit report in reports {
      if report.status() is :replaced(_) { report.set_status(:voided) }
    }

    expect reports == app_reading(model, now).record.inbox.reports
  }
}

type Figure = Int where 0 <= it <= 3
type Pause = Int where 0 <= it <= 3

fn App.type_in(edit self, pressure: Int, is_correction: Bool, now: Moment) {
  if is_correction { @ask_correction() } else { @ask_pressure() }
  edit asked = @prompt else return
  asked.figure = "{pressure}"
  @take_figure(now)
  @prompt = none
}

test "whatever came before, giving the last reading again by p or c gains no time on silence" (
  before: [(Figure, Bool, Pause); 3],
  repeats: [(Bool, Pause); 3],
) {
  var app = app_reading("13:59 Ana 300\n14:00 Ana 290\n", at(0s)), now = at(0s)
  app.toggle_mark()
  app.enter(now)
  for (figure, is_correction, pause) in before {
    now += 1s + 70s * pause
    app.type_in(290 - 30 * figure, is_correction, now)
  }

  silent = app.board.inside[0].turnaround()
  last = app.record.inbox.last_heard().get("Ana") else panic("she has a reading")
  for (is_correction, pause) in repeats {
    now += 70s * pause
    app.type_in(last.pressure, is_correction, now)
    expect app.board.inside[0].turnaround() <= silent
  }
}

// What may happen between two corrections, other than a new reading.
type Event = nothing | restart | enter | come_out | put_back | void(Figure)

// `lines` are those of the reports that may be voided.
fn App.undergo(edit self, event: Event, lines: [Text], now: Moment) {
  match event {
    :nothing => {}
    :restart => {
      self = restarted(self)
      @take_reports(Frozen.of(""), now)
    }
    :enter => @enter(now)
    :come_out => @confirm_out(now)
    :put_back => @undo_out()
    :void(index) => @take_reports(Frozen.of("void {lines[index % lines.size]}\n"), now)
  }

  @select("Ana")
}

test "slips in c that are put right with c leave just what the right figure alone would have" (
  enters_first: Bool,
  before: [(Figure, Bool, Pause); 3],
  slips: [(Figure?, Event); 3],
  right: Figure,
) {
  var app = app_reading("13:59 Ana 300\n14:00 Ana 290\n", at(0s)), now = at(0s)
  if enters_first { app.enter(now) }
  for (figure, is_correction, pause) in before {
    now += 1s + 70s * pause
    app.type_in(290 - 30 * figure, is_correction, now)
  }

  // The reading that `c` names isn't voided, or the right figure alone would replace another.
  lines = app.record.inbox.reports.keys().reversed()
  var alone = copy app
  for (slip, event) in slips {
    now += 20s
    if slip is some(figure) and figure != right { app.type_in(290 - 30 * figure, true, now) }
    app.undergo(event, lines[1..], now)
    alone.undergo(event, lines[1..], now)
  }

  app.type_in(290 - 30 * right, true, now + 5s)
  alone.type_in(290 - 30 * right, true, now + 5s)
  expect app.record.inbox.readings() == alone.record.inbox.readings() and app.board == alone.board
}
