// The inbox remembers every report that it has seen, so losing a line or the whole report file
// changes no countdown. A figure that's typed on the board is kept just as its line would be.
part corrections

import json { Json }
import ./air { Reading }
import ./dating
import ./drill { Drill }
import ./evidence
import ./report { Report }
import ./report_line { Context, Fault, Line }
import ./roster { Pressure, Rules }
import ./trip_log { TripLog, readings_of }

// A reporter's watch may be this far ahead of the board's clock.
const clock_tolerance = 1m

// The reports are in the order that they came. The key is the line in a standard spelling.
pub type Inbox { pub readonly reports: Map<Text, Report> }
  claim every method {
    every key, report in old @reports {
      @reports.get(key) is some(kept)
        and kept.name == report.name
        and kept.reading == report.reading
        and (not report.is_gone_for_good() or kept.is_gone_for_good())
    }
  }
  claim every method except [correct, replace_other_figures] {
    every key, report in old @reports {
      report.status() is :counted
        or (@reports.get(key) is some(kept) and kept.status() is not :counted)
    }
  }

pub Inbox is Json

pub data Refusal {
  line_number: Size,
  line: Text,
  fault: Fault,
  // For a void that matched nothing, the key of the report that it names.
  void_of: Text? = none,
} where void_of is none or fault is :unmatched

Refusal is Shown {
  fn text(self) -> Text { "Line {@line_number}, {@fault.message}: {@line}" }
}

pub fn Inbox.new() -> Inbox { Inbox { reports: Map() } }

// Takes in the whole of the file as it is now, and returns the lines that can't be used.
pub fn Inbox.take_file(edit self, text: Str, context: Context) -> List<Refusal> {
  lines = text.trim_prefix("\u{feff}").lines()
  var refusals = List<Refusal>(), voided = Set<Text>()
  for index, line in lines {
    words = roster.words_of(line.replace(",", " "))
    if words.is_empty() { continue }

    // The writer may be halfway through the last line, and 27 isn't 270.
    is_finished = index + 1 < lines.size or text.ends_with("\n")
    var void_of: Text? = none
    {
      if not is_finished { fail Fault.unfinished }
      parsed = report_line.parse(words, context)

      // If a report below its void were taken in, the next read of the file would withdraw it.
      if parsed.is_void {
        void_of = parsed.key()
        voided.add(parsed.key())
      } else if voided.has(parsed.key()) {
        fail Fault.voided
      }

      @take_line(parsed, context)
    } catch fault {
      refusals.push(Refusal { line_number: index + 1, line: words.join(" "), fault, void_of })
    }
  }

  refusals
}

fn Inbox.take_line(edit self, line: Line, context: Context) {
  claim if not line.is_void {
    every key, report in old @reports { @reports.get(key) == report }
  }

  // A line touches no report but its own. A new one is taken in, and a void only ever withdraws.
  spec own = "{line.stamp} {line.name} {line.pressure}"
  claim every other: Text {
    other == own or @reports.get(other) == (old @reports).get(other)
  }

  claim if (old @reports).get(own) is some(report) {
    not line.is_void
      or (@reports.get(own) is some(kept)
        and kept.status() is :voided
        and kept.repeated_by == report.repeated_by)
  } else if line.is_void {
    not @reports.has(own)
  } else {
    @reports.get(own) == report_of(line, context)
  }

  key = line.key()
  if line.is_void { return @void(key) }
  if not @reports.has(key) { @reports[key] = report_of(line, context) }
  if @reports.get(key)?.status() == :from_future { fail Fault.from_future }
}

fn Inbox.void(edit self, key: Str) {
  edit report = @reports.get(key) else fail Fault.unmatched
  report.set_status(:voided)
}

// Takes in a figure that was typed just now, and returns its reading. Returns none if its line
// wouldn't count at this second. `refusals` are those of the report file as it stands.
pub fn Inbox.take_typed(
  edit self,
  name: Str,
  pressure: Pressure,
  refusals: [Refusal],
  context: Context,
) -> Reading? {
  claim if result is some(taken) {
    @counts(name, taken)
      and taken.pressure == pressure
      and taken.at == Moment.from_seconds(context.now.seconds())
  } else {
    identical(self, old self)
  }

  claim every key, report in old @reports { @reports.get(key) == report }
  claim every key, report in @reports {
    (old @reports).has(key) or (report.name == name and report.reading == result)
  }

  // Nothing stands in its way but a void, or a report with the same line.
  spec stamp = context.zone.to_local(Moment.from_seconds(context.now.seconds())).time
  spec own = "{stamp} {name} {pressure}"
  claim if result is none {
    (old @reports).has(own)
      or any refusal in refusals { refusal.fault is :unmatched and refusal.void_of == own }
  }

  reading = Reading { at: Moment.from_seconds(context.now.seconds()), pressure }
  report = Report.new(name, reading, :counted)
  key = Line { is_void: false, stamp: context.zone.to_local(reading.at).time, name, pressure }.key()

  // A void that has matched nothing so far would withdraw it at the next read of the file.
  if refusals.any(refusal => refusal.void_of == key) { return none }
  if not @reports.has(key) { @reports[key] = report }
  if @reports.get(key) == report { reading } else { none }
}

pub spec fn Inbox.counts(self, name: Str, reading: Reading) -> Bool {
  any _, report in @reports {
    report.status() is :counted and report.name == name and report.reading == reading
  }
}

// Returns the readings that count for each person, the oldest first. Of two with the same time, the
// lower comes last, and so is the one that's projected from.
pub fn Inbox.readings(self) -> Map<Text, List<Reading>> {
  claim every _, report in @reports {
    if report.status() is :counted {
      result.get(report.name) is some(own) and own.has(report.reading)
    }
  }

  claim every name, own in result {
    every reading in own { @counts(name, reading) }
  }

  claim every _, own in result { air.is_in_order(own) }

  var by_name = Map<Text, List<Reading>>()
  for _, report in @reports {
    if report.status() is :counted { by_name.get_or_insert(report.name, []).push(report.reading) }
  }

  for _, edit readings in by_name { readings.sort_by(reading => (reading.at, -reading.pressure)) }
  by_name
}

pub proof fn a_person_has_just_their_own_readings(inbox: Inbox, name: Str, reading: Reading) {
  claim readings_of(inbox.readings(), name).has(reading) == inbox.counts(name, reading)
}

// Returns the last reading to come that counts, for each person. It needn't have the latest time.
pub fn Inbox.last_heard(self) -> Map<Text, Reading> {
  claim every name: Text {
    result.get(name)
      == @reports.values()
        .last_where(each => each.status() is :counted and each.name == name)?.reading
  }

  var by_name = Map<Text, Reading>()
  for _, report in @reports {
    if report.status() is :counted { by_name[report.name] = report.reading }
  }

  by_name
}

fn report_of(line: Line, context: Context) -> Report {
  claim result.name == line.name and result.reading.pressure == line.pressure

  // Projected air stands still until the time of a reading, so none may be dated ahead.
  claim result.reading.at <= context.now

  taken = dating.moment_of(line.stamp, context.zone, context.now, context.drill)
  Report.new(
    line.name,
    Reading { at: min(taken, context.now), pressure: line.pressure },
    if taken > context.now + clock_tolerance { :from_future } else { :counted },
  )
}
