// Parses one line of the report file, such as "14:03:20 Ana 270" or "void 14:03 Ana 27".
import time { TimeOfDay }
import zone { Zone }
import ./drill { Period }
import ./roster { Pressure }

pub table Fault | message: Str {
  malformed     | "expected TIME NAME PRESSURE"
  unknown_name  | "nobody has that name"
  above_full    | "more than a full cylinder"
  from_future   | "its time was in the future"
  unmatched     | "there's no such report to void"
  voided        | "it's voided above, so give it another time"
  unfinished    | "the line hasn't been ended"
}

// What a line is judged against.
pub data Context {
  names: List<Text>,
  full: Pressure,
  zone: Zone,
  now: Moment,
  // When the drill was, if the lines may have waited since then to be read.
  drill: Period? = none,
}

pub data Line { is_void: Bool, stamp: TimeOfDay, name: Text, pressure: Pressure }

// The line in a standard spelling, which is the same for a report and its void.
pub fn Line.key(self) -> Text { "{@stamp} {@name} {@pressure}" }

pub fn parse(words: [Text], context: Context) -> Line {
  claim if succeeds {
    result.pressure <= context.full and context.names.has(result.name)
  }

  is_void = words.first() is some(first) and first.equals_no_case_ascii("void")
  fields = if is_void { words[1..] } else { words }
  if fields.size < 3 { fail Fault.malformed }

  stamp = parse_stamp(fields[0]) else fail Fault.malformed
  number = fields[fields.size - 1].parse_digits(10) else fail Fault.malformed
  typed_name = fields[1..fields.size - 1].join(" ")
  name = context.names.first_where(known => roster.is_same_name(known, typed_name))
    else fail Fault.unknown_name
  pressure = Pressure.of(number) else fail Fault.above_full
  if pressure > context.full { fail Fault.above_full }
  Line { is_void, stamp, name, pressure }
}

// People write 9:05 as often as 09:05.
fn parse_stamp(text: Str) -> TimeOfDay? { TimeOfDay.parse(text) else TimeOfDay.parse("0{text}") }
