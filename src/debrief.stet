// Lays out the debrief: a row for each trip, with its notes below it.
import unicode
import ./record { Record }
import ./review { Review }
import ./roster { Rules }
import ./wording { amount, minutes }

const headings: List<Text> = [
  "Name", "Team", "Inside", "Used", "Planned", "Diff", "Predicted", "Diff", "Left",
]

fn cells(row: Review) -> List<Text> {
  [
    row.trip.name,
    "{row.trip.team}",
    row.time_inside.map(time => minutes(time)) else "?",
    amount(row.actual),
    amount(row.planned),
    difference(row.actual, row.planned),
    amount(row.predicted),
    difference(row.actual, row.predicted),
    amount(row.left),
  ]
}

fn difference(actual: Int?, expected: Int?) -> Text {
  (some(used), some(estimate)) = (actual, expected) else return "?"
  if used > estimate { "+{used - estimate}" } else { "{used - estimate}" }
}

pub fn lines(record: Record, rules: Rules) -> List<Text> {
  found = review.reviews(record, rules)
  if found.is_empty() { return ["Nobody has entered."] }

  alignments = List.filled_by(headings.size, column => if column < 2 {
    unicode.Align.left
  } else {
    unicode.Align.right
  })

  table = unicode.format_table([headings] + found.map(each => cells(each)), alignments)
  rows = table.lines()
  var text: List<Text> = [rows[0]]
  for index, each in found {
    text.push(rows[index + 1])
    for note in each.notes { text.push("  - {note.text()}") }
  }

  text + [
    "",
    "Planned is {rules.planned_rate} a minute. Diff is how much more was used.",
    "Predicted is what the board projected before the exit reading.",
  ]
}
