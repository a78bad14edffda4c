// What the debrief says of a trip below its figures, and in what words.
import ./wording { amount, minutes }

pub type Note =
  | still_inside
  | no_entry_reading
  | no_exit_reading
  // Without an exit reading, the shortfall is only the least that it can have been.
  | into_reserve(shortfall: Int, is_least: Bool)
  | turned_late(Duration)
  | way_out(predicted: Int, used: Int?)
  | out_late(Duration)

pub fn Note.text(self) -> Text {
  claim if self is :into_reserve(_, _) { result.ends_with(" INTO THE RESERVE") }

  match self {
    :still_inside => "STILL INSIDE"
    :no_entry_reading => "no entry reading"
    :no_exit_reading => "no exit reading"
    :into_reserve(shortfall, is_least) =>
      "{if is_least { "at least " } else { "" }}{shortfall} INTO THE RESERVE"
    :turned_late(time) => "turned back {minutes(time)} late"
    :way_out(predicted, used) => "way out: {predicted} predicted, about {amount(used)} used"
    :out_late(time) => "out {minutes(time)} after due"
  }
}
