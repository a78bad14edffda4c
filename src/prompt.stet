// The box in which the instructor types a pressure. It's no part of the record.
import ./air { Reading }
import ./roster { Pressure }

pub table Refusal | message: Str {
  empty           | "Type the pressure first."
  above_full      | "That's more than a full cylinder."
  second_is_used  | "That can't count at this second. Press Enter again."
}

pub data Prompt {
  name: Text,
  // This is fixed as the box opens, so that a report that comes meanwhile isn't withdrawn unseen.
  replaces: Reading? = none,
  // It has only digits.
  figure: Text = "",
  // Why the last Enter took nothing.
  refusal: Refusal? = none,
}

pub fn Prompt.add_digit(edit self, digit: Char) {
  @figure.push_char(digit)
  @refusal = none
}

pub fn Prompt.backspace(edit self) {
  _ = @figure.pop()
  @refusal = none
}

pub fn Prompt.pressure(self, full: Pressure) -> Pressure {
  claim succeeds
    == (not @figure.is_empty() and @figure.parse_digits(10) is some(typed) and typed <= full)
  claim if succeeds { @figure.parse_digits(10) is some(typed) and result == typed }

  if @figure.is_empty() { fail Refusal.empty }
  number = @figure.parse_digits(10) else fail Refusal.above_full
  pressure = Pressure.of(number) else fail Refusal.above_full
  if pressure > full { fail Refusal.above_full }
  pressure
}
