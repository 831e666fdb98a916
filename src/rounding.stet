// Rounds a certified value to the significant digits that a lab asks for.
import error
import unicode
import ./trace { Level, Percent }

pub type Digits = Int where 2 <= it <= 8

// Reads the form's field.
pub fn parse_digits(text: Str) -> Digits {
  error.check_field("digits", read_digits(unicode.trim(text)), "must be one digit from 2 to 8")
}

fn read_digits(text: Str) -> Digits? {
  [digit] = text.bytes else return none
  Digits.of(try digit.to_digit(10))
}

// Rounds to the nearest, with a half going up.
pub fn to_digits(value: Level, digits: Digits) -> Level {
  // `step` is the place of the last digit that's kept.
  var step = 1
  while value.units.abs() >= 10.pow(digits) * step { step *= 10 }
  Percent.units((value.units + step / 2).floor_div(step) * step)
}
