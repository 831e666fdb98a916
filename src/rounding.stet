// Rounds a certified value to the significant digits that a lab asks for.
must only panic explicitly

import error
import unicode
import ./trace { Level, Percent }

pub type Digits = Int where 2 <= it <= 8

// Reads the form's field.
pub fn parse_digits(text: Str) -> Digits {
  error.check_field("digits", read_digits(unicode.trim(text)), "must be one digit from 2 to 8")
}

fn read_digits(text: Str) -> Digits? {
  [digit] = text.bytes else return none
  Digits.of(try digit.to_digit(10))
}

// Whether `stated` is `value` to so many significant digits: the nearest, with a half going up.
pub spec fn is_rounded(stated: Int, value: Int, digits: Int) -> Bool {
  // These are counted in a Percent's last place, so 100% has 11 digits.
  written = [0, 1, 2, 3, 4, 5, 6, 7, 8, 9, 10].count(place => value.abs() >= 10.power(place))
  last_place = 10.power(max(written - digits, 0))
  stated % last_place == 0 and -last_place < 2 * (stated - value) <= last_place
}

// Rounds to the nearest, with a half going up.
pub fn to_digits(value: Level, digits: Digits) -> Level {
  claim is_rounded(result.units, value.units, digits)

  // A gas that's there is never stated as absent, and no value moves by more than 5% of itself.
  claim (result == 0) == (value == 0)
  claim (result.units - value.units).abs() * 20 <= value.units.abs()

  // `step` is the place of the last digit that's kept.
  var step = 1
  while value.units.abs() >= 10.pow(digits) * step { step *= 10 }
  Percent.units((value.units + step / 2).floor_div(step) * step)
}
