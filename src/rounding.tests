fn is_refused(text: Str) -> Bool {
  _ = parse_digits(text) catch e { return e.status == 400 and error.field_of(e) == "digits" }
  false
}

test "digits is one digit from 2 to 8, once it's trimmed" {
  for digits in 2..=8 { expect parse_digits("{digits}") == digits }
  expect parse_digits(each(" 3 ", "\t3\r\n", "\u{a0}3")) == 3
  expect is_refused(
    each("", " ", "0", "1", "9", "3.5", "3.", "03", "+3", "-3", "3 3", "three", "٣")
  )
}

test "a value is rounded to the nearest, and a half goes up" {
  expect to_digits(4.99977142, 5) == 4.9998 and to_digits(5.1249, 3) == 5.12
  expect to_digits(0.04125, 3) == 0.0413 and to_digits(0.04124999, 3) == 0.0412
  expect to_digits(20.95, 3) == 21 and to_digits(20.5, 2) == 21
  expect to_digits(0.00000125, 2) == 0.0000013 and to_digits(12.3456785, 8) == 12.345679
}

test "rounding may carry into a new place" {
  expect to_digits(9.95, 2) == 10 and to_digits(0.0995, 2) == 0.1
  expect to_digits(99.996, 4) == 100 and to_digits(99.99999999, 8) == 100
}

test "a value with no more digits than that stays as it is" {
  value: Level = each(0, 0.00000001, 0.00000099, 0.041, 5, 10, 99, 100)
  expect to_digits(value, each(2, 5, 8)) == value
}

// Rounds as a technician would, by looking at the first digit that's dropped.
fn by_hand(units: Int, digits: Int) -> Int {
  written = "{units}"
  if written.size <= digits { return units }
  kept = written[..digits].to_int() else panic("those are digits")
  last = if written[digits] >= '5' { kept + 1 } else { kept }
  "{last}{"0".repeat(written.size - digits)}".to_int() else panic("those are digits")
}

test "rounding agrees with doing it by hand" (value: Level, digits: Digits) {
  var units = value.units.abs()
  while units > 0 {
    expect to_digits(Percent.units(units), digits).units == by_hand(units, digits)
    units /= 10
  }
}
