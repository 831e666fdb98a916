// Corrects a fill pressure to 15°C.

pub type Bar = Decimal(6)
pub type Celsius = Decimal(3)

// The upper ends are far beyond any cylinder, and keep the arithmetic in range.
pub type FillPressure = Bar where 0 < it <= 10_000
pub type Temperature = Celsius where -273.15 < it <= 1_000

const zero_celsius_in_millikelvin = 273_150
const reference_in_millikelvin = 288_150

// Returns the pressure that the cylinder would have at 15°C, to the nearest millionth of a bar.
pub fn at_15c(measured: FillPressure, temperature: Temperature) -> Bar {
  claim never panics

  // It's within half of the last place of measured × 288.15 / kelvin.
  spec kelvin = temperature.units + 273_150
  claim 2 * (result.units * kelvin - measured.units * 288_150).abs() <= kelvin

  // A warm cylinder is never credited with more than the gauge showed, nor a cold one with less.
  claim if temperature >= 15 { result <= measured }
  claim if temperature <= 15 { result >= measured }

  millikelvin = temperature.units + zero_celsius_in_millikelvin
  measured.mul_div(reference_in_millikelvin, millikelvin, :half_even) else never
}
