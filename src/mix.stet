// Arithmetic on all of a mix's components at once.
must only panic explicitly

part proofs/mix

import ./settling
import ./trace { Level, Trace, max_components, max_readings }

// Each component's fraction, counted in the last place of a Percent. So a reading is a whole
// number of at most 10^10, and a trace's readings add up to at most 10^15. An F64 holds those
// exactly, which lets the search agree with stretch.stet at the very limit.
pub data Mix { fractions: [F64; max_components] }
pub Mix is vector

// Whether the fraction in `column` is exactly `units`.
pub spec fn Mix.has(self, column: Int, units: Int) -> Bool {
  0 <= column < max_components and is_exactly(@fractions[column], units)
}

pub spec fn is_exactly(fraction: F64, units: Int) -> Bool {
  units.abs() <= 1_000_000_000_000_000 and identical(fraction, F64(units))
}

// Components that the trace doesn't have are zero.
fn Mix.of(levels: [Level]) -> Mix {
  proved require levels.size <= max_components

  claim every column in 0..max_components {
    result.has(column, if column < levels.size { levels[column].units } else { 0 })
  }

  var mix = Mix.filled(0)
  for column, level in levels { mix.fractions[column] = F64(level.units) }

  mix
}

// Returns a fraction that's known to be a whole number, as any sum or difference of readings is.
pub fn Mix.units(self, column: Size) -> Int {
  proved require column < max_components and @fractions[column].to_int() is not none

  claim @fractions[column].to_int() == result

  @fractions[column].to_int() else never
}

fn Mix.filled(fraction: F64) -> Mix { Mix { fractions: [fraction; max_components] } }

fn Mix.pair_with(self, other: Mix, pick: fn(F64, F64) -> F64) -> Mix {
  claim every column in 0..max_components {
    identical(result.fractions[column], pick(@fractions[column], other.fractions[column]))
  }

  var mix = self
  for column, edit fraction in mix.fractions { fraction = pick(fraction, other.fractions[column]) }
  mix
}

// What has to be known of some readings to tell whether they held.
pub data Summary { count: Int, total: Mix, lowest: Mix, highest: Mix }

// Whether this is the summary of the readings from `from` up to `to`, with no rounding.
pub spec fn Summary.describes(self, trace: Trace, from: Int, to: Int) -> Bool {
  0 <= from <= to <= trace.readings.size
    and @count == to - from
    and every column in 0..max_components { @describes_column(trace, column, from, to) }
}

pub spec fn Summary.describes_column(self, trace: Trace, column: Int, from: Int, to: Int) -> Bool {
  @total.has(column, settling.total(trace, column, from, to))
    and if from < to {
      @lowest.has(column, settling.lowest(trace, column, from, to))
        and @highest.has(column, settling.highest(trace, column, from, to))
    } else {
      identical(@lowest.fractions[column], F64.infinity())
        and identical(@highest.fractions[column], -F64.infinity())
    }
}

pub spec fn Summary.is_of(self, levels: [Level]) -> Bool {
  @count == 1 and every column in 0..max_components {
    units = if column < levels.size { levels[column].units } else { 0 }
    @total.has(column, units) and @lowest.has(column, units) and @highest.has(column, units)
  }
}

pub spec fn Summary.joins(self, early: Summary, late: Summary) -> Bool {
  @count == early.count + late.count and every column in 0..max_components {
    (low, other_low) = (early.lowest.fractions[column], late.lowest.fractions[column])
    (high, other_high) = (early.highest.fractions[column], late.highest.fractions[column])
    identical(
      @total.fractions[column],
      early.total.fractions[column] + late.total.fractions[column],
    )
      and identical(@lowest.fractions[column], if low < other_low { low } else { other_low })
      and identical(@highest.fractions[column], if high > other_high { high } else { other_high })
  }
}

pub fn Summary.empty() -> Summary {
  Summary {
    count: 0,
    total: Mix.filled(0),
    lowest: Mix.filled(F64.infinity()),
    highest: Mix.filled(-F64.infinity()),
  }
}

pub fn Summary.of(levels: [Level]) -> Summary {
  proved require levels.size <= max_components

  claim result.is_of(levels)

  mix = Mix.of(levels)
  Summary { count: 1, total: mix, lowest: mix, highest: mix }
}

pub fn Summary.join(self, other: Summary) -> Summary {
  proved require 0 <= @count <= max_readings and 0 <= other.count <= max_readings

  claim result.joins(self, other)

  Summary {
    count: @count + other.count,
    total: @total + other.total,
    lowest: @lowest.pair_with(other.lowest, (a, b) => if a < b { a } else { b }),
    highest: @highest.pair_with(other.highest, (a, b) => if a > b { a } else { b }),
  }
}

pub fn Summary.mean(self) -> Mix {
  require @count > 0

  @total / F64(@count)
}

pub fn Summary.spread(self) -> Mix {
  require @count > 0

  @highest - @lowest
}
