// Arithmetic on all of a mix's components at once.
import ./trace { Level, max_components }

// Each component's fraction, counted in the last place of a Percent. So a reading is a whole
// number of at most 10^10, and a trace's readings add up to at most 10^15. An F64 holds those
// exactly, which lets the search agree with stretch.stet at the very limit. Check that again
// before giving a Percent more places, or a trace more readings.
pub data Mix { fractions: [F64; max_components] }
pub Mix is vector

// Components that the trace doesn't have are zero.
fn Mix.of(levels: [Level]) -> Mix {
  var mix = Mix.filled(0)
  for column, level in levels { mix.fractions[column] = F64(level.units) }
  mix
}

fn Mix.filled(fraction: F64) -> Mix { Mix { fractions: [fraction; max_components] } }

fn Mix.pair_with(self, other: Mix, pick: fn(F64, F64) -> F64) -> Mix {
  var mix = self
  for column, edit fraction in mix.fractions { fraction = pick(fraction, other.fractions[column]) }
  mix
}

// What has to be known of some readings to tell whether they held.
pub data Summary { count: Int, total: Mix, lowest: Mix, highest: Mix }

pub fn Summary.empty() -> Summary {
  Summary {
    count: 0,
    total: Mix.filled(0),
    lowest: Mix.filled(F64.infinity()),
    highest: Mix.filled(-F64.infinity()),
  }
}

pub fn Summary.of(levels: [Level]) -> Summary {
  mix = Mix.of(levels)
  Summary { count: 1, total: mix, lowest: mix, highest: mix }
}

pub fn Summary.join(self, other: Summary) -> Summary {
  Summary {
    count: @count + other.count,
    total: @total + other.total,
    lowest: @lowest.pair_with(other.lowest, (a, b) => if a < b { a } else { b }),
    highest: @highest.pair_with(other.highest, (a, b) => if a > b { a } else { b }),
  }
}

pub fn Summary.mean(self) -> Mix {
  require @count > 0

  @total / F64(@count)
}

pub fn Summary.spread(self) -> Mix {
  require @count > 0

  @highest - @lowest
}
