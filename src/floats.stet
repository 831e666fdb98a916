// Tells from summaries alone whether runs held. It works in floats, on all components at once.
must only panic explicitly

part proofs/floats

import ./group { Group }
import ./mix { Summary }
import ./run { Run }
import ./settling
import ./stretch { spreads_per_value }
import ./trace { Trace, max_components, max_level_units, max_readings }

// A mean is a float, and this is more than it can be out by, in a reading's last place.
const float_error = 0.0001

// `summary` is that of `run`.
pub inline fn holds(
  summary: Summary,
  columns: [Size],
  trace: ProofOnly<Trace>,
  run: ProofOnly<Run>,
) -> Bool {
  proved require summary.describes(trace, run.first, run.last + 1)
  proved require every column in columns { column < max_components }

  claim result == settling.all_held(trace, columns, run.first, run.last + 1)

  margin = summary.mean() - summary.spread() * spreads_per_value
  prove every column in columns {
    summary.spread().fractions[column].to_int()
        == settling.spread(trace, column, run.first, run.last + 1)
      and summary.total.fractions[column].to_int()
        == settling.total(trace, column, run.first, run.last + 1)
      and if settling.held(trace, column, run.first, run.last + 1) {
        margin.fractions[column] >= -float_error
      }
  } by {
    margin_of_held(summary, trace, column, run.first, run.last + 1)
  }

  // The floats rule out most runs quickly. Whole numbers decide the rest.
  columns.all(column => margin.fractions[column] >= -float_error)
    and holds_exactly(summary, columns)
}

fn holds_exactly(summary: Summary, columns: [Size]) -> Bool {
  proved require 1 <= summary.count <= max_readings
  proved require every column in columns {
    column < max_components
      and summary.total.fractions[column].to_int() is not none
      and summary.spread().fractions[column].to_int() is some(units)
      and units.abs() <= 20_000_000_000
  }

  spread = summary.spread()
  columns.all(column => {
    spread.units(column) * spreads_per_value * summary.count <= summary.total.units(column)
  })
}

// Returns false only if the group has no run in which all of `columns` held.
pub fn could_hold(group: Group, columns: [Size]) -> Bool {
  proved require every column in columns { column < max_components }

  claim result or group.none_held(columns)

  (core, outer) = (group.core, group.outer)
  spec trace = group.blocks.trace
  spec starts = group.starts
  spec ends = group.ends
  if core.count == 0 { return true }

  // More readings can only widen the spread, so the run's mean has to be at least this.
  needed = core.spread() * spreads_per_value

  // At best, all of the other readings are as high as any.
  best_mean = (core.total + outer.highest * F64(outer.count - core.count)) / F64(outer.count)

  prove every first in starts.first..=starts.last {
    every last in ends.first..=ends.last {
      every column in columns {
        if settling.held(trace, column, first, last + 1) {
          (best_mean - needed).fractions[column] >= -float_error
            and (core.highest - needed).fractions[column] >= -float_error
        }
      }
    }
  } by {
    margins_around_held(
      core,
      outer,
      trace,
      column,
      starts.first,
      first,
      starts.last + 1,
      ends.first,
      last + 1,
      ends.last + 1,
    )
  }

  // A reading above the core's highest adds more to what's needed than it does to the mean.
  columns.all(column => {
    best_mean.fractions[column] - needed.fractions[column] >= -float_error
      and core.highest.fractions[column] - needed.fractions[column] >= -float_error
  })
}
