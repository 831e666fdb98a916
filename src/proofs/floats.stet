// Why the floats' error never rules out a run that held.
part of floats

// A run that held has a mean of at least 500 spreads, as floats work that out.
proof fn margin_of_held(summary: Summary, trace: Trace, column: Int, from: Int, to: Int) {
  require summary.describes(trace, from, to) and from < to and 0 <= column < max_components

  spread = summary.highest.fractions[column] - summary.lowest.fractions[column]
  claim spread.to_int() == settling.spread(trace, column, from, to)
  claim summary.total.fractions[column].to_int() == settling.total(trace, column, from, to)
  claim if settling.held(trace, column, from, to) {
    summary.total.fractions[column] / F64(summary.count) - spread * 500.0 >= -float_error
  }

  mix.spread_is_exact(summary, trace, column, from, to)
  if settling.held(trace, column, from, to) {
    mean_rounds_little(
      settling.total(trace, column, from, to),
      to - from,
      settling.spread(trace, column, from, to),
    )
  }
}

// The readings from `from` up to `to` have all of `core`, and lie within `outer`.
proof fn margins_around_held(
  core: Summary,
  outer: Summary,
  trace: Trace,
  column: Int,
  outer_from: Int,
  from: Int,
  core_from: Int,
  core_to: Int,
  to: Int,
  outer_to: Int,
) {
  require outer_from <= from <= core_from < core_to <= to <= outer_to
    and 0 <= column < max_components
  require core.describes(trace, core_from, core_to) and outer.describes(trace, outer_from, outer_to)

  needed = (core.highest.fractions[column] - core.lowest.fractions[column]) * 500.0
  best_total =
    core.total.fractions[column] + outer.highest.fractions[column] * F64(outer.count - core.count)
  claim if settling.held(trace, column, from, to) {
    best_total / F64(outer.count) - needed >= -float_error
      and core.highest.fractions[column] - needed >= -float_error
  }

  if settling.held(trace, column, from, to) {
    mix.spread_is_exact(core, trace, column, core_from, core_to)
    mix.spread_is_exact(outer, trace, column, outer_from, outer_to)
    core_of_held(trace, column, outer_from, from, core_from, core_to, to, outer_to)
    best_mean_rounds_little(
      settling.total(trace, column, core_from, core_to),
      settling.highest(trace, column, outer_from, outer_to),
      outer.count - core.count,
      outer.count,
      settling.spread(trace, column, core_from, core_to),
    )
    top_rounds_little(
      settling.highest(trace, column, core_from, core_to),
      settling.spread(trace, column, core_from, core_to),
    )
  }
}

// The same, in whole numbers.
proof fn core_of_held(
  trace: Trace,
  column: Int,
  outer_from: Int,
  from: Int,
  core_from: Int,
  core_to: Int,
  to: Int,
  outer_to: Int,
) {
  require outer_from <= from <= core_from < core_to <= to <= outer_to
  require settling.held(trace, column, from, to)

  needed = settling.spread(trace, column, core_from, core_to) * 500
  core_total = settling.total(trace, column, core_from, core_to)
  top = settling.highest(trace, column, outer_from, outer_to)
  (size, core_size, outer_size) = (to - from, core_to - core_from, outer_to - outer_from)
  claim 0 <= needed <= settling.highest(trace, column, core_from, core_to) <= top
  claim 0 <= core_total <= top * core_size
  claim needed * outer_size <= core_total + top * (outer_size - core_size)

  (high, low) =
    (settling.highest(trace, column, from, to), settling.lowest(trace, column, from, to))
  total = settling.total(trace, column, from, to)
  prove low
    <= settling.lowest(trace, column, core_from, core_to)
    <= settling.highest(trace, column, core_from, core_to)
    <= high
    <= top
  settling.total_is_between(trace, column, from, to, low, high)
  prove (high - low) * 500 * size <= high * size
  prove (high - low) * 500 <= high
  settling.splits(trace, column, from, core_from, to)
  settling.splits(trace, column, core_from, core_to, to)
  settling.total_is_between(trace, column, from, core_from, 0, top)
  settling.total_is_between(trace, column, core_from, core_to, 0, top)
  settling.total_is_between(trace, column, core_to, to, 0, top)
  prove needed * size <= (high - low) * 500 * size
  prove needed * size <= core_total + top * (size - core_size)
}

proof fn mean_rounds_little(total: Int, count: Int, spread: Int) {
  require 1 <= count <= 100_000
    and 0 <= spread
    and spread * 500 * count <= total <= max_level_units * count

  claim F64(total) / F64(count) - F64(spread) * 500.0 >= -float_error
}

proof fn best_mean_rounds_little(total: Int, top: Int, others: Int, count: Int, spread: Int) {
  require 1 <= count <= 100_000 and 0 <= others <= count and 0 <= top <= max_level_units
  require 0 <= spread <= 20_000_000 and 0 <= total <= 1_000_000_000_000_000
  require spread * 500 * count <= total + top * others <= max_level_units * count

  claim (F64(total) + F64(top) * F64(others)) / F64(count) - F64(spread) * 500.0 >= -float_error
}

proof fn top_rounds_little(top: Int, spread: Int) {
  require 0 <= spread and spread * 500 <= top <= max_level_units

  claim F64(top) - F64(spread) * 500.0 >= -float_error
}
