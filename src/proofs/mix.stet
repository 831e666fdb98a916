// Why a Summary is exact, though it's kept in floats.
part of mix

pub proof fn describes_both(
  joined: Summary,
  early: Summary,
  late: Summary,
  trace: Trace,
  from: Int,
  middle: Int,
  to: Int,
) {
  require joined.joins(early, late)
  require early.describes(trace, from, middle) and late.describes(trace, middle, to)

  claim joined.describes(trace, from, to)

  prove every column in 0..max_components { joined.describes_column(trace, column, from, to) } by {
    settling.splits(trace, column, from, middle, to)
    adds_exactly(
      early.total.fractions[column],
      late.total.fractions[column],
      settling.total(trace, column, from, middle),
      settling.total(trace, column, middle, to),
    )
    if from < middle < to {
      orders_exactly(
        early.lowest.fractions[column],
        late.lowest.fractions[column],
        settling.lowest(trace, column, from, middle),
        settling.lowest(trace, column, middle, to),
      )
    }
  }
}

pub proof fn spread_is_exact(summary: Summary, trace: Trace, column: Int, from: Int, to: Int) {
  require summary.describes(trace, from, to) and from < to and 0 <= column < max_components

  (high, low) = (summary.highest.fractions[column], summary.lowest.fractions[column])
  claim summary.describes_column(trace, column, from, to)
  claim is_exactly(high - low, settling.spread(trace, column, from, to))
  claim settling.spread(trace, column, from, to) >= 0

  subtracts_exactly(
    high,
    low,
    settling.highest(trace, column, from, to),
    settling.lowest(trace, column, from, to),
  )
}

proof fn adds_exactly(a: F64, b: F64, a_units: Int, b_units: Int) {
  require is_exactly(a, a_units) and is_exactly(b, b_units)
  require (a_units + b_units).abs() <= 1_000_000_000_000_000

  claim is_exactly(a + b, a_units + b_units)

  prove identical(F64(a_units) + F64(b_units), F64(a_units + b_units))
}

proof fn subtracts_exactly(a: F64, b: F64, a_units: Int, b_units: Int) {
  require is_exactly(a, a_units) and is_exactly(b, b_units)
  require (a_units - b_units).abs() <= 1_000_000_000_000_000

  claim is_exactly(a - b, a_units - b_units)

  prove identical(F64(a_units) - F64(b_units), F64(a_units - b_units))
}

proof fn orders_exactly(a: F64, b: F64, a_units: Int, b_units: Int) {
  require is_exactly(a, a_units) and is_exactly(b, b_units)

  claim (a < b) == (a_units < b_units)
}
