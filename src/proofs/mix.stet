// Why a Summary is exact, though it's kept in floats.
part of mix

pub proof fn describes_both(
  joined: Summary,
  early: Summary,
  late: Summary,
  trace: Trace,
  from: Int,
  middle: Int,
  to: Int,
) {
  require joined.joins(early, late)
  require early.describes(trace, from, middle) and late.describes(trace, middle, to)

  claim joined.describes(trace, from, to)

  prove every column in 0..max_components { joined.describes_column(trace, column, from, to) } by {
    settling.splits(trace, column, from, middle, to)
    adds_exactly(
      early.total.fractions[column],
      late.total.fractions[column],
      settling.total(trace, column, from, middle),
      settling.total(trace, column, middle, to),
    )
    if from < middle < to {
      orders_exactly(
        early.lowest.fractions[column],
        late.lowest.fractions[column],
        settling.lowest(trace, column, from, middle),
        settling.lowest(trace, column, middle, to),
      )
    }
  }
}

proof fn adds_exactly(a: F64, b: F64, a_units: Int, b_units: Int) {
  require is_exactly(a, a_units) and is_exactly(b, b_units)
  require (a_units + b_units).abs() <= 1_000_000_000_000_000

  claim is_exactly(a + b, a_units + b_units)

  prove identical(F64(a_units) + F64(b_units), F64(a_units + b_units))
}

pub proof fn subtracts_exactly(a: F64, b: F64, a_units: Int, b_units: Int) {
  require is_exactly(a, a_units) and is_exactly(b, b_units)
  require (a_units - b_units).abs() <= 1_000_000_000_000_000

  claim is_exactly(a - b, a_units - b_units)

  prove identical(F64(a_units) - F64(b_units), F64(a_units - b_units))
}

proof fn orders_exactly(a: F64, b: F64, a_units: Int, b_units: Int) {
  require is_exactly(a, a_units) and is_exactly(b, b_units)

  claim (a < b) == (a_units < b_units)
}
