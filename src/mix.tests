import ./trace { max_readings }

test "each component has its own mean and spread" {
  summary = Summary.of([5, 21]).join(Summary.empty()).join(Summary.of([6, 18]))
  expect summary.mean() == Mix.of([5.5, 19.5])
  expect summary.spread() == Mix.of([1, 3])
}

test "the last place of one reading still shows in the longest trace" {
  var summary = Summary.of([99.99999999])
  for _ in 1..max_readings { summary = summary.join(Summary.of([100])) }
  expect summary.total.fractions[0] == F64(max_readings * 10_000_000_000 - 1)
  expect summary.mean().fractions[0] < Mix.of([100]).fractions[0]
}
