fn reading(line: Int, time: Timestamp) -> Reading { Reading { line, time, levels: [5] } }

test "a timestamp has to be later than the one before it" {
  var co2 = Trace(["CO2"])
  co2.add(reading(2, 10))
  expect co2.add(reading(3, each(10, 9.999999, -10))) fails BadTrace {
    line: 3,
    flaw: :time_not_increasing,
  }

  co2.add(reading(3, 10.000001))
  expect co2.readings.size == 2
}

test "a trace has at most 100,000 readings" {
  var co2 = Trace(["CO2"])
  for i in 0..100_000 { co2.add(reading(i + 2, Seconds(i))) }
  expect co2.add(reading(100_002, 100_000)) fails BadTrace {
    line: 100_002,
    flaw: :too_many_readings,
  }
}
