test "a pressure is corrected to 15°C" {
  expect at_15c(200, 15) == 200
  expect at_15c(200, 25) == 193.291967
  expect at_15c(150.5, -10) == 164.797929
}

test "the extremes stay in range" {
  expect at_15c(10_000, -273.149) == 2_881_500_000
  expect at_15c(0.000001, 1_000) == 0
}

test "absolute zero and an empty cylinder aren't measurements" {
  expect Temperature.of(-273.15) is none
  expect FillPressure.of(0) is none
}
