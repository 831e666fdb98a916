import ./samples { trace_of }

fn holds(levels: List<Level>) -> Bool {
  measure(trace_of(60, [levels]), 0, levels.size - 1) is not none
}

test "a stretch has each component's mean and extremes, from its own readings alone" {
  found = measure(trace_of(60, [[9, 5, 5.001, 5.001, 0], [0, 21, 21, 21, 0]]), 1, 3)
  expect found?.first_line == 3 and found?.last_line == 5 and found?.seconds == 120
  expect found?.components == [
    Component { name: "A", value: 5.00066666, lowest: 5, highest: 5.001 },
    Component { name: "B", value: 21, lowest: 21, highest: 21 },
  ]
}

test "a spread of exactly 0.2% holds, and any more doesn't" {
  expect holds([4.995, 5.005])
  expect not holds([4.995, 5.00500001])
}

test "the 0.2% is of the mean, and not of the highest or lowest reading" {
  expect holds([4.995, 5.005, 5.005])
  expect not holds([4.995, 4.995, 5.005])
}

test "every component has to hold, however small it is" {
  expect measure(trace_of(60, [[99, 99], [0.0001, 0.000101]]), 0, 1) is none
}

test "zero holds only if it never moves, and a negative reading never does" {
  expect holds([0, 0])
  expect not holds([0, 0.00000001])
  expect not holds([-5, -5])
}

test "a minute between readings isn't a gap, and any more is" {
  expect measure(trace_of(60, [[5, 5]]), 0, 1) is not none
  expect measure(trace_of(60.000001, [[5, 5]]), 0, 1) is none
}

// Only this module can make a Stretch, so it makes the false ones for state.tests.
pub fn window_of(components: List<Component>) -> Window {
  Stretch { first: 0, last: 3, first_line: 2, last_line: 5, seconds: 180, components }
}
