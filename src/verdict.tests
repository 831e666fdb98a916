import ./samples { trace_of }
import ./trace { Level, Reading, Seconds }

// A target of 0 isn't compared, so with this one no reading is off target.
const any_gas: List<Share> = [0, 0]

fn judge_against(shares: [Share], sample: Trace) -> Verdict {
  judge(sample, Map.of_pairs([("A", shares[0]), ("B", shares[1])]))
}

// The first and last lines of the certified stretch.
fn certified(step: Seconds, columns: [List<Level>], shares: [Share] = any_gas) -> (Int, Int)? {
  :settled(found) = judge_against(shares, trace_of(step, columns)) else return none
  (found.first_line, found.last_line)
}

// How long the longest stretch lasted, and what drifted, for a reading each minute.
fn refusal(columns: [List<Level>], shares: [Share] = any_gas) -> (Seconds?, Text?) {
  :refused(refused) = judge_against(shares, trace_of(60, columns)) else panic("it was certified")
  (refused.longest?.seconds, refused.drifting)
}

test "three minutes are enough, and any less isn't" {
  expect certified(60, [[5, 5, 5, 5]]) == (2, 5)

  var short = trace_of(60, [[5, 5, 5]])
  short.add(Reading { line: 5, time: 179.999999, levels: [5] })
  expect judge_against(any_gas, short) is :refused(_)
}

test "the readings before and after the settled stretch are left out" {
  expect certified(60, [[-0.01, 4, 5, 5.001, 5, 5.002, 3]]) == (4, 7)
}

test "of two settled stretches the longer is certified, and then the later" {
  expect certified(60, [[1, 1, 1, 1, 1, 5, 5, 5, 5]]) == (2, 6)
  expect certified(60, [[1, 1, 1, 1, 5, 5, 5, 5]]) == (6, 9)
}

test "one spike breaks a stretch" { expect refusal([[5, 5, 5, 6, 5, 5]]) == (120, "A") }

test "small steps that add up are drift" {
  expect refusal([[21, 21, 21, 21, 21], [5, 5.004, 5.008, 5.012, 5.016]]) == (120, "B")
}

test "the component that kept drifting is named, and not one that settled late" {
  expect refusal([[1, 3, 5, 5, 5, 5], [7, 7, 8, 8, 9, 9]]) == (60, "B")
}

test "the components have to hold at the same time" {
  expect refusal([[5, 5, 5, 5, 5, 6, 7], [1, 2, 3, 4, 4, 4, 4]]) == (60, "B")
}

test "nothing is blamed for a steady trace that's too short" {
  expect refusal([[5, 5, 5], [21, 21, 21]]) == (120, none)
  expect refusal([[5]]) == (0, none)
}

test "a component that stays below zero leaves no stretch" {
  expect refusal([[5, 5, 5, 5], [-1, -1, -1, -1]]) == (none, "B")
}

test "one component that's off target keeps a reading out of the window" {
  expect certified(60, [[5, 5, 5, 5, 5, 5, 5, 5, 5], [9, 9, 9, 9, 1, 1, 1, 1, 1]], [5, 9]) == (2, 5)
}

test "an off-target reading breaks a stretch, even if it's within 0.2% of the rest" {
  expect refusal([[5.5, 5.5, 5.5, 5.50000001, 5.5]], [5, 0]) == (120, "A")
  expect refusal([[4.5, 4.5, 4.49999999, 4.5, 4.5]], [5, 0]) == (60, "A")
}

test "a component's own stretch only leaves out the readings in which it's off target itself" {
  expect refusal([[5, 5, 5], [1, 9, 9]], [5, 9]) == (60, "B")
}

// The first and last lines of the stretch that settled away from a target of 5.
fn settled_off_target(levels: List<Level>) -> (Int, Int)? {
  :refused(refused) = judge_against([5, 0], trace_of(60, [levels])) else panic("it was certified")
  refused.settled_off_target.map(found => (found.first_line, found.last_line))
}

test "a refusal has the stretch that would have been certified but for the target" {
  expect settled_off_target([0, 0, 0, 0, 0, 5, 8, 8, 8, 8]) == (2, 6)
  expect settled_off_target([0, 0, 0, 0, 5, 8, 8, 8, 8]) == (7, 10)
  expect settled_off_target([5.5, 5.5, 5.5, 5.50000001, 5.5]) == (2, 6)
  expect settled_off_target([0, 0, 0, 5, 5]) is none
}
