import random
import ./samples { trace_of }
import ./trace { Level, Reading, Seconds }
import ./views

// A target of 0 isn't compared, so with this one no reading is off target.
const any_gas: List<Share> = [0, 0]

fn judge_against(shares: [Share], sample: Trace) -> Verdict {
  judge(sample, Map.of_pairs([("A", shares[0]), ("B", shares[1])]))
}

// The first and last lines of the certified stretch.
fn certified(step: Seconds, columns: [List<Level>], shares: [Share] = any_gas) -> (Int, Int)? {
  :settled(found) = judge_against(shares, trace_of(step, columns)) else return none
  (found.first_line, found.last_line)
}

// How long the longest stretch lasted, and what drifted, for a reading each minute.
fn refusal(columns: [List<Level>], shares: [Share] = any_gas) -> (Seconds?, Text?) {
  :refused(refused) = judge_against(shares, trace_of(60, columns)) else panic("it was certified")
  (refused.longest?.seconds, refused.cause.component())
}

test "three minutes are enough, and any less isn't" {
  expect certified(60, [[5, 5, 5, 5]]) == (2, 5)

  var short = trace_of(60, [[5, 5, 5]])
  short.add(Reading { line: 5, time: 179.999999, levels: [5] })
  expect judge_against(any_gas, short) is :refused(_)
}

test "the readings before and after the settled stretch are left out" {
  expect certified(60, [[-0.01, 4, 5, 5.001, 5, 5.002, 3]]) == (4, 7)
}

test "of two settled stretches the longer is certified, and then the later" {
  expect certified(60, [[1, 1, 1, 1, 1, 5, 5, 5, 5]]) == (2, 6)
  expect certified(60, [[1, 1, 1, 1, 5, 5, 5, 5]]) == (6, 9)
}

test "one spike breaks a stretch" { expect refusal([[5, 5, 5, 6, 5, 5]]) == (120, "A") }

test "small steps that add up are drift" {
  expect refusal([[21, 21, 21, 21, 21], [5, 5.004, 5.008, 5.012, 5.016]]) == (120, "B")
}

test "the component that kept drifting is named, and not one that settled late" {
  expect refusal([[1, 3, 5, 5, 5, 5], [7, 7, 8, 8, 9, 9]]) == (60, "B")
}

test "the components have to hold at the same time" {
  expect refusal([[5, 5, 5, 5, 5, 6, 7], [1, 2, 3, 4, 4, 4, 4]]) == (60, "B")
}

test "nothing is blamed for a steady trace that's too short" {
  expect refusal([[5, 5, 5], [21, 21, 21]]) == (120, none)
  expect refusal([[5]]) == (0, none)
}

test "a component that stays below zero leaves no stretch" {
  expect refusal([[5, 5, 5, 5], [-1, -1, -1, -1]]) == (none, "B")
}

test "one component that's off target keeps a reading out of the window" {
  expect certified(60, [[5, 5, 5, 5, 5, 5, 5, 5, 5], [9, 9, 9, 9, 1, 1, 1, 1, 1]], [5, 9]) == (2, 5)
}

test "an off-target reading breaks a stretch, even if it's within 0.2% of the rest" {
  expect refusal([[5.5, 5.5, 5.5, 5.50000001, 5.5]], [5, 0]) == (120, "A")
  expect refusal([[4.5, 4.5, 4.49999999, 4.5, 4.5]], [5, 0]) == (60, "A")
}

test "if no component drifted in the sample, the one that was itself off target is named" {
  expect refusal([[5, 5, 5], [1, 9, 9]], [5, 9]) == (60, "B")
}

// The first and last lines of the stretch that settled away from a target of 5.
fn settled_off_target(levels: List<Level>) -> (Int, Int)? {
  :refused(refused) = judge_against([5, 0], trace_of(60, [levels])) else panic("it was certified")
  refused.settled_off_target.map(found => (found.first_line, found.last_line))
}

test "a refusal has the stretch that would have been certified but for the target" {
  expect settled_off_target([0, 0, 0, 0, 0, 5, 8, 8, 8, 8]) == (2, 6)
  expect settled_off_target([0, 0, 0, 0, 5, 8, 8, 8, 8]) == (7, 10)
  expect settled_off_target([5.5, 5.5, 5.5, 5.50000001, 5.5]) == (2, 6)
  expect settled_off_target([0, 0, 0, 5, 5]) is none
}

// A run's first and last lines, and how long it lasted.
data Span { first_line: Int, last_line: Int, seconds: Seconds }

fn span_of(found: Stretch) -> Span {
  Span { first_line: found.first_line, last_line: found.last_line, seconds: found.seconds }
}

// The model grows every run until it meets a gap, straight from the rules' words.
fn longest_where(readings: [Reading], is_allowed: fn([Reading]) -> Bool) -> Span? {
  var spans = List<Span>()
  for first, start in readings {
    for last in first..readings.size {
      end = readings[last]
      if last > first and end.time - readings[last - 1].time > 60 { break }
      if is_allowed(readings[first..last + 1]) {
        spans.push(Span {
          first_line: start.line,
          last_line: end.line,
          seconds: end.time - start.time,
        })
      }
    }
  }

  spans.max_by(span => (span.seconds, span.last_line))
}

fn held(run: [Reading], column: Size, share: Share) -> Bool {
  units = run.map(reading => reading.levels[column].units)
  units.all(a => units.all(b => (a - b) * 1_000 * units.size <= units.sum() * 2))
    and stayed_near(run, column, share)
}

fn stayed_near(run: [Reading], column: Size, share: Share) -> Bool {
  share == 0 or run.all(it => share.units * 9 <= it.levels[column].units * 10 <= share.units * 11)
}

fn is_all_sample(run: [Reading], shares: [Share]) -> Bool {
  stayed_near(run, 0, shares[0]) and stayed_near(run, 1, shares[1])
}

// Names the component whose own stretch is shortest, if that's shorter than `longest`. Having no
// stretch at all is worse than having one of no length.
fn shortest_of(longest: Span?, own_stretch: fn(Size) -> Span?) -> Text? {
  own: List<Seconds> = List.filled_by(2, column => own_stretch(column)?.seconds else -1)
  if own.all(seconds => seconds == (longest?.seconds else -1)) { return none }
  if own[0] <= own[1] { "A" } else { "B" }
}

// Purge gas, span gas, the sample, and both sides of each edge of a target of 5.
const gases: List<Level> = [0, 8, 5, 5, 5.01, 5.5, 5.50000001, 4.5, 4.49999999, -0.01]
const pauses: List<Seconds> = [1, 30, 60, 60, 60, 60, 60, 60, 60.000001, 3_600]

fn random_trace(edit rng: random.Rng) -> Trace {
  var sample = Trace(["A", "B"]), time: Seconds = 0, levels: List<Level> = [5, 5]
  for line in 2..3 + rng.below(16) {
    for edit level in levels {
      if rng.below(5) == 0 { level = gases[rng.below(gases.size)] }
    }

    time += pauses[rng.below(pauses.size)]
    sample.add(Reading { line, time, levels })
  }

  sample
}

test "the verdict agrees with a model, on traces with other gases and gaps" {
  var rng = random.new(each(0..2_000))
  sample = random_trace(edit rng)
  shares: List<Share> = List.filled_by(2, _ => if rng.below(5) == 0 { 0 } else { 5 })
  verdict = judge_against(shares, sample)

  longest =
    longest_where(sample.readings, run => held(run, 0, shares[0]) and held(run, 1, shares[1]))
  if longest is some(span) and span.seconds >= 180 {
    expect verdict is :settled(window) and span_of(window) == span
    return
  }

  :refused(refused) = verdict else panic("it was certified")
  expect refused.longest.map(found => span_of(found)) == longest

  of_any_gas = longest_where(sample.readings, run => held(run, 0, 0) and held(run, 1, 0))
  expect refused.settled_off_target.map(found => span_of(found))
    == if of_any_gas is some(span) and span.seconds >= 180 { of_any_gas } else { none }

  unbroken = longest_where(sample.readings, _ => true) else panic("there's a reading")
  has_gap = unbroken.last_line - unbroken.first_line + 1 < sample.readings.size

  longest_sample = longest_where(sample.readings, run => is_all_sample(run, shares))
  drifted = shortest_of(longest_sample, column => {
    longest_where(sample.readings, run => is_all_sample(run, shares) and held(run, column, 0))
  })

  cut_short = shortest_of(unbroken, column => {
    longest_where(sample.readings, run => held(run, column, shares[column]))
  })

  shown = views.of_refusal(refused)
  expect shown.drifting_component == (drifted else cut_short)
  expect shown.message.contains("gap") == (has_gap and shown.drifting_component is none)
  if shown.error == "not_settled" {
    expect shown.message.contains("kept drifting") == (drifted is not none)
    expect shown.message.contains("on target") == (drifted is none and cut_short is not none)
  }
}

test "no component is said to drift if it held whenever the sample was flowing" {
  var rng = random.new(each(0..2_000))
  sample = random_trace(edit rng)
  :refused(refused) = judge_against([5, 5], sample) else return
  for column, name in sample.components {
    wobble =
      longest_where(sample.readings, run => is_all_sample(run, [5, 5]) and not held(run, column, 0))
    if wobble is none {
      expect not views.of_refusal(refused).message.contains("{name} kept drifting")
    }
  }
}
