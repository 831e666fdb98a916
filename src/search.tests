import random
import ./fill { Share }
import ./question { Side }
import ./samples { trace_of }
import ./trace { Level, Percent, Reading, Seconds }

// A target of 0 isn't compared, so unless `shares` is given, no reading is off target.
fn search(
  sample: Trace,
  columns: [Size],
  shares: [Share] = [0, 0],
  side: Side = :on_target,
  budget: Size = 100_000,
) -> Run? {
  var steps_left = budget
  blocks = Blocks(sample, shares[..sample.components.size])
  longest_run(blocks, Question { columns, compared: columns, side }, edit steps_left)
}

fn longest(levels: List<Level>) -> (Int, Int)? {
  search(trace_of(1, [levels]), [0]).map(run => (run.first, run.last))
}

test "the longest run wins, and then the latest" {
  expect longest([1, 1, 1, 2, 2]) == (0, 2)
  expect longest([1, 1, 2, 2, 3]) == (2, 3)
  expect longest([1, 2, 3]) == (2, 2)
  expect longest([-1, -1]) is none
}

test "a run is found even though its parts don't hold" {
  expect longest([5.005, 4.995, 4.995]) == (1, 2)
  expect longest([4.995, 4.995, 5.005]) == (1, 2)
  expect longest([5.005, 4.995, 4.995, 5.005]) == (0, 3)
}

test "a long run that misses the limit by less than the floats' allowance doesn't hold" {
  steady: List<Level> = List.filled(20_000, 5)
  expect longest([4.995, 5.005, 5] + steady) == (0, 20_002)
  expect longest([4.995, 5.005, 4.99999999] + steady) == (1, 20_002)
}

// The model tries every run, in integers, straight from the rules' words.
fn longest_by_trying_all(
  readings: [Reading],
  columns: [Size],
  shares: [Share] = [0, 0],
  side: Side = :on_target,
) -> Run? {
  var best: Run? = none, best_seconds: Seconds = 0
  for last in 0..readings.size {
    for first in 0..=last {
      seconds = readings[last].time - readings[first].time
      if seconds < best_seconds { continue }
      pauses =
        List.filled_by(last - first, i => readings[first + i + 1].time - readings[first + i].time)
      if pauses.any(pause => pause > 60) { continue }
      all_held = columns.all(column => {
        units = readings[first..last + 1].map(reading => reading.levels[column].units)
        spread = (units.max() else 0) - (units.min() else 0)
        spread * 1_000 * units.size <= units.sum() * 2
      })

      all_near = columns.all(column => {
        wanted = shares[column].units
        wanted == 0
          or readings[first..last + 1].all(
            reading => wanted * 90 <= reading.levels[column].units * 100 <= wanted * 110
          )
      })

      if all_held and all_near == (side is :on_target) {
        (best, best_seconds) = (Run { first, last }, seconds)
      }
    }
  }

  best
}

fn expect_agreement(sample: Trace, columns: [Size], shares: [Share]) {
  for side in Side.all {
    expect search(sample, columns, shares, side)
      == longest_by_trying_all(sample.readings, columns, shares, side)
  }
}

// Most of these are at the limit of one another, where the mean decides.
const near_limit: List<Level> = [4.995, 5.005, 4.995, 5.005, 5, 5.00500001, 4.99499999, 5.01, 0, -1]

// With 4.55, the readings above 5.005 are off target. With 5.55, those below 4.995 are.
const edge_shares: List<Share> = [0, 5, 4.55, 5.55]

type Pick = Int where 0 <= it < 10
type SharePick = Int where 0 <= it < 4
type Ticks = Int where 1 <= it <= 3

test "the search agrees with trying every run" (
  steps: List<(Ticks, Pick, Pick)>,
  picks: [SharePick; 2],
) {
  var sample = Trace(["A", "B"]), time: Seconds = 0
  tick = each(1, 30)  // Three of the long ticks make a gap.
  for line, (ticks, a, b) in [(1, 0, 1)] + steps {
    time += Seconds(ticks * tick)
    sample.add(Reading { line, time, levels: [near_limit[a], near_limit[b]] })
  }

  for shares in [[0, 0], picks.map(pick => edge_shares[pick])] {
    expect_agreement(sample, [0, 1], shares)
    expect_agreement(sample, [1], shares)
  }
}

test "it agrees on longer traces that stay at the limit" {
  var rng = random.new(each(0..200))
  kinds = 2 + rng.below(5)
  sample =
    trace_of(1, List.filled_by(2, _ => List.filled_by(70, _ => near_limit[rng.below(kinds)])))
  expect search(sample, [0, 1]) == longest_by_trying_all(sample.readings, [0, 1])
}

test "it agrees on traces that wander" {
  var rng = random.new(each(0..100)), units = 2_000
  levels: List<Level> = List.filled_by(70, _ => {
    units += rng.below(3) - 1
    Percent.units(units)
  })

  sample = trace_of(1, [levels])
  expect search(sample, [0]) == longest_by_trying_all(sample.readings, [0])

  // It starts at the very edge of this target, and wanders on and off it.
  expect_agreement(sample, [0], [0.00001819])
}

// A model for long traces with a reading each second. It grows a run from each start.
fn longest_by_growing(columns: [List<Level>]) -> Run {
  var best = Run { first: 0, last: 0 }
  size = columns[0].size
  for first in 0..size {
    var all_held = List.filled(size, true)
    for levels in columns {
      var lowest = levels[first].units, highest = lowest, total = 0
      for last in first..size {
        units = levels[last].units
        (lowest, highest, total) = (min(lowest, units), max(highest, units), total + units)
        if (highest - lowest) * 1_000 * (last - first + 1) > total * 2 { all_held[last] = false }
      }
    }

    last = all_held.find_last_where(held => held) else first
    if last - first >= best.last - best.first { best = Run { first, last } }
  }

  best
}

// Each component sits on 10 or just beside it. Most flickers take it to the very limit.
fn quiet_columns(edit rng: random.Rng, size: Size) -> List<List<Level>> {
  offsets = [0, 0, 0, 1, -1, 5_000, -5_000]
  var columns: List<List<Level>> = List.filled_by(1 + rng.below(3), _ => {
    List.filled(size, Percent.units(1_000_000_000 + offsets[rng.below(offsets.size)]))
  })

  // They may flicker together, against each other or at random, and either way in turn or not.
  (is_in_turn, is_shared, is_mirrored) = (rng.below(2) == 0, rng.below(2) == 0, rng.below(2) == 0)
  places = List.filled_by(1 + rng.below(size / 50), _ => rng.below(size)).sorted()
  for turn, at in places {
    is_up = if is_in_turn and rng.below(20) > 0 { turn % 2 == 0 } else { rng.below(5) < 2 }
    step: Percent = if rng.below(30) == 0 { Percent.units(rng.below(2_000_000)) } else { 0.01 }
    for column, edit levels in columns {
      if not is_shared and rng.below(2) == 0 { continue }
      levels[at] = if is_up != (is_mirrored and column == 1) { 10 + step } else { 10 - step }
    }
  }

  columns
}

// The server allows 1,000 steps for each reading of the largest trace.
test "a quiet trace gets its true answer in a few steps for each reading" {
  set_time_limit(2m)
  var rng = random.new(each(0..300))
  columns = quiet_columns(edit rng, 1_500)
  all: List<Size> = List.filled_by(columns.size, column => column)
  expect search(trace_of(1, columns), all, [0, 0, 0], budget: 20 * 1_500)
    == longest_by_growing(columns)
}

test "a drifting trace takes a few steps for each reading" {
  levels: List<Level> = List.filled_by(2_000, i => Percent.units(500_000_000 + i * 10_000))
  expect search(trace_of(1, [levels]), [0], budget: 20_000) == Run { first: 1_896, last: 1_999 }
}

test "the search fails when its budget runs out, and doesn't guess" {
  seesaw: List<Level> = List.filled_by(201, i => if i % 2 == 0 { 4.99499999 } else { 5.00499999 })
  sample = trace_of(1, [copy seesaw[..200], copy seesaw[1..]])
  expect search(sample, [0, 1], budget: 2_000) fails OutOfSteps {}
  expect search(sample, [0, 1], budget: 200 * 200) == Run { first: 199, last: 199 }

  // Looking off target doesn't spend the budget on those same runs again.
  expect search(sample, [0, 1], [5, 5], :off_target, budget: 0) is none
}
