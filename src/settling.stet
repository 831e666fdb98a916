// The rules for a settled run of readings, in the requirements' words. Only claims use these, so
// they share nothing with the code. A run is the readings from `from` up to, but not including,
// `to`. Levels are counted in their last place.
import ./fill { Share }
import ./trace { Trace }

// Whether there's such a run, it has no gap, and every component held in it.
pub spec fn is_settled(trace: Trace, from: Int, to: Int) -> Bool {
  0 <= from < to <= trace.readings.size
    and is_unbroken(trace, from, to)
    and every column in 0..trace.components.size { held(trace, column, from, to) }
}

// Whether no reading of the run is off target.
pub spec fn is_of(trace: Trace, target: Map<Text, Share>, from: Int, to: Int) -> Bool {
  every column in 0..trace.components.size { stayed_near(trace, target, column, from, to) }
}

pub spec fn stayed_near(
  trace: Trace,
  target: Map<Text, Share>,
  column: Int,
  from: Int,
  to: Int,
) -> Bool {
  0 <= column < trace.components.size
    and target.get(trace.components[column]) is some(share)
    and every at in from..to { is_near(level(trace, column, at), share.units) }
}

// Where a component's own stretch may lie: only where no reading is off target, or also where
// another component is.
pub type Scope = sample | any_gas

// Whether there's such a run in `scope`, it has no gap, and the component in `column` held on its
// own target in it. With no column, it only has to be in `scope` and have no gap.
pub spec fn held_alone(
  trace: Trace,
  target: Map<Text, Share>,
  scope: Scope,
  column: Int?,
  from: Int,
  to: Int,
) -> Bool {
  0 <= from < to <= trace.readings.size
    and is_unbroken(trace, from, to)
    and (scope is :any_gas or is_of(trace, target, from, to))
    and if column is some(own) {
      held(trace, own, from, to) and stayed_near(trace, target, own, from, to)
    }
}

// How long the longest such run lasted, or -1 if there's none.
pub spec fn best_alone(trace: Trace, target: Map<Text, Share>, scope: Scope, column: Int?) -> Int {
  best_ending_by(trace, target, scope, column, trace.readings.size)
}

pub spec fn best_ending_by(
  trace: Trace,
  target: Map<Text, Share>,
  scope: Scope,
  column: Int?,
  end: Int,
) -> Int {
  opaque

  claim result >= -1
  claim every from in 0..end {
    every to in 0..=end {
      if held_alone(trace, target, scope, column, from, to) { duration(trace, from, to) <= result }
    }
  }

  claim result == -1 or any from in 0..end {
    any to in 0..=end {
      held_alone(trace, target, scope, column, from, to) and duration(trace, from, to) == result
    }
  }

  decreases max(end, 0)

  if end <= 0 { return -1 }
  max(
    best_ending_by(trace, target, scope, column, end - 1),
    best_ending_at(trace, target, scope, column, end, end),
  )
}

// The same, of the runs that end at `to` and start before `start`.
pub spec fn best_ending_at(
  trace: Trace,
  target: Map<Text, Share>,
  scope: Scope,
  column: Int?,
  start: Int,
  to: Int,
) -> Int {
  opaque

  claim result >= -1
  claim every from in 0..start {
    if held_alone(trace, target, scope, column, from, to) { duration(trace, from, to) <= result }
  }

  claim result == -1 or any from in 0..start {
    held_alone(trace, target, scope, column, from, to) and duration(trace, from, to) == result
  }

  decreases max(start, 0)

  if start <= 0 { return -1 }
  own = if held_alone(trace, target, scope, column, start - 1, to) {
    duration(trace, start - 1, to)
  } else {
    -1
  }

  max(best_ending_at(trace, target, scope, column, start - 1, to), own)
}

// Whether the component's highest and lowest readings differ by at most 0.2% of its mean.
pub spec fn held(trace: Trace, column: Int, from: Int, to: Int) -> Bool {
  spread(trace, column, from, to) * 1_000 * (to - from) <= total(trace, column, from, to) * 2
}

pub spec fn all_held(trace: Trace, columns: [Size], from: Int, to: Int) -> Bool {
  every column in columns { held(trace, column, from, to) }
}

pub spec fn spread(trace: Trace, column: Int, from: Int, to: Int) -> Int {
  highest(trace, column, from, to) - lowest(trace, column, from, to)
}

// Whether each of `columns` was within 10% of its share throughout, unless that's 0.
pub spec fn all_near(trace: Trace, shares: [Share], columns: [Size], from: Int, to: Int) -> Bool {
  every at in from..to { is_near_at(trace, shares, columns, at) }
}

pub spec fn is_near_at(trace: Trace, shares: [Share], columns: [Size], at: Int) -> Bool {
  every column in columns {
    column < shares.size and is_near(level(trace, column, at), shares[column].units)
  }
}

pub spec fn is_near(units: Int, share: Int) -> Bool {
  share == 0 or share * 90 <= units * 100 <= share * 110
}

// In microseconds.
pub spec fn duration(trace: Trace, from: Int, to: Int) -> Int {
  micros(trace, to - 1) - micros(trace, from)
}

// Whether the first run lasted longer than the second, or as long and didn't end before it.
pub spec fn ranks_over(trace: Trace, from: Int, to: Int, other_from: Int, other_to: Int) -> Bool {
  (own, other) = (duration(trace, from, to), duration(trace, other_from, other_to))
  own > other or (own == other and to >= other_to)
}

pub spec fn is_unbroken(trace: Trace, from: Int, to: Int) -> Bool {
  every at in from..to - 1 { not has_gap_after(trace, at) }
}

pub spec fn has_gap_after(trace: Trace, at: Int) -> Bool {
  micros(trace, at + 1) - micros(trace, at) > 60_000_000
}

pub spec fn micros(trace: Trace, at: Int) -> Int {
  if 0 <= at < trace.readings.size { trace.readings[at].time.units } else { 0 }
}

pub spec fn level(trace: Trace, column: Int, at: Int) -> Int {
  claim result.abs() <= 10_000_000_000

  if 0 <= at < trace.readings.size and 0 <= column < trace.readings[at].levels.size {
    trace.readings[at].levels[column].units
  } else {
    0
  }
}

pub spec fn total(trace: Trace, column: Int, from: Int, to: Int) -> Int {
  claim if from <= to { result.abs() <= 10_000_000_000 * (to - from) }
  decreases max(to - from, 0)

  if to <= from {
    0
  } else {
    total(trace, column, from, to - 1) + level(trace, column, to - 1)
  }
}

pub spec fn highest(trace: Trace, column: Int, from: Int, to: Int) -> Int {
  claim result.abs() <= 10_000_000_000
  claim every at in from..to { level(trace, column, at) <= result }
  claim from >= to or any at in from..to { level(trace, column, at) == result }
  decreases max(to - from, 0)

  last = level(trace, column, to - 1)
  if to - from <= 1 { last } else { max(highest(trace, column, from, to - 1), last) }
}

pub spec fn lowest(trace: Trace, column: Int, from: Int, to: Int) -> Int {
  claim result.abs() <= 10_000_000_000
  claim every at in from..to { level(trace, column, at) >= result }
  claim from >= to or any at in from..to { level(trace, column, at) == result }
  decreases max(to - from, 0)

  last = level(trace, column, to - 1)
  if to - from <= 1 { last } else { min(lowest(trace, column, from, to - 1), last) }
}

pub proof fn splits(trace: Trace, column: Int, from: Int, middle: Int, to: Int) {
  require from <= middle <= to

  claim total(trace, column, from, to)
    == total(trace, column, from, middle) + total(trace, column, middle, to)

  claim if from < middle < to {
    highest(trace, column, from, to)
        == max(highest(trace, column, from, middle), highest(trace, column, middle, to))
      and lowest(trace, column, from, to)
        == min(lowest(trace, column, from, middle), lowest(trace, column, middle, to))
  }

  decreases to - middle

  if middle < to { splits(trace, column, from, middle, to - 1) }
}

pub proof fn total_is_between(trace: Trace, column: Int, from: Int, to: Int, low: Int, high: Int) {
  require from <= to and every at in from..to { low <= level(trace, column, at) <= high }

  claim low * (to - from) <= total(trace, column, from, to) <= high * (to - from)
  decreases to - from

  if from < to { total_is_between(trace, column, from, to - 1, low, high) }
}

pub proof fn time_runs_forward(trace: Trace, early: Int, late: Int) {
  require 0 <= early <= late < trace.readings.size

  claim micros(trace, early) <= micros(trace, late)
  decreases late - early

  if early < late { time_runs_forward(trace, early, late - 1) }
}
