// Decides whether a trace has settled on its target for long enough to be certified.
must only panic explicitly

part proofs/verdict

import ./fill { Share }
import ./search { Blocks, Run, Side }
import ./settling { best_alone, duration, is_of, is_settled }
import ./stretch { Stretch, Window, required_seconds }
import ./target { is_sample }
import ./trace { Trace }

// This is about five seconds of work, and many times what the largest noisy trace takes.
pub const max_search_steps = 100_000_000

pub type Verdict = settled(Window) | refused(Refusal)

pub data Refusal {
  // None if every reading is off target or has a negative level.
  longest: Stretch?,

  // None if nothing drifted, and the trace is only too short or is cut up by gaps.
  drifting: Text?,
  has_gap: Bool,

  // What would have been certified if the target were ignored.
  settled_off_target: Window?,
}

pub fn judge(trace: Trace, target: Map<Text, Share>, budget: Size = max_search_steps) -> Verdict {
  require not trace.readings.is_empty()

  claim if succeeds and result is :settled(found) {
    found.seconds >= 180 and stretch.is_settled_in(found, trace) and is_sample(found, target)
  }

  claim if succeeds and result is :refused(refusal) and refusal.longest is some(found) {
    found.seconds < 180 and stretch.is_settled_in(found, trace) and is_sample(found, target)
  }

  claim if succeeds and result is :refused(refusal) and refusal.settled_off_target is some(found) {
    found.seconds >= 180 and stretch.is_settled_in(found, trace)
  }

  // A trace that held on target for three minutes is never refused, and no other is certified.
  claim if succeeds { (result is :settled(_)) == can_certify(trace, target) }

  claim if succeeds and result is :settled(found) { is_longest(found, trace, target) }
  claim if succeeds and result is :refused(refusal) { is_longest(refusal.longest, trace, target) }

  // If it held for three minutes on any gas, the refusal has the longest such stretch.
  claim if succeeds and result is :refused(refusal) {
    every from in 0..trace.readings.size {
      every to in 0..=trace.readings.size {
        if is_settled(trace, from, to) and duration(trace, from, to) >= 180_000_000 {
          refusal.settled_off_target is some(found) and is_as_long(found, trace, from, to)
        }
      }
    }
  }

  claim if succeeds and result is :refused(refusal) {
    is_to_blame(refusal.drifting, trace, target)
      and refusal.has_gap != settling.is_unbroken(trace, 0, trace.readings.size)
  }

  // It never gives up on 2,000 readings, nor on 10,000 if they can be certified.
  claim if budget >= max_search_steps and trace.readings.size <= 2_000 { succeeds }
  claim if budget >= max_search_steps
      and trace.readings.size <= 10_000
      and can_certify(trace, target) {
    succeeds
  }

  shares = trace.components.map(name => target.get(name) else panic("a component has no target"))
  blocks = Blocks(trace, shares)
  var steps_left = budget
  longest = longest_stretch(trace, proof_only(target), blocks, :on_target, edit steps_left)
  if longest is some(found) {
    proof is_sample_if_of(found, trace, target)
    if found.seconds >= required_seconds { return :settled(found) }
  }

  // No run on target is long enough, so only the others need to be searched for one that is.
  off_target = longest_stretch(trace, proof_only(target), blocks, :off_target, edit steps_left)
  :refused(Refusal {
    longest,
    drifting: drifting_component(trace, proof_only(target), blocks, edit steps_left),
    has_gap: blocks.spans_gap(blocks.whole),
    settled_off_target: if off_target is some(found) { Window.of(found) } else { none },
  })
}

pub spec fn can_certify(trace: Trace, target: Map<Text, Share>) -> Bool {
  any from in 0..trace.readings.size {
    any to in 0..=trace.readings.size {
      is_settled(trace, from, to)
        and is_of(trace, target, from, to)
        and duration(trace, from, to) >= 180_000_000
    }
  }
}

// Whether no run that settled on target is longer than `found`, or as long and later.
pub spec fn is_longest(found: Stretch?, trace: Trace, target: Map<Text, Share>) -> Bool {
  is_longest_on(:on_target, found, trace, target)
}

spec fn is_longest_on(side: Side, found: Stretch?, trace: Trace, target: Map<Text, Share>) -> Bool {
  every from in 0..trace.readings.size {
    every to in 0..=trace.readings.size {
      if is_settled(trace, from, to) and is_of(trace, target, from, to) == (side is :on_target) {
        found is some(longest) and is_as_long(longest, trace, from, to)
      }
    }
  }
}

spec fn is_as_long(found: Stretch, trace: Trace, from: Int, to: Int) -> Bool {
  settling.ranks_over(trace, found.first, found.last + 1, from, to)
}

// What's reported of the search's run is measured from the readings.
fn longest_stretch(
  trace: Trace,
  target: ProofOnly<Map<Text, Share>>,
  blocks: Blocks,
  side: Side,
  edit steps_left: Size,
) -> Stretch? {
  proved require is_for(blocks, trace, target)

  claim if succeeds and result is some(found) { stretch.is_settled_in(found, trace) }
  claim if succeeds and result is some(found) {
    is_of(trace, target, found.first, found.last + 1) == (side is :on_target)
  }

  claim if succeeds { is_longest_on(side, result, trace, target) }
  claim if succeeds and result is some(found) { is_settled(trace, found.first, found.last + 1) }

  spec most_steps = trace.readings.size * trace.readings.size
  claim if succeeds {
    old steps_left - steps_left <= most_steps
  } else {
    old steps_left < most_steps
  }

  every_column: List<Size> = List.filled_by(trace.components.size, column => column)
  proof qualifies_if_settled(blocks, trace, target, every_column, side)
  run = try blocks.longest_run(every_column, side, edit steps_left)
  stretch.measure(trace, run.first, run.last) else never
}

spec fn is_for(blocks: Blocks, trace: Trace, target: Map<Text, Share>) -> Bool {
  identical(blocks.trace, trace) and every column in 0..trace.components.size {
    target.get(trace.components[column]) == blocks.shares[column]
  }
}

// Whether `drifting` is the first of the components that, taken alone, held on target for the
// shortest time at their best. It's none if each held for as long as the gaps allowed.
spec fn is_to_blame(drifting: Text?, trace: Trace, target: Map<Text, Share>) -> Bool {
  allowed = best_alone(trace, target, none)
  name = drifting else return every column in 0..trace.components.size {
    best_alone(trace, target, column) >= allowed
  }

  any column in 0..trace.components.size {
    trace.components[column] == name and is_worst(column, trace.components.size, trace, target)
  }
}

// Whether the component in `column` is that one, of those before `end`.
spec fn is_worst(column: Int, end: Int, trace: Trace, target: Map<Text, Share>) -> Bool {
  own = best_alone(trace, target, column)
  own < best_alone(trace, target, none)
    and (every other in 0..column { own < best_alone(trace, target, other) })
    and every other in column..end { own <= best_alone(trace, target, other) }
}

fn drifting_component(
  trace: Trace,
  target: ProofOnly<Map<Text, Share>>,
  blocks: Blocks,
  edit steps_left: Size,
) -> Text? {
  proved require is_for(blocks, trace, target)

  spec most_steps = trace.readings.size * trace.readings.size
  claim if succeeds {
    is_to_blame(result, trace, target)
  } else {
    old steps_left < trace.components.size * most_steps
  }

  var drifting: Text? = none, shortest = trace.longest_without_gap()
  proof is_best_without_gap(shortest.units, trace, target)
  spec var worst = 0
  for column, name in trace.components {
    invariant old steps_left - steps_left <= column * most_steps
    invariant 0 <= shortest.units <= best_alone(trace, target, none)
    invariant every other in 0..column { shortest.units <= best_alone(trace, target, other) }
    invariant if drifting is some(blamed) {
      0 <= worst < column
        and trace.components[worst] == blamed
        and shortest.units == best_alone(trace, target, worst)
        and is_worst(worst, column, trace, target)
    } else {
      shortest.units == best_alone(trace, target, none)
    }

    longest = blocks.longest_run([column], :on_target, edit steps_left)
    proof is_best_alone(longest, blocks, trace, target, column)
    run = longest else return name
    spec worst = if blocks.seconds(run) < shortest { column } else { worst }
    if blocks.seconds(run) < shortest { (drifting, shortest) = (name, blocks.seconds(run)) }
  }

  drifting
}
