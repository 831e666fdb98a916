// Decides whether a trace has settled on its target for long enough to be certified.
must only panic explicitly

part proofs/verdict

import ./blocks { Blocks }
import ./fill { Share }
import ./question { Question, Side }
import ./run { Run }
import ./search { longest_run }
import ./settling { Scope, best_alone, duration, is_of, is_settled }
import ./stretch { Stretch, Window, required_seconds }
import ./target { is_sample }
import ./trace { Seconds, Trace }

// This is about five seconds of work, and many times what the largest noisy trace takes. A
// refusal can take up to twice as many steps (see `find_cause`).
pub const max_search_steps = 100_000_000

pub type Verdict = settled(Window) | refused(Refusal)

pub data Refusal {
  // None if every reading is off target or has a negative level.
  longest: Stretch?,

  cause: Cause,

  // What would have been certified if the target were ignored.
  settled_off_target: Window?,
}

// Why no stretch on target lasted for three minutes. It's the first of these that applies.
pub type Cause =
  // The component failed to hold while the sample was flowing.
  | drifted(component: Text)
  // None drifted in the sample, but too little of the trace was on target. Of the components taken
  // alone, this one held on its own target for the shortest time.
  | off_target(component: Text)
  | gap
  | too_short

pub fn Cause.component(self) -> Text? {
  match self {
    :drifted(name) | :off_target(name) => name
    :gap | :too_short => none
  }
}

pub fn judge(trace: Trace, target: Map<Text, Share>, budget: Size = max_search_steps) -> Verdict {
  require not trace.readings.is_empty()

  claim if succeeds and result is :settled(found) {
    found.seconds >= 180 and stretch.is_settled_in(found, trace) and is_sample(found, target)
  }

  claim if succeeds and result is :refused(refusal) and refusal.longest is some(found) {
    found.seconds < 180 and stretch.is_settled_in(found, trace) and is_sample(found, target)
  }

  claim if succeeds and result is :refused(refusal) and refusal.settled_off_target is some(found) {
    found.seconds >= 180 and stretch.is_settled_in(found, trace)
  }

  // A trace that held on target for three minutes is never refused, and no other is certified.
  claim if succeeds { (result is :settled(_)) == can_certify(trace, target) }

  claim if succeeds and result is :settled(found) { is_longest(found, trace, target) }
  claim if succeeds and result is :refused(refusal) { is_longest(refusal.longest, trace, target) }

  // If it held for three minutes on any gas, the refusal has the longest such stretch.
  claim if succeeds and result is :refused(refusal) {
    every from in 0..trace.readings.size {
      every to in 0..=trace.readings.size {
        if is_settled(trace, from, to) and duration(trace, from, to) >= 180_000_000 {
          refusal.settled_off_target is some(found) and is_as_long(found, trace, from, to)
        }
      }
    }
  }

  claim if succeeds and result is :refused(refusal) { is_cause(refusal.cause, trace, target) }

  // It never gives up on 2,000 readings, nor on 10,000 if they can be certified.
  claim if budget >= max_search_steps and trace.readings.size <= 2_000 { succeeds }
  claim if budget >= max_search_steps
      and trace.readings.size <= 10_000
      and can_certify(trace, target) {
    succeeds
  }

  shares = trace.components.map(name => target.get(name) else panic("a component has no target"))
  blocks = Blocks(trace, shares)
  var steps_left = budget
  longest = longest_stretch(trace, proof_only(target), blocks, :on_target, edit steps_left)
  if longest is some(found) {
    proof is_sample_if_of(found, trace, target)
    if found.seconds >= required_seconds { return :settled(found) }
  }

  // No run on target is long enough, so only the others need to be searched for one that is.
  off_target = longest_stretch(trace, proof_only(target), blocks, :off_target, edit steps_left)
  :refused(Refusal {
    longest,
    cause: find_cause(trace, proof_only(target), blocks, longest, steps_left),
    settled_off_target: if off_target is some(found) { Window.of(found) } else { none },
  })
}

pub spec fn can_certify(trace: Trace, target: Map<Text, Share>) -> Bool {
  any from in 0..trace.readings.size {
    any to in 0..=trace.readings.size {
      is_settled(trace, from, to)
        and is_of(trace, target, from, to)
        and duration(trace, from, to) >= 180_000_000
    }
  }
}

// Whether no run that settled on target is longer than `found`, or as long and later.
pub spec fn is_longest(found: Stretch?, trace: Trace, target: Map<Text, Share>) -> Bool {
  is_longest_on(:on_target, found, trace, target)
}

spec fn is_longest_on(side: Side, found: Stretch?, trace: Trace, target: Map<Text, Share>) -> Bool {
  every from in 0..trace.readings.size {
    every to in 0..=trace.readings.size {
      if is_settled(trace, from, to) and is_of(trace, target, from, to) == (side is :on_target) {
        found is some(longest) and is_as_long(longest, trace, from, to)
      }
    }
  }
}

spec fn is_as_long(found: Stretch, trace: Trace, from: Int, to: Int) -> Bool {
  settling.ranks_over(trace, found.first, found.last + 1, from, to)
}

// What's reported of the search's run is measured from the readings.
fn longest_stretch(
  trace: Trace,
  target: ProofOnly<Map<Text, Share>>,
  blocks: Blocks,
  side: Side,
  edit steps_left: Size,
) -> Stretch? {
  proved require is_for(blocks, trace, target)

  claim if succeeds and result is some(found) { stretch.is_settled_in(found, trace) }
  claim if succeeds and result is some(found) {
    is_of(trace, target, found.first, found.last + 1) == (side is :on_target)
  }

  claim if succeeds { is_longest_on(side, result, trace, target) }
  claim if succeeds and result is some(found) { is_settled(trace, found.first, found.last + 1) }

  spec most_steps = trace.readings.size * trace.readings.size
  claim if succeeds {
    old steps_left - steps_left <= most_steps
  } else {
    old steps_left < most_steps
  }

  question = Question.of_whole_mix(blocks, side)
  proof admits_if_settled(question, blocks, trace, target)
  run = try longest_run(blocks, question, edit steps_left)
  stretch.measure(trace, run.first, run.last) else never
}

spec fn is_for(blocks: Blocks, trace: Trace, target: Map<Text, Share>) -> Bool {
  identical(blocks.trace, trace) and every column in 0..trace.components.size {
    target.get(trace.components[column]) == blocks.shares[column]
  }
}

// A component only drifted if it failed to hold in the sample. If none did, the one to blame is
// looked for in any gas.
spec fn is_cause(cause: Cause, trace: Trace, target: Map<Text, Share>) -> Bool {
  none_drifted = is_shortest(none, :sample, trace, target)
  none_to_blame = none_drifted and is_shortest(none, :any_gas, trace, target)
  match cause {
    :drifted(name) => is_shortest(name, :sample, trace, target)
    :off_target(name) => none_drifted and is_shortest(name, :any_gas, trace, target)
    :gap => none_to_blame and not settling.is_unbroken(trace, 0, trace.readings.size)
    :too_short => none_to_blame and settling.is_unbroken(trace, 0, trace.readings.size)
  }
}

// Whether `found` is the first of the components that, taken alone, held on target for the shortest
// time at their best. It's none if each held for as long as the gaps and `scope` allowed.
spec fn is_shortest(found: Text?, scope: Scope, trace: Trace, target: Map<Text, Share>) -> Bool {
  allowed = best_alone(trace, target, scope, none)
  name = found else return every column in 0..trace.components.size {
    best_alone(trace, target, scope, column) >= allowed
  }

  any column in 0..trace.components.size {
    trace.components[column] == name
      and is_worst(column, trace.components.size, scope, trace, target)
  }
}

// Whether the component in `column` is that one, of those before `end`.
spec fn is_worst(
  column: Int,
  end: Int,
  scope: Scope,
  trace: Trace,
  target: Map<Text, Share>,
) -> Bool {
  own = best_alone(trace, target, scope, column)
  own < best_alone(trace, target, scope, none)
    and (every other in 0..column { own < best_alone(trace, target, scope, other) })
    and every other in column..end { own <= best_alone(trace, target, scope, other) }
}

// Whether every component held on target in `together`, if there's such a stretch.
spec fn all_held_in(together: Stretch?, trace: Trace, target: Map<Text, Share>) -> Bool {
  if together is some(all) {
    is_settled(trace, all.first, all.last + 1)
      and is_of(trace, target, all.first, all.last + 1)
      and all.seconds.units == duration(trace, all.first, all.last + 1)
  }
}

// Each of the two scopes may take `steps_per_scope`, whatever the other took. On 2,000 readings of
// 16 components, the proof allows each 68 million steps, so one budget wouldn't cover both.
fn find_cause(
  trace: Trace,
  target: ProofOnly<Map<Text, Share>>,
  blocks: Blocks,
  together: Stretch?,
  steps_per_scope: Size,
) -> Cause {
  proved require is_for(blocks, trace, target) and all_held_in(together, trace, target)

  if shortest_component(trace, target, blocks, together, :sample, steps_per_scope) is some(name) {
    return :drifted(name)
  }

  if shortest_component(trace, target, blocks, together, :any_gas, steps_per_scope) is some(name) {
    return :off_target(name)
  }

  if blocks.spans_gap(blocks.whole) { :gap } else { :too_short }
}

fn shortest_component(
  trace: Trace,
  target: ProofOnly<Map<Text, Share>>,
  blocks: Blocks,
  together: Stretch?,
  scope: Scope,
  budget: Size,
) -> Text? {
  proved require is_for(blocks, trace, target) and all_held_in(together, trace, target)

  spec most_steps = trace.readings.size * trace.readings.size
  claim if succeeds {
    is_shortest(result, scope, trace, target)
  } else {
    budget < (trace.components.size + 1) * most_steps
  }

  var steps_left = budget, found: Text? = none
  var shortest = try longest_alone(trace, target, blocks, scope, none, edit steps_left)

  // If they all held for that long at once, there's no need to search for each.
  if together is some(all) and all.seconds == shortest {
    prove every column in 0..trace.components.size {
      settling.held_alone(trace, target, scope, column, all.first, all.last + 1)
    }

    return none
  }

  spec var worst = 0
  for column, name in trace.components {
    invariant budget - steps_left <= (column + 1) * most_steps
    invariant 0 <= shortest.units <= best_alone(trace, target, scope, none)
    invariant every other in 0..column { shortest.units <= best_alone(trace, target, scope, other) }
    invariant if found is some(blamed) {
      0 <= worst < column
        and trace.components[worst] == blamed
        and shortest.units == best_alone(trace, target, scope, worst)
        and is_worst(worst, column, scope, trace, target)
    } else {
      shortest.units == best_alone(trace, target, scope, none)
    }

    own = longest_alone(trace, target, blocks, scope, column, edit steps_left) else return name
    spec worst = if own < shortest { column } else { worst }
    if own < shortest { (found, shortest) = (name, own) }
  }

  found
}

// How long the component in `column` held at its best. With no column, it's how long any could
// have.
fn longest_alone(
  trace: Trace,
  target: ProofOnly<Map<Text, Share>>,
  blocks: Blocks,
  scope: Scope,
  column: Size?,
  edit steps_left: Size,
) -> Seconds? {
  proved require is_for(blocks, trace, target)
  proved require if column is some(own) { own < trace.components.size }

  claim if succeeds {
    (result?.units else -1) == best_alone(trace, target, scope, column)
  }

  claim if succeeds and result is some(seconds) { seconds >= 0 }

  spec most_steps = trace.readings.size * trace.readings.size
  claim if succeeds {
    old steps_left - steps_left <= most_steps
  } else {
    old steps_left < most_steps
  }

  columns: List<Size> = if column is some(own) { [own] } else { [] }
  compared = if scope is :sample { blocks.every_column } else { columns }
  question = Question { columns, compared, side: :on_target }
  longest = longest_run(blocks, question, edit steps_left)
  proof is_best_alone(longest, question, blocks, trace, target, scope, column)
  longest.map(run => blocks.seconds(run))
}
