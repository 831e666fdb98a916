// Decides whether a trace has settled on its target for long enough to be certified.
import ./fill { Share }
import ./search { Blocks, Side }
import ./stretch { Stretch, Window, required_seconds }
import ./target { covers, is_sample }
import ./trace { Trace }

// This is about five seconds of work, and many times what the largest noisy trace takes.
pub const max_search_steps = 100_000_000

pub type Verdict = settled(Window) | refused(Refusal)

pub data Refusal {
  // None if every reading is off target or has a negative level.
  longest: Stretch?,

  // None if nothing drifted, and the trace is only too short or is cut up by gaps.
  drifting: Text?,
  has_gap: Bool,

  // What would have been certified if the target were ignored.
  settled_off_target: Window?,
}

pub fn judge(trace: Trace, target: Map<Text, Share>, budget: Size = max_search_steps) -> Verdict {
  require not trace.readings.is_empty()

  claim if succeeds and result is :settled(found) {
    found.seconds >= 180 and stretch.is_settled_in(found, trace) and is_sample(found, target)
  }

  claim if succeeds and result is :refused(refusal) and refusal.longest is some(found) {
    found.seconds < 180 and stretch.is_settled_in(found, trace) and is_sample(found, target)
  }

  claim if succeeds and result is :refused(refusal) and refusal.settled_off_target is some(found) {
    found.seconds >= 180 and stretch.is_settled_in(found, trace)
  }

  shares = trace.components.map(name => target.get(name) else panic("a component has no target"))
  blocks = Blocks(trace, shares)
  var steps_left = budget
  longest = longest_stretch(trace, blocks, :on_target, edit steps_left)
  if longest is some(found) {
    if not covers(target, found) { panic("the search's run is off target") }
    if found.seconds >= required_seconds { return :settled(found) }
  }

  // No run on target is long enough, so only the others need to be searched for one that is.
  off_target = longest_stretch(trace, blocks, :off_target, edit steps_left)
  :refused(Refusal {
    longest,
    drifting: drifting_component(trace, blocks, edit steps_left),
    has_gap: blocks.spans_gap(blocks.whole),
    settled_off_target: if off_target is some(found) { Window.of(found) } else { none },
  })
}

// The search only proposes a run. What's reported of it is measured again, from the readings.
fn longest_stretch(trace: Trace, blocks: Blocks, side: Side, edit steps_left: Size) -> Stretch? {
  proved require identical(blocks.trace, trace)

  claim if succeeds and result is some(found) { stretch.is_settled_in(found, trace) }

  every_column: List<Size> = List.filled_by(trace.components.size, column => column)
  run = try blocks.longest_run(every_column, side, edit steps_left)
  stretch.measure(trace, run.first, run.last) else panic("the search's run didn't hold")
}

// Returns the component that, taken alone, held on its target for the shortest time at its best.
// It's none if each held for as long as the gaps allowed.
fn drifting_component(trace: Trace, blocks: Blocks, edit steps_left: Size) -> Text? {
  proved require identical(blocks.trace, trace)

  var drifting: Text? = none, shortest = trace.longest_without_gap()
  for column, name in trace.components {
    run = blocks.longest_run([column], :on_target, edit steps_left) else return name
    if blocks.seconds(run) < shortest { (drifting, shortest) = (name, blocks.seconds(run)) }
  }

  drifting
}
