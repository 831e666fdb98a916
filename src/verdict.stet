// Decides whether a trace has settled for long enough to be certified.
import ./search { Blocks }
import ./stretch { Stretch }
import ./trace { Seconds, Trace }

pub const required_seconds: Seconds = 180

// `longest` is none if every reading has a negative level. `drifting` is none if nothing drifted,
// and the trace is only too short.
pub type Verdict = settled(Stretch) | unsettled(longest: Stretch?, drifting: Text?)

pub fn judge(trace: Trace) -> Verdict {
  require not trace.readings.is_empty()

  claim if result is :settled(found) {
    found.seconds >= 180 and stretch.is_settled_in(found, trace)
  }

  claim if result is :unsettled(some(found), _) {
    found.seconds < 180 and stretch.is_settled_in(found, trace)
  }

  blocks = Blocks(trace)
  longest = longest_stretch(trace, blocks)
  if longest is some(found) and found.seconds >= required_seconds { return :settled(found) }
  :unsettled(longest, drifting_component(trace, blocks))
}

// The search only proposes a run. What's reported of it is measured again, from the readings.
fn longest_stretch(trace: Trace, blocks: Blocks) -> Stretch? {
  claim if result is some(found) { stretch.is_settled_in(found, trace) }

  run = try blocks.longest_run(List.filled_by(trace.components.size, column => column))
  stretch.measure(trace, run.first, run.last) else panic("the search's run didn't hold")
}

// Returns the component that, taken alone, held for the shortest time at its best.
fn drifting_component(trace: Trace, blocks: Blocks) -> Text? {
  var drifting: Text? = none, shortest = blocks.seconds(blocks.whole)
  for column, name in trace.components {
    run = blocks.longest_run([column]) else return name
    if blocks.seconds(run) < shortest { (drifting, shortest) = (name, blocks.seconds(run)) }
  }

  drifting
}
