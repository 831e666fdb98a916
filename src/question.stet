// What a search is asked for, and what counts as its answer.
import ./blocks { Blocks }
import ./run { Run }
import ./settling
import ./trace { Trace }

// A run is off target if any of its readings is.
pub type Side = on_target | off_target

// Asks for the longest run without a gap in which the components in `columns` held, and those in
// `compared` were on that `side` of the target.
pub data Question { columns: List<Size>, compared: List<Size>, side: Side }

// Every component has to hold, and each is compared with the target.
pub fn Question.of_whole_mix(blocks: Blocks, side: Side) -> Question {
  Question { columns: blocks.every_column, compared: blocks.every_column, side }
}

// Whether the trace has each component that's asked about.
pub spec fn Question.fits(self, trace: Trace) -> Bool {
  (every column in @columns { column < trace.components.size })
    and every column in @compared { column < trace.components.size }
}

// Whether the run from `first` through `last` is of the kind that's asked for.
pub spec fn Question.admits(self, blocks: Blocks, first: Int, last: Int) -> Bool {
  0 <= first <= last < blocks.trace.readings.size
    and settling.is_unbroken(blocks.trace, first, last + 1)
    and settling.all_held(blocks.trace, @columns, first, last + 1)
    and settling.all_near(blocks.trace, blocks.shares, @compared, first, last + 1)
      == (@side is :on_target)
}

// Whether `best` is as good as each such run that starts in `starts` and ends in `ends`.
pub spec fn Question.has_none_better(
  self,
  blocks: Blocks,
  best: Run?,
  starts: Run,
  ends: Run,
) -> Bool {
  every first in starts.first..=starts.last {
    every last in ends.first..=ends.last {
      if @admits(blocks, first, last) { is_matched(blocks.trace, best, first, last) }
    }
  }
}

// Whether there's a `best`, and the run from `first` through `last` is no better.
pub spec fn is_matched(trace: Trace, best: Run?, first: Int, last: Int) -> Bool {
  best is some(run) and settling.ranks_over(trace, run.first, run.last + 1, first, last + 1)
}
