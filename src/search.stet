// Finds the longest run of readings in which some components held, on or off their target. A run
// never spans a gap.
//
// A sliding window would miss some. The limit is 0.2% of the run's own mean, so a run can hold
// even though a part of it doesn't. This search takes the runs in groups instead, with their starts
// in one block of readings and their ends in another. It drops a group if none of its runs could
// hold or be the longest, and otherwise it splits a block.
//
// That takes a few steps for each reading. But components that keep taking turns to miss the limit
// can take a step for each pair of turns, so the caller gives it a budget.
must only panic explicitly

import ./blocks { Blocks, marks_off_target }
import ./bounds { rules_out }
import ./floats { holds }
import ./group { Group }
import ./marks { Marks }
import ./mix { Summary }
import ./question { Question, is_matched }
import ./run { Run }
import ./settling
import ./trace { Trace }

// The budget ran out before the search knew its answer.
pub data OutOfSteps {}

// Of equally long runs, it returns the latest.
pub fn longest_run(blocks: Blocks, question: Question, edit steps_left: Size) -> Run? {
  proved require question.fits(blocks.trace)

  claim if succeeds and result is some(run) { question.admits(blocks, run.first, run.last) }
  claim if succeeds {
    question.has_none_better(blocks, result, blocks.whole, blocks.whole)
  }

  spec most_steps = blocks.trace.readings.size * blocks.trace.readings.size
  claim if succeeds {
    old steps_left - steps_left <= most_steps
  } else {
    old steps_left < most_steps
  }

  var search = Search {
    blocks,
    question,
    off_target: blocks.off_target_in(question.compared),
    steps_left,
    looks_left: steps_left / 4,
  }

  search.within(blocks.whole)
  steps_left = search.steps_left
  search.best
}

type Search {
  blocks: read Blocks,
  question: Question,
  off_target: Marks,
  steps_left: Size,

  // Limits the work of ruling runs out by their surplus, to a small part of what the steps may
  // take.
  looks_left: Size,
  best: Run? = none,
}
  claim @question.fits(@blocks.trace)
  claim marks_off_target(@off_target, @blocks.trace, @blocks.shares, @question.compared)
  claim if @best is some(run) { @question.admits(@blocks, run.first, run.last) }

spec fn Search.has_tried(self, starts: Run, ends: Run) -> Bool {
  @question.has_none_better(@blocks, @best, starts, ends)
}

// Whether this is the same search as `earlier`, and its best is no worse.
spec fn Search.follows(self, earlier: Search) -> Bool {
  identical(@blocks, earlier.blocks)
    and @question == earlier.question
    and if earlier.best is some(run) { is_matched(@blocks.trace, @best, run.first, run.last) }
}

// Tries the runs that lie within `block`.
fn Search.within(edit self, block: Run) {
  proved require @blocks.has_block(block)

  claim if succeeds { @follows(old self) and @has_tried(block, block) }

  spec most_steps = block.size() * (block.size() - 1)
  claim if succeeds {
    old @steps_left - @steps_left <= most_steps
  } else {
    old @steps_left < most_steps
  }

  decreases block.last - block.first

  if not @is_worth_trying(block) { return }
  if not @is_barred(block)
      and holds(
        @blocks.summary(block),
        @question.columns,
        proof_only(@blocks.trace),
        proof_only(block),
      ) {
    proof ranks_over_its_parts(@blocks.trace, block)
    @best = block
  } else if block.size() > 1 {
    (early, late) = @blocks.parts(block)
    @across(early, Summary.empty(), late)

    // allow(deep-input): each call halves the block's changes, or its readings if it has none.
    @within(late)
    @within(early)
  }
}

// Tries the runs that start in `starts` and end in `ends`. `core` has the readings in between.
fn Search.across(edit self, starts: Run, core: Summary, ends: Run) {
  proved require @blocks.has_block(starts) and @blocks.has_block(ends)
  proved require core.describes(@blocks.trace, starts.last + 1, ends.first)

  claim if succeeds { @follows(old self) and @has_tried(starts, ends) }

  spec most_steps = 2 * starts.size() * ends.size() - 1
  claim if succeeds {
    old @steps_left - @steps_left <= most_steps
  } else {
    old @steps_left < most_steps
  }

  decreases starts.last - starts.first + ends.last - ends.first

  widest = Run { first: starts.first, last: ends.last }
  narrowest = Run { first: starts.last, last: ends.first }
  if not @is_worth_trying(widest) or @is_barred(narrowest) { return }
  if @steps_left == 0 { fail OutOfSteps {} }
  @steps_left -= 1

  spec trace = @blocks.trace
  group = Group(@blocks, starts, core, ends)
  if not @is_barred(widest)
      and holds(group.outer, @question.columns, proof_only(trace), proof_only(widest)) {
    proof ranks_over_its_parts(trace, widest)
    @best = widest
    return
  }

  if widest == narrowest or rules_out(group, @question.columns, edit @looks_left) { return }

  // The block with more changes is split first, and otherwise the larger.
  if (@blocks.changes_in(starts), starts.size()) > (@blocks.changes_in(ends), ends.size()) {
    (early, late) = @blocks.parts(starts)

    // allow(deep-input): each call halves one block's changes, or its readings if it has none.
    @across(early, @blocks.prepend(late, core), ends)
    @across(late, core, ends)
  } else {
    (early, late) = @blocks.parts(ends)
    @across(starts, @blocks.append(core, early), late)
    @across(starts, core, early)
  }
}

// Whether `run` can't be the answer, however well it held. Nor then can any run that contains it.
fn Search.is_barred(self, run: Run) -> Bool {
  proved require run.last <= @blocks.whole.last

  claim result
    == not (settling.is_unbroken(@blocks.trace, run.first, run.last + 1)
      and (@question.side is :off_target or @is_near(run.first, run.last)))
  claim if result {
    every first in 0..=run.first {
      every last in run.last..=@blocks.whole.last { not @question.admits(@blocks, first, last) }
    }
  }

  @blocks.spans_gap(run) or (@question.side is :on_target and @off_target.any_in(run))
}

spec fn Search.is_near(self, first: Int, last: Int) -> Bool {
  settling.all_near(@blocks.trace, @blocks.shares, @question.compared, first, last + 1)
}

// Returns false only if neither `run` nor any run within it can be the answer.
fn Search.is_worth_trying(self, run: Run) -> Bool {
  proved require run.last <= @blocks.whole.last

  claim result or @has_tried(run, run)
  claim if result { not is_matched(@blocks.trace, @best, run.first, run.last) }
  claim if result and @question.side is :off_target { not @is_near(run.first, run.last) }

  proof ranks_over_its_parts(@blocks.trace, run)
  @beats_best(run) and (@question.side is :on_target or @off_target.any_in(run))
}

fn Search.beats_best(self, run: Run) -> Bool {
  proved require run.last <= @blocks.whole.last

  claim result != is_matched(@blocks.trace, @best, run.first, run.last)

  best = @best else return true
  (@blocks.seconds(run), run.last) > (@blocks.seconds(best), best.last)
}

proof fn ranks_over_its_parts(trace: Trace, run: Run) {
  require run.last < trace.readings.size

  claim every first in run.first..=run.last {
    every last in first..=run.last { is_matched(trace, run, first, last) }
  }
}
