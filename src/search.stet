// Finds the longest run of readings in which some components held.
//
// A sliding window would miss some. The limit is 0.2% of the run's own mean, so a run can hold
// even though a part of it doesn't. This search takes the runs in groups instead, with their starts
// in one block of readings and their ends in another. It drops a group if none of its runs could
// hold or be the longest, and otherwise it halves a block.
//
// That takes a few steps for each reading. But a pattern that repeats exactly at the limit can take
// a step for each run, so the caller gives it a budget.
import ./mix { Summary }
import ./stretch { spreads_per_value }
import ./trace { Seconds, Trace }

// The readings from `first` through `last`.
pub data Run { first: Size, last: Size } where first <= last

fn Run.size(self) -> Int { @last - @first + 1 }

fn Run.middle(self) -> Size { (@first + @last) / 2 }

fn Run.halves(self) -> (Run, Run) {
  require @first < @last

  (Run { first: @first, last: @middle() }, Run { first: @middle() + 1, last: @last })
}

// A trace, with a summary of each block. The blocks are the whole trace, its halves, their halves
// and so on. No two blocks are split at the same place, so `summaries` is indexed by their middles.
pub type Blocks { trace: read Trace, pub readonly whole: Run, summaries: List<Summary> }

pub fn Blocks.new(trace: Trace) -> Blocks {
  require not trace.readings.is_empty()

  whole = Run { first: 0, last: trace.readings.size - 1 }
  var blocks = Blocks { trace, whole, summaries: List.filled(whole.last, Summary.empty()) }
  blocks.summarize(whole)
  blocks
}

fn Blocks.summarize(edit self, block: Run) {
  if block.size() == 1 { return }
  (early, late) = block.halves()

  // allow(may-not-terminate): each call halves the block.
  @summarize(early)
  @summarize(late)
  @summaries[block.middle()] = @summary(early).join(@summary(late))
}

fn Blocks.summary(self, block: Run) -> Summary {
  if block.size() == 1 { return Summary.of(@trace.readings[block.first].levels) }
  @summaries[block.middle()]
}

pub fn Blocks.seconds(self, run: Run) -> Seconds {
  @trace.readings[run.last].time - @trace.readings[run.first].time
}

// The budget ran out before the search knew its answer.
pub data OutOfSteps {}

// Returns the run that lasted longest, of those in which all of `columns` held. Of equally long
// ones, it's the latest.
pub fn Blocks.longest_run(self, columns: [Size], edit steps_left: Size) -> Run? {
  var search = Search { blocks: self, columns, steps_left }
  search.within(@whole)
  steps_left = search.steps_left
  search.best
}

type Search { blocks: read Blocks, columns: [Size], steps_left: Size, best: Run? = none }

// Tries the runs that lie within `block`.
fn Search.within(edit self, block: Run) {
  if not @beats_best(block) { return }
  if holds(@blocks.summary(block), @columns) {
    @best = block
  } else if block.size() > 1 {
    (early, late) = block.halves()
    @across(early, Summary.empty(), late)

    // allow(may-not-terminate): each call halves the block.
    @within(late)
    @within(early)
  }
}

// Tries the runs that start in `starts` and end in `ends`. `core` has the readings in between.
fn Search.across(edit self, starts: Run, core: Summary, ends: Run) {
  widest = Run { first: starts.first, last: ends.last }
  if not @beats_best(widest) { return }
  if @steps_left == 0 { fail OutOfSteps {} }
  @steps_left -= 1

  outer = @blocks.summary(starts).join(core).join(@blocks.summary(ends))
  if holds(outer, @columns) {
    @best = widest
    return
  }

  if not could_hold(core, outer, @columns) { return }
  if starts.size() > ends.size() {
    (early, late) = starts.halves()

    // allow(may-not-terminate): each call halves one of the two blocks.
    @across(early, core.join(@blocks.summary(late)), ends)
    @across(late, core, ends)
  } else if ends.size() > 1 {
    (early, late) = ends.halves()
    @across(starts, core.join(@blocks.summary(early)), late)
    @across(starts, core, early)
  }
}

fn Search.beats_best(self, run: Run) -> Bool {
  best = @best else return true
  (@blocks.seconds(run), run.last) > (@blocks.seconds(best), best.last)
}

fn holds(summary: Summary, columns: [Size]) -> Bool {
  margin = summary.mean() - summary.spread() * spreads_per_value
  columns.all(column => margin.fractions[column] >= 0)
}

// Returns false only if no run can hold that has all of `core` and lies within `outer`.
fn could_hold(core: Summary, outer: Summary, columns: [Size]) -> Bool {
  if core.count == 0 { return true }

  // More readings can only widen the spread, so the run's mean has to be at least this.
  needed = core.spread() * spreads_per_value

  // At best, all of the other readings are as high as any.
  best_mean = (core.total + outer.highest * F64(outer.count - core.count)) / F64(outer.count)

  // A reading above the core's highest adds more to what's needed than it does to the mean.
  columns.all(column => {
    needed.fractions[column] <= min(best_mean.fractions[column], core.highest.fractions[column])
  })
}
