// Finds the longest run of readings in which some components held, on or off their target. A run
// never spans a gap.
//
// A sliding window would miss some. The limit is 0.2% of the run's own mean, so a run can hold
// even though a part of it doesn't. This search takes the runs in groups instead, with their starts
// in one block of readings and their ends in another. It drops a group if none of its runs could
// hold or be the longest, and otherwise it halves a block.
//
// That takes a few steps for each reading. But components that keep taking turns to miss the limit
// can take a step for each pair of turns, so the caller gives it a budget.
must only panic explicitly

part surplus, proofs/search, proofs/surplus

import ./changes { Changes }
import ./fill { Share }
import ./mix { Summary }
import ./settling
import ./stretch { spreads_per_value }
import ./target { is_on_target }
import ./trace { Seconds, Trace, max_components, max_readings }

// The readings from `first` through `last`.
pub data Run { first: Size, last: Size } where first <= last

fn Run.size(self) -> Int { @last - @first + 1 }

fn Run.halves(self, changes: Changes) -> (Run, Run) {
  proved require @first < @last < changes.count_before.size

  middle = changes.middle(@first, @last)
  (Run { first: @first, last: middle }, Run { first: middle + 1, last: @last })
}

// Marks some of a trace's readings, and tells in one step whether a run has any of them.
type Marks { count_before: List<Int> }
  claim every from in 0..@count_before.size {
    every to in from..@count_before.size { @count_before[from] <= @count_before[to] }
  }

spec fn Marks.has(self, at: Int) -> Bool {
  0 <= at < @count_before.size - 1 and @count_before[at] < @count_before[at + 1]
}

fn Marks.new(is_marked: [Bool]) -> Marks {
  claim result.count_before.size == is_marked.size + 1
  claim every at in 0..is_marked.size { result.has(at) == is_marked[at] }

  var count_before = List.filled(is_marked.size + 1, 0)
  for at in 0..is_marked.size {
    count_before[at + 1] = count_before[at] + if is_marked[at] { 1 } else { 0 }
  }

  Marks { count_before }
}

fn Marks.any_in(self, run: Run) -> Bool {
  proved require run.last + 1 < @count_before.size

  claim result == any at in run.first..=run.last { @has(at) }

  @count_before[run.last + 1] > @count_before[run.first]
}

// A trace, with a summary of each block. The blocks are the whole trace, its halves, their halves
// and so on. No two blocks are split at the same place, so `summaries` is indexed by their middles.
// `shares` has each component's target.
pub type Blocks {
  pub readonly trace: read Trace,
  pub readonly shares: [Share],
  pub readonly whole: Run,
  pub readonly every_column: List<Size>,
  changes: Changes,
  summaries: List<Summary>,
  before_gaps: Marks,
  off_target: Marks,
}
  claim @whole.first == 0 and @whole.last == @trace.readings.size - 1
  claim @shares.size == @trace.components.size
  claim @every_column.size == @shares.size
    and every at in 0..@shares.size { @every_column[at] == at }
  claim @off_target.are_off_target(@trace, @shares, @every_column)
  claim @before_gaps.count_before.size == @trace.readings.size + 1
  claim @changes.count_before.size == @trace.readings.size
  claim is_summarized(@summaries, @trace, @changes, 0, @whole.last)
  claim every at in 0..@whole.last { @before_gaps.has(at) == settling.has_gap_after(@trace, at) }

// Whether `summaries` is right about the block from `first` through `last`, and those within it.
spec fn is_summarized(
  summaries: [Summary],
  trace: Trace,
  changes: Changes,
  first: Int,
  last: Int,
) -> Bool {
  decreases max(last - first, 0)

  if not 0 <= first <= last <= summaries.size or last >= changes.count_before.size { return false }
  if first == last { return true }
  middle = changes.middle(first, last)
  summaries[middle].describes(trace, first, last + 1)
    and is_summarized(summaries, trace, changes, first, middle)
    and is_summarized(summaries, trace, changes, middle + 1, last)
}

pub fn Blocks.new(trace: Trace, shares: [Share]) -> Blocks {
  require not trace.readings.is_empty()
  require shares.size == trace.components.size

  claim identical(result.trace, trace) and result.shares == shares

  whole = Run { first: 0, last: trace.readings.size - 1 }
  before_gaps = Marks.new(List.filled_by(trace.readings.size, at => trace.has_gap_after(at)))
  var summaries = List.filled(whole.last, Summary.empty())
  changes = Changes(trace)
  summarize(edit summaries, trace, changes, whole)
  every_column: List<Size> = List.filled_by(shares.size, column => column)
  off_target = mark_off_target(trace, shares, every_column)
  Blocks { trace, shares, whole, every_column, changes, summaries, before_gaps, off_target }
}

fn summarize(edit summaries: List<Summary>, trace: Trace, changes: Changes, block: Run) {
  proved require block.last <= summaries.size and block.last < trace.readings.size
  proved require changes.count_before.size == trace.readings.size

  claim is_summarized(summaries, trace, changes, block.first, block.last)
  claim summaries.size == (old summaries).size
  claim every at in 0..summaries.size {
    block.first <= at < block.last or identical(summaries[at], (old summaries)[at])
  }

  decreases block.last - block.first

  if block.size() == 1 { return }
  (early, late) = block.halves(changes)

  // allow(deep-input): each call halves the block.
  summarize(edit summaries, trace, changes, early)
  spec with_early = summaries
  summarize(edit summaries, trace, changes, late)
  proof stays_summarized(with_early, summaries, trace, changes, early.first, early.last)
  (of_early, of_late) =
    (summary_in(summaries, trace, changes, early), summary_in(summaries, trace, changes, late))
  spec with_both = summaries
  summaries[early.last] = of_early.join(of_late)
  proof mix.describes_both(
    summaries[early.last],
    of_early,
    of_late,
    trace,
    early.first,
    late.first,
    late.last + 1,
  )
  proof stays_summarized(with_both, summaries, trace, changes, early.first, early.last)
  proof stays_summarized(with_both, summaries, trace, changes, late.first, late.last)
}

fn summary_in(summaries: [Summary], trace: Trace, changes: Changes, block: Run) -> Summary {
  proved require block.last < trace.readings.size
    and is_summarized(summaries, trace, changes, block.first, block.last)

  claim result.describes(trace, block.first, block.last + 1)

  if block.size() == 1 { return Summary.of(trace.readings[block.first].levels) }
  summaries[changes.middle(block.first, block.last)]
}

spec fn Blocks.has_block(self, block: Run) -> Bool {
  block.last <= @whole.last and is_summarized(@summaries, @trace, @changes, block.first, block.last)
}

fn Blocks.summary(self, block: Run) -> Summary {
  proved require @has_block(block)

  summary_in(@summaries, @trace, @changes, block)
}

fn Blocks.changes_in(self, block: Run) -> Int {
  proved require block.last <= @whole.last

  @changes.count_between(block.first, block.last)
}

// Adds `block` to a summary of the readings just after it.
inline fn Blocks.prepend(self, block: Run, rest: Summary) -> Summary {
  spec to = block.last + 1 + rest.count
  proved require @has_block(block) and rest.describes(@trace, block.last + 1, to)

  claim result.describes(@trace, block.first, to)

  own = @summary(block)
  joined = own.join(rest)
  proof mix.describes_both(joined, own, rest, @trace, block.first, block.last + 1, to)
  joined
}

// Adds `block` to a summary of the readings just before it.
inline fn Blocks.append(self, rest: Summary, block: Run) -> Summary {
  spec from = block.first - rest.count
  proved require @has_block(block) and rest.describes(@trace, from, block.first)

  claim result.describes(@trace, from, block.last + 1)

  own = @summary(block)
  joined = rest.join(own)
  proof mix.describes_both(joined, rest, own, @trace, from, block.first, block.last + 1)
  joined
}

pub fn Blocks.seconds(self, run: Run) -> Seconds {
  proved require run.last <= @whole.last

  @trace.readings[run.last].time - @trace.readings[run.first].time
}

pub fn Blocks.spans_gap(self, run: Run) -> Bool {
  proved require run.last <= @whole.last

  claim result != settling.is_unbroken(@trace, run.first, run.last + 1)

  run.first < run.last and @before_gaps.any_in(Run { first: run.first, last: run.last - 1 })
}

// The budget ran out before the search knew its answer.
pub data OutOfSteps {}

// A run is off target if any of its readings is.
pub type Side = on_target | off_target

// Whether all of `columns` held from `first` through `last`, without a gap, and the components in
// `compared` were on that `side`.
pub spec fn Blocks.qualifies(
  self,
  columns: [Size],
  compared: [Size],
  side: Side,
  first: Int,
  last: Int,
) -> Bool {
  0 <= first <= last < @trace.readings.size
    and settling.is_unbroken(@trace, first, last + 1)
    and settling.all_held(@trace, columns, first, last + 1)
    and settling.all_near(@trace, @shares, compared, first, last + 1) == (side is :on_target)
}

// Whether there's a `best`, and the run from `first` through `last` is no better.
pub spec fn is_matched(trace: Trace, best: Run?, first: Int, last: Int) -> Bool {
  best is some(run) and settling.ranks_over(trace, run.first, run.last + 1, first, last + 1)
}

// Returns the run that lasted longest, of those on `side` in which all of `columns` held. Only
// the components in `compared` are compared with the target. Of equally long runs, it's the latest.
pub fn Blocks.longest_run(
  self,
  columns: [Size],
  compared: [Size],
  side: Side,
  edit steps_left: Size,
) -> Run? {
  proved require every column in columns { column < @trace.components.size }
  proved require every column in compared { column < @trace.components.size }

  claim if succeeds and result is some(run) {
    @qualifies(columns, compared, side, run.first, run.last)
  }

  claim if succeeds {
    @has_none_better(result, columns, compared, side, @whole, @whole)
  }

  spec most_steps = @trace.readings.size * @trace.readings.size
  claim if succeeds {
    old steps_left - steps_left <= most_steps
  } else {
    old steps_left < most_steps
  }

  off_target = if compared == @every_column {
    @off_target
  } else {
    mark_off_target(@trace, @shares, compared)
  }

  var search = Search {
    blocks: self,
    columns,
    compared,
    side,
    off_target,
    steps_left,
    looks_left: steps_left / 4,
  }

  search.within(@whole)
  steps_left = search.steps_left
  search.best
}

// Whether `best` is as good as each run that qualifies, starts in `starts` and ends in `ends`.
pub spec fn Blocks.has_none_better(
  self,
  best: Run?,
  columns: [Size],
  compared: [Size],
  side: Side,
  starts: Run,
  ends: Run,
) -> Bool {
  every first in starts.first..=starts.last {
    every last in ends.first..=ends.last {
      if @qualifies(columns, compared, side, first, last) { is_matched(@trace, best, first, last) }
    }
  }
}

// Whether just the readings in which one of `columns` is off target are marked.
spec fn Marks.are_off_target(self, trace: Trace, shares: [Share], columns: [Size]) -> Bool {
  @count_before.size == trace.readings.size + 1 and every at in 0..trace.readings.size {
    @has(at) != settling.is_near_at(trace, shares, columns, at)
  }
}

fn mark_off_target(trace: Trace, shares: [Share], columns: [Size]) -> Marks {
  proved require shares.size == trace.components.size
  proved require every column in columns { column < shares.size }

  claim result.are_off_target(trace, shares, columns)

  Marks.new(trace.readings.map(reading => {
    not columns.all(column => is_on_target(reading.levels[column], shares[column]))
  }))
}

type Search {
  blocks: read Blocks,
  columns: [Size],
  compared: [Size],
  side: Side,
  off_target: Marks,
  steps_left: Size,

  // Limits the work of ruling runs out by their surplus, to a small part of what the steps may
  // take.
  looks_left: Size,
  best: Run? = none,
}
  claim every column in @columns { column < @blocks.trace.components.size }
  claim @off_target.are_off_target(@blocks.trace, @blocks.shares, @compared)
  claim if @best is some(run) {
    @blocks.qualifies(@columns, @compared, @side, run.first, run.last)
  }

spec fn Search.has_tried(self, starts: Run, ends: Run) -> Bool {
  @blocks.has_none_better(@best, @columns, @compared, @side, starts, ends)
}

// Whether this is the same search as `earlier`, and its best is no worse.
spec fn Search.follows(self, earlier: Search) -> Bool {
  identical(@blocks, earlier.blocks)
    and @columns == earlier.columns
    and @compared == earlier.compared
    and @side == earlier.side
    and if earlier.best is some(run) { is_matched(@blocks.trace, @best, run.first, run.last) }
}

// Tries the runs that lie within `block`.
fn Search.within(edit self, block: Run) {
  proved require @blocks.has_block(block)

  claim if succeeds { @follows(old self) and @has_tried(block, block) }

  spec most_steps = block.size() * (block.size() - 1)
  claim if succeeds {
    old @steps_left - @steps_left <= most_steps
  } else {
    old @steps_left < most_steps
  }

  decreases block.last - block.first

  if not @is_worth_trying(block) { return }
  if not @is_barred(block)
      and holds(@blocks.summary(block), @columns, proof_only(@blocks.trace), proof_only(block)) {
    proof ranks_over_its_parts(@blocks.trace, block)
    @best = block
  } else if block.size() > 1 {
    (early, late) = block.halves(@blocks.changes)
    @across(early, Summary.empty(), late)

    // allow(deep-input): each call halves the block.
    @within(late)
    @within(early)
  }
}

// Where the readings keep changing, so few runs are quicker to try than to rule out by their
// surplus.
const few_runs = 16

// Tries the runs that start in `starts` and end in `ends`. `core` has the readings in between.
fn Search.across(edit self, starts: Run, core: Summary, ends: Run) {
  proved require @blocks.has_block(starts) and @blocks.has_block(ends)
  proved require core.describes(@blocks.trace, starts.last + 1, ends.first)

  claim if succeeds { @follows(old self) and @has_tried(starts, ends) }

  spec most_steps = 2 * starts.size() * ends.size() - 1
  claim if succeeds {
    old @steps_left - @steps_left <= most_steps
  } else {
    old @steps_left < most_steps
  }

  decreases starts.last - starts.first + ends.last - ends.first

  widest = Run { first: starts.first, last: ends.last }
  narrowest = Run { first: starts.last, last: ends.first }
  if not @is_worth_trying(widest) or @is_barred(narrowest) { return }
  if @steps_left == 0 { fail OutOfSteps {} }
  @steps_left -= 1

  spec trace = @blocks.trace
  outer = @blocks.append(@blocks.prepend(starts, core), ends)
  if not @is_barred(widest) and holds(outer, @columns, proof_only(trace), proof_only(widest)) {
    proof ranks_over_its_parts(trace, widest)
    @best = widest
    return
  }

  if not could_hold(
    core,
    outer,
    @columns,
    proof_only(trace),
    proof_only(starts),
    proof_only(ends),
  ) {
    return
  }

  if widest == narrowest { return }
  are_flat = @blocks.changes_in(starts) == 0 and @blocks.changes_in(ends) == 0
  if are_flat or starts.size() * ends.size() > few_runs {
    if @blocks.falls_short(@columns, starts, core, ends, outer, edit @looks_left) { return }
    if are_flat and @blocks.has_no_length(@columns, starts, core, ends) { return }
  }

  // The block with more changes is halved first, and otherwise the larger.
  if (@blocks.changes_in(starts), starts.size()) > (@blocks.changes_in(ends), ends.size()) {
    (early, late) = starts.halves(@blocks.changes)

    // allow(deep-input): each call halves one of the two blocks.
    @across(early, @blocks.prepend(late, core), ends)
    @across(late, core, ends)
  } else {
    (early, late) = ends.halves(@blocks.changes)
    @across(starts, @blocks.append(core, early), late)
    @across(starts, core, early)
  }
}

// Whether `run` can't be the answer, however well it held. Nor then can any run that contains it.
fn Search.is_barred(self, run: Run) -> Bool {
  proved require run.last <= @blocks.whole.last

  claim result
    == not (settling.is_unbroken(@blocks.trace, run.first, run.last + 1)
      and (@side is :off_target or @is_near(run.first, run.last)))
  claim if result {
    every first in 0..=run.first {
      every last in run.last..=@blocks.whole.last {
        not @blocks.qualifies(@columns, @compared, @side, first, last)
      }
    }
  }

  @blocks.spans_gap(run) or (@side is :on_target and @off_target.any_in(run))
}

spec fn Search.is_near(self, first: Int, last: Int) -> Bool {
  settling.all_near(@blocks.trace, @blocks.shares, @compared, first, last + 1)
}

// Returns false only if neither `run` nor any run within it can be the answer.
fn Search.is_worth_trying(self, run: Run) -> Bool {
  proved require run.last <= @blocks.whole.last

  claim result or @has_tried(run, run)
  claim if result { not is_matched(@blocks.trace, @best, run.first, run.last) }
  claim if result and @side is :off_target { not @is_near(run.first, run.last) }

  proof ranks_over_its_parts(@blocks.trace, run)
  @beats_best(run) and (@side is :on_target or @off_target.any_in(run))
}

fn Search.beats_best(self, run: Run) -> Bool {
  proved require run.last <= @blocks.whole.last

  claim result != is_matched(@blocks.trace, @best, run.first, run.last)

  best = @best else return true
  (@blocks.seconds(run), run.last) > (@blocks.seconds(best), best.last)
}

// A mean is a float, and this is more than it can be out by, in a reading's last place.
const rounding = 0.0001

// `summary` is that of `run`.
inline fn holds(
  summary: Summary,
  columns: [Size],
  trace: ProofOnly<Trace>,
  run: ProofOnly<Run>,
) -> Bool {
  proved require summary.describes(trace, run.first, run.last + 1)
  proved require every column in columns { column < max_components }

  claim result == settling.all_held(trace, columns, run.first, run.last + 1)

  margin = summary.mean() - summary.spread() * spreads_per_value
  prove every column in columns {
    summary.spread().fractions[column].to_int()
        == settling.spread(trace, column, run.first, run.last + 1)
      and summary.total.fractions[column].to_int()
        == settling.total(trace, column, run.first, run.last + 1)
      and if settling.held(trace, column, run.first, run.last + 1) {
        margin.fractions[column] >= -rounding
      }
  } by {
    margin_of_held(summary, trace, column, run.first, run.last + 1)
  }

  // The floats rule out most runs quickly. Whole numbers decide the rest.
  columns.all(column => margin.fractions[column] >= -rounding) and holds_exactly(summary, columns)
}

fn holds_exactly(summary: Summary, columns: [Size]) -> Bool {
  proved require 1 <= summary.count <= max_readings
  proved require every column in columns {
    column < max_components
      and summary.total.fractions[column].to_int() is not none
      and summary.spread().fractions[column].to_int() is some(units)
      and units.abs() <= 20_000_000_000
  }

  spread = summary.spread()
  columns.all(column => {
    spread.units(column) * spreads_per_value * summary.count <= summary.total.units(column)
  })
}

// Returns false only if no run can hold that has all of `core` and lies within `outer`. `core` has
// the readings between `starts` and `ends`, and `outer` has those blocks too.
fn could_hold(
  core: Summary,
  outer: Summary,
  columns: [Size],
  trace: ProofOnly<Trace>,
  starts: ProofOnly<Run>,
  ends: ProofOnly<Run>,
) -> Bool {
  proved require core.describes(trace, starts.last + 1, ends.first)
  proved require outer.describes(trace, starts.first, ends.last + 1)
  proved require every column in columns { column < max_components }

  claim result or every first in starts.first..=starts.last {
    every last in ends.first..=ends.last { not settling.all_held(trace, columns, first, last + 1) }
  }

  if core.count == 0 { return true }

  // More readings can only widen the spread, so the run's mean has to be at least this.
  needed = core.spread() * spreads_per_value

  // At best, all of the other readings are as high as any.
  best_mean = (core.total + outer.highest * F64(outer.count - core.count)) / F64(outer.count)

  prove every first in starts.first..=starts.last {
    every last in ends.first..=ends.last {
      every column in columns {
        if settling.held(trace, column, first, last + 1) {
          (best_mean - needed).fractions[column] >= -rounding
            and (core.highest - needed).fractions[column] >= -rounding
        }
      }
    }
  } by {
    margins_around_held(
      core,
      outer,
      trace,
      column,
      starts.first,
      first,
      starts.last + 1,
      ends.first,
      last + 1,
      ends.last + 1,
    )
  }

  // A reading above the core's highest adds more to what's needed than it does to the mean.
  columns.all(column => {
    best_mean.fractions[column] - needed.fractions[column] >= -rounding
      and core.highest.fractions[column] - needed.fractions[column] >= -rounding
  })
}
