// A trace as a tree of blocks, each with a summary, so that a search needn't visit each reading.
must only panic explicitly

part proofs/blocks

import ./changes { Changes }
import ./fill { Share }
import ./marks { Marks }
import ./mix { Summary }
import ./run { Run }
import ./settling
import ./target { is_on_target }
import ./trace { Seconds, Trace }

// The blocks are the whole trace, its two parts, their parts and so on down to single readings. A
// block is split at the middle one of the places where its readings change, so its parts may differ
// greatly in size. No two blocks are split at the same place, so `summaries` is indexed by the
// reading that a block is split after. `shares` has each component's target.
pub type Blocks {
  pub readonly trace: read Trace,
  pub readonly shares: [Share],
  pub readonly whole: Run,
  pub readonly every_column: List<Size>,
  changes: Changes,
  summaries: List<Summary>,
  before_gaps: Marks,
  off_target: Marks,
}
  claim @whole.first == 0 and @whole.last == @trace.readings.size - 1
  claim @shares.size == @trace.components.size
  claim @every_column.size == @shares.size
    and every at in 0..@shares.size { @every_column[at] == at }
  claim marks_off_target(@off_target, @trace, @shares, @every_column)
  claim @before_gaps.count_before.size == @trace.readings.size + 1
  claim @changes.count_before.size == @trace.readings.size
  claim is_summarized(@summaries, @trace, @changes, 0, @whole.last)
  claim every at in 0..@whole.last { @before_gaps.has(at) == settling.has_gap_after(@trace, at) }

// Whether `summaries` is right about the block from `first` through `last`, and those within it.
spec fn is_summarized(
  summaries: [Summary],
  trace: Trace,
  changes: Changes,
  first: Int,
  last: Int,
) -> Bool {
  decreases max(last - first, 0)

  if not 0 <= first <= last <= summaries.size or last >= changes.count_before.size { return false }
  if first == last { return true }
  middle = changes.middle(first, last)
  summaries[middle].describes(trace, first, last + 1)
    and is_summarized(summaries, trace, changes, first, middle)
    and is_summarized(summaries, trace, changes, middle + 1, last)
}

pub fn Blocks.new(trace: Trace, shares: [Share]) -> Blocks {
  require not trace.readings.is_empty()
  require shares.size == trace.components.size

  claim identical(result.trace, trace) and result.shares == shares

  whole = Run { first: 0, last: trace.readings.size - 1 }
  before_gaps = Marks.new(List.filled_by(trace.readings.size, at => trace.has_gap_after(at)))
  var summaries = List.filled(whole.last, Summary.empty())
  changes = Changes(trace)
  summarize(edit summaries, trace, changes, whole)
  every_column: List<Size> = List.filled_by(shares.size, column => column)
  off_target = mark_off_target(trace, shares, every_column)
  Blocks { trace, shares, whole, every_column, changes, summaries, before_gaps, off_target }
}

fn summarize(edit summaries: List<Summary>, trace: Trace, changes: Changes, block: Run) {
  proved require block.last <= summaries.size and block.last < trace.readings.size
  proved require changes.count_before.size == trace.readings.size

  claim is_summarized(summaries, trace, changes, block.first, block.last)
  claim summaries.size == (old summaries).size
  claim every at in 0..summaries.size {
    block.first <= at < block.last or identical(summaries[at], (old summaries)[at])
  }

  decreases block.last - block.first

  if block.size() == 1 { return }
  (early, late) = split(block, changes)

  // allow(deep-input): each call halves the block's changes, or its readings if it has none.
  summarize(edit summaries, trace, changes, early)
  spec with_early = summaries
  summarize(edit summaries, trace, changes, late)
  proof stays_summarized(with_early, summaries, trace, changes, early.first, early.last)
  (of_early, of_late) =
    (summary_in(summaries, trace, changes, early), summary_in(summaries, trace, changes, late))
  spec with_both = summaries
  summaries[early.last] = of_early.join(of_late)
  proof mix.describes_both(
    summaries[early.last],
    of_early,
    of_late,
    trace,
    early.first,
    late.first,
    late.last + 1,
  )
  proof stays_summarized(with_both, summaries, trace, changes, early.first, early.last)
  proof stays_summarized(with_both, summaries, trace, changes, late.first, late.last)
}

fn split(block: Run, changes: Changes) -> (Run, Run) {
  proved require block.first < block.last < changes.count_before.size

  middle = changes.middle(block.first, block.last)
  (Run { first: block.first, last: middle }, Run { first: middle + 1, last: block.last })
}

fn summary_in(summaries: [Summary], trace: Trace, changes: Changes, block: Run) -> Summary {
  proved require block.last < trace.readings.size
    and is_summarized(summaries, trace, changes, block.first, block.last)

  claim result.describes(trace, block.first, block.last + 1)

  if block.size() == 1 { return Summary.of(trace.readings[block.first].levels) }
  summaries[changes.middle(block.first, block.last)]
}

pub spec fn Blocks.has_block(self, block: Run) -> Bool {
  block.last <= @whole.last and is_summarized(@summaries, @trace, @changes, block.first, block.last)
}

// Returns the block's earlier part and its later one.
pub fn Blocks.parts(self, block: Run) -> (Run, Run) {
  proved require @has_block(block) and block.first < block.last

  claim @has_block(result.0) and @has_block(result.1)
  claim result.0.first == block.first
    and result.0.last + 1 == result.1.first
    and result.1.last == block.last

  split(block, @changes)
}

pub fn Blocks.summary(self, block: Run) -> Summary {
  proved require @has_block(block)

  summary_in(@summaries, @trace, @changes, block)
}

pub fn Blocks.changes_in(self, block: Run) -> Int {
  proved require block.last <= @whole.last

  @changes.count_between(block.first, block.last)
}

// Adds `block` to a summary of the readings just after it.
pub inline fn Blocks.prepend(self, block: Run, rest: Summary) -> Summary {
  spec to = block.last + 1 + rest.count
  proved require @has_block(block) and rest.describes(@trace, block.last + 1, to)

  claim result.describes(@trace, block.first, to)

  own = @summary(block)
  joined = own.join(rest)
  proof mix.describes_both(joined, own, rest, @trace, block.first, block.last + 1, to)
  joined
}

// Adds `block` to a summary of the readings just before it.
pub inline fn Blocks.append(self, rest: Summary, block: Run) -> Summary {
  spec from = block.first - rest.count
  proved require @has_block(block) and rest.describes(@trace, from, block.first)

  claim result.describes(@trace, from, block.last + 1)

  own = @summary(block)
  joined = rest.join(own)
  proof mix.describes_both(joined, rest, own, @trace, from, block.first, block.last + 1)
  joined
}

pub fn Blocks.seconds(self, run: Run) -> Seconds {
  proved require run.last <= @whole.last

  @trace.readings[run.last].time - @trace.readings[run.first].time
}

pub fn Blocks.spans_gap(self, run: Run) -> Bool {
  proved require run.last <= @whole.last

  claim result != settling.is_unbroken(@trace, run.first, run.last + 1)

  run.first < run.last and @before_gaps.any_in(Run { first: run.first, last: run.last - 1 })
}

// Marks the readings in which one of `columns` is off target.
pub fn Blocks.off_target_in(self, columns: [Size]) -> Marks {
  proved require every column in columns { column < @shares.size }

  claim marks_off_target(result, @trace, @shares, columns)

  if columns == @every_column { @off_target } else { mark_off_target(@trace, @shares, columns) }
}

// Whether just the readings in which one of `columns` is off target are marked.
pub spec fn marks_off_target(marks: Marks, trace: Trace, shares: [Share], columns: [Size]) -> Bool {
  marks.count_before.size == trace.readings.size + 1 and every at in 0..trace.readings.size {
    marks.has(at) != settling.is_near_at(trace, shares, columns, at)
  }
}

fn mark_off_target(trace: Trace, shares: [Share], columns: [Size]) -> Marks {
  proved require shares.size == trace.components.size
  proved require every column in columns { column < shares.size }

  claim marks_off_target(result, trace, shares, columns)

  Marks.new(trace.readings.map(reading => {
    not columns.all(column => is_on_target(reading.levels[column], shares[column]))
  }))
}
