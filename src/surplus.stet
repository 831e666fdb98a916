// Rules out a group of runs that only just miss the limit, as those of a quiet trace do.
//
// A run holds if its mean is at least what its spread needs. Its *surplus* is how much its readings
// add up to beyond that. The start and the end that add most to it can each be found on its own,
// without trying every pair.
must only panic explicitly

part proofs/surplus

import ./blocks { Blocks }
import ./group { Group }
import ./mix { Summary }
import ./run { Run }
import ./settling
import ./stretch { spreads_per_value }
import ./trace { Trace, max_components, max_level_units, max_readings }

spec fn surplus(trace: Trace, column: Int, needed: Int, from: Int, to: Int) -> Int {
  settling.total(trace, column, from, to) - needed * (to - from)
}

// What the widest spread needs, in a reading's last place.
const most_needed = 2 * max_level_units * spreads_per_value
type Needed = Int where 0 <= it <= most_needed

// Returns true only if no run of the group holds, since one component has no surplus in any.
pub fn falls_short(group: Group, columns: [Size], edit looks_left: Size) -> Bool {
  proved require every column in columns { column < max_components }

  claim if result { group.none_held(columns) }

  (blocks, starts, core, ends) = (group.blocks, group.starts, group.core, group.ends)
  if core.count == 0 { return false }
  for column in columns {
    inner = levels_in(core, column, proof_only(blocks.trace), proof_only(starts.last + 1))

    // More readings can only widen the spread, so a run needs at least this.
    needed = (inner.highest - inner.lowest) * spreads_per_value
    widest = levels_in(group.outer, column, proof_only(blocks.trace), proof_only(starts.first))
    if widest.surplus(needed) >= 0 { continue }

    before = most_surplus(blocks, starts, :backward, column, needed, edit looks_left)
    after = most_surplus(blocks, ends, :forward, column, needed, edit looks_left)
    if before + inner.surplus(needed) + after < 0 {
      prove every first in starts.first..=starts.last {
        every last in ends.first..=ends.last {
          not settling.held(blocks.trace, column, first, last + 1)
        }
      } by {
        surplus_of_held(blocks.trace, column, needed, first, starts.last + 1, ends.first, last + 1)
      }

      return true
    }
  }

  false
}

// Returns true only if no run of the group holds, since one component needs more of the readings in
// `starts` and `ends` than another can bear. It's exact if those readings are all equal.
pub fn has_no_length(group: Group, columns: [Size]) -> Bool {
  proved require every column in columns { column < max_components }

  claim if result { group.none_held(columns) }

  (blocks, starts, core, ends) = (group.blocks, group.starts, group.core, group.ends)
  if core.count == 0 { return false }
  var fewest = 2, most = starts.size() + ends.size()
  for column in columns {
    // Each component narrows the lengths that a run could have and still hold.
    invariant holds_only_with(group, columns, fewest, most)

    inner = levels_in(core, column, proof_only(blocks.trace), proof_only(starts.last + 1))
    needed = (inner.highest - inner.lowest) * spreads_per_value
    spare = inner.surplus(needed)

    // Each reading outside the core adds at most this to the surplus.
    gain = max(levels_of(blocks, starts, column).highest, levels_of(blocks, ends, column).highest)
      - needed
    proof length_of_held(group, columns, column, needed, spare, gain, fewest, most)
    if gain > 0 { fewest = max(fewest, -spare.floor_div(gain)) }
    if gain < 0 { most = min(most, spare.floor_div(-gain)) }
  }

  fewest > most
}

// Whether each run that holds has from `fewest` to `most` of the readings in `starts` and `ends`.
spec fn holds_only_with(group: Group, columns: [Size], fewest: Int, most: Int) -> Bool {
  (starts, ends) = (group.starts, group.ends)
  every first in starts.first..=starts.last {
    every last in ends.first..=ends.last {
      if settling.all_held(group.blocks.trace, columns, first, last + 1) {
        fewest <= (starts.last + 1 - first) + (last + 1 - ends.first) <= most
      }
    }
  }
}

// Whether a run enters a block at its first reading or at its last.
type Way = forward | backward

// Whether `most` is at least the surplus of each part of `block` that a run going that way takes.
spec fn is_most(most: Int, trace: Trace, block: Run, way: Way, column: Int, needed: Int) -> Bool {
  every at in block.first..=block.last {
    match way {
      :forward => surplus(trace, column, needed, block.first, at + 1) <= most
      :backward => surplus(trace, column, needed, at, block.last + 1) <= most
    }
  }
}

// It takes a look to go inside a block. Once there are none left, the answer is only less tight.
fn most_surplus(
  blocks: Blocks,
  block: Run,
  way: Way,
  column: Size,
  needed: Needed,
  edit looks_left: Size,
) -> Int {
  proved require blocks.has_block(block) and column < max_components

  claim is_most(result, blocks.trace, block, way, column, needed)
  claim result.abs() <= 2 * most_needed * block.size()
  decreases block.last - block.first

  own = levels_of(blocks, block, column)
  proof bounds_surplus(blocks.trace, block, way, column, needed)
  if own.highest <= needed { return own.highest - needed }
  if own.lowest >= needed { return own.surplus(needed) }
  if looks_left == 0 { return (own.highest - needed) * block.size() }
  looks_left -= 1

  (early, late) = blocks.parts(block)
  (near, far) = if way is :forward { (early, late) } else { (late, early) }

  // allow(deep-input): each call halves the block's changes, or its readings if it has none.
  in_near = most_surplus(blocks, near, way, column, needed, edit looks_left)
  in_far = most_surplus(blocks, far, way, column, needed, edit looks_left)
  most = max(in_near, levels_of(blocks, near, column).surplus(needed) + in_far)
  proof is_most_of_both(most, in_near, in_far, blocks.trace, block, near, far, way, column, needed)
  most
}

// One column of a Summary, in whole numbers.
type Levels { count: Int, total: Int, lowest: Int, highest: Int }
  claim 1 <= @count <= max_readings and @total.abs() <= max_level_units * @count
  claim -max_level_units <= @lowest <= @highest <= max_level_units

spec fn Levels.describes(self, trace: Trace, column: Int, from: Int, to: Int) -> Bool {
  @count == to - from
    and @total == settling.total(trace, column, from, to)
    and @lowest == settling.lowest(trace, column, from, to)
    and @highest == settling.highest(trace, column, from, to)
}

fn Levels.surplus(self, needed: Needed) -> Int {
  claim result.abs() <= 2 * most_needed * @count

  @total - needed * @count
}

inline fn levels_of(blocks: Blocks, block: Run, column: Size) -> Levels {
  proved require blocks.has_block(block) and column < max_components

  claim result.describes(blocks.trace, column, block.first, block.last + 1)

  levels_in(blocks.summary(block), column, proof_only(blocks.trace), proof_only(block.first))
}

inline fn levels_in(
  summary: Summary,
  column: Size,
  trace: ProofOnly<Trace>,
  from: ProofOnly<Int>,
) -> Levels {
  proved require summary.count > 0 and summary.describes(trace, from, from + summary.count)
  proved require column < max_components

  claim result.describes(trace, column, from, from + summary.count)

  proof mix.spread_is_exact(summary, trace, column, from, from + summary.count)
  Levels {
    count: summary.count,
    total: summary.total.units(column),
    lowest: summary.lowest.units(column),
    highest: summary.highest.units(column),
  }
}
