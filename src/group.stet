// The runs that start in one block of a trace and end in a later one. The search takes them as one.
must only panic explicitly

import ./blocks { Blocks }
import ./mix { Summary }
import ./run { Run }
import ./settling

// `core` has the readings between `starts` and `ends`, which are in every run. `outer` has those
// blocks too.
pub type Group {
  pub readonly blocks: read Blocks,
  pub readonly starts: Run,
  pub readonly ends: Run,
  pub readonly core: read Summary,
  pub readonly outer: Summary,
}
  claim @blocks.has_block(@starts) and @blocks.has_block(@ends)
  claim @core.describes(@blocks.trace, @starts.last + 1, @ends.first)
  claim @outer.describes(@blocks.trace, @starts.first, @ends.last + 1)

pub inline fn Group.new(blocks: Blocks, starts: Run, core: Summary, ends: Run) -> Group {
  proved require blocks.has_block(starts) and blocks.has_block(ends)
  proved require core.describes(blocks.trace, starts.last + 1, ends.first)

  Group { blocks, starts, ends, core, outer: blocks.append(blocks.prepend(starts, core), ends) }
}

// Whether the group has no run in which all of `columns` held.
pub spec fn Group.none_held(self, columns: [Size]) -> Bool {
  every first in @starts.first..=@starts.last {
    every last in @ends.first..=@ends.last {
      not settling.all_held(@blocks.trace, columns, first, last + 1)
    }
  }
}
