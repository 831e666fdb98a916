// Rules out a group of runs without trying each. There are three bounds, and each costs more than
// the one before, so the group's shape decides how many are worth trying.
must only panic explicitly

import ./floats { could_hold }
import ./group { Group }
import ./surplus { falls_short, has_no_length }
import ./trace { max_components }

// Returns true only if the group has no run in which all of `columns` held. Without `inline`, the
// search takes up to a tenth longer.
pub inline fn rules_out(group: Group, columns: [Size], edit looks_left: Size) -> Bool {
  proved require every column in columns { column < max_components }

  claim if result { group.none_held(columns) }

  not could_hold(group, columns) or match shape_of(group) {
    :small => false
    :large => falls_short(group, columns, edit looks_left)
    :flat => falls_short(group, columns, edit looks_left) or has_no_length(group, columns)
  }
}

type Shape =
  // The readings change, and the runs are so few that it's quicker to try each.
  | small
  // The readings change, so it matters where a run starts and ends.
  | large
  // No reading changes within either block, so what matters is how many of them a run has.
  | flat

const most_runs_in_small = 16

fn shape_of(group: Group) -> Shape {
  (blocks, starts, ends) = (group.blocks, group.starts, group.ends)
  if blocks.changes_in(starts) == 0 and blocks.changes_in(ends) == 0 {
    :flat
  } else if starts.size() * ends.size() > most_runs_in_small {
    :large
  } else {
    :small
  }
}
