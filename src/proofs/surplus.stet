// Why a run that held has a surplus, and no more of one than the search allows for.
part of surplus

// `needed` is what the run's core needs.
proof fn surplus_of_held(
  trace: Trace,
  column: Int,
  needed: Int,
  from: Int,
  core_from: Int,
  core_to: Int,
  to: Int,
) {
  require from <= core_from < core_to <= to
  require needed == settling.spread(trace, column, core_from, core_to) * 500

  claim if settling.held(trace, column, from, to) {
    surplus(trace, column, needed, from, core_from)
        + surplus(trace, column, needed, core_from, core_to)
        + surplus(trace, column, needed, core_to, to)
      >= 0
  }

  surplus_splits(trace, column, needed, from, core_from, to)
  surplus_splits(trace, column, needed, core_from, core_to, to)
}

// What one more component says of how many readings a run that holds can have.
proof fn length_of_held(
  group: Group,
  columns: [Size],
  column: Size,
  needed: Int,
  spare: Int,
  gain: Int,
  fewest: Int,
  most: Int,
) {
  (trace, starts, ends) = (group.blocks.trace, group.starts, group.ends)
  (core_from, core_to) = (starts.last + 1, ends.first)

  require core_from < core_to and columns.has(column)
  require needed == settling.spread(trace, column, core_from, core_to) * 500
  require spare == surplus(trace, column, needed, core_from, core_to)
  require settling.highest(trace, column, starts.first, core_from) <= needed + gain
  require settling.highest(trace, column, core_to, ends.last + 1) <= needed + gain
  require holds_only_with(group, columns, fewest, most)

  claim if gain > 0 {
    holds_only_with(group, columns, max(fewest, -spare.floor_div(gain)), most)
  }

  claim if gain < 0 {
    holds_only_with(group, columns, fewest, min(most, spare.floor_div(-gain)))
  }

  prove every first in starts.first..=starts.last {
    every last in ends.first..=ends.last {
      count = (core_from - first) + (last + 1 - core_to)
      if settling.held(trace, column, first, last + 1) {
        (if gain > 0 { -spare.floor_div(gain) <= count })
          and if gain < 0 { count <= spare.floor_div(-gain) }
      }
    }
  } by {
    surplus_of_held(trace, column, needed, first, core_from, core_to, last + 1)
    settling.total_is_between(trace, column, first, core_from, -max_level_units, needed + gain)
    settling.total_is_between(trace, column, core_to, last + 1, -max_level_units, needed + gain)
    bounds_count(spare, gain, (core_from - first) + (last + 1 - core_to))
  }
}

proof fn bounds_count(spare: Int, gain: Int, count: Int) {
  claim if spare + gain * count >= 0 {
    (if gain > 0 { -spare.floor_div(gain) <= count })
      and if gain < 0 { count <= spare.floor_div(-gain) }
  }
}

proof fn surplus_splits(trace: Trace, column: Int, needed: Int, from: Int, middle: Int, to: Int) {
  require from <= middle <= to

  claim surplus(trace, column, needed, from, to)
    == surplus(trace, column, needed, from, middle) + surplus(trace, column, needed, middle, to)
}

// What a block's summary alone says of its parts.
proof fn bounds_surplus(trace: Trace, block: Run, way: Way, column: Int, needed: Int) {
  (from, to) = (block.first, block.last + 1)
  (low, high) =
    (settling.lowest(trace, column, from, to), settling.highest(trace, column, from, to))
  whole = surplus(trace, column, needed, from, to)
  claim if high <= needed { is_most(high - needed, trace, block, way, column, needed) }
  claim if low >= needed { is_most(whole, trace, block, way, column, needed) }
  claim if high > needed {
    is_most((high - needed) * (to - from), trace, block, way, column, needed)
  }

  prove every at in from..to {
    (ahead, behind) =
      (surplus(trace, column, needed, from, at + 1), surplus(trace, column, needed, at, to))
    (if high <= needed { max(ahead, behind) <= high - needed })
      and (if low >= needed { max(ahead, behind) <= whole })
      and if high > needed { max(ahead, behind) <= (high - needed) * (to - from) }
  } by {
    bounds_part(trace, column, needed, from, from, at + 1, to, low, high)
    bounds_part(trace, column, needed, from, at, to, to, low, high)
  }
}

proof fn bounds_part(
  trace: Trace,
  column: Int,
  needed: Int,
  outer_from: Int,
  from: Int,
  to: Int,
  outer_to: Int,
  low: Int,
  high: Int,
) {
  require outer_from <= from < to <= outer_to
  require every at in outer_from..outer_to { low <= settling.level(trace, column, at) <= high }

  own = surplus(trace, column, needed, from, to)
  claim if high <= needed { own <= high - needed }
  claim if low >= needed { own <= surplus(trace, column, needed, outer_from, outer_to) }
  claim if high > needed { own <= (high - needed) * (outer_to - outer_from) }

  settling.total_is_between(trace, column, outer_from, from, low, high)
  settling.total_is_between(trace, column, from, to, low, high)
  settling.total_is_between(trace, column, to, outer_to, low, high)
  surplus_splits(trace, column, needed, outer_from, from, outer_to)
  surplus_splits(trace, column, needed, from, to, outer_to)
}

// A run takes some of the near part, or all of it and some of the far part.
proof fn is_most_of_both(
  most: Int,
  in_near: Int,
  in_far: Int,
  trace: Trace,
  block: Run,
  near: Run,
  far: Run,
  way: Way,
  column: Int,
  needed: Int,
) {
  early = if way is :forward { near } else { far }
  late = if way is :forward { far } else { near }

  require early.first == block.first and early.last + 1 == late.first and late.last == block.last
  require is_most(in_near, trace, near, way, column, needed) and in_near <= most
  require is_most(in_far, trace, far, way, column, needed)
  require surplus(trace, column, needed, near.first, near.last + 1) + in_far <= most

  claim is_most(most, trace, block, way, column, needed)
}
