// Why the search's runs are the ones that the rules speak of.
part of verdict

proof fn qualifies_if_settled(
  blocks: Blocks,
  trace: Trace,
  target: Map<Text, Share>,
  columns: [Size],
  side: Side,
) {
  require is_for(blocks, trace, target) and columns.size == trace.components.size
  require every at in 0..columns.size { columns[at] == at }

  claim every from in 0..trace.readings.size {
    every to in 0..=trace.readings.size {
      blocks.qualifies(columns, side, from, to - 1)
        == (is_settled(trace, from, to) and is_of(trace, target, from, to) == (side is :on_target))
    }
  } by {
    prove every column in 0..columns.size { columns[column] == column and columns.has(column) }
    prove settling.all_held(trace, columns, from, to)
      == every column in 0..trace.components.size { settling.held(trace, column, from, to) }
    prove if is_of(trace, target, from, to) {
      settling.all_near(trace, blocks.shares, columns, from, to)
    }

    prove if settling.all_near(trace, blocks.shares, columns, from, to) {
      is_of(trace, target, from, to)
    }
  }
}

proof fn is_sample_if_of(found: Stretch, trace: Trace, target: Map<Text, Share>) {
  require stretch.is_settled_in(found, trace) and is_of(trace, target, found.first, found.last + 1)

  claim is_sample(found, target)

  prove every column, component in found.components {
    settling.stayed_near(trace, target, column, found.first, found.last + 1)
      and component.lowest.units == settling.lowest(trace, column, found.first, found.last + 1)
      and component.highest.units == settling.highest(trace, column, found.first, found.last + 1)
  } by {
    stretch.decides_held(component, trace, column, found.first, found.last + 1)
  }
}
