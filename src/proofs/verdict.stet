// Why the search's runs are the ones that the rules speak of.
part of verdict

proof fn qualifies_if_settled(
  blocks: Blocks,
  trace: Trace,
  target: Map<Text, Share>,
  columns: [Size],
  side: Side,
) {
  require is_for(blocks, trace, target) and columns.size == trace.components.size
  require every at in 0..columns.size { columns[at] == at }

  claim every from in 0..trace.readings.size {
    every to in 0..=trace.readings.size {
      blocks.qualifies(columns, side, from, to - 1)
        == (is_settled(trace, from, to) and is_of(trace, target, from, to) == (side is :on_target))
    }
  } by {
    prove settling.all_held(trace, columns, from, to)
      == every column in 0..trace.components.size { settling.held(trace, column, from, to) }
  }
}

proof fn is_sample_if_of(found: Stretch, trace: Trace, target: Map<Text, Share>) {
  require stretch.is_settled_in(found, trace) and is_of(trace, target, found.first, found.last + 1)

  claim is_sample(found, target)
}

proof fn is_best_without_gap(length: Int, trace: Trace, target: Map<Text, Share>) {
  require trace.is_longest_without_gap(length)

  claim 0 <= length == best_alone(trace, target, none)
}

proof fn is_best_alone(
  longest: Run?,
  blocks: Blocks,
  trace: Trace,
  target: Map<Text, Share>,
  column: Size,
) {
  require is_for(blocks, trace, target) and column < trace.components.size
  require if longest is some(run) { blocks.qualifies([column], :on_target, run.first, run.last) }
  require blocks.has_none_better(longest, [column], :on_target, blocks.whole, blocks.whole)

  claim if longest is some(run) {
    0 <= duration(trace, run.first, run.last + 1) == best_alone(trace, target, column)
  } else {
    best_alone(trace, target, column) == -1
  }

  prove every from in 0..trace.readings.size {
    every to in 0..=trace.readings.size {
      blocks.qualifies([column], :on_target, from, to - 1)
        == settling.held_alone(trace, target, column, from, to)
    }
  }

  if longest is some(run) {
    settling.time_runs_forward(trace, run.first, run.last)
    prove settling.held_alone(trace, target, column, run.first, run.last + 1)
  }
}
