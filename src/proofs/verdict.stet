// Why the search's runs are the ones that the rules speak of.
part of verdict

proof fn admits_if_settled(
  question: Question,
  blocks: Blocks,
  trace: Trace,
  target: Map<Text, Share>,
) {
  (columns, side) = (question.columns, question.side)

  require is_for(blocks, trace, target)
  require columns == blocks.every_column and question.compared == blocks.every_column

  claim every from in 0..trace.readings.size {
    every to in 0..=trace.readings.size {
      question.admits(blocks, from, to - 1)
        == (is_settled(trace, from, to) and is_of(trace, target, from, to) == (side is :on_target))
    }
  } by {
    prove settling.all_held(trace, columns, from, to)
      == every column in 0..trace.components.size { settling.held(trace, column, from, to) }
  }
}

proof fn is_sample_if_of(found: Stretch, trace: Trace, target: Map<Text, Share>) {
  require stretch.is_settled_in(found, trace) and is_of(trace, target, found.first, found.last + 1)

  claim is_sample(found, target)
}

proof fn is_best_alone(
  longest: Run?,
  question: Question,
  blocks: Blocks,
  trace: Trace,
  target: Map<Text, Share>,
  scope: Scope,
  column: Size?,
) {
  (columns, compared) = (question.columns, question.compared)

  require is_for(blocks, trace, target) and question.side is :on_target
  require if column is some(own) {
    own < trace.components.size and columns == [own]
  } else {
    columns.is_empty()
  }

  require if scope is :sample { compared == blocks.every_column } else { compared == columns }
  require if longest is some(run) { question.admits(blocks, run.first, run.last) }

  require question.has_none_better(blocks, longest, blocks.whole, blocks.whole)

  claim if longest is some(run) {
    0 <= duration(trace, run.first, run.last + 1) == best_alone(trace, target, scope, column)
  } else {
    best_alone(trace, target, scope, column) == -1
  }

  prove every from in 0..trace.readings.size {
    every to in 0..=trace.readings.size {
      question.admits(blocks, from, to - 1)
        == settling.held_alone(trace, target, scope, column, from, to)
    }
  } by {
    if scope is :sample {
      prove settling.all_near(trace, blocks.shares, compared, from, to)
        == is_of(trace, target, from, to)
    }
  }

  if longest is some(run) {
    settling.time_runs_forward(trace, run.first, run.last)
    prove settling.held_alone(trace, target, scope, column, run.first, run.last + 1)
  }
}
