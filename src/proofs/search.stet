// Why the search misses no run.
part of search

proof fn counts_marks(marks: Marks, from: Int, to: Int) {
  require 0 <= from <= to

  claim if to < marks.count_before.size {
    (marks.count_before[from] < marks.count_before[to]) == any at in from..to { marks.has(at) }
  }

  decreases to - from

  if from < to {
    counts_marks(marks, from, to - 1)
    prove if to < marks.count_before.size {
      marks.has(to - 1) == (marks.count_before[to - 1] < marks.count_before[to])
    }
  }
}

// A block's summaries are all kept within its own range.
proof fn stays_summarized(
  before: [Summary],
  after: [Summary],
  trace: Trace,
  first: Int,
  last: Int,
) {
  require is_summarized(before, trace, first, last) and after.size == before.size
  require every at in first..last { identical(after[at], before[at]) }

  claim is_summarized(after, trace, first, last)
  decreases max(last - first, 0)

  if first < last {
    stays_summarized(before, after, trace, first, (first + last) / 2)
    stays_summarized(before, after, trace, (first + last) / 2 + 1, last)
  }
}
