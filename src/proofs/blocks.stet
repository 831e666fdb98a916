// Why summarizing one block leaves the others' summaries as they were.
part of blocks

// A block's summaries are all kept within its own range.
proof fn stays_summarized(
  before: [Summary],
  after: [Summary],
  trace: Trace,
  changes: Changes,
  first: Int,
  last: Int,
) {
  require is_summarized(before, trace, changes, first, last) and after.size == before.size
  require every at in first..last { identical(after[at], before[at]) }

  claim is_summarized(after, trace, changes, first, last)
  decreases max(last - first, 0)

  if first < last {
    middle = changes.middle(first, last)
    stays_summarized(before, after, trace, changes, first, middle)
    stays_summarized(before, after, trace, changes, middle + 1, last)
  }
}
