// Marks some of a trace's readings, and tells in one step whether a run has any of them.
must only panic explicitly

import ./run { Run }

pub type Marks { pub readonly count_before: List<Int> }
  claim every from in 0..@count_before.size {
    every to in from..@count_before.size { @count_before[from] <= @count_before[to] }
  }

pub spec fn Marks.has(self, at: Int) -> Bool {
  0 <= at < @count_before.size - 1 and @count_before[at] < @count_before[at + 1]
}

pub fn Marks.new(is_marked: [Bool]) -> Marks {
  claim result.count_before.size == is_marked.size + 1
  claim every at in 0..is_marked.size { result.has(at) == is_marked[at] }

  var count_before = List.filled(is_marked.size + 1, 0)
  for at in 0..is_marked.size {
    count_before[at + 1] = count_before[at] + if is_marked[at] { 1 } else { 0 }
  }

  Marks { count_before }
}

pub fn Marks.any_in(self, run: Run) -> Bool {
  proved require run.last + 1 < @count_before.size

  claim result == any at in run.first..=run.last { @has(at) }

  @count_before[run.last + 1] > @count_before[run.first]
}
