// Where a trace's readings change. A block of readings is split there, so that a run of equal
// readings is one block, however long it is.
must only panic explicitly

import ./trace { Trace }

// `places` has each reading that differs from the next. `count_before` has an entry for each
// reading, which says how many of those come before it.
pub type Changes { places: List<Size>, pub readonly count_before: List<Size> }
  claim every at, count in @count_before {
    count <= @places.size and every index, place in @places { (place < at) == (index < count) }
  }

pub fn Changes.new(trace: Trace) -> Changes {
  require not trace.readings.is_empty()

  claim result.count_before.size == trace.readings.size

  var places = List<Size>(), count_before: List<Size> = [0]
  for at in 0..trace.readings.size - 1 {
    if trace.readings[at].levels != trace.readings[at + 1].levels { places.push(at) }
    count_before.push(places.size)
  }

  Changes { places, count_before }
}

pub fn Changes.count_between(self, first: Size, last: Size) -> Int {
  proved require first <= last < @count_before.size

  claim if first == last { result == 0 }
  claim result >= 0

  @count_before[last] - @count_before[first]
}

// The reading after which to split those from `first` through `last`. Each part gets half of their
// changes, or half of the readings if they're all equal.
pub fn Changes.middle(self, first: Size, last: Size) -> Size {
  proved require first < last < @count_before.size

  claim first <= result < last

  (from, to) = (@count_before[first], @count_before[last])
  if from < to { @places[(from + to - 1) / 2] } else { (first + last) / 2 }
}
