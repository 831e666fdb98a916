// Some consecutive readings, by their positions in a trace.
must only panic explicitly

// The readings from `first` through `last`.
pub data Run { first: Size, last: Size } where first <= last

pub fn Run.size(self) -> Int { @last - @first + 1 }
