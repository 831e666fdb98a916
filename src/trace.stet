// An analyzer's readings, in the order that they were taken.
must only panic explicitly

pub const max_components = 16
pub const max_readings = 100_000

// Mole percent. The last place is a tenth of a part per billion.
pub type Percent = Decimal(8)

// An analyzer's noise can take a reading below zero, as it often does before the gas arrives.
pub type Level = Percent where -100 <= it <= 100

// The highest Level, counted in its last place.
pub const max_level_units = 10_000_000_000

pub type Seconds = Decimal(6)
pub type Timestamp = Seconds where -1_000_000_000_000 <= it <= 1_000_000_000_000

// Any longer between two readings is a gap.
const max_seconds_between_readings: Seconds = 60

// `levels` has a value for each of the trace's components.
pub data Reading { line: Int, time: Timestamp, levels: List<Level> }

pub type Trace { pub readonly components: List<Text>, pub readonly readings: List<Reading> }
  claim 1 <= @components.size <= max_components and @readings.size <= max_readings
  claim every reading in @readings { reading.levels.size == @components.size }
  claim every i in 1..@readings.size { @readings[i - 1].time < @readings[i].time }

// Why a trace is refused. The first line of the file is 1.
pub data BadTrace { line: Int, flaw: Flaw }

pub table Flaw        | message: Str {
  time_not_increasing | "the timestamp isn't later than the one before it"
  too_many_readings   | "a trace can have at most 100,000 readings"
  too_many_components | "a trace can have at most 16 components"
  no_readings         | "the file ends before any reading"
  line_too_long       | "a line can have at most 4,096 bytes"
  not_csv             | "the line isn't CSV in UTF-8"
  bad_header          | "the header must be time, and then a different name for each component"
  wrong_cell_count    | "the line must have as many cells as the header"
  bad_time            | "the time must be seconds with up to 6 decimals, or RFC 3339"
  mixed_times         | "the time isn't in the same form as the first reading's"
  bad_level           | "a reading must be mole percent from -100 to 100, with up to 8 decimals"
}

pub fn Trace.new(take components: List<Text>) -> Trace {
  require 1 <= components.size <= max_components

  Trace { components, readings: [] }
}

pub fn Trace.add(edit self, take reading: Reading) {
  require reading.levels.size == @components.size

  spec is_later = if (old @readings).last() is some(last) {
    last.time < (old reading).time
  } else {
    true
  }

  claim succeeds == (is_later and (old @readings).size < max_readings)
  claim if not is_later { fails BadTrace { flaw: :time_not_increasing, .. } }
  claim if fails BadTrace(bad) { bad.line == (old reading).line }
  claim if succeeds { @readings == old @readings + [old reading] }

  if @readings.last() is some(previous) and reading.time <= previous.time {
    fail BadTrace { line: reading.line, flaw: :time_not_increasing }
  }

  if @readings.size == max_readings {
    fail BadTrace { line: reading.line, flaw: :too_many_readings }
  }

  @readings.push(reading)
}

pub fn Trace.has_gap_after(self, at: Size) -> Bool {
  at + 1 < @readings.size
    and @readings[at + 1].time - @readings[at].time > max_seconds_between_readings
}

// Whether there's a gap anywhere between the readings `first` and `last`.
pub fn Trace.has_gap_between(self, first: Size, last: Size) -> Bool {
  for at in first..last {
    if @has_gap_after(at) { return true }
  }

  false
}
