// Measures a run of readings exactly, and decides whether it has settled.
must only panic explicitly

import server/store
import ./rounding { Digits }
import ./settling
import ./trace { Level, Percent, Reading, Seconds, Trace, max_components, max_readings }

// A component holds if this many times its spread is at most its value, which makes 0.2%.
pub const spreads_per_value = 500

// One component over a stretch. `value` is its mean, rounded down to the last place. Rounding down
// means that the exact mean and that one always agree on whether the component held. A certificate
// may state it to fewer digits.
pub data Component { name: Text, value: Level, lowest: Level, highest: Level }

fn Component.held(self) -> Bool { (@highest - @lowest) * spreads_per_value <= @value }

// Consecutive readings in which every component held. `first` and `last` are positions among the
// trace's readings.
pub type Stretch {
  pub readonly first: Size,
  pub readonly last: Size,
  pub readonly first_line: Int,
  pub readonly last_line: Int,
  pub readonly seconds: Seconds,
  pub readonly components: List<Component>,
}

pub Stretch is store.Row

// A stretch that's long enough to certify.
pub const required_seconds: Seconds = 180
pub type Window = Stretch where it.seconds >= required_seconds

// The window as a certificate states it. With no `digits`, its values stay as they are.
pub fn rounded(window: Window, digits: Digits?) -> Window {
  claim is_stated_as(window, result, digits)

  // Eight digits are always enough for a window that held.
  claim if is_steady(window) and (digits is none or digits == 8) { is_steady(result) }

  count = digits else return window
  components =
    window.components.map(it => Component { ..it, value: rounding.to_digits(it.value, count) })
  Stretch { ..window, components }
}

// Whether `stated` is `window` with each value rounded to `digits`, and nothing else changed.
pub spec fn is_stated_as(window: Stretch, stated: Stretch, digits: Digits?) -> Bool {
  count = digits else return stated == window
  Stretch { ..stated, components: window.components } == window
    and stated.components.size == window.components.size
    and every column, component in stated.components {
      measured = window.components[column]
      Component { ..component, value: measured.value } == measured
        and rounding.is_rounded(component.value.units, measured.value.units, count)
    }
}

// Names the first component whose spread is more than 0.2% of its value. That can only be one whose
// value was rounded down.
pub fn Stretch.first_unsteady(self) -> Text? {
  claim if @components.size > 0 { (result is none) == is_steady(self) }

  @components.first_where(it => not it.held())?.name
}

// A whole gas, and 1% for the analyzer's error.
pub const max_total: Percent = 101

// What the values add up to.
pub fn Stretch.total(self) -> Percent {
  require @components.size <= max_components

  claim result.units == @components.sum(component => component.value.units)

  Percent.units(@components.sum(component => component.value.units))
}

// Whether `stretch` tells the truth about `trace`, no more than a minute of it passed without a
// reading, and every component held within 0.2% in it.
pub spec fn is_settled_in(stretch: Stretch, trace: Trace) -> Bool {
  stretch.first <= stretch.last < trace.readings.size
    and stretch.first_line == trace.readings[stretch.first].line
    and stretch.last_line == trace.readings[stretch.last].line
    and stretch.seconds == trace.readings[stretch.last].time - trace.readings[stretch.first].time
    and (every at in stretch.first..stretch.last {
      trace.readings[at + 1].time - trace.readings[at].time <= 60
    })
    and stretch.components.size == trace.components.size
    and every column, component in stretch.components {
      component.name == trace.components[column]
        and describes(component, trace.readings[stretch.first..stretch.last + 1], column)
        and (component.highest.units - component.lowest.units) * 1_000 <= component.value.units * 2
    }
}

// The part of that which can be told without the trace.
pub spec fn is_steady(stretch: Stretch) -> Bool {
  stretch.components.size > 0 and every component in stretch.components {
    (component.highest.units - component.lowest.units) * 1_000 <= component.value.units * 2
  }
}

// Whether the values make up no more than a whole gas, and 1% for the analyzer's error.
pub spec fn is_possible(stretch: Stretch) -> Bool {
  stretch.components.sum(component => component.value.units) <= 10_100_000_000
}

spec fn describes(component: Component, readings: [Reading], column: Int) -> Bool {
  total = readings.sum(reading => units_at(reading, column))
  component.value.units * readings.size <= total < (component.value.units + 1) * readings.size
    and (every reading in readings {
      component.lowest.units <= units_at(reading, column) <= component.highest.units
    })
    and (any reading in readings { units_at(reading, column) == component.lowest.units })
    and (any reading in readings { units_at(reading, column) == component.highest.units })
}

spec fn units_at(reading: Reading, column: Int) -> Int { reading.levels.get(column)?.units else 0 }

// Returns the readings from `first` through `last` as a Stretch, or none if a component didn't
// hold or there's a gap among them.
pub fn measure(trace: Trace, first: Size, last: Size) -> Stretch? {
  require first <= last < trace.readings.size

  claim if result is some(stretch) {
    stretch.first == first and stretch.last == last and is_settled_in(stretch, trace)
  }

  claim (result is not none) == settling.is_settled(trace, first, last + 1)

  if trace.has_gap_between(first, last) { return none }
  readings = trace.readings[first..last + 1]
  var components = List<Component>()
  for column, name in trace.components {
    component = summarize(name, readings, column)
    proof decides_held(component, trace, column, first, last + 1)
    if not component.held() { return none }
    components.push(component)
  }

  (start, end) = (trace.readings[first], trace.readings[last])
  Stretch {
    first,
    last,
    first_line: start.line,
    last_line: end.line,
    seconds: end.time - start.time,
    components,
  }
}

fn summarize(name: Str, readings: [Reading], column: Size) -> Component {
  require 1 <= readings.size <= max_readings
  proved require every reading in readings { column < reading.levels.size }

  claim result.name == name and describes(result, readings, column)

  var lowest = readings[0].levels[column], highest = lowest, total = 0
  for reading in readings {
    level = reading.levels[column]
    lowest = min(lowest, level)
    highest = max(highest, level)
    total += level.units
  }

  Component { name, value: Percent.units(total.floor_div(readings.size)), lowest, highest }
}

// Rounding the mean down doesn't change whether a component held.
proof fn decides_held(component: Component, trace: Trace, column: Int, from: Int, to: Int) {
  require 0 <= from < to <= trace.readings.size and 0 <= column < trace.components.size
  require describes(component, trace.readings[from..to], column)

  claim component.lowest.units == settling.lowest(trace, column, from, to)
  claim component.highest.units == settling.highest(trace, column, from, to)
  claim settling.held(trace, column, from, to)
    == ((component.highest.units - component.lowest.units) * 500 <= component.value.units)

  totals_agree(trace, column, from, to)
}

proof fn totals_agree(trace: Trace, column: Int, from: Int, to: Int) {
  require 0 <= from <= to <= trace.readings.size and 0 <= column < trace.components.size

  claim trace.readings[from..to].sum(reading => units_at(reading, column))
    == settling.total(trace, column, from, to)

  if from < to { totals_agree(trace, column, from, to - 1) }
}
