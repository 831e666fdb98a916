// Test data that several modules' tests share.
import ./trace { Level, Reading, Seconds, Trace }

// Returns a trace with a reading every `step` seconds. Each column is a component, from "A" on.
pub fn trace_of(step: Seconds, columns: [List<Level>]) -> Trace {
  var built = Trace(List.filled_by(columns.size, i => "{Char(u8(65 + i))}"))
  for i in 0..columns[0].size {
    built.add(Reading { line: i + 2, time: step * i, levels: columns.map(column => column[i]) })
  }

  built
}
