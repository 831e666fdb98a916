// Reads a trace file as it arrives. It's CSV, with a header and then a line for each reading:
//
//     time,CO2,O2
//     0,5.002,20.95
import csv
import streams
import time
import ./trace {
  BadTrace, Flaw, Level, Percent, Reading, Seconds, Timestamp, Trace, max_components,
}

const max_line_bytes = 4_096

// `source` returns the file's next chunk. It isn't called again once a line has been refused.
pub fn read<E>(source: fn() -> List<u8>? fails E) -> Trace fails E | BadTrace {
  var rows = Rows.new()
  header = rows.next(source) else fail BadTrace { line: rows.line() + 1, flaw: :no_readings }
  var trace = start_trace(header), first_form: TimeForm? = none
  while rows.next(source) is some(row) {
    if row.cells.size != header.cells.size { fail row.refusal(:wrong_cell_count) }
    (form, timestamp) = parse_time(row.cells[0]) else fail row.refusal(:bad_time)

    // Between seconds and a date, there would seem to be a gap of decades.
    if first_form is some(first) and form != first { fail row.refusal(:mixed_times) }
    first_form = form

    levels = row.cells[1..].map(cell => parse_level(cell) else fail row.refusal(:bad_level))
    trace.add(Reading { line: row.line, time: timestamp, levels })
  }

  if trace.readings.is_empty() { fail BadTrace { line: rows.line() + 1, flaw: :no_readings } }
  trace
}

fn start_trace(header: Row) -> Trace {
  names = copy header.cells[1..]
  if names.size > max_components { fail header.refusal(:too_many_components) }
  starts_with_time = header.cells[0].lower_ascii() is "time" | "timestamp"
  are_distinct = Set.of(names).size == names.size
  if not starts_with_time or names.is_empty() or names.has("") or not are_distinct {
    fail header.refusal(:bad_header)
  }

  Trace(names)
}

type TimeForm = seconds | date

fn parse_time(cell: Str) -> (TimeForm, Timestamp)? {
  if Seconds.read(cell) is some(seconds) { return (:seconds, try Timestamp.of(seconds)) }
  moment = try time.parse(cell)
  (:date, try Timestamp.of(Seconds.units(moment.micros())))
}

fn parse_level(cell: Str) -> Level? { Level.of(try Percent.read(cell)) }

// A line that isn't blank, with its cells trimmed.
type Row { line: Int, cells: List<Text> } where cells.size >= 1

fn Row.refusal(self, flaw: Flaw) -> BadTrace { BadTrace { line: @line, flaw } }

unique type Rows { lines: streams.LineReader, parser: csv.LineReader }

fn Rows.new() -> Rows {
  Rows { lines: streams.LineReader.new_fail_fast(max_line_bytes), parser: csv.line_reader(',') }
}

fn Rows.line(self) -> Int { @lines.number }

fn Rows.next<E>(edit self, source: fn() -> List<u8>? fails E) -> Row? fails E | BadTrace {
  loop {
    has_line = @lines.next(source) catch streams.LineTooLong(long) {
      fail BadTrace { line: long.number, flaw: :line_too_long }
    }

    if not has_line { return none }
    if @lines.line().trim().is_empty() { continue }

    // A quoted cell can't go on to the next line.
    if @parser.add_line(@lines.line_with_ending()) is not :row {
      fail BadTrace { line: @line(), flaw: :not_csv }
    }

    return Row { line: @line(), cells: @parser.row.map(cell => Text(cell.trim())) }
  }
}
