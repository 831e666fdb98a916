// Reads a trace file as it arrives. It's CSV, with a header and then a line for each reading:
//
//     time,CO2,O2
//     0,5.002,20.95
import csv
import streams
import time
import ./trace {
  BadTrace, Flaw, Level, Percent, Reading, Seconds, Timestamp, Trace, max_components,
}

const max_line_bytes = 4_096
const byte_order_mark = "\u{feff}"

// `source` returns the file's next chunk. It isn't called again once a line has been refused.
pub fn read<E>(source: fn() -> List<u8>? fails E) -> Trace fails E | BadTrace {
  var input = streams.Buffer.new(), rows = Rows.new()
  _ = input.fill(byte_order_mark.size, source)
  if input.buffered().starts_with(byte_order_mark) { input.skip(byte_order_mark.size) }
  read_rows(edit rows, () => input.next(source))
}

fn read_rows<E>(edit rows: Rows, source: fn() -> List<u8>? fails E) -> Trace fails E | BadTrace {
  proved require rows.given.is_empty()

  // The first row that offends is the last to be read, and the refusal names its line.
  claim every at in 0..rows.given.size {
    if offends(rows.given, at) {
      at == rows.given.size - 1
        and fails BadTrace(bad)
        and bad.line == rows.given[at].line
        and (bad.flaw is :time_not_increasing)
          == (is_readable(rows.given, at) and not is_later(rows.given, at))
    }
  }

  // Any other refusal is of a line that isn't a row, or of a file with no readings.
  claim if fails BadTrace(bad) and every at in 0..rows.given.size { not offends(rows.given, at) } {
    bad.flaw is :line_too_long | :not_csv or (bad.flaw is :no_readings and rows.given.size <= 1)
  }

  claim if succeeds {
    rows.has_ended and not result.readings.is_empty() and is_read_from(result, rows.given)
  }

  header = rows.next(source) else fail BadTrace { line: rows.line() + 1, flaw: :no_readings }
  var trace = start_trace(header), first_form: TimeForm? = none
  while rows.next(source) is some(row) {
    invariant is_read_from(trace, rows.given) and rows.given[0] == header
    invariant every at in 0..rows.given.size { not offends(rows.given, at) }
    invariant first_form == if rows.given.size > 1 { time_in(rows.given[1])?.0 } else { none }

    if row.cells.size != header.cells.size { fail row.refusal(:wrong_cell_count) }
    (form, timestamp) = parse_time(row.cells[0]) else fail row.refusal(:bad_time)

    // Between seconds and a date, there would seem to be a gap of decades.
    if first_form is some(first) and form != first { fail row.refusal(:mixed_times) }
    first_form = form

    levels = row.cells[1..].map(cell => parse_level(cell) else fail row.refusal(:bad_level))
    trace.add(Reading { line: row.line, time: timestamp, levels })
  }

  if trace.readings.is_empty() { fail BadTrace { line: rows.line() + 1, flaw: :no_readings } }
  trace
}

// Whether the row at `at` breaks a rule of the format. The first row is the header.
spec fn offends(rows: [Row], at: Int) -> Bool {
  if not 0 <= at < rows.size { return false }
  if at == 0 { return not is_header(rows[0]) }
  not is_readable(rows, at) or not is_later(rows, at) or at > 100_000
}

spec fn is_header(row: Row) -> Bool {
  names = row.cells[1..]
  row.cells[0].lower_ascii() is "time" | "timestamp"
    and 1 <= names.size <= 16
    and not names.has("")
    and Set.of(names).size == names.size
}

spec fn is_readable(rows: [Row], at: Int) -> Bool {
  1 <= at < rows.size
    and rows[at].cells.size == rows[0].cells.size
    and time_in(rows[at]) is some((form, _))
    and time_in(rows[1])?.0 == form
    and every cell in rows[at].cells[1..] { parse_level(cell) is not none }
}

spec fn is_later(rows: [Row], at: Int) -> Bool {
  at == 1
    or (2 <= at < rows.size
      and time_in(rows[at - 1]) is some((_, before))
      and time_in(rows[at]) is some((_, own))
      and before < own)
}

spec fn time_in(row: Row) -> (TimeForm, Timestamp)? { parse_time(row.cells[0]) }

// Whether `trace` has the header's names, and a reading for each of the other rows.
spec fn is_read_from(trace: Trace, rows: [Row]) -> Bool {
  rows.size == trace.readings.size + 1
    and trace.components == rows[0].cells[1..]
    and every at, reading in trace.readings { is_reading_of(reading, rows[at + 1]) }
}

spec fn is_reading_of(reading: Reading, row: Row) -> Bool {
  reading.line == row.line
    and time_in(row)?.1 == reading.time
    and reading.levels.size == row.cells.size - 1
    and every column, level in reading.levels { parse_level(row.cells[column + 1]) == level }
}

fn start_trace(header: Row) -> Trace {
  claim succeeds == is_header(header)
  claim if succeeds {
    result.components == header.cells[1..] and result.readings.is_empty()
  }

  claim if fails BadTrace(bad) {
    bad.line == header.line and bad.flaw is not :time_not_increasing
  }

  names = copy header.cells[1..]
  if names.size > max_components { fail header.refusal(:too_many_components) }
  starts_with_time = header.cells[0].lower_ascii() is "time" | "timestamp"
  are_distinct = Set.of(names).size == names.size
  if not starts_with_time or names.is_empty() or names.has("") or not are_distinct {
    fail header.refusal(:bad_header)
  }

  Trace(names)
}

type TimeForm = seconds | date

fn parse_time(cell: Str) -> (TimeForm, Timestamp)? {
  if Seconds.read(cell) is some(seconds) { return (:seconds, try Timestamp.of(seconds)) }
  moment = try time.parse(cell)
  (:date, try Timestamp.of(Seconds.units(moment.micros())))
}

fn parse_level(cell: Str) -> Level? { Level.of(try Percent.read(cell)) }

// A line that isn't blank, with its cells trimmed.
type Row { line: Int, cells: List<Text> } where cells.size >= 1

fn Row.refusal(self, flaw: Flaw) -> BadTrace { BadTrace { line: @line, flaw } }

// `given` has each row that `next` has returned.
unique type Rows {
  lines: streams.LineReader,
  parser: csv.LineReader,
  given: ProofOnly<List<Row>> = proof_only([]),
  has_ended: ProofOnly<Bool> = proof_only(false),
}

fn Rows.new() -> Rows {
  Rows { lines: streams.LineReader.new_fail_fast(max_line_bytes), parser: csv.line_reader(',') }
}

fn Rows.line(self) -> Int { @lines.number }

fn Rows.next<E>(edit self, source: fn() -> List<u8>? fails E) -> Row? fails E | BadTrace {
  claim if succeeds and result is some(row) {
    @given == old @given + [row] and row.line == @lines.number
  } else {
    @given == old @given
  }

  claim if succeeds and result is none { @has_ended }
  claim if fails BadTrace(bad) { bad.flaw is :line_too_long | :not_csv }

  loop {
    has_line = @lines.next(source) catch streams.LineTooLong(long) {
      fail BadTrace { line: long.number, flaw: :line_too_long }
    }

    @has_ended = proof_only(not has_line)
    if not has_line { return none }
    if @lines.line().trim().is_empty() { continue }

    // A quoted cell can't go on to the next line.
    if @parser.add_line(@lines.line_with_ending()) is not :row {
      fail BadTrace { line: @line(), flaw: :not_csv }
    }

    row = Row { line: @line(), cells: @parser.row.map(cell => Text(cell.trim())) }
    @given = proof_only(@given + [row])
    return row
  }
}
