fn read_in_chunks(file: [u8], chunk_size: Int) -> Trace {
  var chunks = file.chunks(chunk_size)
  read(() => copy try chunks.next())
}

fn read_all(file: [u8]) -> Trace { read_in_chunks(file, 65_536) }

fn refusal(file: [u8]) -> (Int, Flaw)? {
  _ = read_all(file) catch bad { return (bad.line, bad.flaw) }
  none
}

test "a spreadsheet's export is read, wherever its chunks end" {
  file = "\u{feff}\"Time\", CO₂ ,O2\r\n0,5.002,-0.001\r\n\r\n0.5, 4e-6 ,100"
  found = read_in_chunks(file, each(1..=file.size))
  expect found.components == ["CO₂", "O2"]
  expect found.readings == [
    Reading { line: 2, time: 0, levels: [5.002, -0.001] },
    Reading { line: 4, time: 0.5, levels: [0.000004, 100] },
  ]
}

test "a blank first line is skipped after a byte order mark" {
  expect read_all("\u{feff}\r\ntime,CO2\r\n0,5\r\n").readings
    == [Reading { line: 3, time: 0, levels: [5] }]
}

test "dates are compared as moments, whatever their offsets" {
  start = "timestamp,CO2\n2027-03-28T00:59:00Z,5\n"
  readings = read_all("{start}2027-03-28T03:02:00+02:00,5\n").readings
  expect readings[1].time - readings[0].time == 180
  expect refusal("{start}2027-03-28T02:59:00+02:00,5\n") == (3, :time_not_increasing)
}

test "the first timestamp that doesn't increase is named by its line" (times: List<i8>) {
  file = "time,CO2\n" + times.map(at => "{at},5\n").join("")
  for i in 1..times.size {
    if times[i] <= times[i - 1] {
      expect refusal(file) == (i + 2, :time_not_increasing)
      return
    }
  }

  if not times.is_empty() { expect read_all(file).readings.size == times.size }
}

test "nothing more is read after a bad line" {
  var calls = 0
  expect read(() => {
    calls += 1
    concat([if calls == 1 { "time,CO2\n" } else { "7,5\n" }])
  }) fails BadTrace { line: 3, .. }

  expect calls == 3
}

test "a bad header is refused" {
  header = each("0,5", "time", "time,", "time,O2,O2", "index,O2", "time;O2")
  expect refusal("\n{header}\n1,5\n") == (2, :bad_header)
}

test "a trace has at most 16 components" {
  header = "time" + List.filled_by(16, i => ",gas {i}").join("")
  expect read_all("{header}\n0{",5".repeat(16)}").components.size == 16
  expect refusal("{header},more\n") == (1, :too_many_components)
}

test "a trace needs a reading" {
  expect refusal("") == (1, :no_readings)
  expect refusal("time,CO2\n") == (2, :no_readings)
}

test "a bad line is named, and blank lines count" {
  start = "time,CO2\n0,5\n \n"
  expect refusal(start + each("1", "1,5,5")) == (4, :wrong_cell_count)
  expect refusal(start + each("noon", "", "1.0000001", "2e12") + ",5") == (4, :bad_time)
  expect refusal("{start}2027-01-07T09:00:00Z,5") == (4, :mixed_times)
  expect refusal("{start}1,\"5\n\"") == (4, :not_csv)
  expect refusal(concat([start, "1,", [0xff]])) == (4, :not_csv)
  expect refusal("{start}1,5{" ".repeat(4_096)}\n") == (4, :line_too_long)
}

test "a line may have 4,096 bytes, with its ending" {
  ending = each("\n", "\r\n")
  longest = "0,5".pad_end(4_096 - ending.size) + ending
  expect refusal("time,CO2\n{longest}") is none
  expect refusal("time,CO2\n {longest}") == (2, :line_too_long)
}

test "a byte order mark doesn't count toward the first line's length" {
  expect refusal("\u{feff}{"time,CO2".pad_end(4_095)}\n0,5\n") is none
}

test "a leap second counts as the second after it" {
  start = "time,CO2\n2016-12-31T23:59:60Z,5\n"
  expect refusal("{start}2017-01-01T00:00:01Z,5\n") is none
  expect refusal("{start}2017-01-01T00:00:00Z,5\n") == (3, :time_not_increasing)
}

test "a reading is never rounded or guessed" {
  cell = each("", "NaN", "5%", "100.00000001", "-101", "5.000000001")
  expect refusal("time,CO2\n0,{cell}") == (2, :bad_level)
}

test "any bytes are read or refused" (rest: List<u8>) {
  _ = refusal(concat([each("", "time,CO2\n"), rest]))
}

type Line = good | blank | repeated_time | earlier_time | bad_cell | missing_cell | open_quote
type ChunkSize = Int where 1 <= it <= 40

// The claims take the lines' numbers on trust, so this counts them itself.
test "of several bad lines the first is named, however the file is cut up" (
  lines: List<(Line, Bool)>,
  chunk_size: ChunkSize,
) {
  var file = "time,CO2\n0,5\n", latest = 0, kept: List<Int> = [2], first_bad: (Int, Flaw)? = none
  for at, (line, ends_in_crlf) in lines {
    number = at + 3
    (text, flaw): (Text, Flaw?) = match line {
      :good => ("{number},5", none)
      :blank => (" ", none)
      :repeated_time => ("{latest},5", :time_not_increasing)
      :earlier_time => ("-1,5", :time_not_increasing)
      :bad_cell => ("{number},x", :bad_level)
      :missing_cell => ("{number}", :wrong_cell_count)
      :open_quote => ("{number},\"5", :not_csv)
    }

    file.add(text + if ends_in_crlf { "\r\n" } else { "\n" })
    if first_bad is none and flaw is some(found) { first_bad = (number, found) }
    if line is :good {
      latest = number
      kept.push(number)
    }
  }

  parsed = read_in_chunks(file, chunk_size) catch bad {
    expect (bad.line, bad.flaw) == first_bad
    return
  }

  expect first_bad is none and parsed.readings.map(reading => reading.line) == kept
}

table Piece | spelling: Str {
  header    | "time,CO2"
  reading   | "0,5"
  space     | " "
  quote     | "\""
  lf        | "\n"
  crlf      | "\r\n"
}

test "a byte order mark makes no difference to any file" (
  pieces: List<Piece>,
  chunk_size: ChunkSize,
) {
  file = pieces.map(piece => piece.spelling).join("") + each("", "\ntime,CO2\n0,5\n")
  marked = "\u{feff}{file}"
  expect refusal(marked) == refusal(file)
  if refusal(file) is none { expect read_in_chunks(marked, chunk_size) == read_all(file) }
}
