// Reads the grower's two CSV files. Columns are found by name, and any others are ignored.
//
// Spaces around a cell are ignored, and that takes three steps:
// - `trim_outside_quotes` runs before the CSV reader, which would refuse a space beside a quote,
//   and take a line of spaces for a row.
// - Spaces inside quotes are left until the reader has taken the quotes off. `read_header` then
//   trims the names, before it looks for a missing or repeated one.
// - The decoder's `trim_cells` does the same for the cells of each row.
import csv
import time
import ./roots { Roots }
import ./soil { Depth }
import ./water { Water }
import ./weather { Reading, Weather }

data RootsRow { date: time.Date, root_depth_mm: Depth }
RootsRow is csv.Csv

data WeatherRow { date: time.Date, rain_mm: Water, use_mm: Water, irrigation_mm: Water? }
WeatherRow is csv.Csv

const irrigation_column = "irrigation_mm"

// A row or a header that is valid CSV, but can't be used.
pub data BadRow { line: Int, reason: Text }

BadRow is Shown {
  fn text(self) -> Text { "{@reason}, on line {@line}" }
}

const roots_decoding = csv.RecordOptions { trim_cells: true }

// Which columns have to be there is decided when the header is read, and not by the decoder.
const weather_decoding = csv.RecordOptions { trim_cells: true, allow_missing: [irrigation_column] }

// Takes out the spaces at the ends of every line, and beside every comma that's outside quotes. It
// keeps the line numbers. No CSV has been read yet, so it has to follow the quotes by itself.
// What's beside a comma inside them may be a carriage return, which `check_quotes` has to see.
fn trim_outside_quotes(text: Str) -> Text {
  var trimmed = "", is_in_quotes = false
  for line in text.trim_prefix("\u{feff}").split('\n') {
    for i, piece in line.trim().split(',') {
      if i > 0 { trimmed.push(',') }
      rest = if is_in_quotes { piece } else { piece.trim_start() }
      if piece.count("\"") % 2 == 1 { is_in_quotes = not is_in_quotes }
      trimmed.add(if is_in_quotes { rest } else { rest.trim_end() })
    }

    trimmed.push('\n')
  }

  trimmed
}

// An empty file needs no header, and has no rows.
fn read_header(text: Str, columns: [Text]) -> csv.Reader {
  from text

  var reader = csv.named_reader(text, ',')
  check_quotes(reader.names, reader.line)
  reader.rename_columns(name => name.trim())

  missing = columns.first_where(column => not reader.names.has(column))
  if missing is some(column) and not reader.names.is_empty() {
    reason = "expected a header such as {columns.join(",")}, but found no {column} column"
    fail BadRow { line: reader.line, reason }
  }

  reader
}

// The irrigation column and --today go together, and each is refused without the other.
fn read_weather_header(text: Str, has_today: Bool) -> csv.Reader {
  columns = csv.column_names<WeatherRow>()
  if has_today { return read_header(text, columns) }

  reader = read_header(text, columns.filter(column => column != irrigation_column))
  if reader.names.has(irrigation_column) {
    reason = "the {irrigation_column} column needs --today"
      + " (to plan the whole season, give the weather's first day)"
    fail BadRow { line: reader.line, reason }
  }

  reader
}

fn next_row(edit reader: csv.Reader) -> Bool {
  // It moves on by just one row.
  claim if succeeds {
    csv.Reader.next.calls.size == 1 and csv.Reader.next returned result
  }

  if not reader.next() { return false }
  check_quotes(reader.row, reader.line)
  true
}

// Two stray quotes, such as ditto marks, are valid CSV: the rows between them become one cell. If
// its column is ignored, nothing else would notice that they've gone. Such a cell has their commas
// and line breaks, so no cell may have both.
fn check_quotes(cells: [Text], line: Int) {
  if cells.any(cell => cell.has(',') and (cell.has('\n') or cell.has('\r'))) {
    reason = "a quoted cell can't hold both a comma and a line break"
      + " (remove any stray quote or ditto mark, or put the note on one line)"
    fail BadRow { line, reason }
  }
}

// The reader has come to the end of the file, and found this many rows on the way.
spec fn has_read_all(row_count: Int) -> Bool {
  last next_row returned false and next_row.calls.size == row_count + 1
}

pub fn parse_roots(text: Str) -> Roots {
  // Each row is decoded, and becomes one point, in order.
  claim if succeeds { has_read_all(result.points.size) }
  claim if succeeds { result.points.size == csv.Reader.decode<RootsRow>.calls.size }
  claim before Roots.add(_, date, depth) {
    last csv.Reader.decode<RootsRow> returned row
      and date == row.date
      and depth == row.root_depth_mm
  }

  trimmed = trim_outside_quotes(text)
  var parsed = Roots(), reader = read_header(trimmed, csv.column_names<RootsRow>())
  while next_row(edit reader) {
    row = reader.decode<RootsRow>(roots_decoding)
    parsed.add(row.date, row.root_depth_mm) catch problem {
      fail BadRow { line: reader.line, reason: problem.message }
    }
  }

  parsed
}

pub fn parse_weather(text: Str, has_today: Bool) -> Weather {
  // Each row is decoded, and becomes one reading, in order.
  claim if succeeds { has_read_all(result.readings.size) }
  claim if succeeds {
    result.readings.size == csv.Reader.decode<WeatherRow>.calls.size
  }

  claim before Weather.add(_, reading) {
    last csv.Reader.decode<WeatherRow> returned row
      and reading.date == row.date
      and reading.rain == row.rain_mm
      and reading.demand == row.use_mm
      and reading.irrigation == row.irrigation_mm
  }

  // The file can't show whether its irrigation is a record or bookings, so no day is read from a
  // file with that column unless today is known.
  claim before csv.Reader.decode<WeatherRow>(reader, _) {
    has_today or not reader.names.has("irrigation_mm")
  }

  trimmed = trim_outside_quotes(text)
  var parsed = Weather(), reader = read_weather_header(trimmed, has_today)
  while next_row(edit reader) {
    row = reader.decode<WeatherRow>(weather_decoding)
    reading = Reading {
      date: row.date,
      rain: row.rain_mm,
      demand: row.use_mm,
      irrigation: row.irrigation_mm,
    }

    parsed.add(reading) catch gap { fail BadRow { line: reader.line, reason: gap.message() } }
  }

  parsed
}
