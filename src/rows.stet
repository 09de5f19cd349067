// Reads a piece of a CSV file of fixes. Pieces end between rows, so each can go to its own core.
import csv
import time
import ./gaps { Fix, Instant }
import ./ground { Coordinate, Point, max_meters }

pub data Problem { line: Int, message: Text }

// Returns where the header's row ends. That's past any blank lines, since a header has a comma.
pub fn end_of_header(bytes: [u8]) -> Int? {
  var is_quoted = false, has_comma = false
  for at, byte in bytes {
    if byte == '"' { is_quoted = not is_quoted }
    if byte == ',' { has_comma = true }
    if byte == '\n' and has_comma and not is_quoted { return at + 1 }
  }

  none
}

// Returns where the last whole row ends. A line break inside quotes doesn't end one.
pub simd fn end_of_rows(bytes: [u8]) -> Int? {
  var is_quoted = bytes[bytes.find_or_end('"')..].count(byte => byte == '"') % 2 == 1
  for at, byte in reverse bytes {
    if byte == '"' { is_quoted = not is_quoted }
    if byte == '\n' and not is_quoted { return at + 1 }
  }

  none
}

fn next_row(edit reader: csv.Reader) -> Bool {
  reader.next() catch e { fail Problem { line: e.line, message: "{e.kind.message()}" } }
}

// How many columns there are, and where the ones that matter are.
pub data Columns { count: Int, herd: Int, time: Int, x: Int, y: Int }

pub fn Columns.find(text: Str) -> Columns {
  var header = csv.reader(text, ',')
  if not next_row(edit header) { fail Problem { line: 1, message: "there's no header" } }
  Columns {
    count: header.row.size,
    herd: find_column(header, "herd"),
    time: find_column(header, "time"),
    x: find_column(header, "x"),
    y: find_column(header, "y"),
  }
}

fn find_column(header: csv.Reader, name: Str) -> Int {
  names = header.row.map(cell => cell.trim().lower_ascii())
  if names.find(name) is some(at) and not names[at + 1..].has(name) { return at }
  fail Problem { line: header.line, message: "the header needs one column named {name}" }
}

fn Columns.read_fix(self, row: [Text], line: Int) -> Fix {
  if row.size != @count {
    fail Problem { line, message: "expected {@count} cells, but found {row.size}" }
  }

  if row[@herd].is_blank() { fail Problem { line, message: "the herd has no name" } }
  instant = parse_time(row[@time])
    else fail Problem { line, message: "the time must be like 2024-03-01T06:00:00Z" }
  place = Point { x: read_coordinate(row[@x], "x", line), y: read_coordinate(row[@y], "y", line) }
  Fix { time: instant, place }
}

pub fn parse_time(cell: Str) -> Instant? {
  (try time.parse(cell.trim())).micros().floor_div(1_000_000)
}

pub fn parse_coordinate(cell: Str) -> Coordinate? {
  meters = try cell.trim().to_float()
  try meters.round().to_int(-max_meters, max_meters)
}

fn read_coordinate(cell: Str, name: Str, line: Int) -> Coordinate {
  parse_coordinate(cell) else fail Problem {
    line,
    message: "{name} must be a number of meters, within {max_meters.with_commas()} of 0",
  }
}

// The rows of one piece, which has `lines` line breaks.
pub data Rows { by_herd: Map<Text, List<Fix>>, lines: Int }

// A problem's line counts from the start of the text.
pub fn Columns.read(self, text: Str) -> Rows {
  // The blank line keeps the reader from taking the start of a row for a byte-order mark.
  by_herd = @read_rows("\n{text}") catch problem {
    fail Problem { ..problem, line: problem.line - 1 }
  }

  Rows { by_herd, lines: text.count("\n") }
}

fn Columns.read_rows(self, text: Str) -> Map<Text, List<Fix>> {
  var reader = csv.reader(text, ','), by_herd = Map<Text, List<Fix>>()
  while next_row(edit reader) {
    fix = @read_fix(reader.row, reader.line)
    by_herd.get_or_insert(reader.row[@herd].trim(), []).push(fix)
  }

  by_herd
}
