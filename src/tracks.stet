// Reads a CSV file of fixes into a track for each herd.
import csv
import parallel
import time
import csv/split
import ./gaps { Fix }
import ./ground { Coordinate, Point, max_meters }
import ./packed { Block }

// A herd's fixes, in order of time and without repeats.
pub type Track { pub readonly herd: Text, pub readonly blocks: List<Block> }

fn is_rising(blocks: [Block]) -> Bool {
  for at in 1..blocks.size {
    before = blocks[at - 1]
    if before.fix(before.size - 1).time >= blocks[at].fix(0).time { return false }
  }

  blocks.all(block => block.is_rising)
}

// The fixes may be in any order.
pub fn Track.new(take herd: Text, take blocks: List<Block>) -> Track {
  if not is_rising(blocks) {
    var fixes = packed.unpack(blocks)

    // Ties are broken by position, so that the order of the rows never matters.
    fixes.sort_by(fix => (fix.time, fix.place.x, fix.place.y))
    fixes.dedup()
    blocks = packed.pack(fixes)
  }

  packed.link(edit blocks)
  Track { herd, blocks }
}

pub data Problem { line: Int, message: Text }

// The rows may come in any order, and the tracks are in order of name. The text is read on all
// cores, in pieces of about `piece_bytes`.
pub fn parse(text: Str, piece_bytes: Size = 1 << 20) -> List<Track> {
  columns = Columns.find(text)

  // The first piece has to reach past any blank lines to the header, which has a comma.
  in_header = text.find_or_end(',')
  ends = split.split_offsets(text.bytes, piece_bytes).filter(end => end > in_header) + [text.size]
  pieces = parallel.filled_by(ends.size, at => {
    start = if at == 0 { 0 } else { ends[at - 1] }
    parse_piece(text[start..ends[at]], columns, has_header: at == 0) catch problem {
      fail Problem { ..problem, line: text[..start].count("\n") + problem.line }
    }
  })

  var blocks_by_herd = Map<Text, List<Block>>()
  for piece in take pieces {
    for herd, fixes in piece {
      blocks_by_herd.get_or_insert(herd, []).append(packed.pack(fixes))
    }
  }

  var tracks = List<Track>()
  for herd, blocks in take blocks_by_herd { tracks.push(Track { herd, blocks }) }
  tracks.sort_by(track => track.herd[..])
  tracks.parallel_each((_, edit track) => {
    track = Track(track.herd, replace(edit track.blocks, []))
  })

  tracks
}

fn parse_piece(text: Str, columns: Columns, has_header: Bool) -> Map<Text, List<Fix>> {
  var reader = csv.reader(text, ','), fixes_by_herd = Map<Text, List<Fix>>()
  if has_header { _ = next_row(edit reader) }
  while next_row(edit reader) {
    fix = columns.read_fix(reader.row, reader.line)
    fixes_by_herd.get_or_insert(reader.row[columns.herd].trim(), []).push(fix)
  }

  fixes_by_herd
}

fn next_row(edit reader: csv.Reader) -> Bool {
  reader.next() catch e { fail Problem { line: e.line, message: "{e.kind.message()}" } }
}

// How many columns there are, and where the ones that matter are.
type Columns { count: Int, herd: Int, time: Int, x: Int, y: Int }

fn Columns.find(text: Str) -> Columns {
  var header = csv.reader(text, ',')
  if not next_row(edit header) { fail Problem { line: 1, message: "there's no header" } }
  Columns {
    count: header.row.size,
    herd: find_column(header, "herd"),
    time: find_column(header, "time"),
    x: find_column(header, "x"),
    y: find_column(header, "y"),
  }
}

fn find_column(header: csv.Reader, name: Str) -> Int {
  names = header.row.map(cell => cell.trim().lower_ascii())
  if names.find(name) is some(at) and not names[at + 1..].has(name) { return at }
  fail Problem { line: header.line, message: "the header needs one column named {name}" }
}

fn Columns.read_fix(self, row: [Text], line: Int) -> Fix {
  if row.size != @count {
    fail Problem { line, message: "expected {@count} cells, but found {row.size}" }
  }

  if row[@herd].is_blank() { fail Problem { line, message: "the herd has no name" } }
  moment = time.parse(row[@time].trim())
    else fail Problem { line, message: "the time must be like 2024-03-01T06:00:00Z" }
  place = Point { x: read_coordinate(row[@x], "x", line), y: read_coordinate(row[@y], "y", line) }
  Fix { time: moment.micros().floor_div(1_000_000), place }
}

fn read_coordinate(cell: Str, name: Str, line: Int) -> Coordinate {
  if cell.trim().to_float() is some(meters)
      and meters.round().to_int(-max_meters, max_meters) is some(rounded) {
    return rounded
  }

  fail Problem {
    line,
    message: "{name} must be a number of meters, within {max_meters.with_commas()} of 0",
  }
}
