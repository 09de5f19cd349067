import random
import ./gaps { Fix }
import ./ground { Point }
import ./reading { parse }

const header = "herd,time,x,y\n"

fn unpacked(tracks: [Track]) -> List<(Text, List<Fix>)> {
  tracks.map(track => (copy track.herd, packed.unpack(track.blocks)))
}

test "columns are found by name, and cells may be quoted, padded or fractional" {
  text = "\u{feff}\r\n\r\nY,collar, X ,Time,herd\r\n-2.6,7, 10.4 ,1970-01-01T03:00:05.9+03:00,\"Zebra,\nnorth\"\r\n"
  expect unpacked(parse(text, each(1, 1000)))
    == [("Zebra,\nnorth", [Fix { time: 5, place: Point { x: 10, y: -3 } }])]
}

type Herd = eland | oryx
type Few = Int where -2 <= it <= 2

test "order, repeated rows and the size of the pieces don't matter" (
  sightings: List<(Herd, Few, Few, Few)>,
  seed: u8,
  piece_bytes: u8,
) {
  var rows =
    sightings.map(((herd, second, x, y)) => "{herd.name},{Moment.from_seconds(second)},{x},{y}")
  rows.append(copy rows.first_items(2))
  var rng = random.new(seed)
  rng.shuffle(edit rows)

  var expected = List<(Text, List<Fix>)>()
  for herd in Herd.all {
    seen = sightings.filter(row => row.0 == herd).map(row => (row.1, row.2, row.3))
    distinct = Set.of(seen).keys().sorted()
    fixes = distinct.map(((second, x, y)) => Fix { time: second, place: Point { x, y } })
    if not fixes.is_empty() { expected.push((herd.name, fixes)) }
  }

  expect unpacked(parse(header + rows.join("\n"), Int(piece_bytes) + 1)) == expected
}

test "pieces with few or many of a herd's fixes make one track" {
  fixes = List.filled_by(900, n => Fix { time: n, place: Point { x: n, y: 0 } })
  herds = fixes.map(fix => if fix.time % 9 == 0 or 300 <= fix.time < 600 { "a" } else { "b" })
  text = fixes.map(fix => "{herds[fix.time]},{fix.time_text()},{fix.time},0\n").join("")
  for (herd, found) in unpacked(parse(header + text, each(500, 4000, 99_999))) {
    expect found == fixes.filter(fix => herds[fix.time] == herd)
  }
}

test "a repeat, a tie or a step back is sorted out, inside a block or between two" {
  fixes = List.filled_by(300, n => Fix { time: 2 * n, place: Point { x: 5, y: 0 } })
  at = each(0, 1, packed.max_fixes - 2, packed.max_fixes - 1, packed.max_fixes, 299)
  extra = Fix { time: 2 * at - each(0, 1), place: Point { x: each(4, 5, 6), y: 0 } }
  given = fixes[..=at] + [extra] + fixes[at + 1..]
  expected = Set.of(given).keys().sorted_by(fix => (fix.time, fix.place.x))
  expect unpacked([Track("oryx", packed.pack(given))]) == [("oryx", expected)]
}

fn refusal(text: Str) -> Text {
  _ = parse(text, 16) catch problem { return "{problem.line}: {problem.message}" }
  "accepted"
}

test refusal {
  ""                => "1: there's no header"
  "herd,time,x"     => "1: the header needs one column named y"
  "herd,time,x,X,y" => "1: the header needs one column named x"
  "herd,time,x,y"   => "accepted"
}

fn refusal_of_row(row: Str) -> Text {
  good = "a,2024-01-01T00:00:00Z,1,2\n"
  refusal("{header}{good}\n{good}{row}\n{good}")
}

test refusal_of_row {
  "a,2024-01-01T00:00:00Z,1"        => "5: expected 4 cells, but found 3"
  " ,2024-01-01T00:00:00Z,1,2"      => "5: the herd has no name"
  "a,2023-02-29T00:00:00Z,1,2"      => "5: the time must be like 2024-03-01T06:00:00Z"
  "a,9999-12-31T23:59:59-01:00,1,2" => "5: the time must be like 2024-03-01T06:00:00Z"
  "a,2024-01-01T00:00:00Z,NaN,2"    => "5: x must be a number of meters, within 100,000,000 of 0"
  "a,2024-01-01T00:00:00Z,1,1e9"    => "5: y must be a number of meters, within 100,000,000 of 0"
  "\"a,2024-01-01T00:00:00Z,1,2"    => "5: a quote isn't closed"
}
