// Fixes for the tests, as the rows of a CSV file.
import time

pub const day = 24h

// Two rows, between which the herd rests. It starts at midnight on the given date.
pub fn stay(herd: Str, date: Str, length: Duration, x: Int, y: Int) -> Text {
  start = time.parse("{date}T00:00:00Z") else panic("{date} isn't a date")
  ends = [start, start + length].map(moment => time.Timestamp.of(moment).format_fixed(0))
  ends.map(end => "{herd},{end},{x},{y}\n").join("")
}

pub fn fixes_file(rows: [Text]) -> Text { "herd,time,x,y\n{rows.join("")}" }

// A whole file for `small_plan`. In every accepted gap the herd rests in the middle of a cell or
// far off the map, so the answers can be worked out by hand.
pub const small_fixes = """
  herd,time,x,y
  zebra,2024-06-30T18:00:00Z,1500,5500
  zebra,2024-07-01T01:00:00Z,1500,5500
  zebra,2024-07-01T01:01:00Z,3500,6500
  zebra,2024-07-01T04:01:00Z,3500,6500
  zebra,2024-07-02T04:01:00Z,3500,6500
  eland,2024-02-01T00:00:00Z,-9000,0
  eland,2024-02-01T00:10:00Z,-9000,0
  """

// Its fitted rate is (600² / 2 - 1.5 × 20²) / 1800.
pub const there_and_back = """
  oryx,2024-03-01T00:00:00Z,50000,50000
  oryx,2024-03-01T01:00:00Z,50600,50000
  oryx,2024-03-01T02:00:00Z,50000,50000
  """

pub const z1_stays: List<Text> = [
  stay("z1", "2023-01-01", 6 * day, 500, 500),
  stay("z1", "2023-03-01", 2 * day, 1500, 500),
  stay("z1", "2023-08-01", 8 * day, 2500, 500),
]

pub const wet_stays: List<Text> = [
  stay("z1", "2023-02-01", 6 * day, 500, 500),
  stay("z1", "2023-04-01", 2 * day, 1500, 500),
]
