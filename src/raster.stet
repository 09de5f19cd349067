// Writes maps as Esri ASCII grids, which any GIS can open.
import parallel
import ./ground { Grid }
import ./ranges { Ranges }

pub fn amounts<E>(grid: Grid, cells: [Int], add: fn([u8]) fails E) {
  encode(grid, cells, add, (row, edit out) => {
    for cell in row {
      out.extend_number(cell, 10)
      out.push(' ')
    }
  })
}

// A cell is 2 in the core range, 1 in the rest of the wider range, and 0 elsewhere.
pub fn classes<E>(grid: Grid, cells: [Int], found: Ranges, add: fn([u8]) fails E) {
  encode(grid, cells, add, (row, edit out) => add_classes(row, found, edit out))
}

simd fn add_classes(row: [Int], found: Ranges, edit out: List<u8>) {
  out.grow_by(2 * row.size, 0)
  edit text = out.last_items(2 * row.size)
  for column, cell in row {
    class = Int(found.wider.includes(cell)) + Int(found.core.includes(cell))
    text.store_le16(2 * column, u16(class) + '0' + (u16(' ') << 8))
  }
}

// Rows are written on all cores, in bands of about this many cells, and a few bands at a time.
const band_cells = 8192
const bands_at_once = 16

// `add_row` puts a space after each cell.
fn encode<E>(
  grid: Grid,
  cells: [Int],
  add: fn([u8]) fails E,
  add_row: pure fn([Int], edit List<u8>),
) {
  add("ncols {grid.columns}\nnrows {grid.rows}\n")
  add("xllcorner {grid.west}\nyllcorner {grid.south}\ncellsize {grid.cell_meters}\n")

  // The format starts in the north.
  rows = List.filled_by(grid.rows, from_top => grid.rows - 1 - from_top)
  bands = rows.chunks(band_cells.ceil_div(grid.columns)).list()
  for few in bands.chunks(bands_at_once) {
    texts = parallel.map(few, band => {
      var out = List<u8>()
      for row in band {
        add_row(cells.chunk(row, grid.columns), edit out)
        out[out.size - 1] = '\n'
      }

      out
    })

    for text in texts { add(text) }
  }
}

test "a grid of many bands has every row once, from the north" {
  grid = Grid { west: 0, south: 0, cell_meters: 1, columns: 3000, rows: 3 * bands_at_once + 4 }
  cells = List.filled_by(grid.columns * grid.rows, at => at * at)
  var out = List<u8>()
  amounts(grid, cells, text => out.extend(text))
  expected = cells.chunks(grid.columns).map(row => row.map(cell => "{cell}").join(" ")).reversed()
  expect out.ends_with("cellsize 1\n{expected.join("\n")}\n")
}
