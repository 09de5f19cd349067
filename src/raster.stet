// Writes maps as Esri ASCII grids, which any GIS can open.
import ./ground { Grid }
import ./ranges { Ranges }

pub fn seconds(grid: Grid, cells: [Int]) -> List<u8> { encode(grid, cells, cell => cell) }

// A cell is 2 in the core range, 1 in the rest of the wider range, and 0 elsewhere.
pub fn classes(grid: Grid, cells: [Int], found: Ranges) -> List<u8> {
  encode(grid, cells, cell => Int(found.wider.includes(cell)) + Int(found.core.includes(cell)))
}

fn encode(grid: Grid, cells: [Int], value_of: fn(Int) -> Int) -> List<u8> {
  var out = List<u8>()
  out.extend("ncols {grid.columns}\nnrows {grid.rows}\n")
  out.extend("xllcorner {grid.west}\nyllcorner {grid.south}\ncellsize {grid.cell_meters}\n")

  // The format starts in the north.
  for row in reverse 0..grid.rows {
    for column, cell in cells.chunk(row, grid.columns) {
      out.extend_number(value_of(cell), 10)
      out.push(if column + 1 == grid.columns { '\n' } else { ' ' })
    }
  }

  out
}
