// A finished map of where time was spent.
import ./ground { Grid }

// The seconds in each cell, a row at a time from the south, and those beyond the map's edges.
pub data Usage { cells: List<Int>, off_map: Int }

pub fn Usage.empty(grid: Grid) -> Usage {
  Usage { cells: List.filled(grid.columns * grid.rows, 0), off_map: 0 }
}

pub simd fn Usage.total(self) -> Int { @cells.sum() + @off_map }

pub simd fn Usage.add(edit self, other: Usage) {
  require other.cells.size == @cells.size

  for at, seconds in other.cells { @cells[at] += seconds }
  @off_map += other.off_map
}
