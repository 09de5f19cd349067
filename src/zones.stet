// Proposed zones, and how much of each range they cover. A cell is in a zone if its center is, and
// a circle also has the cell that holds its own center.
//
// The geometry is in half meters from the map's corner. That puts each cell's center on a whole
// number, so no test depends on rounding.
import json { Json }
import ./ground { Coordinate, Grid, max_meters }
import ./ranges { Range, Ranges }

pub data Zone { name: Name, shape: Shape }

// An SVG can't hold a control character, even escaped.
pub type Name = Text where it.bytes.all(byte => byte >= ' '), "can't have control characters"

pub type Shape = polygon(Corners) | circle(Circle)
pub type Corner = (Coordinate, Coordinate)
pub type Corners = List<Corner> where it.size >= 3, "needs at least three corners"
pub data Circle { center: Corner, radius_meters: Int where 1 <= it <= max_meters }

pub Zone is Json

// The cells of one row, from column `first` up to `end`.
pub data Span { row: Int, first: Int, end: Int }

fn Span.contains(self, other: Span) -> Bool {
  @row == other.row and @first <= other.first and other.end <= @end
}

fn half_meters(grid: Grid, corner: Corner) -> (Int, Int) {
  (2 * (corner.0 - grid.west), 2 * (corner.1 - grid.south))
}

// Returns the stretches of the line at height y that are inside the shape, as the x at which each
// starts and the x just past its end. A polygon has its west and south borders but not its east and
// north ones, so two that share a border never share a cell.
fn Shape.crossings(self, grid: Grid, y: Int) -> List<Int> {
  match self {
    :circle(circle) => {
      (center_x, center_y) = half_meters(grid, circle.center)
      room = (2 * circle.radius_meters).pow(2) - (y - center_y).pow(2)
      if room < 0 { [] } else { [center_x - room.isqrt(), center_x + room.isqrt() + 1] }
    }
    :polygon(corners) => {
      var xs = List<Int>()
      for at, corner in corners {
        from = half_meters(grid, corner)
        to = half_meters(grid, corners[(at + 1) % corners.size])
        (low, high) = if from.1 < to.1 { (from, to) } else { (to, from) }
        if low.1 <= y < high.1 {
          xs.push(low.0 + ((y - low.1) * (high.0 - low.0)).ceil_div(high.1 - low.1))
        }
      }

      xs.sorted()
    }
  }
}

// The number of the map's columns whose centers are west of x.
fn columns_before(grid: Grid, x: Int) -> Int {
  (x - grid.cell_meters).ceil_div(2 * grid.cell_meters).clamp(0, grid.columns)
}

// A cell holds its west and south edges, but not its east and north ones.
spec fn Shape.is_centered_in(self, grid: Grid, column: Int, row: Int) -> Bool {
  (west, south) = (grid.west + column * grid.cell_meters, grid.south + row * grid.cell_meters)
  self is :circle(circle)
    and west <= circle.center.0 < west + grid.cell_meters
    and south <= circle.center.1 < south + grid.cell_meters
}

fn Circle.center_cell(self, grid: Grid) -> Span? {
  column = (@center.0 - grid.west).floor_div(grid.cell_meters)
  row = (@center.1 - grid.south).floor_div(grid.cell_meters)
  if not (0 <= column < grid.columns and 0 <= row < grid.rows) { return none }
  Span { row, first: column, end: column + 1 }
}

pub fn Shape.spans(self, grid: Grid) -> List<Span> {
  claim every row in 0..grid.rows {
    every column in 0..grid.columns {
      if @is_centered_in(grid, column, row) {
        result.any(span => span.row == row and span.first <= column < span.end)
      }
    }
  }

  var spans = List<Span>()
  for row in 0..grid.rows {
    for pair in @crossings(grid, (2 * row + 1) * grid.cell_meters).chunks(2) {
      (first, end) = (columns_before(grid, pair[0]), columns_before(grid, pair[1]))
      if first < end { spans.push(Span { row, first, end }) }
    }
  }

  if self is :circle(circle) and circle.center_cell(grid) is some(cell) {
    if not spans.any(span => span.contains(cell)) { spans.push(cell) }
  }

  spans
}

// What some piece of land holds. `amount` is in the same unit as the cells.
pub type Tally {
  pub readonly cells: Int = 0,
  pub readonly wider_cells: Int = 0,
  pub readonly core_cells: Int = 0,
  pub readonly amount: Int = 0,
}
  // No land is reported to have more core range than wider range, or more of that than its area.
  claim 0 <= @core_cells <= @wider_cells <= @cells

simd fn Tally.add(edit self, cells: [Int], ranges: Ranges) {
  @cells += cells.size
  @wider_cells += cells.count(amount => ranges.wider.includes(amount))
  @core_cells += cells.count(amount => ranges.core.includes(amount))
  @amount += cells.sum()
}

pub fn Tally.of_map(cells: [Int], ranges: Ranges) -> Tally {
  var tally = Tally {}
  tally.add(cells, ranges)
  tally
}

spec fn has_cell(range: Range, cells: [Int], at: Int) -> Bool {
  0 <= at < cells.size and range.includes(cells[at])
}

pub spec fn Zone.is_centered_in(self, range: Range, grid: Grid, cells: [Int]) -> Bool {
  any row in 0..grid.rows {
    any column in 0..grid.columns {
      @shape.is_centered_in(grid, column, row)
        and has_cell(range, cells, row * grid.columns + column)
    }
  }
}

pub fn Tally.of_zone(zone: Zone, grid: Grid, cells: [Int], ranges: Ranges) -> Tally {
  // A water point in a core range never looks clear of it, however small it is.
  claim if zone.is_centered_in(ranges.core, grid, cells) { result.core_cells > 0 }

  var tally = Tally {}
  spans = zone.shape.spans(grid)
  for at, span in spans {
    invariant tally.core_cells > 0 or every done in spans[..at] {
      every column in done.first..done.end {
        not has_cell(ranges.core, cells, done.row * grid.columns + column)
      }
    }

    tally.add(cells.chunk(span.row, grid.columns)[span.first..span.end], ranges)
  }

  tally
}
