// Finds where to write a zone's name: on its own land within the map, and well inside that.
//
// Positions are in meters from the map's south-west corner.
import ./ground { Grid }
import ./zones { Corner, Shape }

pub data Place { x: F64, y: F64 }

fn Place.of(corner: Corner, grid: Grid) -> Place {
  Place { x: F64(corner.0 - grid.west), y: F64(corner.1 - grid.south) }
}

fn far_corner(grid: Grid) -> Place {
  Place { x: F64(grid.columns * grid.cell_meters), y: F64(grid.rows * grid.cell_meters) }
}

// A place's depth is its distance from the nearest border, and is negative if it's outside.
fn Place.depth_in_map(self, grid: Grid) -> F64 {
  far = far_corner(grid)
  min(min(@x, far.x - @x), min(@y, far.y - @y))
}

fn Place.depth_in_polygon(self, corners: [Corner], grid: Grid) -> F64 {
  var is_inside = false, least_square = F64.infinity()
  var from = Place.of(corners[corners.size - 1], grid)
  for corner in corners {
    to = Place.of(corner, grid)
    (east, north, x, y) = (to.x - from.x, to.y - from.y, @x - from.x, @y - from.y)
    (along, aside) = (east * x + north * y, east * y - north * x)
    if (from.y > @y) != (to.y > @y) and (aside > 0.0) == (north > 0.0) { is_inside = not is_inside }

    // The nearest point is a corner, or is partway along a side. Dividing is slow, so it's put off.
    (corner_square, side_square) = (x * x + y * y, east * east + north * north)
    if corner_square < least_square { least_square = corner_square }
    if aside * aside < least_square * side_square and 0.0 < along < side_square {
      least_square = aside * aside / side_square
    }

    from = to
  }

  if is_inside { least_square.sqrt() } else { -least_square.sqrt() }
}

fn Place.depth(self, shape: Shape, grid: Grid) -> F64 {
  in_shape = match shape {
    :circle(circle) => {
      center = Place.of(circle.center, grid)
      F64(circle.radius_meters) - (@x - center.x).hypot(@y - center.y)
    }
    :polygon(corners) => @depth_in_polygon(corners, grid)
  }

  min(in_shape, @depth_in_map(grid))
}

// `depth` is that of the middle, and `half` is half of a side.
type Square { middle: Place, half: F64, depth: F64 }

fn Square.new(middle: Place, half: F64, shape: Shape, grid: Grid) -> Square {
  Square { middle, half, depth: middle.depth(shape, grid) }
}

// Returns a square that holds all of the shape's land on the map.
fn Square.around(shape: Shape, grid: Grid) -> Square {
  (corners, radius) = match shape {
    :circle(circle) =>
      ([circle.center].map(center => Place.of(center, grid)), F64(circle.radius_meters))
    :polygon(corners) => (corners.map(corner => Place.of(corner, grid)), 0.0)
  }

  var low = corners[0], high = corners[0]
  for corner in corners {
    low = Place { x: min(low.x, corner.x), y: min(low.y, corner.y) }
    high = Place { x: max(high.x, corner.x), y: max(high.y, corner.y) }
  }

  far = far_corner(grid)
  (west, east) = ((low.x - radius).clamp(0.0, far.x), (high.x + radius).clamp(0.0, far.x))
  (south, north) = ((low.y - radius).clamp(0.0, far.y), (high.y + radius).clamp(0.0, far.y))
  middle = Place { x: (west + east) / 2.0, y: (south + north) / 2.0 }
  Square(middle, max(east - west, north - south) / 2.0, shape, grid)
}

// No place in the square is deeper than this.
fn Square.promise(self) -> F64 { @depth + @half * F64(2).sqrt() }

fn is_more_promising(a: Square, b: Square) -> Bool { a.promise() > b.promise() }

// A place has to be this many times as deep to replace one that was found earlier, so a plain shape
// is named in its middle.
const worth_moving = 1.25

// How many squares are cut across a whole shape, and then close to one place. Each takes four
// passes over the corners, and a shape that's thin all over could need millions.
const wide_cuts = 1000
const close_cuts = 100

// Cuts the most promising square into quarters, until none could hold a much deeper place. Returns
// none if it finds no land.
fn Square.search(self, shape: Shape, grid: Grid, most_cuts: Int) -> Place? {
  var best: Place? = none, to_beat = 0.0, waiting = Heap.of([self], is_more_promising)
  if @depth > 0.0 { (best, to_beat) = (@middle, worth_moving * @depth) }
  for _ in 0..most_cuts {
    square = waiting.pop(is_more_promising) else break
    if square.promise() <= to_beat { break }

    half = square.half / 2.0
    for (east, north) in [(-half, -half), (half, -half), (-half, half), (half, half)] {
      middle = Place { x: square.middle.x + east, y: square.middle.y + north }
      quarter = Square(middle, half, shape, grid)
      if quarter.depth > to_beat { (best, to_beat) = (middle, worth_moving * quarter.depth) }
      waiting.push(quarter, is_more_promising)
    }
  }

  best
}

// Returns a place that's in the shape or on its border: midway along some cells, or else a corner.
fn known_land(shape: Shape, grid: Grid) -> Place? {
  spans = shape.spans(grid)
  if spans.get(spans.size / 2) is some(span) {
    cell = F64(grid.cell_meters)
    return Place { x: F64(span.first + span.end) / 2.0 * cell, y: (F64(span.row) + 0.5) * cell }
  }

  :polygon(corners) = shape else return none
  corners.map(corner => Place.of(corner, grid)).first_where(place => place.depth_in_map(grid) > 0.0)
}

// Returns none if no land is found, which can happen only if the shape has no cell.
pub fn place(shape: Shape, grid: Grid) -> Place? {
  // A water point is named at its center, unless the map's edge is close to that.
  if shape is :circle(circle) {
    center = Place.of(circle.center, grid)
    if 2.0 * center.depth_in_map(grid) >= F64(circle.radius_meters) { return center }
  }

  if Square.around(shape, grid).search(shape, grid, wide_cuts) is some(found) { return found }

  // The search can miss a sliver, so this looks again from close by.
  known = try known_land(shape, grid)
  Square(known, 1.0, shape, grid).search(shape, grid, close_cuts) else known
}
