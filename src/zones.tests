// The centers of these cells are on the odd numbers, so many fall exactly on a generated border.
const paddock = Grid { west: -4, south: 2, cell_meters: 2, columns: 8, rows: 6 }

type Near = Int where -8 <= it <= 18
type Radius = Int where 1 <= it <= 15

fn centers_in(shape: Shape) -> List<(Int, Int)> {
  shape.spans(paddock).flat_map(span => {
    List.filled_by(span.end - span.first, n => (2 * (span.first + n) - 3, 2 * span.row + 3))
  })
}

fn all_centers() -> List<(Int, Int)> { List.filled_by(48, n => (n % 8 * 2 - 3, n / 8 * 2 + 3)) }

// Counts the edges that a ray to the east crosses.
fn is_inside(corners: [Corner], x: Int, y: Int) -> Bool {
  var inside = false
  for at, (x1, y1) in corners {
    (x2, y2) = corners[(at + 1) % corners.size]
    if (y1 > y) != (y2 > y) and F64(x - x1) < F64((x2 - x1) * (y - y1)) / F64(y2 - y1) {
      inside = not inside
    }
  }

  inside
}

test "a polygon has the cells that a ray test finds" (points: [(Near, Near); 6]) {
  corners: List<Corner> = points[..each(3, 6)].map(((x, y)) => (x, y))
  expect centers_in(:polygon(corners)) == all_centers().filter(((x, y)) => is_inside(corners, x, y))
}

fn check_circle(east: Near, north: Near, radius: Radius) {
  expect centers_in(:circle(Circle { center: (east, north), radius_meters: radius }))
    == all_centers().filter(((x, y)) => {
      holds_center = x - 1 <= east < x + 1 and y - 1 <= north < y + 1
      holds_center or (x - east).pow(2) + (y - north).pow(2) <= radius.pow(2)
    })
}

test "a circle has the cells within its radius" (east: Near, north: Near, radius: Radius) {
  check_circle(east, north, radius)
}

test "the smallest circle has the cell that holds its center, if that's on the map" {
  check_circle(each(-6..15), each(0..17), 1)
}

test "zones that share a border share no cell, and miss none" (bottom: Near, top: Near) {
  west = centers_in(:polygon([(-20, 0), (bottom, 0), (top, 20), (-20, 20)]))
  east = centers_in(:polygon([(30, 0), (bottom, 0), (top, 20), (30, 20)]))
  expect (west + east).sorted() == all_centers().sorted()
}

test "the largest shapes on the largest map don't overflow" {
  far = max_meters
  grid = Grid { west: far, south: far, cell_meters: 100_000, columns: 10_000, rows: 10_000 }
  expect Shape.circle(Circle { center: (-far, -far), radius_meters: far }).spans(grid).is_empty()
  triangle = Shape.polygon([(-far, -far), (far, -far), (far, far)])
  expect triangle.spans(Grid { ..grid, west: -far, south: -far }).size == 2000
}

test "a zone's tally counts only its own cells" {
  grid = Grid { west: 0, south: 0, cell_meters: 10, columns: 3, rows: 2 }
  cells = [30, 40, 1, 20, 9, 0]
  found = ranges.find(cells, 50, 95)
  zone = Zone { name: "East", shape: :polygon([(10, 0), (90, 0), (90, 90), (10, 90)]) }
  expect Tally.of_map(cells, found)
    == Tally { cells: 6, wider_cells: 4, core_cells: 2, amount: 100 }
  expect Tally.of_zone(zone, grid, cells, found)
    == Tally { cells: 4, wider_cells: 2, core_cells: 1, amount: 50 }
}
