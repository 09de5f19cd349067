// Positions on the ground, in the meters of a flat projection such as UTM.

// No projection of the Earth has a coordinate as large as this.
pub const max_meters = 100_000_000

pub type Coordinate = Int where -max_meters <= it <= max_meters

// x grows to the east, and y to the north.
pub data Point { x: Coordinate, y: Coordinate }

pub fn Point.squared_distance(self, other: Point) -> Int {
  east = other.x - @x
  north = other.y - @y
  east * east + north * north
}

pub fn Point.distance(self, other: Point) -> F64 { F64(@squared_distance(other)).sqrt() }

expect Point { x: -1, y: 2 }.distance(Point { x: 2, y: -2 }) == 5.0

pub type CellMeters = Int where 1 <= it <= 100_000
pub const max_side = 10_000
pub type SideCells = Int where 1 <= it <= max_side

// The map's square cells. Columns count from the west, and rows from the south.
pub data Grid {
  west: Coordinate,
  south: Coordinate,
  cell_meters: CellMeters,
  columns: SideCells,
  rows: SideCells,
}

pub fn Grid.square_meters(self, cell_count: Int) -> Int { cell_count * @cell_meters * @cell_meters }
