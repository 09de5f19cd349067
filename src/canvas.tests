import random
import ./bridge { Motion }
import ./ground { Grid, Point, max_meters }
import ./legs { Leg }
import ./plain
import ./walks { no_wandering, rest }

// The frame has to cover the map. Returns the seconds in the whole frame.
fn check_against_plain(frame: Frame, legs: [Leg], motion: Motion) -> Int {
  grid = frame.grid
  var canvas = Canvas(frame), cells = List.filled(grid.columns * grid.rows, 0), total = 0
  canvas.add(legs.map(leg => Slices(leg, motion, grid)))
  for patch in canvas.finish() {
    for up, line in patch.cells.value {
      for across, seconds in line {
        (column, row) = (patch.column + across, patch.row + up)
        if 0 <= column < grid.columns and 0 <= row < grid.rows {
          cells[row * grid.columns + column] += seconds
        }

        total += seconds
      }
    }
  }

  expect cells == plain.cells(grid, walks.blurs_of(legs, motion, grid))
  total
}

type Doublings = Int where 0 <= it <= 17

test "a canvas gives what the plain version does, for blurs of any width and weight" (
  seed: u32,
  wide: Doublings,
  heavy: Doublings,
) {
  var rng = random.new(seed)
  grid = Grid { west: -70, south: 900, cell_meters: 50, columns: 19, rows: 9 }
  frame = Frame { grid, column: -rng.below(group.side - 18), row: -rng.below(group.side - 8) }
  legs = List.filled_by(3, _ => walks.any_leg(grid, 3, 1 + rng.below(2 << heavy), edit rng))
  motion = Motion { fix_error: F64(1 << wide) * (1.0 + rng.float()), variance_rate: rng.float() }
  _ = check_against_plain(frame, legs, motion)
}

test "a blur that spans any number of strips is painted once in each" {
  var rng = random.new(1)
  grid = Grid { west: 0, south: 0, cell_meters: 10, columns: group.side, rows: 2 }
  legs = List.filled_by(4, _ => walks.any_leg(grid, 0, 60_000, edit rng))
  motion = no_wandering(10.0 * F64(each(2, 4, 6, 8, 10, 12, 14, 25, 200)))
  _ = check_against_plain(Frame { grid, column: 0, row: -99 }, legs, motion)
}

test "no cell is lost to wrapping, as the queue fills and the cells are carried many times" {
  var rng = random.new(2)
  grid = Grid { west: 0, south: 0, cell_meters: 100, columns: 2, rows: 2 }
  (fix_error, seconds) =
    each((1.0, 2044), (25.0, 2000), (26.0, 2045), (120.0, 15_000), (1.0, 65_535))
  place = Point { x: 48, y: 53 }
  legs = List.filled_by(300, _ => rest(place, rng.below(1 << 30), seconds))
  motion = no_wandering(fix_error)
  expect check_against_plain(Frame { grid, column: -14, row: -15 }, legs, motion) == 300 * seconds
}

test "a blur of any size at any place matches the plain version" (
  corner: Point,
  place: Point,
  doublings: u8,
  seconds: u16,
) {
  grid = Grid {
    west: corner.x,
    south: corner.y,
    cell_meters: each(1, 100_000),
    columns: 9,
    rows: 4,
  }

  leg = rest(place, 0, Int(seconds) + 1)
  motion = no_wandering((F64(doublings) / 5.0).exp2())
  _ = check_against_plain(Frame { grid, column: 0, row: 4 - group.side }, [leg], motion)
}

test "a patch that's nearly full isn't added to, however a blur is painted" {
  grid = Grid { west: 0, south: 0, cell_meters: 100, columns: 1, rows: 1 }
  var canvas = Canvas(Frame { grid, column: 0, row: 0 })
  nearly_full = u32.max_value() - 99
  canvas.make_room(nearly_full)
  index = canvas.patch_at(0, 0)
  canvas.patches[index].cells.value[0][0] = nearly_full

  leg = rest(Point { x: 50, y: 50 }, 0, each(100, 65_535))
  canvas.add([Slices(leg, no_wandering(1.0), grid)])
  expect canvas.finish().map(patch => Int(patch.cells.value[0][0]))
    == [Int(nearly_full), leg.seconds()]
}
