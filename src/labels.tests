import ./ground { max_meters }

const county = Grid { west: 0, south: 0, cell_meters: 100_000, columns: 900, rows: 900 }

fn placed(shape: Shape) -> Place { place(shape, county) else panic("there's no name") }

test "a bent lane that's a meter wide is named inside, though its cells are on its border" {
  (near, far) = (50_000, 87_650_000)
  lane: List<Corner> = [
    (near, near),
    (far, near),
    (far, near + 1),
    (near + 1, near + 1),
    (near + 1, far),
    (near, far),
  ]
  Place { x, y } = placed(:polygon(lane))
  expect 50_000.0 < min(x, y) < 50_001.0 and max(x, y) < 87_650_000.0
}

test "a ring is named on the ring, and not in its hole" {
  ring: List<Corner> = [
    (0, 0),
    (90, 0),
    (90, 90),
    (0, 90),
    (0, 0),
    (10, 10),
    (10, 80),
    (80, 80),
    (80, 10),
    (10, 10),
  ]
  Place { x, y } = placed(:polygon(ring))
  expect 39.0 <= max((x - 45.0).abs(), (y - 45.0).abs()) <= 41.0
}

test "a zone that covers the map is named in the map's middle" {
  far = max_meters
  square = Shape.polygon([(-far, -far), (far, -far), (far, far), (-far, far)])
  expect placed(square) == Place { x: 45e6, y: 45e6 }
}

test "a zone that only borders the map has no name, and a line on the map has one" {
  around: List<Corner> = [(-1, -1), (9000, -1), (9000, 0), (0, 0), (0, 9000), (-1, 9000)]
  expect place(:polygon(around), county) is none
  expect placed(:polygon([(-5, 0), (70, 30), (-5, 0)])) == Place { x: 70.0, y: 30.0 }
}
