// Finds two sides of a polygon that cross, without comparing every side with every other.
//
// A line sweeps from west to east, and keeps the sides that it meets in order from the south. Two
// sides are neighbors there before they cross, so only neighbors are compared (Shamos and Hoey).
// Corners are met in order of x and then y, as if the line leaned a little, so a side that runs
// north needs no special case.
import ./zones { Corner }

pub data Side { from: Corner, to: Corner }

pub fn Side.text(self) -> Text { "[{@from.0}, {@from.1}] to [{@to.0}, {@to.1}]" }

// Returns 1 for a corner to the left of the side's line, -1 for one to its right, and 0 on it.
fn Side.turn_to(self, corner: Corner) -> Int {
  ((@to.0 - @from.0) * (corner.1 - @from.1) - (@to.1 - @from.1) * (corner.0 - @from.0)).sign()
}

fn Side.separates_ends_of(self, other: Side) -> Bool {
  @turn_to(other.from) * @turn_to(other.to) < 0
}

// Whether they share just one point, which is an end of neither.
fn Side.crosses(self, other: Side) -> Bool {
  @separates_ends_of(other) and other.separates_ends_of(self)
}

// Both run eastward and are on the sweeping line. Returns 1 if `other` sets out to the north of
// this side, -1 if to its south, and 0 if along it.
fn Side.order_of(self, other: Side) -> Int {
  if other.from < @from { return -other.order_of(self) }
  turn = @turn_to(other.from)
  if turn != 0 { turn } else { @turn_to(other.to) }
}

// Returns where a side belongs among those on the line. Any that run along it go by their numbers.
fn place_among(met: [Int], eastward: [Side], at: Int) -> Int {
  met.partition_point(other => {
    order = eastward[other].order_of(eastward[at])
    order > 0 or order == 0 and other < at
  })
}

// The two are in the polygon's order.
pub fn find_crossing(corners: [Corner]) -> (Side, Side)? {
  sides = List.filled_by(corners.size, at => Side {
    from: corners[at],
    to: corners[(at + 1) % corners.size],
  })

  eastward = sides.map(side => if side.from < side.to {
    side
  } else {
    Side { from: side.to, to: side.from }
  })

  // At each corner, the sides that end there leave the line before any others join it.
  var events = List<(Corner, Bool, Int)>()
  for at, side in eastward {
    if side.from != side.to { events.extend([(side.from, true, at), (side.to, false, at)]) }
  }

  events.sort()
  var met = List<Int>()
  for (_, is_joining, at) in events {
    place = place_among(met, eastward, at)
    if is_joining {
      met.insert(place, at)
    } else if met.remove(place) != at {
      panic("sides keep their order until two cross")
    }

    for north in max(place, 1)..min(place + 2, met.size) {
      (first, second) = (min(met[north - 1], met[north]), max(met[north - 1], met[north]))
      if sides[first].crosses(sides[second]) { return (sides[first], sides[second]) }
    }
  }

  none
}
