import random
import ./ground { max_meters }
import ./plain

// Returns whether the polygon is accepted.
fn check_against_plain(corners: [Corner]) -> Bool {
  side = List.filled_by(corners.size, at => Side {
    from: corners[at],
    to: corners[(at + 1) % corners.size],
  })

  expected = plain.crossing_sides(corners).map(((first, second)) => (side[first], side[second]))
  expect if find_crossing(corners) is some(found) {
    expected.has(found)
  } else {
    expected.is_empty()
  }

  expected.is_empty()
}

type Pegs = Int where 2 <= it <= 12

// A random polygon of many corners nearly always crosses itself in many places. So this grows one,
// and takes back each corner that makes it cross.
test "the sweep finds what comparing every two sides does, however many only touch" (
  seed: u32,
  pegs: Pegs,
) {
  var rng = random.new(seed), corners: List<Corner> = [(0, 0), (0, 0)]
  for _ in 0..100 {
    at = rng.below(corners.size)
    corners.insert(at, (rng.below(pegs), rng.below(pegs)))
    if not check_against_plain(corners) { corners.remove(at) }
  }
}

test "a side that only just crosses the longest one is told from one that touches it" {
  far = max_meters
  for (y, is_accepted) in [(far - 1, true), (far - 2, false)] {
    expect check_against_plain([(-far, -far), (far, far), (0, far), (far - 1, y), (-far, far)])
      == is_accepted
  }
}
