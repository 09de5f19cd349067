fn members(cells: [Int], percent: Percent) -> List<Int> {
  range = smallest_range(cells, percent)
  cells.filter(seconds => range.includes(seconds))
}

test members {
  [20, 50, 0, 30], 50  => [50]
  [20, 50, 0, 30], 51  => [50, 30]
  [20, 50, 0, 30], 100 => [20, 50, 30]
  [7, 7, 1, 7], 1      => [7, 7, 7]
  [0, 0], 100          => []
}

test "a range is what you get by taking the busiest cells in turn" (
  small: List<u8>,
  percent: Percent,
) {
  cells = small.map(seconds => Int(seconds))
  var taken = List<Int>()
  for seconds in cells.sorted().reversed() {
    if taken.sum() * 100 < cells.sum() * percent or taken.last() == seconds { taken.push(seconds) }
  }

  expect members(cells, percent).sorted() == taken.reversed()
}

test "the core is the busier part of the wider range" {
  ranges = find([60, 25, 11, 4], 50, 95)
  expect (ranges.core.least_seconds, ranges.wider.least_seconds) == (60, 11)
}
