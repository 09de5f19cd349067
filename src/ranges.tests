fn members(cells: [Int], percent: Percent) -> List<Int> {
  range = smallest_range(cells, percent)
  cells.filter(amount => range.includes(amount))
}

test members {
  [20, 50, 0, 30], 50  => [50]
  [20, 50, 0, 30], 51  => [50, 30]
  [20, 50, 0, 30], 100 => [20, 50, 30]
  [7, 7, 1, 7], 1      => [7, 7, 7]
  [0, 0], 100          => []
}

test "a range is what you get by taking the busiest cells in turn" (
  small: List<u8>,
  percent: Percent,
) {
  cells = small.map(amount => Int(amount))
  var taken = List<Int>()
  for amount in cells.sorted().reversed() {
    if taken.sum() * 100 < cells.sum() * percent or taken.last() == amount { taken.push(amount) }
  }

  expect members(cells, percent).sorted() == taken.reversed()
}

test "the core is the busier part of the wider range" {
  ranges = find([60, 25, 11, 4], 50, 95)
  expect (ranges.core.least_amount, ranges.wider.least_amount) == (60, 11)
}

test "a map that's summed in parts gives the same range" {
  cells = List.filled_by(2 * cells_per_thread + 1, at => at % 3)
  expect smallest_range(cells, 66).least_amount == 2
  expect smallest_range(cells, 67).least_amount == 1
  expect parallel_sum_from(cells, 1) == cells.sum()
}
