// In both lists, the last item is the land off the map.
fn shares(amount: Int, seconds: [Int]) -> List<Int> {
  last = seconds.size - 1
  var amounts = Amounts { cells: List.filled(last, 0), off_map: 0 }
  amounts.add_shares(amount, Amounts { cells: copy seconds[..last], off_map: seconds[last] })
  amounts.cells + [amounts.off_map]
}

test shares {
  12, [1, 0, 2, 3]         => [2, 0, 4, 6]
  10, [1, 1, 0, 1, 0]      => [3, 3, 0, 4, 0]
  10, [0, 0, 7]            => [0, 0, 10]
  2, [1, 1, 1, 1, 1, 1, 0] => [0, 0, 1, 0, 0, 1, 0]
}

// A million head for a year.
type Amount = Int where 0 <= it <= 31_536_000_000_000

test "the parts add up, and each is its exact share rounded up or down" (
  amount: Amount,
  drawn: List<u32>,
) {
  seconds = drawn.map(one => Int(one))
  whole = seconds.sum()
  if whole == 0 { return }

  parts = shares(amount, seconds)
  expect parts.sum() == amount
  for at, part in parts {
    expect (i128(part) * whole - i128(amount) * seconds[at]).abs() < whole
  }
}
