// A finished map: how much each cell holds, and how much is beyond the edges.
import ./ground { Grid }

// The cells go a row at a time from the south. An amount is seconds in a map of time, and
// animal-seconds in a map of use.
pub data Amounts { cells: List<Int>, off_map: Int }

pub fn Amounts.empty(grid: Grid) -> Amounts {
  Amounts { cells: List.filled(grid.columns * grid.rows, 0), off_map: 0 }
}

pub spec fn Amounts.exact_total(self) -> Int { @cells.sum() + @off_map }

pub simd fn Amounts.total(self) -> Int { @cells.sum() + @off_map }

pub simd fn Amounts.add(edit self, other: Amounts) {
  require other.cells.size == @cells.size

  claim @exact_total() == (old self).exact_total() + other.exact_total()

  for at, amount in other.cells { @cells[at] += amount }
  @off_map += other.off_map
}

// Whether `share` is amount × part / whole, rounded up or down.
pub spec fn is_rounded_share(share: Int, amount: Int, part: Int, whole: Int) -> Bool {
  -whole < share * whole - amount * part < whole
}

// Divides an amount among the cells and the land off the map, in proportion to what `weights` has
// there. Each remainder is carried to the next cell, so none is lost, and quiet land gets its share
// even if no one cell's comes to a whole unit.
pub fn Amounts.add_shares(edit self, amount: Int, weights: Amounts) {
  require weights.cells.size == @cells.size, weights.total() > 0

  claim @exact_total() == (old self).exact_total() + amount
  claim @cells.size == weights.cells.size and every at, part in weights.cells {
    is_rounded_share(@cells[at] - (old @cells)[at], amount, part, weights.exact_total())
  }

  claim is_rounded_share(@off_map - old @off_map, amount, weights.off_map, weights.exact_total())

  whole = weights.total()
  var carry = 0
  for at, part in weights.cells {
    invariant 0 <= carry < whole
    invariant (@cells.sum() - (old @cells).sum()) * whole + carry
      == amount * weights.cells[..at].sum()
    invariant every done in 0..at {
      is_rounded_share(@cells[done] - (old @cells)[done], amount, weights.cells[done], whole)
    }

    invariant every later in at..@cells.size { @cells[later] == (old @cells)[later] }

    if part == 0 { continue }  // Most cells are empty, and dividing is slow.

    due = i128(amount) * part + carry
    share = due.floor_div(whole)
    @cells[at] += Int(share)
    carry = Int(due - share * whole)
  }

  @off_map += Int((i128(amount) * weights.off_map + carry).floor_div(whole))
}
