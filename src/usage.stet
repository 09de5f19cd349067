// A finished map of where time was spent.
import ./ground { Grid }

// The seconds in each cell, a row at a time from the south, and those beyond the map's edges.
// In a map of use, they're animal-seconds.
pub data Usage { cells: List<Int>, off_map: Int }

pub fn Usage.empty(grid: Grid) -> Usage {
  Usage { cells: List.filled(grid.columns * grid.rows, 0), off_map: 0 }
}

pub spec fn Usage.exact_total(self) -> Int { @cells.sum() + @off_map }

pub simd fn Usage.total(self) -> Int { @cells.sum() + @off_map }

pub simd fn Usage.add(edit self, other: Usage) {
  require other.cells.size == @cells.size

  claim @exact_total() == (old self).exact_total() + other.exact_total()

  for at, seconds in other.cells { @cells[at] += seconds }
  @off_map += other.off_map
}

// Whether `share` is amount × part / whole, rounded up or down.
pub spec fn is_rounded_share(share: Int, amount: Int, part: Int, whole: Int) -> Bool {
  -whole < share * whole - amount * part < whole
}

// Divides an amount among the cells and the land off the map, in proportion to the time spent
// there. Each remainder is carried to the next cell, so none is lost, and quiet land gets its share
// even if no one cell's comes to a whole unit.
pub fn Usage.add_shares(edit self, amount: Int, spent: Usage) {
  require spent.cells.size == @cells.size, spent.total() > 0

  claim @exact_total() == (old self).exact_total() + amount
  claim @cells.size == spent.cells.size and every at, seconds in spent.cells {
    is_rounded_share(@cells[at] - (old @cells)[at], amount, seconds, spent.exact_total())
  }

  claim is_rounded_share(@off_map - old @off_map, amount, spent.off_map, spent.exact_total())

  whole = spent.total()
  var carry = 0
  for at, seconds in spent.cells {
    invariant 0 <= carry < whole
    invariant (@cells.sum() - (old @cells).sum()) * whole + carry
      == amount * spent.cells[..at].sum()
    invariant every done in 0..at {
      is_rounded_share(@cells[done] - (old @cells)[done], amount, spent.cells[done], whole)
    }

    invariant every later in at..@cells.size { @cells[later] == (old @cells)[later] }

    if seconds == 0 { continue }  // Most cells are empty, and dividing is slow.

    due = i128(amount) * seconds + carry
    share = due.floor_div(whole)
    @cells[at] += Int(share)
    carry = Int(due - share * whole)
  }

  @off_map += Int((i128(amount) * spent.off_map + carry).floor_div(whole))
}
