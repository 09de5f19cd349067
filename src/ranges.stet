// Finds the busiest cells that hold a given share of a map. A cell's amount is its seconds for
// `map`, and its animal-seconds for `pressure`.
import parallel

pub type Percent = Int where 1 <= it <= 100

// A range is all the cells that have at least some amount. So cells that tie are in or out
// together, and nothing depends on their order.
pub data Range { least_amount: Int }

pub fn Range.includes(self, amount: Int) -> Bool { amount >= @least_amount }

pub spec fn amount_held(cells: [Int], least: Int) -> Int {
  cells.sum(amount => if amount >= least { amount } else { 0 })
}

// The cells that are drawn and counted as a range are those whose share is proved.
pub proof fn range_has_the_amount_held(range: Range, cells: [Int]) {
  claim cells.sum(amount => if range.includes(amount) { amount } else { 0 })
    == amount_held(cells, range.least_amount)
}

pub spec fn holds_share(cells: [Int], least: Int, percent: Int) -> Bool {
  amount_held(cells, least) * 100 >= cells.sum() * percent
}

simd fn sum_from(cells: [Int], least: Int) -> Int {
  claim result == amount_held(cells, least)

  cells.sum(amount => if amount >= least { amount } else { 0 })
}

const cells_per_thread = 1 << 16

fn parallel_sum_from(cells: [Int], least: Int) -> Int {
  claim result == amount_held(cells, least)

  if cells.size <= cells_per_thread { return sum_from(cells, least) }
  half = cells.size / 2
  (low, high) = parallel.both_complete(
    () => parallel_sum_from(cells[..half], least),
    () => parallel_sum_from(cells[half..], least),
  )

  low + high
}

// This bisects on the amount, which takes a few dozen scans and no sort.
fn smallest_range(cells: [Int], percent: Percent) -> Range {
  claim result.least_amount >= 1
  claim holds_share(cells, result.least_amount, percent)
  claim if cells.sum() > 0 {
    not holds_share(cells, result.least_amount + 1, percent)
  } else {
    result.least_amount == 1
  }

  total = cells.sum()
  if total <= 0 { return Range { least_amount: 1 } }

  var enough = 1, too_high = (cells.max() else panic("some cell has the time")) + 1
  while too_high - enough > 1 {
    invariant holds_share(cells, enough, percent) and not holds_share(cells, too_high, percent)

    middle = enough + (too_high - enough) / 2
    if i128(parallel_sum_from(cells, middle)) * 100 >= i128(total) * percent {
      enough = middle
    } else {
      too_high = middle
    }
  }

  Range { least_amount: enough }
}

pub type Ranges { pub readonly core: Range, pub readonly wider: Range }
  // A core range always lies inside the wider range, and neither has land that was never visited.
  claim @core.least_amount >= @wider.least_amount >= 1

pub proof fn core_is_inside_wider(ranges: Ranges, amount: Int) {
  claim if ranges.core.includes(amount) { ranges.wider.includes(amount) }
}

// Each range holds its share, and wouldn't without its quietest cells.
pub spec fn Ranges.are_smallest_for(
  self,
  cells: [Int],
  core_percent: Int,
  wider_percent: Int,
) -> Bool {
  holds_share(cells, @core.least_amount, core_percent)
    and holds_share(cells, @wider.least_amount, wider_percent)
    and if cells.sum() > 0 {
      not holds_share(cells, @core.least_amount + 1, core_percent)
        and not holds_share(cells, @wider.least_amount + 1, wider_percent)
    }
}

pub fn find(cells: [Int], core_percent: Percent, wider_percent: Percent) -> Ranges {
  require core_percent <= wider_percent

  claim result.are_smallest_for(cells, core_percent, wider_percent)

  core = smallest_range(cells, core_percent)
  wider = smallest_range(cells, wider_percent)
  Ranges { core, wider }
}
