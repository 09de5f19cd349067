// Gives many entries of the blurs' table at once.
//
// Gathering them from memory is slow, so they're worked out instead. The table is
// symmetric, and its upper half is cut into 32 pieces. Each has a cubic in 16-bit fixed point that
// gives every one of its entries exactly. The cubics are searched for as the program is built.
import math { tau }
import ./blur { Fraction, cumulative, nearest, reach, steps, steps_per_deviation, whole }
import ./lanes {
  Lanes, Signed, Table, bytes_of, halves, high_product, lane_count, look_up_bytes, several,
}

pub const middle = steps / 2
const piece_steps = middle / lane_count

// At step t of a piece, `run` is 32·t + lead, and the entry is
// base + run ⊗ (slope − run ⊗ (bend + twist·t)), where ⊗ keeps the high half of a product.
type Cubic { base: Int, lead: Int, slope: Int = 0, bend: Int, twist: Int }

// Returns a slope with which the cubic gives all these entries, if there is one.
fn Cubic.exact_slope(self, entries: [Fraction]) -> Int? {
  var low = 0, high = 65_535
  for step, entry in entries {
    run = 32 * step + @lead
    sag = (run * u16.wrap(@bend + @twist * step)) >> 16
    rise = (Int(entry) - @base) * 65_536
    low = max(low, sag + rise.ceil_div(run))
    high = min(high, sag + (rise + 65_535).floor_div(run))
    if low > high { return none }
  }

  low
}

// Starts from the Taylor series at the middle of the piece. The base has no fraction, so this looks
// back from the piece for a place where the series is nearly whole, and then adjusts the bend.
fn Cubic.fit(piece: Int) -> Cubic {
  half = F64(piece_steps - 1) / 2.0
  z = (F64(piece * piece_steps) + half) / steps_per_deviation
  scale = F64(whole) / (reach / F64(2).sqrt()).erf()
  height = (F64(whole + 1) + scale * (z / F64(2).sqrt()).erf()) / 2.0
  linear = scale * (-z * z / 2.0).exp() / F64(tau).sqrt() / steps_per_deviation
  square = -z * linear / steps_per_deviation / 2.0
  cube = (z * z - 1.0) * linear / (steps_per_deviation * steps_per_deviation) / 6.0
  entries = cumulative[middle..].chunk(piece, piece_steps)

  for lead in 1..whole {
    at = -half - F64(lead) / 32.0
    base = height + at * (linear + at * (square + at * cube))
    if (base - base.round()).abs() > 0.05 { continue }

    bend = nearest(-(square + cube * (3.0 * at + F64(lead) / 32.0)) * F64(1 << 22))
    twist = nearest(-cube * F64(1 << 22))
    for nudge in -80..=80 by 4 {
      guess = Cubic { base: nearest(base), lead, bend: bend + nudge, twist }
      if guess.exact_slope(entries) is some(slope) { return Cubic { ..guess, slope } }
    }
  }

  panic("some cubic fits each piece of the table")
}

const cubics = List.filled_by(lane_count, piece => Cubic.fit(piece))

fn coefficients(of_piece: fn(Int) -> Int) -> Table { bytes_of(halves(n => u16.wrap(of_piece(n)))) }

const bases = coefficients(n => cubics[n].base)
const slopes = coefficients(n => cubics[n].slope)
const twists = coefficients(n => cubics[n].twist)

// These two are offset, modulo 2^16, so that t can count from the middle of the table.
const leads = coefficients(n => cubics[n].lead - 32 * n * piece_steps)
const bends = coefficients(n => cubics[n].bend - cubics[n].twist * n * piece_steps)

inline fn by_cubics<n>(away: [Lanes; n]) -> [Lanes; n] {
  // These are the indexes of both bytes of the piece's lane.
  piece = several<n>((j, k) => away[j][k] / piece_steps *% 0x0202 +% 0x0100)
  twist = look_up_bytes(twists, piece)
  twisted = several<n>((j, k) => twist[j][k] *% away[j][k])
  lead = look_up_bytes(leads, piece)
  run = several<n>((j, k) => (away[j][k] <<% 5) +% lead[j][k])
  bend = look_up_bytes(bends, piece)
  sag = several<n>((j, k) => high_product(run[j][k], bend[j][k] +% twisted[j][k]))
  slope = look_up_bytes(slopes, piece)
  rise = several<n>((j, k) => high_product(run[j][k], slope[j][k] -% sag[j][k]))
  base = look_up_bytes(bases, piece)
  several<n>((j, k) => base[j][k] +% rise[j][k])
}

// The curve is flat beyond the table's ends, and the last two entries at each end are equal.
inline fn distance(step: i16) -> u16 {
  min(u16.wrap(if step < 0 { 0 -% step } else { step }), middle - 1)
}

// The steps count from the middle of the table.
pub inline fn fractions<n>(at: [Signed; n]) -> [Lanes; n] {
  away = several<n>((j, k) => distance(at[j][k]))
  upper = by_cubics(away)
  several<n>((j, k) => if at[j][k] < 0 { whole -% upper[j][k] } else { upper[j][k] })
}
