import ./blur { Dither, Fraction, portion }

test "an offset gives the same differences as a dither, for any seconds" (
  first: u16,
  doublings: u8,
  dither: Dither,
  fraction: Fraction,
) {
  seconds = halves(k => (first +% u16(k)) <<% (doublings % 16))
  found = offsets([seconds], [halves(_ => u16(dither))])[0]
  for k, offset in found {
    difference =
      ((Int(seconds[k]) * (fraction + offset)) >> 15) - ((Int(seconds[k]) * offset) >> 15)
    expect difference == portion(seconds[k], fraction, dither)
  }
}

test "the fraction for a second is never too high" {
  for first in 0..65_536 by 32 {
    for k, fraction in fraction_per_second(halves(k => u16(first + k))) {
      expect fraction * (first + k) <= fine * whole
    }
  }
}
