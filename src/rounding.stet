// Does `blur.portion` in two 16-bit instructions.
//
// A portion is (s·f + d) >> 15, for s seconds, a fraction f and a dither d. If s is odd, it has an
// inverse modulo 2^15, so there's an offset q for which s·q = d + c·2^15. Then (s·(f + q)) >> 15 is
// the portion plus c. A cell gets the difference between two portions, in which c cancels. If s is
// even, its low zeros are first shifted out of both s and d, since those bits of d never carry.
import arrays
import chip { VectorWidth }
import cpu/simd512
import ./blur { whole }
import ./lanes { Lanes, halves, high_product, look_up_bytes, several }

// The high half of this times a power of two has different low bits for each power.
const de_bruijn: u16 = 0x9af0

fn power_with_code(code: Int) -> Int {
  List.filled_by(16, power => high_product(u16(1 << power), de_bruijn) % 64).find(u16(code)) else 0
}

// These are tables of bytes. An odd number's seventh power is its inverse modulo 32.
const powers: Lanes =
  arrays.filled_by(n => u16(power_with_code(2 * n) + 256 * power_with_code(2 * n + 1)))

const short_inverses: Lanes = arrays.filled_by(n => u16((2 * n + 1).pow(7) % 32 * 256))

// Shifts a number right by as many bits as `seconds` has zeros at its end.
inline fn without_zeros(number: u16, seconds: u16) -> u16 {
  (a, rest_a) = if seconds % 256 == 0 { (number >> 8, seconds >> 8) } else { (number, seconds) }
  (b, rest_b) = if rest_a % 16 == 0 { (a >> 4, rest_a >> 4) } else { (a, rest_a) }
  (c, rest_c) = if rest_b % 4 == 0 { (b >> 2, rest_b >> 2) } else { (b, rest_b) }
  if rest_c % 2 == 0 { c >> 1 } else { c }
}

// Divides modulo 2^15. If x is right in 5 bits and t is odd·x, then x·(t² − 3t + 3) is right in 15.
inline fn quotients<n>(dither: [Lanes; n], odd: [Lanes; n], inverse: [Lanes; n]) -> [Lanes; n] {
  t = several<n>((j, k) => odd[j][k] *% inverse[j][k])
  rough = several<n>((j, k) => dither[j][k] *% inverse[j][k])
  correction = several<n>((j, k) => t[j][k] *% (t[j][k] -% 3))
  several<n>((j, k) => (rough[j][k] *% (correction[j][k] +% 3)) % whole)
}

// Returns q. Doubling both the seconds and the dither doesn't change it.
pub inline fn offsets<n>(
  seconds: [Lanes; n],
  dither: [Lanes; n],
  width: VectorWidth,
) -> [Lanes; n] {
  if width is :bytes64 {
    codes = several<n>((j, k) => high_product(seconds[j][k] & (0 -% seconds[j][k]), de_bruijn))
    zeros = look_up_bytes(powers, codes)
    odd = several<n>((j, k) => seconds[j][k] >> Int(zeros[j][k] % 16))
    inverse = look_up_bytes(short_inverses, odd)
    quotients(several<n>((j, k) => dither[j][k] >> Int(zeros[j][k] % 16)), odd, inverse)
  } else {
    odd = several<n>((j, k) => without_zeros(seconds[j][k], seconds[j][k]))
    inverse = several<n>((j, k) => (odd[j][k] *% 3) ^ 2)
    quotients(several<n>((j, k) => without_zeros(dither[j][k], seconds[j][k])), odd, inverse)
  }
}

// Entry n is for 4n to 4n + 3 seconds, and the last is for any number beyond.
const reciprocals: Lanes = arrays.filled_by(n => if n == 31 { 0 } else { u16(whole / (4 * n + 3)) })

// Returns at most the fraction of these seconds that makes one second.
pub inline fn fraction_per_second(seconds: Lanes, width: VectorWidth) -> Lanes {
  if width is :bytes64 {
    simd512.permute_u16x32(reciprocals, halves(k => min(seconds[k] / 4, 31)))
  } else {
    halves(k => reciprocals[min(seconds[k] / 4, 31)])
  }
}
