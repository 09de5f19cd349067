// Does `blur.portion` in two 16-bit instructions.
//
// A portion is (s·f + d) >> 15, for s seconds, a fraction f and a dither d. If s is odd, it has an
// inverse modulo 2^15, so there's an offset q for which s·q = d + c·2^15. Then (s·(f + q)) >> 15 is
// the portion plus c. A cell gets the difference between two portions, in which c cancels. If s is
// even, its low zeros are first shifted out of both s and d, since those bits of d never carry.
import ./blur { whole }
import ./lanes { Lanes, byte_table, halves, high_product, look_up_bytes, several }

// The high half of this times a power of two has different low bits for each power.
const de_bruijn: u16 = 0x9af0

fn power_with_code(code: Int) -> Int {
  List.filled_by(16, power => high_product(u16(1 << power), de_bruijn) % 64).find(u16(code)) else 0
}

const powers = byte_table(power_with_code)

// An odd number's seventh power is its inverse modulo 32.
const short_inverses = byte_table(n => n.pow(7) % 32)

// Divides modulo 2^15. If x is right in 5 bits and t is odd·x, then x·(t² − 3t + 3) is right in 15.
inline fn quotients<n>(dither: [Lanes; n], odd: [Lanes; n], inverse: [Lanes; n]) -> [Lanes; n] {
  t = several<n>((j, k) => odd[j][k] *% inverse[j][k])
  rough = several<n>((j, k) => dither[j][k] *% inverse[j][k])
  correction = several<n>((j, k) => t[j][k] *% (t[j][k] -% 3))
  several<n>((j, k) => (rough[j][k] *% (correction[j][k] +% 3)) % whole)
}

// Returns q. Doubling both the seconds and the dither doesn't change it.
pub inline fn offsets<n>(seconds: [Lanes; n], dither: [Lanes; n]) -> [Lanes; n] {
  codes = several<n>((j, k) => high_product(seconds[j][k] & (0 -% seconds[j][k]), de_bruijn))
  zeros = look_up_bytes(powers, codes)
  odd = several<n>((j, k) => seconds[j][k] >> Int(zeros[j][k] % 16))
  inverse = look_up_bytes(short_inverses, odd)
  quotients(several<n>((j, k) => dither[j][k] >> Int(zeros[j][k] % 16)), odd, inverse)
}

// A fine fraction is this many times an ordinary one.
pub const fine = 8

// Entry n is the high byte for 2n or 2n + 1 seconds, and the last is for any number beyond.
const reciprocals =
  byte_table(n => if n == 63 { 0 } else { min(fine * whole / (2 * n + 1) / 256, 255) })

// Returns at most the fine fraction of these seconds that makes one second.
pub inline fn fraction_per_second(seconds: Lanes) -> Lanes {
  found = look_up_bytes(reciprocals, [halves(k => min(seconds[k] / 2, 63))])[0]
  halves(k => found[k] <<% 8)
}
