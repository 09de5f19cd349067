// Small arrays that stand for vectors. All of this is meant to be inlined into a `simd fn`.

pub const lane_count = 32

pub type Lanes = [u16; lane_count]
pub type Signed = [i16; lane_count]
pub type Words = [i32; lane_count]
pub type Floats = [F32; lane_count]

pub inline fn halves(value_of: fn(Int) -> u16) -> Lanes {
  var row = [u16(0); lane_count]
  for k in 0..lane_count { row[k] = value_of(k) }
  row
}

pub inline fn signed(value_of: fn(Int) -> i16) -> Signed {
  var row = [i16(0); lane_count]
  for k in 0..lane_count { row[k] = value_of(k) }
  row
}

pub inline fn words(value_of: fn(Int) -> i32) -> Words {
  var row = [i32(0); lane_count]
  for k in 0..lane_count { row[k] = value_of(k) }
  row
}

pub inline fn floats(value_of: fn(Int) -> F32) -> Floats {
  var row = [F32(0); lane_count]
  for k in 0..lane_count { row[k] = value_of(k) }
  row
}

// Makes n vectors. A long calculation is faster if each step is done for several vectors before the
// next, since the processor can't look far enough ahead to overlap them by itself.
pub inline fn several<n>(value_of: fn(Int, Int) -> u16) -> [Lanes; n] {
  var rows = [[u16(0); lane_count]; n]
  for j in 0..n {
    for k in 0..lane_count { rows[j][k] = value_of(j, k) }
  }

  rows
}

pub inline fn high_product(a: u16, b: u16) -> u16 { u16((u32(a) * u32(b)) >> 16) }

// Takes each word as two lanes, with its low half first.
pub inline fn split(row: [u32; lane_count / 2]) -> Lanes {
  halves(k => u16.wrap(row[k / 2] >> (16 * (k % 2))))
}

pub inline fn join(row: Lanes) -> [u32; lane_count / 2] {
  var joined = [u32(0); lane_count / 2]
  for k in 0..lane_count / 2 { joined[k] = u32(row[2 * k]) | (u32(row[2 * k + 1]) << 16) }
  joined
}

pub type Table = [u8; 64]

pub fn byte_table(value_of: fn(Int) -> Int) -> Table {
  var bytes = [u8(0); 64]
  for k in 0..64 { bytes[k] = u8(value_of(k)) }
  bytes
}

pub inline fn bytes_of(row: Lanes) -> [u8; 64] {
  var bytes = [u8(0); 64]
  for k in 0..64 { bytes[k] = u8.wrap(row[k / 2] >> (8 * (k % 2))) }
  bytes
}

inline fn look_up(table: Table, indexes: Lanes) -> Lanes {
  index = bytes_of(indexes)
  var found = [u8(0); 64]
  for k in 0..64 { found[k] = table[index[k] & 63] }
  halves(k => u16(found[2 * k]) | (u16(found[2 * k + 1]) << 8))
}

// Replaces each byte with the table's byte that its low six bits name. With AVX-512, that's one
// instruction for each vector.
pub inline fn look_up_bytes<n>(table: Table, indexes: [Lanes; n]) -> [Lanes; n] {
  var rows = [[u16(0); lane_count]; n]
  for j in 0..n { rows[j] = look_up(table, indexes[j]) }
  rows
}
