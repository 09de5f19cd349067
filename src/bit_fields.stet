// Writes and reads numbers of any width, lowest bit first. Both touch eight bytes at a time.
import cursor/low_bits { bit_at, is_clean_word, low_mask, number_at, word_matches }

pub type Writer {
  pub readonly bytes: List<u8>,
  at: Size = 0,
  pending: u64 = 0,
  pending_bits: u8 where it < 8 = 0,
}
  // The last byte's bits are pending too, since it will be written again.
  claim is_clean_word(@pending, @pending_bits)
  claim word_matches(@pending, @bytes, 8 * @at, 0, @pending_bits)

pub spec fn Writer.position(self) -> Int { 8 * @at + @pending_bits }

pub inline fn Writer.new(bit_count: Size) -> Writer {
  claim result.position() == 0

  Writer { bytes: List.filled(bit_count / 8 + 8, 0) }
}

pub inline fn Writer.put(edit self, value: Int, bit_count: u8) {
  require bit_count <= 56
  proved require 0 <= value < 1 << bit_count

  spec start = old @position()
  claim @position() == start + bit_count
  claim number_at(@bytes, start, bit_count) == value

  // What was written before stays as it was.
  claim every from in 0..=start {
    every count in 0..=start - from {
      number_at(@bytes, from, count) == number_at(old @bytes, from, count)
    }
  }

  (word, total) = (@pending | (u64.wrap(value) <<% @pending_bits), @pending_bits + bit_count)
  proof adds_field(@pending, @pending_bits, u64.wrap(value), bit_count)
  @bytes.store_le64(@at, word)
  proof {
    low_bits.stored_word_matches(word, @bytes, @at)
    low_bits.field_is_number(word, @bytes, 8 * @at, @pending_bits, bit_count)
    prove every i in 8 * @at..start { bit_at(@bytes, i) == bit_at(old @bytes, i) }
  }

  @at += total / 8
  (@pending, @pending_bits) = (word >> (total / 8 * 8), total % 8)
}

proof fn adds_field(pending: u64, used: u8, value: u64, count: u8) {
  require used < 8, count <= 56, pending >> used == 0, value < 1 << count

  spec word = pending | (value <<% used)
  claim (word >> used) & low_mask(count) == value by bits
  claim (word >> ((used + count) / 8 * 8)) >> ((used + count) % 8) == 0 by bits
  claim every i in 0..8 { i >= used or has_bit(word, i) == has_bit(pending, i) } by bits
}

// Returns at least 57 bits.
pub inline fn bits_from(bytes: [u8], bit: Size) -> u64 {
  claim every count in 0..=56 { result & low_mask(count) == number_at(bytes, bit, count) }

  word = bytes.load_le64(bit / 8) >> (bit % 8)
  proof low_bits.shifted_load_matches(bytes, bit)
  prove every count in 0..=56 { word & low_mask(count) == number_at(bytes, bit, count) } by {
    low_bits.field_is_number(word, bytes, bit, 0, count)
  }

  word
}

pub inline fn lowest(word: u64, count: u8) -> Int {
  require count <= 56
  claim result == word & low_mask(count)

  Int(word & ((u64(1) << count) - 1))
}
