// Keeps fixes in about five bytes each. They're most of the program's memory, since none can be
// mapped until its herd's whole track has been read.
import ./gaps { Fix, Instant }
import ./ground { Coordinate, Point }

pub const max_fixes = 256

type TimeBits = u8 where it <= 39
type PlaceBits = u8 where it <= 28

// Each fix is the ticks since `start` and the meters from `corner`, in as few bits as the block's
// largest needs. A tick is the most seconds that divide every gap, since collars keep a schedule.
pub type Block {
  start: Instant,
  tick: Int where 1 <= it < 1 << 39,
  corner: Point,
  bits: List<u8>,
  following: Fix? = none,  // The first fix of the track's next block.
  pub readonly size: u16 where 1 <= it <= max_fixes,
  time_bits: TimeBits,
  x_bits: PlaceBits,
  y_bits: PlaceBits,
  pub readonly is_rising: Bool,  // Whether each fix is later than the one before.
}

type BitWriter {
  bytes: List<u8>,
  at: Size = 0,
  pending: u64 = 0,
  pending_bits: u8 where it < 8 = 0,
}

inline fn BitWriter.put(edit self, value: Int, bit_count: u8) {
  require bit_count <= 56

  (word, total) = (@pending | (u64.wrap(value) <<% @pending_bits), @pending_bits + bit_count)
  @bytes.store_le64(@at, word)
  @at += total / 8
  (@pending, @pending_bits) = (word >> (total / 8 * 8), total % 8)
}

pub simd fn Block.new(fixes: [Fix]) -> Block {
  require 1 <= fixes.size <= max_fixes

  var low = fixes[0], high = fixes[0], tick = 0, is_rising = true
  for at in 1..fixes.size {
    Fix { time, place } = fixes[at]
    low = Fix {
      time: min(low.time, time),
      place: Point { x: min(low.place.x, place.x), y: min(low.place.y, place.y) },
    }

    high = Fix {
      time: max(high.time, time),
      place: Point { x: max(high.place.x, place.x), y: max(high.place.y, place.y) },
    }

    seconds = time - fixes[at - 1].time
    if seconds <= 0 { is_rising = false }
    if seconds != tick and tick != 1 { tick = tick.gcd(seconds) }
  }

  tick = max(tick, 1)
  time_bits: TimeBits = u8(((high.time - low.time) / tick).bit_width())
  x_bits: PlaceBits = u8((high.place.x - low.place.x).bit_width())
  y_bits: PlaceBits = u8((high.place.y - low.place.y).bit_width())

  // Eight bytes are read and written at a time.
  var writer = BitWriter {
    bytes: List.filled(fixes.size * (time_bits + x_bits + y_bits) / 8 + 8, 0),
  }

  for fix in fixes {
    writer.put((fix.time - low.time) / tick, time_bits)
    writer.put(
      (fix.place.x - low.place.x) | ((fix.place.y - low.place.y) << x_bits),
      x_bits + y_bits,
    )
  }

  Block {
    start: low.time,
    tick,
    corner: low.place,
    bits: writer.bytes,
    size: u16(fixes.size),
    time_bits,
    x_bits,
    y_bits,
    is_rising,
  }
}

pub fn pack(fixes: [Fix]) -> List<Block> { fixes.chunks(max_fixes).map(few => Block(few)) }

inline fn Block.bits_from(self, bit: Size) -> u64 { @bits.load_le64(bit / 8) >> (bit % 8) }

inline fn low_bits(word: u64, count: TimeBits) -> Int { Int(word & ((u64(1) << count) - 1)) }

// The fixes can be read as far as the following one, so that each gap is in one block.
pub fn Block.gap_count(self) -> Int { Int(@size) - Int(@following is none) }

pub inline fn Block.fix(self, at: Int) -> Fix {
  require 0 <= at <= @size

  if at == @size {
    return @following else panic("a track's last block has no gap after it")
  }

  bit = at * (@time_bits + @x_bits + @y_bits)
  place = @bits_from(bit + @time_bits)
  Fix {
    time: @start + @tick * low_bits(@bits_from(bit), @time_bits),
    place: Point {
      x: @corner.x + low_bits(place, @x_bits),
      y: @corner.y + low_bits(place >> @x_bits, @y_bits),
    },
  }
}

// Returns the fixes at both ends of each of the block's gaps.
pub simd fn Block.fixes(self) -> List<Fix> { List.filled_by(@gap_count() + 1, at => @fix(at)) }

pub fn unpack(blocks: [Block]) -> List<Fix> {
  blocks.flat_map(block => List.filled_by(block.size, at => block.fix(at)))
}

// Gives each block the gap that leads to the next.
pub fn link(edit blocks: [Block]) {
  for at in 1..blocks.size { blocks[at - 1].following = blocks[at].fix(0) }
}
