// Keeps fixes in about five bytes each. They're most of the program's memory, since none can be
// mapped until its herd's whole track has been read.
part proofs/packed

import cursor/low_bits { low_mask, number_at }
import ./bit_fields { Writer, bits_from, lowest }
import ./gaps { Fix, Gap, Instant }
import ./ground { Point }

pub const max_fixes = 256

type TimeBits = u8 where it <= 39
type PlaceBits = u8 where it <= 28

// Each fix is the ticks since `start` and the meters from `corner`, in as few bits as the block's
// largest needs. A tick is the most seconds that divide every gap, since collars keep a schedule.
type Layout {
  start: Instant,
  tick: Int where 1 <= it < 1 << 39,
  corner: Point,
  time_bits: TimeBits,
  x_bits: PlaceBits,
  y_bits: PlaceBits,
}

inline fn Layout.width(self) -> Int { Int(@time_bits) + @x_bits + @y_bits }

inline fn Layout.new(fixes: [Fix]) -> Layout {
  require not fixes.is_empty()
  claim every fix in fixes { result.has_room_for(fix) }

  var low = fixes[0], high = fixes[0], tick = 0
  for at in 1..fixes.size {
    invariant every fix in fixes[..at] { is_between(fix, low, high) }
    invariant tick >= 0 and is_multiple(low.time - fixes[0].time, tick)
    invariant every fix in fixes[..at] { is_multiple(fix.time - fixes[0].time, tick) }

    Fix { time, place } = fixes[at]
    low = Fix {
      time: min(low.time, time),
      place: Point { x: min(low.place.x, place.x), y: min(low.place.y, place.y) },
    }

    high = Fix {
      time: max(high.time, time),
      place: Point { x: max(high.place.x, place.x), y: max(high.place.y, place.y) },
    }

    seconds = time - fixes[at - 1].time
    spec coarser = tick
    if seconds != tick and tick != 1 { tick = tick.gcd(seconds) }
    proof {
      prove is_multiple(coarser, tick) and is_multiple(seconds, tick) by {
        unfold is_multiple(coarser, tick)
        unfold is_multiple(seconds, tick)
      }

      prove every fix in fixes[..at] { is_multiple(fix.time - fixes[0].time, tick) } by {
        multiple_of_multiple(fix.time - fixes[0].time, coarser, tick)
      }

      multiples_add(fixes[at - 1].time - fixes[0].time, seconds, tick)
      if low.time != time {
        multiple_of_multiple(low.time - fixes[0].time, coarser, tick)
      }
    }
  }

  spec common = tick
  tick = max(tick, 1)
  layout = Layout {
    start: low.time,
    tick,
    corner: low.place,
    time_bits: u8(((high.time - low.time) / tick).bit_width()),
    x_bits: u8((high.place.x - low.place.x).bit_width()),
    y_bits: u8((high.place.y - low.place.y).bit_width()),
  }

  prove every fix in fixes { layout.has_room_for(fix) } by {
    multiples_add(fix.time - fixes[0].time, low.time - fixes[0].time, common)
    counts_ticks(fix.time - low.time, high.time - low.time, common)
  }

  layout
}

inline fn Layout.write(self, fix: Fix, edit writer: Writer) {
  proved require @has_room_for(fix)

  spec start = old writer.position()
  claim writer.position() == start + @width()
  claim @is_written(fix, writer.bytes, start)
  claim every from in 0..=start - @width() {
    every earlier: Fix {
      if @is_written(earlier, old writer.bytes, from) { @is_written(earlier, writer.bytes, from) }
    }
  }

  (east, north) = (fix.place.x - @corner.x, fix.place.y - @corner.y)
  proof joins_fields(east, @x_bits, north, @y_bits)
  writer.put((fix.time - @start) / @tick, @time_bits)
  writer.put(east | (north << @x_bits), @x_bits + @y_bits)
}

pub type Block {
  layout: Layout,
  bits: List<u8>,
  following: Fix? = none,  // The first fix of the track's next block.
  pub readonly size: u16 where 1 <= it <= max_fixes,
  pub readonly is_rising: Bool,

  // The fixes that it was made from.
  pub readonly own: ProofOnly<List<Fix>>,
}
  claim @own.size == @size and @is_rising == gaps.is_rising(@own)
  claim every at, fix in @own { @layout.is_written(fix, @bits, at * @layout.width()) }

pub simd fn Block.new(fixes: [Fix]) -> Block {
  require 1 <= fixes.size <= max_fixes
  claim result.own == fixes and result.following is none

  layout = Layout(fixes)
  var writer = Writer(fixes.size * layout.width()), is_rising = true
  for at, fix in fixes {
    invariant writer.position() == at * layout.width()

    // Writing a fix leaves the earlier ones readable.
    invariant every i in 0..at {
      layout.is_written(fixes[i], writer.bytes, i * layout.width())
    }

    prove every i in 0..at {
      0 <= i * layout.width() <= at * layout.width() - layout.width()
    }

    layout.write(fix, edit writer)
    if at > 0 and fix.time <= fixes[at - 1].time { is_rising = false }
  }

  Block { layout, bits: writer.bytes, size: u16(fixes.size), is_rising, own: proof_only(fixes) }
}

pub spec fn fixes_in(blocks: [Block]) -> List<Fix> { blocks.flat_map(block => block.own) }

pub fn fix_count(blocks: [Block]) -> Int {
  claim result == fixes_in(blocks).size

  blocks.sum(block => Int(block.size))
}

pub fn pack(fixes: [Fix]) -> List<Block> {
  claim fixes_in(result) == fixes

  var blocks = List<Block>()
  blocks.reserve(fixes.size.ceil_div(max_fixes))
  for start in 0..fixes.size by max_fixes {
    blocks.push(Block(fixes[start..].first_items(max_fixes)))
  }

  blocks
}

// The fixes can be read as far as the following one, so that each gap is in one block.
pub spec fn Block.ends(self) -> List<Fix> {
  if @following is some(next) { @own + [next] } else { @own }
}

pub fn Block.gap_count(self) -> Int {
  claim result == @ends().size - 1

  Int(@size) - Int(@following is none)
}

pub inline fn Block.fix(self, at: Int) -> Fix {
  require 0 <= at <= @size
  claim at < @ends().size and result == @ends()[at]

  if at == @size {
    return @following else panic("a track's last block has no gap after it")
  }

  Layout { start, tick, corner, time_bits, x_bits, y_bits } = @layout
  bit = at * @layout.width()
  place = bits_from(@bits, bit + time_bits)
  proof {
    splits_fields(place, @own[at].place.x - corner.x, x_bits, @own[at].place.y - corner.y, y_bits)
  }

  Fix {
    time: start + tick * lowest(bits_from(@bits, bit), time_bits),
    place: Point {
      x: corner.x + lowest(place, x_bits),
      y: corner.y + lowest(place >> x_bits, y_bits),
    },
  }
}

// Returns the fixes at both ends of each of the block's gaps.
pub simd fn Block.fixes(self) -> List<Fix> {
  claim result == @ends()

  List.filled_by(@gap_count() + 1, at => @fix(at))
}

pub fn unpack(blocks: [Block]) -> List<Fix> {
  claim result == fixes_in(blocks)

  blocks.flat_map(block => List.filled_by(block.size, at => block.fix(at)))
}

pub spec fn Block.gaps(self) -> List<Gap> { gaps.between(@ends()) }

// Gives each block the gap that leads to the next.
pub fn link(edit blocks: [Block]) {
  claim fixes_in(blocks) == fixes_in(old blocks)

  // The blocks then have each gap once, and in order.
  claim blocks.flat_map(block => block.gaps()) == gaps.between(fixes_in(blocks))
  claim if gaps.is_in_order(fixes_in(blocks)) {
    every block in blocks { gaps.is_in_order(block.ends()) }
  }

  for at in 0..blocks.size {
    blocks[at].following = if at + 1 < blocks.size { blocks[at + 1].fix(0) } else { none }
  }

  proof linked_blocks_have_each_gap(blocks)
}
