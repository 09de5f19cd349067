// Why a block's fixes come back as they went in, and linked blocks have each gap once.
part of packed

spec fn is_between(fix: Fix, low: Fix, high: Fix) -> Bool {
  low.time <= fix.time <= high.time
    and low.place.x <= fix.place.x <= high.place.x
    and low.place.y <= fix.place.y <= high.place.y
}

spec fn Layout.has_room_for(self, fix: Fix) -> Bool {
  spec ticks = (fix.time - @start) / @tick
  fix.time == @start + @tick * ticks
    and 0 <= ticks < 1 << @time_bits
    and 0 <= fix.place.x - @corner.x < 1 << @x_bits
    and 0 <= fix.place.y - @corner.y < 1 << @y_bits
}

spec fn Layout.is_written(self, fix: Fix, bytes: [u8], bit: Int) -> Bool {
  @has_room_for(fix)
    and number_at(bytes, bit, @time_bits) == (fix.time - @start) / @tick
    and number_at(bytes, bit + @time_bits, @x_bits + @y_bits)
      == (fix.place.x - @corner.x) | ((fix.place.y - @corner.y) << @x_bits)
}

proof fn joins_fields(x: Int, x_bits: PlaceBits, y: Int, y_bits: PlaceBits) {
  require 0 <= x < 1 << x_bits, 0 <= y < 1 << y_bits
  claim 0 <= x | (y << x_bits) < 1 << (x_bits + y_bits) by bits
}

proof fn splits_fields(word: u64, x: Int, x_bits: PlaceBits, y: Int, y_bits: PlaceBits) {
  require 0 <= x < 1 << x_bits, 0 <= y < 1 << y_bits
  require word & low_mask(x_bits + y_bits) == x | (y << x_bits)
  claim word & low_mask(x_bits) == x and (word >> x_bits) & low_mask(y_bits) == y by bits
}

spec fn is_multiple(n: Int, of: Int) -> Bool {
  opaque
  if of == 0 { n == 0 } else { n % of == 0 }
}

proof fn multiple_of_multiple(n: Int, coarse: Int, fine: Int) {
  require coarse >= 0, fine >= 0, is_multiple(n, coarse), is_multiple(coarse, fine)
  claim is_multiple(n, fine)
}

proof fn multiples_add(a: Int, b: Int, of: Int) {
  require of >= 0, is_multiple(a, of), is_multiple(b, of)
  claim is_multiple(a + b, of) and is_multiple(a - b, of)
}

proof fn counts_ticks(seconds: Int, most: Int, common: Int) {
  require 0 <= seconds <= most, common >= 0, is_multiple(seconds, common)

  spec tick = max(common, 1)
  claim seconds == tick * (seconds / tick) and 0 <= seconds / tick <= most / tick
}

spec fn is_linked(blocks: [Block], at: Int) -> Bool {
  require 0 <= at < blocks.size

  if at + 1 < blocks.size {
    blocks[at].following == blocks[at + 1].own[0]
  } else {
    blocks[at].following is none
  }
}

proof fn linked_blocks_have_each_gap(blocks: [Block]) {
  require every at in 0..blocks.size { is_linked(blocks, at) }
  decreases blocks.size

  claim blocks.flat_map(block => block.gaps()) == gaps.between(fixes_in(blocks))
  claim if gaps.is_in_order(fixes_in(blocks)) {
    every block in blocks { gaps.is_in_order(block.ends()) }
  }

  if blocks.size > 1 {
    (first, rest) = (blocks[0], blocks[1..])
    linked_blocks_have_each_gap(rest)
    prove fixes_in(blocks) == first.own + fixes_in(rest)
    prove fixes_in(rest) == rest[0].own + fixes_in(rest[1..])
    prove blocks.flat_map(block => block.gaps())
      == first.gaps() + rest.flat_map(block => block.gaps())
  }
}
