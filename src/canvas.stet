// Totals blurs over one frame, on one thread.
//
// What's added up is each row's portion at each edge, in 16 bits, and those sums are meant to wrap.
// A cell's seconds are the difference between its two edges, which is exact as long as it's under
// 2^16. So the cells are carried into wider totals before any of them can have that many.
import masks { bitmask_x32 }
import ./blur { portion, whole }
import ./group {
  Frame, Group, Shares, Spans, overrun, pairs, slots, strip_columns, strips, words_per_pair,
}
import ./lanes { Lanes, Words, halves, high_product, lane_count, split, words }
import ./queue { Queue, Slices }

pub const patch_rows = 16
const patch_pairs = patch_rows / 2
const patches_per_strip = pairs / patch_pairs

// A row has a place to spare, so that it fills a vector.
pub type PatchCells = [[u32; strip_columns + 1]; patch_rows]

// Finished totals, whose corner is at this column and row of the map. They may be off its edges,
// and several may have the same corner.
pub data Patch { column: Int, row: Int, cells: Box<PatchCells> }

// A strip has room for the overrun, and is a length that keeps its neighbors out of its cache sets.
const strip_length = pairs + 37

// A blur is painted in passes of up to this many strips, and each pass in blocks of this many pairs
// of rows. The number of blocks is easier for the processor to predict than that of the rows.
const most_strips = 6
const block = overrun

// The strips or pairs that have been painted since the last carry.
type Extent { first: Words = [i32.max_value(); lane_count], end: Words = [0; lane_count] }

inline fn Extent.cover(edit self, spans: Spans) {
  @first = words(k => min(@first[k], spans.first[k]))
  @end = words(k => max(@end[k], spans.end[k]))
}

fn Extent.bounds(self) -> (Int, Int) {
  (@first.min() else panic("there are lanes"), @end.max() else panic("there are lanes"))
}

// The vectors come first, so that they line up with cache lines.
pub type Canvas {
  edges: [Lanes; (strips + 1) * strip_length] = [[0; lane_count]; (strips + 1) * strip_length],
  shares: Shares = [0; (pairs + overrun) * words_per_pair],
  fractions: [[Lanes; lane_count]; most_strips / 2] =
    [[[0; lane_count]; lane_count]; most_strips / 2],
  painted_strips: Extent = Extent {},
  painted_pairs: Extent = Extent {},
  waiting: Queue = Queue(),
  peak: Int = 0,  // No cell has had more seconds than this since the last carry.
  patches: List<Patch> = [],
  patch_peak: Int = 0,  // Nor does any cell have more than this in the patches that are indexed.
  patch_indexes: [u32?; strips * patches_per_strip] = [none; strips * patches_per_strip],
  once: Int = 1,  // The compiler mustn't see that this is a constant. See `paint_strips`.
  frame: Frame,

  // The seconds in all the groups that `paint_group` has been given.
  grouped: ProofOnly<Total> = proof_only(Total { seconds: 0 }),
}

spec data Total { seconds: Int }

pub spec fn Canvas.seconds_grouped(self) -> Int { @grouped.seconds }

pub spec fn Canvas.seconds_taken(self) -> Int { @grouped.seconds + @waiting.total() }

pub inline fn Canvas.new(frame: Frame) -> Canvas {
  claim result.seconds_taken() == 0

  Canvas { frame }
}

// Returns the index of the patch that has this pair of rows, which is made if it's new.
fn Canvas.patch_at(edit self, strip: Int, pair: Int) -> Int {
  edit known = @patch_indexes[strip * patches_per_strip + pair / patch_pairs]
  if known is some(index) { return index }

  known = u32(@patches.size)
  @patches.push(Patch {
    column: @frame.column + strip * strip_columns,
    row: @frame.row + pair / patch_pairs * patch_rows,
    cells: Box.of([[u32(0); strip_columns + 1]; patch_rows]),
  })

  @patches.size - 1
}

// Starts new patches if these seconds might overflow the old ones.
fn Canvas.make_room(edit self, seconds: Int) {
  if @patch_peak + seconds > u32.max_value() {
    @patch_indexes.fill(none)
    @patch_peak = 0
  }

  @patch_peak += seconds
}

inline fn is_blank(vectors: [Lanes]) -> Bool {
  var any = [u16(0); lane_count]
  for edges in vectors { any = halves(k => any[k] | edges[k]) }
  bitmask_x32(k => any[k] != 0) == 0
}

simd fn Canvas.carry(edit self) {
  @make_room(replace(edit @peak, 0))
  (first_strip, end_strip) = replace(edit @painted_strips, Extent {}).bounds()
  (first_pair, end_pair) = replace(edit @painted_pairs, Extent {}).bounds()
  for strip in first_strip..end_strip {
    for first in first_pair.round_down(patch_pairs)..end_pair by patch_pairs {
      start = strip * strip_length + first
      if is_blank(@edges[start..start + patch_pairs]) { continue }

      index = @patch_at(strip, first)
      edit cells = @patches[index].cells.value
      for pair, edit edges in @edges[start..start + patch_pairs] {
        seconds = halves(k => edges[min(k + 2, 2 * strip_columns + k % 2)] -% edges[k])
        both = lanes.join(seconds)
        for k in 0..16 { cells[2 * pair][k] += both[k] & 0xffff }
        for k in 0..16 { cells[2 * pair + 1][k] += both[k] >> 16 }
        edges = [0; lane_count]
      }
    }
  }
}

// Blurs that put hours in one cell don't fit in 16 bits. They're narrow, and go a cell at a time.
simd fn Canvas.paint_plainly(edit self, at: Int) {
  blurs = Group(@waiting, at, @frame)
  @make_room(lane_count * blur.max_seconds)
  (rows, columns) = (blurs.rows(), blurs.columns())
  for lane in 0..lane_count {
    (total, seed) = (u32(blurs.seconds[lane]), u32.wrap(blurs.seed[lane]))
    for row in 2 * Int(rows.first[lane])..2 * Int(rows.end[lane]) {
      seconds = portion(total, blurs.fraction_south_of(lane, row + 1), seed % whole)
        - portion(total, blurs.fraction_south_of(lane, row), seed % whole)
      if seconds == 0 { continue }

      dither = blur.row_dither(seed, @frame.row + row)
      var before = portion(seconds, blurs.fraction_west_of(lane, columns.first[lane]), dither)
      for column in Int(columns.first[lane])..Int(columns.end[lane]) {
        through = portion(seconds, blurs.fraction_west_of(lane, column + 1), dither)
        index = @patch_at(column / strip_columns, row / 2)
        @patches[index].cells.value[row % patch_rows][column % strip_columns] += through - before
        before = through
      }
    }
  }
}

// This is where most of the time goes.
inline fn Canvas.paint_block<n>(edit self, at: Int, word: Int, fraction: [Lanes; n]) {
  var doubled = [[u16(0); lane_count]; block], offset = [[u16(0); lane_count]; block]
  for pair in 0..block {
    doubled[pair] = split([@shares[word + pair * words_per_pair]; 16])
    offset[pair] = split([@shares[word + pair * words_per_pair + lane_count]; 16])
    for j in 0..n {
      edit edges = @edges[at + j * strip_length + pair]
      for k in 0..lane_count {
        edges[k] = edges[k] +% high_product(doubled[pair][k], fraction[j][k] +% offset[pair][k])
      }
    }
  }
}

// Paints n strips of each blur in the mask. The innermost loop runs once. It makes the compiler
// work out a block's address beforehand, and not in each instruction, which saves 5% of the time.
inline fn Canvas.paint_strips<n>(edit self, mask: u32, start: Words, pair_count: Words) {
  once = @once
  var left = u64(mask)
  while left != 0 {
    lane = left.trailing_zeros() & (lane_count - 1)
    left &= left - 1

    var fraction = [[u16(0); lane_count]; n]
    for j in 0..n {
      two_strips = copy @fractions[j / 2][lane]
      for k in 0..lane_count { fraction[j][k] = two_strips[k / 2 * 2 + j % 2] }
    }

    (at, count) = (Int(u32.wrap(start[lane])), Int(pair_count[lane]))
    if at > (strips - n) * strip_length + pairs or count > pairs {
      panic("a blur's spans are inside the frame")
    }

    for pair in 0..count by block {
      var turns = once
      loop {
        @paint_block(at + pair, pair * words_per_pair + slots[lane], fraction)
        turns = turns -% 1
        if turns == 0 { break }
      }
    }
  }
}

inline fn Canvas.paint_group(edit self, at: Int) {
  claim 0 <= at <= queue.capacity - lane_count
  claim @grouped.seconds == old @grouped.seconds + @waiting.seconds[at..at + lane_count].sum()

  blurs = Group(@waiting, at, @frame)
  @grouped = proof_only(Total { seconds: @grouped.seconds + blurs.seconds.sum() })
  rows = blurs.rows().up_to(@frame.height.ceil_div(2))
  peak = blurs.peak()
  if peak > u16.max_value() { return @paint_plainly(at) }
  if @peak + peak > u16.max_value() { @carry() }
  @peak += peak

  columns = blurs.share(rows, @frame, edit @shares).up_to(@frame.width.ceil_div(strip_columns))
  @painted_pairs.cover(rows)
  @painted_strips.cover(columns)

  pair_count = words(k => rows.end[k] -% rows.first[k])
  for done in 0..strips by most_strips {
    first = words(k => columns.first[k] +% i32(done))
    left = words(k => columns.end[k] -% first[k])
    for j in 0..most_strips / 2 {
      needed = bitmask_x32(k => left[k] > i32(2 * j))
      if needed == 0 { break }
      blurs.fractions_across(words(k => first[k] +% i32(2 * j)), needed, edit @fractions[j])
    }

    start = words(k => first[k] *% strip_length +% rows.first[k])
    @paint_strips<1>(bitmask_x32(k => left[k] == 1), start, pair_count)
    @paint_strips<2>(bitmask_x32(k => left[k] == 2), start, pair_count)
    @paint_strips<3>(bitmask_x32(k => left[k] == 3), start, pair_count)
    if bitmask_x32(k => left[k] > 3) == 0 { break }
    @paint_strips<4>(bitmask_x32(k => left[k] == 4), start, pair_count)
    @paint_strips<5>(bitmask_x32(k => left[k] == 5), start, pair_count)
    @paint_strips<6>(bitmask_x32(k => left[k] >= 6), start, pair_count)
    if bitmask_x32(k => left[k] > 6) == 0 { break }
  }
}

simd fn Canvas.paint(edit self, count: Int) {
  proved require count >= 0
  claim count <= queue.capacity
  claim @grouped.seconds
    == old @grouped.seconds + @waiting.seconds[..count.round_up(lane_count)].sum()

  for at in 0..count by lane_count { @paint_group(at) }
}

// Whatever falls outside the frame is left out.
pub simd fn Canvas.add(edit self, legs: [Slices]) {
  claim @seconds_taken() == old @seconds_taken() + legs.sum(slices => slices.seconds())

  for slices in legs {
    spec before = @seconds_taken()
    var next = slices.first
    while next < slices.end {
      invariant @seconds_taken() == before + slices.start_of(next) - slices.start_of(slices.first)

      next += @waiting.add(slices, next)
      if @waiting.count >= queue.capacity {
        @paint(queue.capacity)
        @waiting.advance()
      }
    }
  }
}

// Paints what's waiting, and returns the totals.
pub fn Canvas.finish(edit self) -> List<Patch> {
  claim @seconds_grouped() == old @seconds_taken() == @seconds_taken()

  @paint(@waiting.close())
  @carry()
  @patch_indexes.fill(none)
  replace(edit @patches, [])
}
