// Makes the same blurs as `Motion.spread`, eight at a time, and holds them until they're painted.
import ./blur { max_seconds }
import ./bridge { BlurRecipe, Motion, center, seed_for }
import ./ground { Grid }
import ./legs { Leg }

// A leg's slices from `first` up to `end`. Its first `longer_count` have one more second.
pub type Slices {
  pub readonly leg: Leg,
  pub readonly motion: Motion,
  shortest: u16,
  longer_count: u32,
  pub readonly first: u32,
  pub readonly end: u32,
  count: ProofOnly<u32>,  // How many the whole leg has.
}
  claim @longer_count == 0 or @shortest < max_seconds
  claim @count * @shortest + @longer_count == @leg.seconds()
  claim @longer_count < @count and @end <= @count

pub spec fn Slices.start_of(self, slice: Int) -> Int {
  @leg.start + slice * @shortest + min(slice, @longer_count)
}

pub spec fn Slices.recipe(self, slice: Int) -> BlurRecipe {
  @motion.recipe(
    @leg.gap,
    @start_of(slice).clamp(@leg.start, @leg.end),
    @start_of(slice + 1).clamp(@leg.start, @leg.end),
  )
}

pub spec fn Slices.seconds(self) -> Int { @start_of(max(@first, @end)) - @start_of(@first) }

pub fn Slices.new(leg: Leg, motion: Motion, grid: Grid) -> Slices {
  // The slices have all of the leg's time, and no more.
  claim result.first == 0 and result.longer_count < result.end
  claim result.end * result.shortest + result.longer_count == leg.seconds()
  claim result.seconds() == leg.seconds()

  // They're the ones that `Motion.spread` makes.
  claim result.end == motion.blur_count(leg, grid)
  claim every slice in 0..result.end {
    identical(result.recipe(slice), motion.recipe_of_slice(leg, grid, slice))
  }

  (seconds, count) = (u32(leg.seconds()), u32(motion.blur_count(leg, grid)))
  Slices {
    leg,
    motion,
    shortest: u16(seconds / count),
    longer_count: seconds % count,
    first: 0,
    end: count,
    count: proof_only(count),
  }
}

// Returns the slice at this progress along the leg's gap, or the nearest.
fn Slices.index_at(self, progress: F64) -> u32 {
  claim result < @count

  into_leg = progress * F64(@leg.gap.seconds()) - F64(@leg.start - @leg.gap.from.time)
  second = into_leg.to_int_clamped(0, @leg.seconds() - 1)
  u32(max(second / (Int(@shortest) + 1), (second - @longer_count) / @shortest))
}

// Keeps at least the slices whose middles are in this range of progress.
pub fn Slices.between(self, low: F64, high: F64) -> Slices {
  Slices { ..self, first: @index_at(low), end: @index_at(high) + 1 }
}

pub const capacity = 128
const at_once = 8
const room = capacity + at_once

// Positions are in meters. Only the first `count` of each array mean anything.
pub type Queue {
  pub readonly count: Int where 0 <= it < room = 0,
  pub readonly x: [F64; room] = [0.0; room],
  pub readonly y: [F64; room] = [0.0; room],
  pub readonly deviation: [F64; room] = [0.0; room],
  pub readonly seconds: [u32; room] = [0; room],
  pub readonly seed: [u32; room] = [0; room],
}
  claim every seconds in @seconds { seconds <= max_seconds }

pub spec fn Queue.recipe(self, at: Int) -> BlurRecipe {
  require 0 <= at < room

  BlurRecipe {
    x: @x[at],
    y: @y[at],
    deviation: @deviation[at],
    seconds: @seconds[at],
    seed: @seed[at],
  }
}

pub spec fn Queue.total(self) -> Int { @seconds[..@count].sum() }

pub inline fn Queue.new() -> Queue { Queue {} }

// Adds a few of the slices, from `next` on, and returns how many. It works out eight regardless.
pub inline fn Queue.add(edit self, slices: Slices, next: u32) -> u32 {
  require @count < capacity, next < slices.end
  claim 1 <= result <= slices.end - next and @count == old @count + result
  claim @total() == old @total() + slices.start_of(next + result) - slices.start_of(next)
  claim every k in 0..result { identical(@recipe(old @count + k), slices.recipe(next + k)) }
  claim every at in 0..old @count { identical(@recipe(at), (old self).recipe(at)) }

  (at, gap) = (@count, slices.leg.gap)
  var start = [0; at_once], seconds = [0; at_once], progress = [0.0; at_once]
  for k in 0..at_once {
    slice = Int(next) + k
    start[k] =
      slices.leg.start + Int(u32.wrap(slice)) * slices.shortest + min(slice, slices.longer_count)
    seconds[k] = if slice < slices.longer_count {
      Int(slices.shortest) + 1
    } else {
      Int(slices.shortest)
    }
  }

  for k in 0..at_once {
    progress[k] = F64(2 * (start[k] - gap.from.time) + seconds[k]) / F64(2 * gap.seconds())
  }

  for k in 0..at_once { @seconds[at + k] = u32.wrap(seconds[k]) }
  for k in 0..at_once { @seed[at + k] = seed_for(gap, start[k]) }
  for k in 0..at_once { @x[at + k] = center(gap, progress[k]).0 }
  for k in 0..at_once { @y[at + k] = center(gap, progress[k]).1 }
  for k in 0..at_once {
    @deviation[at + k] = slices.motion.deviation(gap, progress[k])
  }

  added = min(slices.end - next, at_once)
  prove every k in 0..added + 1 {
    @seconds[..at + k].sum() == old @total() + slices.start_of(next + k) - slices.start_of(next)
  }

  @count += added
  added
}

inline fn Queue.copy_blur(edit self, from: Int, to: Int) {
  (@x[to], @y[to], @deviation[to]) = (@x[from], @y[from], @deviation[from])
  (@seconds[to], @seed[to]) = (@seconds[from], @seed[from])
}

// Removes the first `capacity` blurs.
pub inline fn Queue.advance(edit self) {
  claim @total() == old @total() - (old @seconds)[..capacity].sum()
  claim every at in 0..@count { identical(@recipe(at), (old self).recipe(capacity + at)) }

  for k in 0..at_once { @copy_blur(capacity + k, k) }
  @count -= capacity
}

// Fills the unused places with blurs of no time, and returns how many real ones were left.
pub fn Queue.close(edit self) -> Int {
  claim result == old @count and @count == 0
  claim every end in result..=capacity { @seconds[..end].sum() == old @total() }
  claim every at in 0..result { identical(@recipe(at), (old self).recipe(at)) }

  for at in @count..capacity {
    @copy_blur(0, at)
    @seconds[at] = 0
  }

  replace(edit @count, 0)
}
