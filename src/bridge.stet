// Turns the time between two fixes into blurs, by a Brownian bridge: the herd is likeliest to be on
// the straight line between them, and the doubt about that is greatest midway.
import ./blur { Blur, max_seconds }
import ./gaps { Gap, Instant }
import ./ground { Grid }
import ./legs { Leg }

// Both numbers are for one axis.
pub data Motion {
  fix_error: F64,      // The standard deviation of a fix, in meters.
  variance_rate: F64,  // How fast wandering adds doubt, in square meters per second.
}

// Sums from which a rate of wandering is worked out.
type Evidence { count: Int = 0, variance: F64 = 0.0, exposure: F64 = 0.0 }

inline fn Evidence.add_meeting(edit self, before: Gap, after: Gap, fix_error: F64) {
  if before.to != after.from or before.seconds() == 0 or after.seconds() == 0 { return }

  both = Gap { from: before.from, to: after.to }
  progress = F64(before.seconds()) / F64(both.seconds())
  (x, y) = center(both, progress)
  miss = (F64(before.to.place.x) - x).powi(2) + (F64(before.to.place.y) - y).powi(2)
  fix_variance = fix_error.powi(2) * (1.0 + progress.powi(2) + (1.0 - progress).powi(2))
  @count += 1
  @variance += miss / 2.0 - fix_variance
  @exposure += F64(both.seconds()) * progress * (1.0 - progress)
}

inline fn Evidence.add_step(edit self, gap: Gap, fix_error: F64) {
  @count += 1
  @variance += F64(gap.from.place.squared_distance(gap.to.place)) / 2.0 - 2.0 * fix_error.powi(2)
  @exposure += F64(gap.seconds())
}

// Where two gaps meet, the fix between them is left out, and compared with where a bridge across
// both would put it. If few gaps meet, the lengths of the steps are all there is to go by.
type Sample { last: Gap? = none, meetings: Evidence = Evidence {}, steps: Evidence = Evidence {} }

const most_steps_per_meeting = 10

inline fn Sample.add(edit self, gap: Gap, fix_error: F64) {
  if @last is some(before) { @meetings.add_meeting(before, gap, fix_error) }
  @steps.add_step(gap, fix_error)
  @last = gap
}

fn Sample.variance_rate(self) -> F64 {
  few_meet = @steps.count > most_steps_per_meeting * @meetings.count
  Evidence { variance, exposure, .. } = if few_meet { @steps } else { @meetings }

  // The fixes' own error may explain all the movement, and more.
  if variance > 0.0 { variance / exposure } else { 0.0 }
}

// Fixes that are closer together than this are a burst.
const burst_seconds = 300

// Measures how much a herd wanders, from its accepted gaps in order of time. Within a burst, the
// fixes' errors hide the wandering. So unless bursts have most of the time, their fixes are
// thinned.
pub type Fit {
  fix_error: F64,
  full: Sample = Sample {},
  thinned: Sample = Sample {},
  joined: Gap? = none,  // The latest gaps, while together they're too short for `thinned`.
  seconds_in_bursts: Int = 0,
  other_seconds: Int = 0,
}

pub fn Fit.new(fix_error: F64) -> Fit { Fit { fix_error } }

pub fn Fit.add(edit self, gaps: [Gap]) {
  for gap in gaps {
    @full.add(gap, @fix_error)
    if gap.seconds() < burst_seconds {
      @seconds_in_bursts += gap.seconds()
    } else {
      @other_seconds += gap.seconds()
    }

    joined = if @joined.take() is some(before) and before.to == gap.from {
      Gap { from: before.from, to: gap.to }
    } else {
      gap
    }

    if joined.seconds() < burst_seconds {
      @joined = joined
    } else {
      @thinned.add(joined, @fix_error)
    }
  }
}

pub fn Fit.motion(self) -> Motion {
  sample = if @seconds_in_bursts > @other_seconds { @full } else { @thinned }
  Motion { fix_error: @fix_error, variance_rate: sample.variance_rate() }
}

// Progress runs from 0 at a gap's first fix to 1 at its second.
pub inline fn center(gap: Gap, progress: F64) -> (F64, F64) {
  (from, to) = (gap.from.place, gap.to.place)
  (F64(from.x) + progress * F64(to.x - from.x), F64(from.y) + progress * F64(to.y - from.y))
}

pub inline fn Motion.deviation(self, gap: Gap, progress: F64) -> F64 {
  wandering = @variance_rate * F64(gap.seconds()) * (progress * (1.0 - progress))
  (@fix_error * @fix_error + wandering).sqrt()
}

// Returns enough blurs for a gap that no cell is out by a twentieth of it, or by five minutes if
// that's more. An edge can fall anywhere on a bridge, so large cells need as many as small ones.
//
// Either of two numbers will do. If a blur moves by no more than the bridge's width from one to
// the next, and widens by no more than a tenth of it, a numerical search finds no cell that's out
// by 2.5%. And a line enters and leaves a cell once, so however sharp the bridge is, a cell is out
// by about one blur's time at most. Both leave room for rounding.
inline fn Motion.blurs_for_edges(self, gap: Gap, widest: F64) -> F64 {
  if_smooth = (gap.meters() + 10.0 * (widest - @fix_error)) / widest
  if_sharp = min(24.0, F64(gap.seconds()) / 250.0)
  min(if_smooth, if_sharp)
}

// Returns enough blurs that the map can't tell one from the next, counting both how far each has
// moved and how much its width has changed. What it can tell is limited by its cells, by a fix's
// error and by the bridge's own width, so a wide bridge needs no more blurs than a narrow one.
// In large cells, it takes more than that to get the edges right.
pub inline fn Motion.blur_count(self, leg: Leg, grid: Grid) -> Int {
  claim 1 <= result <= leg.seconds() <= result * max_seconds

  widest = @deviation(leg.gap, 0.5)
  change = leg.gap.meters() + 2.0 * (widest - @fix_error)
  spacing = max(F64(grid.cell_meters) / 2.0, max(@fix_error, widest / 5.0))
  for_gap = max(change / spacing, @blurs_for_edges(leg.gap, widest))
  wanted = for_gap * F64(leg.seconds()) / F64(leg.gap.seconds())
  wanted.ceil().to_int_clamped(leg.seconds().ceil_div(max_seconds), leg.seconds())
}

inline fn mix(hash: u64, part: Int) -> u64 {
  (hash ^ (hash >> 29) ^ u64.wrap(part)) *% 0xbf58_476d_1ce4_e5b9
}

// A blur's dither comes from its own place and time, so it's the same however the work is divided.
pub inline fn seed_for(gap: Gap, start: Int) -> u32 {
  u32(mix(mix(mix(0, start), gap.from.place.x), gap.from.place.y) >> 32)
}

// What a blur is made from. Its lengths are in meters.
pub spec data BlurRecipe { x: F64, y: F64, deviation: F64, seconds: Int, seed: u32 }

// The blur that stands for the time from `start` to `end` is where the bridge is midway through it.
pub spec fn Motion.recipe(self, gap: Gap, start: Instant, end: Instant) -> BlurRecipe {
  progress = F64(start + end - 2 * gap.from.time) / F64(2 * gap.seconds())
  (x, y) = center(gap, progress)
  BlurRecipe {
    x,
    y,
    deviation: @deviation(gap, progress),
    seconds: end - start,
    seed: seed_for(gap, start),
  }
}

// Where a slice starts, if a leg is cut into `count` that differ by at most a second, longest
// first.
pub spec fn slice_start(leg: Leg, count: Int, slice: Int) -> Instant {
  if count < 1 { return leg.start }
  (leg.start + slice * (leg.seconds() / count) + min(slice, leg.seconds() % count)).clamp(
    leg.start, leg.end,
  )
}

pub spec fn Motion.recipe_of_slice(self, leg: Leg, grid: Grid, slice: Int) -> BlurRecipe {
  count = @blur_count(leg, grid)
  @recipe(leg.gap, slice_start(leg, count, slice), slice_start(leg, count, slice + 1))
}

// Cuts the leg into nearly equal slices of whole seconds, and adds a blur at the middle of each.
pub fn Motion.spread(self, leg: Leg, grid: Grid, edit blurs: List<Blur>) {
  claim blurs.sum(blur => blur.seconds) == (old blurs).sum(blur => blur.seconds) + leg.seconds()
  claim blurs.size == (old blurs).size + @blur_count(leg, grid)
  claim every at in (old blurs).size..blurs.size { blurs[at].is_for(grid) }
  claim every slice in 0..@blur_count(leg, grid) {
    BlurRecipe { x, y, deviation, seconds, seed } = @recipe_of_slice(leg, grid, slice)
    0 <= seconds <= max_seconds
      and blurs[(old blurs).size + slice] == Blur(grid, x, y, deviation, u32(seconds), seed)
  }

  count = @blur_count(leg, grid)
  (shortest, longer_count) = (leg.seconds() / count, leg.seconds() % count)
  var start = leg.start
  for slice in 0..count {
    invariant start == leg.start + slice * shortest + min(slice, longer_count)
    invariant blurs.sum(blur => blur.seconds)
      == (old blurs).sum(blur => blur.seconds) + start - leg.start
    invariant blurs.size == (old blurs).size + slice
    invariant every done in 0..slice {
      recipe = @recipe_of_slice(leg, grid, done)
      0 <= recipe.seconds <= max_seconds
        and blurs[(old blurs).size + done]
          == Blur(grid, recipe.x, recipe.y, recipe.deviation, u32(recipe.seconds), recipe.seed)
    }

    seconds = shortest + Int(slice < longer_count)
    progress = F64(2 * (start - leg.gap.from.time) + seconds) / F64(2 * leg.gap.seconds())
    prove slice_start(leg, count, slice) == start
      and slice_start(leg, count, slice + 1) == start + seconds
    (x, y) = center(leg.gap, progress)
    deviation = @deviation(leg.gap, progress)
    blurs.push(Blur(grid, x, y, deviation, u32(seconds), seed_for(leg.gap, start)))
    start += seconds
  }
}

fn Motion.blurs(self, leg: Leg, grid: Grid) -> List<Blur> {
  var blurs = List<Blur>()
  @spread(leg, grid, edit blurs)
  blurs
}

pub fn Motion.seconds_off(self, leg: Leg, grid: Grid) -> Int {
  // Each of the leg's seconds is in a cell or off the map.
  claim @blurs(leg, grid).sum(one => one.seconds_on(grid)) + result == leg.seconds()

  blurs = @blurs(leg, grid)
  var off = 0
  for at, one in blurs {
    invariant blurs[..at].sum(done => done.seconds_on(grid)) + off
      == blurs[..at].sum(done => done.seconds)

    off += one.seconds_off(grid)
  }

  off
}
