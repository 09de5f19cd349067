// Takes tracks through to a map for each season, with its ranges and their overlap with the zones.
part proofs/survey

import parallel
import ./amounts { Amounts }
import ./bridge { Fit, Motion }
import ./gaps {
  Exclusion, Gap, Instant, Limits, accepted_among, excluded_among, first_time, last_time,
}
import ./ground { Grid }
import ./legs { Stretch }
import ./packed { Block }
import ./plan { BadPlan, Plan, Season, all_year }
import ./ranges { Ranges }
import ./routes { Route, covers }
import ./tiles
import ./tracks { Track }
import ./zones { Tally }

pub type Herd {
  pub readonly name: Text,
  pub readonly fix_count: Int,
  pub readonly accepted_seconds: Int,
  pub readonly excluded: List<Exclusion>,
  pub readonly motion: Motion,
  blocks: [Block],
  stretches: List<Stretch>,
  block_of_stretch: List<Int>,
  accepted: ProofOnly<List<Gap>>,
}
  // The time that goes to be mapped is exactly the accepted time.
  claim @stretches.sum(stretch => stretch.seconds()) == @accepted_seconds
  claim every second: Instant {
    @stretches.count(stretch => stretch.has(second)) == @accepted.count(gap => gap.has(second))
  }
  claim every stretch in @stretches { stretch.is_in_its_month() }
  claim are_in_their_blocks(@stretches, @block_of_stretch, @blocks)

spec fn are_in_their_blocks(stretches: [Stretch], indexes: [Int], blocks: [Block]) -> Bool {
  indexes.size == stretches.size and every at, index in indexes {
    0 <= index < blocks.size and covers(blocks[index], stretches[at])
  }
}

// The herd's numbers and lists are those of screening its whole track at once.
pub spec fn Herd.is_screening_of(self, track: Track, limits: Limits) -> Bool {
  all_gaps = gaps.between(track.fixes())
  @name == track.herd
    and identical(@blocks, track.blocks)
    and @fix_count == track.fixes().size
    and @accepted == accepted_among(all_gaps, limits)
    and @accepted_seconds == @accepted.sum(gap => gap.seconds())
    and @excluded == excluded_among(all_gaps, limits)
}

fn Herd.new(track: Track, plan: Plan) -> Herd {
  claim result.is_screening_of(track, plan.limits())
  claim plan.allows_rate(result.name, result.motion.variance_rate)

  // The seconds from the first fix to the last, and no others, are each mapped once or listed once.
  spec first = first_time(track.fixes())
  spec last = last_time(track.fixes())
  claim result.accepted_seconds + result.excluded.sum(listed => listed.gap.seconds())
    == last - first
  claim every second: Instant {
    result.stretches.count(stretch => stretch.has(second))
        + result.excluded.count(listed => listed.gap.has(second))
      == Int(first <= second < last)
  }

  limits = plan.limits()
  var fit = Fit(F64(plan.fix_error_meters)), accepted_seconds = 0
  var excluded = List<Exclusion>(), stretches = List<Stretch>(), block_of_stretch = List<Int>()
  for at, block in track.blocks {
    spec done = track.blocks[..at].flat_map(earlier => earlier.gaps())
    spec accepted = accepted_among(done, limits)

    invariant excluded == excluded_among(done, limits)
    invariant accepted_seconds == accepted.sum(gap => gap.seconds())
    invariant accepted_seconds == stretches.sum(stretch => stretch.seconds())
    invariant every second: Instant {
      stretches.count(stretch => stretch.has(second)) == accepted.count(gap => gap.has(second))
    }

    invariant every stretch in stretches { stretch.is_in_its_month() }
    invariant are_in_their_blocks(stretches, block_of_stretch, track.blocks)

    proof gaps.screenings_join(done, block.gaps(), limits)
    prove track.blocks[..at + 1].flat_map(earlier => earlier.gaps()) == done + block.gaps()

    // allow(slow-guard): checking the order of the fixes is one quick pass for each block.
    screening = gaps.screen(block.fixes(), limits)
    fit.add(screening.accepted)
    accepted_seconds += screening.accepted.sum(gap => gap.seconds())
    by_month = legs.by_month(screening.accepted)
    prove every stretch in by_month { covers(block, stretch) } by {
      is_between_the_fixes(block, limits, by_month, stretch, stretch.start)
      is_between_the_fixes(block, limits, by_month, stretch, stretch.end - 1)
    }

    stretches.append(by_month)
    block_of_stretch.grow_to(stretches.size, at)
    excluded.extend(screening.excluded)
  }

  spec all_gaps = gaps.between(track.fixes())
  proof {
    gaps.gaps_fill_their_span(track.fixes())
    gaps.each_gap_is_accepted_or_excluded(all_gaps, limits)
  }

  Herd {
    name: track.herd,
    fix_count: packed.fix_count(track.blocks),
    accepted_seconds,
    excluded,
    motion: plan.motion_of(track.herd, fit.motion()),
    blocks: track.blocks,
    stretches,
    block_of_stretch,
    accepted: proof_only(accepted_among(all_gaps, limits)),
  }
}

// A misspelled name would leave its herd with the fitted rate. A herd with no rate needs no fix.
pub fn check_herd_names(plan: Plan, all_tracks: [Track]) {
  claim succeeds == every herd in plan.herds {
    herd.wander_rate is none or all_tracks.any(track => track.herd == herd.name)
  }

  tracked = Set.of(all_tracks.map(track => track.herd))
  for herd in plan.herds {
    if herd.wander_rate is not none and not tracked.has(herd.name) {
      fail BadPlan { message: "the plan gives a rate to \"{herd.name}\", but no fix has that herd" }
    }
  }
}

pub fn screen_herds(tracks: [Track], plan: Plan) -> List<Herd> {
  claim result.size == tracks.size
  claim every at, herd in result { herd.is_screening_of(tracks[at], plan.limits()) }
  claim every herd in result { plan.allows_rate(herd.name, herd.motion.variance_rate) }

  parallel.map(tracks, track => Herd(track, plan))
}

// How many times a second belongs on a season's map: once for each herd that has it in an accepted
// gap, if it passed in one of the season's months.
pub spec fn times_in(season: Season, herds: [Herd], second: Int) -> Int {
  if season.months.has(legs.month_of(second)) {
    herds.sum(herd => herd.accepted.count(gap => gap.has(second)))
  } else {
    0
  }
}

fn Herd.add_routes(self, season: Season, edit routes: List<Route>) {
  from self
  claim every second: Instant {
    times_among(routes, second)
      == times_among(old routes, second)
        + if season.months.has(legs.month_of(second)) {
          @accepted.count(gap => gap.has(second))
        } else {
          0
        }
  }

  // The herd's time is mapped with the motion that's reported for it.
  claim every at in (old routes).size..routes.size { identical(routes[at].motion, @motion) }

  for at, stretch in @stretches {
    invariant every second: Instant {
      times_among(routes, second)
        == times_among(old routes, second)
          + if season.months.has(legs.month_of(second)) {
            @stretches[..at].count(done => done.has(second))
          } else {
            0
          }
    }

    if season.months.has(stretch.month) {
      routes.push(Route(@blocks[@block_of_stretch[at]], stretch, @motion))
    }
  }
}

spec fn times_among(routes: [Route], second: Int) -> Int {
  routes.count(route => route.stretch.has(second))
}

fn routes_in(season: Season, herds: [Herd]) -> List<Route> {
  claim every second: Instant {
    times_among(result, second) == times_in(season, herds, second)
  }

  var routes = List<Route>()
  for herd in herds { herd.add_routes(season, edit routes) }

  routes
}

pub fn Herd.seconds_in(self, season: Season) -> Int {
  @stretches.sum(stretch => if season.months.has(stretch.month) { stretch.seconds() } else { 0 })
}

// What the season's map would have if this were the only herd.
pub fn Herd.time_spent_in(self, season: Season, grid: Grid) -> Amounts {
  var routes = List<Route>()
  @add_routes(season, edit routes)
  amounts = tiles.total(grid, routes)
  check_total(amounts, @seconds_in(season))
  amounts
}

// `zones` is in the plan's order.
pub data Summary { season: Text, off_map: Int, whole: Tally, zones: List<Tally> }

// A season's amounts, with the ranges that were found in them.
pub type RangeMap {
  pub readonly amounts: Amounts,
  pub readonly ranges: Ranges,
  pub readonly summary: Summary,
}
  // What's reported is what's on the map.
  claim @summary.whole.amount == @amounts.cells.sum() and @summary.off_map == @amounts.off_map

// `total` is the accepted time, or for a map of use, the animal-seconds that were placed.
pub fn RangeMap.new(season: Str, take amounts: Amounts, total: Int, plan: Plan) -> RangeMap {
  claim result.summary.season == season and result.amounts == old amounts
  claim result.has_total(total)
  claim result.ranges.are_smallest_for(result.amounts.cells, plan.core_percent, plan.wider_percent)
  claim result.summary.zones.size == plan.zones.size and every at, zone in plan.zones {
    if zone.is_centered_in(result.ranges.core, plan.map, result.amounts.cells) {
      result.summary.zones[at].core_cells > 0
    }
  }

  check_total(amounts, total)
  found = ranges.find(amounts.cells, plan.core_percent, plan.wider_percent)
  whole = Tally.of_map(amounts.cells, found)
  zones = parallel.map(plan.zones, zone => Tally.of_zone(zone, plan.map, amounts.cells, found))
  summary = Summary { season, off_map: amounts.off_map, whole, zones }
  RangeMap { amounts, ranges: found, summary }
}

spec fn RangeMap.has_total(self, total: Int) -> Bool {
  @amounts.cells.sum() + @amounts.off_map == total
}

// Painting isn't proved, so every map is checked before anyone can plan by it.
fn check_total(amounts: Amounts, expected: Int) {
  if amounts.total() != expected { panic("a map's total isn't the accepted tracking time") }
}

fn map_of_season(season: Season, herds: [Herd], plan: Plan) -> RangeMap {
  claim result.summary.season == season.name
  claim result.has_total(all_seconds().sum(second => times_in(season, herds, second)))

  routes = routes_in(season, herds)
  proof seconds_add_up(routes)
  RangeMap(
    season.name,
    tiles.total(plan.map, routes),
    routes.sum(route => route.stretch.seconds()),
    plan,
  )
}

spec fn all_seconds() -> List<Int> { range_list(gaps.earliest, gaps.latest) }

fn map_of_year(take amounts: Amounts, herds: [Herd], plan: Plan) -> RangeMap {
  claim result.summary.season == all_year
  claim result.has_total(herds.sum(herd => herd.accepted_seconds))

  RangeMap(all_year, amounts, herds.sum(herd => herd.accepted_seconds), plan)
}

// The seasons that `each_map` will pass on, in order.
pub fn list_maps(plan: Plan) -> List<Text> { plan.seasons.map(season => season.name) + [all_year] }

// Passes on each season's map and then the whole year's, so that only two are in memory at once.
pub fn each_map<E>(plan: Plan, herds: [Herd], handle: fn(RangeMap) fails E) {
  var year = Amounts.empty(plan.map)
  for season in plan.seasons {
    map = map_of_season(season, herds, plan)
    year.add(map.amounts)
    handle(map)
  }

  handle(map_of_year(year, herds, plan))
}
