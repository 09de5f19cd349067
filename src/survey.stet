// Takes tracks through to a map for each season, with its ranges and their overlap with the zones.
import parallel
import ./bridge { Fit, Motion }
import ./gaps { Exclusion }
import ./ground { Grid }
import ./legs { Stretch }
import ./packed { Block }
import ./plan { Plan, Season, all_year }
import ./ranges { Ranges }
import ./tiles { Route }
import ./tracks { Track }
import ./usage { Usage }
import ./zones { Tally }

pub type Herd {
  pub readonly name: Text,
  pub readonly fix_count: Int,
  pub readonly accepted_seconds: Int,
  pub readonly excluded: List<Exclusion>,
  motion: Motion,
  blocks: [Block],
  stretches: List<Stretch>,
  block_of_stretch: List<Int>,
}
  // The time that goes to be mapped is exactly the accepted time.
  claim @stretches.sum(stretch => stretch.seconds()) == @accepted_seconds

fn Herd.new(track: Track, plan: Plan) -> Herd {
  var fit = Fit(F64(plan.fix_error_meters)), accepted_seconds = 0
  var excluded = List<Exclusion>(), stretches = List<Stretch>(), block_of_stretch = List<Int>()
  for at, block in track.blocks {
    // allow(slow-guard): checking the order of the fixes is one quick pass for each block.
    screening = gaps.screen(block.fixes(), plan.limits())
    fit.add(screening.accepted)
    accepted_seconds += screening.accepted.sum(gap => gap.seconds())
    stretches.append(legs.by_month(screening.accepted))
    block_of_stretch.grow_to(stretches.size, at)
    excluded.extend(screening.excluded)
  }

  Herd {
    name: track.herd,
    fix_count: track.blocks.sum(block => Int(block.size)),
    accepted_seconds,
    excluded,
    motion: fit.motion(),
    blocks: track.blocks,
    stretches,
    block_of_stretch,
  }
}

pub fn screen_herds(tracks: [Track], plan: Plan) -> List<Herd> {
  parallel.map(tracks, track => Herd(track, plan))
}

fn usage_in(season: Season, herds: [Herd], grid: Grid) -> Usage {
  var routes = List<Route>()
  for herd in herds {
    for at, stretch in herd.stretches {
      if season.months.has(stretch.month) {
        routes.push(Route {
          block: herd.blocks[herd.block_of_stretch[at]],
          stretch,
          motion: herd.motion,
        })
      }
    }
  }

  usage = tiles.total(grid, routes)
  check_total(usage, routes.sum(route => route.stretch.seconds()))
  usage
}

// The tiles aren't proved, so every map is checked before anyone can plan by it.
fn check_total(usage: Usage, accepted_seconds: Int) {
  if usage.total() != accepted_seconds { panic("a map's total isn't the accepted tracking time") }
}

// `zones` is in the plan's order.
pub data Summary { season: Text, off_map: Int, whole: Tally, zones: List<Tally> }

pub data RangeMap { usage: Usage, ranges: Ranges, summary: Summary }

pub fn RangeMap.new(season: Str, take usage: Usage, plan: Plan) -> RangeMap {
  found = ranges.find(usage.cells, plan.core_percent, plan.wider_percent)
  whole = Tally.of_map(usage.cells, found)
  zones = parallel.map(plan.zones, zone => Tally.of_zone(zone, plan.map, usage.cells, found))
  summary = Summary { season, off_map: usage.off_map, whole, zones }
  RangeMap { usage, ranges: found, summary }
}

// Passes on each season's map and then the whole year's, so that only two are in memory at once.
pub fn each_map<E>(plan: Plan, herds: [Herd], handle: fn(RangeMap) fails E) {
  var year = Usage.empty(plan.map)
  for season in plan.seasons {
    usage = usage_in(season, herds, plan.map)
    year.add(usage)
    handle(RangeMap(season.name, usage, plan))
  }

  check_total(year, herds.sum(herd => herd.accepted_seconds))
  handle(RangeMap(all_year, year, plan))
}
