// Takes tracks through to a map for each season, with its ranges and their overlap with the zones.
import parallel
import ./blur { Blur }
import ./bridge { Motion }
import ./gaps { Exclusion }
import ./ground { Grid }
import ./legs { Leg }
import ./packed
import ./plan { Plan, Season, all_year }
import ./ranges { Ranges }
import ./tiles
import ./tracks { Track }
import ./usage { Usage }
import ./zones { Tally }

pub type Herd {
  pub readonly name: Text,
  pub readonly fix_count: Int,
  pub readonly accepted_seconds: Int,
  pub readonly excluded: List<Exclusion>,
  motion: Motion,
  legs_by_month: List<List<Leg>>,
}
  // The time that goes to be mapped is exactly the accepted time.
  claim @legs_by_month.sum(month => month.sum(leg => leg.seconds())) == @accepted_seconds

fn Herd.new(track: Track, plan: Plan) -> Herd {
  // allow(slow-guard): checking the order of the fixes is one quick pass for each herd.
  screening = gaps.screen(packed.unpack(track.blocks), plan.limits())
  Herd {
    name: track.herd,
    fix_count: track.blocks.sum(block => Int(block.size)),
    accepted_seconds: screening.accepted.sum(gap => gap.seconds()),
    motion: Motion.fit(screening.accepted, F64(plan.fix_error_meters)),
    legs_by_month: legs.by_month(screening.accepted),
    excluded: screening.excluded,
  }
}

pub fn screen_herds(tracks: [Track], plan: Plan) -> List<Herd> {
  parallel.map(tracks, track => Herd(track, plan))
}

// Some of one herd's legs, which make about `blurs_per_job` blurs.
type Job { motion: Motion, legs: [Leg], blur_count: Int }

const blurs_per_job = 4096

fn jobs_for(herds: [Herd], season: Season, grid: Grid) -> List<Job> {
  var jobs = List<Job>()
  for herd in herds {
    for month in season.months {
      month_legs = herd.legs_by_month[month - 1][..]
      var start = 0, blur_count = 0
      for at, leg in month_legs {
        blur_count += herd.motion.blur_count(leg, grid)
        if blur_count >= blurs_per_job or at + 1 == month_legs.size {
          jobs.push(Job { motion: herd.motion, legs: month_legs[start..at + 1], blur_count })
          (start, blur_count) = (at + 1, 0)
        }
      }
    }
  }

  jobs
}

fn usage_in(season: Season, herds: [Herd], grid: Grid) -> Usage {
  usage = tiles.total(grid, jobs_for(herds, season, grid), job => {
    var blurs = List<Blur>()
    blurs.reserve(job.blur_count)
    for leg in job.legs { job.motion.spread(leg, grid, edit blurs) }
    blurs
  })

  check_total(usage, herds.sum(herd => herd.accepted_seconds_in(season)))
  usage
}

fn Herd.accepted_seconds_in(self, season: Season) -> Int {
  season.months.sum(month => @legs_by_month[month - 1].sum(leg => leg.seconds()))
}

// The tiles aren't proved, so every map is checked before anyone can plan by it.
fn check_total(usage: Usage, accepted_seconds: Int) {
  if usage.total() != accepted_seconds { panic("a map's total isn't the accepted tracking time") }
}

// `zones` is in the plan's order.
pub data Summary { season: Text, off_map: Int, whole: Tally, zones: List<Tally> }

pub data RangeMap { usage: Usage, ranges: Ranges, summary: Summary }

pub fn RangeMap.new(season: Str, take usage: Usage, plan: Plan) -> RangeMap {
  found = ranges.find(usage.cells, plan.core_percent, plan.wider_percent)
  whole = Tally.of_map(usage.cells, found)
  zones = parallel.map(plan.zones, zone => Tally.of_zone(zone, plan.map, usage.cells, found))
  summary = Summary { season, off_map: usage.off_map, whole, zones }
  RangeMap { usage, ranges: found, summary }
}

// Passes on each season's map and then the whole year's, so that only two are in memory at once.
pub fn each_map<E>(plan: Plan, herds: [Herd], handle: fn(RangeMap) fails E) {
  var year = Usage.empty(plan.map)
  for season in plan.seasons {
    usage = usage_in(season, herds, plan.map)
    year.add(usage)
    handle(RangeMap(season.name, usage, plan))
  }

  check_total(year, herds.sum(herd => herd.accepted_seconds))
  handle(RangeMap(all_year, year, plan))
}
