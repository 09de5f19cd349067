// Makes up fixes. Each season has a few pastures, and each herd moves among them every few days,
// wandering as it goes. Its collar sometimes misses a fix, goes silent or reports a wild position.
import math { tau }
import random { Rng }
import time
import ./gaps { Fix, Instant }
import ./ground { Coordinate, Point, max_meters }
import ./plan { Plan }

const first_year = 2020
const hour = 3600.0
const day = 24.0 * hour

// These are in meters and seconds.
const pastures_per_season = 3
const pasture_spread = 1800.0
const mean_stay = 4.0 * day
const walking_speed = 0.4
const settling_time = 10.0 * hour
const variance_rate = 25.0

const missed_fix_chance = 0.03
const wild_fix_chance = 0.0005
const wild_fix_distance = 60_000.0
const mean_time_between_outages = 90.0 * day
const longest_outage = 4 * 86_400
const mean_outage = longest_outage / 2

// The last of these years has to have four digits.
pub type Years = Int where 1 <= it <= 9999 - first_year
pub type Positive = u32 where it >= 1

pub data Settings { herds: Positive, years: Years, every_minutes: Positive, seed: Int }

type Place { x: F64, y: F64 }

fn Place.scattered(self, deviation: F64, edit rng: Rng) -> Place {
  Place { x: @x + deviation * rng.normal(), y: @y + deviation * rng.normal() }
}

// A herd walks steadily while it's far from its goal, and slows as it arrives.
fn Place.toward(self, goal: Place, seconds: F64) -> Place {
  distance = (goal.x - @x).hypot(goal.y - @y)
  part = min(1.0 - (-seconds / settling_time).exp(), walking_speed * seconds / distance)
  Place { x: @x + part * (goal.x - @x), y: @y + part * (goal.y - @y) }
}

// Returns each month's pastures, with January's first.
fn place_pastures(plan: Plan, edit rng: Rng) -> List<List<Place>> {
  grid = plan.map
  var months = List.filled(12, List<Place>())
  for season in plan.seasons {
    pastures = List.filled_by(pastures_per_season, _ => Place {
      x: F64(grid.west) + (0.1 + 0.8 * rng.float()) * F64(grid.columns * grid.cell_meters),
      y: F64(grid.south) + (0.1 + 0.8 * rng.float()) * F64(grid.rows * grid.cell_meters),
    })

    for month in season.months { months[month - 1] = pastures }
  }

  months
}

fn observe(place: Place, fix_error: F64, edit rng: Rng) -> Point {
  var seen = place.scattered(fix_error, edit rng)
  if rng.chance(wild_fix_chance) {
    angle = tau * rng.float()
    seen.x += wild_fix_distance * angle.cos()
    seen.y += wild_fix_distance * angle.sin()
  }

  Point { x: coordinate(seen.x), y: coordinate(seen.y) }
}

// A herd that strays past the largest coordinate is reported at it, so that every file can be read.
fn coordinate(meters: F64) -> Coordinate { meters.round().to_int_clamped(-max_meters, max_meters) }

fn new_year(year: time.Year) -> Instant {
  time.Date { year, month: 1, day: 1 }.start_of_day().seconds()
}

fn happens_within(seconds: Int, mean_wait: F64, edit rng: Rng) -> Bool {
  rng.float() * mean_wait < F64(seconds)
}

fn roam<E>(
  plan: Plan,
  settings: Settings,
  pastures: [List<Place>],
  edit rng: Rng,
  report: fn(Fix) fails E,
) {
  step = Int(settings.every_minutes) * 60
  var goal = pastures[0][rng.below(pastures_per_season)], place = goal, silent_until = 0
  for now in new_year(first_year)..new_year(first_year + settings.years) by step {
    if happens_within(step, mean_stay, edit rng) {
      month = time.date(Moment.from_seconds(now)).month
      goal = pastures[month - 1][rng.below(pastures_per_season)].scattered(pasture_spread, edit rng)
    }

    place = place.toward(goal, F64(step)).scattered((variance_rate * F64(step)).sqrt(), edit rng)

    // An outage that began early in a long step is over by now.
    if happens_within(min(step, mean_outage), mean_time_between_outages, edit rng) {
      silent_until = now + rng.below(longest_outage)
    }

    if now >= silent_until and not rng.chance(missed_fix_chance) {
      report(Fix { time: now, place: observe(place, F64(plan.fix_error_meters), edit rng) })
    }
  }
}

pub fn write_csv<E>(plan: Plan, settings: Settings, add: fn([u8]) fails E) {
  var land_rng = random.stream(settings.seed, 0)
  pastures = place_pastures(plan, edit land_rng)
  add("herd,time,x,y\n")
  for herd in 1..=settings.herds {
    var rng = random.stream(settings.seed, herd)
    roam(plan, settings, pastures, edit rng, fix => {
      add("herd-{herd},{fix.time_text()},{fix.place.x},{fix.place.y}\n")
    })
  }
}
