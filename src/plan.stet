// The conservancy's plan: its map, its seasons, its proposed zones, which gaps it trusts and what
// it knows of its herds.
import json { Json }
import time
import ./bridge { Motion }
import ./gaps { Limits }
import ./ground { Grid, max_meters }
import ./ranges { Percent }
import ./sides
import ./zones { Zone }

// The name of the map of all the seasons together.
pub const all_year = "all-year"

// The name of the maps of all the species together.
pub const all_species = "all-species"

pub data Plan {
  map: Grid,
  seasons: Seasons,
  zones: List<Zone> = [],
  herds: ListedHerds = [],
  max_gap_minutes: Minutes = 720,
  max_speed_kmh: KilometersPerHour = 15,
  fix_error_meters: Meters = 20,
  core_percent: Percent = 50,
  wider_percent: Percent = 95,
  min_tracked_days: Days = 7,
} where core_percent <= wider_percent, "core_percent can't be above wider_percent"

pub type Minutes = Int where 1 <= it <= 50_000_000
pub type KilometersPerHour = Decimal(3) where 0 <= it <= 1_000_000
pub type Meters = Int where 1 <= it <= max_meters
pub type Days = Int where 1 <= it <= 365

pub data Season { name: SeasonName, months: List<time.Month> }

// A season's length is always that in a year of 365 days, such as 2001.
pub fn Season.days(self) -> Int {
  claim result == @months.sum(month => [31, 28, 31, 30, 31, 30, 31, 31, 30, 31, 30, 31][month - 1])

  @months.sum(month => time.days_in_month(2001, month))
}

// If a month were in no season or in two, its time would be lost or counted twice.
pub type Seasons = List<Season>
  where has_each_month_once(it), "must have each month from 1 to 12 exactly once",
    has_distinct_names(it), "must all have different names"

fn has_each_month_once(seasons: [Season]) -> Bool {
  claim if result {
    every month: time.Month { seasons.count(season => season.months.has(month)) == 1 }
  }

  seasons.sum(season => season.months.size) == 12 and every month in 1..=12 {
    seasons.count(season => season.months.any(each => each == month)) == 1
  }
}

pub proof fn each_month_has_one_season(plan: Plan, month: time.Month) {
  claim plan.seasons.count(season => season.months.has(month)) == 1
}

fn has_distinct_names(seasons: [Season]) -> Bool {
  Set.of(seasons.map(season => season.name)).size == seasons.size
}

// A season's name goes in the names of its files, which have to differ on any file system.
pub type SeasonName = Text
  where is_file_stem(it), "must be lower-case letters, digits and dashes",
    it != all_year, "can't be all-year, which names the whole year's map"

fn is_file_stem(name: Str) -> Bool {
  not name.is_empty() and name.bytes.all(byte => byte is 'a'..='z' | '0'..='9' | '-')
}

pub data ListedHerd {
  name: Text,
  wander_rate: SquareMetersPerSecond? = none,
  species: SpeciesName? = none,
  head: Head? = none,
}
  where (species is none) == (head is none), "needs species and head together",
    wander_rate is not none or species is not none, "needs wander_rate, or species and head"

pub type SquareMetersPerSecond = Decimal(2) where 0 <= it <= 10_000
pub type Head = Int where 1 <= it <= 1_000_000

pub type SpeciesName = Text
  where is_file_stem(it), "must be lower-case letters, digits and dashes",
    it != all_species, "can't be all-species, which names their sum"

pub type ListedHerds = List<ListedHerd>
  where Set.of(it.map(herd => herd.name)).size == it.size, "must all have different names"

Plan is Json
ListedHerd is Json { null_is_none = false }

// Why a plan can't be used, in words for its author.
pub data BadPlan { message: Text }

// A misspelled setting is refused, and not left at its default.
pub fn Plan.parse(source: [u8]) -> Plan {
  plan = json.decode_strict<Plan>(source) catch e { fail BadPlan { message: "{e}" } }
  for zone in plan.zones { check_sides(zone) }
  plan
}

// Corners that are out of order would give a zone the wrong land.
fn check_sides(zone: Zone) {
  if zone.shape is :polygon(corners) and sides.find_crossing(corners) is some((first, second)) {
    both = "{first.text()} and {second.text()}"
    fail BadPlan { message: "the zone \"{zone.name}\" has sides that cross: {both}" }
  }
}

pub fn Plan.limits(self) -> Limits {
  claim result.max_seconds == 60 * @max_gap_minutes
  claim result.max_meters_per_hour == @max_speed_kmh.units  // Those are thousandths.

  Limits { max_seconds: u32(@max_gap_minutes * 60), max_meters_per_hour: @max_speed_kmh.units }
}

pub fn Plan.total_head(self) -> Int { @herds.sum(listed => listed.head else 0) }

pub fn Plan.motion_of(self, herd: Str, fitted: Motion) -> Motion {
  claim identical(result.fix_error, fitted.fix_error)
  claim @allows_rate(herd, result.variance_rate)
  claim if every listed in @herds { listed.name != herd or listed.wander_rate is none } {
    identical(result, fitted)
  }

  given = @herds.first_where(listed => listed.name == herd)?.wander_rate else return fitted
  Motion { ..fitted, variance_rate: F64(given.units) / 100.0 }
}

// If the plan gives the herd a rate, it's this one. The plan's units are hundredths.
pub spec fn Plan.allows_rate(self, herd: Str, rate: F64) -> Bool {
  every listed in @herds {
    if listed.name == herd and listed.wander_rate is some(given) {
      identical(rate, F64(given.units) / 100.0)
    }
  }
}
