// Weighs each herd by its head, and not by how long it was tracked, to map each species' use of the
// land in animal-seconds.
import ./amounts { Amounts, is_rounded_share }
import ./legs { seconds_per_day }
import ./plan { BadPlan, Head, Plan, Season, all_species, all_year }
import ./survey { Herd, RangeMap, Summary }
import ./tracks { Track }

const days_per_year = 365

// With any more, a year's animal-seconds wouldn't fit in an Int.
pub const max_total_head = Int.max_value() / (days_per_year * seconds_per_day)

pub fn check_total_head(plan: Plan) {
  if plan.total_head() > max_total_head {
    fail BadPlan { message: "the herds can't have over {max_total_head} head in all" }
  }
}

pub fn check_species(plan: Plan, all_tracks: [Track]) {
  claim succeeds == every track in all_tracks {
    plan.herds.any(herd => herd.name == track.herd and herd.species is not none)
  }

  counted = Set.of(plan.herds.filter(herd => herd.species is not none).map(herd => herd.name))
  if all_tracks.first_where(track => not counted.has(track.herd)) is some(unknown) {
    fail BadPlan { message: "the plan gives no species to the herd \"{unknown.herd}\"" }
  }
}

// A herd that the plan counts. `herd` is none if it has no fix.
pub data Member { name: Str, species: Str, head: Head, herd: read Herd? }

pub fn Member.is_tracked(self, season: Season, plan: Plan) -> Bool {
  @herd is some(herd) and herd.seconds_in(season) >= plan.min_tracked_days * seconds_per_day
}

fn rows_by_name(herds: [Herd]) -> Map<Text, Int> {
  var rows = Map<Text, Int>()
  for at, herd in herds { rows[herd.name] = at }
  rows
}

fn listed_members(plan: Plan, herds: [Herd]) -> List<Member> {
  rows = rows_by_name(herds)
  var members = List<Member>()
  for listed in plan.herds {
    if listed.species is some(species) and listed.head is some(head) {
      herd: read Herd? = if rows.get(listed.name) is some(at) { herds[at] } else { none }
      members.push(Member { name: listed.name, species, head, herd })
    }
  }

  members
}

// These are in the herd table's order, followed by those that have no fix, in the plan's.
pub fn members_by_row(plan: Plan, herds: [Herd]) -> List<Member> {
  rows = rows_by_name(herds)
  listed_members(plan, herds).sorted_by(member => rows.get(member.name) else herds.size)
}

// The species are in order of first mention.
fn members_by_species(plan: Plan, herds: [Herd]) -> Map<Text, List<Member>> {
  // No species is given another's herd.
  claim every species, members in result {
    every member in members { member.species == species }
  }

  listed_members(plan, herds).group_by(member => copy member.species)
}

// Some herds' animal-seconds. Those that are placed are on the map or off it, and the untracked
// ones are nowhere. `filled` is how many of the placed ones were untracked at first.
type Use { placed: Amounts, untracked: Int, filled: Int = 0 }

spec fn Use.total(self) -> Int { @placed.exact_total() + @untracked }

fn Use.empty(plan: Plan) -> Use { Use { placed: Amounts.empty(plan.map), untracked: 0 } }

fn Use.add(edit self, other: Use) {
  claim @total() == (old self).total() + other.total()

  @placed.add(other.placed)
  @untracked += other.untracked
  @filled += other.filled
}

fn Use.add_herd(edit self, member: Member, season: Season, plan: Plan) {
  spec owed = member.head * season.days() * 86_400
  claim @total() == (old self).total() + owed
  claim if member.herd is some(herd) and herd.seconds_in(season) >= plan.min_tracked_days * 86_400 {
    @untracked == old @untracked
  } else {
    @placed == old @placed
  }

  amount = member.head * season.days() * seconds_per_day
  if member.herd is some(herd) and member.is_tracked(season, plan) {
    @placed.add_shares(amount, herd.time_spent_in(season, plan.map))
  } else {
    @untracked += amount
  }
}

// Each herd's own map is dropped before the next is painted.
fn Use.of_herds(members: [Member], season: Season, plan: Plan) -> Use {
  claim result.total() == members.sum(member => member.head) * season.days() * 86_400

  var use = Use.empty(plan)
  for member in members { use.add_herd(member, season, plan) }
  use
}

// Sends the untracked use where the tracked use went. If there's none to follow, it stays
// untracked, since dropping it would lose animals.
fn Use.fill(edit self) {
  spec before = old @placed
  spec amount = old @untracked
  claim @total() == (old self).total()
  claim if amount > 0 and before.exact_total() > 0 {
    @untracked == 0
      and @filled == old @filled + amount
      and is_rounded_share(
        @placed.off_map - before.off_map,
        amount,
        before.off_map,
        before.exact_total(),
      )
      and every at, had in before.cells {
        is_rounded_share(@placed.cells[at] - had, amount, had, before.exact_total())
      }
  } else {
    self == old self
  }

  // No cell's use is lowered, and no animal is put where its species never went.
  claim @placed.cells.size == before.cells.size and every at, had in before.cells {
    if had > 0 { @placed.cells[at] >= had } else if had == 0 { @placed.cells[at] == 0 }
  }

  if @untracked > 0 and @placed.total() > 0 {
    @placed.add_shares(@untracked, @placed)
    @filled += @untracked
    @untracked = 0
  }
}

type Species { name: Str, head: Int }

// What's reported of one species in one season.
pub data Pressure { species: Text, season_days: Int, untracked: Int, filled: Int, summary: Summary }

// A range map of a species' placed use, with what's reported of it.
pub data SpeciesRangeMap { range_map: RangeMap, pressure: Pressure }

fn SpeciesRangeMap.new(
  species: Species,
  season: Str,
  season_days: Int,
  take use: Use,
  plan: Plan,
) -> SpeciesRangeMap {
  // What's reported adds up to the species' head times the season's length.
  claim result.pressure.summary.whole.amount
      + result.pressure.summary.off_map
      + result.pressure.untracked
    == species.head * result.pressure.season_days * 86_400

  Use { placed, untracked, filled } = take use
  range_map =
    RangeMap(season, placed, species.head * season_days * seconds_per_day - untracked, plan)
  pressure = Pressure {
    species: species.name,
    season_days,
    untracked,
    filled,
    summary: range_map.summary,
  }

  SpeciesRangeMap { range_map, pressure }
}

// `use_in` is given a season's position in the plan.
fn Species.each_map<E>(
  self,
  plan: Plan,
  handle: fn(SpeciesRangeMap) fails E,
  use_in: fn(Int) -> Use,
) {
  var year = Use.empty(plan)
  for at, season in plan.seasons {
    use = use_in(at)
    year.add(use)
    handle(SpeciesRangeMap(self, season.name, season.days(), use, plan))
  }

  handle(SpeciesRangeMap(self, all_year, days_per_year, year, plan))
}

// The species and season of each map that `each_map` will pass on, in order. The fixes make no
// difference to that.
pub fn list_maps(plan: Plan) -> List<(Text, Text)> {
  seasons = survey.list_maps(plan)
  names = members_by_species(plan, []).keys() + [all_species]
  names.flat_map(species => seasons.map(season => (copy species, copy season)))
}

// Passes on each species' maps and then those of their sum. However many herds and species there
// are, that keeps a map for each season in memory, and three more.
pub fn each_map<E>(
  plan: Plan,
  herds: [Herd],
  should_fill: Bool,
  handle: fn(SpeciesRangeMap) fails E,
) {
  var sums = plan.seasons.map(_ => Use.empty(plan))
  for name, members in members_by_species(plan, herds) {
    species = Species { name, head: members.sum(member => member.head) }
    species.each_map(plan, handle, at => {
      var use = Use.of_herds(members, plan.seasons[at], plan)
      if should_fill { use.fill() }
      sums[at].add(use)
      use
    })
  }

  Species { name: all_species, head: plan.total_head() }.each_map(plan, handle, at => sums[at])
}
