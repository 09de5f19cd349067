import random
import ./gaps { Fix }
import ./ground { Grid, Point }
import ./packed
import ./plan { ListedHerd }
import ./tracks { Track }

const reserve = Plan {
  map: Grid { west: 0, south: 0, cell_meters: 200, columns: 5, rows: 4 },
  seasons: [
    Season { name: "wet", months: [1, 2, 3, 4, 5] },
    Season { name: "dry", months: [6, 7, 8, 9, 10, 11, 12] },
  ],
  min_tracked_days: 1,
}

const season_seconds = [151 * 86_400, 214 * 86_400]

type Kind = zebra | oryx | eland
type Collar { species: Kind, head: Head, seed: u32, has_rate: Bool }

// Only one herd in five has none, so that there's usually some use to divide.
fn Collar.has_fixes(self) -> Bool { @seed % 5 != 4 }

// Wanders on and off the map for a few days around the new year, so that it may be tracked in
// either season, in both or in neither.
fn Collar.track(self, name: Str) -> Track {
  var rng = random.new(@seed)
  var time = -rng.below(250_000)
  fixes = List.filled_by(1 + rng.below(24), _ => {
    time += 1 + rng.below(46_000)
    Fix { time, place: Point { x: rng.between(-200, 1200), y: rng.between(0, 500) } }
  })

  Track(name, packed.pack(fixes))
}

fn survey_of(collars: [Collar]) -> (Plan, List<Track>) {
  herds = List.filled_by(collars.size, at => ListedHerd {
    name: "herd-{at}",
    wander_rate: if collars[at].has_rate and collars[at].has_fixes() { 2 } else { none },
    species: collars[at].species.name,
    head: collars[at].head,
  })

  var tracks = List<Track>()
  for at, collar in collars {
    if collar.has_fixes() { tracks.push(collar.track("herd-{at}")) }
  }

  (Plan { ..reserve, herds }, tracks)
}

fn maps_of(collars: [Collar], should_fill: Bool = false) -> List<SpeciesRangeMap> {
  (plan, tracks) = survey_of(collars)
  backwards = tracks.reversed()
  var maps = List<SpeciesRangeMap>()
  each_map(plan, survey.screen_herds(backwards, plan), should_fill, map => maps.push(map))
  maps
}

// The cells, then the land off the map, and then what's untracked.
fn parts(map: SpeciesRangeMap) -> List<Int> {
  map.range_map.amounts.cells + [map.range_map.amounts.off_map, map.pressure.untracked]
}

fn sum_of(lists: [List<Int>]) -> List<Int> {
  List.filled_by(lists[0].size, at => lists.sum(list => list[at]))
}

test "a herd's use follows the time that map gives it, or is all untracked" (collar: Collar) {
  (plan, tracks) = survey_of([collar])
  var times = List<Amounts>()
  survey.each_map(plan, survey.screen_herds(tracks, plan), map => times.push(map.amounts))

  maps = maps_of([collar])
  for season, length in season_seconds {
    (found, time, use) = (parts(maps[season]), times[season], collar.head * length)
    expect found.sum() == use
    if time.total() < 86_400 {
      expect found == List.filled(21, 0) + [use]
    } else {
      for at, seconds in time.cells + [time.off_map, 0] {
        expect (i128(found[at]) * time.total() - i128(use) * seconds).abs() < time.total()
      }
    }
  }

  expect parts(maps[2]) == sum_of(maps[..2].map(parts))
}

test "a species is the sum of its own herds, each mapped alone" (collars: [Collar; 3]) {
  maps = maps_of(collars)
  alone = collars.map(collar => maps_of([collar]))
  names = Set.of(collars.map(collar => "{collar.species.name}")).keys() + ["all-species"]
  expect maps.size == 3 * names.size
  for at, map in maps {
    (name, season) = (names[at / 3], at % 3)
    own = alone.filter(herd => name == "all-species" or name == herd[0].pressure.species)
    expect map.pressure.species == name and map.pressure.season_days == [151, 214, 365][season]
    expect parts(map) == sum_of(own.map(herd => parts(herd[season])))
    if own.size == 1 { expect map.range_map == own[0][season].range_map }
  }
}

test "the maps that are made are those that were listed" (collars: [Collar; 3], should_fill: Bool) {
  few = collars[..each(0, 3)]
  made = maps_of(few, should_fill).map(map => map.pressure)
  expect made.map(one => (copy one.species, copy one.summary.season)) == list_maps(survey_of(few).0)
}

// Both lists have the cells, then the land off the map, and then what's untracked.
fn filled(before: [Int]) -> List<Int> {
  last = before.size - 1
  var use = Use {
    placed: Amounts { cells: copy before[..last - 1], off_map: before[last - 1] },
    untracked: before[last],
  }

  use.fill()
  use.placed.cells + [use.placed.off_map, use.untracked]
}

test filled {
  [1, 0, 2, 3, 12]            => [3, 0, 6, 9, 0]
  [1, 0, 2, 3, 0]             => [1, 0, 2, 3, 0]
  [5, 5, 5, 0, 1]             => [5, 5, 6, 0, 0]
  [0, 0, 7, 10]               => [0, 0, 17, 0]
  [0, 0, 0, 10]               => [0, 0, 0, 10]
  [1 << 62, 0, (1 << 62) - 1] => [Int.max_value(), 0, 0]
}

test "filling divides a species' untracked use by its own use in that season" (
  collars: [Collar; 4],
) {
  (before, after) = (maps_of(collars), maps_of(collars, should_fill: true))
  expect after.map(map => map.pressure.species) == before.map(map => map.pressure.species)

  species_rows = after.size - 3
  for at, map in after {
    (had, has) = (parts(before[at]), parts(map))
    (tracked, untracked) = (had[..21].sum(), had[21])
    expect has.sum() == had.sum()
    expect before[at].pressure.filled == 0 and map.pressure.filled == untracked - has[21]
    for part in 0..21 { expect has[part] >= had[part] }

    if at % 3 == 2 {
      expect has == sum_of(after[at - 2..at].map(parts))
    } else if at >= species_rows {
      expect has == sum_of(List.filled_by(species_rows / 3, n => parts(after[3 * n + at % 3])))
    } else if tracked == 0 {
      expect has == had
    } else {
      expect has[21] == 0
      for part in 0..21 {
        expect (i128(has[part] - had[part]) * tracked - i128(untracked) * had[part]).abs() < tracked
      }
    }
  }
}

test "a species is filled in as if there were no other" (collars: [Collar; 4]) {
  own = collars.filter(collar => collar.species == collars[0].species)
  expect maps_of(collars, should_fill: true)[..3] == maps_of(own, should_fill: true)[..3]
}
