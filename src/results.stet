// What `map` and `pressure` each produce, and what their files are called.
import ./plan { Plan }
import ./pressure { Pressure }
import ./report
import ./survey { Herd, RangeMap, Summary }
import ./warnings

pub type Analysis = map | pressure(should_fill: Bool)

pub const excluded_name = "excluded.csv"

// The file for the zones' overlap with the ranges.
pub fn Analysis.zones_name(self) -> Text {
  match self {
    :map => "overlap.csv"
    :pressure(_) => "pressure.csv"
  }
}

// The names of one map's three files, and the title of its picture.
pub data MapFiles { amounts: Text, ranges: Text, picture: Text, title: Text }

fn MapFiles.of_season(season: Str) -> MapFiles {
  MapFiles {
    amounts: "{season}.seconds.asc",
    ranges: "{season}.ranges.asc",
    picture: "{season}.svg",
    title: season,
  }
}

fn MapFiles.of_species(species: Str, season: Str) -> MapFiles {
  MapFiles {
    amounts: "{species}.{season}.use.asc",
    ranges: "{species}.{season}.ranges.asc",
    picture: "{species}.{season}.svg",
    title: "{species}, {season}",
  }
}

// Every file that a run will save. Each is checked beforehand, so that none replaces an input.
pub fn Analysis.file_names(self, plan: Plan) -> List<Text> {
  maps = match self {
    :map => survey.list_maps(plan).map(season => MapFiles.of_season(season))
    :pressure(_) =>
      pressure.list_maps(plan).map(((species, season)) => MapFiles.of_species(species, season))
  }

  var names: List<Text> = [excluded_name, @zones_name()]
  for files in take maps { names.append([files.amounts, files.ranges, files.picture]) }
  names
}

// What there is to report once all the maps are made.
pub data Findings { zones_csv: Text, warnings: List<Text>, tables: Text }

// Each map is passed to `save` and then dropped, since they may not all fit in memory.
pub fn Analysis.run<E>(
  self,
  plan: Plan,
  herds: [Herd],
  save: fn(MapFiles, RangeMap) fails E,
) -> Findings {
  match self {
    :map => run_map(plan, herds, save)
    :pressure(should_fill) => run_pressure(plan, herds, should_fill, save)
  }
}

fn run_map<E>(plan: Plan, herds: [Herd], save: fn(MapFiles, RangeMap) fails E) -> Findings {
  var summaries = List<Summary>()
  survey.each_map(plan, herds, map => {
    save(MapFiles.of_season(map.summary.season), map)
    summaries.push(map.summary)
  })

  Findings {
    zones_csv: report.overlap_csv(plan, summaries),
    warnings: warnings.of_map(plan, summaries),
    tables: report.map_text(plan, herds, summaries),
  }
}

fn run_pressure<E>(
  plan: Plan,
  herds: [Herd],
  should_fill: Bool,
  save: fn(MapFiles, RangeMap) fails E,
) -> Findings {
  var pressures = List<Pressure>()
  pressure.each_map(plan, herds, should_fill, map => {
    save(MapFiles.of_species(map.pressure.species, map.pressure.summary.season), map.range_map)
    pressures.push(map.pressure)
  })

  Findings {
    zones_csv: report.pressure_csv(plan, pressures),
    warnings: warnings.of_pressure(plan, herds, pressures),
    tables: report.pressure_text(plan, herds, pressures),
  }
}
