// The tables that are printed, and those that are saved for a spreadsheet.
import csv
import unicode
import ./gaps { Reason }
import ./ground { Grid }
import ./legs { seconds_per_day }
import ./plan { Plan }
import ./pressure { Pressure }
import ./survey { Herd, Summary }
import ./zones { Tally }

pub fn map_text(plan: Plan, herds: [Herd], summaries: [Summary]) -> Text {
  var tables: List<Text> = [herd_table(herds), season_table(plan, summaries)]
  if not plan.zones.is_empty() { tables.push(zone_table(plan, summaries)) }
  tables.join("\n")
}

pub fn pressure_text(plan: Plan, herds: [Herd], pressures: [Pressure]) -> Text {
  var tables: List<Text> = [herd_table(herds), species_table(plan, pressures)]
  if not plan.zones.is_empty() { tables.push(zone_pressure_table(plan, pressures)) }
  tables.join("\n")
}

fn herd_table(herds: [Herd]) -> Text {
  var rows: List<List<Text>> = [
    ["Herd", "Fixes", "Gaps too long", "Gaps too fast", "Excluded s", "Accepted s", "Rate m²/s"],
  ]
  for at, herd in herds {
    rows.push(herd_row(herd.name, herds[at..at + 1], wander_rate(herd)))
  }

  rows.push(herd_row("all herds", herds, "-"))
  lay_out(rows, name_columns: 1)
}

fn herd_row(label: Str, herds: [Herd], rate: Str) -> List<Text> {
  [
    label,
    herds.sum(herd => herd.fix_count).with_commas(),
    count_excluded(herds, :too_long).with_commas(),
    count_excluded(herds, :too_fast).with_commas(),
    herds.sum(herd => herd.excluded.sum(listed => listed.gap.seconds())).with_commas(),
    herds.sum(herd => herd.accepted_seconds).with_commas(),
    rate,
  ]
}

fn wander_rate(herd: Herd) -> Text {
  if herd.accepted_seconds == 0 { "-" } else { herd.motion.variance_rate.to_fixed(2) }
}

fn count_excluded(herds: [Herd], reason: Reason) -> Int {
  herds.sum(herd => herd.excluded.count(listed => listed.reason == reason))
}

fn season_table(plan: Plan, summaries: [Summary]) -> Text {
  var rows: List<List<Text>> = [
    ["Season", "On map s", "Off map s", "Total s"] + range_headings(plan),
  ]
  for summary in summaries {
    rows.push([
      summary.season,
      summary.whole.amount.with_commas(),
      summary.off_map.with_commas(),
      (summary.whole.amount + summary.off_map).with_commas(),
      square_kilometers(plan.map, summary.whole.core_cells),
      square_kilometers(plan.map, summary.whole.wider_cells),
    ])
  }

  lay_out(rows, name_columns: 1)
}

fn range_headings(plan: Plan) -> List<Text> {
  ["{plan.core_percent}% core km²", "{plan.wider_percent}% range km²"]
}

fn species_table(plan: Plan, pressures: [Pressure]) -> Text {
  var rows: List<List<Text>> = [
    ["Species", "Season", "Animal-days on map", "Off map", "Untracked"] + range_headings(plan),
  ]
  for Pressure { species, untracked, summary, .. } in pressures {
    rows.push([
      species,
      summary.season,
      animal_days(summary.whole.amount),
      animal_days(summary.off_map),
      animal_days(untracked),
      square_kilometers(plan.map, summary.whole.core_cells),
      square_kilometers(plan.map, summary.whole.wider_cells),
    ])
  }

  lay_out(rows, name_columns: 2)
}

fn zone_table(plan: Plan, summaries: [Summary]) -> Text {
  var rows: List<List<Text>> = [
    ["Zone", "Season", "Zone km²", "Core km²", "Of core", "Range km²", "Of range", "Of time"],
  ]
  for at, zone in plan.zones {
    for summary in summaries {
      rows.push(zone_row(zone.name, summary.zones[at], summary, plan.map))
    }
  }

  lay_out(rows, name_columns: 2)
}

fn zone_row(name: Str, inside: Tally, summary: Summary, grid: Grid) -> List<Text> {
  // A zone that overlaps the core range never looks clear of it.
  claim if inside.core_cells > 0 { result[3] != "0.00" and result[4] != "0.0%" }

  [
    name,
    summary.season,
    square_kilometers(grid, inside.cells),
    square_kilometers(grid, inside.core_cells),
    share(inside, summary.whole, tally => tally.core_cells),
    square_kilometers(grid, inside.wider_cells),
    share(inside, summary.whole, tally => tally.wider_cells),
    share(inside, summary.whole, tally => tally.amount),
  ]
}

fn zone_pressure_table(plan: Plan, pressures: [Pressure]) -> Text {
  var rows: List<List<Text>> = [
    ["Zone", "Species", "Season", "Animal-days", "Animals/km²", "Of core", "Of range", "Of use"],
  ]
  for at, zone in plan.zones {
    for pressure in pressures {
      names: List<Text> = [zone.name, pressure.species, pressure.summary.season]
      rows.push(names + pressure_numbers(pressure.summary.zones[at], pressure, plan.map))
    }
  }

  lay_out(rows, name_columns: 3)
}

fn pressure_numbers(inside: Tally, pressure: Pressure, grid: Grid) -> List<Text> {
  whole = pressure.summary.whole
  is_all_untracked = whole.amount + pressure.summary.off_map == 0
  if inside.cells == 0 or is_all_untracked { return ["-", "-", "-", "-", "-"] }

  [
    animal_days(inside.amount),
    density(inside.amount, pressure.season_days, grid.square_meters(inside.cells)),
    percent(inside.core_cells, whole.core_cells),
    percent(inside.wider_cells, whole.wider_cells),
    percent(inside.amount, whole.amount),
  ]
}

// A zone with no cell wasn't measured, so it mustn't look clear.
fn share(inside: Tally, whole: Tally, amount: fn(Tally) -> Int) -> Text {
  if inside.cells == 0 { "-" } else { percent(amount(inside), amount(whole)) }
}

// Names are aligned left, and the numbers after them right.
fn lay_out(rows: [List<Text>], name_columns: Int) -> Text {
  alignments: List<unicode.Align> =
    List.filled_by(rows[0].size, at => if at < name_columns { :left } else { :right })
  unicode.format_table(rows, alignments)
}

pub fn square_kilometers(grid: Grid, cell_count: Int) -> Text {
  claim if cell_count > 0 { result != "0.00" }

  shown = (F64(grid.square_meters(cell_count)) / 1e6).to_fixed(2)
  if cell_count > 0 and shown == "0.00" { "<0.01" } else { shown }
}

test "an area is rounded, unless that would hide it" {
  grid = Grid { west: 0, south: 0, cell_meters: 1, columns: 100, rows: 100 }
  expect [0, 1, 4999, 5000].map(cells => square_kilometers(grid, cells))
    == ["0.00", "<0.01", "<0.01", "0.01"]
}

pub fn percent(part: Int, whole: Int) -> Text {
  claim if part > 0 { result != "0.0%" }

  if whole == 0 { return "-" }
  shown = "{(100.0 * F64(part) / F64(whole)).to_fixed(1)}%"
  if part > 0 and shown == "0.0%" { "<0.1%" } else { shown }
}

test percent {
  0, 0    => "-"
  0, 2001 => "0.0%"
  1, 2001 => "<0.1%"
  1, 2000 => "0.1%"
}

fn animal_days(animal_seconds: Int) -> Text {
  tenths = animal_seconds.mul_div(10, seconds_per_day, :half_up) else panic("it's no larger")
  if animal_seconds > 0 and tenths == 0 { "<0.1" } else { "{tenths / 10}.{tenths % 10}" }
}

test animal_days {
  0               => "0.0"
  1               => "<0.1"
  4319            => "<0.1"
  4320            => "0.1"
  21_599          => "0.2"
  21_600          => "0.3"
  Int.max_value() => "106751991167300.6"
}

// In animals for each square kilometer.
fn density(animal_seconds: Int, days: Int, square_meters: Int) -> Text {
  room = i128(days) * seconds_per_day * square_meters
  hundredths = (i128(animal_seconds) * 100 * 1_000_000).div_round(room, :half_up)
    else panic("there's some time and some land")
  if animal_seconds > 0 and hundredths == 0 { return "<0.01" }
  "{hundredths / 100}.{Int(hundredths % 100).zero_pad(2)}"
}

test density {
  0, 1, 1_000_000                              => "0.00"
  431, 1, 1_000_000                            => "<0.01"
  432, 1, 1_000_000                            => "0.01"
  86_831, 1, 1_000_000                         => "1.00"
  86_832, 1, 1_000_000                         => "1.01"
  1, 365, 1_000_000_000_000_000_000            => "<0.01"
  pressure.max_total_head * 31_536_000, 365, 1 => "292471208677000000.00"
}

pub fn excluded_csv(herds: [Herd]) -> Text {
  var out = csv.Writer.for_people(',', line_ending: :lf)
  out.write_row(["herd", "from", "to", "seconds", "meters", "reason"])
  for herd in herds {
    for listed in herd.excluded {
      gap = listed.gap
      out.write_row([
        herd.name,
        gap.from.time_text(),
        gap.to.time_text(),
        "{gap.seconds()}",
        gap.meters().to_fixed(0),
        listed.reason.name,
      ])
    }
  }

  out.take_text()
}

const area_headings: List<Text> = [
  "zone_m2", "core_in_zone_m2", "core_m2", "range_in_zone_m2", "range_m2",
]

pub fn overlap_csv(plan: Plan, summaries: [Summary]) -> Text {
  var out = csv.Writer.for_people(',', line_ending: :lf)
  out.write_row(["zone", "season"] + area_headings + ["seconds_in_zone", "seconds_on_map"])
  for at, zone in plan.zones {
    for summary in summaries {
      out.write_cell(zone.name)
      finish_overlap_row(edit out, summary.zones[at], summary, plan.map)
    }
  }

  out.take_text()
}

pub fn pressure_csv(plan: Plan, pressures: [Pressure]) -> Text {
  var out = csv.Writer.for_people(',', line_ending: :lf)
  out.write_row(
    ["zone", "species", "season"]
      + area_headings
      + ["animal_seconds_in_zone", "animal_seconds_on_map"]
  )
  for at, zone in plan.zones {
    for Pressure { species, summary, .. } in pressures {
      out.write_cell(zone.name)
      out.write_cell(species)
      finish_overlap_row(edit out, summary.zones[at], summary, plan.map)
    }
  }

  out.take_text()
}

fn finish_overlap_row(edit out: csv.Writer, inside: Tally, summary: Summary, grid: Grid) {
  whole = summary.whole
  out.write_cell(summary.season)
  for cell_count in [
    inside.cells,
    inside.core_cells,
    whole.core_cells,
    inside.wider_cells,
    whole.wider_cells,
  ] {
    out.write_cell("{grid.square_meters(cell_count)}")
  }

  out.write_cell("{inside.amount}")
  out.write_cell("{whole.amount}")
  out.end_row()
}
