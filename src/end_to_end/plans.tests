// Plans for the tests. Start from one of those at the end, as in `PlanFile { ..strip, herds }`.
import ../ground { Grid }

// A setting that's none is left out of the file. Unlike a `Plan`, this can break the rules.
pub data PlanFile {
  map: Grid,
  seasons: List<Text>,
  zones: List<Text>? = none,
  herds: List<Text>? = none,
  max_gap_minutes: Int? = none,
  max_speed_kmh: Int? = none,
  fix_error_meters: Int? = none,
  core_percent: Int? = none,
  wider_percent: Int? = none,
  min_tracked_days: Int? = none,
}

pub fn PlanFile.json(self) -> Text {
  map = object([
    number("west", @map.west),
    number("south", @map.south),
    number("cell_meters", @map.cell_meters),
    number("columns", @map.columns),
    number("rows", @map.rows),
  ])

  object([
    field("map", map),
    number("max_gap_minutes", @max_gap_minutes),
    number("max_speed_kmh", @max_speed_kmh),
    number("fix_error_meters", @fix_error_meters),
    number("core_percent", @core_percent),
    number("wider_percent", @wider_percent),
    number("min_tracked_days", @min_tracked_days),
    list("seasons", @seasons),
    list("zones", @zones),
    list("herds", @herds),
  ])
}

fn object(fields: [Text?]) -> Text { "\{{fields.filter_map(field => field).join(", ")}}" }

fn field(name: Str, value: Str?) -> Text? { "\"{name}\": {try value}" }

fn string(name: Str, value: Str) -> Text? { field(name, "\"{value}\"") }

fn number(name: Str, value: Int?) -> Text? { field(name, "{try value}") }

fn list(name: Str, items: [Text]?) -> Text? { field(name, "[{(try items).join(", ")}]") }

pub fn season(name: Str, first_month: Int, last_month: Int) -> Text {
  months = List.filled_by(last_month + 1 - first_month, at => "{first_month + at}")
  object([string("name", name), list("months", months)])
}

// A name goes in as it is, so it may have JSON's escapes.
fn zone(name: Str, shape: Text?) -> Text {
  object([string("name", name), field("shape", object([shape]))])
}

pub fn circle_zone(name: Str, x: Int, y: Int, radius: Int) -> Text {
  zone(name, field("circle", object([
    field("center", "[{x}, {y}]"),
    number("radius_meters", radius),
  ])))
}

pub fn polygon_zone(name: Str, corners: Str) -> Text { zone(name, field("polygon", "[{corners}]")) }

pub fn rated(name: Str, rate: Str) -> Text {
  object([string("name", name), field("wander_rate", rate)])
}

pub fn counted(name: Str, species: Str, head: Int, rate: Str? = none) -> Text {
  object([
    string("name", name),
    string("species", species),
    number("head", head),
    field("wander_rate", rate),
  ])
}

pub const half_years: List<Text> = [season("wet", 1, 6), season("dry", 7, 12)]

pub const dam = circle_zone("Dam", 3500, 6500, 1000)

// Six cells of a square kilometer, away from the origin, with a dam in the north-east one.
pub const small_plan = PlanFile {
  map: Grid { west: 1000, south: 5000, cell_meters: 1000, columns: 3, rows: 2 },
  seasons: half_years,
  zones: [dam],
  max_gap_minutes: 600,
  max_speed_kmh: 10,
}

// A square map with its corner at the origin, and one season.
pub fn square(side_cells: Int, cell_meters: Int) -> PlanFile {
  PlanFile {
    map: Grid { west: 0, south: 0, cell_meters, columns: side_cells, rows: side_cells },
    seasons: [season("year", 1, 12)],
  }
}

// It's large enough to hold every bridge.
pub const one_cell = square(1, 100_000)

// The fixes are so exact that a resting herd stays in one cell.
pub fn nine_cells(cell_meters: Int, zones: List<Text>) -> PlanFile {
  PlanFile { ..square(3, cell_meters), zones, fix_error_meters: 1 }
}

// Eight cells of a square kilometer, in which a herd can rest for ten days between fixes.
pub const ranch = PlanFile {
  map: Grid { west: 0, south: 0, cell_meters: 1000, columns: 4, rows: 2 },
  seasons: [season("wet", 1, 5), season("dry", 6, 12)],
  max_gap_minutes: 14_400,
  fix_error_meters: 1,
}

pub const west_block = polygon_zone("West block", "[0, 0], [2000, 0], [2000, 2000], [0, 2000]")
pub const borehole = circle_zone("Borehole", 3400, 400, 70)

// Three such cells in a row, of which the first is a zone.
pub const strip = PlanFile {
  map: Grid { west: 0, south: 0, cell_meters: 1000, columns: 3, rows: 1 },
  seasons: half_years,
  zones: [polygon_zone("Block", "[0, 0], [1000, 0], [1000, 1000], [0, 1000]")],
  max_gap_minutes: 14_400,
}

pub const with_bachelors = PlanFile {
  ..strip,
  herds: [counted("z1", "zebra", 100), counted("bachelors", "zebra", 300)],
}

pub const with_kudu = PlanFile {
  ..strip,
  herds: [counted("z1", "zebra", 40), counted("z2", "zebra", 60), counted("k1", "kudu", 5)],
}

pub fn with_rate(plan: PlanFile, herd: Str, rate: Str) -> PlanFile {
  PlanFile { ..plan, herds: [rated(herd, rate)] }
}
