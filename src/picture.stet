// Draws a season's ranges and the proposed zones as an SVG.
import markup
import parallel
import ./ground { Grid }
import ./labels
import ./plan { Plan }
import ./ranges { Range }
import ./report { square_kilometers }
import ./survey { RangeMap }
import ./zones { Corner, Shape, Zone }

// These are in pixels.
const map_size = 900
const margin = 20
const heading_height = 50
const legend_height = 50

const land_color = "#f5f1e6"
const visited_color = "#e4e6c8"
const wider_color = "#aecb8a"
const core_color = "#37804b"
const zone_color = "#8c2d19"

// Where the map is on the page. Its longer side is `map_size`.
type View { grid: Grid, pixels_per_cell: F64 }

fn View.new(grid: Grid) -> View {
  View { grid, pixels_per_cell: F64(map_size) / F64(max(grid.columns, grid.rows)) }
}

fn View.pixels(self, meters: Int) -> F64 {
  (F64(meters) * @pixels_per_cell / F64(@grid.cell_meters)).round_to(1)
}

fn View.place(self, corner: Corner) -> (F64, F64) {
  north = @grid.south + @grid.rows * @grid.cell_meters
  (@pixels(corner.0 - @grid.west), @pixels(north - corner.1))
}

// Returns a path in units of cells, with a rectangle for each run of the range's cells in a row.
// A map with more cells than pixels is sampled, or its picture would be too large to open.
fn range_path(grid: Grid, cells: [Int], range: Range) -> Text {
  step = max(grid.columns, grid.rows).ceil_div(map_size)
  var path = ""
  for from_top in 0..grid.rows by step {
    row = cells.chunk(grid.rows - 1 - from_top, grid.columns)
    var column = 0
    while column < row.size {
      while column < row.size and not range.includes(row[column]) { column += step }
      start = column
      while column < row.size and range.includes(row[column]) { column += step }
      width = column - start
      if width > 0 { path.add("M{start} {from_top}h{width}v{step}h-{width}z") }
    }
  }

  path
}

test "a map with more cells than pixels is drawn in larger blocks" {
  grid = Grid { west: 0, south: 0, cell_meters: 1, columns: 1000, rows: 3 }
  cells = List.filled_by(3000, at => Int(10 <= at % 1000 < 20))
  expect range_path(grid, cells, Range { least_amount: 1 }) == "M10 0h10v2h-10zM10 2h10v2h-10z"
}

fn View.outline(self, shape: Shape) -> Html {
  match shape {
    :circle(circle) => {
      (x, y) = @place(circle.center)
      "<circle cx='{x}' cy='{y}' r='{@pixels(circle.radius_meters)}'/>"
    }
    :polygon(corners) => {
      points = corners.map(corner => @place(corner)).map(((x, y)) => "{x},{y}").join(" ")
      "<polygon points='{points}'/>"
    }
  }
}

// The white outline keeps a name readable over a core range. Its middle is placed finely, since a
// zone may be much thinner than a pixel.
fn View.label(self, zone: Zone) -> Html {
  middle = labels.place(zone.shape, @grid) else return ""
  per_meter = @pixels_per_cell / F64(@grid.cell_meters)
  (x, y) = (middle.x * per_meter, (F64(@grid.rows * @grid.cell_meters) - middle.y) * per_meter)
  """
    <text x="{x.round_to(9)}" y="{y.round_to(9)}" text-anchor="middle" dominant-baseline="central"
      fill="{zone_color}" stroke="white" stroke-width="3" paint-order="stroke">{zone.name}</text>
    """
}

// These are the same in every picture, so a run draws them once.
pub fn draw_zones(plan: Plan) -> List<Html> {
  view = View(plan.map)
  parallel.map(plan.zones, zone => {
    drawn: Html = "{view.outline(zone.shape)}{view.label(zone)}"
    drawn
  })
}

fn legend_entry(x: Int, color: Str, caption: Str) -> Html {
  "<rect x='{x}' width='16' height='16' fill='{color}'/><text x='{x + 22}' y='13'>{caption}</text>"
}

// The bar has the longest round length that's at most an eighth of the map's.
fn View.scale_bar(self) -> Html {
  room = max(@grid.columns, @grid.rows) * @grid.cell_meters / 8
  var unit = 1
  while unit * 10 <= room { unit *= 10 }
  meters = unit * ([5, 2].first_where(factor => unit * factor <= room) else 1)
  caption = if meters < 1000 { "{meters} m" } else { "{meters / 1000} km" }
  start = F64(map_size) - @pixels(meters)
  """
    <rect x="{start}" y="6" width="{@pixels(meters)}" height="4"/>
    <text x="{start - 6.0}" y="13" text-anchor="end">{caption}</text>
    """
}

pub fn svg(title: Str, map: RangeMap, drawn_zones: [Html], plan: Plan) -> Text {
  (grid, cells) = (plan.map, map.amounts.cells[..])
  view = View(grid)
  width = view.pixels(grid.columns * grid.cell_meters)
  height = view.pixels(grid.rows * grid.cell_meters)
  page_width = map_size + 2 * margin
  page_height = height + F64(heading_height + legend_height)
  core_area = square_kilometers(grid, map.summary.whole.core_cells)
  wider_area = square_kilometers(grid, map.summary.whole.wider_cells)
  layers = [Range { least_amount: 1 }, map.ranges.wider, map.ranges.core]
  paths = parallel.map(layers, range => range_path(grid, cells, range))
  page: Html = """
    <svg xmlns="http://www.w3.org/2000/svg" viewBox="0 0 {page_width} {page_height}"
      font-family="sans-serif" font-size="14">
    <rect width="{page_width}" height="{page_height}" fill="white"/>
    <text x="{margin}" y="34" font-size="20">Grazing ranges: {title}</text>
    <svg x="{margin}" y="{heading_height}" width="{width}" height="{height}">
    <rect width="{width}" height="{height}" fill="{land_color}"/>
    <g transform="scale({view.pixels_per_cell})">
    <path fill="{visited_color}" d="{paths[0]}"/>
    <path fill="{wider_color}" d="{paths[1]}"/>
    <path fill="{core_color}" d="{paths[2]}"/>
    </g>
    <g fill="none" stroke="{zone_color}" stroke-width="2" stroke-linejoin="round">
    {drawn_zones}
    </g>
    </svg>
    <g transform="translate({margin} {height + F64(heading_height + 16)})">
    {legend_entry(0, core_color, "Core range ({plan.core_percent}%): {core_area} km²")}
    {legend_entry(290, wider_color, "Wider range ({plan.wider_percent}%): {wider_area} km²")}
    {legend_entry(580, visited_color, "Visited")}
    {view.scale_bar()}
    </g>
    </svg>

    """
  page.xml()
}
