// What the pictures show, and where they put each zone's name.
import server/scenarios { run_command }
import ./plans { PlanFile, circle_zone, dam, polygon_zone, small_plan, square }
import ./runs { run_map, run_pressure, saved, with_tool, write_plan }

fn with_dam_named(name: Str) -> PlanFile {
  PlanFile { ..small_plan, zones: [circle_zone(name, 3500, 6500, 1000)] }
}

test "the picture has the ranges, the zones and a scale" with scenarios {
  with_tool(() => {
    write_plan(with_dam_named("Dam & <weir>"))
    expect run_command("map plan.json fixes.csv -o maps").exit_code == 0
    svg = saved("dry.svg")
    expect svg.contains(`<path fill="#aecb8a" d="M2 0h1v1h-1zM0 1h1v1h-1z"/>`)
    expect svg.contains(`<path fill="#37804b" d="M2 0h1v1h-1z"/>`)
    expect svg.contains(`<circle cx='750' cy='150' r='300'/><text x="750" y="150"`)
    expect svg.contains(">Dam &amp; &lt;weir&gt;<")
    expect svg.contains(`width="60" height="4"`) and svg.contains(">200 m<")
  })
}

test "a character that XML forbids doesn't reach the picture" with scenarios {
  with_tool(() => {
    write_plan(with_dam_named(each(`Dam\ufffe`, `Dam\uffff`)))
    expect run_command("map plan.json fixes.csv -o maps").exit_code == 0
    expect saved("dry.svg").contains(">Dam\u{fffd}<")
  })
}

// Returns the x and y of the text.
fn place_of_name(svg: Str, name: Str) -> (F64, F64) {
  (before, some(_)) = svg.cut_text(">{name}</text>") else panic("{name} isn't in the picture")
  values = before.cut_last('<').1?.split('"').filter_map(value => value.to_float())
  some([x, y, ..]) = values else panic("a name has a place")
  (x, y)
}

test "an L-shaped block and a corridor that leaves the map are named on their own land"
    with scenarios {
  zones = [
    polygon_zone(
      "Grazing block",
      "[5000, 5000], [25000, 5000], [25000, 9000], [9000, 9000], [9000, 25000], [5000, 25000]",
    ),
    polygon_zone("Reserve", "[9000, 9000], [25000, 9000], [25000, 25000], [9000, 25000]"),
    polygon_zone("Corridor", "[35000, 5000], [65000, 5000], [65000, 9000], [35000, 9000]"),
  ]

  // A kilometer is 20 pixels, and each name has to be that far inside.
  plan = PlanFile { ..square(45, 1000), zones }
  with_tool(() => {
    expect run_map(plan, []).exit_code == 0
    (x, y) = place_of_name(saved("all-year.svg"), "Grazing block")
    expect 120.0 < x < 160.0 and 420.0 < y < 780.0 or 120.0 < x < 480.0 and 740.0 < y < 780.0
    expect place_of_name(saved("all-year.svg"), "Reserve") == (340.0, 560.0)
    expect place_of_name(saved("all-year.svg"), "Corridor") == (800.0, 760.0)
  })
}

// A circle, or a polygon with a corner on each of eight spokes, in meters from the corner of
// `small_plan`'s map. With uneven spokes, that gives wedges, slivers and bays.
type AroundMap = Int where -1500 <= it <= 4500
type Spoke = Int where 0 <= it <= 3000
type Plot { x: AroundMap, y: AroundMap, spokes: [Spoke; 8], is_round: Bool }

fn Plot.corner(self, at: Int) -> (Int, Int) {
  (east, north) = [(1, 0), (1, 1), (0, 1), (-1, 1), (-1, 0), (-1, -1), (0, -1), (1, -1)][at % 8]
  (@x + east * @spokes[at % 8], @y + north * @spokes[at % 8])
}

fn Plot.zone(self, name: Str) -> Text {
  if @is_round {
    return circle_zone(name, 1000 + @x, 5000 + @y, @spokes[0] + 1)
  }

  corners = List.filled_by(8, at => "[{1000 + @corner(at).0}, {5000 + @corner(at).1}]")
  polygon_zone(name, corners.join(", "))
}

// How far a point is inside both the plot and the map. It's negative if it's outside either.
fn Plot.depth(self, x: F64, y: F64) -> F64 {
  in_map = min(min(x, 3000.0 - x), min(y, 2000.0 - y))
  if @is_round {
    return min(in_map, F64(@spokes[0] + 1) - (x - F64(@x)).hypot(y - F64(@y)))
  }

  var turned = 0.0, nearest = F64.infinity()
  for at in 0..8 {
    (x1, y1) = (F64(@corner(at).0) - x, F64(@corner(at).1) - y)
    (x2, y2) = (F64(@corner(at + 1).0) - x, F64(@corner(at + 1).1) - y)
    (cross, dot) = (x1 * y2 - x2 * y1, x1 * x2 + y1 * y2)
    turned += cross.atan2(dot)
    nearest = min(nearest, x1.hypot(y1))
    if dot < min(x1 * x1 + y1 * y1, x2 * x2 + y2 * y2) {
      nearest = min(nearest, cross.abs() / (x2 - x1).hypot(y2 - y1))
    }
  }

  min(in_map, if turned.abs() > 3.0 { nearest } else { -nearest })
}

test "a zone that has a cell is named well inside its land, and none is named off it" (
  plots: [Plot; 4],
) with scenarios {
  zones = List.filled_by(4, at => plots[at].zone("plot-{at}"))
  plan = PlanFile { ..small_plan, zones: zones + [dam] }
  with_tool(() => {
    warnings = run_map(plan, []).stderr
    expect run_pressure(plan, []).exit_code == 0
    for at, plot in plots {
      name = "plot-{at}"
      samples = List.filled_by(600, n => plot.depth(F64(n % 30 * 100 + 49), F64(n / 30 * 100 + 52)))
      for svg in [saved("wet.svg"), saved("all-year.svg"), saved("all-species.dry.svg")] {
        if warnings.contains(name) and not svg.contains(name) { continue }

        (x, y) = place_of_name(svg, name)
        depth = plot.depth(x / 0.3, 2000.0 - y / 0.3)
        if warnings.contains(name) {
          expect depth > -0.001  // It may have no land but its outline.
        } else {
          expect depth > 0.0 and samples.all(other => depth >= 0.66 * other)
        }
      }
    }
  })
}
