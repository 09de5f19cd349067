// How zones are measured and shown in the tables, and which polygons are refused.
import server/scenarios { read_file, run_command, write_file }
import ../plain
import ../zones { Corner }
import ./messages { no_cell_warning, refused }
import ./plans {
  PlanFile, circle_zone, dam, half_years, nine_cells, polygon_zone, ranch, small_plan, west_block,
}
import ./runs { printed_zones, run_map, run_pressure, saved, with_tool, write_plan }
import ./sightings { stay }

// The herd rests for 7, 2 and 1 hours in three cells, and all in the wet season.
test "the plan's own shares and each of its zones are reported, and an empty season has none"
    with scenarios {
  with_tool(() => {
    south_row = polygon_zone("Strip", "[1000, 5000], [4000, 5000], [4000, 6000], [1000, 6000]")
    write_plan(PlanFile {
      ..small_plan,
      zones: [south_row, dam],
      core_percent: 60,
      wider_percent: 80,
    })

    write_file(
      "fixes.csv",
      """
        herd,time,x,y
        kudu,2024-02-01T00:00:00Z,2500,5500
        kudu,2024-02-01T07:00:00Z,2500,5500
        kudu,2024-02-02T00:00:00Z,3500,6500
        kudu,2024-02-02T02:00:00Z,3500,6500
        kudu,2024-02-03T00:00:00Z,3500,5500
        kudu,2024-02-03T01:00:00Z,3500,5500
        """,
    )

    expect run_command("map plan.json fixes.csv -o maps").stdout == """
      Herd       Fixes  Gaps too long  Gaps too fast  Excluded s  Accepted s  Rate m²/s
      kudu           6              2              0     140,400      36,000       0.00
      all herds      6              2              0     140,400      36,000          -

      Season    On map s  Off map s  Total s  60% core km²  80% range km²
      wet         36,000          0   36,000          1.00           2.00
      dry              0          0        0          0.00           0.00
      all-year    36,000          0   36,000          1.00           2.00

      Zone   Season    Zone km²  Core km²  Of core  Range km²  Of range  Of time
      Strip  wet           3.00      1.00   100.0%       1.00     50.0%    80.0%
      Strip  dry           3.00      0.00        -       0.00         -        -
      Strip  all-year      3.00      1.00   100.0%       1.00     50.0%    80.0%
      Dam    wet           3.00      0.00     0.0%       1.00     50.0%    30.0%
      Dam    dry           3.00      0.00        -       0.00         -        -
      Dam    all-year      3.00      0.00     0.0%       1.00     50.0%    30.0%

      """
    expect saved("overlap.csv") == """
      zone,season,zone_m2,core_in_zone_m2,core_m2,range_in_zone_m2,range_m2,seconds_in_zone,seconds_on_map
      Strip,wet,3000000,1000000,1000000,1000000,2000000,28800,36000
      Strip,dry,3000000,0,0,0,0,0,0
      Strip,all-year,3000000,1000000,1000000,1000000,2000000,28800,36000
      Dam,wet,3000000,0,1000000,1000000,2000000,10800,36000
      Dam,dry,3000000,0,0,0,0,0,0
      Dam,all-year,3000000,0,1000000,1000000,2000000,10800,36000

      """
    expect saved("wet.ranges.asc").ends_with("\n0 0 1\n0 2 0\n")

    svg = saved("wet.svg")
    expect svg.contains(`<path fill="#e4e6c8" d="M2 0h1v1h-1zM1 1h2v1h-2z"/>`)
    expect svg.contains(`<path fill="#aecb8a" d="M2 0h1v1h-1zM1 1h1v1h-1z"/>`)
    expect svg.contains(`<path fill="#37804b" d="M1 1h1v1h-1z"/>`)
    expect svg.contains("<polygon points='0,600 900,600 900,300 0,300'/>")
    expect svg.contains("Core range (60%): 1.00 km²")
      and svg.contains("Wider range (80%): 2.00 km²")
  })
}

test "cells that tie are in a range together, neighbors share no cell, and a bow tie is measured"
    with scenarios {
  zones = [
    polygon_zone("West", "[0, 0], [1500, 0], [1500, 2000], [0, 2000]"),
    polygon_zone("East", "[1500, 0], [4000, 0], [4000, 2000], [1500, 2000]"),
    polygon_zone(
      "Bow tie",
      "[0, 0], [2000, 1000], [4000, 2000], [4000, 0], [2000, 1000], [0, 2000]",
    ),
  ]
  plan = PlanFile {
    map: ranch.map,
    seasons: half_years,
    zones,
    core_percent: 30,
    wider_percent: 80,
  }

  fixes = stay("a", "2024-03-01", 4h, 500, 500)
    + stay("b", "2024-03-01", 4h, 1500, 1500)
    + stay("c", "2024-03-01", 2h, 3500, 500)
  with_tool(() => {
    result = run_map(plan, [fixes])
    expect result.exit_code == 0 and result.stderr == ""
    expect result.stdout == """
      Herd       Fixes  Gaps too long  Gaps too fast  Excluded s  Accepted s  Rate m²/s
      a              2              0              0           0      14,400       0.00
      b              2              0              0           0      14,400       0.00
      c              2              0              0           0       7,200       0.00
      all herds      6              0              0           0      36,000          -

      Season    On map s  Off map s  Total s  30% core km²  80% range km²
      wet         36,000          0   36,000          2.00           2.00
      dry              0          0        0          0.00           0.00
      all-year    36,000          0   36,000          2.00           2.00

      Zone     Season    Zone km²  Core km²  Of core  Range km²  Of range  Of time
      West     wet           2.00      1.00    50.0%       1.00     50.0%    40.0%
      West     dry           2.00      0.00        -       0.00         -        -
      West     all-year      2.00      1.00    50.0%       1.00     50.0%    40.0%
      East     wet           6.00      1.00    50.0%       1.00     50.0%    60.0%
      East     dry           6.00      0.00        -       0.00         -        -
      East     all-year      6.00      1.00    50.0%       1.00     50.0%    60.0%
      Bow tie  wet           4.00      1.00    50.0%       1.00     50.0%    60.0%
      Bow tie  dry           4.00      0.00        -       0.00         -        -
      Bow tie  all-year      4.00      1.00    50.0%       1.00     50.0%    60.0%

      """
  })
}

test "a small water point overlaps the core range that it's in" with scenarios {
  zones = [circle_zone("Trough", 100, 100, 70), circle_zone("Well", 200, 200, 70)]
  with_tool(() => {
    result = run_map(nine_cells(100, zones), [stay("oryx", "2024-03-01", 1h, 150, 150)])
    expect result.exit_code == 0 and result.stderr == ""
    expect printed_zones(result) == """
      Zone    Season    Zone km²  Core km²  Of core  Range km²  Of range  Of time
      Trough  year          0.01      0.01   100.0%       0.01    100.0%   100.0%
      Trough  all-year      0.01      0.01   100.0%       0.01    100.0%   100.0%
      Well    year          0.01      0.00     0.0%       0.00      0.0%     0.0%
      Well    all-year      0.01      0.00     0.0%       0.00      0.0%     0.0%

      """
  })
}

test "a zone that has no cell is named, and has no percentages" with scenarios {
  lane = polygon_zone("Lane", "[10, 0], [40, 0], [40, 300], [10, 300]")
  zones: List<Text> = [lane, circle_zone("Dam", -1, 150, 30)]
  with_tool(() => {
    result = run_map(nine_cells(100, zones), [stay("oryx", "2024-03-01", 1h, 50, 150)])
    expect printed_zones(result) == """
      Zone  Season    Zone km²  Core km²  Of core  Range km²  Of range  Of time
      Lane  year          0.00      0.00        -       0.00         -        -
      Lane  all-year      0.00      0.00        -       0.00         -        -
      Dam   year          0.00      0.00        -       0.00         -        -
      Dam   all-year      0.00      0.00        -       0.00         -        -

      """
    expect result.exit_code == 0
    expect result.stderr == no_cell_warning("Lane") + no_cell_warning("Dam")
    expect saved("overlap.csv").lines()[1..] == [
      "Lane,year,0,0,10000,0,10000,0,3600",
      "Lane,all-year,0,0,10000,0,10000,0,3600",
      "Dam,year,0,0,10000,0,10000,0,3600",
      "Dam,all-year,0,0,10000,0,10000,0,3600",
    ]
  })
}

test "an area or a share that's too small for its digits isn't shown as zero" with scenarios {
  zones = [circle_zone("Trough", 60, 60, 5), circle_zone("Well", 110, 110, 5)]
  fixes = stay("oryx", "2024-03-01", 10h, 75, 75) + stay("zebra", "2024-03-01", 10s, 125, 125)
  with_tool(() => {
    expect run_map(nine_cells(50, zones), [fixes]).stdout == """
      Herd       Fixes  Gaps too long  Gaps too fast  Excluded s  Accepted s  Rate m²/s
      oryx           2              0              0           0      36,000       0.00
      zebra          2              0              0           0          10       0.00
      all herds      4              0              0           0      36,010          -

      Season    On map s  Off map s  Total s  50% core km²  95% range km²
      year        36,010          0   36,010         <0.01          <0.01
      all-year    36,010          0   36,010         <0.01          <0.01

      Zone    Season    Zone km²  Core km²  Of core  Range km²  Of range  Of time
      Trough  year         <0.01     <0.01   100.0%      <0.01    100.0%   100.0%
      Trough  all-year     <0.01     <0.01   100.0%      <0.01    100.0%   100.0%
      Well    year         <0.01      0.00     0.0%       0.00      0.0%    <0.1%
      Well    all-year     <0.01      0.00     0.0%       0.00      0.0%    <0.1%

      """
    expect saved("year.svg").contains(">Core range (50%): &lt;0.01 km²<")
    expect saved("year.svg").contains(">Wider range (95%): &lt;0.01 km²<")
  })
}

fn plan_with_polygon(name: Str, corners: Str) -> PlanFile {
  nine_cells(1000, [west_block, polygon_zone(name, corners)])
}

test "a polygon whose sides cross is refused before anything is written" with scenarios {
  (corners, sides) = each(
    (
      "[0, 0], [1000, 0], [0, 1000], [1000, 1000]",
      "[1000, 0] to [0, 1000] and [1000, 1000] to [0, 0]",
    ),
    (
      "[0, 0], [10000, 0], [0, 10000], [10000, 10000]",
      "[10000, 0] to [0, 10000] and [10000, 10000] to [0, 0]",
    ),
    (
      "[0, 0], [4000, 0], [4000, 4000], [9000, 3000]",
      "[4000, 0] to [4000, 4000] and [9000, 3000] to [0, 0]",
    ),
  )
  refusal = refused("plan.json: the zone \"Swapped\" has sides that cross: {sides}")
  with_tool(() => {
    expect run_map(plan_with_polygon("Swapped", corners), []) == refusal
    expect run_pressure(plan_with_polygon("Swapped", corners), []) == refusal
    expect run_command("simulate plan.json --herds 1 --years 1 --every-minutes 60000") == refusal
    expect read_file("maps/excluded.csv") is none
  })
}

test "sides may touch or run along each other, and corners may be repeated" with scenarios {
  (corners, area) = each(
    (
      "[0, 0], [3000, 0], [3000, 3000], [0, 3000], [0, 1000], [1000, 1000], [1000, 2000], "
        + "[2000, 2000], [2000, 1000], [0, 1000], [0, 0]",
      "8.00",
    ),
    (
      "[0, 0], [1000, 0], [1000, 1000], [2000, 1000], [2000, 2000], [1000, 2000], "
        + "[1000, 1000], [0, 1000]",
      "2.00",
    ),
  )
  with_tool(() => {
    result = run_map(plan_with_polygon("Touching", corners), [])
    expect result.exit_code == 0 and printed_zones(result).lines()[3].words().get(2) == area
  })
}

// With so few places for a corner, sides often touch, overlap or have no length.
type Peg = Int where 0 <= it <= 3

test "a plan is refused just when two sides cross, and two that do are named" (
  pegs: [(Peg, Peg); 7],
) with scenarios {
  corners: List<Corner> = pegs[..each(4, 5, 7)].map(((x, y)) => (x, y))
  shown = corners.map(((x, y)) => "[{x}, {y}]")
  refusals = plain.crossing_sides(corners).map(((first, second)) => {
    sides = [first, second].map(at => "{shown[at]} to {shown[(at + 1) % shown.size]}")
    refused("plan.json: the zone \"Drawn\" has sides that cross: {sides.join(" and ")}")
  })

  with_tool(() => {
    result = run_map(plan_with_polygon("Drawn", shown.join(", ")), [])
    expect if refusals.is_empty() { result.exit_code == 0 } else { refusals.has(result) }
  })
}
