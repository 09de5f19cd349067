// The rates of wandering that are fitted or given, and what they do to the map.
import server/scenarios { read_file }
import ./messages { refused }
import ./plans { PlanFile, one_cell, rated, square, with_rate }
import ./runs { run_map, saved, with_tool }
import ./sightings { day, stay, there_and_back }

test "each herd that has accepted time shows its rate" with scenarios {
  fixes = """
    {there_and_back}
    zebra,2024-03-01T00:00:00Z,50000,50000
    zebra,2024-03-01T01:00:00Z,50000,50000
    eland,2024-03-01T00:00:00Z,50000,50000
    """
  with_tool(() => {
    expect run_map(one_cell, [fixes]).stdout == """
      Herd       Fixes  Gaps too long  Gaps too fast  Excluded s  Accepted s  Rate m²/s
      eland          1              0              0           0           0          -
      oryx           3              0              0           0       7,200      99.67
      zebra          2              0              0           0       3,600       0.00
      all herds      6              0              0           0      10,800          -

      Season    On map s  Off map s  Total s  50% core km²  95% range km²
      year        10,800          0   10,800      10000.00       10000.00
      all-year    10,800          0   10,800      10000.00       10000.00

      """
  })
}

// The variance of the year's time north and south of the map's middle, in square meters.
fn variance_northward(cell_meters: Int) -> F64 {
  by_row = saved("year.seconds.asc").lines()[5..].map(line => {
    line.words().map(word => word.to_float() else panic("a cell is a number")).sum()
  })

  var moment = 0.0
  for row, seconds in by_row {
    moment += seconds * (F64((2 * row + 1 - by_row.size) * cell_meters) / 2.0).powi(2)
  }

  moment / by_row.sum()
}

type Stride = Int where 0 <= it <= 400

// The herd goes east and back, so only its bridges' width takes it north or south. Over a gap of T
// seconds their variance averages error² + rate × T / 6, to which the cells add their side² / 12.
test "the map is as wide as the rate that's shown makes it" (stride: Stride) with scenarios {
  fixes = """
    oryx,2024-03-01T00:00:00Z,800,1000
    oryx,2024-03-01T04:00:00Z,{800 + stride},1000
    oryx,2024-03-01T08:00:00Z,800,1000
    """
  with_tool(() => {
    row = run_map(square(50, 40), [fixes]).stdout.lines()[1].words().list()
    rate = row.get(6)?.to_float() else panic("no rate is shown")
    expected = 400.0 + rate * 14_400.0 / 6.0 + 1600.0 / 12.0
    expect 0.95 < variance_northward(40) / expected < 1.05
  })
}

test "a herd that stands still is spread by the plan's rate" with scenarios {
  fixes = stay("zebra", "2024-03-01", 4h, 4500, 4500)
  with_tool(() => {
    expect run_map(with_rate(square(9, 1000), "zebra", "45.15"), [fixes]).stdout == """
      Herd       Fixes  Gaps too long  Gaps too fast  Excluded s  Accepted s  Rate m²/s
      zebra          2              0              0           0      14,400      45.15
      all herds      2              0              0           0      14,400          -

      Season    On map s  Off map s  Total s  50% core km²  95% range km²
      year        14,400          0   14,400          1.00           5.00
      all-year    14,400          0   14,400          1.00           5.00

      """
  })
}

test "a rate of 0 replaces the fitted one, for that exact name, and accepts the same gaps"
    with scenarios {
  fixes = """
    {there_and_back}
    {there_and_back.replace("oryx", "Oryx")}
    oryx,2024-03-01T03:00:00Z,90000,50000
    """
  with_tool(() => {
    expect run_map(with_rate(one_cell, "oryx", "0"), [fixes]).stdout == """
      Herd       Fixes  Gaps too long  Gaps too fast  Excluded s  Accepted s  Rate m²/s
      Oryx           3              0              0           0       7,200      99.67
      oryx           4              0              1       3,600       7,200       0.00
      all herds      7              0              1       3,600      14,400          -

      Season    On map s  Off map s  Total s  50% core km²  95% range km²
      year        14,400          0   14,400      10000.00       10000.00
      all-year    14,400          0   14,400      10000.00       10000.00

      """
  })
}

test "the plan's rate is shown without commas, and only if a bridge uses it" with scenarios {
  largest = with_rate(one_cell, "oryx", "10000")
  too_long = stay("oryx", "2024-03-01", 8 * day, 0, 0)
  with_tool(() => {
    expect run_map(largest, [there_and_back]).stdout.lines()[1].ends_with(" 7,200   10000.00")
    expect run_map(largest, [too_long]).stdout.lines()[1].ends_with(" 0          -")
  })
}

test "a bad rate, a repeated name or an unknown herd is refused before anything is written"
    with scenarios {
  twice = PlanFile { ..one_cell, herds: [rated("oryx", "1"), rated("oryx", "1")] }
  with_tool(() => {
    for name in ["Oryx", "oryx ", ""] {
      expect run_map(with_rate(one_cell, name, "45"), [there_and_back])
        == refused("the plan gives a rate to \"{name}\", but no fix has that herd")
    }

    expect run_map(with_rate(one_cell, "oryx", "10000.01"), [there_and_back])
      == refused(`plan.json: "herds[0].wander_rate": must be 0 to 10000`)
    expect run_map(twice, [there_and_back])
      == refused(`plan.json: "herds": must all have different names`)
    expect read_file("maps/excluded.csv") is none
  })
}
