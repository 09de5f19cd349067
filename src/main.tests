// These tests run the real main on a simulated machine.
import sim
import tasks
import server/scenarios { read_file, run_command, write_file }
import ./end_to_end/messages { refused }
import ./end_to_end/plans {
  PlanFile, counted, half_years, one_cell, rated, season, small_plan, square, strip, with_bachelors,
  with_kudu,
}
import ./end_to_end/runs { run_map, saved, with_tool, write_plan }
import ./end_to_end/sightings {
  day, fixes_file, small_fixes, stay, there_and_back, wet_stays, z1_stays,
}

test "a small survey gives the report that was worked out by hand" with scenarios {
  with_tool(() => {
    arguments = each("fixes.csv", "- --threads 1")
    result = run_command("map plan.json {arguments} -o maps", input: small_fixes)
    expect result.exit_code == 0 and result.stderr == ""
    expect result.stdout == """
      Herd       Fixes  Gaps too long  Gaps too fast  Excluded s  Accepted s  Rate m²/s
      eland          2              0              0           0         600       0.00
      zebra          5              1              1      86,460      36,000       0.00
      all herds      7              1              1      86,460      36,600          -

      Season    On map s  Off map s  Total s  50% core km²  95% range km²
      wet         21,600        600   22,200          1.00           1.00
      dry         14,400          0   14,400          1.00           2.00
      all-year    36,000        600   36,600          1.00           2.00

      Zone  Season    Zone km²  Core km²  Of core  Range km²  Of range  Of time
      Dam   wet           3.00      0.00     0.0%       0.00      0.0%     0.0%
      Dam   dry           3.00      1.00   100.0%       1.00     50.0%    75.0%
      Dam   all-year      3.00      0.00     0.0%       1.00     50.0%    30.0%

      """
    expect saved("excluded.csv") == """
      herd,from,to,seconds,meters,reason
      zebra,2024-07-01T01:00:00Z,2024-07-01T01:01:00Z,60,2236,too_fast
      zebra,2024-07-01T04:01:00Z,2024-07-02T04:01:00Z,86400,0,too_long

      """
    expect saved("overlap.csv").lines()[3]
      == "Dam,all-year,3000000,0,1000000,1000000,2000000,10800,36000"
  })
}

test "each season is saved as grids, with north at the top" with scenarios {
  with_tool(() => {
    expect run_command("map plan.json fixes.csv -o maps").exit_code == 0
    header = "ncols 3\nnrows 2\nxllcorner 1000\nyllcorner 5000\ncellsize 1000\n"
    expect saved("wet.seconds.asc") == "{header}0 0 0\n21600 0 0\n"
    expect saved("dry.seconds.asc") == "{header}0 0 10800\n3600 0 0\n"
    expect saved("dry.ranges.asc") == "{header}0 0 2\n1 0 0\n"
    expect saved("all-year.ranges.asc") == "{header}0 0 1\n2 0 0\n"
  })
}

test "every herd's excluded gaps are listed in order, however many blocks they're in"
    with scenarios {
  var fixes = "herd,time,x,y\n", listed = "herd,from,to,seconds,meters,reason\n"
  for herd in ["eland", "zebra"] {
    var time = Moment.epoch(), x = 0
    fixes.add("{herd},{time},{x},0\n")
    for n in 0..300 {
      (seconds, meters, reason) = if n % 2 == 0 {
        (36_001, 0, "too_long")
      } else {
        (60, 167, "too_fast")
      }

      next = time + Duration.from_seconds(seconds)
      listed.add("{herd},{time},{next},{seconds},{meters},{reason}\n")
      (time, x) = (next, x + meters)
      fixes.add("{herd},{time},{x},0\n")
    }
  }

  with_tool(() => {
    report = run_command("map plan.json - -o maps", input: fixes).stdout
    expect report.lines()[3]
      == "all herds    602            300            300  10,818,300           0          -"
    expect saved("excluded.csv") == listed.replace(".000Z", "Z")
  })
}

test "bad input is refused before anything is written" with scenarios {
  with_tool(() => {
    expect run_command("map plan.json lost.csv -o maps")
      == refused("lost.csv: no such file or folder")
    write_file("bad.csv", small_fixes.replace("T01:01", " at 1"))
    expect run_command("map plan.json bad.csv -o maps")
      == refused("bad.csv: line 4: the time must be like 2024-03-01T06:00:00Z")
    no_june = PlanFile { ..small_plan, seasons: [season("wet", 1, 5), season("dry", 7, 12)] }
    write_file("bad.json", no_june.json())
    expect run_command("map bad.json fixes.csv -o maps")
      == refused(`bad.json: "seasons": must have each month from 1 to 12 exactly once`)
    expect run_command("map plan.json fixes.csv -o maps --threads 0").exit_code == 2
    expect read_file("maps/excluded.csv") is none
  })
}

test "a file of several pieces is read whole, and its first problem is reported" with scenarios {
  with_tool(() => {
    blank_lines = "\n".repeat(piece_bytes + 5)
    long = small_fixes.replace("eland", "\"eland{blank_lines}\"")
    write_file("long.csv", long)
    expect run_command("map plan.json long.csv -o maps")
      == run_command("map plan.json fixes.csv -o maps")
    write_file("long.csv", "{long}\na{blank_lines}b")
    expect run_command("map plan.json long.csv -o maps")
      == refused("long.csv: line {2 * blank_lines.size + 9}: expected 4 cells, but found 1")
    write_file("long.csv", concat(["a,b{blank_lines}", [0xff]]))
    expect run_command("map plan.json long.csv -o maps") == refused("long.csv: it isn't UTF-8")
  })
}

test "an output never replaces an input" with scenarios {
  with_tool(() => {
    write_file("overlap.csv", small_fixes)
    expect run_command("map plan.json overlap.csv -o .")
      == refused("overlap.csv would replace an input")
    expect read_file("overlap.csv") == small_fixes
    write_file("dry.svg", small_plan.json())
    expect run_command("map dry.svg fixes.csv -o .") == refused("dry.svg would replace an input")
    expect read_file("dry.svg") == small_plan.json()
  })
}

test "a run that would replace an input leaves the last run's files alone" with scenarios {
  with_tool(() => {
    expect run_command("map plan.json fixes.csv -o maps").exit_code == 0
    (excluded, seconds) = (saved("excluded.csv"), saved("wet.seconds.asc"))
    write_file("maps/overlap.csv", "herd,time,x,y\n")
    expect run_command("map plan.json maps/overlap.csv -o maps")
      == refused("overlap.csv would replace an input")
    expect saved("excluded.csv") == excluded and saved("wet.seconds.asc") == seconds
  })
}

test "a file that wasn't checked against the inputs isn't saved" with scenarios {
  sim.allow_panics(1)
  with_tool(() => {
    output = Output(".", ["overlap.csv"], [])
    expect tasks.isolated(
      () => output.save("fixes.csv", add => add("lost"))
    ) fails tasks.StopReport { .. }
    expect read_file("fixes.csv") == small_fixes
  })
}

test "a folder that can't be made ends the run with 3" with scenarios {
  with_tool(() => {
    expect run_command("map plan.json fixes.csv -o fixes.csv").exit_code == 3
  })
}

test "damaged input is mapped or refused, and never crashes" (
  in_plan: Bool,
  position: u16,
  new_byte: u8?,
) with scenarios {
  var input = copy (if in_plan { small_plan.json() } else { small_fixes }).bytes
  at = Int(position) % input.size
  if new_byte is some(byte) { input[at] = byte } else { input.truncate(at) }
  with_tool(() => {
    write_file(if in_plan { "plan.json" } else { "fixes.csv" }, input)
    expect run_command("map plan.json fixes.csv -o maps").exit_code is 0 | 2
  })
}

test "simulated fixes can be mapped" with scenarios {
  with_tool(() => {
    fixes = run_command("simulate plan.json --herds 1 --years 1 --every-minutes 600").stdout
    result = run_command("map plan.json - -o maps", input: fixes)
    expect result.exit_code == 0 and result.stdout.contains("herd-1")
  })
}

test "each herd that has accepted time shows its rate" with scenarios {
  fixes = """
    {there_and_back}
    zebra,2024-03-01T00:00:00Z,50000,50000
    zebra,2024-03-01T01:00:00Z,50000,50000
    eland,2024-03-01T00:00:00Z,50000,50000
    """
  with_tool(() => {
    expect run_map(one_cell, [fixes]).stdout == """
      Herd       Fixes  Gaps too long  Gaps too fast  Excluded s  Accepted s  Rate m²/s
      eland          1              0              0           0           0          -
      oryx           3              0              0           0       7,200      99.67
      zebra          2              0              0           0       3,600       0.00
      all herds      6              0              0           0      10,800          -

      Season    On map s  Off map s  Total s  50% core km²  95% range km²
      year        10,800          0   10,800      10000.00       10000.00
      all-year    10,800          0   10,800      10000.00       10000.00

      """
  })
}

// The variance of the year's time north and south of the map's middle, in square meters.
fn variance_northward(cell_meters: Int) -> F64 {
  by_row = saved("year.seconds.asc").lines()[5..].map(line => {
    line.words().map(word => word.to_float() else panic("a cell is a number")).sum()
  })

  var moment = 0.0
  for row, seconds in by_row {
    moment += seconds * (F64((2 * row + 1 - by_row.size) * cell_meters) / 2.0).powi(2)
  }

  moment / by_row.sum()
}

type Stride = Int where 0 <= it <= 400

// The herd goes east and back, so only its bridges' width takes it north or south. Over a gap of T
// seconds their variance averages error² + rate × T / 6, to which the cells add their side² / 12.
test "the map is as wide as the rate that's shown makes it" (stride: Stride) with scenarios {
  fixes = """
    oryx,2024-03-01T00:00:00Z,800,1000
    oryx,2024-03-01T04:00:00Z,{800 + stride},1000
    oryx,2024-03-01T08:00:00Z,800,1000
    """
  with_tool(() => {
    row = run_map(square(50, 40), [fixes]).stdout.lines()[1].words().list()
    rate = row.get(6)?.to_float() else panic("no rate is shown")
    expected = 400.0 + rate * 14_400.0 / 6.0 + 1600.0 / 12.0
    expect 0.95 < variance_northward(40) / expected < 1.05
  })
}

fn with_rate(plan: PlanFile, herd: Str, rate: Str) -> PlanFile {
  PlanFile { ..plan, herds: [rated(herd, rate)] }
}

test "a herd that stands still is spread by the plan's rate" with scenarios {
  fixes = stay("zebra", "2024-03-01", 4h, 4500, 4500)
  with_tool(() => {
    expect run_map(with_rate(square(9, 1000), "zebra", "45.15"), [fixes]).stdout == """
      Herd       Fixes  Gaps too long  Gaps too fast  Excluded s  Accepted s  Rate m²/s
      zebra          2              0              0           0      14,400      45.15
      all herds      2              0              0           0      14,400          -

      Season    On map s  Off map s  Total s  50% core km²  95% range km²
      year        14,400          0   14,400          1.00           5.00
      all-year    14,400          0   14,400          1.00           5.00

      """
  })
}

test "a rate of 0 replaces the fitted one, for that exact name, and accepts the same gaps"
    with scenarios {
  fixes = """
    {there_and_back}
    {there_and_back.replace("oryx", "Oryx")}
    oryx,2024-03-01T03:00:00Z,90000,50000
    """
  with_tool(() => {
    expect run_map(with_rate(one_cell, "oryx", "0"), [fixes]).stdout == """
      Herd       Fixes  Gaps too long  Gaps too fast  Excluded s  Accepted s  Rate m²/s
      Oryx           3              0              0           0       7,200      99.67
      oryx           4              0              1       3,600       7,200       0.00
      all herds      7              0              1       3,600      14,400          -

      Season    On map s  Off map s  Total s  50% core km²  95% range km²
      year        14,400          0   14,400      10000.00       10000.00
      all-year    14,400          0   14,400      10000.00       10000.00

      """
  })
}

test "the plan's rate is shown without commas, and only if a bridge uses it" with scenarios {
  largest = with_rate(one_cell, "oryx", "10000")
  too_long = stay("oryx", "2024-03-01", 8 * day, 0, 0)
  with_tool(() => {
    expect run_map(largest, [there_and_back]).stdout.lines()[1].ends_with(" 7,200   10000.00")
    expect run_map(largest, [too_long]).stdout.lines()[1].ends_with(" 0          -")
  })
}

test "a bad rate, a repeated name or an unknown herd is refused before anything is written"
    with scenarios {
  twice = PlanFile { ..one_cell, herds: [rated("oryx", "1"), rated("oryx", "1")] }
  with_tool(() => {
    for name in ["Oryx", "oryx ", ""] {
      expect run_map(with_rate(one_cell, name, "45"), [there_and_back])
        == refused("the plan gives a rate to \"{name}\", but no fix has that herd")
    }

    expect run_map(with_rate(one_cell, "oryx", "10000.01"), [there_and_back])
      == refused(`plan.json: "herds[0].wander_rate": must be 0 to 10000`)
    expect run_map(twice, [there_and_back])
      == refused(`plan.json: "herds": must all have different names`)
    expect read_file("maps/excluded.csv") is none
  })
}

test "simulate makes no use of the plan's rates" with scenarios {
  command = "simulate plan.json --herds 1 --years 1 --every-minutes 6000"
  with_tool(() => {
    write_plan(square(9, 1000))
    without = run_command(command)
    write_plan(with_rate(square(9, 1000), each("herd-1", "oryx"), "900"))
    expect without.exit_code == 0 and run_command(command) == without
  })
}

test "species, head and min_tracked_days change nothing in map or simulate" with scenarios {
  rate: Str? = each(none, "5")
  without = PlanFile {
    ..square(60, 1000),
    herds: if rate is some(given) { [rated("oryx", given)] } else { [] },
  }

  with_species = PlanFile {
    ..without,
    herds: [counted("oryx", "oryx", 9, rate)],
    min_tracked_days: 365,
  }

  with_tool(() => {
    results = [without, with_species].map(
      plan => (
        run_map(plan, [there_and_back]),
        saved("year.seconds.asc"),
        run_command("simulate plan.json --herds 1 --years 1 --every-minutes 6000"),
      )
    )

    expect results[0] == results[1]
  })
}

test "map ignores a counted herd that has no fix, unless it has a rate" with scenarios {
  listed = PlanFile { ..one_cell, herds: [counted("Oryx", "oryx", 9)] }
  with_a_rate = PlanFile { ..one_cell, herds: [counted("Oryx", "oryx", 9, rate: "0")] }
  with_tool(() => {
    without = run_map(one_cell, [there_and_back])
    expect without.exit_code == 0
    expect run_map(listed, [there_and_back]) == without
    expect run_map(with_a_rate, [there_and_back])
      == refused(`the plan gives a rate to "Oryx", but no fix has that herd`)
  })
}

test "map reports only the herd that has fixes" with scenarios {
  stays = z1_stays[..2] + [stay("z1", "2023-08-01", 9 * day, 2500, 500)]
  with_tool(() => {
    result = run_map(with_bachelors, stays)
    expect result.exit_code == 0 and result.stderr == ""
    expect result.stdout == """
      Herd       Fixes  Gaps too long  Gaps too fast  Excluded s  Accepted s  Rate m²/s
      z1             6              2              0  17,625,600   1,468,800       0.00
      all herds      6              2              0  17,625,600   1,468,800          -

      Season     On map s  Off map s    Total s  50% core km²  95% range km²
      wet         691,200          0    691,200          1.00           2.00
      dry         777,600          0    777,600          1.00           1.00
      all-year  1,468,800          0  1,468,800          1.00           3.00

      Zone   Season    Zone km²  Core km²  Of core  Range km²  Of range  Of time
      Block  wet           1.00      1.00   100.0%       1.00     50.0%    75.0%
      Block  dry           1.00      0.00     0.0%       0.00      0.0%     0.0%
      Block  all-year      1.00      0.00     0.0%       1.00     33.3%    35.3%

      """
  })
}

// Returns the seconds in each cell of the wet season's map, from the north-west.
fn wet_seconds() -> List<Int> {
  saved("wet.seconds.asc").lines()[5..].join(" ").words().filter_map(word => word.to_int())
}

test "a move of under half a cell is shared between the cells that it's in" with scenarios {
  plan = PlanFile { ..strip, herds: [rated("oryx", "0")] }
  fixes = "oryx,2024-03-01T00:00:00Z,700,500\noryx,2024-03-01T12:00:00Z,1190,500"
  with_tool(() => {
    expect run_map(plan, [fixes]).exit_code == 0
    expect (wet_seconds()[1] - 16_750).abs() <= 43_200 / 20
  })
}

test "a short move northward gives both of its large cells a part in the wider range"
    with scenarios {
  fixes = "oryx,2024-03-01T00:00:00Z,2500,5600\noryx,2024-03-01T04:00:00Z,2500,3600"
  with_tool(() => {
    report = run_map(with_rate(square(2, 5000), "oryx", "1.5"), [fixes]).stdout
    expect report.lines()[5]
      == "year        14,400          0   14,400         25.00          50.00"
  })
}

test "columns and rows may be in any order, with time zones, fractions, quotes and repeats"
    with scenarios {
  fixes = [
    "Y,collar,Time,X,Herd",
    "500,7,2024-08-01T08:00:00.9Z,2500.4, oryx ",
    `499.6,3,2024-07-01T09:00:00+03:00,500,"Zebra, north"`,
    "500,7,2024-08-01T06:00:00Z,2500,oryx",
    `500,3,2024-07-01T01:00:00+03:00,500,"Zebra, north"`,
    "500,7,2024-08-01T06:00:00Z,2500,oryx",
  ]
  with_tool(() => {
    write_plan(PlanFile { ..strip, max_gap_minutes: none })
    result =
      run_command("map plan.json - --out maps --threads 2", input: fixes.join("\r\n") + "\r\n")
    expect result.exit_code == 0 and result.stderr == ""
    expect result.stdout == """
      Herd          Fixes  Gaps too long  Gaps too fast  Excluded s  Accepted s  Rate m²/s
      Zebra, north      2              0              0           0      28,800       0.00
      oryx              2              0              0           0       7,200       0.00
      all herds         4              0              0           0      36,000          -

      Season    On map s  Off map s  Total s  50% core km²  95% range km²
      wet          7,200          0    7,200          1.00           1.00
      dry         28,800          0   28,800          1.00           2.00
      all-year    36,000          0   36,000          1.00           2.00

      Zone   Season    Zone km²  Core km²  Of core  Range km²  Of range  Of time
      Block  wet           1.00      1.00   100.0%       1.00    100.0%   100.0%
      Block  dry           1.00      1.00   100.0%       1.00     50.0%    75.0%
      Block  all-year      1.00      1.00   100.0%       1.00     50.0%    80.0%

      """
  })
}

test "a gap that's exactly at a limit is accepted, and one that breaks both is too long"
    with scenarios {
  plan = PlanFile {
    ..one_cell,
    seasons: half_years,
    herds: [rated("gnu", "1.5")],
    max_speed_kmh: 5,
  }

  fixes = """
    eland,2024-03-01T00:00:00Z,30000,30000
    eland,2024-03-01T12:00:00Z,30000,30000
    eland,2024-03-02T00:00:01Z,30000,30000
    gnu,2024-03-01T00:00:00Z,30000,30000
    gnu,2024-03-01T01:00:00Z,33000,34000
    gnu,2024-03-01T02:00:00Z,36001,38000
    kudu,2024-03-01T00:00:00Z,30001,30000
    kudu,2024-03-01T00:00:00Z,30000,30000
    kudu,2024-03-01T13:00:00Z,99000,30000
    """
  with_tool(() => {
    result = run_map(plan, [fixes])
    expect result.exit_code == 0 and result.stderr == ""
    expect result.stdout == """
      Herd       Fixes  Gaps too long  Gaps too fast  Excluded s  Accepted s  Rate m²/s
      eland          3              1              0      43,201      43,200       0.00
      gnu            3              0              1       3,600       3,600       1.50
      kudu           3              1              1      46,800           0          -
      all herds      9              2              2      93,601      46,800          -

      Season    On map s  Off map s  Total s  50% core km²  95% range km²
      wet         46,800          0   46,800      10000.00       10000.00
      dry              0          0        0          0.00           0.00
      all-year    46,800          0   46,800      10000.00       10000.00

      """
  })
}

test "a species' picture never replaces an input, even for a season with no use" with scenarios {
  fixes = fixes_file(wet_stays)
  with_tool(() => {
    write_plan(with_kudu)
    write_file("maps/zebra.dry.svg", fixes)
    expect run_command("pressure plan.json maps/zebra.dry.svg --out maps")
      == refused("zebra.dry.svg would replace an input")
    expect saved("zebra.dry.svg") == fixes
  })
}

test "a day that doesn't exist is refused with its line" with scenarios {
  fixes = """
    herd,time,x,y
    oryx,2023-02-27T00:00:00Z,500,500
    oryx,2023-02-27T01:00:00Z,500,500
    oryx,2023-02-29T00:00:00Z,500,500
    """
  with_tool(() => {
    write_file("fixes.csv", fixes)
    expect run_command("map plan.json fixes.csv --out maps")
      == refused("fixes.csv: line 4: the time must be like 2024-03-01T06:00:00Z")
  })
}

test "a misspelled setting is refused, with the name that was meant" with scenarios {
  hint = "Did you mean max_gap_minutes?"
  with_tool(() => {
    write_file("plan.json", `{"max_gap_hours": 24}`)
    expect run_command("map plan.json fixes.csv --out maps")
      == refused("plan.json: line 1: the name at column 2 isn't allowed here. {hint}")
  })
}
