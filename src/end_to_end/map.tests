// Which gaps `map` accepts, where it puts their time, and what it leaves to `pressure`.
import server/scenarios { run_command }
import ./messages { refused }
import ./plans {
  PlanFile, counted, half_years, one_cell, rated, square, strip, with_bachelors, with_rate,
}
import ./runs { run_map, saved, with_tool }
import ./sightings { day, small_fixes, stay, there_and_back, z1_stays }

test "a small survey gives the report that was worked out by hand" with scenarios {
  with_tool(() => {
    arguments = each("fixes.csv", "- --threads 1")
    result = run_command("map plan.json {arguments} -o maps", input: small_fixes)
    expect result.exit_code == 0 and result.stderr == ""
    expect result.stdout == """
      Herd       Fixes  Gaps too long  Gaps too fast  Excluded s  Accepted s  Rate m²/s
      eland          2              0              0           0         600       0.00
      zebra          5              1              1      86,460      36,000       0.00
      all herds      7              1              1      86,460      36,600          -

      Season    On map s  Off map s  Total s  50% core km²  95% range km²
      wet         21,600        600   22,200          1.00           1.00
      dry         14,400          0   14,400          1.00           2.00
      all-year    36,000        600   36,600          1.00           2.00

      Zone  Season    Zone km²  Core km²  Of core  Range km²  Of range  Of time
      Dam   wet           3.00      0.00     0.0%       0.00      0.0%     0.0%
      Dam   dry           3.00      1.00   100.0%       1.00     50.0%    75.0%
      Dam   all-year      3.00      0.00     0.0%       1.00     50.0%    30.0%

      """
    expect saved("excluded.csv") == """
      herd,from,to,seconds,meters,reason
      zebra,2024-07-01T01:00:00Z,2024-07-01T01:01:00Z,60,2236,too_fast
      zebra,2024-07-01T04:01:00Z,2024-07-02T04:01:00Z,86400,0,too_long

      """
    expect saved("overlap.csv").lines()[3]
      == "Dam,all-year,3000000,0,1000000,1000000,2000000,10800,36000"
  })
}

test "each season is saved as grids, with north at the top" with scenarios {
  with_tool(() => {
    expect run_command("map plan.json fixes.csv -o maps").exit_code == 0
    header = "ncols 3\nnrows 2\nxllcorner 1000\nyllcorner 5000\ncellsize 1000\n"
    expect saved("wet.seconds.asc") == "{header}0 0 0\n21600 0 0\n"
    expect saved("dry.seconds.asc") == "{header}0 0 10800\n3600 0 0\n"
    expect saved("dry.ranges.asc") == "{header}0 0 2\n1 0 0\n"
    expect saved("all-year.ranges.asc") == "{header}0 0 1\n2 0 0\n"
  })
}

test "a gap that's exactly at a limit is accepted, and one that breaks both is too long"
    with scenarios {
  plan = PlanFile {
    ..one_cell,
    seasons: half_years,
    herds: [rated("gnu", "1.5")],
    max_speed_kmh: 5,
  }

  fixes = """
    eland,2024-03-01T00:00:00Z,30000,30000
    eland,2024-03-01T12:00:00Z,30000,30000
    eland,2024-03-02T00:00:01Z,30000,30000
    gnu,2024-03-01T00:00:00Z,30000,30000
    gnu,2024-03-01T01:00:00Z,33000,34000
    gnu,2024-03-01T02:00:00Z,36001,38000
    kudu,2024-03-01T00:00:00Z,30001,30000
    kudu,2024-03-01T00:00:00Z,30000,30000
    kudu,2024-03-01T13:00:00Z,99000,30000
    """
  with_tool(() => {
    result = run_map(plan, [fixes])
    expect result.exit_code == 0 and result.stderr == ""
    expect result.stdout == """
      Herd       Fixes  Gaps too long  Gaps too fast  Excluded s  Accepted s  Rate m²/s
      eland          3              1              0      43,201      43,200       0.00
      gnu            3              0              1       3,600       3,600       1.50
      kudu           3              1              1      46,800           0          -
      all herds      9              2              2      93,601      46,800          -

      Season    On map s  Off map s  Total s  50% core km²  95% range km²
      wet         46,800          0   46,800      10000.00       10000.00
      dry              0          0        0          0.00           0.00
      all-year    46,800          0   46,800      10000.00       10000.00

      """
  })
}

test "every herd's excluded gaps are listed in order, however many blocks they're in"
    with scenarios {
  var fixes = "herd,time,x,y\n", listed = "herd,from,to,seconds,meters,reason\n"
  for herd in ["eland", "zebra"] {
    var time = Moment.epoch(), x = 0
    fixes.add("{herd},{time},{x},0\n")
    for n in 0..300 {
      (seconds, meters, reason) = if n % 2 == 0 {
        (36_001, 0, "too_long")
      } else {
        (60, 167, "too_fast")
      }

      next = time + Duration.from_seconds(seconds)
      listed.add("{herd},{time},{next},{seconds},{meters},{reason}\n")
      (time, x) = (next, x + meters)
      fixes.add("{herd},{time},{x},0\n")
    }
  }

  with_tool(() => {
    report = run_command("map plan.json - -o maps", input: fixes).stdout
    expect report.lines()[3]
      == "all herds    602            300            300  10,818,300           0          -"
    expect saved("excluded.csv") == listed.replace(".000Z", "Z")
  })
}

// Returns the seconds in each cell of the wet season's map, from the north-west.
fn wet_seconds() -> List<Int> {
  saved("wet.seconds.asc").lines()[5..].join(" ").words().filter_map(word => word.to_int())
}

test "a move of under half a cell is shared between the cells that it's in" with scenarios {
  plan = PlanFile { ..strip, herds: [rated("oryx", "0")] }
  fixes = "oryx,2024-03-01T00:00:00Z,700,500\noryx,2024-03-01T12:00:00Z,1190,500"
  with_tool(() => {
    expect run_map(plan, [fixes]).exit_code == 0
    expect (wet_seconds()[1] - 16_750).abs() <= 43_200 / 20
  })
}

test "a short move northward gives both of its large cells a part in the wider range"
    with scenarios {
  fixes = "oryx,2024-03-01T00:00:00Z,2500,5600\noryx,2024-03-01T04:00:00Z,2500,3600"
  with_tool(() => {
    report = run_map(with_rate(square(2, 5000), "oryx", "1.5"), [fixes]).stdout
    expect report.lines()[5]
      == "year        14,400          0   14,400         25.00          50.00"
  })
}

test "species, head and min_tracked_days change nothing in map or simulate" with scenarios {
  rate: Str? = each(none, "5")
  without = PlanFile {
    ..square(60, 1000),
    herds: if rate is some(given) { [rated("oryx", given)] } else { [] },
  }

  with_species = PlanFile {
    ..without,
    herds: [counted("oryx", "oryx", 9, rate)],
    min_tracked_days: 365,
  }

  with_tool(() => {
    results = [without, with_species].map(
      plan => (
        run_map(plan, [there_and_back]),
        saved("year.seconds.asc"),
        run_command("simulate plan.json --herds 1 --years 1 --every-minutes 6000"),
      )
    )

    expect results[0] == results[1]
  })
}

test "map ignores a counted herd that has no fix, unless it has a rate" with scenarios {
  listed = PlanFile { ..one_cell, herds: [counted("Oryx", "oryx", 9)] }
  with_a_rate = PlanFile { ..one_cell, herds: [counted("Oryx", "oryx", 9, rate: "0")] }
  with_tool(() => {
    without = run_map(one_cell, [there_and_back])
    expect without.exit_code == 0
    expect run_map(listed, [there_and_back]) == without
    expect run_map(with_a_rate, [there_and_back])
      == refused(`the plan gives a rate to "Oryx", but no fix has that herd`)
  })
}

test "map reports only the herd that has fixes" with scenarios {
  stays = z1_stays[..2] + [stay("z1", "2023-08-01", 9 * day, 2500, 500)]
  with_tool(() => {
    result = run_map(with_bachelors, stays)
    expect result.exit_code == 0 and result.stderr == ""
    expect result.stdout == """
      Herd       Fixes  Gaps too long  Gaps too fast  Excluded s  Accepted s  Rate m²/s
      z1             6              2              0  17,625,600   1,468,800       0.00
      all herds      6              2              0  17,625,600   1,468,800          -

      Season     On map s  Off map s    Total s  50% core km²  95% range km²
      wet         691,200          0    691,200          1.00           2.00
      dry         777,600          0    777,600          1.00           1.00
      all-year  1,468,800          0  1,468,800          1.00           3.00

      Zone   Season    Zone km²  Core km²  Of core  Range km²  Of range  Of time
      Block  wet           1.00      1.00   100.0%       1.00     50.0%    75.0%
      Block  dry           1.00      0.00     0.0%       0.00      0.0%     0.0%
      Block  all-year      1.00      0.00     0.0%       1.00     33.3%    35.3%

      """
  })
}
