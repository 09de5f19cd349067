// How `pressure` weighs herds by their head, and what it leaves untracked.
import server/scenarios { read_file, run_command }
import ./messages { no_cell_warning, off_map_warning, refused, untracked_warning }
import ./plans {
  PlanFile, borehole, counted, polygon_zone, ranch, rated, season, west_block, with_bachelors,
}
import ./runs { printed_zones, run_pressure, saved, with_tool }
import ./sightings { day, fixes_file, stay, z1_stays }

test "800 zebra outweigh ten oryx that were tracked for longer" with scenarios {
  herds = [counted("z1", "zebra", 800), counted("o1", "oryx", 10, rate: "0")]
  plan = PlanFile { ..ranch, herds, zones: [west_block, borehole] }
  var stays: List<Text> = [
    stay("z1", "2024-03-01", 8 * day, 500, 500),
    stay("z1", "2024-08-01", 6 * day, 1500, 1500),
    stay("z1", "2024-10-01", 2 * day, 3500, 500),
  ]
  for year in 2022..=2024 {
    for month in ["02", "07"] {
      stays.push(stay("o1", "{year}-{month}-01", 10 * day, 3500, 500))
    }
  }

  with_tool(() => {
    result = run_pressure(plan, stays)
    expect result.exit_code == 0 and result.stderr == ""
    expect result.stdout == """
      Herd       Fixes  Gaps too long  Gaps too fast  Excluded s  Accepted s  Rate m²/s
      o1            12              5              0  71,798,400   5,184,000       0.00
      z1             6              2              0  17,280,000   1,382,400       0.00
      all herds     18              7              0  89,078,400   6,566,400          -

      Species      Season    Animal-days on map  Off map  Untracked  50% core km²  95% range km²
      zebra        wet                 120800.0      0.0        0.0          1.00           1.00
      zebra        dry                 171200.0      0.0        0.0          1.00           2.00
      zebra        all-year            292000.0      0.0        0.0          2.00           3.00
      oryx         wet                   1510.0      0.0        0.0          1.00           1.00
      oryx         dry                   2140.0      0.0        0.0          1.00           1.00
      oryx         all-year              3650.0      0.0        0.0          1.00           1.00
      all-species  wet                 122310.0      0.0        0.0          1.00           1.00
      all-species  dry                 173340.0      0.0        0.0          1.00           2.00
      all-species  all-year            295650.0      0.0        0.0          2.00           3.00

      Zone        Species      Season    Animal-days  Animals/km²  Of core  Of range  Of use
      West block  zebra        wet          120800.0       200.00   100.0%    100.0%  100.0%
      West block  zebra        dry          128400.0       150.00   100.0%     50.0%   75.0%
      West block  zebra        all-year     249200.0       170.68   100.0%     66.7%   85.3%
      West block  oryx         wet               0.0         0.00     0.0%      0.0%    0.0%
      West block  oryx         dry               0.0         0.00     0.0%      0.0%    0.0%
      West block  oryx         all-year          0.0         0.00     0.0%      0.0%    0.0%
      West block  all-species  wet          120800.0       200.00   100.0%    100.0%   98.8%
      West block  all-species  dry          128400.0       150.00   100.0%     50.0%   74.1%
      West block  all-species  all-year     249200.0       170.68   100.0%     66.7%   84.3%
      Borehole    zebra        wet               0.0         0.00     0.0%      0.0%    0.0%
      Borehole    zebra        dry           42800.0       200.00     0.0%     50.0%   25.0%
      Borehole    zebra        all-year      42800.0       117.26     0.0%     33.3%   14.7%
      Borehole    oryx         wet            1510.0        10.00   100.0%    100.0%  100.0%
      Borehole    oryx         dry            2140.0        10.00   100.0%    100.0%  100.0%
      Borehole    oryx         all-year       3650.0        10.00   100.0%    100.0%  100.0%
      Borehole    all-species  wet            1510.0        10.00     0.0%      0.0%    1.2%
      Borehole    all-species  dry           44940.0       210.00     0.0%     50.0%   25.9%
      Borehole    all-species  all-year      46450.0       127.26     0.0%     33.3%   15.7%

      """
    expect saved("zebra.dry.use.asc").ends_with("\n0 11093760000 0 0\n0 0 0 3697920000\n")
    expect saved("all-species.all-year.ranges.asc").ends_with("\n0 2 0 0\n2 0 0 1\n")
    expect saved("oryx.wet.svg").contains(">Grazing ranges: oryx, wet<")

    exact = saved("pressure.csv").lines()
    expect exact.size == 19
    expect exact[0]
      == "zone,species,season,zone_m2,core_in_zone_m2,core_m2,range_in_zone_m2,range_m2,"
        + "animal_seconds_in_zone,animal_seconds_on_map"
    expect exact[11]
      == "Borehole,zebra,dry,1000000,0,1000000,1000000,2000000,3697920000,14791680000"

    expect run_command("map plan.json - -o .", input: fixes_file(stays)).exit_code == 0
    expect read_file("excluded.csv") == saved("excluded.csv")
  })
}

test "two herds of a species each divide their use between the map and the land off it"
    with scenarios {
  plan = PlanFile {
    ..ranch,
    herds: [counted("a", "eland", 30), counted("b", "eland", 101)],
    min_tracked_days: 1,
  }

  stays = [
    stay("a", "2024-05-29", 10 * day, 500, 500),
    stay("a", "2024-09-01", 4 * day, 9500, 500),
    stay("b", "2024-01-01", day, 2500, 1500),
    stay("b", "2024-02-01", 2 * day, -5000, 500),
    stay("b", "2024-07-01", 2 * day, 500, 500),
    stay("b", "2024-08-01", 5 * day, 1500, 500),
  ]
  with_tool(() => {
    result = run_pressure(plan, stays)
    expect result.exit_code == 0 and result.stderr == off_map_warning("51.4%", "eland's use in wet")
    expect result.stdout == """
      Herd       Fixes  Gaps too long  Gaps too fast  Excluded s  Accepted s  Rate m²/s
      a              4              1              0   7,344,000   1,209,600       0.00
      b              8              3              0  17,971,200     864,000       0.00
      all herds     12              4              0  25,315,200   2,073,600          -

      Species      Season    Animal-days on map  Off map  Untracked  50% core km²  95% range km²
      eland        wet                   9613.7  10167.3        0.0          1.00           2.00
      eland        dry                  25699.5   2334.5        0.0          1.00           2.00
      eland        all-year             35313.1  12501.9        0.0          2.00           3.00
      all-species  wet                   9613.7  10167.3        0.0          1.00           2.00
      all-species  dry                  25699.5   2334.5        0.0          1.00           2.00
      all-species  all-year             35313.1  12501.9        0.0          2.00           3.00

      """
  })
}

test "one rhino isn't lost beside a million wildebeest, and a lane with no cell has no numbers"
    with scenarios {
  lane = polygon_zone("Lane", "[0, 900], [4000, 900], [4000, 950], [0, 950]")
  plan = PlanFile {
    ..ranch,
    seasons: [season("any", 1, 12)],
    herds: [counted("lone", "rhino", 1), counted("big", "wildebeest", 1_000_000)],
    zones: [borehole, lane],
    core_percent: 80,
    wider_percent: 100,
  }

  stays = [
    stay("big", "2024-01-01", 10 * day, 500, 500),
    stay("big", "2024-03-01", 3 * day, 1500, 500),
    stay("lone", "2024-01-01", 9 * day, 2500, 500),
    stay("lone", "2024-03-01", 10s, 3500, 500),
  ]
  with_tool(() => {
    result = run_pressure(plan, stays)
    expect result.exit_code == 0 and result.stderr == no_cell_warning("Lane")
    expect result.stdout == """
      Herd       Fixes  Gaps too long  Gaps too fast  Excluded s  Accepted s  Rate m²/s
      big            4              1              0   4,320,000   1,123,200       0.00
      lone           4              1              0   4,406,400     777,610       0.00
      all herds      8              2              0   8,726,400   1,900,810          -

      Species      Season    Animal-days on map  Off map  Untracked  80% core km²  100% range km²
      rhino        any                    365.0      0.0        0.0          1.00            2.00
      rhino        all-year               365.0      0.0        0.0          1.00            2.00
      wildebeest   any              365000000.0      0.0        0.0          2.00            2.00
      wildebeest   all-year         365000000.0      0.0        0.0          2.00            2.00
      all-species  any              365000365.0      0.0        0.0          2.00            4.00
      all-species  all-year         365000365.0      0.0        0.0          2.00            4.00

      Zone      Species      Season    Animal-days  Animals/km²  Of core  Of range  Of use
      Borehole  rhino        any              <0.1        <0.01     0.0%     50.0%   <0.1%
      Borehole  rhino        all-year         <0.1        <0.01     0.0%     50.0%   <0.1%
      Borehole  wildebeest   any               0.0         0.00     0.0%      0.0%    0.0%
      Borehole  wildebeest   all-year          0.0         0.00     0.0%      0.0%    0.0%
      Borehole  all-species  any              <0.1        <0.01     0.0%     25.0%   <0.1%
      Borehole  all-species  all-year         <0.1        <0.01     0.0%     25.0%   <0.1%
      Lane      rhino        any                 -            -        -         -       -
      Lane      rhino        all-year            -            -        -         -       -
      Lane      wildebeest   any                 -            -        -         -       -
      Lane      wildebeest   all-year            -            -        -         -       -
      Lane      all-species  any                 -            -        -         -       -
      Lane      all-species  all-year            -            -        -         -       -

      """
  })
}

test "a week over two years is enough to be tracked, and a second less isn't" with scenarios {
  plan = PlanFile {
    ..ranch,
    herds: [counted("north", "zebra", 70), counted("south", "oryx", 20)],
    zones: [west_block],
  }

  stays = [
    stay("north", "2023-03-01", 3 * day, 500, 500),
    stay("north", "2024-03-01", 4 * day, 2500, 500),
    stay("north", "2024-07-01", 7 * day - 1s, 500, 500),
    stay("south", "2024-03-01", 7 * day, -9000, 500),
    stay("south", "2024-07-01", 7 * day, 1500, 500),
  ]
  with_tool(() => {
    result = run_pressure(plan, stays)
    expect result.exit_code == 0
    expect result.stderr
      == untracked_warning("north", "dry") + off_map_warning("100.0%", "oryx's use in wet")
    expect result.stdout == """
      Herd       Fixes  Gaps too long  Gaps too fast  Excluded s  Accepted s  Rate m²/s
      north          6              2              0  41,558,400   1,209,599       0.00
      south          4              1              0   9,936,000   1,209,600       0.00
      all herds     10              3              0  51,494,400   2,419,199          -

      Species      Season    Animal-days on map  Off map  Untracked  50% core km²  95% range km²
      zebra        wet                  10570.0      0.0        0.0          1.00           2.00
      zebra        dry                      0.0      0.0    14980.0          0.00           0.00
      zebra        all-year             10570.0      0.0    14980.0          1.00           2.00
      oryx         wet                      0.0   3020.0        0.0          0.00           0.00
      oryx         dry                   4280.0      0.0        0.0          1.00           1.00
      oryx         all-year              4280.0   3020.0        0.0          1.00           1.00
      all-species  wet                  10570.0   3020.0        0.0          1.00           2.00
      all-species  dry                   4280.0      0.0    14980.0          1.00           1.00
      all-species  all-year             14850.0   3020.0    14980.0          2.00           3.00

      Zone        Species      Season    Animal-days  Animals/km²  Of core  Of range  Of use
      West block  zebra        wet            4530.0         7.50     0.0%     50.0%   42.9%
      West block  zebra        dry                 -            -        -         -       -
      West block  zebra        all-year       4530.0         3.10     0.0%     50.0%   42.9%
      West block  oryx         wet               0.0         0.00        -         -       -
      West block  oryx         dry            4280.0         5.00   100.0%    100.0%  100.0%
      West block  oryx         all-year       4280.0         2.93   100.0%    100.0%  100.0%
      West block  all-species  wet            4530.0         7.50     0.0%     50.0%   42.9%
      West block  all-species  dry            4280.0         5.00   100.0%    100.0%  100.0%
      West block  all-species  all-year       8810.0         6.03    50.0%     66.7%   59.3%

      """
  })
}

test "a herd with no fix is untracked, and has no row in the herd table" with scenarios {
  with_tool(() => {
    result = run_pressure(with_bachelors, z1_stays)
    expect result.exit_code == 0 and result.stderr == untracked_warning("bachelors", "wet, dry")
    expect result.stdout == """
      Herd       Fixes  Gaps too long  Gaps too fast  Excluded s  Accepted s  Rate m²/s
      z1             6              2              0  17,625,600   1,382,400       0.00
      all herds      6              2              0  17,625,600   1,382,400          -

      Species      Season    Animal-days on map  Off map  Untracked  50% core km²  95% range km²
      zebra        wet                  18100.0      0.0    54300.0          1.00           2.00
      zebra        dry                  18400.0      0.0    55200.0          1.00           1.00
      zebra        all-year             36500.0      0.0   109500.0          1.00           3.00
      all-species  wet                  18100.0      0.0    54300.0          1.00           2.00
      all-species  dry                  18400.0      0.0    55200.0          1.00           1.00
      all-species  all-year             36500.0      0.0   109500.0          1.00           3.00

      Zone   Species      Season    Animal-days  Animals/km²  Of core  Of range  Of use
      Block  zebra        wet           13575.0        75.00   100.0%     50.0%   75.0%
      Block  zebra        dry               0.0         0.00     0.0%      0.0%    0.0%
      Block  zebra        all-year      13575.0        37.19     0.0%     33.3%   37.2%
      Block  all-species  wet           13575.0        75.00   100.0%     50.0%   75.0%
      Block  all-species  dry               0.0         0.00     0.0%      0.0%    0.0%
      Block  all-species  all-year      13575.0        37.19     0.0%     33.3%   37.2%

      """
  })
}

test "with no herds, no zone looks clear" with scenarios {
  with_tool(() => {
    result = run_pressure(PlanFile { ..ranch, herds: [], zones: [borehole] }, [])
    expect result.exit_code == 0 and result.stderr == ""
    expect printed_zones(result) == """
      Zone      Species      Season    Animal-days  Animals/km²  Of core  Of range  Of use
      Borehole  all-species  wet                 -            -        -         -       -
      Borehole  all-species  dry                 -            -        -         -       -
      Borehole  all-species  all-year            -            -        -         -       -

      """
  })
}

test "pressure refuses a bad, uncounted or unknown herd before anything is written" with scenarios {
  stays = [stay("z1", "2024-03-01", 8 * day, 0, 0), stay("o1", "2024-03-01", 8 * day, 0, 0)]
  (zebra, oryx) = (counted("z1", "zebra", 800), counted("o1", "oryx", 10))
  gnu = counted("g1", "gnu", 1, rate: "30")
  no_species = refused(`the plan gives no species to the herd "o1"`)
  with_tool(() => {
    expect run_pressure(PlanFile { ..ranch, herds: [zebra] }, stays) == no_species
    expect run_pressure(PlanFile { ..ranch, herds: [zebra, rated("o1", "0")] }, stays) == no_species
    expect run_pressure(PlanFile { ..ranch, herds: [counted("z1", "zebra", 0), oryx] }, stays)
      == refused(`plan.json: "herds[0].head": must be 1 to 1000000`)
    expect run_pressure(
      PlanFile { ..ranch, herds: [counted("z1", "all-species", 800), oryx] },
      stays,
    ) == refused(`plan.json: "herds[0].species": can't be all-species, which names their sum`)
    expect run_pressure(PlanFile { ..ranch, herds: [zebra, counted("O1", "oryx", 10)] }, stays)
      == no_species
    expect run_pressure(PlanFile { ..ranch, herds: [zebra, oryx, gnu] }, stays)
      == refused(`the plan gives a rate to "g1", but no fix has that herd`)
    expect read_file("maps/excluded.csv") is none
  })
}
