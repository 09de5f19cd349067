// Where `pressure --fill` puts the use that's untracked.
import server/scenarios { read_file, run_command }
import ./messages { filled_warning, off_map_warning, partly_filled_warning, untracked_warning }
import ./plans { PlanFile, counted, strip, with_bachelors, with_kudu }
import ./runs { run_pressure, saved, with_tool }
import ./sightings { day, stay, wet_stays, z1_stays }

test "--fill sends a herd with no fix where its species went" with scenarios {
  with_tool(() => {
    result = run_pressure(with_bachelors, z1_stays, "--fill")
    expect result.exit_code == 0 and result.stderr == filled_warning("bachelors", "wet, dry")
    expect result.stdout == """
      Herd       Fixes  Gaps too long  Gaps too fast  Excluded s  Accepted s  Rate m²/s
      z1             6              2              0  17,625,600   1,382,400       0.00
      all herds      6              2              0  17,625,600   1,382,400          -

      Species      Season    Animal-days on map  Off map  Untracked  50% core km²  95% range km²
      zebra        wet                  72400.0      0.0        0.0          1.00           2.00
      zebra        dry                  73600.0      0.0        0.0          1.00           1.00
      zebra        all-year            146000.0      0.0        0.0          1.00           3.00
      all-species  wet                  72400.0      0.0        0.0          1.00           2.00
      all-species  dry                  73600.0      0.0        0.0          1.00           1.00
      all-species  all-year            146000.0      0.0        0.0          1.00           3.00

      Zone   Species      Season    Animal-days  Animals/km²  Of core  Of range  Of use
      Block  zebra        wet           54300.0       300.00   100.0%     50.0%   75.0%
      Block  zebra        dry               0.0         0.00     0.0%      0.0%    0.0%
      Block  zebra        all-year      54300.0       148.77     0.0%     33.3%   37.2%
      Block  all-species  wet           54300.0       300.00   100.0%     50.0%   75.0%
      Block  all-species  dry               0.0         0.00     0.0%      0.0%    0.0%
      Block  all-species  all-year      54300.0       148.77     0.0%     33.3%   37.2%

      """
    expect saved("zebra.wet.use.asc").ends_with("\n4691520000 1563840000 0\n")
    expect saved("pressure.csv").lines()[1].ends_with(",4691520000,6255360000")
  })
}

test "--fill follows the tracked herds by their head, off the map too, and not a herd's few fixes"
    with scenarios {
  plan = PlanFile {
    ..strip,
    herds: [
      counted("a", "eland", 60),
      counted("o1", "oryx", 11),
      counted("b", "eland", 20),
      counted("thin", "eland", 40),
    ],
  }

  stays = [
    stay("a", "2023-01-01", 8 * day, 500, 500),
    stay("a", "2023-08-01", 8 * day, 500, 500),
    stay("b", "2023-01-01", 5 * day, 1500, 500),
    stay("b", "2023-03-01", 5 * day, 9500, 500),
    stay("b", "2023-08-01", 10 * day, 1500, 500),
    stay("thin", "2023-02-01", 3 * day, 2500, 500),
    stay("thin", "2023-09-01", 7 * day, 2500, 500),
    stay("o1", "2023-02-01", 7 * day, 2500, 500),
    stay("o1", "2023-09-01", 7 * day, 500, 500),
  ]
  with_tool(() => {
    result = run_pressure(plan, stays, "--fill")
    expect result.exit_code == 0
    expect result.stderr
      == filled_warning("thin", "wet") + off_map_warning("12.5%", "eland's use in wet")
    expect result.stdout == """
      Herd       Fixes  Gaps too long  Gaps too fast  Excluded s  Accepted s  Rate m²/s
      a              4              1              0  17,625,600   1,382,400       0.00
      b              6              2              0  17,452,800   1,728,000       0.00
      o1             4              1              0  17,712,000   1,209,600       0.00
      thin           4              1              0  18,057,600     864,000       0.00
      all herds     18              5              0  70,848,000   5,184,000          -

      Species      Season    Animal-days on map  Off map  Untracked  50% core km²  95% range km²
      eland        wet                  19005.0   2715.0        0.0          1.00           2.00
      eland        dry                  22080.0      0.0        0.0          1.00           3.00
      eland        all-year             41085.0   2715.0        0.0          1.00           3.00
      oryx         wet                   1991.0      0.0        0.0          1.00           1.00
      oryx         dry                   2024.0      0.0        0.0          1.00           1.00
      oryx         all-year              4015.0      0.0        0.0          1.00           2.00
      all-species  wet                  20996.0   2715.0        0.0          1.00           3.00
      all-species  dry                  24104.0      0.0        0.0          1.00           3.00
      all-species  all-year             45100.0   2715.0        0.0          1.00           3.00

      Zone   Species      Season    Animal-days  Animals/km²  Of core  Of range  Of use
      Block  eland        wet           16290.0        90.00   100.0%     50.0%   85.7%
      Block  eland        dry           11040.0        60.00   100.0%     33.3%   50.0%
      Block  eland        all-year      27330.0        74.88   100.0%     33.3%   66.5%
      Block  oryx         wet               0.0         0.00     0.0%      0.0%    0.0%
      Block  oryx         dry            2024.0        11.00   100.0%    100.0%  100.0%
      Block  oryx         all-year       2024.0         5.55   100.0%     50.0%   50.4%
      Block  all-species  wet           16290.0        90.00   100.0%     33.3%   77.6%
      Block  all-species  dry           13064.0        71.00   100.0%     33.3%   54.2%
      Block  all-species  all-year      29354.0        80.42   100.0%     33.3%   65.1%

      """
  })
}

test "two herds that are tracked in different seasons fill each other in" with scenarios {
  plan = PlanFile { ..strip, herds: [counted("early", "zebra", 30), counted("late", "zebra", 50)] }
  stays = [
    stay("early", "2023-02-01", 7 * day, 500, 500),
    stay("late", "2023-09-01", 7 * day, 2500, 500),
  ]
  with_tool(() => {
    result = run_pressure(plan, stays, "--fill")
    expect result.exit_code == 0
    expect result.stderr == filled_warning("early", "dry") + filled_warning("late", "wet")
    expect result.stdout == """
      Herd       Fixes  Gaps too long  Gaps too fast  Excluded s  Accepted s  Rate m²/s
      early          2              0              0           0     604,800       0.00
      late           2              0              0           0     604,800       0.00
      all herds      4              0              0           0   1,209,600          -

      Species      Season    Animal-days on map  Off map  Untracked  50% core km²  95% range km²
      zebra        wet                  14480.0      0.0        0.0          1.00           1.00
      zebra        dry                  14720.0      0.0        0.0          1.00           1.00
      zebra        all-year             29200.0      0.0        0.0          1.00           2.00
      all-species  wet                  14480.0      0.0        0.0          1.00           1.00
      all-species  dry                  14720.0      0.0        0.0          1.00           1.00
      all-species  all-year             29200.0      0.0        0.0          1.00           2.00

      Zone   Species      Season    Animal-days  Animals/km²  Of core  Of range  Of use
      Block  zebra        wet           14480.0        80.00   100.0%    100.0%  100.0%
      Block  zebra        dry               0.0         0.00     0.0%      0.0%    0.0%
      Block  zebra        all-year      14480.0        39.67     0.0%     50.0%   49.6%
      Block  all-species  wet           14480.0        80.00   100.0%    100.0%  100.0%
      Block  all-species  dry               0.0         0.00     0.0%      0.0%    0.0%
      Block  all-species  all-year      14480.0        39.67     0.0%     50.0%   49.6%

      """
  })
}

test "a species with no tracked herd in a season stays untracked there, even with --fill"
    with scenarios {
  plan = PlanFile {
    ..strip,
    herds: [counted("z1", "zebra", 1), counted("z2", "zebra", 9), counted("k1", "kudu", 100)],
  }

  stays = [stay("z1", "2023-02-01", 7 * day, 500, 500)]
  with_tool(() => {
    result = run_pressure(plan, stays, "--fill")
    expect result.exit_code == 0
    expect result.stderr
      == untracked_warning("z1", "dry")
        + partly_filled_warning("z2", filled: "wet", untracked: "dry")
        + untracked_warning("k1", "wet, dry")
    expect result.stdout.split_text("\n\n").get(1) == """
      Species      Season    Animal-days on map  Off map  Untracked  50% core km²  95% range km²
      zebra        wet                   1810.0      0.0        0.0          1.00           1.00
      zebra        dry                      0.0      0.0     1840.0          0.00           0.00
      zebra        all-year              1810.0      0.0     1840.0          1.00           1.00
      kudu         wet                      0.0      0.0    18100.0          0.00           0.00
      kudu         dry                      0.0      0.0    18400.0          0.00           0.00
      kudu         all-year                 0.0      0.0    36500.0          0.00           0.00
      all-species  wet                   1810.0      0.0    18100.0          1.00           1.00
      all-species  dry                      0.0      0.0    20240.0          0.00           0.00
      all-species  all-year              1810.0      0.0    38340.0          1.00           1.00
      """
  })
}

test "use that --fill leaves untracked is in no zone's density" with scenarios {
  with_tool(() => {
    result = run_pressure(with_kudu, wet_stays, "--fill")
    expect result.exit_code == 0
    expect result.stderr
      == untracked_warning("z1", "dry")
        + partly_filled_warning("z2", filled: "wet", untracked: "dry")
        + untracked_warning("k1", "wet, dry")
    expect result.stdout == """
      Herd       Fixes  Gaps too long  Gaps too fast  Excluded s  Accepted s  Rate m²/s
      z1             4              1              0   4,579,200     691,200       0.00
      all herds      4              1              0   4,579,200     691,200          -

      Species      Season    Animal-days on map  Off map  Untracked  50% core km²  95% range km²
      zebra        wet                  18100.0      0.0        0.0          1.00           2.00
      zebra        dry                      0.0      0.0    18400.0          0.00           0.00
      zebra        all-year             18100.0      0.0    18400.0          1.00           2.00
      kudu         wet                      0.0      0.0      905.0          0.00           0.00
      kudu         dry                      0.0      0.0      920.0          0.00           0.00
      kudu         all-year                 0.0      0.0     1825.0          0.00           0.00
      all-species  wet                  18100.0      0.0      905.0          1.00           2.00
      all-species  dry                      0.0      0.0    19320.0          0.00           0.00
      all-species  all-year             18100.0      0.0    20225.0          1.00           2.00

      Zone   Species      Season    Animal-days  Animals/km²  Of core  Of range  Of use
      Block  zebra        wet           13575.0        75.00   100.0%     50.0%   75.0%
      Block  zebra        dry                 -            -        -         -       -
      Block  zebra        all-year      13575.0        37.19   100.0%     50.0%   75.0%
      Block  kudu         wet                 -            -        -         -       -
      Block  kudu         dry                 -            -        -         -       -
      Block  kudu         all-year            -            -        -         -       -
      Block  all-species  wet           13575.0        75.00   100.0%     50.0%   75.0%
      Block  all-species  dry                 -            -        -         -       -
      Block  all-species  all-year      13575.0        37.19   100.0%     50.0%   75.0%

      """
  })
}

test "map and simulate refuse --fill" with scenarios {
  with_tool(() => {
    result = run_command("{each("map plan.json fixes.csv -o maps", "simulate plan.json")} --fill")
    expect result.exit_code == 2 and result.stdout == "" and result.stderr.contains("--fill")
    expect read_file("maps/excluded.csv") is none
  })
}
