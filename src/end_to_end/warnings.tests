// Which herds, zones and seasons are warned of, and in what order.
import server/scenarios
import ../ground { Grid }
import ./messages { filled_warning, no_cell_warning, off_map_warning, untracked_warning }
import ./plans { PlanFile, circle_zone, counted, nine_cells, polygon_zone, ranch, season, strip }
import ./runs { printed_zones, run_map, run_pressure, saved, with_tool }
import ./sightings { day, stay }

test "a herd gets one warning for all its untracked seasons" with scenarios {
  plan = PlanFile { ..ranch, herds: [counted("b", "gnu", 1), counted("a", "gnu", 1)] }
  stays = [stay("a", "2024-07-01", 8 * day, 0, 0), "b,2024-07-01T00:00:00Z,0,0"]
  with_tool(() => {
    expect run_pressure(plan, stays).stderr
      == untracked_warning("a", "wet")
        + untracked_warning("b", "wet, dry")
        + off_map_warning("75.0%", "gnu's use in dry")
  })
}

test "herds with no fix are named after the others, in the plan's order, and before zones"
    with scenarios {
  herds = ["d", "z", "a", "y", "c"].map(
    name => counted(name, if name == "a" { "kudu" } else { "gnu" }, 1)
  )
  plan = PlanFile { ..ranch, herds, zones: [circle_zone("Dam", -9, -9, 1)] }
  with_tool(() => {
    result = run_pressure(plan, ["z,2024-07-01T00:00:00Z,0,0\ny,2024-07-01T00:00:00Z,0,0"])
    warnings = ["y", "z", "d", "a", "c"].map(name => untracked_warning(name, "wet, dry"))
    expect result.exit_code == 0 and result.stderr == warnings.join("") + no_cell_warning("Dam")
    expect saved("kudu.all-year.use.asc").ends_with("\n0 0 0 0\n0 0 0 0\n")
  })
}

test "a warning spells a zone's name as the plan does" with scenarios {
  with_tool(() => {
    result = run_map(nine_cells(100, [circle_zone(`Old \"Ol Ng'arua\"`, -9, -9, 1)]), [])
    expect result.stderr == no_cell_warning(`Old "Ol Ng'arua"`)
  })
}

type NearMap = Int where -100 <= it <= 400
type Reach = Int where 1 <= it <= 150
type Site { x: NearMap, y: NearMap, reach: Reach, is_round: Bool }

fn Site.zone(self, name: Str) -> Text {
  if @is_round { return circle_zone(name, @x, @y, @reach) }
  polygon_zone(name, "[{@x}, {@y}], [{@x + @reach}, {@y}], [{@x}, {@y + @reach}]")
}

test "each zone is either measured or named as having no cell" (sites: [Site; 4]) with scenarios {
  zones = List.filled_by(4, at => sites[at].zone("site-{at}"))
  with_tool(() => {
    result = run_map(nine_cells(100, zones), [stay("oryx", "2024-03-01", 1h, 50, 50)])
    (shown, exact) = (printed_zones(result).lines(), saved("overlap.csv").lines())
    var warnings = ""
    for at in 1..=8 {
      row = shown[at].words().list()
      has_no_cell = exact[at].split(',').get(2) == "0"
      for column in [4, 6, 7] {
        expect if has_no_cell { row[column] == "-" } else { row[column].ends_with("%") }
      }

      if has_no_cell and row[1] == "year" { warnings.add(no_cell_warning(row[0])) }
    }

    expect result.exit_code == 0 and result.stderr == warnings
  })
}

test "map warns of a fifth of a season's time off the map, but not of exactly a tenth"
    with scenarios {
  stays = [
    stay("oryx", "2023-01-01", 8 * day, 500, 500),
    stay("oryx", "2023-03-01", 2 * day, 9500, 500),
    stay("oryx", "2023-07-01", 9 * day, 1500, 500),
    stay("oryx", "2023-09-01", day, 9500, 500),
  ]
  with_tool(() => {
    result = run_map(strip, stays)
    expect result.exit_code == 0 and result.stderr == off_map_warning("20.0%", "the time in wet")
    expect result.stdout.split_text("\n\n").get(1) == """
      Season     On map s  Off map s    Total s  50% core km²  95% range km²
      wet         691,200    172,800    864,000          1.00           1.00
      dry         777,600     86,400    864,000          1.00           1.00
      all-year  1,468,800    259,200  1,728,000          1.00           2.00
      """

    a_second_more = stays[..3] + [stay("oryx", "2023-09-01", day + 1s, 9500, 500)]
    expect run_map(strip, a_second_more).stderr
      == result.stderr + off_map_warning("10.0%", "the time in dry")
  })
}

test "positions in degrees get a warning, after the others, and a season with no time doesn't"
    with scenarios {
  plan = PlanFile {
    ..ranch,
    map: Grid { ..ranch.map, west: 300_000, south: 20_000 },
    herds: [counted("o1", "oryx", 9)],
    zones: [circle_zone("Dam", -9, -9, 1)],
  }

  fixes = stay("o1", "2023-08-01", 8 * day, 37, 1)
  with_tool(() => {
    expect run_map(plan, [fixes]).stderr
      == no_cell_warning("Dam") + off_map_warning("100.0%", "the time in dry")
    expect run_pressure(plan, [fixes]).stderr
      == untracked_warning("o1", "wet")
        + no_cell_warning("Dam")
        + off_map_warning("100.0%", "oryx's use in dry")
  })
}

test "pressure's share off the map is by head, and leaves out what's untracked" with scenarios {
  plan = PlanFile {
    ..strip,
    herds: [counted("z1", "zebra", 300), counted("z2", "zebra", 100), counted("z3", "zebra", 600)],
  }

  stays = [
    stay("z1", "2023-01-01", 7 * day, 500, 500),
    stay("z2", "2023-01-01", 10 * day, 9500, 500),
    stay("z1", "2023-07-01", 8 * day, 1500, 500),
    stay("z2", "2023-07-01", 8 * day, 1500, 500),
  ]
  off_map = off_map_warning("25.0%", "zebra's use in wet")
  with_tool(() => {
    result = run_pressure(plan, stays)
    expect result.exit_code == 0 and result.stderr == untracked_warning("z3", "wet, dry") + off_map
    expect run_pressure(plan, stays, "--fill").stderr == filled_warning("z3", "wet, dry") + off_map
  })
}

type DayCount = Int where 0 <= it <= 9
type Visit { on_map: DayCount, off_map: DayCount }

fn Visit.fixes(self, herd: Str, month: Int) -> Text {
  (first, next) = ("2023-0{month}", "2023-0{month + 1}")
  stay(herd, "{first}-10", @on_map * day, 500, 500)
    + stay(herd, "{next}-10", @off_map * day, 9500, 500)
}

fn expected_warning(visits: [Visit], what: Str) -> Text {
  (off, all) = (visits.sum(one => one.off_map), visits.sum(one => one.on_map + one.off_map))
  if 10 * off <= all { return "" }
  off_map_warning("{(F64(100 * off) / F64(all)).to_fixed(1)}%", what)
}

// Each herd is its own species. A species or a season may have the name of the other kind's sum.
test "each season or species with over a tenth off the map gets one warning, and nothing else does" (
  visits: [[Visit; 2]; 2],
) with scenarios {
  (species, seasons) = (["zebra", "all-year"], ["wet", "all-species"])
  plan = PlanFile {
    ..strip,
    seasons: [season(seasons[0], 1, 6), season(seasons[1], 7, 12)],
    herds: species.map(name => counted(name, name, 1_000_000)),
  }

  var stays = List<Text>(), of_time = "", of_use = "", untracked = ""
  for at, name in seasons {
    of_time.add(expected_warning([visits[0][at], visits[1][at]], "the time in {name}"))
  }

  for herd, name in species {
    var short = List<Text>()
    for at, visit in visits[herd] {
      stays.push(visit.fixes(name, 1 + 6 * at))
      if visit.on_map + visit.off_map < 7 {
        short.push(seasons[at])
      } else {
        of_use.add(expected_warning([visit], "{name}'s use in {seasons[at]}"))
      }
    }

    // The herd table is in order of name, which is the reverse of the plan's.
    if not short.is_empty() {
      untracked.insert(0, untracked_warning(name, short.join(", ")))
    }
  }

  with_tool(() => {
    (mapped, weighed) = (run_map(plan, stays), run_pressure(plan, stays))
    expect mapped.exit_code == 0 and mapped.stderr == of_time
    expect weighed.exit_code == 0 and weighed.stderr == untracked + of_use
  })
}
