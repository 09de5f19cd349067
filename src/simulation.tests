import ./reading
import ./survey

const example: Str = embed "../example/plan.json"

fn simulated(settings: Settings) -> Text {
  var bytes = List<u8>()
  write_csv(Plan.parse(example), settings, piece => bytes.extend(piece))
  bytes.into_text() else panic("the CSV is ASCII")
}

test "the seed decides the fixes" {
  settings = Settings { herds: 2, years: 1, every_minutes: 10_000, seed: 1 }
  expect simulated(settings) == simulated(settings)
  expect simulated(settings) != simulated(Settings { ..settings, seed: 2 })
}

test "a simulated year has both kinds of bad gap, and most of it is accepted" {
  text = simulated(Settings { herds: 1, years: 1, every_minutes: 60, seed: 1 })
  found = reading.parse(text)
  herd = survey.screen_herds(found, Plan.parse(example))[0]
  expect herd.excluded.any(listed => listed.reason == :too_long)
  expect herd.excluded.any(listed => listed.reason == :too_fast)
  expect 330 * 86_400 < herd.accepted_seconds < 366 * 86_400
}

test "a collar that reports every 90 days gives fixes" {
  expect simulated(Settings { herds: 1, years: 5, every_minutes: 90 * 1440, seed: 1 })
    .contains("herd-1,")
}

// Outages and misses should cost about one fix in twenty.
test "most of the scheduled fixes arrive, however far apart they are" {
  days = 1 << each(0..=20)
  per_herd = Int(366).ceil_div(days)
  herds = Int(2000).ceil_div(per_herd)
  settings = Settings { herds: u32(herds), years: 1, every_minutes: u32(1440 * days), seed: days }
  arrived = simulated(settings).count("\n") - 1
  expect 0.92 < F64(arrived) / F64(herds * per_herd) < 0.98
}
