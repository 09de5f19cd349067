const example: Str = embed "../example/plan.json"

test "the example is read, with defaults for what it leaves out" {
  plan = Plan.parse(example.replace(`"max_speed_kmh": 15`, `"max_speed_kmh": 7.5`))
  expect plan.limits() == Limits { max_seconds: 43_200, max_meters_per_hour: 7500 }
  expect (plan.core_percent, plan.wider_percent, plan.fix_error_meters) == (50, 95, 20)
  expect plan.seasons[1] == Season { name: "long-rains", months: [3, 4, 5] }
  expect plan.zones[2].shape is :circle(_)
}

fn refusal(old_text: Str, new_text: Str) -> Text {
  _ = Plan.parse(example.replace(old_text, new_text)) catch bad { return bad.message }
  "accepted"
}

test refusal {
  "New ", `New\b`         => `"zones[2].name": can't have control characters`
  "[1, 2]", "[1]"         => `"seasons": must have each month from 1 to 12 exactly once`
  "[1, 2]", "[1, 3]"      => `"seasons": must have each month from 1 to 12 exactly once`
  "[1, 2]", "[1, 2, 2]"   => `"seasons": must have each month from 1 to 12 exactly once`
  "[1, 2]", "[1, 2, 12]"  => `"seasons": must have each month from 1 to 12 exactly once`
  "short-dry", "long-dry" => `"seasons": must all have different names`
  "short-dry", "../dry"   => `"seasons[0].name": must be lower-case letters, digits and dashes`
  "short-dry", "all-year" => `"seasons[0].name": can't be all-year, which names the whole year's map`
  ": 400", ": 0"          => `"map.columns": must be 1 to 10000`
}

test "a misspelled setting, or a core that's wider than the wider range, is refused" {
  expect refusal("max_gap_minutes", "max_gap_hours").contains("Did you mean max_gap_minutes?")
  expect refusal(`"max_speed_kmh": 15`, `"core_percent": 96`)
    .contains("can't be above wider_percent")
}

test "a polygon with two corners swapped is refused" {
  expect refusal("[324000, 24000], [336000, 25000]", "[336000, 25000], [324000, 24000]")
    == `the zone "East grazing block" has sides that cross: `
      + "[324000, 24000] to [335000, 35000] and [326000, 33000] to [336000, 25000]"
}

fn refusal_of_herds(entries: Str) -> Text {
  refusal(`"zones"`, `"herds": [` + entries + `], "zones"`)
}

test refusal_of_herds {
  ""                                       => "accepted"
  `{"name": "a", "wander_rate": 0}, {"name": "A", "wander_rate": 0}` => "accepted"
  `{"name": "a", "wander_rate": 0}, {"name": "a", "wander_rate": 0}` => `"herds": must all have different names`
  `{"name": "a", "wander_rate": 10000}`    => "accepted"
  `{"name": "a", "wander_rate": 10000.01}` => `"herds[0].wander_rate": must be 0 to 10000`
  `{"name": "a", "wander_rate": -0.01}`    => `"herds[0].wander_rate": must be 0 to 10000`
  `{"name": "a", "wander_rate": 45.151}`   => `"herds[0].wander_rate": must have at most 2 digits after the point`
  `{"name": "a", "wander_rate": null}`     => `"herds[0].wander_rate": is null`
  `{"name": "a"}`                          => `"herds[0]": needs wander_rate, or species and head`
  `{"wander_rate": 1}`                     => `"herds[0].name": is needed`
}

fn refusal_of_herd(settings: Str) -> Text { refusal_of_herds(`{"name": "a", ` + settings + "}") }

test refusal_of_herd {
  `"species": "gnu-2", "head": 1`                       => "accepted"
  `"species": "all-year", "head": 1`                    => "accepted"
  `"species": "gnu", "head": 1000000, "wander_rate": 0` => "accepted"
  `"species": "gnu", "head": 1000001`                   => `"herds[0].head": must be 1 to 1000000`
  `"species": "gnu", "head": 0`                         => `"herds[0].head": must be 1 to 1000000`
  `"species": "gnu", "head": 1.5`                       => `"herds[0].head": must be a whole number`
  `"species": "gnu"`                                    => `"herds[0]": needs species and head together`
  `"head": 1, "wander_rate": 0`                         => `"herds[0]": needs species and head together`
  `"species": null, "wander_rate": 0`                   => `"herds[0].species": is null`
  `"species": "Gnu", "head": 1`                         => `"herds[0].species": must be lower-case letters, digits and dashes`
  `"species": "a.b", "head": 1`                         => `"herds[0].species": must be lower-case letters, digits and dashes`
  `"species": "", "head": 1`                            => `"herds[0].species": must be lower-case letters, digits and dashes`
  `"species": "all-species", "head": 1`                 => `"herds[0].species": can't be all-species, which names their sum`
}

test "min_tracked_days is from 1 to 365, and 7 by default" {
  expect Plan.parse(example).min_tracked_days == 7
  expect refusal(`"max_speed_kmh": 15`, `"min_tracked_days": ` + each("1", "365")) == "accepted"
  expect refusal(`"max_speed_kmh": 15`, `"min_tracked_days": ` + each("0", "366"))
    == `"min_tracked_days": must be 1 to 365`
}
