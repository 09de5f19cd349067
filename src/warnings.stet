// What a planner should know before relying on a run's tables, in the order that it's said.
import ./plan { Plan, all_species, all_year }
import ./pressure { Pressure }
import ./report { percent }
import ./survey { Herd, Summary }

pub fn of_map(plan: Plan, summaries: [Summary]) -> List<Text> {
  empty_zones(plan, summaries[0]) + summaries.filter_map(summary => off_map("the time", summary))
}

pub fn of_pressure(plan: Plan, herds: [Herd], pressures: [Pressure]) -> List<Text> {
  var warnings = untracked_herds(plan, herds, pressures)
  warnings.append(empty_zones(plan, pressures[0].summary))
  for Pressure { species, summary, .. } in pressures {
    if species != all_species and off_map("{species}'s use", summary) is some(warning) {
      warnings.push(warning)
    }
  }

  warnings
}

fn untracked_herds(plan: Plan, herds: [Herd], pressures: [Pressure]) -> List<Text> {
  var were_filled = Set<(Text, Text)>()
  for Pressure { species, filled, summary, .. } in pressures {
    if filled > 0 { were_filled.add((species, summary.season)) }
  }

  least = plan.min_tracked_days.with_noun("day")
  var warnings = List<Text>()
  for member in pressure.members_by_row(plan, herds) {
    untracked = plan.seasons.filter(season => not member.is_tracked(season, plan))
    if untracked.is_empty() { continue }

    by_state = untracked.map(season => season.name).group_by(season => {
      if were_filled.has((member.species, season)) { "filled" } else { "untracked" }
    })

    states = by_state.map((state, seasons) => "is {state} in {seasons.join(", ")}").join(" and ")
    warnings.push("the herd \"{member.name}\" {states} (under {least} of accepted time)")
  }

  warnings
}

// Any season's summary will do, since a zone has the same cells in each.
fn empty_zones(plan: Plan, summary: Summary) -> List<Text> {
  var warnings = List<Text>()
  for at, zone in plan.zones {
    if summary.zones[at].cells == 0 {
      warnings.push("the zone \"{zone.name}\" has no cell on the map")
    }
  }

  warnings
}

// `what` is whose time the summary has. The whole year is only a sum, so it gets no warning.
fn off_map(what: Str, summary: Summary) -> Text? {
  if summary.season == all_year { return none }
  share = try large_share_off_map(summary)
  "{share} of {what} in {summary.season} is off the map"
}

// Returns the percentage that's off the map, if it's enough to warn of.
fn large_share_off_map(summary: Summary) -> Text? {
  claim (result is not none) == (10 * summary.off_map > summary.whole.amount + summary.off_map)

  total = summary.whole.amount + summary.off_map
  if summary.off_map > total.floor_div(10) { percent(summary.off_map, total) } else { none }
}
