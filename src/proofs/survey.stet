// Why a stretch is inside its block, and why counting routes at each second gives their total.
part of survey

proof fn is_between_the_fixes(
  block: Block,
  limits: Limits,
  stretches: [Stretch],
  one: Stretch,
  second: Instant,
) {
  require gaps.is_in_order(block.ends()), stretches.has(one), one.has(second)
  require stretches.count(stretch => stretch.has(second))
    == accepted_among(block.gaps(), limits).count(gap => gap.has(second))
  claim first_time(block.ends()) <= second < last_time(block.ends())

  gaps.gaps_fill_their_span(block.ends())
  gaps.each_gap_is_accepted_or_excluded(block.gaps(), limits)
  prove stretches.count(stretch => stretch.has(second)) > 0
}

proof fn seconds_add_up(routes: [Route]) {
  claim routes.sum(route => route.stretch.seconds())
    == all_seconds().sum(second => times_among(routes, second))

  prove every route in routes {
    route.stretch.seconds() == all_seconds().sum(second => Int(route.stretch.has(second)))
  } by {
    counts_its_seconds(route.stretch, gaps.earliest, gaps.latest)
  }

  sum_by_rows_or_columns(
    routes,
    all_seconds(),
    (route, second) => Int(route.stretch.has(second)),
    route => route.stretch.seconds(),
    second => times_among(routes, second),
  )
}

proof fn counts_its_seconds(stretch: Stretch, from: Int, to: Int) {
  claim range_list(from, to).sum(second => Int(stretch.has(second)))
    == max(min(to, stretch.end) - max(from, stretch.start), 0)
}
