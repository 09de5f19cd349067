// Why a route's legs fill its stretch, and why reading can stop at the stretch's end.
part of routes

proof fn later_legs_fill_the_rest(route: Route, first: Int) {
  require 0 <= first < route.block.ends().size
  decreases route.block.ends().size - first

  spec later = route.legs_among(first, route.block.ends().size - 1)
  spec start = max(route.block.ends()[first].time, route.stretch.start)
  claim later.sum(found => found.leg.seconds()) == max(route.stretch.end - start, 0)
  claim every second: gaps.Instant {
    later.count(found => found.leg.start <= second < found.leg.end)
      == Int(start <= second < route.stretch.end)
  }

  if first + 1 < route.block.ends().size { later_legs_fill_the_rest(route, first + 1) }
}

proof fn no_legs_after_the_stretch(route: Route, first: Int, end: Int) {
  require 0 <= first < route.block.ends().size, route.block.ends()[first].time >= route.stretch.end
  decreases route.block.ends().size - first

  claim route.legs_among(first, end) == []

  if first + 1 < route.block.ends().size { no_legs_after_the_stretch(route, first + 1, end) }
}
