// Reads a stretch's legs back from the block that has its gaps.
part proofs/routes

import ./bridge { Motion }
import ./gaps { Fix, first_time, last_time }
import ./legs { Leg, Stretch }
import ./packed { Block }

// A herd's movements in one stretch of time, all of whose gaps are in one block.
pub type Route {
  pub readonly block: read Block,
  pub readonly stretch: Stretch,
  pub readonly motion: Motion,
}
  claim covers(@block, @stretch)

pub spec fn covers(block: Block, stretch: Stretch) -> Bool {
  gaps.is_in_order(block.ends())
    and first_time(block.ends()) <= stretch.start < stretch.end <= last_time(block.ends())
}

pub inline fn Route.new(block: read Block, stretch: Stretch, motion: Motion) -> Route {
  proved require covers(block, stretch)

  Route { block, stretch, motion }
}

// A leg, and which of its block's gaps it's part of.
pub data NumberedLeg { gap: u8, leg: Leg }

// The legs of the block's gaps from `first` up to `end`.
pub spec fn Route.legs_among(self, first: Int, end: Int) -> List<NumberedLeg> {
  decreases end - first

  if first < 0 or first >= min(end, @block.ends().size - 1) { return [] }
  (from, to) = (@block.ends()[first], @block.ends()[first + 1])
  rest = @legs_among(first + 1, end)
  if @stretch.leg(from, to) is some(leg) {
    [NumberedLeg { gap: u8(first), leg }] + rest
  } else {
    rest
  }
}

pub spec fn Route.all_legs(self) -> List<NumberedLeg> { @legs_among(0, @block.ends().size - 1) }

// A route's legs have each second of its stretch once, and no others.
pub proof fn legs_fill_their_stretch(route: Route) {
  claim route.all_legs().sum(found => found.leg.seconds()) == route.stretch.seconds()
  claim every second: gaps.Instant {
    route.all_legs().count(found => found.leg.start <= second < found.leg.end)
      == Int(route.stretch.has(second))
  }

  later_legs_fill_the_rest(route, 0)
}

// How much of the stretch has passed at one of the block's fixes.
pub spec fn Route.seconds_before(self, fix: Int) -> Int {
  @block.ends()[fix.clamp(0, @block.ends().size - 1)].time.clamp(@stretch.start, @stretch.end)
    - @stretch.start
}

pub proof fn legs_add_up(route: Route, first: Int, end: Int) {
  require 0 <= first <= end
  decreases end - first

  claim route.legs_among(first, end).sum(found => found.leg.seconds())
    == route.seconds_before(end) - route.seconds_before(first)
  claim every found in route.legs_among(first, end) {
    found.leg.seconds() == route.seconds_before(found.gap + 1) - route.seconds_before(found.gap)
  }

  if first < end { legs_add_up(route, first + 1, end) }
}

pub type Legs { route: Route, gap: Int, end: Int, from: Fix }
  claim @gap >= @end or 0 <= @gap < @route.block.ends().size and @from == @route.block.ends()[@gap]

pub spec fn Legs.remaining(self) -> List<NumberedLeg> { @route.legs_among(@gap, @end) }

pub inline fn Route.legs(self, first: Int, end: Int) -> Legs {
  claim result.remaining() == @legs_among(first, end)

  Legs { route: self, gap: first, end, from: @block.fix(first) }
}

pub Legs is Iterator {
  inline fn next(edit self) -> NumberedLeg? {
    claim if result is some(found) {
      (old self).remaining() == [found] + @remaining()
    } else {
      (old self).remaining() == []
    }

    while @gap < @end {
      // The gaps that have been passed over had no legs.
      invariant @route.legs_among(@gap, @end) == (old self).remaining()

      (gap, from, to) = (@gap, @from, @route.block.fix(@gap + 1))
      proof if to.time >= @route.stretch.end { no_legs_after_the_stretch(@route, gap + 1, @end) }
      @gap = if to.time >= @route.stretch.end { @end } else { gap + 1 }
      @from = to
      if @route.stretch.leg(from, to) is some(leg) { return NumberedLeg { gap: u8(gap), leg } }
    }

    none
  }
}
