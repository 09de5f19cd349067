// Decides which of the gaps between a herd's fixes can be trusted.
import time
import ./ground { Point }

// Seconds since 1970 began in UTC, for any time in the years 0 to 9999.
pub type Instant = Int where earliest <= it <= latest
pub const earliest = -62_167_219_200
pub const latest = 253_402_300_799

// Where a herd was at one time.
pub data Fix { time: Instant, place: Point }

pub fn Fix.time_text(self) -> Text {
  time.Timestamp.of(Moment.from_seconds(@time)).format_fixed(0)
}

// The time between a fix and the same herd's next one.
pub data Gap { from: Fix, to: Fix } where from.time <= to.time

pub fn Gap.seconds(self) -> Int { @to.time - @from.time }

pub spec fn Gap.has(self, second: Int) -> Bool { @from.time <= second < @to.time }

pub spec fn is_in_order(fixes: [Fix]) -> Bool {
  every i in 1..fixes.size { fixes[i - 1].time <= fixes[i].time }
}

pub spec fn is_rising(fixes: [Fix]) -> Bool {
  every i in 1..fixes.size { fixes[i - 1].time < fixes[i].time }
}

// The gap from each fix to the next. This only means anything if they're in order.
pub spec fn between(fixes: [Fix]) -> List<Gap> {
  claim result.size == max(fixes.size - 1, 0)
  claim every i in 0..result.size { result[i] == gap_from(fixes[i], fixes[i + 1]) }

  range_list(0, fixes.size - 1).map(i => gap_from(fixes[i], fixes[i + 1]))
}

spec fn gap_from(from: Fix, to: Fix) -> Gap {
  Gap { from, to: if from.time <= to.time { to } else { from } }
}

pub fn Gap.meters(self) -> F64 { @from.place.distance(@to.place) }

// When the first fix was taken, and the last. They're equal if there are none.
pub spec fn first_time(fixes: [Fix]) -> Int { fixes.first()?.time else 0 }

pub spec fn last_time(fixes: [Fix]) -> Int { fixes.last()?.time else 0 }

pub proof fn gaps_fill_their_span(fixes: [Fix]) {
  require is_in_order(fixes)
  decreases fixes.size

  claim between(fixes).sum(gap => gap.seconds()) == last_time(fixes) - first_time(fixes) >= 0
  claim every second: Instant {
    between(fixes).count(gap => gap.has(second))
      == Int(first_time(fixes) <= second < last_time(fixes))
  }

  if fixes.size > 1 {
    last = fixes.size - 1
    gaps_fill_their_span(fixes[..last])
    prove between(fixes) == between(fixes[..last]) + [gap_from(fixes[last - 1], fixes[last])]
  }
}

pub data Limits { max_seconds: u32, max_meters_per_hour: Speed }
pub type Speed = Int where 0 <= it <= 1_000_000_000

pub type Reason = too_long | too_fast
pub data Exclusion { gap: Gap, reason: Reason }

// Whether a gap is short enough, and could be covered in a straight line at the top speed. The
// speeds are compared as squares, which is exact and needs no special case for a gap of no time.
pub spec fn is_plausible(from: Fix, to: Fix, limits: Limits) -> Bool {
  seconds = to.time - from.time
  east = to.place.x - from.place.x
  north = to.place.y - from.place.y
  reach = limits.max_meters_per_hour * seconds
  seconds <= limits.max_seconds and (east * east + north * north) * 3600 * 3600 <= reach * reach
}

pub spec fn accepted_among(gaps: [Gap], limits: Limits) -> List<Gap> {
  gaps.filter(gap => is_plausible(gap.from, gap.to, limits))
}

// A gap that breaks both limits is listed as too long.
pub spec fn excluded_among(gaps: [Gap], limits: Limits) -> List<Exclusion> {
  gaps.filter(gap => not is_plausible(gap.from, gap.to, limits)).map(gap => Exclusion {
    gap,
    reason: if gap.to.time - gap.from.time > limits.max_seconds { :too_long } else { :too_fast },
  })
}

pub proof fn each_gap_is_accepted_or_excluded(gaps: [Gap], limits: Limits) {
  spec accepted = accepted_among(gaps, limits)
  spec excluded = excluded_among(gaps, limits)
  claim accepted.sum(gap => gap.seconds()) + excluded.sum(listed => listed.gap.seconds())
    == gaps.sum(gap => gap.seconds())
  claim every second: Instant {
    accepted.count(gap => gap.has(second)) + excluded.count(listed => listed.gap.has(second))
      == gaps.count(gap => gap.has(second))
  }
}

pub proof fn screenings_join(early: [Gap], late: [Gap], limits: Limits) {
  claim accepted_among(early + late, limits)
    == accepted_among(early, limits) + accepted_among(late, limits)
  claim excluded_among(early + late, limits)
    == excluded_among(early, limits) + excluded_among(late, limits)
}

// Returns why the gap has to be excluded, or none if it's accepted.
fn Limits.objection(self, gap: Gap) -> Reason? {
  claim (result is none) == is_plausible(gap.from, gap.to, self)
  claim (result == :too_long) == (gap.to.time - gap.from.time > @max_seconds)

  if gap.seconds() > @max_seconds { return :too_long }
  reach = i128(@max_meters_per_hour * gap.seconds())
  needed = i128(gap.from.place.squared_distance(gap.to.place)) * 3600 * 3600
  if needed > reach * reach { :too_fast } else { none }
}

// One herd's gaps. Both lists are in order of time.
pub data Screening { accepted: List<Gap>, excluded: List<Exclusion> }

pub fn screen(fixes: [Fix], limits: Limits) -> Screening {
  require not fixes.is_empty(), every i in 1..fixes.size { fixes[i - 1].time <= fixes[i].time }

  // These are the two lists exactly, with their order and their reasons. That they lose no second
  // follows from `gaps_fill_their_span` and `each_gap_is_accepted_or_excluded`.
  claim result.accepted == accepted_among(between(fixes), limits)
  claim result.excluded == excluded_among(between(fixes), limits)

  var accepted = List<Gap>(), excluded = List<Exclusion>()
  for at in 1..fixes.size {
    invariant accepted == accepted_among(between(fixes)[..at - 1], limits)
    invariant excluded == excluded_among(between(fixes)[..at - 1], limits)

    gap = Gap { from: fixes[at - 1], to: fixes[at] }
    if limits.objection(gap) is some(reason) {
      excluded.push(Exclusion { gap, reason })
    } else {
      accepted.push(gap)
    }
  }

  Screening { accepted, excluded }
}
