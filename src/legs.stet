// Cuts gaps at the ends of months, so that each second can be counted in its own season.
import time
import ./gaps { Fix, Gap, Instant }

const seconds_per_day = 86_400

// The part of a gap that falls in one month.
pub data Leg { gap: Gap, start: Instant, end: Instant }
  where gap.from.time <= start < end <= gap.to.time

pub fn Leg.seconds(self) -> Int { @end - @start }

// Unbroken accepted time in one month. It stands for all its legs, which aren't kept.
pub data Stretch { month: time.Month, start: Instant, end: Instant }

pub fn Stretch.seconds(self) -> Int { @end - @start }

// Returns the stretch's part of the time between two fixes, if it has any.
pub inline fn Stretch.leg(self, from: Fix, to: Fix) -> Leg? {
  (start, end) = (max(from.time, @start), min(to.time, @end))
  if start < end { Leg { gap: Gap { from, to }, start, end } } else { none }
}

// Returns the month that an instant is in, in UTC, and when the next one begins.
fn month_around(instant: Instant) -> (time.Month, Int) {
  date = time.Date.from_day_number(instant.floor_div(seconds_per_day))
  days_left = time.days_in_month(date.year, date.month) - date.day + 1
  (date.month, (date.day_number() + days_left) * seconds_per_day)
}

fn cut(from: Instant, to: Instant, edit stretches: List<Stretch>) {
  require from <= to

  claim stretches.sum(stretch => stretch.seconds())
    == (old stretches).sum(stretch => stretch.seconds()) + to - from

  var start = from
  while start < to {
    (month, month_end) = month_around(start)
    end = min(month_end, to)
    stretches.push(Stretch { month, start, end })
    start = end
  }
}

pub fn by_month(gaps: [Gap]) -> List<Stretch> {
  // Joining and cutting neither lose nor add time.
  claim result.sum(stretch => stretch.seconds()) == gaps.sum(gap => gap.seconds())

  var stretches = List<Stretch>(), start: Instant = 0, end: Instant = 0
  for at, gap in gaps {
    invariant stretches.sum(stretch => stretch.seconds()) + end - start
      == gaps[..at].sum(done => done.seconds())

    if gap.from.time != end {
      cut(start, end, edit stretches)
      start = gap.from.time
    }

    end = gap.to.time
  }

  cut(start, end, edit stretches)
  stretches
}
