// Cuts gaps at the ends of months, so that each second can be counted in its own season.
import time
import ./gaps { Fix, Gap, Instant }

pub const seconds_per_day = 86_400

// The part of a gap that falls in one month.
pub data Leg { gap: Gap, start: Instant, end: Instant }
  where gap.from.time <= start < end <= gap.to.time

pub fn Leg.seconds(self) -> Int { @end - @start }

// Unbroken accepted time in one month. It stands for all its legs, which aren't kept.
pub data Stretch { month: time.Month, start: Instant, end: Instant }

pub fn Stretch.seconds(self) -> Int { @end - @start }

pub spec fn Stretch.has(self, second: Int) -> Bool { @start <= second < @end }

// The month in which a second passed, in UTC.
pub spec fn month_of(second: Int) -> Int {
  opaque
  time.date_of_epoch_day(second.floor_div(86_400)).month
}

pub spec fn Stretch.is_in_its_month(self) -> Bool {
  @start < @end and every second in @start..@end { month_of(second) == @month }
}

// Returns the stretch's part of the time between two fixes, if it has any.
pub inline fn Stretch.leg(self, from: Fix, to: Fix) -> Leg? {
  (start, end) = (max(from.time, @start), min(to.time, @end))
  if start < end { Leg { gap: Gap { from, to }, start, end } } else { none }
}

// Returns the month that an instant is in, in UTC, and when the next one begins.
fn month_around(instant: Instant) -> (time.Month, Int) {
  claim result.1 > instant
  claim every second in instant..result.1 { month_of(second) == result.0 }

  date = time.Date.from_day_number(instant.floor_div(seconds_per_day))
  days_left = time.days_in_month(date.year, date.month) - date.day + 1
  end = (date.day_number() + days_left) * seconds_per_day
  prove every second in instant..end { month_of(second) == date.month } by {
    later_in_month(date, second.floor_div(86_400) - time.epoch_day(date))
  }

  (date.month, end)
}

proof fn later_in_month(date: time.Date, days: Int) {
  require 0 <= days <= time.month_length(date.year, date.month) - date.day
  claim time.date_of_epoch_day(time.epoch_day(date) + days).month == date.month

  time.epoch_day_round_trip(time.Date { ..date, day: date.day + days })
}

fn cut(from: Instant, to: Instant, edit stretches: List<Stretch>) {
  require from <= to

  claim stretches.sum(stretch => stretch.seconds())
    == (old stretches).sum(stretch => stretch.seconds()) + to - from
  claim every second: Instant {
    stretches.count(stretch => stretch.has(second))
      == (old stretches).count(stretch => stretch.has(second)) + Int(from <= second < to)
  }

  claim if every stretch in old stretches { stretch.is_in_its_month() } {
    every stretch in stretches { stretch.is_in_its_month() }
  }

  var start = from
  while start < to {
    (month, month_end) = month_around(start)
    end = min(month_end, to)
    stretches.push(Stretch { month, start, end })
    start = end
  }
}

pub fn by_month(gaps: [Gap]) -> List<Stretch> {
  // Joining and cutting neither lose nor add time.
  claim result.sum(stretch => stretch.seconds()) == gaps.sum(gap => gap.seconds())

  // Nor do they move a second, or count it in another month than its own.
  claim every second: Instant {
    result.count(stretch => stretch.has(second)) == gaps.count(gap => gap.has(second))
  }

  claim every stretch in result { stretch.is_in_its_month() }

  var stretches = List<Stretch>(), start: Instant = 0, end: Instant = 0
  for at, gap in gaps {
    invariant stretches.sum(stretch => stretch.seconds()) + end - start
      == gaps[..at].sum(done => done.seconds())

    // The time from `start` to `end` is joined, and waits to be cut.
    invariant every second: Instant {
      stretches.count(stretch => stretch.has(second)) + Int(start <= second < end)
        == gaps[..at].count(done => done.has(second))
    }

    invariant start <= end and every stretch in stretches { stretch.is_in_its_month() }

    if gap.from.time != end {
      cut(start, end, edit stretches)
      start = gap.from.time
    }

    end = gap.to.time
  }

  cut(start, end, edit stretches)
  stretches
}
