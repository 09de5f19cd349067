// Cuts gaps at the ends of months, so that each second can be counted in its own season.
import time
import ./gaps { Gap, Instant }

const seconds_per_day = 86_400

// The part of a gap that falls in one month.
pub data Leg { gap: Gap, start: Instant, end: Instant }
  where gap.from.time <= start < end <= gap.to.time

pub fn Leg.seconds(self) -> Int { @end - @start }

// Returns the month that an instant is in, in UTC, and when the next one begins.
fn month_around(instant: Instant) -> (time.Month, Int) {
  date = time.Date.from_day_number(instant.floor_div(seconds_per_day))
  days_left = time.days_in_month(date.year, date.month) - date.day + 1
  (date.month, (date.day_number() + days_left) * seconds_per_day)
}

// Returns a list of legs for each month of the year, with January's first.
pub fn by_month(gaps: [Gap]) -> List<List<Leg>> {
  claim result.size == 12

  // Cutting neither loses nor adds time.
  claim result.sum(legs => legs.sum(leg => leg.seconds())) == gaps.sum(gap => gap.seconds())

  var months = List.filled(12, List<Leg>())
  for at, gap in gaps {
    invariant months.sum(legs => legs.sum(leg => leg.seconds()))
      == gaps[..at].sum(done => done.seconds())

    var start = gap.from.time
    while start < gap.to.time {
      invariant months.sum(legs => legs.sum(leg => leg.seconds()))
        == gaps[..at].sum(done => done.seconds()) + start - gap.from.time

      (month, month_end) = month_around(start)
      end = min(month_end, gap.to.time)
      months[month - 1].push(Leg { gap, start, end })
      start = end
    }
  }

  months
}
