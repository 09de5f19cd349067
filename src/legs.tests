import ./walks { fix }

fn resting(start: Instant, end: Instant) -> Gap {
  Gap { from: fix(start, 0, 0), to: fix(end, 0, 0) }
}

fn seconds_by_month(gap: Gap) -> List<Int> {
  var months = List.filled(12, 0)
  for stretch in by_month([gap]) { months[stretch.month - 1] += stretch.seconds() }
  months
}

fn instant(text: Str) -> Instant { (time.parse(text) else panic("that's a time")).seconds() }

fn seconds_between(start: Str, end: Str) -> List<Int> {
  seconds_by_month(resting(instant(start), instant(end)))
}

test seconds_between {
  "2024-01-31T23:59:50Z", "2024-03-01T00:00:07Z" => [10, 29 * 86_400, 7, 0, 0, 0, 0, 0, 0, 0, 0, 0]
  "1969-12-31T23:59:59Z", "1970-01-01T00:00:02Z" => [2, 0, 0, 0, 0, 0, 0, 0, 0, 0, 0, 1]
  "2025-06-30T23:00:00Z", "2025-07-01T00:00:00Z" => [0, 0, 0, 0, 0, 3600, 0, 0, 0, 0, 0, 0]
  "9999-12-31T23:59:58Z", "9999-12-31T23:59:59Z" => [0, 0, 0, 0, 0, 0, 0, 0, 0, 0, 0, 1]
  "2025-06-01T00:00:00Z", "2025-06-01T00:00:00Z" => [0, 0, 0, 0, 0, 0, 0, 0, 0, 0, 0, 0]
}

test "gaps that meet are joined, and a break or a new month ends a stretch" {
  expect by_month([resting(-9, -5), resting(-5, 2), resting(2, 2), resting(2, 4), resting(5, 6)])
    == [
      Stretch { month: 12, start: -9, end: 0 },
      Stretch { month: 1, start: 0, end: 4 },
      Stretch { month: 1, start: 5, end: 6 },
    ]
}

type Hour = Int where -1_000_000 <= it <= 2_000_000
type Hours = Int where 0 <= it <= 2000

test "each hour is counted in the month in which it passed" (first: Hour, count: Hours) {
  var expected = List.filled(12, 0)
  for hour in first..first + count {
    expected[time.date(Moment.from_seconds(hour * 3600)).month - 1] += 3600
  }

  expect seconds_by_month(resting(first * 3600, (first + count) * 3600)) == expected
}
