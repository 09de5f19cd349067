test parse_time {
  "1970-01-01T00:00:00.9Z"    => 0
  "1969-12-31T23:59:59.9Z"    => -1
  "1970-01-01T00:00:00-01:30" => 5400
  "0000-01-01T00:00:00Z"      => gaps.earliest
  "0000-01-01T00:00:00+00:01" => none
  "9999-12-31T23:59:59.999Z"  => gaps.latest
  "1969-12-31T23:59:60Z"      => 0
  "9999-12-31T23:59:60Z"      => none
}

test parse_coordinate {
  "2.4"          => 2
  "2.6"          => 3
  "-2.4"         => -2
  "-2.6"         => -3
  "-100000000.4" => -100_000_000
  "100000000.6"  => none
}
