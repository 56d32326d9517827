test parse_zone {
  "+09:30" => 570
  "-00:30" => -30
  "-14:00" => -840
  "+14:01" => none
  "+09:60" => none
  "09:30"  => none
  "+-9:30" => none
  "+9"     => none
}

test parse_instant {
  "1970-01-01T01:00:01+01:00" => 1_000_000
  "1969-12-31T23:59:59Z"      => none
  "9999-01-01T00:00:00Z"      => none
  "2027-03-01T09:00:00"       => none
}

test "a stamp reads back as the same instant and zone" (at: Instant, zone: Zone) {
  expect parse_stamp(stamp(at, zone)) == (at, zone)
  expect parse_instant(utc(at)) == at
  expect stamp(at, zone).starts_with(date_text(date_at(at, zone)))
}

expect stamp(0, -60) == "1969-12-31T23:00:00.000-01:00"
expect length_text(25 * hour + 61_000_000) == "25h01m01s"
