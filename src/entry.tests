import ./ship_time { utc }

test "an entry reads back" (entry: Entry) { expect Entry.parse(entry.line(utc(entry.at))) == entry }

test "the text is kept as it is" {
  expect Entry.parse("1970-01-01T00:00:01Z a  12°N\t ")
    == Entry { at: 1_000_000, id: "a", text: " 12°N\t " }
}

test "each part is checked" {
  expect Entry.parse("noon a fog") fails Malformed.time
  expect Entry.parse("2027-03-01T09:00:00Z") fails Malformed.id
  expect Entry.parse("2027-03-01T09:00:00Z é fog") fails Malformed.id
  expect Entry.parse("2027-03-01T09:00:00Z a") fails Malformed.text
  expect Entry.parse(
    "2027-03-01T09:00:00Z a fog{each("\n", "\r", "\u{1b}", "\u{9b}")}"
  ) fails Malformed.text
}
