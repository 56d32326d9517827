test "a fingerprint is of the entry, and not of when it came" {
  entry = "entry 2030-03-01T10:00:00.000+00:00 a Fire drill"

  // This is on the disk, so it has to stay as it is.
  expect fingerprint("{each("noon", "dusk")} {entry}").hex(15) == "122a6e747b8ed23"
  expect fingerprint("noon {entry}s") != fingerprint("noon {entry}")
}

test "a line comes apart as it was made, whatever its entry says" (entry: Entry, zone: Zone) {
  filed = Entry { ..entry, text: "{entry.text} entry {entry.text}" }
  line = line_for(filed, zone, 0)
  parts = Parts.of(line)
  expect parts.received == utc(0) and Entry.parse(parts.entry) == filed
  expect parts.entry == "{stamp(entry.at, zone)} {filed.id} {filed.text}"
}

expect Parts.of("at noon entry x")
  == Parts { received: "at noon", identity: "noon entry x", entry: "x" }

expect Parts.of("Fog") == Parts { received: "Fog", identity: "", entry: "" }
