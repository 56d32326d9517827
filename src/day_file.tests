import ./time_helpers { instant }

fn sample() -> Day {
  start = instant("2027-03-01T12:00:00Z")
  Day {
    heading: Heading {
      number: 2,
      start,
      zone: -720,
      end: instant("2027-03-02T11:00:00Z"),
      follows: Link { name: "0001_2027-03-01.log", digest: "abc" },
    },
    date_before: date_at(start, 0),
    zone_before: 720,
    orders: [
      Order { at: start, zone: -720 },
      Order { at: instant("2027-03-01T14:00:00Z"), zone: -660 },
    ],
    entries: [
      Entry.parse("2027-03-01T13:00:00Z a Fog") catch _ { panic("not an entry") },
      Entry.parse("2027-03-01T14:00:00Z b sha256 Clear") catch _ { panic("not an entry") },
    ],
    sealed_at: instant("2027-03-02T11:01:00Z"),
  }
}

test "a day's file" {
  (text, link) = sample().render()
  expect link.name == "0002_2027-03-01.log"
  expect text == """
    day 2 2027-03-01
    from 2027-03-01T00:00:00.000-12:00
    until 2027-03-02T00:00:00.000-11:00
    follows 0001_2027-03-01.log abc
    REPEATED DATE: the day before this one was 2027-03-01

    clocks 2027-03-01T00:00:00.000-12:00 from +12:00
    entry 2027-03-01T01:00:00.000-12:00 a Fog
    clocks 2027-03-01T03:00:00.000-11:00 from -12:00
    entry 2027-03-01T03:00:00.000-11:00 b sha256 Clear

    closing summary
    length 23h00m00s
    entries 2
    clock-orders 2
    late entries, if any, are in 0002_2027-03-01.supplement.log
    sealed 2027-03-02T11:01:00.000Z
    sha256 {link.digest}

    """
}

test "a file reads back, whatever its entries say" (entries: List<Entry>) {
  day = Day { ..sample(), entries: entries.sorted_by(entry => entry.at) }
  (text, link) = day.render()
  expect Sealed.parse(text) == Sealed {
    heading: day.heading,
    link,
    orders: day.orders,
    entries: day.entries,
    is_downtime: false,
  }
}

test "a change to any byte is noticed, and so is a cut" {
  (text, _) = sample().render()
  for index in 0..text.size {
    var bytes = copy text.bytes
    bytes[index] ^= 1
    expect Sealed.parse(bytes.utf8_lossy()) is none
    expect Sealed.parse(text.first_bytes(index)) is none
  }
}

test "an earlier day with the same date is named before a skipped date" {
  day = Day { ..sample(), date_before: sample().heading.date() - 2, namesake: 1 }
  expect day.render().0.lines()[4..6] == [
    "REPEATED DATE: day 1 had this date too",
    "SKIPPED DATE: the day before this one was 2027-02-27",
  ]
}

test "a file's marks and timed lines read back word for word" {
  heading = sample().heading
  outage = Outage { from: heading.start, until: heading.end, cause: :stopped }
  (text, _) = Day { ..sample(), outages: [outage] }.render()
  expect marks_in(text) == ["REPEATED DATE: the day before this one was 2027-03-01", downtime_mark]

  lines = lines_in(text)
  expect lines.map(line => line.kind) == [:clocks, :entry, :clocks, :entry, :down]
  expect lines[3] == Line.at(
    :entry,
    instant("2027-03-01T14:00:00Z"),
    "entry 2027-03-01T03:00:00.000-11:00 b sha256 Clear",
  )
  expect lines[4].from == heading.start and lines[4].until == heading.end
}

test "each entry has one line, at its own time, whatever it says" (entries: List<Entry>) {
  day = Day { ..sample(), orders: [], entries: entries.sorted_by(entry => entry.at) }
  (text, _) = day.render()
  expect lines_in(text).map(line => Entry.parse(line.text.trim_prefix("entry "))) == day.entries
  expect lines_in(text).map(line => line.from) == day.entries.map(entry => entry.at)
  expect marks_in(text).size == 1
}
