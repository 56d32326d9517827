import ./request { all_time }

test "at one instant, down is first, then clocks, then entries in the order they came" {
  lines = [
    Line.at(:entry, 5, "z"),
    Line.at(:clocks, 5, "clocks"),
    Line.at(:entry, 5, "a"),
    Line { kind: :down, from: 5, until: 9, text: "down" },
    Line.at(:entry, 4, "earlier"),
  ]
  expect select(lines, all_time, :sealed).map(line => line.text)
    == ["earlier", "down", "clocks", "z", "a"]
}

test "a down line is shown for any time that it overlaps" {
  lines = [Line { kind: :down, from: 5, until: 9, text: "down" }]
  from = each(0..12)
  expect select(lines, Span { from, until: from + 1 }, :sealed).size == Int(5 <= from < 9)
}

test "only an open day hides what's ahead, and only a clock change" {
  lines = [Line.at(:clocks, 5, "clocks"), Line.at(:entry, 6, "entry")]
  expect select(lines, all_time, :open(4)) == lines[1..]
  expect select(lines, all_time, :open(5)) == lines and select(lines, all_time, :sealed) == lines
}
