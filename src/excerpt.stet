// One day's part of an extract. A day that's open is read from the text that sealing would give it,
// so that sealing changes nothing here.
import ./day_file { Line, Number }
import ./request { Span }
import ./ship_time { Instant, date_text }

// An open day doesn't show the clock changes that are still ahead of `now`.
pub type State = sealed | open(now: Instant)

pub data Excerpt {
  number: Number,
  date: Int,
  state: State,
  marks: List<Str>,
  lost: Size,
  lines: List<Line>,
}

// Returns the lines to show for this time, in order. Entries for one instant keep their order.
pub fn select(lines: [Line], time: Span, state: State) -> List<Line> {
  // An entry is shown as often as it's given if it's for that time, and otherwise not at all.
  claim every entry in lines {
    if entry.kind is :entry and entry.until == entry.from + 1 {
      result.count(line => line == entry)
        == if time.from <= entry.from < time.until { lines.count(line => line == entry) } else { 0 }
    }
  }

  claim every line in result { lines.has(line) }
  claim every i in 0..result.size, j in i + 1..result.size {
    result[i].from < result[j].from
      or (result[i].from == result[j].from and Int(result[i].kind) <= Int(result[j].kind))
  }

  lines
    .filter(line => time.overlaps(line.from, line.until) and not is_ahead(line, state))
    .sorted_by(line => (line.from, Int(line.kind)))
}

fn is_ahead(line: Line, state: State) -> Bool {
  state is :open(now) and line.kind is :clocks and line.from > now
}

pub fn Excerpt.entry_count(self) -> Size { @lines.count(line => line.kind is :entry) }

pub fn Excerpt.text(self) -> Text {
  var text =
    "day {@number} {date_text(@date)} {if @state is :sealed { "sealed" } else { "open" }}\n"
  for mark in @marks { text.add("{mark}\n") }
  if @lost > 0 {
    text.add("LOST late entries {@lost}, accepted by a person\n")
  }

  for line in @lines { text.add("{line.text}\n") }
  text
}
