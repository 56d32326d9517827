// The file of a sealed day. Its last line is the SHA-256 of the rest, and the next day quotes that.
import codec
import sha256
import ./calendar { Order, zone_under }
import ./entry { Entry }
import ./outage { Outage }
import ./ship_time {
  Date, Instant, Zone, date_at, date_text, length_text, parse_instant, parse_stamp, stamp, utc,
  zone_text,
}

// Counts the days of the voyage. Dates can repeat, so it's this that identifies a day.
pub type Number = Int where it >= 1

// Names a sealed day's file, and vouches for what's in it.
pub data Link { name: Text, digest: Text }

pub fn Link.line(self) -> Text { "{@name} {@digest}" }

pub fn Link.parse(text: Str) -> Link? {
  (name, digest) = text.cut(' ')
  Link { name, digest: try digest }
}

// A day has the instants from `start` up to but not including `end`. `zone` is the one at `start`.
pub data Heading { number: Number, start: Instant, zone: Zone, end: Instant, follows: Link? }

pub fn Heading.covers(self, at: Instant) -> Bool { @start <= at < @end }
pub fn Heading.date(self) -> Date { date_at(@start, @zone) }
pub fn Heading.name(self) -> Text { "{@stem()}.log" }
pub fn Heading.supplement_name(self) -> Text { "{@stem()}.supplement.log" }
fn Heading.stem(self) -> Text { "{@number.zero_pad(4)}_{date_text(@date())}" }

// Two days never share a file, whatever their dates, and no supplement has a day's name.
pub proof fn names_are_distinct(a: Heading, b: Heading) {
  claim if a.number != b.number { a.name() != b.name() }
  claim if a.number != b.number { a.supplement_name() != b.supplement_name() }
  claim a.name() != b.supplement_name()

  // Each name gives its day's number back, so names for different numbers differ.
  names_begin_with_number(a)
  names_begin_with_number(b)
}

proof fn names_begin_with_number(heading: Heading) {
  claim parsed_int(heading.name().cut('_').0) == heading.number
  claim parsed_int(heading.supplement_name().cut('_').0) == heading.number
}

// All that goes into a day's file.
pub data Day {
  heading: Heading,
  date_before: Date?,
  namesake: Number? = none,  // the latest earlier day that had this date
  zone_before: Zone,
  orders: List<Order>,         // oldest first
  entries: List<Entry>,        // oldest first
  outages: List<Outage> = [],  // only what falls in this day
  sealed_at: Instant,
}

const downtime_mark = "DOWNTIME: the logger was down for the whole of this day"

pub fn Day.is_downtime(self) -> Bool {
  @outages.any(outage => outage.from == @heading.start and outage.until == @heading.end)
}

// Returns the file, and the link by which others refer to it.
pub fn Day.render(self) -> (Text, Link) {
  var text = "{@heading_lines()}\n{@body_lines()}\n{@summary_lines()}"
  digest = digest_of(text)
  text.add("sha256 {digest}\n")
  (text, Link { name: @heading.name(), digest })
}

fn digest_of(text: Str) -> Text { codec.hex(sha256.sha256(text)) }

fn Day.stamp(self, at: Instant) -> Text { stamp(at, zone_under(@heading.zone, @orders, at)) }

fn Day.heading_lines(self) -> Text {
  var text = """
    day {@heading.number} {date_text(@heading.date())}
    from {stamp(@heading.start, @heading.zone)}
    until {@stamp(@heading.end)}
    follows {@heading.follows?.line() else "nothing"}

    """
  if @date_before is some(before) {
    gap = @heading.date() - before
    if gap < 1 {
      text.add("REPEATED DATE: the day before this one was {date_text(before)}\n")
    } else if @namesake is some(number) {
      text.add("REPEATED DATE: day {number} had this date too\n")
    }

    if gap > 1 {
      text.add("SKIPPED DATE: the day before this one was {date_text(before)}\n")
    }
  }

  if @is_downtime() { text.add("{downtime_mark}\n") }
  text
}

fn Day.body_lines(self) -> Text {
  var lines = List<(Instant, Text)>(), zone = @zone_before
  for order in @orders {
    lines.push((order.at, "clocks {stamp(order.at, order.zone)} from {zone_text(zone)}\n"))
    zone = order.zone
  }

  for entry in @entries {
    lines.push((entry.at, "entry {entry.line(@stamp(entry.at))}\n"))
  }

  lines.sort_by_int(line => line.0)

  var text = ""
  for line in lines { text.add(line.1) }
  text
}

fn Day.summary_lines(self) -> Text {
  down = @outages.map(outage => {
    "down {@stamp(outage.from)} until {@stamp(outage.until)}: {outage.cause.explanation}\n"
  })

  """
    closing summary
    length {length_text(@heading.end - @heading.start)}
    entries {@entries.size}
    clock-orders {@orders.size}
    {down.join("")}late entries, if any, are in {@heading.supplement_name()}
    sealed {utc(@sealed_at)}

    """
}

// A file's heading is within this many bytes of its start.
pub const heading_bytes = 512

// Reads the heading from the start of a day's file.
pub fn Heading.parse(text: Str) -> Heading? {
  [first, second, third, fourth, ..] = text.first_bytes(heading_bytes).lines() else return none
  (number, _) = (try first.strip_prefix("day ")).cut(' ')
  (start, zone) = try parse_stamp(try second.strip_prefix("from "))
  end = try parse_instant(try third.strip_prefix("until "))
  if end <= start { return none }

  follows = Link.parse(try fourth.strip_prefix("follows "))
  Heading { number: try Number.of(try number.to_int()), start, zone, end, follows }
}

// What the program needs from a day's file when it reads one back.
pub data Sealed {
  heading: Heading,
  link: Link,
  orders: List<Order>,
  entries: List<Entry>,
  is_downtime: Bool,
}

// Returns none if the file has changed since it was sealed.
pub fn Sealed.parse(text: Str) -> Sealed? {
  (_, last_line) = (try text.strip_suffix("\n")).cut_last('\n')
  digest = try (try last_line).strip_prefix("sha256 ")
  if digest != digest_of(text.trim_suffix("sha256 {digest}\n")) { return none }

  heading = try Heading.parse(text)
  var orders = List<Order>(), entries = List<Entry>()
  for line in text.split('\n') {
    if line.strip_prefix("entry ") is some(rest) {
      entries.push(Entry.parse(rest) catch _ { return none })
    } else if line.strip_prefix("clocks ") is some(rest) {
      (at, zone) = try parse_stamp(rest.cut(' ').0)
      orders.push(Order { at, zone })
    }
  }

  is_downtime = text.split('\n').has(downtime_mark)
  Sealed { link: Link { name: heading.name(), digest }, heading, orders, entries, is_downtime }
}

// Lines for one instant are read back in this order.
pub type Kind = down | clocks | entry

// A line that's about the instants from `from` up to but not including `until`.
pub data Line { kind: Kind, from: Instant, until: Int, text: Str }

pub fn Line.at(kind: Kind, at: Instant, text: Str) -> Line {
  Line { kind, from: at, until: at + 1, text }
}

// Returns the lines of a day's file that have a time, word for word and in the file's order.
pub fn lines_in(text: Str) -> List<Line> { text.split('\n').filter_map(line => Line.parse(line)) }

fn Line.parse(text: Str) -> Line? {
  (word, rest) = text.cut(' ')
  kind = try Kind.from_name(word)
  (time, details) = (try rest).cut(' ')
  from = try parse_instant(time)
  if kind is not :down { return Line.at(kind, from, text) }

  (until, _) = (try (try details).strip_prefix("until ")).cut_text(": ")
  Line { kind, from, until: try parse_instant(until), text }
}

pub fn marks_in(text: Str) -> List<Str> {
  (heading, _) = text.cut_text("\n\n")
  heading.lines().filter(line => line.cut(':').0 is "REPEATED DATE" | "SKIPPED DATE" | "DOWNTIME")
}
