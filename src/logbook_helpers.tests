// Helpers for tests that drive a logbook directly, on a fake disk, so that every time is exact.
import io
import ./archive
import ./calendar { Order }
import ./change { Change }
import ./entry { Entry }
import ./extract
import ./logbook { Grace, Logbook, Outcome, Policy }
import ./request { Request, Span, all_time }
import ./ship_time { Instant, hour, minute }
import ./time_helpers { OrderHour, ZoneHours, instant }

// Seals each day as soon as it ends.
pub const prompt = Policy { grace: 0s, max_gap_days: 9 }

// Begins a voyage at the first instant of 1970, in UTC.
pub fn new_voyage() -> io.Folder {
  folder = io.Folder.open_or_create("log")
  logbook.begin(folder, 0, 0)
  folder
}

pub fn entry_at(hours: Int) -> Change { :entry(Entry { at: hours * hour, id: "a", text: "Fog" }) }

// Makes the first day 25 hours long.
pub const retard = Change.order(Order { at: 20 * hour, zone: -60 })

// A zone of none withdraws the order.
pub data OrderChange { hours: OrderHour, zone: ZoneHours? }

pub fn OrderChange.change(self) -> Change {
  zone = @zone else return :withdrawal(@hours * hour)
  :order(Order { at: @hours * hour, zone: zone * 60 })
}

pub fn day_names(folder: io.Folder) -> List<Text> { archive.list(folder).map(file => file.name) }

// A file that's missing has no text.
pub fn text_of(folder: io.Folder, path: Str) -> Text {
  folder.read_text(path) catch io.Error { reason: :missing, .. } { "" }
}

// This works on a read-only file too.
pub fn replace_in(folder: io.Folder, path: Str, from: Str, to: Str) {
  text = folder.read_text(path).replace(from, to)
  folder.remove(path)
  folder.save(path, text)
}

pub fn span(from: Str = "", until: Str = "") -> Request {
  :span(Span {
    from: if from.is_empty() { all_time.from } else { instant(from) },
    until: if until.is_empty() { all_time.until } else { instant(until) },
  })
}

pub fn date(text: Str) -> Request { :date(ship_time.date_at(instant("{text}T00:00:00Z"), 0)) }

pub data Ship { folder: read io.Folder, log: Logbook, now: Instant, policy: Policy }

pub fn Ship.begin(folder: io.Folder, when: Str, grace: Grace = 1m) -> Ship {
  (now, zone) = ship_time.parse_stamp(when) else panic("not a stamp")
  logbook.begin(folder, now, zone)
  policy = Policy { grace, max_gap_days: 14 }
  var log = Logbook.open(folder)
  log.catch_up(now, policy)
  Ship { folder, log, now, policy }
}

// The logger looks at the clock often enough to record no outage.
pub fn Ship.sail_until(edit self, when: Str) {
  while @now < instant(when) {
    @now = min(@now + 49 * minute, instant(when))
    @log.catch_up(@now, @policy)
  }
}

pub fn Ship.restart(edit self) {
  @log = Logbook.open(@folder)
  @log.catch_up(@now, @policy)
}

pub fn Ship.stop_until(edit self, when: Str) {
  replace(edit @log, Logbook.open(@folder)).stop(@now)
  @now = instant(when)
  @restart()
}

pub fn Ship.send(edit self, line: Str) -> Outcome { @log.submit([Change.parse(line)], @now)[0] }

pub fn Ship.log_on_time(edit self, line: Str) {
  @sail_until(line.cut(' ').0)
  expect @send("entry {line}") == :taken
}

pub fn Ship.past_midnight(folder: io.Folder, grace: Grace = 1m) -> Ship {
  var ship = Ship.begin(folder, "2030-03-01T08:00:00+12:00", grace)
  expect ship.send("order 2030-03-02T02:00:00+12:00 +11:00") == :taken
  ship.log_on_time("2030-03-01T22:00:00+12:00 a Fog")
  ship.log_on_time("2030-03-01T23:30:00+12:00 b Speed reduced")
  ship.log_on_time("2030-03-02T01:30:00+12:00 c Vessel sighted")
  ship
}

// Day 1 is sealed and has a late entry, and day 2 is open.
pub fn Ship.after_collision(folder: io.Folder) -> Ship {
  var ship = Ship.past_midnight(folder)
  ship.log_on_time("2030-03-02T01:20:00+11:00 d Collision")
  ship.sail_until("2030-03-01T14:25:00Z")
  expect ship.send("entry 2030-03-01T23:10:00+12:00 e Whistle sounded") is :late(_)
  ship.sail_until("2030-03-02T03:00:00+11:00")
  ship
}

// Returns what `read` prints, without the last newline.
pub fn extract_of(folder: io.Folder, request: Request, now: Instant) -> Text {
  var printed = ""
  is_sound = extract.print(
    folder,
    request,
    now,
    text => printed.add(text),
  ) catch extract.NoSuchDay(_) {
    expect printed == ""
    false
  }

  expect is_sound == printed.contains("\nthe extract is sound: ")
  copy printed.trim_suffix("\n")
}

pub fn Ship.extract(self, request: Request = :span(all_time)) -> Text {
  extract_of(@folder, request, @now)
}

// Returns the ids of the entries in an extract, whose last line has to count them.
pub fn ids_in(printed: Str) -> List<Text> {
  ids = printed.lines().filter_map(line => match line.split(' ').list() {
    ["entry", _, id, ..] | ["late", _, "received", _, id, ..] => some(copy id)
    else => none
  })

  expect printed.is_empty() or printed.ends_with("sound: entries {ids.size}")
  ids
}
