// The folder of sealed days.
import io
import time
import ./book { Book }
import ./calendar { Calendar }
import ./chain { Chain, Memory }
import ./damage { blaming }
import ./day_file { Heading, Link, Number, Sealed }
import ./journal
import ./ship_time { Instant, date_at }
import ./damage

pub const folder_name = "days"

pub fn path_of(name: Str) -> Text { "{folder_name}/{name}" }

// A file in the folder that's named as a day or as a supplement.
pub data Listed { number: Number, date: time.Date, name: Text }

pub fn Listed.is_supplement(self) -> Bool { @name.ends_with(".supplement.log") }

pub fn is_supplement_name(name: Str) -> Bool { listed(name) is some(file) and file.is_supplement() }

pub fn supplement_of(day: Str) -> Text { "{day.trim_suffix(".log")}.supplement.log" }

// Lists the files by their days' numbers.
pub fn list(folder: io.Folder) -> List<Listed> {
  folder.list_names(folder_name).filter_map(name => listed(name)).sorted_by(file => file.number)
}

pub fn listed(name: Str) -> Listed? {
  (digits, rest) = (try name.strip_suffix(".log")).cut('_')
  number = try Number.of(try digits.parse_digits(10))
  date = try time.Date.parse((try rest).trim_suffix(".supplement"))
  Listed { number, date, name }
}

// A day begins and ends within 14 hours of its date in UTC, since no zone is further off.
fn could_have(date: Int, at: Instant) -> Bool { (date - date_at(at, 0)).abs() <= 1 }

// Whatever was ordered, a search doesn't pass over the day that has an instant because of its date.
pub proof fn no_day_is_passed_over(calendar: Calendar, at: Instant) {
  claim if calendar.start <= at < calendar.end() { could_have(calendar.date(), at) }
}

// The folder as one batch of changes finds it. It's listed once, and a day that's damaged is read
// once, however many entries are for it.
pub type Search { days: List<Listed>, pub chain: Chain, damage: Map<Text, damage.Damaged> = Map() }

pub fn Search.new(folder: io.Folder, book: Book, take memory: Memory) -> Search {
  days = list(folder).filter(file => not file.is_supplement())
  Search { chain: Chain.new(days, book, memory), days }
}

// Notes why the day with this name can't take late entries.
pub fn Search.rule_out(edit self, name: Str, damage: damage.Damaged) { @damage[name] = damage }

// Returns this voyage's day that has this instant. Trouble with a file is reported only if no other
// has it.
pub fn Search.find(edit self, folder: io.Folder, book: Book, at: Instant) -> Sealed? {
  claim if succeeds and result is some(day) { day.heading.covers(at) }

  var trouble: damage.Damaged? = none
  for file in @days {
    if not could_have(file.date.day_number(), at) { continue }
    found = blaming(path_of(file.name), () => {
      load_if_it_has(folder, file.name, at, @damage.get(file.name))
    }) catch damage {
      @damage[file.name] = damage
      trouble = damage
      continue
    }

    day = take found else continue
    if @chain.link(folder, day.heading.number) == day.link { return day }
    stray = damage.Damaged {
      name: path_of(file.name),
      problem: "the later days don't lead back to it",
    }

    @damage[file.name] = stray
    trouble = stray
  }

  // Another voyage's day may be shorter, and leave this instant with no file. What's remembered
  // can't show that a file has been replaced since.
  if not @chain.is_fresh { @chain = Chain.new(@days, book) }
  @chain.check(folder, at)
  if trouble is some(damage) { fail damage }
  none
}

// A day's file may be large, so this looks at its heading first.
fn load_if_it_has(
  folder: io.Folder,
  name: Str,
  at: Instant,
  known: read damage.Damaged?,
) -> Sealed? {
  if not (try heading_of(folder, name)).covers(at) { return none }
  if known is some(damage) { fail damage }

  // Someone may have replaced the file between the two reads.
  day = load(folder, name)
  if day.heading.covers(at) { day } else { none }
}

// Reads just the start of a day's file, so nothing vouches for the result.
fn heading_of(folder: io.Folder, name: Str) -> Heading? {
  var start = List.filled(day_file.heading_bytes, u8(0))
  size = folder.open(path_of(name)).read_at(0, edit start)
  Heading.parse(start[..size].utf8_lossy())
}

// What a day's file says of itself at its two ends.
pub data Outline { heading: Heading, link: Link }

// Whatever is wrong with a file is reported if its day is read.
pub fn outline_of(folder: io.Folder, file: Listed) -> Outline? {
  outline = try (read_outline(folder, file.name) catch _ { none })
  if outline.heading.number == file.number { outline } else { none }
}

fn read_outline(folder: io.Folder, name: Str) -> Outline? {
  heading = try heading_of(folder, name)
  file = folder.open(path_of(name))
  digest = try file.read_exact(try Size.of(file.size() - 65), 64)
  Outline { link: Link { name: heading.name(), digest: digest.utf8_lossy() }, heading }
}

// Whether a file bears out its outline, whatever it's been renamed to.
pub fn is_whole(folder: io.Folder, name: Str) -> Bool {
  (Sealed.parse(folder.read_text(path_of(name))) is not none) catch _ { false }
}

pub fn load(folder: io.Folder, name: Str) -> Sealed { load_with_text(folder, name).0 }

pub fn load_with_text(folder: io.Folder, name: Str) -> (Sealed, Text) {
  path = path_of(name)
  changed = damage.Damaged { name: path, problem: "it has changed since it was sealed" }
  text = folder.read(path).into_text() else fail changed
  day = Sealed.parse(text) else fail changed
  if day.link.name != name {
    fail damage.Damaged { name: path, problem: "it was sealed as {day.link.name}" }
  }

  (day, text)
}

pub proof fn no_day_is_a_journal(heading: Heading) {
  claim not journal.is_journal_name(path_of(heading.name()))
    and path_of(heading.name()) != journal.unreadable_name
}

// Saves a day's file as read-only. It may be there already, if a crash left the day half closed.
pub fn store(folder: io.Folder, heading: Heading, text: Str) {
  // Nothing here can replace a file.
  claim never uses files except [files.read, io.Folder.save_new, io.Folder.sync]
  claim before io.Folder.save_new(_, path, contents, _, durable) {
    path == path_of(heading.name()) and contents == text.bytes and durable
  }

  name = path_of(heading.name())
  folder.save_new(name, text, mode: 0o444) catch io.Error { reason: :exists, .. } {
    if folder.read(name) != text.bytes {
      fail damage.Damaged { name, problem: "it's in the way of the day that's being sealed" }
    }

    folder.sync(folder_name)
  }
}
