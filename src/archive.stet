// The folder of sealed days.
import io
import time
import ./damage { Damaged }
import ./day_file { Heading, Link, Number, Sealed }
import ./journal

pub const folder_name = "days"

pub fn path_of(name: Str) -> Text { "{folder_name}/{name}" }

// A file in the folder that's named as a day or as a supplement.
pub data Listed { number: Number, date: time.Date, name: Text }

pub fn Listed.is_supplement(self) -> Bool { @name.ends_with(".supplement.log") }

pub fn is_supplement_name(name: Str) -> Bool { listed(name) is some(file) and file.is_supplement() }

pub fn supplement_of(day: Str) -> Text { "{day.trim_suffix(".log")}.supplement.log" }

// Lists the files by their days' numbers.
pub fn list(folder: io.Folder) -> List<Listed> {
  folder.list_names(folder_name).filter_map(name => listed(name)).sorted_by(file => file.number)
}

pub fn listed(name: Str) -> Listed? {
  (digits, rest) = (try name.strip_suffix(".log")).cut('_')
  number = try Number.of(try digits.parse_digits(10))
  date = try time.Date.parse((try rest).trim_suffix(".supplement"))
  Listed { number, date, name }
}

// Reads just the start of a day's file, so nothing vouches for the result.
pub fn heading_of(folder: io.Folder, name: Str) -> Heading? {
  var start = List.filled(day_file.heading_bytes, u8(0))
  size = folder.open(path_of(name)).read_at(0, edit start)
  Heading.parse(start[..size].utf8_lossy())
}

// What a day's file says of itself at its two ends. `file` is the name that it has now, and `link`
// has the one that it was sealed under.
pub data Outline { file: Text, heading: Heading, link: Link }

// Whatever is wrong with a file is reported if its day is read.
pub fn outline_of(folder: io.Folder, file: Listed) -> Outline? {
  outline = try (read_outline(folder, file.name) catch _ { none })
  if outline.heading.number == file.number { outline } else { none }
}

fn read_outline(folder: io.Folder, name: Str) -> Outline? {
  heading = try heading_of(folder, name)
  file = folder.open(path_of(name))
  digest = try file.read_exact(try Size.of(file.size() - 65), 64)
  Outline { file: name, link: Link { name: heading.name(), digest: digest.utf8_lossy() }, heading }
}

// Whether a file bears out its outline, whatever it's been renamed to.
pub fn is_whole(folder: io.Folder, name: Str) -> Bool {
  (Sealed.parse(folder.read_text(path_of(name))) is not none) catch _ { false }
}

pub fn load(folder: io.Folder, name: Str) -> Sealed { load_with_text(folder, name).0 }

pub fn load_with_text(folder: io.Folder, name: Str) -> (Sealed, Text) {
  path = path_of(name)
  changed = Damaged { name: path, problem: "it has changed since it was sealed" }
  text = folder.read(path).into_text() else fail changed
  day = Sealed.parse(text) else fail changed
  if day.link.name != name {
    fail Damaged { name: path, problem: "it was sealed as {day.link.name}" }
  }

  (day, text)
}

pub proof fn no_day_is_a_journal(heading: Heading) {
  claim not journal.is_journal_name(path_of(heading.name()))
    and path_of(heading.name()) != journal.unreadable_name
}

// Saves a day's file as read-only. It may be there already, if a crash left the day half closed.
pub fn store(folder: io.Folder, heading: Heading, text: Str) {
  // Nothing here can replace a file.
  claim never uses files except [files.read, io.Folder.save_new, io.Folder.sync]
  claim before io.Folder.save_new(_, path, contents, _, durable) {
    path == path_of(heading.name()) and contents == text.bytes and durable
  }

  name = path_of(heading.name())
  folder.save_new(name, text, mode: 0o444) catch io.Error { reason: :exists, .. } {
    if folder.read(name) != text.bytes {
      fail Damaged { name, problem: "it's in the way of the day that's being sealed" }
    }

    folder.sync(folder_name)
  }
}
