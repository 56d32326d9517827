// A text file that only grows, as the open day's file and the supplements do. Each line begins with
// a checksum, so that a line that was torn by a crash isn't taken for a whole one.
import crc
import io

// Where lines that fail their checksum are kept, for a person to look at.
pub const unreadable_name = "unreadable.log"

pub data Contents {
  heading: Text,
  lines: List<Text> = [],
  unreadable: List<List<u8>> = [],  // the lines that were torn or damaged
  has_torn_end: Bool = false,       // whether the last of those is just unfinished
}

// A file that can't be used, and that no crash explains.
pub data Damaged { name: Text, problem: Text }

pub Damaged is Shown {
  fn text(self) -> Text { "{@name}: {@problem}" }
}

// The heading goes into every other line's checksum, so old bytes from another file don't pass.
fn checksum(heading: Str, line: Str) -> Text { crc.crc32(crc.crc32(0, heading), line).hex(8) }

fn checked(heading: Str, raw: [u8]) -> Text? {
  (sum, rest) = (try raw.utf8()).cut(' ')
  line = try rest
  if sum == checksum(heading, line) { line } else { none }
}

pub fn load(folder: io.Folder, name: Str) -> Contents {
  bytes = folder.read(name)
  (first, rest) = bytes.cut('\n')
  heading = checked("", first) else fail Damaged { name, problem: "its first line is damaged" }

  var contents = Contents { heading }
  for raw in (rest else []).split('\n') {
    if checked(contents.heading, raw) is some(line) {
      contents.lines.push(line)
    } else if not raw.is_empty() {
      contents.unreadable.push(copy raw)
    }
  }

  contents.has_torn_end = contents.unreadable.last() is some(raw) and bytes.ends_with(raw)
  contents
}

pub type Journal { name: Text, heading: Text, saved_size: Size = 0, unsaved: Text }

// The first `commit` writes the file whole, in place of any that has its name.
pub fn Journal.new(name: Str, heading: Str) -> Journal {
  Journal { name, heading, unsaved: "{checksum("", heading)} {heading}\n" }
}

// Goes on with a file that an earlier run wrote. It's written anew even if it's all readable, since
// lines whose sync failed can be read back without being on the disk.
pub fn Journal.resume(folder: io.Folder, name: Str, contents: Contents) -> Journal {
  if not contents.unreadable.is_empty() {
    lines = contents.unreadable.flat_map(line => concat(["{name}: ", line, "\n"]))
    folder.append_lines(unreadable_name, lines)
    count = contents.unreadable.size
    Log.line("moved {count} torn or damaged lines from {name} to {unreadable_name}")
  }

  var journal = Journal.new(name, contents.heading)
  for line in contents.lines { journal.add(line) }
  journal.commit(folder)
  journal
}

pub fn Journal.add(edit self, line: Str) { @unsaved.add("{checksum(@heading, line)} {line}\n") }

// Makes all that was added durable. After a failure, load the file again.
pub fn Journal.commit(edit self, folder: io.Folder) {
  if @unsaved.is_empty() { return }
  if @saved_size == 0 {
    folder.save(@name, @unsaved)
  } else {
    var file = folder.open_appender(@name, wait: 10s)
    if file.size != @saved_size { fail folder.error(@name, :changed) }
    file.add(@unsaved)
    file.sync()
  }

  @saved_size += @unsaved.size
  @unsaved = ""
}
