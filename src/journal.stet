// A text file that only grows, as the open day's file and the supplements do. Each line begins with
// a checksum, so that a line that was torn by a crash isn't taken for a whole one. Its next word is
// the time when it was written, which the lines of one commit share.
import crc
import io
import ./damage { Damaged }

// Where lines that fail their checksum are kept, for a person to look at.
pub const unreadable_name = "unreadable.log"

// Begins a line of that file if no crash explains it.
const damage_mark = "DAMAGED "

// A crash can leave the last commit `unfinished`, and a power cut can leave parts of it `zeroed`.
// That commit wasn't acknowledged. Any other line is `damaged`, and may have been.
pub type Flaw = unfinished | zeroed | damaged

pub data Unreadable { raw: List<u8>, flaw: Flaw }

pub data Contents { heading: Text, lines: List<Text> = [], unreadable: List<Unreadable> = [] }

// The heading goes into every other line's checksum, so old bytes from another file don't pass.
fn checksum(heading: Str, line: Str) -> Text { crc.crc32(crc.crc32(0, heading), line).hex(8) }

pub fn checked(heading: Str, raw: [u8]) -> Text? {
  (sum, rest) = (try raw.utf8()).cut(' ')
  line = try rest
  if sum == checksum(heading, line) { line } else { none }
}

fn first_line(heading: Str) -> Text { "{checksum("", heading)} {heading}\n" }

// Whether a file is a journal with this heading and no lines.
pub fn is_blank(folder: io.Folder, name: Str, heading: Str) -> Bool {
  text = first_line(heading)
  folder.stat(name)?.size == text.size and folder.read(name) == text.bytes
}

// A file that was cut within its first line is read as having no lines, if that's `expected`.
pub fn load(folder: io.Folder, name: Str, expected: Str? = none) -> Contents {
  bytes = folder.read(name)
  if expected is some(known) and first_line(known).bytes.starts_with(bytes) {
    return Contents { heading: known }
  }

  (first, rest) = bytes.cut('\n')
  heading = checked("", first) else fail Damaged { name, problem: "its first line is damaged" }

  var lines = List<Text>(), failed = List<(Int, [u8])>()
  for raw in (rest else []).split('\n') {
    if checked(heading, raw) is some(line) {
      lines.push(line)
    } else if not raw.is_empty() {
      failed.push((lines.size, raw))
    }
  }

  last_commit = start_of_last_commit(lines)
  unreadable = failed.map(((position, raw)) => {
    flaw: Flaw = if position == lines.size and bytes.ends_with(raw) and is_cut_short(heading, raw) {
      :unfinished
    } else if position >= last_commit and raw.has(0) {
      :zeroed
    } else {
      :damaged
    }

    Unreadable { raw: copy raw, flaw }
  })

  Contents { heading, lines, unreadable }
}

// Whether a line with no newline was never finished, and isn't a whole one whose newline changed.
fn is_cut_short(heading: Str, raw: [u8]) -> Bool {
  raw.last() == 0 or checked(heading, raw[..raw.size - 1]) is none
}

// Returns the position from which all the lines were written at one time.
fn start_of_last_commit(lines: [Text]) -> Int {
  last = lines.last() else return 0
  (lines.find_last_where(line => line.cut(' ').0 != last.cut(' ').0) else -1) + 1
}

// Returns the journals from which a damaged line was set aside, and is still in unreadable.log.
pub fn names_with_damage(folder: io.Folder) -> Set<Text> {
  text = folder.read(unreadable_name).utf8_lossy()
  Set.of(text.split('\n').filter_map(line => copy (try line.strip_prefix(damage_mark)).cut(':').0))
}

pub type Journal {
  name: Text,
  pub readonly heading: Text,
  pub readonly may_replace: Bool,
  saved_size: Size = 0,
  saved_as: io.Stat? = none,  // the file, as the last commit left it
  unsaved: Text,
  pub readonly lines: ProofOnly<List<Text>> = proof_only([]),  // saved or not
}
  claim is_journal_name(@name)

pub spec fn is_journal_name(name: Str) -> Bool {
  name == "open.log" or name == "receipts.log" or name.ends_with(".supplement.log")
}

pub spec fn Journal.is_saved(self) -> Bool { @unsaved.size == 0 }

// The first `commit` writes the file whole. Its name has to be free then, unless `may_replace`.
pub fn Journal.new(name: Str, heading: Str, may_replace: Bool = false) -> Journal {
  proved require is_journal_name(name)

  Journal { name, heading, may_replace, unsaved: first_line(heading) }
}

// Goes on with a file that an earlier run wrote. It's written anew even if it's all readable, since
// lines whose sync failed can be read back without being on the disk.
pub fn Journal.resume(folder: io.Folder, name: Str, contents: Contents) -> Journal {
  proved require is_journal_name(name)
  claim if succeeds { result.lines == contents.lines and result.is_saved() }

  set_aside(folder, name, contents.unreadable)
  var journal = Journal.new(name, contents.heading, may_replace: true)
  for line in contents.lines { journal.add(line) }
  journal.commit(folder)
  journal
}

pub fn set_aside(folder: io.Folder, name: Str, unreadable: [Unreadable]) {
  claim never uses files except [io.Folder.append_lines]
  claim before io.Folder.append_lines(_, path, _, _) { path == "unreadable.log" }

  if unreadable.is_empty() { return }
  lines = unreadable.flat_map(line => {
    concat([if line.flaw is :damaged { damage_mark } else { "" }, "{name}: ", line.raw, "\n"])
  })

  folder.append_lines(unreadable_name, lines)
  count = unreadable.size
  Log.line("moved {count} torn or damaged lines from {name} to {unreadable_name}")
}

pub fn Journal.add(edit self, line: Str) {
  claim @lines == old @lines + [line]
  claim @unsaved == "{old @unsaved}{checksum(@heading, line)} {line}\n"

  @unsaved.add("{checksum(@heading, line)} {line}\n")
  @lines = proof_only(@lines + [line])
}

// Whether the file is still as the last commit left it.
pub fn Journal.is_untouched(self, folder: io.Folder) -> Bool {
  folder.stat(@name) is some(found) and found == @saved_as and found.size == @saved_size
}

// Makes all that was added durable. It fails with `changed` if someone else has touched the file,
// even if there's nothing to add. After a failure, load the file again.
pub fn Journal.commit(edit self, folder: io.Folder) {
  claim @lines == old @lines
  claim if succeeds { @is_saved() }

  // It writes no file but its own.
  claim never uses files except [
    files.read,
    io.Folder.save,
    io.Folder.save_new,
    io.Folder.open_appender,
    io.Appender.add,
    io.Appender.sync,
  ]
  claim before io.Folder.save(_, path, _, _, _) { path == old @name and old @may_replace }
  claim before io.Folder.save_new(_, path, _, _, _) { path == old @name }
  claim before io.Folder.open_appender(_, path, _, _, _, _) { path == old @name }

  // It succeeds only once all that was unsaved has been written, and then synced.
  claim if succeeds and not (old self).is_saved() {
    (any io.Folder.save(_, name, data, _, durable) returned _ {
      name == @name and data == (old @unsaved).bytes and durable
    })
      or (any io.Folder.save_new(_, name, data, _, durable) returned _ {
        name == @name and data == (old @unsaved).bytes and durable
      })
      or (any io.Appender.sync(file) returned _ { file.added == (old @unsaved).bytes })
  }

  if @saved_size > 0 and not @is_untouched(folder) { fail folder.error(@name, :changed) }
  if @unsaved.is_empty() { return }

  if @saved_size > 0 {
    var file = folder.open_appender(@name, wait: 10s)
    if file.size != @saved_size { fail folder.error(@name, :changed) }
    file.add(@unsaved)
    file.sync()
  } else if @may_replace {
    folder.save(@name, @unsaved)
  } else {
    folder.save_new(@name, @unsaved)
  }

  @saved_as = folder.stat(@name)
  @saved_size += @unsaved.size
  @unsaved = ""
}
