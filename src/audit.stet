// The checks that `verify` and `read` share. A file's problems are noted, and the work goes on with
// whatever can still be trusted.
import io
import ./archive
import ./damage { Damaged, blaming }
import ./day_file { Link, Sealed }
import ./entry { Entry }
import ./journal { Contents, Unreadable }
import ./receipts { Fingerprint, Ledger }
import ./supplements

// Each problem begins with its file's name.
pub data Audit { problems: List<Text> = [] }

pub fn Audit.fault(edit self, name: Str, problem: Str) { @problems.push("{name}: {problem}") }

pub fn Audit.add_all(edit self, found: [Damaged]) {
  for damage in found { @fault(damage.name, damage.problem) }
}

pub fn Audit.fault_set_aside(edit self, name: Str) {
  @fault(journal.unreadable_name, "it has a line of {name} that may have been acknowledged")
}

// Reads a file, or else reports why it couldn't be.
pub fn Audit.attempt<T: Owned>(
  edit self,
  name: Str,
  load: fn() -> T fails Damaged | io.Error,
) -> T? {
  some(blaming(name, load)) catch damage {
    @fault(name, damage.problem)
    none
  }
}

// Returns whether an entry belongs to this day, and is new to it.
pub fn Audit.admit(edit self, day: Sealed, entry: Entry, edit seen: Set<Entry>) -> ignorable Bool {
  belongs = day.heading.covers(entry.at)
  if not belongs { @fault(day.link.name, "entry {entry.id} is for another day") }
  is_new = seen.add(entry)
  if not is_new { @fault(day.link.name, "entry {entry.id} appears twice") }
  belongs and is_new
}

// The lines of a supplement that can be trusted, and the entry on each.
pub data Supplement { lines: List<Text> = [], entries: List<Entry> = [] }

pub fn Audit.read_supplement(
  edit self,
  folder: io.Folder,
  name: Str,
  day: Link,
  ledger: Ledger,
) -> Supplement {
  {
    contents = supplements.load(folder, archive.path_of(name), day)
    @check_readable(name, contents.unreadable)

    // A supplement is first saved whole, with the entry that called for it. If it has receipts,
    // they tell what's lost.
    is_empty =
      contents.lines.is_empty() and contents.unreadable.all(line => line.flaw is :unfinished)
    if is_empty and not ledger.has(name) { @fault(name, "its entries are gone") }

    entries = supplements.entries_in(name, contents, day)
    Supplement { lines: take contents.lines, entries }
  } catch Damaged(damage) {
    @fault(name, damage.problem)
    Supplement {}
  }
}

// A receipt that a crash tore was for entries that hadn't been acknowledged.
pub fn Audit.check_receipts(edit self, contents: Contents) {
  if contents.unreadable.any(line => line.flaw is :damaged) {
    @fault(receipts.name, "it has a line that fails its checksum")
  }
}

pub fn Audit.check_complete(edit self, name: Str, ledger: Ledger, present: Set<Fingerprint>) {
  missing = ledger.absent(name, :filed, present).size
  if missing > 0 {
    @fault(name, "it lacks {missing} of the entries that were filed in it")
  }
}

// An unfinished last line is being written, or was when the logger died. It wasn't acknowledged.
pub fn Audit.check_readable(edit self, name: Str, unreadable: [Unreadable]) {
  if unreadable.any(line => line.flaw is not :unfinished) {
    @fault(name, "it has a line that fails its checksum")
  }
}
