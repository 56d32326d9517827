// Checks a voyage's files from end to end, for a crew that takes it over. It changes nothing, and
// the logger may be running.
import io
import ./archive { Listed, Outline }
import ./damage { Damaged, blaming }
import ./day_file { Link, Number, Sealed }
import ./entry { Entry }
import ./journal { Contents, Unreadable }
import ./open_file
import ./quotes { Quote }
import ./receipts { Fingerprint, Ledger }
import ./ship_time { length_text }
import ./supplements

// `rows` has a line for each day.
pub data Report { rows: List<Text> = [], problems: List<Text> = [] }

pub fn check(folder: io.Folder) -> Report {
  var report = Report {}

  // A day may be sealed meanwhile. So a file is too new only if it was there before the open day
  // was read, and is missing only if it isn't there afterward.
  listed_before = archive.list(folder)
  contents = journal.load(folder, open_file.name)
  state = open_file.replay(contents)
  files = archive.list(folder).filter(file => file.number < state.book.number)
  for file in listed_before {
    if state.is_older_than(file.number) { report.fault(file.name, "it's newer than the open day") }
  }

  // An entry is in its supplement before it has a receipt, so the receipts are read first.
  ledger = report.read_receipts(folder, is_needed: not open_file.is_old_format(contents))
  var before: Outline? = none
  for day_files in files.chunks_by(file => file.number) {
    report.check_day(folder, day_files, ledger, edit before)
  }

  book = state.book
  report.check_follows(book.number, Quote.by_open_day(book), before)
  report.check_readable(open_file.name, contents.unreadable)
  report.rows.push("{open_file.name}  day {book.number}  entries {book.entries.size}")

  // This goes by the name and not by the listing, which may be from before the supplement was made.
  for name in ledger.supplements() {
    report.check_complete(name, ledger, supplements.present_in(folder, name))
  }

  // This comes last, since a logger that's starting moves lines here from the other files.
  if folder.exists(journal.unreadable_name) {
    report.rows.push("{journal.unreadable_name}  has lines that were torn or damaged")
    for name in journal.names_with_damage(folder) { report.fault_set_aside(name) }
  }

  report
}

pub fn Report.fault(edit self, name: Str, problem: Str) { @problems.push("{name}: {problem}") }

pub fn Report.add_all(edit self, found: [Damaged]) {
  for damage in found { @fault(damage.name, damage.problem) }
}

pub fn Report.fault_set_aside(edit self, name: Str) {
  @fault(journal.unreadable_name, "it has a line of {name} that may have been acknowledged")
}

// Reads a file, or else reports why it couldn't be.
pub fn Report.attempt<T: Owned>(
  edit self,
  name: Str,
  load: fn() -> T fails Damaged | io.Error,
) -> T? {
  some(blaming(name, load)) catch damage {
    @fault(name, damage.problem)
    none
  }
}

// `files` are all those that have one day's number.
fn Report.check_day(
  edit self,
  folder: io.Folder,
  files: [Listed],
  ledger: Ledger,
  edit before: Outline?,
) {
  file = files.first_where(each => not each.is_supplement())
    else return @fault(files[0].name, "its day's file is missing")

  day = archive.load(folder, file.name) catch Damaged(damage) {
    return @fault(file.name, damage.problem)
  }

  heading = day.heading
  outline = Outline { file: file.name, heading, link: day.link }
  @check_follows(heading.number, Quote.by_sealed_day(outline), before)
  before = outline

  var late = List<Entry>()
  for other in files {
    if other.name == heading.supplement_name() {
      late = @read_supplement(folder, other.name, day.link, ledger).entries
    } else if other.name != file.name {
      @fault(other.name, "it has the same number as {file.name}")
    }
  }

  @check_entries(day, late)
  mark = if day.is_downtime { "  DOWNTIME" } else { "" }
  length = length_text(heading.end - heading.start)
  @rows.push("{file.name}  {length}  entries {day.entries.size}  late {late.size}{mark}")
}

// `quote` is from the day with this number, and `before` is the last earlier one that could be
// read.
fn Report.check_follows(edit self, number: Number, quote: Quote, before: Outline?) {
  if number != (before?.heading.number else 0) + 1 {
    @fault(quote.by, "day {number - 1}, which comes before it, is missing or damaged")
  } else if before is some(day) {
    @add_all(quote.mismatches(day))
  }
}

fn Report.check_entries(edit self, day: Sealed, late: [Entry]) {
  var seen = Set<Entry>()
  for entry in day.entries + late { @admit(day, entry, edit seen) }
}

// Returns whether an entry belongs to this day, and is new to it.
pub fn Report.admit(edit self, day: Sealed, entry: Entry, edit seen: Set<Entry>) -> ignorable Bool {
  belongs = day.heading.covers(entry.at)
  if not belongs { @fault(day.link.name, "entry {entry.id} is for another day") }
  is_new = seen.add(entry)
  if not is_new { @fault(day.link.name, "entry {entry.id} appears twice") }
  belongs and is_new
}

// The lines of a supplement that can be trusted, and the entry on each.
pub data Supplement { lines: List<Text> = [], entries: List<Entry> = [] }

pub fn Report.read_supplement(
  edit self,
  folder: io.Folder,
  name: Str,
  day: Link,
  ledger: Ledger,
) -> Supplement {
  {
    contents = supplements.load(folder, archive.path_of(name), day)
    @check_readable(name, contents.unreadable)

    // A supplement is first saved whole, with the entry that called for it. If it has receipts,
    // they tell what's lost.
    is_empty =
      contents.lines.is_empty() and contents.unreadable.all(line => line.flaw is :unfinished)
    if is_empty and not ledger.has(name) { @fault(name, "its entries are gone") }

    entries = supplements.entries_in(name, contents, day)
    Supplement { lines: take contents.lines, entries }
  } catch Damaged(damage) {
    @fault(name, damage.problem)
    Supplement {}
  }
}

fn Report.read_receipts(edit self, folder: io.Folder, is_needed: Bool) -> Ledger {
  found = receipts.load(folder, is_needed) catch Damaged(damage) {
    @fault(damage.name, damage.problem)
    return Ledger.new()
  }

  @check_receipts(found.contents)
  take found.ledger
}

// A receipt that a crash tore was for entries that hadn't been acknowledged.
pub fn Report.check_receipts(edit self, contents: Contents) {
  if contents.unreadable.any(line => line.flaw is :damaged) {
    @fault(receipts.name, "it has a line that fails its checksum")
  }
}

pub fn Report.check_complete(edit self, name: Str, ledger: Ledger, present: Set<Fingerprint>) {
  missing = ledger.absent(name, :filed, present).size
  if missing > 0 {
    @fault(name, "it lacks {missing} of the entries that were filed in it")
  }

  lost = ledger.absent(name, :lost, present).size
  if lost > 0 {
    @rows.push("{receipts.name}  a person accepted the loss of {lost} from {name}")
  }
}

// An unfinished last line is being written, or was when the logger died. It wasn't acknowledged.
pub fn Report.check_readable(edit self, name: Str, unreadable: [Unreadable]) {
  if unreadable.any(line => line.flaw is not :unfinished) {
    @fault(name, "it has a line that fails its checksum")
  }
}

pub fn Report.text(self) -> Text {
  verdict = if @problems.is_empty() {
    "the record is continuous"
  } else {
    "the record is NOT sound"
  }

  (@rows + @problems.map(problem => "PROBLEM {problem}")).join("\n") + "\n{verdict}\n"
}
