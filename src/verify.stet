// Checks a voyage's files from end to end, for a crew that takes it over. It changes nothing, and
// the logger may be running.
import io
import ./archive { Listed, Outline }
import ./audit { Audit }
import ./damage { Damaged }
import ./day_file { Number, Sealed }
import ./entry { Entry }
import ./journal
import ./listing { Listing }
import ./open_file
import ./quotes { Quote }
import ./receipts { Ledger }
import ./ship_time { length_text }
import ./supplements

// `rows` has a line for each day.
pub data Report { rows: List<Text>, problems: List<Text> }

pub fn Report.text(self) -> Text {
  verdict = if @problems.is_empty() {
    "the record is continuous"
  } else {
    "the record is NOT sound"
  }

  (@rows + @problems.map(problem => "PROBLEM {problem}")).join("\n") + "\n{verdict}\n"
}

type Checker { folder: read io.Folder, rows: List<Text> = [], audit: Audit = Audit {} }

// Unlike `read`, this fails if open.log can't be used, or if the system can't read a file.
pub fn check(folder: io.Folder) -> Report {
  var checker = Checker { folder }
  (contents, listing) =
    Listing.around(() => archive.list(folder), () => journal.load(folder, open_file.name))
  state = open_file.replay(contents)
  checker.audit.add_all(listing.too_new(state))
  files = listing.files.filter(file => file.number < state.book.number)

  // An entry is in its supplement before it has a receipt, so the receipts are read first.
  ledger = checker.read_receipts(is_needed: not open_file.is_old_format(contents))
  var before: Outline? = none
  for day_files in files.chunks_by(file => file.number) {
    checker.check_day(day_files, ledger, edit before)
  }

  book = state.book
  checker.check_follows(book.number, Quote.by_open_day(book), before)
  checker.audit.check_readable(open_file.name, contents.unreadable)
  checker.rows.push("{open_file.name}  day {book.number}  entries {book.entries.size}")

  // This goes by the name and not by the listing, which may be from before the supplement was made.
  for name in ledger.supplements() { checker.check_losses(name, ledger) }

  // This comes last, since a logger that's starting moves lines here from the other files.
  if folder.exists(journal.unreadable_name) {
    checker.rows.push("{journal.unreadable_name}  has lines that were torn or damaged")
    for name in journal.names_with_damage(folder) { checker.audit.fault_set_aside(name) }
  }

  Report { rows: take checker.rows, problems: take checker.audit.problems }
}

// `files` are all those that have one day's number.
fn Checker.check_day(edit self, files: [Listed], ledger: Ledger, edit before: Outline?) {
  file = files.first_where(each => not each.is_supplement())
    else return @audit.fault(files[0].name, "its day's file is missing")

  day = archive.load(@folder, file.name) catch Damaged(damage) {
    return @audit.fault(file.name, damage.problem)
  }

  heading = day.heading
  outline = Outline { file: file.name, heading, link: day.link }
  @check_follows(heading.number, Quote.by_sealed_day(outline), before)
  before = outline

  var late = List<Entry>()
  for other in files {
    if other.name == heading.supplement_name() {
      late = @audit.read_supplement(@folder, other.name, day.link, ledger).entries
    } else if other.name != file.name {
      @audit.fault(other.name, "it has the same number as {file.name}")
    }
  }

  @check_entries(day, late)
  mark = if day.is_downtime { "  DOWNTIME" } else { "" }
  length = length_text(heading.end - heading.start)
  @rows.push("{file.name}  {length}  entries {day.entries.size}  late {late.size}{mark}")
}

// `quote` is from the day with this number, and `before` is the last earlier one that could be
// read.
fn Checker.check_follows(edit self, number: Number, quote: Quote, before: Outline?) {
  if number != (before?.heading.number else 0) + 1 {
    @audit.fault(quote.by, "day {number - 1}, which comes before it, is missing or damaged")
  } else if before is some(day) {
    @audit.add_all(quote.mismatches(day))
  }
}

fn Checker.check_entries(edit self, day: Sealed, late: [Entry]) {
  var seen = Set<Entry>()
  for entry in day.entries + late { @audit.admit(day, entry, edit seen) }
}

fn Checker.read_receipts(edit self, is_needed: Bool) -> Ledger {
  found = receipts.load(@folder, is_needed) catch Damaged(damage) {
    @audit.fault(damage.name, damage.problem)
    return Ledger.new()
  }

  @audit.check_receipts(found.contents)
  take found.ledger
}

fn Checker.check_losses(edit self, name: Str, ledger: Ledger) {
  present = supplements.present_in(@folder, name)
  @audit.check_complete(name, ledger, present)
  lost = ledger.absent(name, :lost, present).size
  if lost > 0 {
    @rows.push("{receipts.name}  a person accepted the loss of {lost} from {name}")
  }
}
