// Reads the log back as one record, a day at a time. It changes nothing, and the logger may be
// running.
import error
import io
import ./archive
import ./book { Book }
import ./day_file { Heading }
import ./excerpt { Excerpt, State }
import ./journal { Damaged }
import ./late { Late }
import ./open_file
import ./receipts { Ledger }
import ./request { Request }
import ./ship_time { Instant }
import ./verify { Report }

pub data NoSuchDay { request: Request }

pub NoSuchDay is Shown {
  fn text(self) -> Text {
    match @request {
      :span(_) => "the record has no day in that time"
      :day(_) => "the record ends before that day"
      :date(_) => "no day in the record has that date"
    }
  }
}

// `report` has only the problems that spoil this extract.
type Reader {
  folder: read io.Folder,
  request: Request,
  receipts: Map<Text, List<Text>> = Map(),  // the lines for each supplement
  report: Report = Report {},
  days: Int = 0,
  entries: Int = 0,
}

// Returns whether the extract is sound.
pub fn print(
  folder: io.Folder,
  request: Request,
  now: Instant,
  write: fn(Str) fails io.Error,
) -> Bool {
  // The open day is read first. If it's sealed meanwhile, its file is left out.
  contents = journal.load(folder, open_file.name)
  files = archive.list(folder)
  book = open_file.replay(open_file.upgraded(contents, files)).book

  var reader = Reader { folder, request }
  reader.read_receipts(is_needed: not open_file.is_old_format(contents))
  for file in files.filter(each => each.number < book.number and not each.is_supplement()) {
    if archive.heading_of(folder, file.name) is some(heading) and not request.meets(heading) {
      continue
    }

    (day, text) = archive.load_with_text(folder, file.name)
    ledger = reader.ledger_for(archive.supplement_of(file.name))
    late = Late.read(folder, day, ledger, request.time(), edit reader.report)
    write(reader.show(day.heading, :sealed, text, late))
  }

  reader.read_open_days(book, now, write)
  problems = reader.report.problems
  if reader.days == 0 and problems.is_empty() { fail NoSuchDay { request } }
  for problem in problems { write("PROBLEM {problem}\n") }
  verdict = if problems.is_empty() { "sound" } else { "NOT sound" }
  write("the extract is {verdict}: entries {reader.entries}\n")
  problems.is_empty()
}

// A receipt that can't be read may have been for any day.
fn Reader.read_receipts(edit self, is_needed: Bool) {
  contents =
    @report.attempt(receipts.name, () => receipts.load_contents(@folder, is_needed)) else return
  @report.check_receipts(contents)
  @receipts = receipts.by_supplement(take contents.lines) catch Damaged(damage) {
    return @report.fault(receipts.name, damage.problem)
  }
}

fn Reader.ledger_for(self, supplement: Str) -> Ledger {
  lines = @receipts.get(supplement) else return Ledger.new()
  Ledger.of(lines)
}

// The record ends with the open day, or with the last later day that has an entry.
fn Reader.read_open_days(edit self, take first: Book, now: Instant, write: fn(Str) fails io.Error) {
  var book = first
  loop {
    end = Instant.of(book.calendar.end()) else fail error.other("a day ends after the year 9998")
    closed = book.close(end)
    if @request.meets(closed.day.heading) {
      write(@show(closed.day.heading, :open(now), closed.text, Late.nothing()))
    }

    if closed.next.entries.is_empty() { return }
    book = take closed.next
  }
}

// Counts a day and its entries, and returns what to print for it.
fn Reader.show(edit self, heading: Heading, state: State, text: Str, late: Late) -> Text {
  day = Excerpt {
    number: heading.number,
    date: heading.date(),
    state,
    marks: day_file.marks_in(text),
    lost: late.lost,
    lines: excerpt.select(day_file.lines_in(text) + late.lines(), @request.time(), state),
  }

  @days += 1
  @entries += day.entry_count()
  day.text()
}
