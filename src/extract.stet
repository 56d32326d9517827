// Reads the log back as one record, a day at a time. It changes nothing, and the logger may be
// running.
import error
import io
import ./archive
import ./book { Book }
import ./day_file { Number, Sealed }
import ./excerpt { Excerpt, State }
import ./journal { Damaged }
import ./late { Late }
import ./open_file
import ./receipts { Ledger }
import ./request { Reach, Request, Span, all_time }
import ./ship_time { Instant }
import ./survey { Opening, Place }
import ./verify { Report }

pub data NoSuchDay { request: Request }

pub NoSuchDay is Shown {
  fn text(self) -> Text {
    match @request {
      :span(_) => "the record has no day in that time"
      :day(_) => "the record ends before that day"
      :date(_) => "no day in the record has that date"
    }
  }
}

// `report` has only the problems that spoil this extract.
type Reader {
  folder: read io.Folder,
  request: Request,
  receipts: Map<Text, List<Text>> = Map(),  // the lines for each supplement
  report: Report = Report {},
  days: Int = 0,
  entries: Int = 0,
}

// Returns whether the extract is sound.
pub fn print(
  folder: io.Folder,
  request: Request,
  now: Instant,
  write: fn(Str) fails io.Error,
) -> Bool {
  // The open day is read first. If it's sealed meanwhile, its file is left out.
  contents = journal.load(folder, open_file.name)
  files = archive.list(folder)
  book = open_file.replay(open_file.upgraded(contents, files)).book

  var reader = Reader { folder, request }
  reader.read_receipts(is_needed: not open_file.is_old_format(contents))
  opening = Opening { name: open_file.name, start: book.calendar.start, follows: book.follows }
  places = survey.places(folder, files, book.number - 1, opening)
  for place in places {
    if request.might_meet(place.reach) { write(reader.read_sealed_day(place)) }
  }

  if request.might_meet(reach_from(book)) {
    if places.last() is some(last) {
      reader.report.problems.extend(survey.broken_links(last, opening) else [])
    }

    reader.read_open_days(book, now, write)
  }

  // A broken link is a problem with two days, and is printed once.
  problems = Set.of(reader.report.problems)
  if reader.days == 0 and problems.is_empty() { fail NoSuchDay { request } }
  for problem in problems { write("PROBLEM {problem}\n") }
  verdict = if problems.is_empty() { "sound" } else { "NOT sound" }
  write("the extract is {verdict}: entries {reader.entries}\n")
  problems.is_empty()
}

// A receipt that can't be read may have been for any day.
fn Reader.read_receipts(edit self, is_needed: Bool) {
  contents =
    @report.attempt(receipts.name, () => receipts.load_contents(@folder, is_needed)) else return
  @report.check_receipts(contents)
  @receipts = receipts.by_supplement(take contents.lines) catch Damaged(damage) {
    return @report.fault(receipts.name, damage.problem)
  }
}

fn Reader.ledger_for(self, supplement: Str) -> Ledger {
  lines = @receipts.get(supplement) else return Ledger.new()
  Ledger.of(lines)
}

// Returns what to print for a day that might meet the request.
fn Reader.read_sealed_day(edit self, place: Place) -> Text {
  @report.problems.extend(place.broken_links)
  loaded = @load(place)
  if loaded is some((day, _)) and not @request.meets(day.heading) { return "" }

  link = loaded?.0.link else place.quoted
  own_names = [place.file, link.map(known => archive.supplement_of(known.name))]
  for file in place.files {
    if link is some(known) and not own_names.has(file.name) {
      @report.fault(file.name, "it has the same number as {known.name}")
    }
  }

  known = link else return ""
  ledger = @ledger_for(archive.supplement_of(known.name))
  late = Late.read(@folder, known, loaded?.0, ledger, @request.time(), edit @report)
  if loaded is some((day, text)) {
    return @show(place.number, day.heading.date(), :sealed, text, late)
  }

  // Only the late entries can be trusted.
  date = (archive.listed(known.name) else return "").date.day_number()
  is_wanted = @request.might_meet(Reach { ..place.reach, dates: [date] })
  if is_wanted and not late.lines().is_empty() {
    @show(place.number, date, :sealed, "", late)
  } else {
    ""
  }
}

// Returns a day and its text, or else reports why its file can't be trusted.
fn Reader.load(edit self, place: Place) -> (Sealed, Text)? {
  name = place.file else {
    @report.fault(place.missing_name(), "it's missing")
    return none
  }

  loaded = try @report.attempt(name, () => archive.load_with_text(@folder, name))
  if place.quoted is some(quoted) and quoted != loaded.0.link {
    @report.fault(name, "it isn't the file that the next day quotes")
    return none
  }

  loaded
}

// The book's open day, and all that may come after it.
fn reach_from(book: Book) -> Reach {
  Reach {
    first: book.number,
    last: Int.max_value(),
    time: Span { ..all_time, from: book.calendar.start },
  }
}

// The record ends with the open day, or with the last later day that has an entry.
fn Reader.read_open_days(edit self, take first: Book, now: Instant, write: fn(Str) fails io.Error) {
  var book = first
  while @request.might_meet(reach_from(book)) {
    end = Instant.of(book.calendar.end()) else fail error.other("a day ends after the year 9998")
    closed = book.close(end)
    heading = closed.day.heading
    if @request.meets(heading) {
      write(@show(heading.number, heading.date(), :open(now), closed.text, Late.nothing()))
    }

    if closed.next.entries.is_empty() { return }
    book = take closed.next
  }
}

// Counts a day and its entries, and returns what to print for it.
fn Reader.show(edit self, number: Number, date: Int, state: State, text: Str, late: Late) -> Text {
  day = Excerpt {
    number,
    date,
    state,
    marks: day_file.marks_in(text),
    lost: late.lost,
    lines: excerpt.select(day_file.lines_in(text) + late.lines(), @request.time(), state),
  }

  @days += 1
  @entries += day.entry_count()
  day.text()
}
