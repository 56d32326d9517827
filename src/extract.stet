// Reads the log back as one record, a day at a time. It changes nothing, and the logger may be
// running.
import error
import io
import ./archive
import ./audit { Audit }
import ./book { Book }
import ./damage { Damaged }
import ./day_file { Number, Sealed }
import ./excerpt { Excerpt, State }
import ./journal
import ./late_lines { LateLines }
import ./receipts { Ledger }
import ./request { Reach, Request }
import ./ship_time { Instant }
import ./snapshot { Snapshot, reach_from }
import ./supplements
import ./survey { Place }

pub data NoSuchDay { request: Request }

pub NoSuchDay is Shown {
  fn text(self) -> Text {
    match @request {
      :span(_) => "the record has no day in that time"
      :day(_) => "the record ends before that day"
      :date(_) => "no day in the record has that date"
    }
  }
}

// `audit` has only the problems that spoil this extract.
type Reader {
  folder: read io.Folder,
  request: Request,
  receipts: Map<Text, List<Text>> = Map(),  // the lines for each supplement
  asked: Set<Number> = Set(),               // the sealed days that meet the request, or might
  asked_from: Number? = none,               // the open day, if it or a later one might
  audit: Audit = Audit {},
  days: Int = 0,
  entries: Int = 0,
}

// Returns whether the extract is sound.
pub fn print(
  folder: io.Folder,
  request: Request,
  now: Instant,
  write: fn(Str) fails io.Error,
) -> Bool {
  Snapshot { sealed, book, has_receipts, problems: with_open_file, in_doubt } =
    Snapshot.of(folder, now)
  var reader = Reader { folder, request }
  reader.read_receipts(is_needed: has_receipts)
  for place in sealed {
    if request.might_meet(place.reach) { write(reader.read_sealed_day(place)) }
  }

  if request.might_meet(in_doubt) {
    reader.audit.problems.extend(with_open_file)
    reader.asked_from = in_doubt.first
  }

  if take book is some(first) { reader.read_open_days(first, now, write) }
  reader.check_other_receipts()

  // This comes last, since a logger that's starting moves lines there from the other files.
  reader.check_set_aside()

  // A broken link is a problem with two days, and is printed once.
  problems = Set.of(reader.audit.problems)
  if reader.days == 0 and problems.is_empty() { fail NoSuchDay { request } }
  for problem in problems { write("PROBLEM {problem}\n") }
  verdict = if problems.is_empty() { "sound" } else { "NOT sound" }
  write("the extract is {verdict}: entries {reader.entries}\n")
  problems.is_empty()
}

// A receipt that can't be read may have been for any day.
fn Reader.read_receipts(edit self, is_needed: Bool) {
  contents =
    @audit.attempt(receipts.name, () => receipts.load_contents(@folder, is_needed)) else return
  @audit.check_receipts(contents)
  @receipts = receipts.by_supplement(take contents.lines) catch Damaged(damage) {
    return @audit.fault(receipts.name, damage.problem)
  }
}

// Each supplement's receipts are checked once, and then let go.
fn Reader.take_ledger(edit self, supplement: Str) -> Ledger {
  lines = @receipts.swap_remove(supplement) else return Ledger.new()
  Ledger.of(lines)
}

// Whether damage to this file spoils the extract. It does if the file can't be tied to a day.
fn Reader.depends_on(self, name: Str) -> Bool {
  file = archive.listed(name) else return true
  @asked.has(file.number) or (@asked_from is some(first) and file.number >= first)
}

// Checks the supplements that weren't read with a day, such as those whose days are gone.
fn Reader.check_other_receipts(edit self) {
  for name in @receipts.keys().filter(each => @depends_on(each)) {
    present = @audit.attempt(name, () => supplements.present_in(@folder, name)) else continue
    ledger = @take_ledger(name)
    @audit.check_complete(name, ledger, present)
  }
}

fn Reader.check_set_aside(edit self) {
  paths = @audit.attempt(journal.unreadable_name, () => {
    journal.names_with_damage(@folder) catch io.Error { reason: :missing, .. } { Set() }
  }) else return

  for path in paths {
    if @depends_on(path.trim_prefix("{archive.folder_name}/")) { @audit.fault_set_aside(path) }
  }
}

// Returns what to print for a day that might meet the request.
fn Reader.read_sealed_day(edit self, place: Place) -> Text {
  @audit.add_all(place.broken_links)
  loaded = @load(place)
  if loaded is some((day, _)) and not @request.meets(day.heading) { return "" }

  @asked.add(place.number)
  link = loaded?.0.link else place.quoted
  own_names = [place.file, link.map(known => archive.supplement_of(known.name))]
  for file in place.files {
    if link is some(known) and not own_names.has(file.name) {
      @audit.fault(file.name, "it has the same number as {known.name}")
    }
  }

  known = link else return ""
  ledger = @take_ledger(archive.supplement_of(known.name))
  late = LateLines.read(@folder, known, loaded?.0, ledger, @request.time(), edit @audit)
  if loaded is some((day, text)) {
    return @show(place.number, day.heading.date(), :sealed, text, late)
  }

  // Only the late entries can be trusted.
  date = (archive.listed(known.name) else return "").date.day_number()
  is_wanted = @request.might_meet(Reach { ..place.reach, dates: [date] })
  if is_wanted and not late.lines().is_empty() {
    @show(place.number, date, :sealed, "", late)
  } else {
    ""
  }
}

// Returns a day and its text, or else reports why its file can't be trusted.
fn Reader.load(edit self, place: Place) -> (Sealed, Text)? {
  name = place.file else {
    @audit.fault(place.missing_name(), "it's missing")
    return none
  }

  if place.disowned_after is some(later) {
    @audit.fault(
      name,
      "it may be another voyage's, since the day after {later} quotes another file",
    )
    return none
  }

  loaded = try @audit.attempt(name, () => archive.load_with_text(@folder, name))
  if place.quoted is some(quoted) and quoted != loaded.0.link {
    @audit.fault(name, "it isn't the file that the next day quotes")
    return none
  }

  loaded
}

// The record ends with the open day, or with the last later day that has an entry.
fn Reader.read_open_days(edit self, take first: Book, now: Instant, write: fn(Str) fails io.Error) {
  var book = first
  while @request.might_meet(reach_from(book)) {
    end = Instant.of(book.calendar.end()) else fail error.other("a day ends after the year 9998")
    closed = book.close(end)
    heading = closed.day.heading
    if @request.meets(heading) {
      write(@show(heading.number, heading.date(), :open(now), closed.text, LateLines.nothing()))
    }

    if closed.next.entries.is_empty() { return }
    book = take closed.next
  }
}

// Counts a day and its entries, and returns what to print for it.
fn Reader.show(
  edit self,
  number: Number,
  date: Int,
  state: State,
  text: Str,
  late: LateLines,
) -> Text {
  day = Excerpt {
    number,
    date,
    state,
    marks: day_file.marks_in(text),
    lost: late.lost,
    lines: excerpt.select(day_file.lines_in(text) + late.lines(), @request.time(), state),
  }

  @days += 1
  @entries += day.entry_count()
  day.text()
}
