// The folder at one moment, for a reader: which days are sealed, and what open.log says of the
// rest.
import error
import io
import ./archive { Listed }
import ./audit { Audit }
import ./book { Book }
import ./journal { Unreadable }
import ./listing { Listing }
import ./open_file
import ./quotes { Quote }
import ./request { Reach, Span, all_time }
import ./ship_time { Instant }
import ./survey { Place }
import ./upgrade

pub data Snapshot {
  sealed: List<Place>,
  book: Book?,  // none if open.log can't be used
  has_receipts: Bool,
  problems: List<Text>,  // those with open.log
  in_doubt: Reach,       // the days that they spoil
}

// The book's open day, and all that may come after it.
pub fn reach_from(book: Book) -> Reach {
  Reach {
    first: book.number,
    last: Int.max_value(),
    time: Span { ..all_time, from: book.calendar.start },
  }
}

// Each entry that's been acknowledged is in the book or in one of the sealed days, and not in both.
// A day that's sealed meanwhile, or is half closed, is taken from the book.
pub fn Snapshot.of(folder: io.Folder, now: Instant) -> Snapshot {
  if not folder.exists(open_file.name) and not folder.exists(archive.folder_name) {
    fail error.other("no voyage has begun in this folder")
  }

  var audit = Audit {}
  (loaded, listing) = Listing.around(
    () => list(folder),
    () => audit.attempt(open_file.name, () => journal.load(folder, open_file.name)),
  )
  files = listing.files
  contents = take loaded else return without_book(folder, files, audit)
  has_receipts = not open_file.is_old_format(contents)
  unreadable = contents.unreadable
  upgraded = upgrade.with_dates(contents, files)
  state = audit.attempt(open_file.name, () => open_file.replay(upgraded))
    else return without_book(folder, files, audit)

  newer = listing.too_new(state)
  audit.add_all(newer)
  book = take state.book
  audit.check_readable(
    open_file.name,
    unreadable.filter(line => not is_torn_sealing(line, book, now)),
  )
  in_doubt = reach_from(book)
  if not newer.is_empty() and files.any(file => is_sealed_as(folder, book, file)) {
    audit.fault(open_file.name, "it's older than the sealed days")
    return Snapshot { ..without_book(folder, files, audit), has_receipts, in_doubt }
  }

  quote = Quote.by_open_day(book)
  sealed = survey.places(folder, files, book.number - 1, quote)
  if sealed.last()?.outline is some(last) { audit.add_all(quote.mismatches(last)) }

  Snapshot { sealed, book, has_receipts, problems: take audit.problems, in_doubt }
}

// The open day can be read without days/.
fn list(folder: io.Folder) -> List<Listed> {
  archive.list(folder) catch io.Error { reason: :missing, .. } { [] }
}

// The sealed days are then those up to the last that has a file, and any of them may be in doubt.
fn without_book(folder: io.Folder, files: [Listed], audit: Audit) -> Snapshot {
  last = files.last_where(file => archive.outline_of(folder, file) is not none)?.number else 0
  Snapshot {
    sealed: survey.places(folder, files, last, none),
    book: none,
    has_receipts: false,
    problems: audit.problems,
    in_doubt: Reach { first: 1, last: Int.max_value(), time: all_time },
  }
}

// Whether this file is the book's open day, and not a stray.
fn is_sealed_as(folder: io.Folder, book: Book, file: Listed) -> Bool {
  file.number == book.number
    and archive.outline_of(folder, file) is some(outline)
    and outline.heading.start == book.calendar.start
}

// A checksum, a time to the microsecond and "closing". Any change or outage takes a longer line.
const closing_line_bytes = 8 + 1 + 27 + 1 + 7

// Whether a power cut may have zeroed this line as the logger began to seal the day.
fn is_torn_sealing(line: Unreadable, book: Book, now: Instant) -> Bool {
  line.flaw is :zeroed and line.raw.size <= closing_line_bytes and book.calendar.end() <= now
}
