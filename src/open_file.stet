// The journal that holds the book. Its heading says where the open day begins, and each other line
// is a record with the time that it was written.
import io
import time
import ./book { Book }
import ./calendar { Calendar }
import ./change { Change }
import ./day_file { Link, Number }
import ./journal { Contents, Damaged, Journal }
import ./ship_time {
  Date, Instant, date_text, parse_instant, parse_stamp, parse_zone, stamp, utc, zone_text,
}

pub const name = "open.log"

// `closing` commits the logger to sealing the day, so no record comes after it.
pub type Record = change(Change) | closing

pub fn Record.line(self, written: Instant) -> Text {
  what = match self {
    :change(change) => change.line()
    :closing => "closing"
  }

  "{utc(written)} {what}"
}

fn parse_record(line: Str) -> (Instant, Record)? {
  (written, what) = line.cut(' ')
  record: Record = match try what {
    "closing" => :closing
    other => :change(Change.parse(other) catch _ { return none })
  }

  (try parse_instant(written), record)
}

fn heading(book: Book) -> Text {
  calendar = book.calendar
  var text = "day {book.number} from {stamp(calendar.start, calendar.zone)}"
  text.add(" after {zone_text(calendar.zone_before)}")
  if calendar.date_before is some(date) and book.follows is some(link) {
    text.add(" {date_text(date)} {link.line()}")
  }

  text
}

fn parse_heading(text: Str) -> Book? {
  words = text.split(' ').list()
  ["day", number, "from", from, "after", zone_before, ..] = words else return none
  (date_before, follows): (Date?, Link?) = match words[6..] {
    [] => (none, none)
    [date, file, digest] =>
      (try Date.of((try time.Date.parse(date)).day_number()), Link { name: file, digest })
    else => return none
  }

  (start, zone) = try parse_stamp(from)
  calendar = try Calendar.of(start, zone, try parse_zone(zone_before), date_before)
  Book.new(try Number.of(try number.to_int()), follows, calendar)
}

// Returns a journal that holds this book, and has yet to be committed.
pub fn journal_of(book: Book, now: Instant) -> Journal {
  var file = Journal.new(name, heading(book))
  for change in book.changes() { file.add(Record.change(change).line(now)) }
  file
}

// `closing_at` is set if the day is half closed.
pub data Replayed { book: Book, closing_at: Instant? = none }

pub fn replay(contents: Contents) -> Replayed {
  book = parse_heading(contents.heading) else fail Damaged { name, problem: "it isn't an open day" }
  var state = Replayed { book }
  for line in contents.lines {
    if not (parse_record(line) is some((written, record)) and state.follow(record, written)) {
      fail Damaged { name, problem: "this line doesn't belong: {line}" }
    }
  }

  state
}

// Returns false if the logger can't have written this record here.
fn Replayed.follow(edit self, record: Record, written: Instant) -> Bool {
  if @closing_at is not none { return false }
  match record {
    :change(change) => @book.apply(change) is not :sealed
    :closing => {
      @closing_at = written
      @book.calendar.end() <= written
    }
  }
}
