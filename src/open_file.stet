// The journal that holds the book. Its heading says where the open day begins, and each other line
// is a record with the time that it was written.
import io
import time
import ./book { Book }
import ./calendar { Calendar }
import ./change { Change }
import ./day_file { Link, Number }
import ./history { History }
import ./journal { Contents, Damaged, Journal }
import ./outage { Cause, Outage }
import ./ship_time {
  Date, Instant, date_text, parse_instant, parse_stamp, parse_zone, stamp, utc, zone_text,
}

pub const name = "open.log"

// `closing` commits the logger to sealing the day, so no record comes after it. `running` is only
// a sign of life.
pub type Record = change(Change) | down(Outage) | running | stopped | closing

pub fn Record.line(self, written: Instant) -> Text {
  what = match self {
    :change(change) => change.line()
    :down(outage) => "down {outage.line()}"
    :running => "running"
    :stopped => "stopped"
    :closing => "closing"
  }

  "{utc(written)} {what}"
}

fn parse_record(line: Str) -> (Instant, Record)? {
  (written, what) = line.cut(' ')
  record: Record = match try what {
    "running" => :running
    "stopped" => :stopped
    "closing" => :closing
    other if other.starts_with("down ") => :down(try Outage.parse(other.trim_prefix("down ")))
    other => :change(Change.parse(other) catch _ { return none })
  }

  (try parse_instant(written), record)
}

pub proof fn records_read_back(record: Record, written: Instant) {
  claim parse_record(record.line(written)) == (written, record)

  ship_time.utc_reads_back(written)
  match record {
    :change(made) => change.reads_back(made)
    :down(time_down) => outage.reads_back(time_down)
    else => {}
  }
}

fn heading(book: Book) -> Text {
  calendar = book.calendar
  var text = "day {book.number} from {stamp(calendar.start, calendar.zone)}"
  text.add(" after {zone_text(calendar.zone_before)}")
  if calendar.date_before is some(date) and book.follows is some(link) {
    text.add(" {date_text(date)} {link.line()}")
  }

  text
}

fn parse_heading(text: Str) -> Book? {
  claim if result is some(book) { History { opening: book, records: [] }.leads_to(book) }

  words = text.split(' ').list()
  ["day", number, "from", from, "after", zone_before, ..] = words else return none
  (date_before, follows): (Date?, Link?) = match words[6..] {
    [] => (none, none)
    [date, file, digest] =>
      (try Date.of((try time.Date.parse(date)).day_number()), Link { name: file, digest })
    else => return none
  }

  (start, zone) = try parse_stamp(from)
  calendar = try Calendar.of(start, zone, try parse_zone(zone_before), date_before)
  Book.new(try Number.of(try number.to_int()), follows, calendar)
}

// Returns a journal that holds this book, and has yet to be committed.
pub fn journal_of(book: Book, now: Instant) -> Journal {
  var file = Journal.new(name, heading(book))
  for change in book.changes() { file.add(Record.change(change).line(now)) }
  for outage in book.outages { file.add(Record.down(outage).line(now)) }
  file.add(Record.running.line(now))
  file
}

pub data Replayed {
  book: Book,
  last_written: Instant,
  ending: Cause = :interrupted,  // why the journal ends here, if its logger is gone
  is_half_closed: Bool = false,
}

spec fn records_in(lines: [Text]) -> [Record] {
  claim every line in lines {
    if parse_record(line) is some((_, record)) { result.has(record) }
  }

  last = lines.last() else return []
  before = records_in(lines[..lines.size - 1])
  if parse_record(last) is some((_, record)) { before + [record] } else { before }
}

pub spec fn history_in(contents: Contents) -> History? {
  opening = parse_heading(contents.heading) else return none
  History { opening, records: records_in(contents.lines) }
}

pub fn replay(contents: Contents) -> Replayed {
  claim if succeeds {
    history_in(contents) is some(history) and history.leads_to(result.book) and history.is_allowed()
  }

  // It refuses nothing that the logger may have written before it began to seal the day.
  claim if history_in(contents) is some(history)
      and history.is_allowed()
      and (every line in contents.lines {
        parse_record(line) is some((_, record)) and record is not :closing
      }) {
    succeeds
  }

  book = parse_heading(contents.heading) else fail Damaged { name, problem: "it isn't an open day" }
  spec opening = book
  var state = Replayed { last_written: book.calendar.start, book }
  for index, line in contents.lines {
    spec so_far = History { opening, records: records_in(contents.lines[..index]) }

    invariant so_far.leads_to(state.book) and so_far.is_allowed()
    invariant not state.is_half_closed
      or any earlier in contents.lines { parse_record(earlier) is some((_, :closing)) }

    prove if parse_record(line) is some((_, record)) { records_in(contents.lines).has(record) }
    if not (parse_record(line) is some((written, record)) and state.follow(record, written)) {
      fail Damaged { name, problem: "this line doesn't belong: {line}" }
    }
  }

  state
}

// Whether a file for this day shows that the journal is an old copy.
pub fn Replayed.is_older_than(self, sealed: Number) -> Bool {
  sealed > @book.number or (sealed == @book.number and not @is_half_closed)
}

// Returns false if the logger can't have written this record here.
fn Replayed.follow(edit self, record: Record, written: Instant) -> Bool {
  claim every history: History {
    if result and history.leads_to(old @book) { history.then(record).leads_to(@book) }
  }

  claim match record {
    :closing => true
    :change(change) => result == (not old @is_half_closed and (old @book).allows(change))
    else => result == not old @is_half_closed
  }

  claim record is :closing or @is_half_closed == old @is_half_closed

  if @is_half_closed { return false }
  @last_written = written
  @ending = if record is :stopped { :stopped } else { :interrupted }
  match record {
    :change(change) => @book.apply(change) is not :sealed
    :down(outage) => {
      @book.note(outage)
      true
    }
    :running | :stopped => true
    :closing => {
      @is_half_closed = true
      @book.calendar.end() <= written
    }
  }
}
