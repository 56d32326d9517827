// The journal that holds the book. Its heading says where the open day begins, and each other line
// is a record with the time that it was written.
import io
import time
import ./book { Book }
import ./calendar { Calendar }
import ./change { Change }
import ./damage { Damaged }
import ./day_file { Link, Number }
import ./history { History, entries_in, last_order, outages_in }
import ./journal { Contents, Journal }
import ./order_trail { OrderTrail }
import ./outage { Cause, Outage }
import ./ship_time {
  Date, Instant, date_text, parse_instant, parse_stamp, parse_zone, stamp, utc, zone_text,
}

pub const name = "open.log"

// `running` is only a sign of life. An `offline` change was made while no logger ran, so it alone
// isn't such a sign. `closing` commits the logger to sealing the day, so the next record can only
// be an `offline` one, which calls the sealing off.
pub type Record = change(Change) | offline(Change) | down(Outage) | running | stopped | closing

pub fn Record.line(self, written: Instant) -> Text {
  what = match self {
    :change(change) => change.line()
    :offline(change) => "offline {change.line()}"
    :down(outage) => "down {outage.line()}"
    :running => "running"
    :stopped => "stopped"
    :closing => "closing"
  }

  "{utc(written)} {what}"
}

pub fn parse_record(line: Str) -> (Instant, Record)? {
  claim never panics
  claim terminates

  (written, what) = line.cut(' ')
  record: Record = match try what {
    "running" => :running
    "stopped" => :stopped
    "closing" => :closing
    other if other.starts_with("down ") => :down(try Outage.parse(other.trim_prefix("down ")))
    other if other.starts_with("offline ") =>
      :offline(Change.parse(other.trim_prefix("offline ")) catch _ { return none })
    other => :change(Change.parse(other) catch _ { return none })
  }

  (try parse_instant(written), record)
}

pub proof fn records_read_back(record: Record, written: Instant) {
  claim parse_record(record.line(written)) == (written, record)

  ship_time.utc_reads_back(written)
  match record {
    :change(made) | :offline(made) => change.reads_back(made)
    :down(time_down) => outage.reads_back(time_down)
    else => {}
  }
}

// Ends a heading that has the book's dates. It also says that the folder has receipts.log, so that
// deleting that file can't pass for having an older folder.
const format_mark = "; format 2"

pub fn is_old_format(contents: Contents) -> Bool { not contents.heading.ends_with(format_mark) }

pub fn heading(book: Book) -> Text {
  calendar = book.calendar
  var text = "day {book.number} from {stamp(calendar.start, calendar.zone)}"
  text.add(" after {zone_text(calendar.zone_before)}")
  if calendar.date_before is some(date) and book.follows is some(link) {
    text.add(" {date_text(date)} {link.line()}")
  }

  for date, number in book.dates { text.add(", day {number} was {date_text(date)}") }
  text + format_mark
}

pub fn parse_heading(text: Str) -> Book? {
  claim if result is some(book) { History { opening: book, records: [] }.leads_to(book) }

  parts = text.trim_suffix(format_mark).split(',').list()
  words = (try parts.first()).split(' ').list()
  ["day", number, "from", from, "after", zone_before, ..] = words else return none
  (date_before, follows): (Date?, Link?) = match words[6..] {
    [] => (none, none)
    [date, file, digest] => (try parse_date(date), Link { name: file, digest })
    else => return none
  }

  (start, zone) = try parse_stamp(from)
  calendar = try Calendar.of(start, zone, try parse_zone(zone_before), date_before)
  Book.new(try Number.of(try number.to_int()), follows, calendar, try parse_dates(parts[1..]))
}

fn parse_dates(parts: [Str]) -> Map<Date, Number>? {
  var dates = Map<Date, Number>()
  for part in parts {
    ["", "day", number, "was", date] = part.split(' ').list() else return none
    dates[try parse_date(date)] = try Number.of(try number.to_int())
  }

  dates
}

fn parse_date(text: Str) -> Date? { Date.of((try time.Date.parse(text)).day_number()) }

pub fn Record.add_to(self, edit file: Journal, now: Instant) {
  claim records_in(file.lines) == records_in(old file.lines) + [self]
  claim are_records(file.lines) == are_records(old file.lines)

  line = @line(now)
  prove parse_record(line) == (now, self) by { records_read_back(self, now) }
  file.add(line)
}

// Returns a journal that holds this book, and has yet to be committed.
pub fn journal_of(book: Book, now: Instant, may_replace: Bool = true) -> Journal {
  claim holds(result, book, book) and result.may_replace == may_replace
  claim before Journal.new(path, first_line, _) { path == name and first_line == heading(book) }

  var file = Journal.new(name, heading(book), may_replace)
  for index, order in book.calendar.orders {
    spec records = records_in(file.lines)

    invariant History { opening: book, records }.is_allowed() and are_records(file.lines)
    invariant entries_in(records) == [] and outages_in(records) == []
    invariant every at: Instant {
      last_order(book, records, at)
        == if book.calendar.orders[index..].any(left => left.at == at) {
          none
        } else {
          book.calendar.ordered_at(at)
        }
    }

    Record.change(:order(order)).add_to(edit file, now)
  }

  for index, entry in book.entries.keys() {
    spec records = records_in(file.lines)

    invariant History { opening: book, records }.is_allowed() and are_records(file.lines)
    invariant entries_in(records) == book.entries.keys()[..index] and outages_in(records) == []
    invariant every at: Instant {
      last_order(book, records, at) == book.calendar.ordered_at(at)
    }

    // These two steps make the proof much quicker.
    prove not entries_in(records).has(entry)
    prove entries_in(records + [:change(:entry(entry))]) == book.entries.keys()[..index + 1]
    Record.change(:entry(entry)).add_to(edit file, now)
  }

  for index, outage in book.outages {
    spec records = records_in(file.lines)

    invariant History { opening: book, records }.is_allowed() and are_records(file.lines)
    invariant entries_in(records) == book.entries.keys()
      and outages_in(records) == book.outages[..index]
    invariant every at: Instant {
      last_order(book, records, at) == book.calendar.ordered_at(at)
    }

    Record.down(outage).add_to(edit file, now)
  }

  Record.running.add_to(edit file, now)
  file
}

pub data Replayed {
  opening: ProofOnly<Book>,  // what the heading says
  book: Book,
  order_trail: OrderTrail = OrderTrail.of([]),
  last_written: Instant,
  // the latest time that a logger wrote, which a clock that went back may not end with
  last_sign: Instant,
  ending: Cause = :interrupted,  // why the journal ends here, if its logger is gone
  is_half_closed: Bool = false,
}

// A list that only proofs keep has no limit on its lines' sizes, and `parse_record` does.
spec fn record_in(line: Text) -> Record? {
  if line.size <= Size.max_items() { parse_record(line)?.1 } else { none }
}

pub spec fn records_in(lines: [Text]) -> [Record] {
  claim every line in lines {
    if record_in(line) is some(record) { result.has(record) }
  }

  last = lines.last() else return []
  before = records_in(lines[..lines.size - 1])
  if record_in(last) is some(record) { before + [record] } else { before }
}

spec fn are_records(lines: [Text]) -> Bool {
  every line in lines { record_in(line) is not none }
}

// Whether a replay would take each of the journal's lines, and come to just this book. `opening`
// stands for its heading.
pub spec fn holds(file: Journal, opening: Book, book: Book) -> Bool {
  history = History { opening, records: records_in(file.lines) }
  are_records(file.lines) and history.is_allowed() and history.leads_to(book)
}

pub spec fn history_in(contents: Contents) -> History? {
  opening = parse_heading(contents.heading) else return none
  History { opening, records: records_in(contents.lines) }
}

pub fn replay(contents: Contents) -> Replayed {
  claim if succeeds {
    history_in(contents) is some(history) and history.leads_to(result.book) and history.is_allowed()
  }

  claim if succeeds {
    are_records(contents.lines) and identical(history_in(contents)?.opening, some(result.opening))
  }

  // It refuses nothing that the logger may have written before it began to seal the day.
  claim if history_in(contents) is some(history)
      and history.is_allowed()
      and are_records(contents.lines)
      and not history.records.has(:closing) {
    succeeds
  }

  book = parse_heading(contents.heading) else fail Damaged { name, problem: "it isn't an open day" }
  spec opening = book
  start = book.calendar.start
  var state = Replayed { opening: proof_only(book), last_written: start, last_sign: start, book }
  for index, line in contents.lines {
    spec so_far = History { opening, records: records_in(contents.lines[..index]) }

    invariant so_far.leads_to(state.book) and so_far.is_allowed()
    invariant not state.is_half_closed or records_in(contents.lines).has(:closing)

    prove if parse_record(line) is some((_, record)) { records_in(contents.lines).has(record) }
    if not (parse_record(line) is some((written, record)) and state.follow(record, written)) {
      fail Damaged { name, problem: "this line doesn't belong: {line}" }
    }
  }

  state
}

// Whether a file for this day shows that the journal is an old copy.
pub fn Replayed.is_older_than(self, sealed: Number) -> Bool {
  sealed > @book.number or (sealed == @book.number and not @is_half_closed)
}

// Returns false if the logger can't have written this record here.
fn Replayed.follow(edit self, record: Record, written: Instant) -> Bool {
  claim every history: History {
    if result and history.leads_to(old @book) { history.then(record).leads_to(@book) }
  }

  claim match record {
    :closing => true
    :change(change) => result == (not old @is_half_closed and (old @book).allows(change))
    :offline(change) => result == (old @book).allows(change)
    else => result == not old @is_half_closed
  }

  claim record is :closing or @is_half_closed == (old @is_half_closed and record is not :offline(_))
  claim identical(@opening, old @opening)

  // An officer's order can't hide any of an outage, or change its cause.
  claim if record is :offline(_) { @last_sign == old @last_sign and @ending == old @ending }

  if record is :offline(_) {
    @is_half_closed = false
  } else {
    if @is_half_closed { return false }
    @last_sign = max(@last_sign, written)
    @ending = if record is :stopped { :stopped } else { :interrupted }
  }

  @last_written = written
  match record {
    :change(change) | :offline(change) => {
      @order_trail.note(change)
      @book.apply(change) is not :sealed
    }
    :down(outage) => {
      @book.note(outage)
      true
    }
    :running | :stopped => true
    :closing => {
      @is_half_closed = true
      @book.calendar.end() <= written
    }
  }
}
