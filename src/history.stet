// What the records of open.log mean. This is only for proofs, and shares no code with the book.
import ./book { Book }
import ./calendar
import ./change { Change }
import ./entry { Entry }
import ./open_file { Record }
import ./outage { Outage }
import ./ship_time { Instant, Zone }

// `opening` stands for the file's heading, so only its number, link, dates and start count.
pub spec data History { opening: Book, records: List<Record> }

pub spec fn History.then(self, record: Record) -> History {
  History { opening: @opening, records: @records + [record] }
}

// Whether this book has all that the records say, and nothing else.
pub spec fn History.leads_to(self, book: Book) -> Bool {
  opaque
  book.number == @opening.number
    and book.follows == @opening.follows
    and identical(book.dates, @opening.dates)
    and book.calendar.has_same_past(@opening.calendar)
    and book.entries.keys() == entries_in(@records)
    and book.outages == outages_in(@records)
    and (every at: Instant {
      book.calendar.ordered_at(at) == last_order(@opening, @records, at)
    })
}

// A change means the same whether or not a logger was running.
spec fn change_in(record: Record) -> Change? {
  if record is :change(change) | :offline(change) { change } else { none }
}

// Whether no record would change a sealed day.
pub spec fn History.is_allowed(self) -> Bool {
  every record in @records {
    if change_in(record) is some(change) { @opening.allows(change) }
  }
}

// Each entry once, in the order that they came. That decides ties in the day's file.
pub spec fn entries_in(records: [Record]) -> [Entry] {
  last = records.last() else return []
  before = entries_in(records[..records.size - 1])
  if change_in(last) is some(:entry(entry)) and not before.has(entry) {
    before + [entry]
  } else {
    before
  }
}

pub spec fn outages_in(records: [Record]) -> [Outage] {
  last = records.last() else return []
  before = outages_in(records[..records.size - 1])
  if last is :down(outage) { before + [outage] } else { before }
}

// The last order or withdrawal for an instant decides what stands there.
pub spec fn last_order(opening: Book, records: [Record], at: Int) -> Zone? {
  last = records.last()
    else return if at == opening.calendar.start { opening.calendar.ordered_at(at) } else { none }

  match change_in(last) {
    some(:order(order)) if order.at == at => {
      keeps_zone = at == opening.calendar.start and order.zone == opening.calendar.zone_before
      if keeps_zone { none } else { order.zone }
    }
    some(:withdrawal(withdrawn)) if withdrawn == at => none
    else => last_order(opening, records[..records.size - 1], at)
  }
}

// So if the logger's book and a replayed one have the same history, they're the same book.
pub proof fn decides_the_book(history: History, a: Book, b: Book) {
  require history.leads_to(a) and history.leads_to(b)
  claim a == b and a.entries.keys() == b.entries.keys()

  calendar.orders_decide_the_calendar(a.calendar, b.calendar)
}
