// Where the log stands, read from its files so that it works while the logger is down.
import io
import ./calendar { Calendar }
import ./journal
import ./open_file
import ./ship_time { Instant, date_text, length_text, stamp, zone_text }

fn ship_stamp(calendar: Calendar, at: Int) -> Text { stamp(at, calendar.zone_at(at)) }

pub fn report(folder: io.Folder, is_running: Bool, now: Instant) -> Text {
  book = open_file.replay(journal.load(folder, open_file.name)).book
  calendar = book.calendar
  var text = """
    the logger is {if is_running { "running" } else { "NOT RUNNING" }}
    ship's time {ship_stamp(calendar, now)}
    open day {book.number} {date_text(calendar.date())}
    from {ship_stamp(calendar, calendar.start)}
    until {ship_stamp(calendar, calendar.end())}
    length {length_text(calendar.end() - calendar.start)}
    unsealed entries {book.entries.size}

    """

  // Each order is shown as it would be given: by the clocks as they stand until then.
  var zone = calendar.zone_before
  for order in calendar.all_orders() {
    text.add("order {stamp(order.at, zone)} {zone_text(order.zone)}\n")
    zone = order.zone
  }

  text
}
