// Where the log stands, read from its files so that it works while the logger is down.
import io
import ./client { Health }
import ./journal
import ./open_file
import ./ship_time { Instant, date_text, length_text, stamp, zone_text }

pub fn report(folder: io.Folder, health: Health, now: Instant) -> Text {
  book = open_file.replay(journal.load(folder, open_file.name)).book
  calendar = book.calendar
  end = calendar.end()
  state = match health {
    :running => "running"
    :not_logging(reason) => "running, but NOT LOGGING: {reason}"
    :not_running => "NOT RUNNING"
  }

  var text = """
    the logger is {state}
    ship's time {stamp(now, calendar.zone_at(now))}
    open day {book.number} {date_text(calendar.date())}
    from {stamp(calendar.start, calendar.zone)}
    until {stamp(end, calendar.zone_at(end - 1))}
    length {length_text(end - calendar.start)}
    unsealed entries {book.entries.size}

    """

  // Each order is shown as it would be given: by the clocks as they stand until then.
  var zone = calendar.zone_before
  for order in calendar.all_orders() {
    text.add("order {stamp(order.at, zone)} {zone_text(order.zone)}\n")
    zone = order.zone
  }

  text
}
