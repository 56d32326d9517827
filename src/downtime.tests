// Signs of life, and the outages that are dated from them.
import io
import system { FakeDisk, FakeLog }
import ./calendar { Order }
import ./logbook { Logbook, Policy }
import ./logbook_helpers { Ship, new_voyage, prompt }
import ./outage { Outage }
import ./ship_time { Instant, hour, minute }
import ./time_helpers { instant }

with Fs, Disk, FileInfo, FileControl = FakeDisk.new(), Log = FakeLog.new()

test "an hour with no sign of life is an outage, and any less isn't" {
  folder = new_voyage()
  var logbook = Logbook.open(folder)
  logbook.catch_up(0, prompt)
  logbook.catch_up(hour - 1, prompt)
  expect logbook.book.outages.is_empty()
  logbook.catch_up(2 * hour - 1, prompt)
  expect logbook.book.outages == [Outage { from: hour - 1, until: 2 * hour - 1, cause: :stalled }]
}

test "a crash is dated from the last sign of life, and there's one every ten minutes" {
  folder = new_voyage()
  var logbook = Logbook.open(folder)
  for now in [0, 10 * minute, 20 * minute - 1] { logbook.catch_up(now, prompt) }

  var next_run = Logbook.open(folder)
  next_run.catch_up(20 * minute, prompt)
  expect next_run.book.outages
    == [Outage { from: 10 * minute, until: 20 * minute, cause: :interrupted }]
}

type Minute = Int where 0 <= it <= 3 * 24 * 60
type Gap = awake | stopped | crashed

test "however the clock jumps, an outage runs from about the latest time the logger has seen" (
  steps: List<(Gap, Minute, Bool)>,
) {
  folder = new_voyage()
  var logbook = Logbook.open(folder), now: Instant = 0, latest = 0
  logbook.catch_up(now, prompt)
  for (gap, minutes, crosses_date_line) in steps {
    if gap is :stopped {
      logbook.stop(now)
      logbook = Logbook.open(folder)
    }

    if gap is :crashed { logbook = Logbook.open(folder) }
    known = copy logbook.book.outages
    now = minutes * minute
    logbook.catch_up(now, Policy { ..prompt, grace: 1us })

    found = logbook.book.outages.filter(outage => not known.has(outage))
    expect found.all(outage => latest - 10 * minute < outage.from <= latest and outage.until == now)
    if now >= latest + hour or (now > latest and gap is not :awake) { expect found.size == 1 }
    latest = max(latest, now)

    // This may seal a day while the clock is behind.
    if crosses_date_line {
      zone = if logbook.book.calendar.zone_at(now) > 0 { -13 * 60 } else { 13 * 60 }
      _ = logbook.submit([:order(Order { at: now, zone })], now)
      logbook.catch_up(now, prompt)
    }
  }
}

// README.md gives this limit.
test "a clock that was believed and then put back hides downtime until the time that it showed" {
  folder = io.Folder.open_or_create("log")
  var ship = Ship.begin(folder, "2030-03-01T08:00:00+12:00")
  ship.log_on_time("2030-03-01T08:00:00+12:00 a Deck")
  ship.sail_until("2030-03-01T12:00:00+12:00")
  for time in ["12:30", "12:01"] {
    ship.now = instant("2030-03-01T{time}:00+12:00")
    ship.log.catch_up(ship.now, ship.policy)
  }

  ship.stop_until("2030-03-01T12:45:00+12:00")
  expect ship.extract() == """
    day 1 2030-03-01 open
    entry 2030-03-01T08:00:00.000+12:00 a Deck
    down 2030-03-01T12:30:00.000+12:00 until 2030-03-01T12:45:00.000+12:00: the logger was stopped
    the extract is sound: entries 1
    """
}
