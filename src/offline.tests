// Orders and withdrawals that are given while no logger is running.
import io
import system { FakeDisk, FakeLog }
import ./archive
import ./calendar { Order }
import ./change { Change }
import ./journal { Journal }
import ./logbook { Logbook, Outcome, begin, submit_offline }
import ./logbook_helpers { OrderChange, day_names, entry_at, new_voyage, prompt, retard }
import ./open_file { Record }
import ./outage { Cause, Outage }
import ./ship_time { full_day, hour, minute }
import ./time_helpers { Hour }

with Fs, Disk, FileInfo, FileControl = FakeDisk.new(), Log = FakeLog.new()

test "an offline order seals nothing, and the outage keeps its start and its cause" {
  folder = new_voyage()
  var logbook = Logbook.open(folder)
  for now in [0, 10 * minute] { logbook.catch_up(now, prompt) }
  cause = each(Cause.stopped, Cause.interrupted)
  if cause is :stopped { logbook.stop(10 * minute) }

  // The system's clock may be wrong, either way.
  given = each(0, 2 * full_day, 400 * full_day)
  expect submit_offline(folder, retard, given) == :taken
  expect submit_offline(folder, retard, given) == :already
  expect day_names(folder).is_empty()

  var next_run = Logbook.open(folder)
  next_run.catch_up(50 * hour, prompt)
  expect next_run.book.outages == [Outage { from: 10 * minute, until: 50 * hour, cause }]
  expect folder.read_text("days/0001_1970-01-01.log").contains("\nlength 25h00m00s\n")
  expect folder.read_text("days/0002_1970-01-02.log").contains("\nDOWNTIME")
}

test "each offline order is a write of its own, so zeros over an early one count as damage" {
  folder = new_voyage()
  for hours in 1..=3 {
    order = Change.order(Order { at: hours * hour, zone: hours * 60 })
    expect submit_offline(folder, order, full_day + hours * minute) == :taken
  }

  folder.save(open_file.name, folder.read_text(open_file.name).replace("+01:00", "\u{0}"))
  _ = Logbook.open(folder)
  expect folder.read_text(journal.unreadable_name).starts_with("DAMAGED ")
}

// The logger runs for all of day 1, and dies as it seals it.
fn half_closed_voyage(is_stored: Bool) -> io.Folder {
  folder = new_voyage()
  var logbook = Logbook.open(folder)
  for half_hours in 0..48 { logbook.catch_up(half_hours * 30 * minute, prompt) }
  var file = Journal.resume(folder, open_file.name, journal.load(folder, open_file.name))
  Record.closing.add_to(edit file, full_day)
  file.commit(folder)
  closed = logbook.book.close(full_day)
  if is_stored { archive.store(folder, closed.day.heading, closed.text) }
  folder
}

test "an offline order calls off a sealing that had stored no file" {
  folder = half_closed_voyage(is_stored: false)
  expect submit_offline(folder, retard, full_day + minute) == :taken

  var next_run = Logbook.open(folder)
  next_run.catch_up(full_day + 2 * minute, prompt)
  expect day_names(folder).is_empty()
  expect next_run.book.outages
    == [Outage { from: full_day, until: full_day + 2 * minute, cause: :interrupted }]

  next_run = Logbook.open(folder)
  next_run.catch_up(25 * hour, prompt)
  expect folder.read_text("days/0001_1970-01-01.log").contains("\nlength 25h00m00s\n")
}

test "an offline withdrawal that changes nothing leaves a half-closed day for the logger to finish" {
  folder = half_closed_voyage(is_stored: false)
  before = folder.read(open_file.name)
  expect submit_offline(folder, :withdrawal(hour), 30 * hour) == :already
  expect folder.read(open_file.name) == before and day_names(folder).is_empty()
  expect Logbook.open(folder).book.number == 2
}

test "a half-closed day whose file was stored is sealed to offline orders, and later time isn't" {
  folder = half_closed_voyage(is_stored: true)
  stored = folder.read("days/0001_1970-01-01.log")
  (change, outcome) = each(
    (retard, Outcome.refused(:sealed)),
    (Change.order(Order { at: full_day, zone: -60 }), Outcome.refused(:sealed)),
    (Change.order(Order { at: full_day, zone: -13 * 60 }), Outcome.taken),
    (Change.order(Order { at: full_day + 1, zone: -60 }), Outcome.taken),
  )
  expect submit_offline(folder, change, 3 * full_day) == outcome
  expect Logbook.open(folder).book.number == 2 and day_names(folder).size == 1
  expect folder.read("days/0001_1970-01-01.log") == stored
}

// Returns the sealed days' lines, but for those that depend on when the logger was running.
fn days_in(folder: io.Folder) -> List<Text> {
  day_names(folder)
    .flat_map(name => folder.read_text("days/{name}").lines().map(line => copy line))
    .filter(line => {
      line.cut(' ').0 is not "follows" | "DOWNTIME:" | "down" | "sealed" | "sha256"
    })
}

test "offline orders, in any sequence, make the days that orders in good time would have" (
  orders: List<OrderChange>,
  entries: List<Hour>,
) {
  (timely, missed) = (io.Folder.open_or_create("timely"), io.Folder.open_or_create("missed"))
  begin(timely, 0, 0)
  begin(missed, 0, 0)
  var running = Logbook.open(timely), crashed = Logbook.open(missed)
  _ = running.submit(entries.map(hours => entry_at(hours)), full_day)
  _ = crashed.submit(entries.map(hours => entry_at(hours)), full_day)

  now = 5 * full_day
  for order in orders.sorted_by(each => each.hours) {
    running.catch_up(max(order.hours * hour - 1, 0), prompt)
    expect running.submit([order.change()], order.hours * hour)[0] is :taken | :already
  }

  for order in orders {
    expect submit_offline(missed, order.change(), now) is :taken | :already
  }

  expect day_names(missed).is_empty()

  var restarted = Logbook.open(missed)
  restarted.catch_up(now, prompt)
  running.catch_up(now, prompt)
  expect day_names(missed).size >= 4 and days_in(missed) == days_in(timely)
}
