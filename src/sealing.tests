// Sealing a day, whatever cuts it short or is in its way.
import io
import system { FakeDisk, FakeLog }
import ./calendar { Order }
import ./change { Change }
import ./damage { Damaged }
import ./logbook { Logbook, Policy }
import ./logbook_helpers { day_names, entry_at, new_voyage, prompt }
import ./ship_time { full_day, hour }

with Fs, Disk, FileInfo, FileControl = FakeDisk.new(), Log = FakeLog.new()

const graceful = Policy { ..prompt, grace: 1h }

test "a day is sealed once its grace is over, and a repeated date gets a file of its own" {
  folder = new_voyage()
  var logbook = Logbook.open(folder)
  crossing = Change.order(Order { at: full_day, zone: -13 * 60 })
  expect logbook.submit([entry_at(1), crossing, entry_at(1)], hour) == [:taken, :taken, :already]

  logbook.catch_up(25 * hour - 1, graceful)
  expect day_names(folder).is_empty()
  logbook.catch_up(38 * hour, graceful)
  expect day_names(folder) == ["0001_1970-01-01.log", "0002_1970-01-01.log"]
  expect folder.read_text("days/0001_1970-01-01.log").count(" a Fog\n") == 1
  expect logbook.submit([:withdrawal(full_day)], 38 * hour) == [:refused(:sealed)]
}

test "wherever the power fails in a sealing, the day ends up sealed once with its entry" {
  folder = new_voyage()
  var logbook = Logbook.open(folder)
  _ = logbook.submit([entry_at(1)], hour)
  Disk.power_loss_after = each(0..24)
  logbook.catch_up(full_day, prompt) catch _ {}
  Disk.restart(each(0..6))

  reopened = io.Folder.open_to_edit("log")
  var next_run = Logbook.open(reopened)

  // That's before any look at the clock.
  expect day_names(reopened).size == next_run.book.number - 1
  next_run.catch_up(full_day + hour, prompt)
  expect reopened.list_names("days") == ["0001_1970-01-01.log"]
  expect reopened.read_text("days/0001_1970-01-01.log").count(" a Fog\n") == 1
  expect next_run.book.number == 2 and next_run.book.entries.is_empty()
}

test "a file that has the day's name is never replaced" {
  folder = new_voyage()
  var logbook = Logbook.open(folder)
  folder.save("days/0001_1970-01-01.log", "someone else's")
  expect logbook.catch_up(full_day, prompt) fails Damaged { .. }
  expect Logbook.open(folder) fails Damaged { .. }
  expect folder.read_text("days/0001_1970-01-01.log") == "someone else's"
}
