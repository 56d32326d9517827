// Folders from before there were receipts. The texts are as that program wrote them.
import io
import system { FakeDisk, FakeLog }
import ./change { Change }
import ./logbook { Logbook, Policy }
import ./ship_time { hour }
import ./verify

with Fs, Disk, FileInfo, FileControl = FakeDisk.new(), Log = FakeLog.new()

const first_day = """
  day 1 1970-01-02
  from 1970-01-02T06:00:00.000+12:00
  until 1970-01-02T12:00:00.000+12:00
  follows nothing
  DOWNTIME: the logger was down for the whole of this day


  closing summary
  length 6h00m00s
  entries 0
  clock-orders 0
  down 1970-01-02T06:00:00.000+12:00 until 1970-01-02T12:00:00.000+12:00: the logger was suspended, or the system's clock jumped
  late entries, if any, are in 0001_1970-01-02.supplement.log
  sealed 1970-01-02T01:00:00.000Z
  sha256 3aae66d3e7a62545fd1aeba08eb75a8e3992f9b9cc85e470d82d755a7cb496f7

  """

const late_entries = """
  0dcfa1fc supplement to 0001_1970-01-02.log 3aae66d3e7a62545fd1aeba08eb75a8e3992f9b9cc85e470d82d755a7cb496f7
  cd41a24a 1970-01-02T01:00:00.000Z entry 1970-01-02T07:00:00.000+12:00 a Fog
  bb4179c2 1970-01-02T01:00:00.000Z entry 1970-01-02T08:00:00.000+12:00 a Fog

  """

const open_second_day = """
  2d6c6671 day 2 from 1970-01-01T12:00:00.000-12:00 after +12:00 1970-01-02 0001_1970-01-02.log 3aae66d3e7a62545fd1aeba08eb75a8e3992f9b9cc85e470d82d755a7cb496f7
  8c2a47c2 1970-01-02T01:00:00.000Z down 1970-01-01T18:00:00.000Z 1970-01-02T01:00:00.000Z stalled
  c6c4e17f 1970-01-02T01:00:00.000Z running

  """

const supplement = "days/0001_1970-01-02.supplement.log"

fn old_folder() -> io.Folder {
  folder = io.Folder.open_or_create("log")
  folder.make_folders("days")
  folder.save("days/0001_1970-01-02.log", first_day)
  folder.save(supplement, late_entries)
  folder.save("open.log", open_second_day)
  folder
}

fn expect_protected(folder: io.Folder) {
  expect verify.check(folder).problems.is_empty()
  expect folder.read_text(supplement) == late_entries
  folder.remove(supplement)
  expect verify.check(folder).problems
    == ["0001_1970-01-02.supplement.log: it lacks 2 of the entries that were filed in it"]
  folder.remove("receipts.log")
  expect verify.check(folder).problems == ["receipts.log: it's missing"]
}

test "an old folder verifies, and its supplements are protected from the logger's first run" {
  folder = old_folder()
  expect verify.check(folder).problems.is_empty()
  if each(false, true) {
    folder.remove(supplement)
    folder.save(supplement, late_entries, mode: 0o444)
  }

  _ = Logbook.open(folder)
  expect_protected(folder)
}

test "wherever the first run in an old folder fails, it raises no alarm, and the next one finishes" {
  folder = old_folder()
  step = each(0..30)
  if each(false, true) { Disk.power_loss_after = step } else { Fs.failing_changes = [step] }
  _ = Logbook.open(folder) catch _ {}
  Fs.failing_changes = []
  Disk.restart(each(0..4))

  reopened = io.Folder.open_to_edit("log")
  expect verify.check(reopened).problems.is_empty()
  _ = Logbook.open(reopened)
  expect_protected(reopened)
}

test "a supplement that was away at the first run is protected once it's used" {
  folder = old_folder()
  folder.rename(supplement, "backup")
  var log = Logbook.open(folder)
  folder.rename("backup", supplement)
  expect log.submit([Change.parse("entry 1970-01-01T19:00:00Z a Fog")], 25 * hour) == [:already]
  expect_protected(folder)
}

test "a supplement that's under another day's name gets no receipts there" {
  folder = old_folder()
  var log = Logbook.open(folder)
  log.catch_up(36 * hour, Policy { grace: 0s, max_gap_days: 9 })
  stray = "days/0002_1970-01-01.supplement.log"
  folder.save(stray, late_entries)
  _ = Logbook.open(folder)
  folder.remove(stray)
  expect_protected(folder)
}
