// Folders from before there were receipts, or dates in open.log. The texts are as that program
// wrote them.
import io
import system { FakeDisk, FakeLog }
import ./change { Change }
import ./logbook { Logbook, Policy }
import ./request { all_time }
import ./logbook_helpers { extract_of, prompt }
import ./ship_time { hour }
import ./verify

with Fs, Disk, FileInfo, FileControl = FakeDisk.new(), Log = FakeLog.new()

const first_day = """
  day 1 1970-01-02
  from 1970-01-02T06:00:00.000+12:00
  until 1970-01-02T12:00:00.000+12:00
  follows nothing
  DOWNTIME: the logger was down for the whole of this day


  closing summary
  length 6h00m00s
  entries 0
  clock-orders 0
  down 1970-01-02T06:00:00.000+12:00 until 1970-01-02T12:00:00.000+12:00: the logger was suspended, or the system's clock jumped
  late entries, if any, are in 0001_1970-01-02.supplement.log
  sealed 1970-01-02T01:00:00.000Z
  sha256 3aae66d3e7a62545fd1aeba08eb75a8e3992f9b9cc85e470d82d755a7cb496f7

  """

const late_entries = """
  0dcfa1fc supplement to 0001_1970-01-02.log 3aae66d3e7a62545fd1aeba08eb75a8e3992f9b9cc85e470d82d755a7cb496f7
  cd41a24a 1970-01-02T01:00:00.000Z entry 1970-01-02T07:00:00.000+12:00 a Fog
  bb4179c2 1970-01-02T01:00:00.000Z entry 1970-01-02T08:00:00.000+12:00 a Fog

  """

const open_second_day = """
  2d6c6671 day 2 from 1970-01-01T12:00:00.000-12:00 after +12:00 1970-01-02 0001_1970-01-02.log 3aae66d3e7a62545fd1aeba08eb75a8e3992f9b9cc85e470d82d755a7cb496f7
  8c2a47c2 1970-01-02T01:00:00.000Z down 1970-01-01T18:00:00.000Z 1970-01-02T01:00:00.000Z stalled
  c6c4e17f 1970-01-02T01:00:00.000Z running

  """

const second_day = """
  day 2 1970-01-01
  from 1970-01-01T12:00:00.000-12:00
  until 1970-01-02T00:00:00.000-12:00
  follows 0001_1970-01-02.log 3aae66d3e7a62545fd1aeba08eb75a8e3992f9b9cc85e470d82d755a7cb496f7
  REPEATED DATE: the day before this one was 1970-01-02

  clocks 1970-01-01T12:00:00.000-12:00 from +12:00

  closing summary
  length 12h00m00s
  entries 0
  clock-orders 1
  down 1970-01-01T12:00:00.000-12:00 until 1970-01-01T13:00:00.000-12:00: the logger was suspended, or the system's clock jumped
  down 1970-01-01T13:00:00.000-12:00 until 1970-01-02T00:00:00.000-12:00: the logger was suspended, or the system's clock jumped
  late entries, if any, are in 0002_1970-01-01.supplement.log
  sealed 1970-01-02T13:00:00.000Z
  sha256 4b102e0853752596973267fc0ccee2ff6e3f97fa52fb7f33b992f522f5687589

  """

const third_day = """
  day 3 1970-01-02
  from 1970-01-02T00:00:00.000-12:00
  until 1970-01-03T00:00:00.000-12:00
  follows 0002_1970-01-01.log 4b102e0853752596973267fc0ccee2ff6e3f97fa52fb7f33b992f522f5687589

  entry 1970-01-02T01:00:00.000-12:00 a Fog

  closing summary
  length 24h00m00s
  entries 1
  clock-orders 0
  down 1970-01-02T00:00:00.000-12:00 until 1970-01-02T01:00:00.000-12:00: the logger was suspended, or the system's clock jumped
  late entries, if any, are in 0003_1970-01-02.supplement.log
  sealed 1970-01-03T12:00:00.000Z
  sha256 7ff3f83ba05a3d55e347a2dd58b13b76009b677de86be5842c3d29c91cc1e07c

  """

const half_closed_third_day = """
  6c784176 day 3 from 1970-01-02T00:00:00.000-12:00 after -12:00 1970-01-01 0002_1970-01-01.log 4b102e0853752596973267fc0ccee2ff6e3f97fa52fb7f33b992f522f5687589
  6c04004f 1970-01-02T13:00:00.000Z down 1970-01-02T01:00:00.000Z 1970-01-02T13:00:00.000Z stalled
  90a7d77f 1970-01-02T13:00:00.000Z running
  7e186c8b 1970-01-02T13:00:00.000Z entry 1970-01-02T13:00:00.000Z a Fog
  14d06436 1970-01-03T12:00:00.000Z closing

  """

const supplement = "days/0001_1970-01-02.supplement.log"

fn old_folder() -> io.Folder {
  folder = io.Folder.open_or_create("log")
  folder.make_folders("days")
  folder.save("days/0001_1970-01-02.log", first_day)
  folder.save(supplement, late_entries)
  folder.save("open.log", open_second_day)
  folder
}

fn expect_protected(folder: io.Folder) {
  expect verify.check(folder).problems.is_empty()
  expect folder.read_text(supplement) == late_entries
  folder.remove(supplement)
  expect verify.check(folder).problems
    == ["0001_1970-01-02.supplement.log: it lacks 2 of the entries that were filed in it"]
  folder.remove("receipts.log")
  expect verify.check(folder).problems == ["receipts.log: it's missing"]
}

test "an old folder verifies, and its supplements are protected from the logger's first run" {
  folder = old_folder()
  expect verify.check(folder).problems.is_empty()
  if each(false, true) {
    folder.remove(supplement)
    folder.save(supplement, late_entries, mode: 0o444)
  }

  _ = Logbook.open(folder)
  expect_protected(folder)
}

test "wherever the first run in an old folder fails, it raises no alarm, and the next one finishes" {
  folder = old_folder()
  step = each(0..30)
  if each(false, true) { Disk.power_loss_after = step } else { Fs.failing_changes = [step] }
  _ = Logbook.open(folder) catch _ {}
  Fs.failing_changes = []
  Disk.restart(each(0..4))

  reopened = io.Folder.open_to_edit("log")
  expect verify.check(reopened).problems.is_empty()
  _ = Logbook.open(reopened)
  expect_protected(reopened)
}

test "a supplement that was away at the first run is protected once it's used" {
  folder = old_folder()
  folder.rename(supplement, "backup")
  var log = Logbook.open(folder)
  folder.rename("backup", supplement)
  expect log.submit([Change.parse("entry 1970-01-01T19:00:00Z a Fog")], 25 * hour) == [:already]
  expect_protected(folder)
}

test "a supplement that's under another day's name gets no receipts there" {
  folder = old_folder()
  var log = Logbook.open(folder)
  log.catch_up(36 * hour, prompt)
  stray = "days/0002_1970-01-01.supplement.log"
  folder.save(stray, late_entries)
  _ = Logbook.open(folder)
  folder.remove(stray)
  expect_protected(folder)
}

const third_path = "days/0003_1970-01-02.log"
const third_mark = "\nREPEATED DATE: day 1 had this date too\n"

test "a day that the old program sealed counts as an earlier one" {
  folder = old_folder()
  if each(false, true) {
    folder.rename("days/0001_1970-01-02.log", "moved")
    folder.remove(supplement)
  }

  var log = Logbook.open(folder)
  log.catch_up(60 * hour, prompt)
  expect folder.read_text(third_path).contains(third_mark)
}

test "a half-closed day is finished whatever fails, and gets the new mark unless it was stored" {
  folder = old_folder()
  folder.save("days/0002_1970-01-01.log", second_day)
  folder.save("open.log", half_closed_third_day)
  was_stored = each(false, true)
  if was_stored { folder.save(third_path, third_day) }
  expect verify.check(folder).problems.is_empty()

  Disk.power_loss_after = each(0..50)
  _ = Logbook.open(folder) catch _ {}
  Disk.restart(each(0..3))

  reopened = io.Folder.open_to_edit("log")
  expect Logbook.open(reopened).book.number == 4
  text = reopened.read_text(third_path)
  expect if was_stored { text == third_day } else { text.contains(third_mark) }
  expect text.count(" a Fog\n") == 1
  expect_protected(reopened)
}

test "an old folder is read as it is, and its half-closed day just as it will be sealed" {
  folder = old_folder()
  expect extract_of(folder, :span(all_time), 25 * hour).ends_with("is sound: entries 2")
  folder.save("days/0002_1970-01-01.log", second_day)
  folder.save("open.log", half_closed_third_day)
  was_stored = each(false, true)
  if was_stored { folder.save(third_path, third_day) }

  before = extract_of(folder, :day(3), 60 * hour)
  expect before.ends_with("is sound: entries 1") and before.contains(third_mark) != was_stored
  expect not folder.exists("receipts.log")
  _ = Logbook.open(folder)
  expect extract_of(folder, :day(3), 60 * hour) == before.replace(" open\n", " sealed\n")
}

test "an old folder takes an order before its first run, unless that would change a stored day" {
  folder = old_folder()
  folder.save("days/0002_1970-01-01.log", second_day)
  folder.save("open.log", half_closed_third_day)
  was_stored = each(false, true)
  if was_stored { folder.save(third_path, third_day) }

  advance = Change.parse("order 1970-01-02T12:00:00-12:00 -11:00")
  outcome = logbook.submit_offline(folder, advance, 61 * hour)
  expect outcome == if was_stored { :refused(:sealed) } else { :taken }
  expect folder.exists(third_path) == was_stored and verify.check(folder).problems.is_empty()

  var log = Logbook.open(folder)
  log.catch_up(61 * hour, prompt)
  text = folder.read_text(third_path)
  expect if was_stored { text == third_day } else { text.contains("\nlength 23h00m00s\n") }
  expect_protected(folder)
}
