// Beginning and opening a logbook, and the entries that it takes.
import system { FakeDisk, FakeLog }
import ./damage { Damaged }
import ./logbook_helpers { entry_at, new_voyage, prompt }
import ./ship_time { full_day, hour }

with Fs, Disk, FileInfo, FileControl = FakeDisk.new(), Log = FakeLog.new()

test "a voyage isn't begun over another, nor resumed from an old copy of its open day" {
  folder = new_voyage()
  expect begin(folder, 0, 0) fails AlreadyBegun {}

  old_copy = folder.read(open_file.name)
  var logbook = Logbook.open(folder)
  logbook.catch_up(full_day, prompt)
  folder.remove(open_file.name)
  expect begin(folder, 0, 0) fails AlreadyBegun {}
  folder.save(open_file.name, old_copy)
  expect Logbook.open(folder) fails Damaged { .. }
}

test "late entries for many days are each filed once" {
  folder = new_voyage()
  var logbook = Logbook.open(folder)
  now = 8 * full_day
  logbook.catch_up(now, prompt)
  late = List.filled_by(16, index => entry_at(index % 8 * 24 + index / 8))
  expect logbook.submit(late, now).all(outcome => outcome is :late(_))
  expect logbook.submit(late, now).all(outcome => outcome is :already)

  supplements_made = archive.list(folder).filter(file => file.is_supplement())
  counts = supplements_made.map(file => folder.read_text("days/{file.name}").count(" a Fog\n"))
  expect counts == [2; 8]
}

test "a torn supplement is mended at the next start, and a ruined one holds up only its own day" {
  folder = new_voyage()
  var logbook = Logbook.open(folder)
  now = 2 * full_day
  logbook.catch_up(now, prompt)
  _ = logbook.submit([entry_at(1), entry_at(25)], now)

  torn = "days/0001_1970-01-01.supplement.log"
  ruined = "days/0002_1970-01-02.supplement.log"
  whole = folder.read_text(torn)
  folder.save(torn, whole + "0123abcd 19")
  folder.save(ruined, "ruined")

  var next_run = Logbook.open(folder)
  expect folder.read_text(torn) == whole
  expect next_run.submit([entry_at(1), entry_at(26), entry_at(48)], now)
    == [:already, :failed("{ruined}: its first line is damaged"), :taken]
  expect folder.read_text(ruined) == "ruined"
}

test "a day that's unreadable, or edited to claim the next one's time, doesn't hold that one up" {
  folder = new_voyage()
  var logbook = Logbook.open(folder)
  now = 2 * full_day
  logbook.catch_up(now, prompt)

  first = "days/0001_1970-01-01.log"
  edited = folder.read_text(first).replace("until 1970-01-02", "until 1970-01-03")
  folder.remove(first)
  if each(false, true) { folder.save(first, edited) } else { folder.make_folders(first) }

  outcomes = logbook.submit([entry_at(25), entry_at(1)], now)
  expect outcomes[0] == :late("0002_1970-01-02.supplement.log") and outcomes[1] is :failed(_)
}

test "an entry may be an hour ahead, and no more" {
  folder = new_voyage()
  var logbook = Logbook.open(folder)
  expect logbook.submit([entry_at(2)], hour - 1) == [:refused(:future)]
  expect logbook.submit([entry_at(2)], hour) == [:taken]
}
