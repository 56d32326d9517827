import system { FakeDisk, FakeLog }
import ./logbook_helpers { Ship, extract_of, ids_in, replace_in, span }
import ./time_helpers { instant }

with Fs, Disk, FileInfo, FileControl = FakeDisk.new(), Log = FakeLog.new()

const supplement = "days/0001_2030-03-01.supplement.log"

// Returns which of the first three days' extracts have a problem with this file.
fn days_spoiled_by(ship: Ship, name: Str) -> List<Int> {
  [1, 2, 3].filter(day => ship.extract(:day(day)).contains("PROBLEM {name}: "))
}

test "a damaged line of open.log spoils the days from the open one on, and all once it's set aside" {
  folder = io.Folder.open_or_create("log")
  var ship = Ship.after_collision(folder)
  replace_in(folder, "open.log", "Collision", "Collusion")
  expect ids_in(ship.extract()) == ["a", "e", "b", "c"]
  expect days_spoiled_by(ship, "open.log") == [2, 3]
  expect ship.extract(span(until: "2030-03-02T00:00:00+12:00")).ends_with("is sound: entries 3")

  ship.restart()
  expect days_spoiled_by(ship, "unreadable.log") == [1, 2, 3]
}

test "a supplement's line that was set aside spoils just its day, even once it's sent again" {
  folder = io.Folder.open_or_create("log")
  var ship = Ship.after_collision(folder)
  replace_in(folder, supplement, "Whistle", "Whittle")
  ship.restart()
  expect ship.send("entry 2030-03-01T23:10:00+12:00 e Whistle sounded") is :late(_)
  expect days_spoiled_by(ship, "unreadable.log") == [1]
}

test "a line that a crash left unfinished is no problem, before a restart or after it" {
  folder = io.Folder.open_or_create("log")
  var ship = Ship.after_collision(folder)
  whole = ship.extract()
  name = each(supplement, "open.log", "receipts.log")
  folder.save(name, folder.read_text(name) + "0123abcd 2030")
  expect ship.extract() == whole
  ship.restart()
  expect ship.extract() == whole
}

test "without open.log the sealed days are printed, and no extract is sound" {
  folder = io.Folder.open_or_create("log")
  ship = Ship.after_collision(folder)
  if each(false, true) {
    folder.remove("open.log")
  } else {
    replace_in(folder, "open.log", "day 2", "day 3")
  }

  expect ids_in(ship.extract()) == ["a", "e", "b"]
  expect days_spoiled_by(ship, "open.log") == [1, 2, 3]
}

test "an old copy of open.log gives way to the sealed days, and spoils those from its own on" {
  folder = io.Folder.open_or_create("log")
  var ship = Ship.after_collision(folder)
  older = folder.read("open.log")
  ship.log_on_time("2030-03-02T12:00:00+11:00 f Fog")
  ship.log_on_time("2030-03-03T12:00:00+11:00 g Fog")
  ship.sail_until("2030-03-04T12:00:00+11:00")
  folder.save("open.log", older)
  expect ids_in(ship.extract()) == ["a", "e", "b", "c", "d", "f", "g"]
  expect days_spoiled_by(ship, "open.log") == [2, 3]
}

test "receipts for a day that open.log doesn't know as sealed spoil that day" {
  folder = io.Folder.open_or_create("log")
  var ship = Ship.after_collision(folder)
  older = folder.read("open.log")
  ship.sail_until("2030-03-03T12:00:00+11:00")
  expect ship.send("entry 2030-03-02T12:00:00+11:00 f Fog") is :late(_)
  folder.save("open.log", older)
  for name in ["log", "supplement.log"] { folder.remove("days/0002_2030-03-02.{name}") }
  expect days_spoiled_by(ship, "0002_2030-03-02.supplement.log") == [2, 3]
}

test "a stray file for the open day is a problem, and hides none of its entries" {
  folder = io.Folder.open_or_create("log")
  ship = Ship.after_collision(folder)
  folder.save("days/0002_2030-03-02.log", "")
  expect ids_in(ship.extract()) == ["a", "e", "b", "c", "d"]
  expect days_spoiled_by(ship, "0002_2030-03-02.log") == [2, 3]
}

test "the open day is sound without the folder of sealed days, and an empty folder is no voyage" {
  folder = io.Folder.open_or_create("log")
  ship = Ship.after_collision(folder)
  folder.rename("days", "moved")
  expect days_spoiled_by(ship, "0001_2030-03-01.log") == [1]
  expect ship.extract(:day(2)).ends_with("is sound: entries 2")
  folder.remove("open.log")
  expect ship.extract() fails error.Error { .. }
}

test "zeros are let off only where they can't have been more than the start of a sealing" {
  folder = io.Folder.open_or_create("log")
  var ship = Ship.past_midnight(folder, 2h)
  whole = folder.read_text("open.log")
  (length, when) =
    (each(43, 44, 66), each("2030-03-01T23:59:59+12:00", "2030-03-02T02:00:00+12:00"))
  folder.save("open.log", concat([whole, List.filled(length, u8(0)), "g\n"]))
  ship.now = instant(when)
  expect ship.extract().contains("PROBLEM ") == (length > 43 or when.starts_with("2030-03-01"))
}
