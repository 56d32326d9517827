import system { FakeDisk, FakeLog }
import ./journal { Journal }
import ./logbook_helpers { Ship, ids_in, span }

with Fs, Disk, FileInfo, FileControl = FakeDisk.new(), Log = FakeLog.new()

const supplement = "0001_2030-03-01.supplement.log"
const path = "days/0001_2030-03-01.supplement.log"

test "a lost supplement spoils just its day, until the loss is accepted" {
  folder = io.Folder.open_or_create("log")
  var ship = Ship.after_collision(folder)
  folder.remove(path)
  expect ship.extract(:day(1)) == """
    day 1 2030-03-01 sealed
    entry 2030-03-01T22:00:00.000+12:00 a Fog
    entry 2030-03-01T23:30:00.000+12:00 b Speed reduced
    PROBLEM {supplement}: it lacks 1 of the entries that were filed in it
    the extract is NOT sound: entries 2
    """
  expect ship.extract(:day(2)).ends_with("is sound: entries 2")

  expect ship.log.accept_loss(supplement, ship.now) == :taken
  expect ship.extract(span(until: "2030-03-01T23:00:00+12:00")) == """
    day 1 2030-03-01 sealed
    LOST late entries 1, accepted by a person
    entry 2030-03-01T22:00:00.000+12:00 a Fog
    the extract is sound: entries 1
    """

  expect ship.send("entry 2030-03-01T23:10:00+12:00 e Whistle sounded") is :late(_)
  expect not ship.extract().contains("LOST")
}

test "entries for one instant are in the order they came, however the file or the clock has them" {
  folder = io.Folder.open_or_create("log")
  var ship = Ship.after_collision(folder)
  for id in ["z", "y", "x"] {
    expect ship.send("entry 2030-03-01T22:00:00+12:00 {id} Fog") is :late(_)
    ship.now -= 1
  }

  if each(false, true) {
    lines = folder.read_text(path).lines().map(line => "{line}\n")
    folder.save(path, lines[0] + lines[1..].reversed().join(""))
  }

  expect ids_in(ship.extract(:day(1))) == ["a", "z", "y", "x", "e", "b"]
}

test "a line that fails its checksum isn't printed, and the others are" {
  folder = io.Folder.open_or_create("log")
  var ship = Ship.after_collision(folder)
  expect ship.send("entry 2030-03-01T23:50:00+12:00 f Fog") is :late(_)
  folder.save(path, folder.read_text(path).replace("Whistle", "Whittle"))
  printed = ship.extract()
  expect ids_in(printed) == ["a", "b", "f", "c", "d"]
  expect printed.contains("\nPROBLEM {supplement}: it has a line that fails its checksum\n")
}

test "a late entry that's a repeat, or is for another day, is a problem and isn't printed" {
  folder = io.Folder.open_or_create("log")
  ship = Ship.after_collision(folder)
  entry = each(
    "2030-03-01T22:00:00+12:00 a Fog",
    "2030-03-01T23:10:00+12:00 e Whistle sounded",
    "2030-03-02T00:00:00+12:00 f Fog",
  )
  var file = Journal.resume(folder, path, journal.load(folder, path))
  file.add("2030-03-01T15:00:00Z entry {entry}")
  file.commit(folder)
  expect ids_in(ship.extract()) == ["a", "e", "b", "c", "d"]
  expect ship.extract().contains("\nPROBLEM 0001_2030-03-01.log: entry ")
}

test "a supplement that can't be opened is a problem with its day" {
  folder = io.Folder.open_or_create("log")
  ship = Ship.after_collision(folder)
  folder.remove(receipts.name)
  receipts.begin(folder)
  folder.remove(path)
  folder.make_folders(path)
  expect ship.extract().contains("\nPROBLEM {supplement}: ")
  expect ship.extract(:day(2)).ends_with("is sound: entries 2")
}

test "damage to the receipts spoils every extract" {
  folder = io.Folder.open_or_create("log")
  ship = Ship.after_collision(folder)
  changed = folder.read_text(receipts.name).replace(each("filed", "receipts"), "fog")
  if each(false, true) { folder.save(receipts.name, changed) } else { folder.remove(receipts.name) }
  for day in 1..=2 {
    expect ship.extract(:day(day)).contains("\nPROBLEM receipts.log: ")
  }

  expect ids_in(ship.extract()) == ["a", "e", "b", "c", "d"]
}
