import codec
import sha256
import system { FakeDisk, FakeLog }
import ./request { Request }
import ./logbook_helpers { Ship, date, ids_in, span }

with Fs, Disk, FileInfo, FileControl = FakeDisk.new(), Log = FakeLog.new()

fn name_of(day: Int) -> Text { "000{day}_2030-03-0{day}.log" }

fn rewrite(folder: io.Folder, day: Int, change: fn(Str) -> Text) {
  path = archive.path_of(name_of(day))
  text = change(folder.read_text(path))
  folder.remove(path)
  folder.save(path, text)
}

fn with_new_digest(text: Str) -> Text {
  (rest, _) = text.cut_text("sha256 ")
  "{rest}sha256 {codec.hex(sha256.sha256(rest))}\n"
}

test "a day that's changed or gone gives only its late entries, and spoils no other day" {
  folder = io.Folder.open_or_create("log")
  ship = Ship.after_collision(folder)
  is_moved = each(false, true)
  if is_moved {
    folder.rename(archive.path_of(name_of(1)), "moved")
  } else {
    rewrite(folder, 1, text => text.replace("Fog", "Sun"))
  }

  expect ship.extract() == """
    day 1 2030-03-01 sealed
    late 2030-03-01T23:10:00.000+12:00 received 2030-03-01T14:25:00.000Z e Whistle sounded
    day 2 2030-03-02 open
    entry 2030-03-02T01:30:00.000+12:00 c Vessel sighted
    clocks 2030-03-02T01:00:00.000+11:00 from +12:00
    entry 2030-03-02T01:20:00.000+11:00 d Collision
    PROBLEM 0001_2030-03-01.log: {if is_moved { "it's missing" } else { "it has changed since it was sealed" }}
    the extract is NOT sound: entries 3
    """
  expect ship.extract(:day(2)).ends_with("is sound: entries 2")
}

// Days 1 to 5 are sealed and day 6 is open. Each has an entry at noon, whose id is its number.
fn six_days(folder: io.Folder) -> Ship {
  var ship = Ship.begin(folder, "2030-03-01T00:00:00+12:00")
  for day in 1..=6 { ship.log_on_time("2030-03-0{day}T12:00:00+12:00 {day} Fog") }
  ship
}

// Each of these is met by just this day.
fn requests_for(day: Int) -> List<Request> {
  [
    :day(day),
    date("2030-03-0{day}"),
    span("2030-03-0{day}T00:00:00+12:00", "2030-03-0{day}T12:00:01+12:00"),
    span("2030-03-0{day}T12:00:00+12:00", "2030-03-0{day + 1}T00:00:00+12:00"),
  ]
}

type Harm =
  | edit_entry
  | start_later
  | start_sooner
  | end_later
  | end_sooner
  | edit_link
  | edit_digest
  | cut
  | empty
  | remove
  | rename
  | make_folder

fn Harm.befall(self, folder: io.Folder, day: Int) {
  path = archive.path_of(name_of(day))
  match self {
    :edit_entry => rewrite(folder, day, text => text.replace("Fog", "Sun"))
    :start_later => rewrite(folder, day, text => text.replace("0{day}T00:", "0{day}T23:"))
    :start_sooner => rewrite(folder, day, text => text.replace("from 2030", "from 2029"))
    :end_later => rewrite(folder, day, text => text.replace("until 2030", "until 2031"))
    :end_sooner => rewrite(folder, day, text => text.replace("0{day + 1}T00:", "0{day}T01:"))
    :edit_link => rewrite(folder, day, text => text.replace("follows ", "follows x"))
    :edit_digest => rewrite(folder, day, text => "{text.first_bytes(text.size - 2)}x\n")
    :cut => rewrite(folder, day, text => copy text.first_bytes(text.size - 80))
    :empty => rewrite(folder, day, _ => "")
    :remove => folder.remove(path)
    :rename => folder.rename(path, "days/000{day}_2031-01-01.log")
    :make_folder => {
      folder.remove(path)
      folder.make_folders(path)
    }
  }
}

test "whatever befalls one day's file, just the extracts for that day are spoiled" {
  folder = io.Folder.open_or_create("log")
  ship = six_days(folder)
  harmed = each(1, 3, 5)
  each(Harm.all).befall(folder, harmed)
  for day in 1..=6 {
    for request in requests_for(day) {
      printed = ship.extract(request)
      if day == harmed {
        expect printed.starts_with("PROBLEM 000{day}_") and ids_in(printed).is_empty()
      } else {
        expect printed.ends_with(" {day} Fog\nthe extract is sound: entries 1")
      }
    }
  }
}

test "damage to two days in a row is never passed over, and spoils no other by number or time" {
  folder = io.Folder.open_or_create("log")
  ship = six_days(folder)
  each(Harm.all).befall(folder, 3)
  each(Harm.all).befall(folder, 4)
  expect ids_in(ship.extract()) == ["1", "2", "5", "6"]
  for day in 2..=5 {
    for request in requests_for(day) {
      is_spoiled = ship.extract(request).contains("PROBLEM ")
      expect is_spoiled == (day is 3 | 4) or (is_spoiled and request is :date(_))
    }
  }
}

test "of several days that are missing, only the last is known by name" {
  folder = io.Folder.open_or_create("log")
  ship = six_days(folder)
  for day in 1..=2 { Harm.remove.befall(folder, day) }
  expect ship.extract(span(until: "2030-03-01T13:00:00+12:00")) == """
    PROBLEM 0001_*.log: it's missing
    PROBLEM 0002_2030-03-02.log: it's missing
    the extract is NOT sound: entries 0
    """
}

test "a day that's forged with a new digest isn't printed, nor are those before it" {
  folder = io.Folder.open_or_create("log")
  ship = six_days(folder)
  forged = each(1, 5)
  rewrite(folder, forged, text => with_new_digest(text.replace("Fog", "Sun")))
  expect not ship.extract().contains("Sun") and ids_in(ship.extract()).size == 6 - forged
  expect ship.extract().count("it was written after another {name_of(forged)}") == 1
  expect ship.extract(:day(forged)).contains("PROBLEM {name_of(forged)}: ")
  for day in 1..=6 {
    expect ship.extract(:day(day)).contains("PROBLEM ") == (day <= forged + 1)
  }
}

test "a stray file spoils the day that has its number, which is still printed" {
  folder = io.Folder.open_or_create("log")
  ship = six_days(folder)
  stray = each("0003_2030-01-01.log", "0003_2030-12-01.log", "0003_2030-12-01.supplement.log")
  folder.save("days/{stray}", "")
  expect ship.extract(:day(3)).ends_with(
    " 3 Fog\nPROBLEM {stray}: it has the same number as {name_of(3)}\nthe extract is NOT sound: entries 1"
  )
  for day in [2, 4] {
    expect ship.extract(:day(day)).ends_with("is sound: entries 1")
  }
}
