import system { FakeDisk, FakeLog }
import ./logbook { Logbook, Outcome, Policy }
import ./logbook_helpers { prompt, replace_in, text_of }
import ./ship_time { full_day, hour }

with Fs, Disk, FileInfo, FileControl = FakeDisk.new(), Log = FakeLog.new()

const day_path = "days/0001_1970-01-01.log"
const supplement_path = "days/0001_1970-01-01.supplement.log"
const filed: Outcome = :late("0001_1970-01-01.supplement.log")

// Returns a logger that has sealed the first day, with entry 0 in it.
fn after_first_day(folder: io.Folder) -> Logbook {
  logbook.begin(folder, 0, 0)
  var log = Logbook.open(folder)
  expect send(edit log, [0]) == [:taken]
  log.catch_up(full_day, prompt)
  log
}

fn send(edit log: Logbook, ids: [Int]) -> List<Outcome> {
  log.submit(ids.map(id => :entry(Entry { at: hour, id: "e{id}", text: "Fog" })), full_day)
}

test "a supplement that's put back while the logger runs isn't written over" {
  folder = io.Folder.open_or_create("log")
  var log = after_first_day(folder)
  expect send(edit log, [1]) == [filed]
  folder.rename(supplement_path, "backup")

  log = Logbook.open(folder)
  expect send(edit log, [0]) == [:already]
  folder.rename("backup", supplement_path)
  expect send(edit log, [2]) == [filed]
  expect text_of(folder, supplement_path).count(" Fog\n") == 2
}

test "the entries of a deleted supplement can be sent again without a restart" {
  folder = io.Folder.open_or_create("log")
  var log = after_first_day(folder)
  expect send(edit log, [1]) == [filed]
  folder.remove(supplement_path)
  expect send(edit log, [each(1, 2)]) == [filed]
  expect text_of(folder, supplement_path).count(" Fog\n") == 1
}

test "a day that's moved away takes no late entries, even if it has just had one" {
  folder = io.Folder.open_or_create("log")
  var log = after_first_day(folder)
  expect send(edit log, [1]) == [filed]
  folder.rename(day_path, "backup")
  expect send(edit log, [0, 2]) == [:refused(:no_such_day), :refused(:no_such_day)]
}

type EntryId = Int where 0 <= it <= 3
type Target = day | supplement

// `back_up` keeps a copy of the file, and `put_back` writes the latest copy under its name.
type Event = batch(List<EntryId>) | restart | back_up(Target) | put_back(Target) | delete(Target)

test "whatever the crew does to a day's files, the replies are true of them and none is lost" (
  events: List<Event>,
) {
  folder = io.Folder.open_or_create("log")
  var log = after_first_day(folder)
  expect send(edit log, [1]) == [filed]
  paths = [day_path, supplement_path]
  var copies = paths.map(path => folder.read(path))
  for event in events {
    match event {
      :restart => log = Logbook.open(folder)
      :back_up(target) => if folder.exists(paths[Int(target)]) {
        copies[Int(target)] = folder.read(paths[Int(target)])
      }
      :put_back(target) => {
        folder.remove(paths[Int(target)])
        folder.save(paths[Int(target)], copies[Int(target)])
      }
      :delete(target) => folder.remove(paths[Int(target)])
      :batch(ids) => {
        before = text_of(folder, supplement_path)
        outcomes = send(edit log, ids)
        after = text_of(folder, supplement_path)
        expect after.starts_with(before)
        if not folder.exists(day_path) {
          expect outcomes.all(outcome => outcome is :refused(_)) and after == before
          continue
        }

        for index, id in ids {
          is_new = id != 0 and not before.contains(" e{id} ") and not ids[..index].has(id)
          expect outcomes[index] == if is_new { filed } else { :already }
          expect (text_of(folder, day_path) + after).count(" e{id} ") == 1
        }
      }
    }
  }
}

// Returns a logger that has sealed this many days.
fn after_days(folder: io.Folder, count: Int) -> Logbook {
  logbook.begin(folder, full_day, 0)
  var log = Logbook.open(folder)
  log.catch_up((count + 1) * full_day, Policy { ..prompt, max_gap_days: 99 })
  log
}

// Sends an entry for each of these days, where 0 is before the voyage.
fn send_to_days(edit log: Logbook, days: [Int], id: Int) -> List<Outcome> {
  entries = days.map(day => Entry { at: day * full_day, id: "e{id}", text: "Fog" })
  log.submit(entries.map(entry => :entry(entry)), log.book.calendar.start)
}

fn path_for(day: Int, kind: Str) -> Text {
  "days/{day.zero_pad(4)}_{ship_time.date_text(day)}{kind}.log"
}

fn edit_day(folder: io.Folder, day: Int) {
  replace_in(folder, path_for(day, ""), "entries 0", "entries 1")
}

// Counts the files that have been read whole, and the listings of a folder.
fn reads_so_far() -> Int { Fs.read.calls.size + Fs.list.calls.size }

test "a batch of entries for a damaged day doesn't read that day for each of them" {
  folder = io.Folder.open_or_create("log")
  var log = after_days(folder, 1)
  if each(false, true) {
    folder.save(path_for(1, ".supplement"), "ruined")
  } else {
    edit_day(folder, 1)
  }

  before = reads_so_far()
  expect send_to_days(edit log, [1; 20], 0).all(outcome => outcome is :failed(_))
  expect 2 <= reads_so_far() - before <= 3
}

test "a backlog that's spread over a week doesn't read those days again for each batch" {
  folder = io.Folder.open_or_create("log")
  var log = after_days(folder, 7)
  week = [1, 2, 3, 4, 5, 6, 7]
  _ = send_to_days(edit log, week, 0)
  before = reads_so_far()
  expect send_to_days(edit log, week, 1).all(outcome => outcome is :late(_))
  expect reads_so_far() == before
}

test "a backlog for old days doesn't open all the later ones for each batch" {
  folder = io.Folder.open_or_create("log")
  var log = after_days(folder, 60)
  if each(false, true) { folder.remove(path_for(58, "")) }
  _ = send_to_days(edit log, [1], 0)
  before = Disk.open.calls.size
  expect send_to_days(edit log, [1, 2], 1).all(outcome => outcome is :late(_))
  expect Disk.open.calls.size - before < 30
}

type DayState = sound | edited | gone | ruined_supplement
type DayNumber = Int where 0 <= it <= 8

test "a batch reads each file at most once, and a sound day is read for only one batch" (
  states: [DayState; 8],
  batches: List<List<DayNumber>>,
) {
  folder = io.Folder.open_or_create("log")
  var log = after_days(folder, states.size), known = Set<DayNumber>()
  for index, state in states {
    match state {
      :sound => {}
      :edited => edit_day(folder, index + 1)
      :gone => folder.remove(path_for(index + 1, ""))
      :ruined_supplement => folder.save(path_for(index + 1, ".supplement"), "ruined")
    }
  }

  for id, days in batches {
    before = reads_so_far()
    outcomes = send_to_days(edit log, days, id)

    // That's one listing, and two files for each day that has to be looked for. A day that's taken
    // on trust needs the listing too, in case the missing one after it is back.
    unknown = Set.of(days).difference(known).size
    is_listed = unknown > 0 or days.any(day => states[day..].has(:gone))
    expect reads_so_far() - before <= Int(is_listed) + 2 * unknown
    for index, day in days {
      match if day == 0 { DayState.gone } else { states[day - 1] } {
        :sound => {
          expect outcomes[index] is :late(_) | :already
          _ = known.add(day)
        }
        :gone => expect outcomes[index] is :refused(:no_such_day)
        :edited | :ruined_supplement => expect outcomes[index] is :failed(_)
      }
    }
  }
}

test "the days that were used longest ago are let go, and read again when they're wanted" {
  folder = io.Folder.open_or_create("log")
  log = after_days(folder, 7)
  entries = List.filled_by(7, day => Entry { at: (day + 1) * full_day, id: "a", text: "Fog" })
  var shelves = Shelves.new(log.book)
  for entry in entries { expect shelves.file(folder, log.book, entry, 0) is :filed(_) }
  var receipts = Receipts.open(folder)
  shelves.commit(folder, edit receipts, 0)

  (max_entries, oldest_kept) = each((7, 1), (5, 3), (0, 4))
  shelves.let_go(max_entries)
  expect shelves.idle.map(shelf => shelf.heading.number) == [1, 2, 3, 4, 5, 6, 7][oldest_kept - 1..]
  for entry in entries { expect shelves.file(folder, log.book, entry, 0) is :already }
}

// Syncing a journal takes two calls: one for its bytes, and one for its name.
fn sync_calls() -> Int { Disk.sync.calls.size + Disk.sync_yielding.calls.size }

test "a batch costs a sync for each supplement that it adds to, and one for all their receipts" {
  folder = io.Folder.open_or_create("log")
  var log = after_days(folder, 3)
  _ = send_to_days(edit log, [1, 2, 3], 0)
  before = sync_calls()
  _ = send_to_days(edit log, [1, 2, 3], 1)
  expect sync_calls() == before + 2 * 4
  _ = send_to_days(edit log, [1, 2, 3], 1)
  expect sync_calls() == before + 2 * 4
}
