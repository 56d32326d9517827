import system { FakeDisk, FakeLog }
import ./change { Change }
import ./day_file { Day, Heading }
import ./journal { Journal }
import ./logbook { Logbook, Policy }
import ./logbook_helpers { extract_of, ids_in, new_voyage, prompt, replace_in, text_of }
import ./ship_time { Instant, full_day, hour }

with Fs, Disk, FileInfo, FileControl = FakeDisk.new(), Log = FakeLog.new()

const first = "days/0001_1970-01-01.log"
const second = "days/0002_1970-01-02.log"
const supplement = "days/0001_1970-01-01.supplement.log"

const one_is_lost =
  "0001_1970-01-01.supplement.log: it lacks 1 of the entries that were filed in it"

fn fog(at: Instant) -> Entry { Entry { at, id: "a", text: "Fog" } }

// Returns a voyage with two sealed days, and a late entry for the first.
fn sound_voyage() -> io.Folder {
  folder = new_voyage()
  var log = Logbook.open(folder)
  _ = log.submit([:entry(fog(hour))], hour)
  log.catch_up(2 * full_day, prompt)
  _ = log.submit([:entry(fog(0)), :entry(fog(2 * full_day))], 2 * full_day)
  folder
}

fn problems_after(tamper: fn(io.Folder) fails io.Error | Damaged) -> List<Text> {
  folder = sound_voyage()
  tamper(folder)
  check(folder).problems
}

test "a sound voyage is listed" {
  expect check(sound_voyage()).text() == """
    0001_1970-01-01.log  24h00m00s  entries 1  late 1
    0002_1970-01-02.log  24h00m00s  entries 0  late 0  DOWNTIME
    open.log  day 3  entries 1
    the record is continuous

    """
}

test "an edited day is found" {
  expect problems_after(folder => replace_in(folder, first, "Fog", "Sun"))[0]
    == "0001_1970-01-01.log: it has changed since it was sealed"
}

test "a missing day is found" {
  expect problems_after(folder => folder.remove(second))
    == ["open.log: day 2, which comes before it, is missing or damaged"]
}

test "a day that's been forged with a new digest breaks its links" {
  heading = Heading { number: 1, start: 0, zone: 0, end: hour, follows: none }
  forged = Day {
    heading,
    date_before: none,
    zone_before: 0,
    orders: [],
    entries: [fog(hour)],
    sealed_at: hour,
  }

  expect problems_after(folder => {
    folder.remove(first)
    folder.save(first, forged.render().0)
  })
    == [
      "0001_1970-01-01.supplement.log: it isn't linked to 0001_1970-01-01.log",
      "0001_1970-01-01.log: entry a is for another day",
      "0002_1970-01-02.log: it doesn't begin where 0001_1970-01-01.log ends",
      "0002_1970-01-02.log: it was written after another 0001_1970-01-01.log",
    ]
}

test "an entry in both a day and its supplement is found" {
  expect problems_after(folder => {
    var file = Journal.resume(folder, supplement, journal.load(folder, supplement))
    file.add("1970-01-03T00:00:00Z entry 1970-01-01T01:00:00Z a Fog")
    file.commit(folder)
  }) == ["0001_1970-01-01.log: entry a appears twice"]
}

test "a damaged line is a problem, and an unfinished one isn't" {
  folder = sound_voyage()
  name = each(supplement, "open.log")
  folder.save(name, folder.read_text(name) + "0123abcd 1970")
  expect check(folder).problems.is_empty()
  replace_in(folder, name, "Fog", "Sun")
  var expected: List<Text> = ["{name.trim_prefix("days/")}: it has a line that fails its checksum"]
  if name == supplement { expected.push(one_is_lost) }
  expect check(folder).problems == expected
}

test "a damaged line is still a problem after a restart, until a person has dealt with it" {
  folder = sound_voyage()
  (name, entry) = each((supplement, fog(0)), ("open.log", fog(2 * full_day)))
  replace_in(folder, name, "Fog", "Fig")
  var log = Logbook.open(folder)
  expect log.submit([:entry(entry)], 2 * full_day)[0] is :taken | :late(_)
  expect check(folder).problems
    == ["unreadable.log: it has a line of {name} that may have been acknowledged"]

  folder.remove(journal.unreadable_name)
  expect check(folder).problems.is_empty()
}

test "a change to any byte of a journal is found, before a restart and after it" {
  folder = sound_voyage()
  name = each(supplement, "open.log", "receipts.log")
  whole = folder.read(name)
  for index in 0..whole.size {
    var bytes = copy whole
    bytes[index] ^= 1
    folder.save(name, bytes)
    for _ in 0..2 {
      expect (check(folder).problems.size catch Damaged(_) { 1 }) > 0
      _ = Logbook.open(folder) catch Damaged(_) {}
    }

    folder.remove(journal.unreadable_name)
  }
}

test "a line that a crash left unfinished is no problem after a restart either" {
  folder = sound_voyage()
  name = each(supplement, "open.log")
  folder.save(name, folder.read_text(name) + "0123abcd 1970")
  _ = Logbook.open(folder)
  expect folder.exists(journal.unreadable_name) and check(folder).problems.is_empty()
}

test "a supplement that's cut back to its first line is found" {
  folder = sound_voyage()
  folder.save(supplement, folder.read_text(supplement).lines()[0] + each("", "\n", "\n0123"))
  if each(false, true) { _ = Logbook.open(folder) }
  expect check(folder).problems == [one_is_lost]

  folder.remove(receipts.name)
  receipts.begin(folder)
  expect check(folder).problems == ["0001_1970-01-01.supplement.log: its entries are gone"]
}

test "a supplement that's cut within its first line is reported, and still takes entries" {
  folder = sound_voyage()
  folder.save(supplement, folder.read(supplement)[..each(0, 1, 40)])
  expect check(folder).problems == [one_is_lost]

  var log = Logbook.open(folder)
  expect log.submit([:entry(fog(1))], 2 * full_day)[0] is :late(_)
  expect check(folder).problems == [one_is_lost]
}

test "losing the receipts too doesn't hide a loss, whether or not the logger is running" {
  folder = sound_voyage()
  var log = Logbook.open(folder)
  folder.remove(supplement)
  if each(false, true) { folder.remove(receipts.name) } else { folder.save(receipts.name, "") }
  expect check(folder).problems[0].starts_with("receipts.log: ")

  if each(false, true) {
    _ = log.submit([], 2 * full_day)
    expect check(folder).problems == [one_is_lost]
  } else {
    _ = Logbook.open(folder)
    expect check(folder).problems
      == ["unreadable.log: it has a line of receipts.log that may have been acknowledged"]
  }
}

test "a supplement that comes back after its loss was accepted is protected once it's used" {
  folder = sound_voyage()
  var log = Logbook.open(folder)
  expect log.submit([:entry(fog(0))], 2 * full_day) == [:already]
  folder.rename(supplement, "backup")
  expect log.accept_loss(supplement_names[0], 2 * full_day) == :taken
  folder.rename("backup", supplement)

  expect log.submit([:entry(fog(0))], 2 * full_day) == [:already]
  folder.remove(supplement)
  expect check(folder).problems == [one_is_lost]
}

test "a supplement that can't be opened isn't taken for lost, and doesn't stop the logger" {
  folder = sound_voyage()
  var log = Logbook.open(folder)
  folder.rename(supplement, "backup")
  folder.make_folders(supplement)
  expect log.accept_loss(supplement_names[0], 2 * full_day) is :failed(_)
  folder.remove(supplement)
  expect check(folder).problems == [one_is_lost]
}

test "a supplement whose day is gone is found" {
  expect problems_after(folder => folder.remove(first))[0]
    == "0001_1970-01-01.supplement.log: its day's file is missing"
}

// No other file says how long open.log should be. README.md tells the user so.
test "the check stops short of an open.log that loses whole lines" {
  folder = sound_voyage()
  folder.save("open.log", folder.read_text("open.log").lines()[0] + "\n")
  expect check(folder).problems.is_empty()
}

test "a day under another's name is found" {
  expect problems_after(folder => folder.rename(second, "days/0002_1970-01-01.log"))[0]
    == "0002_1970-01-01.log: it was sealed as 0002_1970-01-02.log"
}

test "a supplement's line that isn't an entry is found, though its checksum is right" {
  expect problems_after(folder => {
    var file = Journal.resume(folder, supplement, journal.load(folder, supplement))
    file.add("Fog")
    file.commit(folder)
  }) == ["0001_1970-01-01.supplement.log: this line doesn't belong: Fog"]
}

test "stray files are found" {
  expect problems_after(folder => {
    folder.save("days/0002_1970-01-03.log", "")
    folder.save("days/0003_1970-01-03.log", "")
  })
    == [
      "0003_1970-01-03.log: it's newer than the open day",
      "0002_1970-01-03.log: it has the same number as 0002_1970-01-02.log",
    ]
}

test "a day is found changed if a replacement character in it becomes bytes that aren't UTF-8" {
  folder = new_voyage()
  var log = Logbook.open(folder)
  _ = log.submit([:entry(Entry { ..fog(0), text: "36\u{fffd}S" })], 0)
  log.catch_up(full_day, prompt)

  changed = folder.read(first).replace("\u{fffd}", [u8(0xff)])
  folder.remove(first)
  folder.save(first, changed)
  expect check(folder).problems.has("0001_1970-01-01.log: it has changed since it was sealed")
}

type LateId = Int where 0 <= it <= 4
type SealedDay = Int where 0 <= it <= 1

// `put_back` picks any version that the supplement has had.
type Mishap = delete | cut(Size) | drop_line(Size) | put_back(Size)

type Step =
  | send(List<(SealedDay, LateId)>)
  | restart
  | seal
  | harm(SealedDay, Mishap)
  | accept(SealedDay)

const supplement_names = ["0001_1970-01-01.supplement.log", "0002_1970-01-02.supplement.log"]

fn supplement_path(day: SealedDay) -> Text { "days/{supplement_names[day]}" }

fn is_there(folder: io.Folder, day: SealedDay, id: LateId) -> Bool {
  text_of(folder, supplement_path(day)).contains(" e{id} Fog")
}

// Returns what a mishap leaves of a supplement, given all its versions so far.
fn after_mishap(mishap: Mishap, text: Str, versions: [Text]) -> Text? {
  match mishap {
    :delete => none
    :cut(at) => text.first_bytes(at % (text.size + 1))
    :drop_line(line) => {
      var lines = text.split('\n').list()
      if lines.size > 1 { _ = lines.remove(1 + line % (lines.size - 1)) }
      lines.join("\n")
    }
    :put_back(version) => versions[version % versions.size]
  }
}

fn expect_just_the_real_losses(steps: [Step]) {
  folder = new_voyage()
  var log = Logbook.open(folder), now = 2 * full_day
  log.catch_up(now, prompt)

  // An entry leaves `acknowledged` when its loss is accepted, and is back once the logger has seen
  // it.
  var ever_sent = Set<(SealedDay, LateId)>(), acknowledged = Set<(SealedDay, LateId)>()
  var versions = List.filled(2, List<Text>())
  for step in [Step.send([(0, 0), (1, 0)])] + steps {
    match step {
      :send(batch) => {
        entries = batch.map(((day, id)) => Entry { ..fog(day * full_day), id: "e{id}" })
        outcomes = log.submit(entries.map(entry => :entry(entry)), now)
        expect outcomes.all(outcome => outcome is :late(_) | :already)
        ever_sent.extend(batch)
        acknowledged.add_all(ever_sent.filter(((day, id)) => {
          batch.any(sent => sent.0 == day) and is_there(folder, day, id)
        }))

        expect batch.all(sent => acknowledged.has(sent))
        for (day, _) in batch { versions[day].push(text_of(folder, supplement_path(day))) }
      }
      :restart => {
        log = Logbook.open(folder)
        acknowledged.add_all(ever_sent.filter(((day, id)) => is_there(folder, day, id)))
      }
      :accept(day) => {
        before = acknowledged.size
        acknowledged.retain(((its_day, id)) => its_day != day or is_there(folder, day, id))
        expect log.accept_loss(supplement_names[day], now)
          == if acknowledged.size < before { :taken } else { :already }
      }
      :seal => {
        now += full_day
        log.catch_up(now, prompt)
      }
      :harm(day, mishap) => {
        path = supplement_path(day)
        left = after_mishap(mishap, text_of(folder, path), versions[day])
        folder.remove(path)
        if left is some(text) { folder.save(path, text) }
      }
    }

    lost = acknowledged.keys().filter(((day, id)) => not is_there(folder, day, id))
    expect Set.of(check(folder).problems.map(problem => copy problem.cut(':').0))
      == Set.of(lost.map(((day, _)) => copy supplement_names[day]))

    // An extract has just the entries that are there, and is spoiled just by its own day's loss.
    for day in 0..=1 {
      printed = extract_of(folder, :day(day + 1), now)
      expect printed.contains("PROBLEM ") == lost.any(entry => entry.0 == day)
      expect ids_in(printed).sorted()
        == [0, 1, 2, 3, 4].filter(id => is_there(folder, day, id)).map(id => "e{id}")
    }
  }
}

test "whatever befalls the supplements, just those that lack an acknowledged entry are reported" (
  steps: List<Step>,
) {
  expect_just_the_real_losses(steps)
}

test "late entries that are sent over and over are never reported lost" {
  expect_just_the_real_losses(List.filled(168, Step.send([(0, 4), (1, 0)])))
}

test "wherever a batch fails, an `ok` has its receipt and no loss is made up" {
  folder = sound_voyage()
  var log = Logbook.open(folder)
  step = each(0..20)
  if each(false, true) { Disk.power_loss_after = step } else { Fs.failing_changes = [step] }
  batch = [fog(1), fog(full_day)].map(entry => Change.entry(entry))
  outcomes = log.submit(batch, 2 * full_day) catch _ { [] }
  Fs.failing_changes = []
  Disk.restart(each(0..6))

  reopened = io.Folder.open_to_edit("log")
  expect check(reopened).problems.all(problem => not problem.contains("it lacks"))
  if outcomes.get(1) is some(:late(name)) {
    reopened.rename("days/{name}", "backup")
    expect check(reopened).problems.any(problem => problem.starts_with("{name}: it lacks 1"))
    reopened.rename("backup", "days/{name}")
  }

  _ = Logbook.open(reopened)
  expect check(reopened).problems.is_empty()
}
