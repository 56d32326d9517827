// The deck's log and the engine room's begin together, and their files get mixed up.
import io
import system { FakeDisk, FakeLog }
import ./archive
import ./calendar { Order }
import ./change { Change }
import ./entry { Entry }
import ./logbook { Logbook, Policy }
import ./request { Request, Span }
import ./logbook_helpers { extract_of, ids_in, prompt }
import ./ship_time { Instant, full_day, hour }
import ./time_helpers { ZoneHours }
import ./verify

with Fs, Disk, FileInfo, FileControl = FakeDisk.new(), Log = FakeLog.new()

const days = 4
const now = days * full_day

fn fog(at: Instant, id: Str) -> Change { :entry(Entry { at, id: "{id}", text: "Fog" }) }

// Each day has an entry with this id. A zone other than 0 gives the days other bounds and names.
fn sail(folder: io.Folder, id: Str, zone: ZoneHours, until: Instant) -> Logbook {
  logbook.begin(folder, 0, 0)
  var log = Logbook.open(folder)
  entries = List.filled_by(days, day => fog(day * full_day + hour, id))
  _ = log.submit(entries + [:order(Order { at: 20 * hour, zone: zone * 60 })], now)
  log.catch_up(until, prompt)
  log
}

data DayFile { path: Text, text: Text }

fn day_files(folder: io.Folder) -> List<DayFile> {
  archive.list(folder).filter(file => not file.is_supplement()).map(file => {
    path = archive.path_of(file.name)
    DayFile { text: folder.read_text(path), path }
  })
}

// What's in a day's place in the deck's folder.
type Stand = own | foreign | edited(Edit) | gone
type Edit = body | link | digest

fn arrange(deck: io.Folder, stands: [Stand; days], own: [DayFile], foreign: [DayFile]) {
  for day, stand in stands {
    text = own[day].text
    wanted: DayFile? = match stand {
      :own => own[day]
      :foreign => foreign[day]
      :edited(:body) => DayFile { ..own[day], text: text.replace("Fog", "Sun") }
      :edited(:link) => DayFile { ..own[day], text: text.replace("follows ", "follows x") }
      :edited(:digest) => DayFile { ..own[day], text: "{text.first_bytes(text.size - 2)}x\n" }
      :gone => none
    }

    // A file that stays is left untouched, so the logger may go on remembering it.
    if wanted is some(file) and day_files(deck).has(file) { continue }
    for path in [own[day].path, foreign[day].path] { deck.remove(path) }
    if wanted is some(file) { deck.save(file.path, file.text) }
  }
}

// Only the next day can tell on a file, so one that comes before a damaged day may pass.
fn is_hidden(stands: [Stand]) -> Bool {
  any day in 1..stands.size {
    stands[day - 1] is :foreign and stands[day] is :edited(_) | :gone
  }
}

fn requests_for(day: Int) -> List<Request> {
  [:day(day + 1), :date(day), :span(Span { from: day * full_day, until: (day + 1) * full_day })]
}

data Round { stands: [Stand; days], restarts: Bool }

test "whatever stands in for the days, the record comes to just what was acknowledged" (
  zone: ZoneHours,
  rounds: List<Round>,
) {
  (deck, engine) = (io.Folder.open_or_create("deck"), io.Folder.open_or_create("engine"))
  _ = sail(engine, "engine", zone, now + full_day)
  var log = sail(deck, "deck", 0, now), acknowledged = List.filled(days, Set<Text>.of(["deck"]))
  (own, foreign) = (day_files(deck), day_files(engine))
  for turn, round in rounds {
    arrange(deck, round.stands, own, foreign)
    if round.restarts { log = Logbook.open(deck) }
    if is_hidden(round.stands) { continue }

    for day, stand in round.stands {
      // These are at both ends of the day, and the engine room has the last one too.
      start = day * full_day
      for (at, id) in [
        (start, "a{turn}"),
        (start + full_day - 1, "z{turn}"),
        (start + hour, "engine"),
      ] {
        before = archive.list(deck)
        outcome = log.submit([fog(at, id)], now)[0]
        is_taken = outcome is :late(_) | :already
        if is_taken { _ = acknowledged[day].add(id) } else { expect archive.list(deck) == before }
        if stand is :foreign { expect outcome is :failed(_) }
        if stand is :own and not round.stands[day..].has(:foreign) { expect is_taken }
      }

      for request in requests_for(day) {
        printed = extract_of(deck, request, now)
        expect not printed.lines()
          .any(line => line.starts_with("entry ") and line.contains("engine"))
        if stand is not :own { expect printed.contains("PROBLEM ") }
      }

      if stand is :own and not round.stands[max(day - 1, 0)..].has(:foreign) {
        expect not extract_of(deck, :day(day + 1), now).contains("PROBLEM ")
      }
    }
  }

  arrange(deck, [:own; days], own, foreign)
  expect verify.check(deck).problems == []
  for day, ids in acknowledged {
    expect ids_in(extract_of(deck, :day(day + 1), now)).sorted() == ids.keys().sorted()
  }
}

test "a file that was taken on trust takes no more entries once the next day is back to disown it" {
  (deck, engine) = (io.Folder.open_or_create("deck"), io.Folder.open_or_create("engine"))
  _ = sail(engine, "engine", 0, now)
  var log = sail(deck, "deck", 0, now)
  (own, foreign) = (day_files(deck), day_files(engine))

  // The folder can't show whose day 2 is. README.md tells the user so.
  arrange(deck, [:own, :foreign, each(Stand.gone, Stand.edited(:body)), :own], own, foreign)
  expect log.submit([fog(full_day, "a")], now)[0] is :late(_)
  arrange(deck, [:own, :foreign, :own, :own], own, foreign)
  expect log.submit([fog(full_day, "b")], now)[0] is :failed(_)
}

test "another voyage's file that's left beside a day's own takes no entries, and holds up none" {
  (deck, engine) = (io.Folder.open_or_create("deck"), io.Folder.open_or_create("engine"))
  _ = sail(engine, "engine", -13, now + full_day)
  var log = sail(deck, "deck", 0, now)

  // It has the date before the deck's day of that number, and the last is newer than the open day.
  stray = day_files(engine)[each(2, 4)]
  deck.save(stray.path, stray.text)
  late = List.filled_by(2 * days, half => fog(half * 12 * hour, "a"))
  expect log.submit(late, now).all(outcome => outcome is :late(_))
  expect extract_of(deck, :day(1), now).ends_with("is sound: entries 3")

  deck.remove(stray.path)
  expect verify.check(deck).problems == []
  expect extract_of(deck, :span(Span { from: 0, until: now }), now)
    .ends_with("is sound: entries 12")
}

// What's in a supplement's place. Another voyage's may have a line that fails its checksum.
type SupplementStand = own | foreign | foreign_and_damaged

data Visit { stands: [Stand; days], supplements: [SupplementStand; days] }

test "whatever a logger has met in the supplements' places, just a real loss is reported" (
  zone: ZoneHours,
  visits: List<Visit>,
) {
  (deck, engine) = (io.Folder.open_or_create("deck"), io.Folder.open_or_create("engine"))
  times = List.filled_by(2 * days + 1, half => half * 12 * hour)
  var theirs = sail(engine, "engine", zone, now + full_day), log = sail(deck, "deck", 0, now)
  _ = theirs.submit(times.map(at => fog(at, "theirs")), now + full_day)

  // The deck's last day has no supplement to begin with.
  _ = log.submit(List.filled_by(days - 1, day => fog(day * full_day, "ours")), now)
  (own, foreign) = (day_files(deck), day_files(engine))
  for visit in visits.filter(each => not is_hidden(each.stands)) {
    arrange(deck, visit.stands, own, foreign)
    var displaced = Map<Text, Text?>()
    for day, late in visit.supplements {
      path = archive.supplement_of(foreign[day].path)
      if late is :own or not engine.exists(path) { continue }
      displaced[path] = if deck.exists(path) { some(deck.read_text(path)) } else { none }
      deck.save(path, engine.read_text(path) + if late is :foreign { "" } else { "a note\n" })
    }

    log = Logbook.open(deck)
    _ = log.submit(List.filled_by(days, day => fog(day * full_day, "ours")), now)
    for path, text in displaced {
      if text is some(was) { deck.save(path, was) } else { deck.remove(path) }
    }

    arrange(deck, [:own; days], own, foreign)
    expect verify.check(deck).problems == []
  }

  for file in archive.list(deck).filter(each => each.is_supplement()) {
    expect log.accept_loss(file.name, now) == :already
    deck.remove(archive.path_of(file.name))
    expect verify.check(deck).problems
      .has("{file.name}: it lacks 1 of the entries that were filed in it")
  }
}

test "a day whose link is edited doesn't hold up the one before, which the logger has been past" {
  deck = io.Folder.open_or_create("deck")
  var log = sail(deck, "deck", 0, now)
  own = day_files(deck)
  arrange(deck, [:own, :own, :edited(:link), :own], own, own)
  for day in 0..2 {
    expect log.submit([fog(day * full_day, "a")], now)[0] is :late(_)
  }
}
