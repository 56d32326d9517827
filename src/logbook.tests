import system { FakeDisk, FakeLog }
import ./calendar { Order }
import ./entry { Entry }
import ./logbook_helpers { prompt }
import ./ship_time { full_day, hour, minute }
import ./time_helpers { ZoneHours }

with Fs, Disk, FileInfo, FileControl = FakeDisk.new(), Log = FakeLog.new()

const graceful = Policy { ..prompt, grace: 1h }

fn new_voyage() -> io.Folder {
  folder = io.Folder.open_or_create("log")
  begin(folder, 0, 0)
  folder
}

fn entry_at(hours: Int) -> Change { :entry(Entry { at: hours * hour, id: "a", text: "Fog" }) }

fn day_names(folder: io.Folder) -> List<Text> { archive.list(folder).map(file => file.name) }

test "a day is sealed once its grace is over, and a repeated date gets a file of its own" {
  folder = new_voyage()
  var logbook = Logbook.open(folder)
  crossing = Change.order(Order { at: full_day, zone: -13 * 60 })
  expect logbook.submit([entry_at(1), crossing, entry_at(1)], hour) == [:taken, :taken, :already]

  logbook.catch_up(25 * hour - 1, graceful)
  expect day_names(folder).is_empty()
  logbook.catch_up(38 * hour, graceful)
  expect day_names(folder) == ["0001_1970-01-01.log", "0002_1970-01-01.log"]
  expect folder.read_text("days/0001_1970-01-01.log").count(" a Fog\n") == 1
  expect logbook.submit([:withdrawal(full_day)], 38 * hour) == [:refused(:sealed)]
}

test "wherever the power fails in a sealing, the day ends up sealed once with its entry" {
  folder = new_voyage()
  var logbook = Logbook.open(folder)
  _ = logbook.submit([entry_at(1)], hour)
  Disk.power_loss_after = each(0..24)
  logbook.catch_up(full_day, prompt) catch _ {}
  Disk.restart(each(0..6))

  reopened = io.Folder.open_to_edit("log")
  var next_run = Logbook.open(reopened)

  // That's before any look at the clock.
  expect day_names(reopened).size == next_run.book.number - 1
  next_run.catch_up(full_day + hour, prompt)
  expect reopened.list_names("days") == ["0001_1970-01-01.log"]
  expect reopened.read_text("days/0001_1970-01-01.log").count(" a Fog\n") == 1
  expect next_run.book.number == 2 and next_run.book.entries.is_empty()
}

test "a voyage isn't begun over another, nor resumed from an old copy of its open day" {
  folder = new_voyage()
  expect begin(folder, 0, 0) fails AlreadyBegun {}

  old_copy = folder.read(open_file.name)
  var logbook = Logbook.open(folder)
  logbook.catch_up(full_day, prompt)
  folder.remove(open_file.name)
  expect begin(folder, 0, 0) fails AlreadyBegun {}
  folder.save(open_file.name, old_copy)
  expect Logbook.open(folder) fails Damaged { .. }
}

test "a file that has the day's name is never replaced" {
  folder = new_voyage()
  var logbook = Logbook.open(folder)
  folder.save("days/0001_1970-01-01.log", "someone else's")
  expect logbook.catch_up(full_day, prompt) fails Damaged { .. }
  expect Logbook.open(folder) fails Damaged { .. }
  expect folder.read_text("days/0001_1970-01-01.log") == "someone else's"
}

test "late entries for many days are each filed once" {
  folder = new_voyage()
  var logbook = Logbook.open(folder)
  now = 8 * full_day
  logbook.catch_up(now, prompt)
  late = List.filled_by(16, index => entry_at(index % 8 * 24 + index / 8))
  expect logbook.submit(late, now).all(outcome => outcome is :late(_))
  expect logbook.submit(late, now).all(outcome => outcome is :already)

  supplements_made = archive.list(folder).filter(file => file.is_supplement())
  counts = supplements_made.map(file => folder.read_text("days/{file.name}").count(" a Fog\n"))
  expect counts == [2; 8]
}

test "a torn supplement is mended at the next start, and a ruined one holds up only its own day" {
  folder = new_voyage()
  var logbook = Logbook.open(folder)
  now = 2 * full_day
  logbook.catch_up(now, prompt)
  _ = logbook.submit([entry_at(1), entry_at(25)], now)

  torn = "days/0001_1970-01-01.supplement.log"
  ruined = "days/0002_1970-01-02.supplement.log"
  whole = folder.read_text(torn)
  folder.save(torn, whole + "0123abcd 19")
  folder.save(ruined, "ruined")

  var next_run = Logbook.open(folder)
  expect folder.read_text(torn) == whole
  expect next_run.submit([entry_at(1), entry_at(26), entry_at(48)], now)
    == [:already, :failed("{ruined}: its first line is damaged"), :taken]
  expect folder.read_text(ruined) == "ruined"
}

test "an hour with no sign of life is an outage, and any less isn't" {
  folder = new_voyage()
  var logbook = Logbook.open(folder)
  logbook.catch_up(0, prompt)
  logbook.catch_up(hour - 1, prompt)
  expect logbook.book.outages.is_empty()
  logbook.catch_up(2 * hour - 1, prompt)
  expect logbook.book.outages == [Outage { from: hour - 1, until: 2 * hour - 1, cause: :stalled }]
}

test "a crash is dated from the last sign of life, and there's one every ten minutes" {
  folder = new_voyage()
  var logbook = Logbook.open(folder)
  for now in [0, 10 * minute, 20 * minute - 1] { logbook.catch_up(now, prompt) }

  var next_run = Logbook.open(folder)
  next_run.catch_up(20 * minute, prompt)
  expect next_run.book.outages
    == [Outage { from: 10 * minute, until: 20 * minute, cause: :interrupted }]
}

test "a day that's unreadable, or edited to claim the next one's time, doesn't hold that one up" {
  folder = new_voyage()
  var logbook = Logbook.open(folder)
  now = 2 * full_day
  logbook.catch_up(now, prompt)

  first = "days/0001_1970-01-01.log"
  edited = folder.read_text(first).replace("until 1970-01-02", "until 1970-01-03")
  folder.remove(first)
  if each(false, true) { folder.save(first, edited) } else { folder.make_folders(first) }

  outcomes = logbook.submit([entry_at(25), entry_at(1)], now)
  expect outcomes[0] == :late("0002_1970-01-02.supplement.log") and outcomes[1] is :failed(_)
}

test "an entry may be an hour ahead, and no more" {
  folder = new_voyage()
  var logbook = Logbook.open(folder)
  expect logbook.submit([entry_at(2)], hour - 1) == [:refused(:future)]
  expect logbook.submit([entry_at(2)], hour) == [:taken]
}

test "the logger still has today's entries if open.log is deleted or rolled back under it" {
  folder = new_voyage()
  var logbook = Logbook.open(folder)
  old_copy = folder.read(open_file.name)
  expect logbook.submit([entry_at(1)], hour) == [:taken]
  if each(false, true) {
    folder.remove(open_file.name)
  } else {
    folder.save(open_file.name, old_copy)
  }

  expect logbook.submit([entry_at(2)], hour) == [:taken]
  expect Logbook.open(folder).book.entries.size == 2
  expect not folder.exists(journal.unreadable_name)
}

type Hour = Int where 0 <= it <= 24

type Mishap = delete | cut(Size) | overwrite(Size, u8) | add(List<u8>) | older_copy(Size)

// Returns what a mishap leaves of open.log, given all its versions so far.
fn after_mishap(mishap: Mishap, versions: [List<u8>]) -> List<u8>? {
  var bytes = copy versions[versions.size - 1]
  match mishap {
    :delete => return none
    :cut(at) => bytes.truncate(at % bytes.size)
    :overwrite(at, byte) => bytes[at % bytes.size] = byte
    :add(more) => bytes.extend(more)
    :older_copy(version) => bytes = versions[version % versions.size]
  }

  bytes
}

test "whatever is done to open.log while the logger runs, all that was acknowledged is kept" (
  steps: List<(Mishap, Hour?)>,
) {
  folder = new_voyage()
  var logbook = Logbook.open(folder), versions = List<List<u8>>()
  now = 23 * hour
  _ = logbook.submit([entry_at(0), :order(Order { at: 2 * full_day, zone: 60 })], now)
  logbook.catch_up(now, prompt)
  for (mishap, entry) in steps {
    // Within a tick of the disk's clock, an edit may keep the file's size and time. See REVIEWS.md.
    Disk.time += 1_000_000_000
    versions.push(folder.read(open_file.name))
    folder.remove(open_file.name)
    if after_mishap(mishap, versions) is some(bytes) { folder.save(open_file.name, bytes) }

    var expected = copy logbook.book
    if entry is some(hours) {
      _ = expected.apply(entry_at(hours))
      expect logbook.submit([entry_at(hours)], now)[0] is :taken | :already
    } else {
      logbook.catch_up(now, prompt)
    }

    expect open_file.replay(journal.load(folder, open_file.name)).book == expected
  }
}

test "what someone else put in a running logger's open.log is set aside, and not lost" {
  folder = new_voyage()
  var logbook = Logbook.open(folder)
  _ = logbook.submit([entry_at(1)], hour)
  stranger = each("a note", "0123abcd {Record.change(entry_at(2)).line(hour)}")
  folder.append_lines(open_file.name, "{stranger}\n")

  expect logbook.submit([entry_at(1)], hour) == [:already]
  expect folder.read_text(journal.unreadable_name) == "DAMAGED open.log: {stranger}\n"
  expect not folder.read_text(open_file.name).contains(stranger)
}

type Minute = Int where 0 <= it <= 3 * 24 * 60
type Gap = awake | stopped | crashed

test "however the clock jumps, an outage runs from about the latest time the logger has seen" (
  steps: List<(Gap, Minute, Bool)>,
) {
  folder = new_voyage()
  var logbook = Logbook.open(folder), now: Instant = 0, latest = 0
  logbook.catch_up(now, prompt)
  for (gap, minutes, crosses_date_line) in steps {
    if gap is :stopped {
      logbook.stop(now)
      logbook = Logbook.open(folder)
    }

    if gap is :crashed { logbook = Logbook.open(folder) }
    known = copy logbook.book.outages
    now = minutes * minute
    logbook.catch_up(now, Policy { ..prompt, grace: 1us })

    found = logbook.book.outages.filter(outage => not known.has(outage))
    expect found.all(outage => latest - 10 * minute < outage.from <= latest and outage.until == now)
    if now >= latest + hour or (now > latest and gap is not :awake) { expect found.size == 1 }
    latest = max(latest, now)

    // This may seal a day while the clock is behind.
    if crosses_date_line {
      zone = if logbook.book.calendar.zone_at(now) > 0 { -13 * 60 } else { 13 * 60 }
      _ = logbook.submit([:order(Order { at: now, zone })], now)
      logbook.catch_up(now, prompt)
    }
  }
}

// Before each leg the logger may restart, and the sealed days may be moved out of the folder.
data Leg { hours: Hour, zone: ZoneHours, restarts: Bool, moves_days_away: Bool }

test "on any course, each day's heading tells of the latest earlier day that had its date" (
  legs: List<Leg>,
) {
  folder = io.Folder.open_or_create("log")
  var now = full_day, dates = List<Int>()
  begin(folder, now, 12 * 60)
  var logbook = Logbook.open(folder)

  // Each leg is sailed twice, and the second time ends in the opposite zone.
  for leg in legs.flat_map(leg => [leg, Leg { ..leg, zone: -leg.zone }]) {
    if leg.moves_days_away {
      for name in day_names(folder) { folder.rename("days/{name}", name) }
    }

    if leg.restarts { logbook = Logbook.open(folder) }
    now += leg.hours * hour / 2
    _ = logbook.submit([:order(Order { at: now, zone: leg.zone * 60 })], now)
    logbook.catch_up(now, prompt)
    for file in archive.list(folder).filter(each => each.number > dates.size) {
      date = file.date.day_number()
      marks = folder.read_text("days/{file.name}")
        .lines()
        .filter(line => line.contains(" DATE: "))
        .map(line => copy line)
      expect marks == marks_for(date, dates)
      dates.push(date)
    }
  }
}

fn marks_for(date: Int, earlier_dates: [Int]) -> List<Text> {
  before = earlier_dates.last() else return []
  explanation = "the day before this one was {ship_time.date_text(before)}"
  if date <= before { return ["REPEATED DATE: {explanation}"] }

  var marks = List<Text>()
  if earlier_dates.find_last_where(earlier => earlier == date) is some(index) {
    marks.push("REPEATED DATE: day {index + 1} had this date too")
  }

  if date > before + 1 { marks.push("SKIPPED DATE: {explanation}") }
  marks
}

const retard = Change.order(Order { at: 20 * hour, zone: -60 })

test "an offline order seals nothing, and the outage keeps its start and its cause" {
  folder = new_voyage()
  var logbook = Logbook.open(folder)
  for now in [0, 10 * minute] { logbook.catch_up(now, prompt) }
  cause = each(Cause.stopped, Cause.interrupted)
  if cause is :stopped { logbook.stop(10 * minute) }

  // The system's clock may be wrong, either way.
  given = each(0, 2 * full_day, 400 * full_day)
  expect submit_offline(folder, retard, given) == :taken
  expect submit_offline(folder, retard, given) == :already
  expect day_names(folder).is_empty()

  var next_run = Logbook.open(folder)
  next_run.catch_up(50 * hour, prompt)
  expect next_run.book.outages == [Outage { from: 10 * minute, until: 50 * hour, cause }]
  expect folder.read_text("days/0001_1970-01-01.log").contains("\nlength 25h00m00s\n")
  expect folder.read_text("days/0002_1970-01-02.log").contains("\nDOWNTIME")
}

test "each offline order is a write of its own, so zeros over an early one count as damage" {
  folder = new_voyage()
  for hours in 1..=3 {
    order = Change.order(Order { at: hours * hour, zone: hours * 60 })
    expect submit_offline(folder, order, full_day + hours * minute) == :taken
  }

  folder.save(open_file.name, folder.read_text(open_file.name).replace("+01:00", "\u{0}"))
  _ = Logbook.open(folder)
  expect folder.read_text(journal.unreadable_name).starts_with("DAMAGED ")
}

// The logger runs for all of day 1, and dies as it seals it.
fn half_closed_voyage(is_stored: Bool) -> io.Folder {
  folder = new_voyage()
  var logbook = Logbook.open(folder)
  for half_hours in 0..48 { logbook.catch_up(half_hours * 30 * minute, prompt) }
  logbook.write(:closing, full_day)
  logbook.save()
  closed = logbook.book.close(full_day)
  if is_stored { archive.store(folder, closed.day.heading, closed.text) }
  folder
}

test "an offline order calls off a sealing that had stored no file" {
  folder = half_closed_voyage(is_stored: false)
  expect submit_offline(folder, retard, full_day + minute) == :taken

  var next_run = Logbook.open(folder)
  next_run.catch_up(full_day + 2 * minute, prompt)
  expect day_names(folder).is_empty()
  expect next_run.book.outages
    == [Outage { from: full_day, until: full_day + 2 * minute, cause: :interrupted }]

  next_run = Logbook.open(folder)
  next_run.catch_up(25 * hour, prompt)
  expect folder.read_text("days/0001_1970-01-01.log").contains("\nlength 25h00m00s\n")
}

test "an offline withdrawal that changes nothing leaves a half-closed day for the logger to finish" {
  folder = half_closed_voyage(is_stored: false)
  before = folder.read(open_file.name)
  expect submit_offline(folder, :withdrawal(hour), 30 * hour) == :already
  expect folder.read(open_file.name) == before and day_names(folder).is_empty()
  expect Logbook.open(folder).book.number == 2
}

test "a half-closed day whose file was stored is sealed to offline orders, and later time isn't" {
  folder = half_closed_voyage(is_stored: true)
  stored = folder.read("days/0001_1970-01-01.log")
  (change, outcome) = each(
    (retard, Outcome.refused(:sealed)),
    (Change.order(Order { at: full_day, zone: -60 }), Outcome.refused(:sealed)),
    (Change.order(Order { at: full_day, zone: -13 * 60 }), Outcome.taken),
    (Change.order(Order { at: full_day + 1, zone: -60 }), Outcome.taken),
  )
  expect submit_offline(folder, change, 3 * full_day) == outcome
  expect Logbook.open(folder).book.number == 2 and day_names(folder).size == 1
  expect folder.read("days/0001_1970-01-01.log") == stored
}

type OrderHour = Int where 0 <= it <= 72

// A zone of none withdraws the order.
data Reordering { hours: OrderHour, zone: ZoneHours? }

fn Reordering.change(self) -> Change {
  zone = @zone else return :withdrawal(@hours * hour)
  :order(Order { at: @hours * hour, zone: zone * 60 })
}

// `put_back` picks any version that the open day's file has had in this run, and `garble` changes a
// byte in any of its lines. `add` adds an order that was never given, with a true checksum.
type Meddling = touch | put_back(Size) | garble(Size, Size) | add(OrderHour)

// Orders are for one of three instants, so that they often undo each other.
type Doing = reorder(Reordering) | offline(Reordering) | restart | seal | meddle(Meddling)

test "whatever was ordered and undone, just the lines that someone changed or added are set aside" (
  doings: List<Doing>,
) {
  folder = new_voyage()
  var logbook = Logbook.open(folder), now: Instant = 0, versions = List<Text>()
  for doing in doings {
    versions.push(folder.read_text(open_file.name))
    match doing {
      :reorder(order) | :offline(order) => {
        change = Reordering { ..order, hours: order.hours % 3 * 24 }.change()
        if doing is :reorder(_) {
          _ = logbook.submit([change], now)
        } else {
          _ = submit_offline(folder, change, now)
        }
      }
      :restart => {}
      :seal => {
        now = logbook.book.calendar.end()
        logbook.catch_up(now, prompt)
        versions.clear()
      }
      :meddle(meddling) => {
        Disk.time += 1_000_000_000
        stranger = meddle(folder, meddling, versions)
        _ = logbook.submit([], now)
        expect open_file.replay(journal.load(folder, open_file.name)).book == logbook.book
        if stranger is some(line) {
          expect folder.read_text(journal.unreadable_name) == "DAMAGED open.log: {line}\n"
          folder.remove(journal.unreadable_name)
        }
      }
    }

    if doing is :offline(_) | :restart {
      logbook = Logbook.open(folder)
      versions.clear()
    }

    expect not folder.exists(journal.unreadable_name)
  }
}

// Returns the line that the logger didn't put there, if there is one.
fn meddle(folder: io.Folder, meddling: Meddling, versions: [Text]) -> Text? {
  text = folder.read_text(open_file.name)
  match meddling {
    :touch => folder.save(open_file.name, text)
    :put_back(version) => folder.save(open_file.name, versions[version % versions.size])
    :garble(line, at) => {
      var lines = text.lines().map(each => copy each)
      index = line % lines.size
      cut = at % lines[index].size
      lines[index] = "{lines[index][..cut]}~{lines[index][cut + 1..]}"
      folder.save(open_file.name, lines.join("\n") + "\n")
      return lines[index]
    }
    :add(hours) => {
      var file = Journal.resume(folder, open_file.name, journal.load(folder, open_file.name))
      Record.change(:order(Order { at: hours % 3 * full_day, zone: 30 })).add_to(edit file, 0)
      file.commit(folder)
      return folder.read_text(open_file.name).lines().last().map(line => copy line)
    }
  }

  none
}

test "a withdrawn order's line is set aside if someone adds it again" {
  folder = new_voyage()
  var logbook = Logbook.open(folder)
  expect logbook.submit([retard, :withdrawal(20 * hour)], hour) == [:taken, :taken]
  text = folder.read_text(open_file.name)
  order = text.lines().first_where(line => line.contains(" order ")) else panic("it isn't there")
  folder.append_lines(open_file.name, "{order}\n")
  _ = logbook.submit([], hour)
  expect folder.read_text(journal.unreadable_name) == "DAMAGED open.log: {order}\n"
}

// Returns the sealed days' lines, but for those that depend on when the logger was running.
fn days_in(folder: io.Folder) -> List<Text> {
  day_names(folder)
    .flat_map(name => folder.read_text("days/{name}").lines().map(line => copy line))
    .filter(line => {
      line.cut(' ').0 is not "follows" | "DOWNTIME:" | "down" | "sealed" | "sha256"
    })
}

test "offline orders, in any sequence, make the days that orders in good time would have" (
  orders: List<Reordering>,
  entries: List<Hour>,
) {
  (timely, missed) = (io.Folder.open_or_create("timely"), io.Folder.open_or_create("missed"))
  begin(timely, 0, 0)
  begin(missed, 0, 0)
  var running = Logbook.open(timely), crashed = Logbook.open(missed)
  _ = running.submit(entries.map(hours => entry_at(hours)), full_day)
  _ = crashed.submit(entries.map(hours => entry_at(hours)), full_day)

  now = 5 * full_day
  for order in orders.sorted_by(each => each.hours) {
    running.catch_up(max(order.hours * hour - 1, 0), prompt)
    expect running.submit([order.change()], order.hours * hour)[0] is :taken | :already
  }

  for order in orders {
    expect submit_offline(missed, order.change(), now) is :taken | :already
  }

  expect day_names(missed).is_empty()

  var restarted = Logbook.open(missed)
  restarted.catch_up(now, prompt)
  running.catch_up(now, prompt)
  expect day_names(missed).size >= 4 and days_in(missed) == days_in(timely)
}
