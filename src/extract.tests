import system { FakeDisk, FakeLog }
import ./logbook { Policy }
import ./open_file
import ./entry { Entry }
import ./calendar { Order }
import ./request { Span, all_time }
import ./logbook_helpers { Ship, date, extract_of, ids_in, span }
import ./ship_time { Zone, hour }
import ./time_helpers { instant }
import ./verify

with Fs, Disk, FileInfo, FileControl = FakeDisk.new(), Log = FakeLog.new()

test "a span across midnight is one record" {
  folder = io.Folder.open_or_create("log")
  ship = Ship.after_collision(folder)
  expect ship.extract(span("2030-03-01T23:00:00+12:00", "2030-03-02T02:00:00+11:00")) == """
    day 1 2030-03-01 sealed
    late 2030-03-01T23:10:00.000+12:00 received 2030-03-01T14:25:00.000Z e Whistle sounded
    entry 2030-03-01T23:30:00.000+12:00 b Speed reduced
    day 2 2030-03-02 open
    entry 2030-03-02T01:30:00.000+12:00 c Vessel sighted
    clocks 2030-03-02T01:00:00.000+11:00 from +12:00
    entry 2030-03-02T01:20:00.000+11:00 d Collision
    the extract is sound: entries 4
    """
}

test "a span has its first instant, and not its last" {
  folder = io.Folder.open_or_create("log")
  ship = Ship.after_collision(folder)
  expect ship.extract(span(until: "2030-03-01T11:30:00Z")) == """
    day 1 2030-03-01 sealed
    entry 2030-03-01T22:00:00.000+12:00 a Fog
    late 2030-03-01T23:10:00.000+12:00 received 2030-03-01T14:25:00.000Z e Whistle sounded
    the extract is sound: entries 2
    """
  expect ship.extract(span("2030-03-01T11:30:00Z", "2030-03-01T12:00:00Z")) == """
    day 1 2030-03-01 sealed
    entry 2030-03-01T23:30:00.000+12:00 b Speed reduced
    the extract is sound: entries 1
    """
  expect ship.extract(:day(3)) == ""
  expect ship.extract(span(until: "2030-03-01T08:00:00+12:00")) == ""
  expect ship.extract(span(from: "2030-03-03T00:00:00+11:00")) == ""
}

test "the open day follows the orders that stand, and shows no clock change that's still ahead" {
  folder = io.Folder.open_or_create("log")
  var ship = Ship.after_collision(folder)
  expect ship.send("withdraw 2030-03-02T02:00:00+12:00") == :taken
  expect ship.send("order 2030-03-02T20:00:00+12:00 +11:00") == :taken
  expect ship.extract(:day(2)) == """
    day 2 2030-03-02 open
    entry 2030-03-02T01:30:00.000+12:00 c Vessel sighted
    entry 2030-03-02T02:20:00.000+12:00 d Collision
    the extract is sound: entries 2
    """
}

test "downtime is shown uncut, in a sealed day and in the open one" {
  folder = io.Folder.open_or_create("log")
  var ship = Ship.after_collision(folder)
  ship.sail_until("2030-03-02T09:00:00+11:00")
  ship.stop_until("2030-03-04T10:00:00+11:00")
  expect ship.extract(span(from: "2030-03-03T12:00:00+11:00")) == """
    day 3 2030-03-03 sealed
    DOWNTIME: the logger was down for the whole of this day
    down 2030-03-03T00:00:00.000+11:00 until 2030-03-04T00:00:00.000+11:00: the logger was stopped
    day 4 2030-03-04 open
    down 2030-03-04T00:00:00.000+11:00 until 2030-03-04T10:00:00.000+11:00: the logger was stopped
    the extract is sound: entries 0
    """
}

const both_open = """
  day 1 2030-03-01 open
  entry 2030-03-01T22:00:00.000+12:00 a Fog
  entry 2030-03-01T23:30:00.000+12:00 b Speed reduced
  day 2 2030-03-02 open
  entry 2030-03-02T01:30:00.000+12:00 c Vessel sighted
  the extract is sound: entries 3
  """

test "within the grace, a later day that has an entry is open too" {
  folder = io.Folder.open_or_create("log")
  var ship = Ship.past_midnight(folder, 2h)
  ship.sail_until("2030-03-02T01:45:00+12:00")
  expect ship.extract() == both_open
}

test "wherever a sealing is cut short, the extract is the same and no file changes" {
  folder = io.Folder.open_or_create("log")
  var ship = Ship.past_midnight(folder, 2h)
  ship.sail_until("2030-03-02T01:59:59+12:00")
  now = instant("2030-03-02T02:00:00+12:00")
  before = extract_of(folder, :span(all_time), now)

  step = each(0..20)
  if each(false, true) { Disk.power_loss_after = step } else { Fs.failing_changes = [step] }
  is_sealed = {
    ship.log.catch_up(now, ship.policy)
    true
  } catch _ {
    false
  }

  expect is_sealed or step < 19
  Fs.failing_changes = []
  Disk.restart(each(0..6))

  files = copy Fs.files
  after = extract_of(io.Folder.open_to_read("log"), :span(all_time), now)
  expect after == before or after == before.replace("03-01 open", "03-01 sealed")
  expect Fs.files == files
}

test "a power cut that zeroes the start of the closing line spoils no extract" {
  folder = io.Folder.open_or_create("log")
  var ship = Ship.past_midnight(folder, 2h)
  ship.sail_until("2030-03-02T01:45:00+12:00")
  var torn = concat(["0123abcd ", open_file.Record.closing.line(ship.now + 1), "\n"])
  for index in 0..each(1..=torn.size) { torn[index] = 0 }
  folder.save("open.log", folder.read("open.log") + torn)
  expect ship.extract() == both_open
}

type Hours = Int where 0 <= it <= 30
type Happening = log(Hours) | order(Hours, Zone) | stop(Hours)
type Happenings = List<Happening> where it.size <= 12

test "once a day is over, sealing it changes just one word of its extract" (
  happenings: Happenings,
  from: Hours,
  length: Hours,
) {
  folder = io.Folder.open_or_create("log")
  var ship = Ship.begin(folder, "2030-03-01T08:00:00+12:00", 24h)
  start = ship.now
  for index, happening in happenings {
    match happening {
      :log(hours) => {
        entry = Entry { at: ship.now - hours * hour, id: "e{index}", text: "Fog" }
        _ = ship.log.submit([:entry(entry)], ship.now)
      }
      :order(hours, zone) => {
        _ = ship.log.submit([:order(Order { at: start + hours * hour, zone })], ship.now)
      }
      :stop(hours) => ship.stop_until(ship_time.utc(ship.now + hours * hour / 4))
    }
  }

  number = ship.log.book.number
  end = ship.log.book.calendar.end()
  ship.sail_until(ship_time.utc(end))
  time = Span { from: end - (from + 1) * hour, until: min(end - (from - length) * hour, end) }
  before = [ship.extract(:day(number)), ship.extract(:span(time))]
  ship.log.catch_up(ship.now, Policy { ..ship.policy, grace: 0s })
  expect ship.log.book.number > number and before[0].lines()[0].ends_with(" open")
  expect [ship.extract(:day(number)), ship.extract(:span(time))]
    == before.map(printed => printed.replace(" open\n", " sealed\n"))
}

test "after a change to any byte of any file, the whole extract is sound just if verify passes" {
  folder = io.Folder.open_or_create("log")
  ship = Ship.after_collision(folder)
  trusted = ship.extract().lines().map(line => copy line)
  name = each(
    "open.log",
    "receipts.log",
    "days/0001_2030-03-01.log",
    "days/0001_2030-03-01.supplement.log",
  )
  whole = folder.read(name)
  is_zeroed = each(false, true)
  for index in 0..whole.size {
    var bytes = copy whole
    bytes[index] = if is_zeroed { 0 } else { bytes[index] ^ 1 }
    folder.remove(name)
    folder.save(name, bytes)
    printed = ship.extract()
    expect printed.contains("is sound")
      == (verify.check(folder).problems.is_empty() catch _ { false })
    expect printed.lines().all(line => not line.starts_with("late ") or trusted.has(line))
    expect ids_in(printed).has("a") == not name.ends_with("01.log")
  }
}

test "a date gives every day that has it" {
  folder = io.Folder.open_or_create("log")
  var ship = Ship.begin(folder, "2030-03-02T06:00:00+12:00")
  expect ship.send("order 2030-03-02T12:00:00+12:00 -12:00") == :taken
  ship.sail_until("2030-03-03T01:00:00-12:00")
  expect ship.extract(date("2030-03-02")) == """
    day 1 2030-03-02 sealed
    day 3 2030-03-02 sealed
    REPEATED DATE: day 1 had this date too
    the extract is sound: entries 0
    """
}

test "a date that was skipped gives nothing" {
  folder = io.Folder.open_or_create("log")
  var ship = Ship.begin(folder, "2030-03-02T06:00:00-12:00")
  expect ship.send("order 2030-03-03T00:00:00-12:00 +12:00") == :taken
  ship.sail_until("2030-03-04T01:00:00+12:00")
  expect ship.extract(date("2030-03-03")) == ""
  expect ship.extract(date("2030-03-04")) == """
    day 2 2030-03-04 open
    SKIPPED DATE: the day before this one was 2030-03-02
    clocks 2030-03-04T00:00:00.000+12:00 from -12:00
    the extract is sound: entries 0
    """
}
