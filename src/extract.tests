import system { FakeDisk, FakeLog }
import ./ship { Ship, date, span }

with Fs, Disk, FileInfo, FileControl = FakeDisk.new(), Log = FakeLog.new()

test "a span across midnight is one record" {
  folder = io.Folder.open_or_create("log")
  ship = Ship.after_collision(folder)
  expect ship.extract(span("2030-03-01T23:00:00+12:00", "2030-03-02T02:00:00+11:00")) == """
    day 1 2030-03-01 sealed
    late 2030-03-01T23:10:00.000+12:00 received 2030-03-01T14:25:00.000Z e Whistle sounded
    entry 2030-03-01T23:30:00.000+12:00 b Speed reduced
    day 2 2030-03-02 open
    entry 2030-03-02T01:30:00.000+12:00 c Vessel sighted
    clocks 2030-03-02T01:00:00.000+11:00 from +12:00
    entry 2030-03-02T01:20:00.000+11:00 d Collision
    the extract is sound: entries 4
    """
}

test "a span has its first instant, and not its last" {
  folder = io.Folder.open_or_create("log")
  ship = Ship.after_collision(folder)
  expect ship.extract(span(until: "2030-03-01T11:30:00Z")) == """
    day 1 2030-03-01 sealed
    entry 2030-03-01T22:00:00.000+12:00 a Fog
    late 2030-03-01T23:10:00.000+12:00 received 2030-03-01T14:25:00.000Z e Whistle sounded
    the extract is sound: entries 2
    """
  expect ship.extract(span("2030-03-01T11:30:00Z", "2030-03-01T12:00:00Z")) == """
    day 1 2030-03-01 sealed
    entry 2030-03-01T23:30:00.000+12:00 b Speed reduced
    the extract is sound: entries 1
    """
  expect ship.extract(:day(3)) == ""
  expect ship.extract(span(until: "2030-03-01T08:00:00+12:00")) == ""
  expect ship.extract(span(from: "2030-03-03T00:00:00+11:00")) == ""
}

test "the open day follows the orders that stand, and shows no clock change that's still ahead" {
  folder = io.Folder.open_or_create("log")
  var ship = Ship.after_collision(folder)
  expect ship.send("withdraw 2030-03-02T02:00:00+12:00") == :taken
  expect ship.send("order 2030-03-02T20:00:00+12:00 +11:00") == :taken
  expect ship.extract(:day(2)) == """
    day 2 2030-03-02 open
    entry 2030-03-02T01:30:00.000+12:00 c Vessel sighted
    entry 2030-03-02T02:20:00.000+12:00 d Collision
    the extract is sound: entries 2
    """
}

test "downtime is shown uncut, in a sealed day and in the open one" {
  folder = io.Folder.open_or_create("log")
  var ship = Ship.after_collision(folder)
  ship.sail_until("2030-03-02T09:00:00+11:00")
  ship.stop_until("2030-03-04T10:00:00+11:00")
  expect ship.extract(span(from: "2030-03-03T12:00:00+11:00")) == """
    day 3 2030-03-03 sealed
    DOWNTIME: the logger was down for the whole of this day
    down 2030-03-03T00:00:00.000+11:00 until 2030-03-04T00:00:00.000+11:00: the logger was stopped
    day 4 2030-03-04 open
    down 2030-03-04T00:00:00.000+11:00 until 2030-03-04T10:00:00.000+11:00: the logger was stopped
    the extract is sound: entries 0
    """
}

const both_open = """
  day 1 2030-03-01 open
  entry 2030-03-01T22:00:00.000+12:00 a Fog
  entry 2030-03-01T23:30:00.000+12:00 b Speed reduced
  day 2 2030-03-02 open
  entry 2030-03-02T01:30:00.000+12:00 c Vessel sighted
  the extract is sound: entries 3
  """

test "within the grace, a later day that has an entry is open too" {
  folder = io.Folder.open_or_create("log")
  var ship = Ship.past_midnight(folder, 2h)
  ship.sail_until("2030-03-02T01:45:00+12:00")
  expect ship.extract() == both_open
}

test "a date gives every day that has it" {
  folder = io.Folder.open_or_create("log")
  var ship = Ship.begin(folder, "2030-03-02T06:00:00+12:00")
  expect ship.send("order 2030-03-02T12:00:00+12:00 -12:00") == :taken
  ship.sail_until("2030-03-03T01:00:00-12:00")
  expect ship.extract(date("2030-03-02")) == """
    day 1 2030-03-02 sealed
    day 3 2030-03-02 sealed
    REPEATED DATE: day 1 had this date too
    the extract is sound: entries 0
    """
}

test "a date that was skipped gives nothing" {
  folder = io.Folder.open_or_create("log")
  var ship = Ship.begin(folder, "2030-03-02T06:00:00-12:00")
  expect ship.send("order 2030-03-03T00:00:00-12:00 +12:00") == :taken
  ship.sail_until("2030-03-04T01:00:00+12:00")
  expect ship.extract(date("2030-03-03")) == ""
  expect ship.extract(date("2030-03-04")) == """
    day 2 2030-03-04 open
    SKIPPED DATE: the day before this one was 2030-03-02
    clocks 2030-03-04T00:00:00.000+12:00 from -12:00
    the extract is sound: entries 0
    """
}
