// The marks for repeated and skipped dates.
import io
import system { FakeDisk, FakeLog }
import ./archive
import ./calendar { Order }
import ./logbook { Logbook, begin }
import ./logbook_helpers { day_names, prompt }
import ./ship_time { full_day, hour }
import ./time_helpers { Hour, ZoneHours }

with Fs, Disk, FileInfo, FileControl = FakeDisk.new(), Log = FakeLog.new()

// Before each leg the logger may restart, and the sealed days may be moved out of the folder.
data Leg { hours: Hour, zone: ZoneHours, restarts: Bool, moves_days_away: Bool }

test "on any course, each day's heading tells of the latest earlier day that had its date" (
  legs: List<Leg>,
) {
  folder = io.Folder.open_or_create("log")
  var now = full_day, dates = List<Int>()
  begin(folder, now, 12 * 60)
  var logbook = Logbook.open(folder)

  // Each leg is sailed twice, and the second time ends in the opposite zone.
  for leg in legs.flat_map(leg => [leg, Leg { ..leg, zone: -leg.zone }]) {
    if leg.moves_days_away {
      for name in day_names(folder) { folder.rename("days/{name}", name) }
    }

    if leg.restarts { logbook = Logbook.open(folder) }
    now += leg.hours * hour / 2
    _ = logbook.submit([:order(Order { at: now, zone: leg.zone * 60 })], now)
    logbook.catch_up(now, prompt)
    for file in archive.list(folder).filter(each => each.number > dates.size) {
      date = file.date.day_number()
      marks = folder.read_text("days/{file.name}")
        .lines()
        .filter(line => line.contains(" DATE: "))
        .map(line => copy line)
      expect marks == marks_for(date, dates)
      dates.push(date)
    }
  }
}

fn marks_for(date: Int, earlier_dates: [Int]) -> List<Text> {
  before = earlier_dates.last() else return []
  explanation = "the day before this one was {ship_time.date_text(before)}"
  if date <= before { return ["REPEATED DATE: {explanation}"] }

  var marks = List<Text>()
  if earlier_dates.find_last_where(earlier => earlier == date) is some(index) {
    marks.push("REPEATED DATE: day {index + 1} had this date too")
  }

  if date > before + 1 { marks.push("SKIPPED DATE: {explanation}") }
  marks
}
