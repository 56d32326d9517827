import system { FakeDisk }
import ./damage { Damaged }
import ./ship_time { Zone, full_day }

with Fs, Disk, FileInfo, FileControl = FakeDisk.new()

fn saved_and_replayed(book: Book, records: [Record], now: Instant) -> Replayed {
  folder = io.Folder.open_or_create("log")
  var file = journal_of(book, now)
  for record in records { file.add(record.line(now)) }
  file.commit(folder)
  replay(journal.load(folder, name))
}

fn Replayed.parts(self) -> (Book, Instant, Cause, Bool) {
  (@book, @last_written, @ending, @is_half_closed)
}

test "a book reads back, on its first day and on the next" (
  zone: Zone,
  changes: List<Change>,
  outages: List<Outage>,
) {
  var book = Book.first(0, zone)
  for change in changes { _ = book.apply(change) }
  for outage in outages { book.note(outage) }
  expect saved_and_replayed(book, [], 0).parts() == (book, 0, :interrupted, false)

  next = book.close(9 * full_day).next
  expect saved_and_replayed(next, [:stopped], 7).parts() == (next, 7, :stopped, false)
}

test "an offline change is replayed like any other, but says nothing of the logger" (
  changes: List<Change>,
  was_stopped: Bool,
) {
  (last, ending): (Record, Cause) = if was_stopped {
    (:stopped, :stopped)
  } else {
    (:running, :interrupted)
  }

  var book = Book.first(0, 0), contents = Contents { heading: heading(book), lines: [last.line(7)] }
  for change in changes {
    _ = book.apply(change)
    contents.lines.push(Record.offline(change).line(full_day))
  }

  state = replay(contents)
  expect (state.book, state.last_sign, state.ending) == (book, 7, ending)
}

test "a day is closed only once it's over, and nothing comes after that" {
  book = Book.first(0, 0)
  expect saved_and_replayed(book, [:closing], full_day).is_half_closed
  expect saved_and_replayed(book, [:closing], full_day - 1) fails Damaged { .. }
  expect saved_and_replayed(book, [:closing, :change(:withdrawal(9))], full_day) fails Damaged {
    ..,
  }
}

test "a heading or a line that the logger can't have written is refused" {
  day = "day 2 from 1970-01-02T00:00:00+00:00"
  sound = "{day} after +00:00 1970-01-01 0001_1970-01-01.log abc"
  expect replay(Contents { heading: sound }).book.number == 2

  bad_heading = each(day, sound + " more", sound.replace("00 1970-01-01", "00 1970-01-02"))
  expect replay(Contents { heading: bad_heading }) fails Damaged { .. }

  what = each("dancing", "down 1970-01-02T00:00:00Z", "entry 1970-01-01T23:59:59Z a Fog")
  expect replay(Contents { heading: sound, lines: ["1970-01-02T00:00:00Z {what}"] }) fails Damaged {
    ..,
  }
}
