// Reads the log back as one record, a day at a time. It changes nothing, and the logger may be
// running.
import error
import io
import ./archive
import ./book { Book }
import ./day_file { Heading }
import ./excerpt { Excerpt, State }
import ./journal
import ./open_file
import ./request { Request }
import ./ship_time { Instant }

pub data NoSuchDay { request: Request }

pub NoSuchDay is Shown {
  fn text(self) -> Text {
    match @request {
      :span(_) => "the record has no day in that time"
      :day(_) => "the record ends before that day"
      :date(_) => "no day in the record has that date"
    }
  }
}

type Reader { request: Request, days: Int = 0, entries: Int = 0 }

pub fn print(folder: io.Folder, request: Request, now: Instant, write: fn(Str) fails io.Error) {
  // The open day is read first. If it's sealed meanwhile, its file is left out.
  contents = journal.load(folder, open_file.name)
  files = archive.list(folder)
  book = open_file.replay(open_file.upgraded(contents, files)).book

  var reader = Reader { request }
  for file in files.filter(each => each.number < book.number and not each.is_supplement()) {
    if archive.heading_of(folder, file.name) is some(heading) and not request.meets(heading) {
      continue
    }

    (day, text) = archive.load_with_text(folder, file.name)
    write(reader.show(day.heading, :sealed, text))
  }

  reader.read_open_days(book, now, write)
  if reader.days == 0 { fail NoSuchDay { request } }
  write("the extract is sound: entries {reader.entries}\n")
}

// The record ends with the open day, or with the last later day that has an entry.
fn Reader.read_open_days(edit self, take first: Book, now: Instant, write: fn(Str) fails io.Error) {
  var book = first
  loop {
    end = Instant.of(book.calendar.end()) else fail error.other("a day ends after the year 9998")
    closed = book.close(end)
    if @request.meets(closed.day.heading) {
      write(@show(closed.day.heading, :open(now), closed.text))
    }

    if closed.next.entries.is_empty() { return }
    book = take closed.next
  }
}

// Counts a day and its entries, and returns what to print for it.
fn Reader.show(edit self, heading: Heading, state: State, text: Str) -> Text {
  day = Excerpt {
    number: heading.number,
    date: heading.date(),
    state,
    marks: day_file.marks_in(text),
    lines: excerpt.select(day_file.lines_in(text), @request.time(), state),
  }

  @days += 1
  @entries += day.entry_count()
  day.text()
}
