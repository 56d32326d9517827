// Whose day a file is. open.log quotes the last sealed day, and each day quotes the one before, so
// a file is this voyage's if the quotes lead back to it. They're read from the files' two ends, and
// a file is read in full only when there's reason to doubt those.
//
// These are the rules that all share. chain.stet applies them for the logger and survey.stet for
// `read`, and the top of survey.stet says where those two differ, and why.
import io
import ./archive { Outline }
import ./book { Book }
import ./damage { Damaged }
import ./day_file { Link }
import ./open_file
import ./ship_time { Instant }

// What a day says of the one before it.
pub data Quote {
  by: Text,     // the name that the quoting day goes by
  file: Text?,  // where it is in days/, or none if the quote needs no checking
  link: Link?,  // none for the first day
  end: Instant,
}

pub fn Quote.by_open_day(book: Book) -> Quote {
  Quote { by: open_file.name, file: none, link: book.follows, end: book.calendar.start }
}

pub fn Quote.by_sealed_day(day: Outline) -> Quote {
  Quote { by: day.link.name, file: day.file, link: day.heading.follows, end: day.heading.start }
}

// A stray file may have the same number as a day's own, so the one that's quoted comes first.
pub fn choose(candidates: [Outline], quoted: Link?) -> read Outline? {
  candidates.first_where(day => day.link == quoted) else candidates.first()
}

// Returns the ways in which the quoting day doesn't take up from this one.
pub fn Quote.mismatches(self, day: Outline) -> List<Damaged> {
  var found = List<Damaged>()
  if @end != day.heading.end {
    found.push(Damaged { name: @by, problem: "it doesn't begin where {day.link.name} ends" })
  }

  if @link != day.link {
    found.push(Damaged { name: @by, problem: "it was written after another {day.link.name}" })
  }

  found
}

// A whole file that isn't the one that the next day quotes. The days before it may have come with
// it, so no file is believed for the time before `until`.
pub data Disowned { name: Text, until: Instant }

pub Disowned is Shown {
  fn text(self) -> Text {
    "{archive.path_of(@name)}: it isn't the file that the next day quotes, "
      + "so it and the days before it may be another voyage's"
  }
}

pub type Ruling = day_was_edited | quote_was_edited | disowned(Disowned)

// Decides between a quote and a day that doesn't match it. An edited file shows nothing about any
// other, so the day is disowned only if both are whole.
pub fn Quote.settle(self, folder: io.Folder, day: Outline) -> Ruling {
  if not archive.is_whole(folder, day.file) { return :day_was_edited }
  if @file is some(name) and not archive.is_whole(folder, name) { return :quote_was_edited }
  :disowned(Disowned { name: day.file, until: @end })
}
