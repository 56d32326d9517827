// Reads the open.log of an older program, whose heading has no dates.
import ./archive { Listed }
import ./book { Book }
import ./day_file { Number }
import ./journal { Contents }
import ./open_file { heading, is_old_format, parse_heading }
import ./ship_time { Date }

// Returns the same records, under a heading in today's format. An old one has no dates, so they're
// taken from the names of `files`, which are in the order of their days.
pub fn with_dates(take contents: Contents, files: [Listed]) -> Contents {
  if not is_old_format(contents) { return contents }
  book = parse_heading(contents.heading) else return contents

  var dates = Map<Date, Number>()
  for file in files {
    date = Date.of(file.date.day_number()) else continue
    if file.number < book.number { dates[date] = file.number }
  }

  if book.calendar.date_before is some(date) and Number.of(book.number - 1) is some(number) {
    dates[date] = number
  }

  // A half-closed day that's already stored names no earlier day, and has to come out the same.
  for file in files.filter(each => each.number == book.number) {
    dates.retain((date, _) => date != file.date.day_number())
  }

  contents.heading = heading(Book.new(book.number, book.follows, book.calendar, dates))
  contents
}
