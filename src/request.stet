// What `read` is asked for, and which days meet it.
import ./day_file { Heading, Number }
import ./ship_time { full_day, hour }

// The instants from `from` up to but not including `until`.
pub data Span { from: Int, until: Int }

pub const all_time = Span { from: 0, until: Int.max_value() }

pub fn Span.overlaps(self, from: Int, until: Int) -> Bool { from < @until and @from < until }

// A date is in days since 1970.
pub type Request = span(Span) | day(Number) | date(Int)

// The time that's asked for, in each day that meets the request.
pub fn Request.time(self) -> Span {
  if self is :span(span) { span } else { all_time }
}

pub fn Request.meets(self, day: Heading) -> Bool {
  match self {
    :span(span) => span.overlaps(day.start, day.end)
    :day(number) => day.number == number
    :date(date) => day.date() == date
  }
}

// What's known of some days that haven't been read, or can't be: their numbers, the time that they
// lie within, and the dates that they may have. With no dates, they may have any that the time
// allows.
pub data Reach { first: Number, last: Int, time: Span, dates: List<Int> = [] }

pub fn Request.might_meet(self, days: Reach) -> Bool {
  match self {
    :span(span) => span.overlaps(days.time.from, days.time.until)
    :day(number) => days.first <= number <= days.last
    :date(date) if days.dates.is_empty() =>
      days.time.overlaps(date * full_day - 14 * hour, (date + 1) * full_day + 14 * hour)
    :date(date) => days.dates.has(date)
  }
}
