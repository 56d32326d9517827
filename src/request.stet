// What `read` is asked for, and which days meet it.
import ./day_file { Heading, Number }
import ./ship_time { Instant, full_day, hour }

// The instants from `from` up to but not including `until`.
pub data Span { from: Int, until: Int }

pub const all_time = Span { from: 0, until: Int.max_value() }

pub fn Span.overlaps(self, from: Int, until: Int) -> Bool { from < @until and @from < until }

// A date is in days since 1970.
pub type Request = span(Span) | day(Number) | date(Int)

// The time that's asked for, in each day that meets the request.
pub fn Request.time(self) -> Span {
  if self is :span(span) { span } else { all_time }
}

pub fn Request.meets(self, day: Heading) -> Bool {
  match self {
    :span(span) => span.overlaps(day.start, day.end)
    :day(number) => day.number == number
    :date(date) => day.date() == date
  }
}

// What's known of some days that haven't been read, or can't be: their numbers, the time that they
// lie within, and the dates that they may have. With no dates, they may have any that the time
// allows.
pub data Reach { first: Number, last: Int, time: Span, dates: List<Int> = [] }

pub fn Request.might_meet(self, days: Reach) -> Bool {
  match self {
    :span(span) => span.overlaps(days.time.from, days.time.until)
    :day(number) => days.first <= number <= days.last
    :date(date) if days.dates.is_empty() =>
      days.time.overlaps(date * full_day - 14 * hour, (date + 1) * full_day + 14 * hour)
    :date(date) => days.dates.has(date)
  }
}

// A span is met by the day that has any one of its instants.
pub proof fn no_instant_is_left_out(span: Span, day: Heading, at: Instant) {
  claim if span.from <= at < span.until and day.start <= at < day.end {
    Request.span(span).meets(day)
  }
}

// If what's known of a day is true, and the day meets a request, then it isn't passed over.
pub proof fn no_day_is_ruled_out(request: Request, days: Reach, day: Heading) {
  require days.first <= day.number <= days.last
  require days.time.from <= day.start < day.end <= days.time.until
  require days.dates.is_empty() or days.dates.has(day.date())
  claim if request.meets(day) { request.might_meet(days) }
}
