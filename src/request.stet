// What `read` is asked for, and which days meet it.
import ./day_file { Heading, Number }

// The instants from `from` up to but not including `until`.
pub data Span { from: Int, until: Int }

pub const all_time = Span { from: 0, until: Int.max_value() }

pub fn Span.overlaps(self, from: Int, until: Int) -> Bool { from < @until and @from < until }

// A date is in days since 1970.
pub type Request = span(Span) | day(Number) | date(Int)

// The time that's asked for, in each day that meets the request.
pub fn Request.time(self) -> Span {
  if self is :span(span) { span } else { all_time }
}

pub fn Request.meets(self, day: Heading) -> Bool {
  match self {
    :span(span) => span.overlaps(day.start, day.end)
    :day(number) => day.number == number
    :date(date) => day.date() == date
  }
}
