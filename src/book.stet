// All that isn't sealed yet: the open day, and the entries and orders that are for later days.
import ./calendar { Calendar, Order }
import ./change { Change }
import ./day_file { Day, Heading, Link, Number }
import ./entry { Entry }
import ./outage { Outage }
import ./ship_time { Date, Instant, Zone, date_at }

// `sealed` means that the change is for time that's sealed, so the book doesn't take it.
pub type Verdict = taken | already | sealed

pub type Book {
  pub readonly number: Number,
  pub readonly follows: Link?,
  pub readonly calendar: Calendar,
  pub readonly dates: Map<Date, Number>,  // the last sealed day with each date that may come again
  pub readonly entries: Set<Entry> = Set(),
  pub readonly outages: List<Outage> = [],
}
  claim every entry in @entries { entry.at >= @calendar.start }

pub fn Book.new(
  number: Number,
  take follows: Link?,
  take calendar: Calendar,
  dates: Map<Date, Number> = Map(),
) -> Book {
  Book { number, follows, dates: still_possible(dates, calendar.start), calendar }
}

// Keeps the dates that the clocks could show from this instant on, in any zone.
fn still_possible(dates: Map<Date, Number>, from: Instant) -> Map<Date, Number> {
  dates.filter((date, _) => date >= date_at(from, -14 * 60))
}

pub fn Book.first(start: Instant, zone: Zone) -> Book {
  Book.new(1, none, Calendar.first(start, zone))
}

// Whether a change leaves the sealed days as they are.
pub spec fn Book.allows(self, change: Change) -> Bool {
  match change {
    :entry(entry) => entry.at >= @calendar.start
    :order(order) => @calendar.allows(order.at, order.zone)
    :withdrawal(at) => @calendar.allows(at, @calendar.zone_before)
  }
}

// Whether the book is as this change would have it.
pub spec fn Book.has(self, change: Change) -> Bool {
  match change {
    :entry(entry) => @entries.has(entry)
    :order(order) if order.at == @calendar.start => @calendar.zone == order.zone
    :order(order) => @calendar.ordered_at(order.at) == order.zone
    :withdrawal(at) => @calendar.ordered_at(at) is none
  }
}

pub fn Book.apply(edit self, change: Change) -> Verdict {
  claim @number == old @number and @follows == old @follows and @outages == old @outages
  claim identical(@dates, old @dates)
  claim @calendar.has_same_past(old @calendar)

  // A change is refused just when it would alter a sealed day. Otherwise it stands afterward, and
  // it's `already` just when it stood before.
  claim (result is :sealed) == not (old self).allows(change)
  claim result is :sealed or (@has(change) and (result is :already) == (old self).has(change))
  claim result is :taken or identical(self, old self)

  // No order is added, changed or lost but the one for the change's own instant.
  claim every at: Instant {
    (change is :order(Order { at: own, .. }) | :withdrawal(own) and own == at)
      or @calendar.ordered_at(at) == (old @calendar).ordered_at(at)
  }

  // The book gains the entry that it's given, unless that's late, and never gains or loses another.
  claim every entry: Entry {
    @entries.has(entry)
      == ((old @entries).has(entry) or (change == :entry(entry) and result is not :sealed))
  }

  claim @entries.keys()
    == if change is :entry(entry) and result is :taken {
      (old @entries).keys() + [entry]
    } else {
      (old @entries).keys()
    }

  match change {
    :entry(entry) => {
      if entry.at < @calendar.start { return :sealed }
      if @entries.add(entry) { :taken } else { :already }
    }
    :order(order) => @change_calendar(calendar => calendar.give(order))
    :withdrawal(at) => @change_calendar(calendar => calendar.withdraw(at))
  }
}

fn Book.change_calendar(edit self, attempt: fn(edit Calendar) -> Bool) -> Verdict {
  var changed = @calendar
  if not attempt(edit changed) { return :sealed }
  if changed == @calendar { return :already }
  @calendar = changed
  :taken
}

pub fn Book.note(edit self, outage: Outage) { @outages.push(outage) }

// A closed day, the text of its file, and the book that goes on from it.
pub data Closed { day: Day, text: Text, next: Book }

pub fn Book.close(self, now: Instant) -> Closed {
  require @calendar.end() <= now

  // The day takes up where the last one ended, and the next takes up where it ends.
  claim result.day.heading.start == @calendar.start
  claim result.day.heading.start < result.day.heading.end == result.next.calendar.start
  claim result.day.heading.number == @number and result.next.number == @number + 1
  claim result.day.heading.end == @calendar.end() and result.day.heading.zone == @calendar.zone
  claim result.next.calendar.date_before == result.day.heading.date()

  // The day has the orders that fell in it. The later ones still stand, and the clocks keep the
  // same zones as they would have.
  claim every order: Order {
    result.day.orders.has(order)
      == (order.at < result.day.heading.end and @calendar.ordered_at(order.at) == order.zone)
  }

  claim every at: Instant {
    if at > result.day.heading.end {
      result.next.calendar.ordered_at(at) == @calendar.ordered_at(at)
    }
  }

  claim every at: Instant {
    if at >= result.day.heading.end { result.next.calendar.zone_at(at) == @calendar.zone_at(at) }
  }

  // The day names the last one with its date, and no date that any later day could have is
  // forgotten.
  claim result.day.namesake == @dates.get(result.day.heading.date())
  claim every at: Instant, zone: Zone {
    date = date_at(at, zone)
    if at >= result.day.heading.end {
      result.next.dates.get(date)
        == if date == result.day.heading.date() { some(@number) } else { @dates.get(date) }
    }
  }

  claim result.text == result.day.render().0 and result.next.follows == result.day.render().1

  // Each entry is in the day once if it's from that day. Otherwise it's kept for a later one.
  claim result.day.entries.all_distinct(entry => entry)
  claim every entry: Entry {
    result.day.entries.has(entry) == (@entries.has(entry) and result.day.heading.covers(entry.at))
  }

  claim every entry: Entry {
    result.next.entries.has(entry)
      == (@entries.has(entry) and not result.day.heading.covers(entry.at))
  }

  // A day is marked as downtime just when an outage spans it, and a later day's outage is kept.
  claim result.day.is_downtime() == any outage in @outages {
    outage.from <= @calendar.start and outage.until >= result.day.heading.end
  }

  claim every outage in @outages {
    outage.until <= result.day.heading.end or result.next.outages.has(outage)
  }

  calendar = @calendar.next()
  end = calendar.start
  day = Day {
    heading: Heading {
      number: @number,
      start: @calendar.start,
      zone: @calendar.zone,
      end,
      follows: @follows,
    },
    date_before: @calendar.date_before,
    namesake: @dates.get(@calendar.date()),
    zone_before: @calendar.zone_before,
    orders: @calendar.all_orders().filter(order => order.at < end),
    entries: @entries.filter(entry => entry.at < end).keys().sorted_by(entry => entry.at),
    outages: @outages.filter_map(outage => outage.within(@calendar.start, end)),
    sealed_at: now,
  }

  (text, link) = day.render()
  entries = @entries.filter(entry => entry.at >= end)
  outages = @outages.filter(outage => outage.until > end)
  var dates = @dates
  dates[@calendar.date()] = @number
  Closed {
    day,
    text,
    next: Book {
      number: @number + 1,
      follows: link,
      calendar,
      dates: still_possible(dates, end),
      entries,
      outages,
    },
  }
}
