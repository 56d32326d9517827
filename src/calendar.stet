// Where each day ends, given the officers' clock orders.
import ./ship_time { Date, Instant, Zone, date_at, full_day, minute }

// From `at` on, the ship's clocks keep `zone`.
pub data Order { at: Instant, zone: Zone }

// The open day and all that's ordered for later. The time before `start` is sealed.
pub type Calendar {
  pub readonly start: Instant,
  pub readonly zone: Zone,          // the zone at `start`
  pub readonly zone_before: Zone,   // the zone just before `start`
  pub readonly date_before: Date?,  // the date of the last sealed day
  pub readonly orders: List<Order> = [],
}
  claim every order in @orders { order.at > @start }
  claim every i in 0..@orders.size, j in i + 1..@orders.size { @orders[i].at < @orders[j].at }
  // The last sealed day does end at `start`.
  claim if @date_before is some(date) { ends_day(date, @start, @zone_before, @zone) }

// Whether a day with this date is over at an instant when the zone goes from `before` to `after`.
// It's over once the clocks show a later date, or go back by over half a day, as they do only at
// the date line. So clocks that are retarded across midnight don't bring yesterday back.
pub fn ends_day(date: Date, at: Instant, before: Zone, after: Zone) -> Bool {
  claim result == (at + after * minute >= (date + 1) * full_day or after < before - 720)

  date_at(at, after) > date or before - after > 12 * 60
}

// Returns the zone at an instant, given the first zone and the orders since, oldest first.
pub fn zone_under(first: Zone, orders: [Order], at: Int) -> Zone {
  claim if every order in orders { order.at > at } { result == first }
  claim every i, order in orders {
    if order.at <= at and every later in orders[i + 1..] { later.at > at } { result == order.zone }
  }

  orders.last_where(order => order.at <= at)?.zone else first
}

pub fn Calendar.first(start: Instant, zone: Zone) -> Calendar {
  Calendar { start, zone, zone_before: zone, date_before: none }
}

// Rebuilds a calendar that was saved. Returns none if the day before couldn't have ended at
// `start`.
pub fn Calendar.of(start: Instant, zone: Zone, zone_before: Zone, date_before: Date?) -> Calendar? {
  if date_before is some(date) and not ends_day(date, start, zone_before, zone) { return none }
  Calendar { start, zone, zone_before, date_before }
}

pub fn Calendar.date(self) -> Date {
  claim result * full_day <= @start + @zone * minute < (result + 1) * full_day

  date_at(@start, @zone)
}

pub fn Calendar.zone_at(self, at: Int) -> Zone { zone_under(@zone, @orders, at) }

// Returns the orders, including one that took effect as the open day began.
pub fn Calendar.all_orders(self) -> List<Order> {
  var orders = List<Order>()
  if @zone != @zone_before { orders.push(Order { at: @start, zone: @zone }) }
  orders + @orders
}

// The zone that an order for this very instant sets, if one stands. At `start`, an order that keeps
// the zone is the same as none.
pub spec fn Calendar.ordered_at(self, at: Int) -> Zone? {
  if at == @start and @zone != @zone_before { return @zone }
  @orders.first_where(order => order.at == at)?.zone
}

// Whether the sealed days would stay as they are, if the clocks kept `zone` from this instant.
pub spec fn Calendar.allows(self, at: Int, zone: Zone) -> Bool {
  if at != @start { return at > @start }
  date = @date_before else return true
  at + zone * minute >= (date + 1) * full_day or zone < @zone_before - 720
}

// Whether two calendars take up from the same sealed day.
pub spec fn Calendar.has_same_past(self, other: Calendar) -> Bool {
  @start == other.start and @zone_before == other.zone_before and @date_before == other.date_before
}

pub spec fn Calendar.is_over_at(self, at: Int) -> Bool {
  at + @zone_at(at) * minute >= (@date() + 1) * full_day or @zone_at(at) < @zone_at(at - 1) - 720
}

// Returns the first instant that isn't in the open day, as the orders now stand.
pub fn Calendar.end(self) -> Int {
  claim result > @start and @is_over_at(result)
  claim every at in @start + 1..result { not @is_over_at(at) }

  // Whatever is ordered, the day keeps within 14 hours of its date in UTC. The archive relies on
  // it.
  claim @date() * full_day - 14 * 60 * minute <= @start
    and result <= (@date() + 1) * full_day + 14 * 60 * minute

  date = @date()
  var zone = @zone
  for index, order in @orders {
    invariant zone == if index == 0 { @zone } else { @orders[index - 1].zone }
    invariant index == 0 or every at in @start + 1..=@orders[index - 1].at { not @is_over_at(at) }

    if midnight_after(date, zone) < order.at { break }
    if ends_day(date, order.at, zone, order.zone) { return order.at }
    zone = order.zone
  }

  midnight_after(date, zone)
}

fn midnight_after(date: Date, zone: Zone) -> Int { (date + 1) * full_day - zone * minute }

// Returns the calendar as it is once the open day is sealed.
pub fn Calendar.next(self) -> Calendar {
  // The next day begins just where this one ends, and keeps the same clocks.
  claim result.start == @end() and result.date_before == @date()
  claim result.zone_before == @zone_at(@end() - 1)
  claim every at: Instant {
    if at >= result.start { result.zone_at(at) == @zone_at(at) }
  }

  claim every at: Instant {
    if at > result.start { result.ordered_at(at) == @ordered_at(at) }
  }

  end: Instant = @end()
  Calendar {
    start: end,
    zone: @zone_at(end),
    zone_before: @zone_at(end - 1),
    date_before: @date(),
    orders: @orders.filter(order => order.at > end),
  }
}

// Whether setting the clocks to `zone` at this instant would change a day that's sealed.
fn Calendar.would_disturb(self, at: Instant, zone: Zone) -> Bool {
  at < @start
    or (at == @start and @date_before is some(date) and not ends_day(date, at, @zone_before, zone))
}

// Takes an order, in place of any other for the same instant. Returns false if it's refused.
pub fn Calendar.give(edit self, order: Order) -> Bool {
  claim result == (old self).allows(order.at, order.zone)
  claim result or identical(self, old self)
  claim @has_same_past(old self)
  claim if result and order.at > @start { @ordered_at(order.at) == order.zone }
  claim every at: Instant {
    at == order.at or @ordered_at(at) == (old self).ordered_at(at)
  }

  claim if result { @zone_at(order.at) == order.zone }
  claim every at in @start..order.at { @zone_at(at) == (old self).zone_at(at) }

  if @would_disturb(order.at, order.zone) { return false }
  if order.at == @start {
    @zone = order.zone
    return true
  }

  position = @orders.partition_point(other => other.at < order.at)
  if @orders.get(position)?.at == order.at {
    @orders[position] = order
  } else {
    @orders.insert(position, order)
  }

  true
}

// Withdraws the order for this instant, if there is one. Returns false if that's refused.
pub fn Calendar.withdraw(edit self, at: Instant) -> Bool {
  claim result == (old self).allows(at, @zone_before)
  claim result or identical(self, old self)
  claim @has_same_past(old self)
  claim if result { @ordered_at(at) is none }
  claim every other: Instant {
    other == at or @ordered_at(other) == (old self).ordered_at(other)
  }

  claim every earlier in @start..at { @zone_at(earlier) == (old self).zone_at(earlier) }

  if at <= @start { return @give(Order { at, zone: @zone_before }) }
  if @orders.find_where(order => order.at == at) is some(position) { _ = @orders.remove(position) }
  true
}

pub proof fn clocks_change_only_as_ordered(calendar: Calendar, at: Instant) {
  require at >= calendar.start
  claim calendar.zone_at(at)
    == (calendar.ordered_at(at)
      else if at == calendar.start { calendar.zone_before } else { calendar.zone_at(at - 1) })
}

pub proof fn orders_decide_the_calendar(a: Calendar, b: Calendar) {
  require a.has_same_past(b), every at: Instant { a.ordered_at(at) == b.ordered_at(at) }
  claim a == b

  same_members_sorted(a.orders, b.orders, (x, y) => x.at < y.at)
}

// Seal a day and then give an order. If that's taken, the day would have had the same date and the
// same end had the order been known all along. An order from that end on is refused only if not.
pub proof fn orders_leave_sealed_days_alone(calendar: Calendar, order: Order) {
  require order.at >= calendar.start
  claim if with_order(calendar.next(), order) is not none {
    with_order(calendar, order) is some(known)
      and known.end() == calendar.end()
      and known.date() == calendar.date()
  }

  claim if with_order(calendar, order) returns known {
    if order.at >= calendar.end() and with_order(calendar.next(), order) is none {
      known is some(changed) and changed.end() != calendar.end()
    }
  }
}

fn with_order(take calendar: Calendar, order: Order) -> Calendar? {
  if calendar.give(order) { calendar } else { none }
}
