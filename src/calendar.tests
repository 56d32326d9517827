import ./ship_time { date_text, hour, parse_instant, parse_zone }
import ./time_helpers { OrderHour, ZoneHours, instant }

fn order(at: Str, zone: Str) -> Order {
  Order { at: instant(at), zone: parse_zone(zone) else panic("not a zone") }
}

fn from_march_first(zone: Str) -> Calendar {
  first = order("2027-03-01T00:00:00{zone}", zone)
  Calendar.first(first.at, first.zone)
}

// Returns the day of the month and the hours of each of the first three days.
fn days_after_order(zone: Str, at: Str, new_zone: Str) -> Text {
  var calendar = from_march_first(zone), days = List<Text>()
  expect calendar.give(order("2027-03-{at}:00{zone}", new_zone))
  for _ in 0..3 {
    hours = F64(calendar.end() - calendar.start) / F64(hour)
    days.push("{date_text(calendar.date()).last_bytes(2)}:{hours}")
    calendar = calendar.next()
  }

  days.join(" ")
}

test days_after_order {
  "+03:00", "02T02:00", "+04:00" => "01:24 02:23 03:24"
  "+03:00", "02T02:00", "+02:00" => "01:24 02:25 03:24"
  "+03:00", "02T00:00", "+04:00" => "01:24 02:23 03:24"
  "+03:00", "02T00:00", "+02:00" => "01:25 02:24 03:24"
  "+03:00", "02T00:30", "+02:00" => "01:24 02:25 03:24"
  "+03:00", "01T23:30", "+04:00" => "01:23.5 02:23.5 03:24"
  "+12:00", "02T00:00", "-12:00" => "01:24 01:24 02:24"
  "+12:00", "02T00:00", "-11:00" => "01:24 01:23 02:24"
  "-12:00", "02T00:00", "+12:00" => "01:24 03:24 04:24"
  "+12:00", "02T12:00", "-12:00" => "01:24 02:12 01:12"
  "-12:00", "01T12:00", "+12:00" => "01:12 02:12 03:24"
}

test "an order for the midnight that's just been sealed is taken only if that midnight stays" {
  var calendar = from_march_first("+12:00").next()
  expect not calendar.give(order("2027-03-01T23:59:59+12:00", "+13:00"))
  expect not calendar.give(order("2027-03-02T00:00:00+12:00", "+11:00"))
  expect calendar.give(order("2027-03-02T00:00:00+12:00", "+13:00"))
  expect calendar.give(order("2027-03-02T00:00:00+12:00", "-12:00"))
  expect date_text(calendar.date()) == "2027-03-01"
}

test "an order that ended a sealed day can't be withdrawn" {
  advance = order("2027-03-01T23:30:00+03:00", "+04:00")
  var calendar = from_march_first("+03:00")
  expect calendar.give(advance)
  var sealed = calendar.next()
  expect not sealed.withdraw(advance.at)
  expect calendar.withdraw(advance.at) and calendar.end() == calendar.start + full_day
}

type Step = give(OrderHour, ZoneHours) | give_at_start(ZoneHours) | withdraw(OrderHour) | seal

// Walks the whole voyage an hour at a time, and returns the hours at which its days begin.
fn model_starts(orders: Map<Int, Int>, count: Int) -> List<Int> {
  var starts: List<Int> = [0], zone = orders.get(0) else 0, now = 0
  var date = zone.floor_div(24)
  while starts.size < count {
    now += 1
    new_zone = orders.get(now) else zone
    shown = (now + new_zone).floor_div(24)
    if shown > date or zone - new_zone > 12 {
      starts.push(now)
      date = shown
    }

    zone = new_zone
  }

  starts
}

test "the calendar agrees with a model that keeps the whole voyage" (steps: List<Step>) {
  var calendar = Calendar.first(0, 0), orders = Map<Int, Int>(), starts: List<Int> = [0]
  for step in steps {
    open_from = starts[starts.size - 1]
    (at, zone): (Int, Int?) = match step {
      :give(when, hours) => (when, hours)
      :give_at_start(hours) => (open_from, hours)
      :withdraw(when) => (when, none)
      :seal => {
        calendar = calendar.next()
        starts.push(calendar.start / hour)
        expect model_starts(orders, starts.size) == starts
        continue
      }
    }

    var changed = copy orders
    if zone is some(hours) { changed[at] = hours } else { _ = changed.swap_remove(at) }
    is_taken = if zone is some(hours) {
      calendar.give(Order { at: at * hour, zone: hours * 60 })
    } else {
      calendar.withdraw(at * hour)
    }

    expect is_taken == (at >= open_from and model_starts(changed, starts.size) == starts)
    if is_taken { orders = changed }
    expect calendar.end() == model_starts(orders, starts.size + 1)[starts.size] * hour
  }
}
