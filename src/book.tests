import ./calendar { Order }
import ./ship_time { hour }

fn at_hour(hours: Int) -> Entry { Entry { at: hours * hour, id: "a", text: "Fog" } }

test "a day is sealed with its own entries, in order, and the rest are carried on" {
  var book = Book.first(0, 0)
  for hours in [5, 24, 0] { expect book.apply(:entry(at_hour(hours))) == :taken }
  expect book.apply(:entry(at_hour(5))) == :already

  Closed { day, next, .. } = book.close(25 * hour)
  expect day.entries == [at_hour(0), at_hour(5)] and next.entries.keys() == [at_hour(24)]
  expect next.calendar.orders.is_empty()
  expect next.follows?.name == "0001_1970-01-01.log"

  book = next
  expect book.apply(:entry(at_hour(23))) == :sealed
  expect book.apply(:entry(at_hour(24))) == :already
}

test "an order that's given after the fact moves entries to the next day" {
  var book = Book.first(0, 0)
  advance = Order { at: 22 * hour, zone: 60 }
  expect book.apply(:entry(at_hour(23))) == :taken
  expect book.apply(:order(advance)) == :taken and book.apply(:order(advance)) == :already

  closed = book.close(23 * hour)
  expect closed.day.entries.is_empty() and closed.next.entries.has(at_hour(23))
  expect closed.day.orders == [advance]
}

test "entries that differ only in id or text are all kept, in the order that they came" {
  entries = [Entry { ..at_hour(1), id: "b" }, at_hour(1), Entry { ..at_hour(1), text: "Clear" }]
  var book = Book.first(0, 0)
  for entry in entries { expect book.apply(:entry(entry)) == :taken }
  expect book.close(24 * hour).day.entries == entries
}
