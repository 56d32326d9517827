// What a sender can ask for, in the words that the socket and the open day's file both use.
import ./calendar { Order }
import ./entry { Entry }
import ./ship_time { Instant, parse_instant, parse_zone, utc, zone_text }

pub type Change = entry(Entry) | order(Order) | withdrawal(Instant)

pub table Malformed | message: Str {
  verb              | "expected entry, order or withdraw"
  order             | "expected a time, and then a zone from -14:00 to +14:00"
  withdrawal        | "expected the time of the order"
}

pub fn Change.line(self) -> Text {
  match self {
    :entry(entry) => "entry {entry.line(utc(entry.at))}"
    :order(order) => "order {utc(order.at)} {zone_text(order.zone)}"
    :withdrawal(at) => "withdraw {utc(at)}"
  }
}

pub fn Change.parse(line: Str) -> Change {
  (verb, after_verb) = line.cut(' ')
  rest = after_verb else ""
  match verb {
    "entry" => :entry(Entry.parse(rest))
    "order" => :order(parse_order(rest) else fail Malformed.order)
    "withdraw" => :withdrawal(parse_instant(rest) else fail Malformed.withdrawal)
    else => fail Malformed.verb
  }
}

fn parse_order(text: Str) -> Order? {
  (at, zone) = text.cut(' ')
  Order { at: try parse_instant(at), zone: try parse_zone(try zone) }
}

pub proof fn reads_back(change: Change) {
  claim Change.parse(change.line()) == change

  match change {
    :entry(logged) => entry.reads_back(logged)
    :order(order) => {
      ship_time.utc_reads_back(order.at)
      ship_time.zone_reads_back(order.zone)
    }
    :withdrawal(at) => ship_time.utc_reads_back(at)
  }
}

test "a change reads back" (change: Change) { expect Change.parse(change.line()) == change }
expect Change.parse("order 2027-03-01T09:00:00Z") fails Malformed.order
expect Change.parse("closing") fails Malformed.verb
