// Instants, zones and dates, and how they're written.
import error
import time

pub const minute = 60_000_000
pub const hour = 60 * minute
pub const full_day = 24 * hour

// Microseconds since 1970, in UTC. It stops where the year 9999 begins, so that any ship's time and
// the end of any day can still be written with a year of four digits.
pub type Instant = Int where 0 <= it < 2_932_532 * full_day

// How many minutes the ship's clocks are ahead of UTC. No zone on Earth is over 14 hours from it.
pub type Zone = Int where -14 * 60 <= it <= 14 * 60

// Days since 1970. These are the dates that clocks in some zone can show at some Instant.
pub type Date = Int where -1 <= it <= 2_932_532

// Returns the date that clocks in this zone show.
pub fn date_at(at: Instant, zone: Zone) -> Date {
  claim result * full_day <= at + zone * minute < (result + 1) * full_day

  (at + zone * minute).floor_div(full_day)
}

// Reads an RFC 3339 timestamp, in any zone.
pub fn parse_instant(text: Str) -> Instant? { Instant.of((try time.parse(text)).micros()) }

// Reads a timestamp, and keeps the zone that it's written in.
pub fn parse_stamp(text: Str) -> (Instant, Zone)? {
  (try parse_instant(text), try parse_zone(text.last_bytes(6)))
}

// Reads a zone such as +09:30.
pub fn parse_zone(text: Str) -> Zone? {
  [sign, _, _, ':', _, _] = text.bytes else return none
  hours = try text.bytes[1..3].parse_digits(10)
  minutes = try text.bytes[4..].parse_digits(10)
  if minutes >= 60 { return none }

  match sign {
    '+' => Zone.of(hours * 60 + minutes)
    '-' => Zone.of(-(hours * 60 + minutes))
    else => none
  }
}

pub fn zone_text(zone: Zone) -> Text {
  sign = if zone < 0 { "-" } else { "+" }
  "{sign}{(zone.abs() / 60).zero_pad(2)}:{(zone.abs() % 60).zero_pad(2)}"
}

pub fn date_text(date: Date) -> Text { "{time.Date.from_day_number(date)}" }

// Writes an instant in UTC, as in 2027-03-01T09:00:00.000Z.
pub fn utc(at: Int) -> Text { time.format(Moment.epoch() + at * 1us) }

// Writes an instant as the ship's clocks show it, as in 2027-03-01T21:00:00.000+12:00.
pub fn stamp(at: Int, zone: Zone) -> Text {
  utc(at + zone * minute).trim_suffix("Z") + zone_text(zone)
}

// Writes a length of time to the second, as in 23h00m00s.
pub fn length_text(micros: Instant) -> Text {
  seconds = micros / 1_000_000
  "{seconds / 3600}h{(seconds / 60 % 60).zero_pad(2)}m{(seconds % 60).zero_pad(2)}s"
}

pub proof fn utc_reads_back(at: Instant) {
  claim parse_instant(utc(at)) == at and not utc(at).has(' ')
}

pub proof fn zone_reads_back(zone: Zone) { claim parse_zone(zone_text(zone)) == zone }

pub fn now() -> Instant {
  Instant.of(Clock.now().micros()) else fail error.other("the system's clock isn't set")
}
