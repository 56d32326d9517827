// A line of the log.
import ./ship_time { Instant, parse_instant }

// The sender's own tag, which tells apart two entries that have the same time and text.
pub type Id = Text where is_id(it), "must be one word of printable ASCII"
pub type Message = Text where is_message(it), "must be one line, with no control characters"

// Two entries are the same entry if they're equal.
pub data Entry { at: Instant, id: Id, text: Message }

pub fn is_id(text: Str) -> Bool { not text.is_empty() and text.bytes.all(b => b is '!'..='~') }

// Files have an entry on each line and are read on terminals, so only a tab is let through.
pub fn is_message(text: Str) -> Bool {
  not text.is_empty() and text.chars.all(c => Int(c) is 9 | 0x20..=0x7e or Int(c) >= 0xa0)
}

pub table Malformed | message: Str {
  time              | "expected a time such as 2027-03-01T09:00:00+12:00, in the years 1970 to 9998"
  id                | "expected an id after the time: one word of printable ASCII"
  text              | "expected a text after the id: one line, with no control characters"
}

// Reads "TIME ID TEXT".
pub fn Entry.parse(line: Str) -> Entry {
  (time, rest) = line.cut(' ')
  (id, text) = (rest else "").cut(' ')
  Entry {
    at: parse_instant(time) else fail Malformed.time,
    id: Id.of(copy id) else fail Malformed.id,
    text: Message.of(copy (text else "")) else fail Malformed.text,
  }
}

// Writes "TIME ID TEXT", where the caller has written the time in a zone of its choice.
pub fn Entry.line(self, time: Str) -> Text { "{time} {@id} {@text}" }

pub proof fn reads_back(entry: Entry) {
  claim Entry.parse(entry.line(ship_time.utc(entry.at))) == entry

  ship_time.utc_reads_back(entry.at)
}
