// The file of a sealed day's late entries. It's a journal beside the day, and quotes its digest.
import io
import sha256
import ./archive
import ./damage { Damaged }
import ./day_file { Link }
import ./entry { Entry }
import ./journal { Contents }
import ./receipts { Fingerprint }
import ./ship_time { Instant, Zone, stamp, utc }

pub fn heading_for(day: Link) -> Text { "supplement to {day.line()}" }

// A line is "RECEIVED entry STAMP ID TEXT", and its stamp is in the zone that the clocks kept then.
pub fn line_for(entry: Entry, zone: Zone, received: Instant) -> Text {
  "{utc(received)} entry {entry.line(stamp(entry.at, zone))}"
}

// Any part that a line lacks is empty.
pub data Parts {
  received: Str,
  identity: Str,  // all but the first word, so it's the same whenever the entry is sent
  entry: Str,     // STAMP ID TEXT
}

pub fn Parts.of(line: Str) -> Parts {
  (first, rest) = line.cut(' ')
  identity = rest else ""
  if identity.strip_prefix("entry ") is some(entry) {
    return Parts { received: first, identity, entry }
  }

  // Only a line that the logger didn't write needs this slower search.
  (received, later) = line.cut_text(" entry ")
  Parts { received, identity, entry: later else "" }
}

// Identifies the entry on a line, for its receipt.
pub fn fingerprint(line: Str) -> Fingerprint {
  Int((sha256.sha256(Parts.of(line).identity).be64(0) else panic("a digest has 32 bytes")) >> 4)
}

// Reads a day's supplement, however short it's been cut.
pub fn load(folder: io.Folder, name: Str, day: Link) -> Contents {
  journal.load(folder, name, heading_for(day))
}

// Returns the entries in a supplement, which has to be the one for this day.
pub fn entries_in(name: Str, contents: Contents, day: Link) -> List<Entry> {
  if contents.heading != heading_for(day) {
    fail Damaged { name, problem: "it isn't linked to {day.name}" }
  }

  contents.lines.map(line => {
    Entry.parse(Parts.of(line).entry) catch _ {
      fail Damaged { name, problem: "this line doesn't belong: {line}" }
    }
  })
}

// Returns the entries that can be read in a supplement, without a look at its day.
pub fn present_in(folder: io.Folder, supplement: Str) -> Set<Fingerprint> {
  contents = journal.load(folder, archive.path_of(supplement)) catch e {
    if e is Damaged(_) | io.Error(io.Error { reason: :missing, .. }) { return Set() }
    fail e
  }

  Set.of(fingerprints_in(contents))
}

pub fn fingerprints_in(contents: Contents) -> List<Fingerprint> {
  contents.lines.map(line => fingerprint(line))
}
