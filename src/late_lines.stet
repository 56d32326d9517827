// What a day's supplement adds to an extract. Only `read` uses this.
import io
import ./archive
import ./audit { Audit, Supplement }
import ./damage { blaming }
import ./day_file { Line, Link, Sealed }
import ./entry { Entry }
import ./receipts { Ledger }
import ./request { Span }
import ./ship_time { Instant }
import ./supplements { Parts, fingerprint }

data Arrival { at: Instant, turn: Int, text: Text }

// `lost` counts the entries whose loss a person accepted.
pub type LateLines { arrivals: List<Arrival> = [], pub readonly lost: Size = 0 }

pub fn LateLines.nothing() -> LateLines { LateLines {} }

// Returns the late entries for this time, and reports what `verify` would of them and the day's
// own. The ledger has to have been read first, since an entry is filed before it has a receipt.
pub fn LateLines.read(
  folder: io.Folder,
  link: Link,
  day: Sealed?,  // none if its file can't be trusted
  ledger: Ledger,
  time: Span,
  edit audit: Audit,
) -> LateLines {
  name = archive.supplement_of(link.name)
  found = blaming(name, () => {
    audit.read_supplement(folder, name, link, ledger) catch io.Error { reason: :missing, .. } {
      Supplement {}
    }
  }) catch damage {
    audit.fault(name, damage.problem)
    Supplement {}
  }

  fingerprints = found.lines.map(line => fingerprint(line))
  present = Set.of(fingerprints)
  audit.check_complete(name, ledger, present)

  var seen = Set<Entry>(), arrivals = List<Arrival>()
  if day is some(known) {
    for entry in known.entries { audit.admit(known, entry, edit seen) }
  }

  for index, entry in found.entries {
    if day is some(known) and not audit.admit(known, entry, edit seen) { continue }
    if time.overlaps(entry.at, entry.at + 1) {
      // A supplement that was mended by hand may be out of order, and the system's clock may have
      // gone back. The receipts are in order, and an entry that has none yet is the newest.
      turn = ledger.position(name, fingerprints[index]) else Int.max_value()
      arrivals.push(Arrival { at: entry.at, turn, text: reworded(found.lines[index]) })
    }
  }

  arrivals.sort_by_int(line => line.turn)
  LateLines { arrivals, lost: ledger.absent(name, :lost, present).size }
}

// Returns a supplement's line as an extract shows it.
fn reworded(line: Str) -> Text {
  parts = Parts.of(line)
  (stamp, some(rest)) = parts.entry.cut(' ') else panic("it was read as an entry")
  "late {stamp} received {parts.received} {rest}"
}

// In the order that they came.
pub fn LateLines.lines(self) -> List<Line> {
  @arrivals.map(line => Line.at(:entry, line.at, line.text))
}
