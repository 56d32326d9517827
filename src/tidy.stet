// What a start does for each supplement.
import io
import ./archive { Listed }
import ./chain { Chain }
import ./journal { Journal }
import ./receipts { Receipts }
import ./ship_time { Instant }
import ./supplements { fingerprints_in, heading_for }

// Sets aside the lines that a crash tore, and records the entries that have no receipt, for the
// caller to commit. A supplement that can't be read mustn't stop today's log.
pub fn supplement(
  folder: io.Folder,
  file: Listed,
  edit chain: Chain,
  edit receipts: Receipts,
  now: Instant,
) {
  proved require file.name.ends_with(".supplement.log")

  name = archive.path_of(file.name)
  contents = journal.load(folder, name) catch e { return Log.line("can't check a supplement: {e}") }
  entries = fingerprints_in(contents)
  needs_receipts = entries.any(entry => receipts.ledger.standing(file.name, entry) != :filed)
  if not needs_receipts and contents.unreadable.is_empty() { return }

  // Another day's file, or another voyage's, is left as it is. Its receipts and its damaged lines
  // would still be reported once the right one was back.
  day = chain.link(folder, file.number) else return
  if contents.heading != heading_for(day) or file.name != archive.supplement_of(day.name) { return }

  if needs_receipts {
    // They have to be on the disk first. A file that the logger may not write has none in doubt.
    _ = Journal.resume(folder, name, contents) catch io.Error { reason: :denied, .. } {}
    receipts.record(file.name, :filed, entries, now)
  } else {
    _ = Journal.resume(folder, name, contents) catch e { Log.line("can't mend a supplement: {e}") }
  }
}
