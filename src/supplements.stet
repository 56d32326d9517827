// The file of a sealed day's late entries. It's a journal beside the day, and quotes its digest.
import io
import ./archive
import ./damage { Damaged }
import ./day_file { Link }
import ./entry { Entry }
import ./journal { Contents }
import ./receipts { Fingerprint, fingerprint }

pub fn heading_for(day: Link) -> Text { "supplement to {day.line()}" }

// Reads a day's supplement, however short it's been cut.
pub fn load(folder: io.Folder, name: Str, day: Link) -> Contents {
  journal.load(folder, name, heading_for(day))
}

// Returns the entries in a supplement, which has to be the one for this day.
pub fn entries_in(name: Str, contents: Contents, day: Link) -> List<Entry> {
  if contents.heading != heading_for(day) {
    fail damage.Damaged { name, problem: "it isn't linked to {day.name}" }
  }

  contents.lines.map(line => {
    (_, rest) = line.cut_text(" entry ")
    Entry.parse(rest else "") catch _ {
      fail damage.Damaged { name, problem: "this line doesn't belong: {line}" }
    }
  })
}

// Returns the entries that can be read in a supplement, without a look at its day.
pub fn present_in(folder: io.Folder, supplement: Str) -> Set<Fingerprint> {
  contents = journal.load(folder, archive.path_of(supplement)) catch e {
    if e is damage.Damaged(_) | io.Error(io.Error { reason: :missing, .. }) { return Set() }
    fail e
  }

  Set.of(fingerprints_in(contents))
}

pub fn fingerprints_in(contents: Contents) -> List<Fingerprint> {
  contents.lines.map(line => fingerprint(line))
}
