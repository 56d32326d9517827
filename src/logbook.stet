// A voyage's folder, and the order in which its files are written.
import io
import ./archive
import ./book { Book }
import ./change { Change }
import ./journal { Damaged, Journal }
import ./open_file { Record }
import ./ship_time { Instant, Zone }

pub data AlreadyBegun {}

pub AlreadyBegun is Shown {
  fn text(self) -> Text { "a voyage has already begun in this folder" }
}

// The caller holds the folder's lock, here and for as long as it has a Logbook.
pub fn begin(folder: io.Folder, start: Instant, zone: Zone) {
  folder.make_folders(archive.folder_name)
  if folder.exists(open_file.name) or not archive.list(folder).is_empty() { fail AlreadyBegun {} }

  var file = open_file.journal_of(Book.first(start, zone), start)
  file.commit(folder)
}

// After any failure this may be ahead of the disk, so drop it and open the folder again.
pub type Logbook { folder: read io.Folder, pub readonly book: Book, file: Journal }

// Picks up where the last run left off, and finishes a day that it left half closed.
pub fn Logbook.open(folder: io.Folder) -> Logbook {
  contents = journal.load(folder, open_file.name)
  state = open_file.replay(contents)
  for file in archive.list(folder) {
    is_being_sealed = file.number == state.book.number and state.closing_at is not none
    if file.number >= state.book.number and not is_being_sealed {
      fail Damaged { name: open_file.name, problem: "it's older than {archive.path_of(file.name)}" }
    }
  }

  file = Journal.resume(folder, open_file.name, contents)
  var logbook = Logbook { folder, book: state.book, file }
  if state.closing_at is some(at) { logbook.finish_closing(at) }
  logbook
}

// Seals each day that ended at least `grace` ago.
pub fn Logbook.seal_due_days(edit self, now: Instant, grace: Size) {
  while @book.calendar.end() + grace <= now {
    // The day's file is decided by the journal up to this record. So after a crash the next run
    // writes the same bytes, even if the clock has gone back.
    @file.add(Record.closing.line(now))
    @file.commit(@folder)
    @finish_closing(now)
  }
}

fn Logbook.finish_closing(edit self, at: Instant) {
  // The day's entries leave the journal only once they're in its file.
  claim before Journal.commit(_, _) { archive.store returned _ }

  closed = @book.close(at)
  archive.store(@folder, closed.day.heading, closed.text)
  @file = open_file.journal_of(closed.next, at)
  @file.commit(@folder)
  @book = closed.next
  Log.line("sealed {closed.day.heading.name()}")
}

pub type Outcome = taken | already | refused(Refusal)

pub table Refusal | message: Str {
  sealed          | "that would change a sealed day"
}

// Makes the changes that it can, in order. They're durable when this returns.
pub fn Logbook.submit(edit self, changes: [Change], now: Instant) -> List<Outcome> {
  claim if succeeds { Journal.commit returned _ }

  outcomes = changes.map(change => @consider(change, now))
  @file.commit(@folder)
  outcomes
}

fn Logbook.consider(edit self, change: Change, now: Instant) -> Outcome {
  match @book.apply(change) {
    :taken => {
      @file.add(Record.change(change).line(now))
      :taken
    }
    :already => :already
    :sealed => :refused(:sealed)
  }
}
