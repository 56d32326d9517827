// A voyage's folder, and the order in which its files are written.
import io
import ./archive
import ./book { Book, Verdict }
import ./chain { Chain }
import ./change { Change }
import ./damage { Damaged }
import ./entry { Entry }
import ./history { History }
import ./journal { Journal }
import ./meddling
import ./open_file { Record, records_in }
import ./order_trail { OrderTrail }
import ./outage { Cause, Outage }
import ./receipts { Receipts }
import ./shelves { Shelves }
import ./ship_time { Instant, Zone }
import ./supplements
import ./tidy
import ./upgrade

pub data AlreadyBegun {}

pub AlreadyBegun is Shown {
  fn text(self) -> Text { "a voyage has already begun in this folder" }
}

pub fn has_begun(folder: io.Folder) -> Bool {
  folder.exists(open_file.name)
    or (folder.exists(archive.folder_name) and not archive.list(folder).is_empty())
}

pub data InUse {}

pub InUse is Shown {
  fn text(self) -> Text { "a logger is already running in this folder" }
}

// The system releases the lock however this process ends, so it's never left stale.
pub fn lock(folder: io.Folder) -> io.Lock {
  folder.lock(0s) catch io.Error { reason: :busy, .. } { fail InUse {} }
}

// The caller holds the folder's lock, here and for as long as it has a Logbook.
pub fn begin(folder: io.Folder, start: Instant, zone: Zone) {
  // Nothing here can replace or remove a file.
  claim never uses files except [files.read, io.Folder.make_folders, Journal.commit]
  claim before Journal.commit(file, _) { not file.may_replace }

  if has_begun(folder) { fail AlreadyBegun {} }

  receipts.begin(folder)
  folder.make_folders(archive.folder_name)
  var file = open_file.journal_of(Book.first(start, zone), start, may_replace: false)
  Record.stopped.add_to(edit file, start)
  file.commit(folder)
}

// After any failure this may be ahead of the disk, so drop it and open the folder again.
pub type Logbook {
  folder: read io.Folder,
  pub readonly book: Book,
  file: Journal,
  order_trail: OrderTrail,
  shelves: Shelves,
  receipts: Receipts,
  last_sign: Instant,        // the latest time at which the logger is known to have been alive
  absence: Cause?,           // why the log wasn't being kept, until that's been recorded
  is_offline: Bool,          // whether it's open for `submit_offline`, and not for a logger
  opening: ProofOnly<Book>,  // what the file's heading stands for
}
  claim open_file.holds(@file, @opening, @book)
  // Whatever the system's clock does, time in which the logger was alive never becomes an outage.
  claim every method { @last_sign >= old @last_sign }

// Picks up where the last run left off, and finishes a day that it left half closed.
pub fn Logbook.open(folder: io.Folder) -> Logbook { Logbook.load(folder, is_offline: false) }

// Makes a change while no logger is running. The downtime and its days are left for the next run.
pub fn submit_offline(folder: io.Folder, change: Change, now: Instant) -> Outcome {
  claim Logbook.catch_up never called

  // It stores no day that didn't have a file, and the only record that it makes is an offline one.
  claim before archive.store(_, heading, _) {
    any archive.list(_) returned files {
      any file in files { file.number == heading.number }
    }
  }

  claim before Logbook.stage(_, record, _) { record == :offline(change) }

  // The answer comes from the code that gives a running logger's, once that has synced.
  claim if succeeds {
    any Logbook.submit(_, changes, _) returned outcomes {
      changes == [change] and outcomes == [result]
    }
  }

  var logbook = Logbook.load(folder, is_offline: true)
  logbook.submit([change], now)[0]
}

fn Logbook.load(folder: io.Folder, is_offline: Bool) -> Logbook {
  found = journal.load(folder, open_file.name)
  had_receipts = not open_file.is_old_format(found)
  files = archive.list(folder)
  contents = upgrade.with_dates(found, files)
  state = open_file.replay(contents)
  var receipts = Receipts.open(folder, is_needed: had_receipts)
  var chain = Chain.new(files, state.book)
  for file in files {
    if state.is_older_than(file.number) {
      fail Damaged { name: open_file.name, problem: "it's older than {archive.path_of(file.name)}" }
    }

    if file.is_supplement() {
      tidy.supplement(folder, file, edit chain, edit receipts, state.last_sign)
    }
  }

  receipts.commit(folder, state.last_sign)
  file = Journal.resume(folder, open_file.name, contents)
  var logbook = Logbook {
    folder,
    shelves: Shelves.new(state.book),
    book: state.book,
    file,
    order_trail: state.order_trail,
    receipts,
    last_sign: state.last_sign,
    absence: state.ending,
    is_offline,
    opening: state.opening,
  }

  // A day whose file is stored can't change any more, so even an offline change comes after it.
  is_stored = files.any(each => each.number == logbook.book.number)
  if state.is_half_closed and (is_stored or not is_offline) {
    logbook.finish_closing(state.last_written)
  }

  logbook
}

// Puts a record in the book and among the file's unsaved lines, unless it's a change that the book
// doesn't take. Nothing reaches the disk until the file is committed.
fn Logbook.stage(edit self, record: Record, now: Instant) -> ignorable Verdict {
  spec history = History { opening: @opening, records: records_in(@file.lines) }
  if record is :down(outage) { @book.note(outage) }
  verdict: Verdict = if record is :change(change) | :offline(change) {
    @book.apply(change)
  } else {
    :taken
  }

  if verdict is :taken {
    prove history.then(record).leads_to(@book)
    record.add_to(edit @file, now)
    if record is :change(change) | :offline(change) { @order_trail.note(change) }
    @last_sign = max(@last_sign, now)
  }

  verdict
}

// Makes what was staged durable. If someone has changed open.log, the book may be the only whole
// copy of the day, so the file is written anew from it.
fn Logbook.save(edit self) {
  claim identical(@book, old @book)
  claim if succeeds { Journal.commit returned _ and @file.is_saved() }

  @file.commit(@folder) catch io.Error { reason: :changed, .. } {
    found = @folder.read(open_file.name) catch io.Error { reason: :missing, .. } { [] }
    unknown = meddling.lines_to_set_aside(found, @file, @book, @order_trail)
    journal.set_aside(@folder, open_file.name, unknown)
    var file = open_file.journal_of(@book, @last_sign)
    file.commit(@folder)
    @file = file
    @opening = proof_only(@book)
    Log.line("someone changed {open_file.name}, so it was written anew from memory")
  }
}

// A quiet logger leaves a sign of life this often, so a crash can be dated to within that.
const heartbeat = 10 * ship_time.minute

// This long without one, and the logger wasn't running.
const longest_silence = ship_time.hour

// Returns the outage that ends now, if there was one. `absence` is why the log wasn't being kept,
// if that's known.
fn outage_since(last_sign: Instant, now: Instant, absence: Cause?) -> Outage? {
  // The hour is the one in README.md, so this doesn't name `longest_silence`.
  claim (result is not none)
    == (now - last_sign >= 3_600_000_000 or (absence is not none and now > last_sign))
  claim if result is some(outage) {
    outage.from == last_sign and outage.until == now and outage.cause == (absence else :stalled)
  }

  silence = now - last_sign
  if silence <= 0 or (absence is none and silence < longest_silence) { return none }
  Outage { from: last_sign, until: now, cause: absence else :stalled }
}

pub type Grace = Duration where 0s <= it <= 24h

// `grace` is how long a day stays open after its end. Sealing can't be undone, so if the clock is
// over `max_gap_days` past that end, it's taken to be wrong.
pub data Policy { grace: Grace, max_gap_days: u32 }

pub data ClockTooFarAhead { now: Instant, days: Int }

pub ClockTooFarAhead is Shown {
  fn text(self) -> Text {
    "the system's clock says {ship_time.utc(@now)}, which is {@days} days after the open day. "
      + "If that's right, run with --max-gap {@days}"
  }
}

pub fn Logbook.check_clock(self, now: Instant, policy: Policy) {
  days = (now - @book.calendar.end()) / ship_time.full_day
  if days > policy.max_gap_days { fail ClockTooFarAhead { now, days } }
}

// Looks after the files while the system's clock can't be believed, and leaves no sign of life. The
// time is recorded as an outage once the clock is right, however short it was.
pub fn Logbook.stand_by(edit self) {
  claim @last_sign == old @last_sign and @absence == (old @absence else :stalled)

  @absence = @absence else :stalled
  @save()
  @receipts.commit(@folder, @last_sign)
}

// Records any downtime since the last call, and seals the days that are due.
pub fn Logbook.catch_up(edit self, now: Instant, policy: Policy) {
  claim if succeeds { @book.calendar.end() + policy.grace.micros() > now }

  @check_clock(now, policy)

  // A clock that's behind the last sign of life can't tell how long the logger was away.
  absence = if now < @last_sign { none } else { @absence.take() }
  if outage_since(@last_sign, now, absence) is some(outage) {
    @stage(:down(outage), now)
  } else if absence is not none or now - @last_sign >= heartbeat {
    @stage(:running, now)
  }

  @save()
  while @book.calendar.end() + policy.grace.micros() <= now {
    // The day's file is decided by the journal up to this record. So after a crash the next run
    // writes the same bytes, even if the clock has gone back.
    @stage(:closing, now)
    @file.commit(@folder)
    @finish_closing(now)
  }
}

// Leaves word that the logger didn't crash. `now` is none if the system's clock isn't set.
pub fn Logbook.stop(take self, now: Instant?) {
  // That word is a sign of life, so it mustn't cover an outage that hasn't been recorded. One from
  // a clock that's far ahead would hide all downtime until then.
  claim before Logbook.stage(_, _, at) {
    at <= old @last_sign or (old @absence is none and at - old @last_sign < 3_600_000_000)
  }

  var at = @last_sign
  if now is some(time) and outage_since(@last_sign, time, @absence) is none { at = time }
  @save()
  @stage(:stopped, at)
  @file.commit(@folder)
}

fn Logbook.finish_closing(edit self, at: Instant) {
  // The day's entries leave the journal only once they're in its file.
  claim before Journal.commit(_, _) { archive.store returned _ }
  claim before archive.store(_, heading, text) {
    last Book.close returned closed and heading == closed.day.heading and text == closed.text
  }

  closed = @book.close(at)
  archive.store(@folder, closed.day.heading, closed.text)
  var file = open_file.journal_of(closed.next, @last_sign)
  file.commit(@folder)
  @file = file
  @order_trail = OrderTrail.of(closed.next.calendar.orders)
  @opening = proof_only(closed.next)
  @book = closed.next
  Log.line("sealed {closed.day.heading.name()}")
}

// `failed` means that an old day's files couldn't be read, which holds up no other change.
pub type Outcome = taken | late(supplement: Text) | already | refused(Refusal) | failed(Text)

pub fn Outcome.reply(self) -> Text {
  match self {
    :taken => "ok"
    :late(supplement) => "ok late {supplement}"
    :already => "ok already"
    :failed(reason) => "failed {reason}"
    :refused(refusal) => "refused {refusal.message}"
  }
}

pub table Refusal | message: Str {
  sealed          | "that would change a sealed day"
  no_such_day     | "that's before the voyage, or its day's file is missing or damaged"
  future          | "that's over an hour from now"
  no_receipts     | "no entry is known to have been filed in that supplement"
}

// A sender's clock may be a little fast. An entry that's further ahead is a mistake, and if it were
// acknowledged it might wait for years for its day.
const max_lead = ship_time.hour

// If the system's clock has gone back, what's sealed or already logged may be ahead of it too.
fn Logbook.is_premature(self, entry: Entry, now: Instant) -> Bool {
  entry.at > now + max_lead and entry.at >= @book.calendar.start and not @book.entries.has(entry)
}

// Makes the changes that it can, in order. They're durable when this returns.
pub fn Logbook.submit(edit self, changes: [Change], now: Instant) -> List<Outcome> {
  claim if succeeds { Journal.commit returned _ and Shelves.commit returned _ }

  // Receipts are written after their entries, and before any reply.
  claim before Receipts.commit(_, _, _) { Shelves.commit returned _ }
  claim if succeeds { Receipts.commit returned _ }
  claim if succeeds { @file.is_saved() and result.size == changes.size }

  // Each entry for the open day or a later one is in the book, unless it's too far ahead.
  claim if succeeds {
    every i, change in changes {
      if change is :entry(entry)
          and entry.at >= @book.calendar.start
          and result[i] is not :refused(:future) {
        @book.entries.has(entry)
      }
    }
  }

  claim every entry in old @book.entries { @book.entries.has(entry) }

  var outcomes = List<Outcome>()
  for index, change in changes {
    invariant outcomes.size == index
    invariant every i in 0..index {
      if changes[i] is :entry(entry)
          and entry.at >= @book.calendar.start
          and outcomes[i] is not :refused(:future) {
        @book.entries.has(entry)
      }
    }

    outcomes.push(@consider(change, now) catch e { :failed("{e}") })
  }

  @save()
  @shelves.commit(@folder, edit @receipts, now)
  @receipts.commit(@folder, now)
  outcomes
}

fn Logbook.consider(edit self, change: Change, now: Instant) -> Outcome {
  // A change that leaves the sealed days alone is acknowledged and stands, unless it's an entry
  // from over an hour ahead. No other changes the book.
  claim if (old @book).allows(change) {
    succeeds and match result {
      :taken | :already => @book.has(change)
      :refused(:future) => change is :entry(entry) and entry.at > now + 3_600_000_000
      else => false
    }
  } else {
    fails or result is not :taken
  }

  claim (succeeds and result is :taken) or identical(@book, old @book)
  claim @book.calendar.start == old @book.calendar.start
  claim every entry in old @book.entries { @book.entries.has(entry) }

  // An entry goes to a supplement just when its time is sealed, and so never to the open day too.
  claim before Shelves.file(_, _, _, late, _) {
    change == :entry(late) and late.at < (old @book).calendar.start
  }

  claim if change is :entry(entry) and entry.at < @book.calendar.start {
    Shelves.file.calls.size == 1
  }

  if change is :entry(entry) and @is_premature(entry, now) { return :refused(:future) }

  record: Record = if @is_offline { :offline(change) } else { :change(change) }
  match @stage(record, now) {
    :taken => :taken
    :already => :already
    :sealed => @consider_late(change, now)
  }
}

fn Logbook.consider_late(edit self, change: Change, now: Instant) -> Outcome {
  match change {
    :entry(entry) => match @shelves.file(@folder, @book, entry, now) {
      :filed(supplement) => :late(supplement)
      :already => :already
      :no_such_day => :refused(:no_such_day)
    }
    :order(order) if @shelves.has_order(@folder, @book, order) => :already
    :order(_) | :withdrawal(_) => :refused(:sealed)
  }
}

// A person accepts that the entries which this supplement now lacks are gone.
pub fn Logbook.accept_loss(edit self, supplement: Str, now: Instant) -> Outcome {
  if not @receipts.ledger.has(supplement) { return :refused(:no_receipts) }
  present = supplements.present_in(@folder, supplement) catch e { return :failed("{e}") }
  missing = @receipts.ledger.absent(supplement, :filed, present)
  @receipts.record(supplement, :lost, missing, now)
  @receipts.commit(@folder, now)

  // The file may come back just as it was, and its entries then need their receipts again.
  @shelves.forget(supplement)
  if missing.is_empty() { :already } else { :taken }
}
