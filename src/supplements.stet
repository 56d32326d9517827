// Late entries. Those for one sealed day go into a journal beside it, which quotes its digest.
import io
import ./archive { Listed }
import ./book { Book }
import ./calendar { Order, zone_under }
import ./chain { Chain, Disowned, Memory }
import ./damage { blaming }
import ./day_file { Heading, Link, Sealed }
import ./entry { Entry }
import ./journal { Contents, Journal }
import ./receipts { Fingerprint, Receipts, fingerprint }
import ./ship_time { Instant, stamp, utc }
import ./damage

fn heading_for(day: Link) -> Text { "supplement to {day.line()}" }

// Reads a day's supplement, however short it's been cut.
pub fn load(folder: io.Folder, name: Str, day: Link) -> Contents {
  journal.load(folder, name, heading_for(day))
}

// Returns the entries in a supplement, which has to be the one for this day.
pub fn entries_in(name: Str, contents: Contents, day: Link) -> List<Entry> {
  if contents.heading != heading_for(day) {
    fail damage.Damaged { name, problem: "it isn't linked to {day.name}" }
  }

  contents.lines.map(line => {
    (_, rest) = line.cut_text(" entry ")
    Entry.parse(rest else "") catch _ {
      fail damage.Damaged { name, problem: "this line doesn't belong: {line}" }
    }
  })
}

// Returns the entries that can be read in a supplement, without a look at its day.
pub fn present_in(folder: io.Folder, supplement: Str) -> Set<Fingerprint> {
  contents = journal.load(folder, archive.path_of(supplement)) catch e {
    if e is damage.Damaged(_) | io.Error(io.Error { reason: :missing, .. }) { return Set() }
    fail e
  }

  Set.of(fingerprints_in(contents))
}

fn fingerprints_in(contents: Contents) -> List<Fingerprint> {
  contents.lines.map(line => fingerprint(line))
}

// Sets aside the lines that a crash tore, and records the entries that have no receipt, for the
// caller to commit. A supplement that can't be read mustn't stop today's log.
pub fn tidy(
  folder: io.Folder,
  file: Listed,
  edit chain: Chain,
  edit receipts: Receipts,
  now: Instant,
) {
  proved require file.name.ends_with(".supplement.log")

  name = archive.path_of(file.name)
  contents = journal.load(folder, name) catch e { return Log.line("can't check a supplement: {e}") }
  entries = fingerprints_in(contents)
  needs_receipts = entries.any(entry => receipts.ledger.standing(file.name, entry) != :filed)
  if not needs_receipts and contents.unreadable.is_empty() { return }

  // Another day's file, or another voyage's, is left as it is. Its receipts and its damaged lines
  // would still be reported once the right one was back.
  day = chain.link(folder, file.number) else return
  if contents.heading != heading_for(day) or file.name != archive.supplement_of(day.name) { return }

  if needs_receipts {
    // They have to be on the disk first. A file that the logger may not write has none in doubt.
    _ = Journal.resume(folder, name, contents) catch io.Error { reason: :denied, .. } {}
    receipts.record(file.name, :filed, entries, now)
  } else {
    _ = Journal.resume(folder, name, contents) catch e { Log.line("can't mend a supplement: {e}") }
  }
}

// What's known of a sealed day. `entries` has those in its file and those in its supplement.
type Shelf {
  heading: Heading,
  link: Link,
  orders: List<Order>,
  entries: Set<Entry>,
  supplement: Journal?,
  day_stat: io.Stat?,
  needs_receipt: List<Fingerprint> = [],  // what the supplement was found with, or has gained since
  is_vouched_for: Bool = false,           // if not, a day that's put back may yet disown it
}

fn Shelf.load(folder: io.Folder, take day: Sealed) -> Shelf {
  claim if succeeds { result.heading == day.heading and result.link == day.link }

  // It knows just the entries that were read, and a supplement that's there is always read.
  claim if succeeds {
    every entry: Entry {
      result.entries.has(entry)
        == (day.entries.has(entry) or (any entries_in(_, _, _) returned late { late.has(entry) }))
    }
  }

  claim if succeeds {
    io.Folder.exists returned false or (entries_in returned _ and result.supplement is not none)
  }

  Sealed { heading, link, orders, entries, .. } = take day
  day_stat = folder.stat(archive.path_of(link.name))
  var shelf = Shelf { heading, link, orders, entries: Set.of(entries), supplement: none, day_stat }
  name = archive.path_of(shelf.heading.supplement_name())
  if folder.exists(name) {
    contents = load(folder, name, shelf.link)
    shelf.entries.extend(entries_in(name, contents, shelf.link))
    shelf.supplement = Journal.resume(folder, name, contents)
    shelf.needs_receipt = fingerprints_in(contents)
  }

  shelf
}

// Whether the day's file and its supplement are still the ones that the shelf knows.
fn Shelf.is_current(self, folder: io.Folder) -> Bool {
  if @day_stat is none or folder.stat(archive.path_of(@link.name)) != @day_stat { return false }
  if @supplement is some(file) { return file.is_untouched(folder) }
  not folder.exists(archive.path_of(@heading.supplement_name()))
}

spec fn Shelf.lines(self) -> [Text] {
  if @supplement is some(file) { file.lines } else { [] }
}

// Returns false if the day already has this entry.
fn Shelf.add(edit self, entry: Entry, now: Instant) -> Bool {
  require @heading.covers(entry.at)
  proved require @heading.covers(entry.at)
  claim @heading == old @heading
  claim every other: Entry {
    @entries.has(other) == ((old @entries).has(other) or other == entry)
  }

  // The supplement gains one line, for this entry, just when neither it nor the day had the entry.
  claim result == not (old @entries).has(entry)
  claim Journal.add.calls.size == Int(result)
  claim before Journal.add(_, line) { line == (old self).line_for(entry, now) }
  claim @lines() == (old self).lines() + if result { [(old self).line_for(entry, now)] } else { [] }

  claim @needs_receipt
    == old @needs_receipt + if result { [fingerprint((old self).line_for(entry, now))] } else { [] }

  // A new supplement has its day's name and digest, and never takes the place of an old one.
  claim before Journal.new(name, heading, may_replace) {
    old @supplement is none
      and not may_replace
      and name == archive.path_of((old @heading).supplement_name())
      and heading == heading_for(old @link)
  }

  if not @entries.add(entry) { return false }
  var file = @supplement.take()
    else Journal.new(archive.path_of(@heading.supplement_name()), heading_for(@link))
  line = @line_for(entry, now)
  file.add(line)
  @needs_receipt.push(fingerprint(line))
  @supplement = file
  true
}

fn Shelf.line_for(self, entry: Entry, now: Instant) -> Text {
  zone = zone_under(@heading.zone, @orders, entry.at)
  "{utc(now)} entry {entry.line(stamp(entry.at, zone))}"
}

// A backlog keeps coming back to the same days. So this many stay in memory whatever their size,
// and more while they have no more entries in all than one very busy day.
const shelves_kept = 4
const entries_kept = 1_000_000

// `shelves` are in use until the next commit. `idle` ones are from earlier batches, oldest first,
// and someone may have changed their files since.
pub type Supplements {
  shelves: List<Shelf>,
  idle: List<Shelf>,
  search: archive.Search?,
  memory: Memory,
}
  // Two shelves for one day wouldn't know of each other's entries.
  claim every i in 0..@shelves.size, j in 0..i { @shelves[i].heading != @shelves[j].heading }

pub fn Supplements.new() -> Supplements {
  Supplements { shelves: [], idle: [], search: none, memory: Memory.new() }
}

// Returns the position of the shelf for this instant, or none if no day's file has it.
fn Supplements.find(edit self, folder: io.Folder, book: Book, at: Instant) -> Int? {
  claim if succeeds and result is some(position) {
    0 <= position < @shelves.size and @shelves[position].heading.covers(at)
  }

  if @shelves.find_where(shelf => shelf.heading.covers(at)) is some(position) { return position }
  var shelf = @take_idle(folder, book, at) else try @load(folder, book, at)
  if @search is some(search) and search.chain.vouches_for(shelf.heading.number) {
    shelf.is_vouched_for = true
  }

  @shelves.push(shelf)
  @shelves.size - 1
}

// Returns the idle shelf for this instant, unless its files have changed or are now disowned.
fn Supplements.take_idle(edit self, folder: io.Folder, book: Book, at: Instant) -> Shelf? {
  shelf = @idle.remove(try @idle.find_where(each => each.heading.covers(at)))
  if not shelf.is_current(folder) { return none }
  if shelf.is_vouched_for { return shelf }

  @begin_search(folder, book)
  edit search = @search else panic("it has just been begun")
  if search.chain.link(folder, shelf.heading.number) == shelf.link { shelf } else { none }
}

// The search lasts until the next commit, and has the chain's memory meanwhile.
fn Supplements.begin_search(edit self, folder: io.Folder, book: Book) {
  if @search is none {
    @search = archive.Search.new(folder, book, replace(edit @memory, Memory.new()))
  }
}

fn Supplements.load(edit self, folder: io.Folder, book: Book, at: Instant) -> Shelf? {
  @begin_search(folder, book)
  edit search = @search else panic("it has just been begun")
  day = try search.find(folder, book, at)
  name = day.heading.name()
  supplement = archive.path_of(day.heading.supplement_name())
  blaming(supplement, () => Shelf.load(folder, day)) catch damage {
    search.rule_out(name, damage)
    fail damage
  }
}

pub type Filing = filed(supplement: Text) | already | no_such_day

pub fn Supplements.file(
  edit self,
  folder: io.Folder,
  book: Book,
  entry: Entry,
  now: Instant,
) -> Filing {
  // The entry is offered to one day, which has its time, and the answer says what came of that.
  claim Shelf.add.calls.size <= 1
  claim before Shelf.add(shelf, added, _) { added == entry and shelf.heading.covers(entry.at) }
  claim if succeeds {
    match result {
      :filed(name) => any Shelf.add(shelf, _, _) returned true {
        name == shelf.heading.supplement_name()
      }
      :already => Shelf.add returned false
      :no_such_day => Supplements.find returned none
    }
  }

  position = @find(folder, book, entry.at) else return :no_such_day
  edit shelf = @shelves[position]
  if shelf.add(entry, now) { :filed(shelf.heading.supplement_name()) } else { :already }
}

// Whether a sealed day has this order, so that whoever gives it again can be told that it was kept.
pub fn Supplements.has_order(edit self, folder: io.Folder, book: Book, order: Order) -> Bool {
  found = @find(folder, book, order.at) catch Disowned(_) { none }
  found is some(position) and @shelves[position].orders.has(order)
}

// Makes all that was filed durable, and then records it in `receipts`, for the caller to commit.
// After a failure, start again with a new Supplements.
pub fn Supplements.commit(edit self, folder: io.Folder, edit receipts: Receipts, now: Instant) {
  // Every supplement is committed, even one whose shelf is then let go.
  claim if succeeds {
    Journal.commit.calls.size == (old @shelves).count(shelf => shelf.supplement is not none)
      and Journal.commit never failed
  }

  // Each entry that needed a receipt has one.
  claim if succeeds {
    every shelf in old @shelves, entry in shelf.needs_receipt {
      receipts.ledger.standing(shelf.heading.supplement_name(), entry) == :filed
    }
  }

  for index, edit shelf in @shelves {
    invariant every done in (old @shelves)[..index], entry in done.needs_receipt {
      receipts.ledger.standing(done.heading.supplement_name(), entry) == :filed
    }

    if edit shelf.supplement is some(file) { file.commit(folder) }
    entries = replace(edit shelf.needs_receipt, [])
    receipts.record(shelf.heading.supplement_name(), :filed, entries, now)
  }

  if @search.take() is some(search) { @memory = search.chain.memory }
  @idle.append(replace(edit @shelves, []))
  @let_go(entries_kept)
}

// The next use of this supplement reads it again, and gives a receipt to each entry that it has.
pub fn Supplements.forget(edit self, supplement: Str) {
  @idle.retain(shelf => shelf.heading.supplement_name() != supplement)
}

fn Supplements.let_go(edit self, max_entries: Int) {
  while @idle.size > shelves_kept and @idle.sum(shelf => shelf.entries.size) > max_entries {
    _ = @idle.remove(0)
  }
}
