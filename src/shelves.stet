// Files late entries in their supplements. Each sealed day that gets one is kept in memory, on a
// shelf, so that a backlog doesn't read the day again for each batch.
import io
import ./archive
import ./book { Book }
import ./calendar { Order, zone_under }
import ./chain { Ownership }
import ./damage { blaming }
import ./day_file { Heading, Link, Sealed }
import ./entry { Entry }
import ./journal { Journal }
import ./quotes { Disowned }
import ./receipts { Fingerprint, Receipts }
import ./search { Search }
import ./ship_time { Instant }
import ./supplements { entries_in, fingerprint, fingerprints_in, heading_for }

// What's known of a sealed day. `entries` has those in its file and those in its supplement.
type Shelf {
  heading: Heading,
  link: Link,
  orders: List<Order>,
  entries: Set<Entry>,
  supplement: Journal?,
  day_stat: io.Stat?,
  ownership: Ownership,
  needs_receipt: List<Fingerprint> = [],  // what the supplement was found with, or has gained since
}

fn Shelf.load(folder: io.Folder, take day: Sealed, ownership: Ownership) -> Shelf {
  claim if succeeds { result.heading == day.heading and result.link == day.link }

  // It knows just the entries that were read, and a supplement that's there is always read.
  claim if succeeds {
    every entry: Entry {
      result.entries.has(entry)
        == (day.entries.has(entry) or (any entries_in(_, _, _) returned late { late.has(entry) }))
    }
  }

  claim if succeeds {
    io.Folder.exists returned false or (entries_in returned _ and result.supplement is not none)
  }

  Sealed { heading, link, orders, entries, .. } = take day
  day_stat = folder.stat(archive.path_of(link.name))
  var shelf = Shelf {
    heading,
    link,
    orders,
    entries: Set.of(entries),
    supplement: none,
    day_stat,
    ownership,
  }

  name = archive.path_of(shelf.heading.supplement_name())
  if folder.exists(name) {
    contents = supplements.load(folder, name, shelf.link)
    shelf.entries.extend(entries_in(name, contents, shelf.link))
    shelf.supplement = Journal.resume(folder, name, contents)
    shelf.needs_receipt = fingerprints_in(contents)
  }

  shelf
}

// Whether the day's file and its supplement are still the ones that the shelf knows.
fn Shelf.is_current(self, folder: io.Folder) -> Bool {
  if @day_stat is none or folder.stat(archive.path_of(@link.name)) != @day_stat { return false }
  if @supplement is some(file) { return file.is_untouched(folder) }
  not folder.exists(archive.path_of(@heading.supplement_name()))
}

spec fn Shelf.lines(self) -> [Text] {
  if @supplement is some(file) { file.lines } else { [] }
}

// Returns false if the day already has this entry.
fn Shelf.add(edit self, entry: Entry, now: Instant) -> Bool {
  require @heading.covers(entry.at)
  proved require @heading.covers(entry.at)
  claim @heading == old @heading
  claim every other: Entry {
    @entries.has(other) == ((old @entries).has(other) or other == entry)
  }

  // The supplement gains one line, for this entry, just when neither it nor the day had the entry.
  claim result == not (old @entries).has(entry)
  claim Journal.add.calls.size == Int(result)
  claim before Journal.add(_, line) { line == (old self).line_for(entry, now) }
  claim @lines() == (old self).lines() + if result { [(old self).line_for(entry, now)] } else { [] }

  claim @needs_receipt
    == old @needs_receipt + if result { [fingerprint((old self).line_for(entry, now))] } else { [] }

  // A new supplement has its day's name and digest, and never takes the place of an old one.
  claim before Journal.new(name, heading, may_replace) {
    old @supplement is none
      and not may_replace
      and name == archive.path_of((old @heading).supplement_name())
      and heading == heading_for(old @link)
  }

  if not @entries.add(entry) { return false }
  var file = @supplement.take()
    else Journal.new(archive.path_of(@heading.supplement_name()), heading_for(@link))
  line = @line_for(entry, now)
  file.add(line)
  @needs_receipt.push(fingerprint(line))
  @supplement = file
  true
}

fn Shelf.line_for(self, entry: Entry, now: Instant) -> Text {
  supplements.line_for(entry, zone_under(@heading.zone, @orders, entry.at), now)
}

// A backlog keeps coming back to the same days. So this many stay in memory whatever their size,
// and more while they have no more entries in all than one very busy day.
const shelves_kept = 4
const entries_kept = 1_000_000

// A shelf is `in_use` until the next commit. `idle` ones are from earlier batches, oldest first,
// and someone may have changed their files since.
pub type Shelves { in_use: List<Shelf>, idle: List<Shelf>, search: Search }
  // Two shelves for one day wouldn't know of each other's entries.
  claim every i in 0..@in_use.size, j in 0..i { @in_use[i].heading != @in_use[j].heading }

pub fn Shelves.new(book: Book) -> Shelves {
  Shelves { in_use: [], idle: [], search: Search.new(book) }
}

// Returns the position of the shelf for this instant, or none if no day's file has it.
fn Shelves.find(edit self, folder: io.Folder, book: Book, at: Instant) -> Int? {
  claim if succeeds and result is some(position) {
    0 <= position < @in_use.size and @in_use[position].heading.covers(at)
  }

  if @in_use.find_where(shelf => shelf.heading.covers(at)) is some(position) { return position }
  shelf = @take_idle(folder, book, at) else try @load(folder, book, at)
  @in_use.push(shelf)
  @in_use.size - 1
}

// Returns the idle shelf for this instant, unless its files have changed or are now disowned.
fn Shelves.take_idle(edit self, folder: io.Folder, book: Book, at: Instant) -> Shelf? {
  var shelf = @idle.remove(try @idle.find_where(each => each.heading.covers(at)))
  if not shelf.is_current(folder) { return none }
  if shelf.ownership is :on_trust {
    shelf.ownership = @search.ownership(folder, book, shelf.heading.number, shelf.link)
  }

  if shelf.ownership is :stray { none } else { shelf }
}

fn Shelves.load(edit self, folder: io.Folder, book: Book, at: Instant) -> Shelf? {
  (day, ownership) = try @search.find(folder, book, at)
  name = day.heading.name()
  supplement = archive.path_of(day.heading.supplement_name())
  blaming(supplement, () => Shelf.load(folder, day, ownership)) catch damage {
    @search.rule_out(name, damage)
    fail damage
  }
}

pub type Filing = filed(supplement: Text) | already | no_such_day

pub fn Shelves.file(
  edit self,
  folder: io.Folder,
  book: Book,
  entry: Entry,
  now: Instant,
) -> Filing {
  // The entry is offered to one day, which has its time, and the answer says what came of that.
  claim Shelf.add.calls.size <= 1
  claim before Shelf.add(shelf, added, _) { added == entry and shelf.heading.covers(entry.at) }
  claim if succeeds {
    match result {
      :filed(name) => any Shelf.add(shelf, _, _) returned true {
        name == shelf.heading.supplement_name()
      }
      :already => Shelf.add returned false
      :no_such_day => Shelves.find returned none
    }
  }

  position = @find(folder, book, entry.at) else return :no_such_day
  edit shelf = @in_use[position]
  if shelf.add(entry, now) { :filed(shelf.heading.supplement_name()) } else { :already }
}

// Whether a sealed day has this order, so that whoever gives it again can be told that it was kept.
pub fn Shelves.has_order(edit self, folder: io.Folder, book: Book, order: Order) -> Bool {
  found = @find(folder, book, order.at) catch Disowned(_) { none }
  found is some(position) and @in_use[position].orders.has(order)
}

// Makes all that was filed durable, and then records it in `receipts`, for the caller to commit.
// After a failure, start again with a new Shelves.
pub fn Shelves.commit(edit self, folder: io.Folder, edit receipts: Receipts, now: Instant) {
  // Every supplement is committed, even one whose shelf is then let go.
  claim if succeeds {
    Journal.commit.calls.size == (old @in_use).count(shelf => shelf.supplement is not none)
      and Journal.commit never failed
  }

  // Each entry that needed a receipt has one.
  claim if succeeds {
    every shelf in old @in_use, entry in shelf.needs_receipt {
      receipts.ledger.standing(shelf.heading.supplement_name(), entry) == :filed
    }
  }

  for index, edit shelf in @in_use {
    invariant every done in (old @in_use)[..index], entry in done.needs_receipt {
      receipts.ledger.standing(done.heading.supplement_name(), entry) == :filed
    }

    if edit shelf.supplement is some(file) { file.commit(folder) }
    entries = replace(edit shelf.needs_receipt, [])
    receipts.record(shelf.heading.supplement_name(), :filed, entries, now)
  }

  @search.end_batch()
  @idle.append(replace(edit @in_use, []))
  @let_go(entries_kept)
}

// The next use of this supplement reads it again, and gives a receipt to each entry that it has.
pub fn Shelves.forget(edit self, supplement: Str) {
  @idle.retain(shelf => shelf.heading.supplement_name() != supplement)
}

fn Shelves.let_go(edit self, max_entries: Int) {
  while @idle.size > shelves_kept and @idle.sum(shelf => shelf.entries.size) > max_entries {
    _ = @idle.remove(0)
  }
}
