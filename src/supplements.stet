// Late entries. Those for one sealed day go into a journal beside it, which quotes its digest.
import io
import ./archive
import ./calendar { Order, zone_under }
import ./day_file { Heading, Link, Sealed }
import ./entry { Entry }
import ./journal { Contents, Damaged, Journal }
import ./ship_time { Instant, stamp, utc }

fn heading_for(day: Link) -> Text { "supplement to {day.line()}" }

// Returns the entries in a supplement, which has to be the one for this day.
pub fn entries_in(name: Str, contents: Contents, day: Link) -> List<Entry> {
  if contents.heading != heading_for(day) {
    fail Damaged { name, problem: "it isn't linked to {day.name}" }
  }

  contents.lines.map(line => {
    (_, rest) = line.cut_text(" entry ")
    Entry.parse(rest else "") catch _ {
      fail Damaged { name, problem: "this line doesn't belong: {line}" }
    }
  })
}

// Sets aside the lines that a crash tore. Trouble with an old day mustn't stop today's log.
pub fn tidy(folder: io.Folder, name: Str) {
  _ = {
    contents = journal.load(folder, name)
    if not contents.unreadable.is_empty() { _ = Journal.resume(folder, name, contents) }
  } catch e {
    Log.line("can't check a supplement: {e}")
  }
}

// What's known of a sealed day. `entries` has those in its file and those in its supplement.
type Shelf {
  heading: Heading,
  link: Link,
  orders: List<Order>,
  entries: Set<Entry>,
  supplement: Journal?,
}

fn Shelf.load(folder: io.Folder, day: Str) -> Shelf {
  Sealed { heading, link, orders, entries, .. } = archive.load(folder, day)
  var shelf = Shelf { heading, link, orders, entries: Set.of(entries), supplement: none }
  name = archive.path_of(shelf.heading.supplement_name())
  if folder.exists(name) {
    contents = journal.load(folder, name)
    shelf.entries.extend(entries_in(name, contents, shelf.link))
    shelf.supplement = Journal.resume(folder, name, contents)
  }

  shelf
}

// Returns false if the day already has this entry.
fn Shelf.add(edit self, entry: Entry, now: Instant) -> Bool {
  require @heading.covers(entry.at)
  claim result == not (old @entries).has(entry)
  claim @entries.has(entry)

  if not @entries.add(entry) { return false }
  var file = @supplement.take()
    else Journal.new(archive.path_of(@heading.supplement_name()), heading_for(@link))
  zone = zone_under(@heading.zone, @orders, entry.at)
  file.add("{utc(now)} entry {entry.line(stamp(entry.at, zone))}")
  @supplement = file
  true
}

// Late entries come in runs for the same few days, so that many stay in memory.
const shelves_kept = 4

pub type Supplements { shelves: List<Shelf> }

pub fn Supplements.new() -> Supplements { Supplements { shelves: [] } }

// Returns the position of the shelf for this instant, or none if no day's file has it.
fn Supplements.find(edit self, folder: io.Folder, at: Instant) -> Int? {
  if @shelves.find_where(shelf => shelf.heading.covers(at)) is some(position) { return position }
  @shelves.push(Shelf.load(folder, try archive.find(folder, at)))
  @shelves.size - 1
}

pub type Filing = filed(supplement: Text) | already | no_such_day

pub fn Supplements.file(edit self, folder: io.Folder, entry: Entry, now: Instant) -> Filing {
  position = @find(folder, entry.at) else return :no_such_day
  edit shelf = @shelves[position]
  if shelf.add(entry, now) { :filed(shelf.heading.supplement_name()) } else { :already }
}

// Whether a sealed day has this order, so that whoever gives it again can be told that it was kept.
pub fn Supplements.has_order(edit self, folder: io.Folder, order: Order) -> Bool {
  @find(folder, order.at) is some(position) and @shelves[position].orders.has(order)
}

// Makes all that was filed durable. After a failure, start again with a new Supplements.
pub fn Supplements.commit(edit self, folder: io.Folder) {
  for edit shelf in @shelves {
    if edit shelf.supplement is some(file) { file.commit(folder) }
  }

  if @shelves.size > shelves_kept { @shelves.remove_range(0, @shelves.size - shelves_kept) }
}
