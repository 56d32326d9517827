// Finds the sealed day that a late entry is for.
import io
import ./archive { Listed, path_of }
import ./book { Book }
import ./calendar { Calendar }
import ./chain { Chain, Ownership }
import ./damage { Damaged, blaming }
import ./day_file { Link, Number, Sealed }
import ./ship_time { Instant, date_at }

// A day begins and ends within 14 hours of its date in UTC, since no zone is further off.
fn could_have(date: Int, at: Instant) -> Bool { (date - date_at(at, 0)).abs() <= 1 }

// Whatever was ordered, a search doesn't pass over the day that has an instant because of its date.
pub proof fn no_day_is_passed_over(calendar: Calendar, at: Instant) {
  claim if calendar.start <= at < calendar.end() { could_have(calendar.date(), at) }
}

// For each batch of changes, the folder is listed at most once and a damaged day is read at most
// once, however many entries are for it. Only the chain lasts from one batch to the next.
pub type Search {
  chain: Chain,
  is_listed: Bool = false,
  days: List<Listed> = [],
  damage: Map<Text, Damaged> = Map(),
}

pub fn Search.new(book: Book) -> Search { Search { chain: Chain.new([], book) } }

fn Search.list_once(edit self, folder: io.Folder, book: Book) {
  if @is_listed { return }
  files = archive.list(folder) catch e {
    // The folder that comes back may be another, so nothing is remembered of this one.
    self = Search.new(book)
    fail e
  }

  @days = files.filter(file => not file.is_supplement())
  @chain.start_again(@days, book)
  @is_listed = true
}

// Someone may change the files before the next batch.
pub fn Search.end_batch(edit self) {
  @is_listed = false
  @damage.clear()
}

pub fn Search.ownership(
  edit self,
  folder: io.Folder,
  book: Book,
  number: Number,
  link: Link,
) -> Ownership {
  @list_once(folder, book)
  @chain.ownership(folder, number, link)
}

// Notes why the day with this name can't take late entries.
pub fn Search.rule_out(edit self, name: Str, damage: Damaged) { @damage[name] = damage }

// Returns this voyage's day that has this instant. Trouble with a file is reported only if no other
// has it.
pub fn Search.find(edit self, folder: io.Folder, book: Book, at: Instant) -> (Sealed, Ownership)? {
  claim if succeeds and result is some((day, _)) { day.heading.covers(at) }

  @list_once(folder, book)
  var trouble: Damaged? = none
  for file in @days {
    if not could_have(file.date.day_number(), at) { continue }
    found = blaming(path_of(file.name), () => {
      load_if_it_has(folder, file.name, at, @damage.get(file.name))
    }) catch damage {
      @damage[file.name] = damage
      trouble = damage
      continue
    }

    day = take found else continue
    ownership = @chain.ownership(folder, day.heading.number, day.link)
    if ownership is not :stray { return (day, ownership) }
    stray = Damaged { name: path_of(file.name), problem: "the later days don't lead back to it" }

    @damage[file.name] = stray
    trouble = stray
  }

  // Another voyage's day may be shorter, and leave this instant with no file.
  @chain.check(folder, book, at)
  if trouble is some(damage) { fail damage }
  none
}

// A day's file may be large, so this looks at its heading first.
fn load_if_it_has(folder: io.Folder, name: Str, at: Instant, known: read Damaged?) -> Sealed? {
  if not (try archive.heading_of(folder, name)).covers(at) { return none }
  if known is some(damage) { fail damage }

  // Someone may have replaced the file between the two reads.
  day = archive.load(folder, name)
  if day.heading.covers(at) { day } else { none }
}
