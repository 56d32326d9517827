// The journal that says which entries each supplement has to have. It has a receipt for each entry,
// since a count couldn't tell a lost entry that's sent again from a new one.
import io
import ./damage { Damaged }
import ./journal { Contents, Journal, Unreadable }
import ./ship_time { Instant, utc }

pub const name = "receipts.log"
const heading = "receipts for late entries"

// `supplements.fingerprint` gives an entry's.
pub type Fingerprint = Int where 0 <= it < 1 << 60

// An entry is `filed` once it's durable in its supplement, until a person accepts that it's `lost`.
pub type Standing = filed | lost

// What the receipts say, by the supplements' names.
pub type Ledger { standings: Map<Text, Map<Fingerprint, Standing>> }

pub fn Ledger.new() -> Ledger { Ledger { standings: Map() } }

pub fn Ledger.has(self, supplement: Str) -> Bool { @standings.has(supplement) }

pub fn Ledger.supplements(self) -> List<Text> { @standings.keys() }

pub fn Ledger.standing(self, supplement: Str, entry: Fingerprint) -> Standing? {
  try (try @standings.get(supplement)).get(entry)
}

// Where an entry stands among a supplement's, in the order that they were first filed.
pub fn Ledger.position(self, supplement: Str, entry: Fingerprint) -> Int? {
  (try @standings.get(supplement)).position(entry)
}

// Returns the entries with this standing that aren't `present`.
pub fn Ledger.absent(
  self,
  supplement: Str,
  standing: Standing,
  present: Set<Fingerprint>,
) -> List<Fingerprint> {
  claim every entry: Fingerprint {
    result.has(entry) == (@standing(supplement, entry) == standing and not present.has(entry))
  }

  standings = @standings.get(supplement) else return []
  standings.filter((entry, its) => its == standing and not present.has(entry)).keys()
}

fn Ledger.set(edit self, supplement: Str, standing: Standing, entries: [Fingerprint]) {
  claim every other: Text, entry: Fingerprint {
    @standing(other, entry)
      == if other == supplement and entries.has(entry) {
        some(standing)
      } else {
        (old self).standing(other, entry)
      }
  }

  edit standings = @standings.get_or_insert(supplement, Map())
  spec before = standings
  for index, entry in entries {
    invariant every each: Fingerprint {
      standings.get(each)
        == if entries[..index].has(each) { some(standing) } else { before.get(each) }
    }

    standings[entry] = standing
  }
}

// A line is TIME STANDING SUPPLEMENT FINGERPRINT...
fn parse_line(line: Str) -> (Standing, Str, List<Fingerprint>)? {
  words = line.split(' ').list()
  [_, standing, supplement, ..] = words else return none
  var entries = List<Fingerprint>()
  for word in words[3..] { entries.push(try Fingerprint.of(try word.parse_digits(16))) }
  (try Standing.from_name(standing), supplement, entries)
}

pub data Found { contents: Contents, ledger: Ledger }

// The file may be there already, if a crash cut an earlier `begin` short.
pub fn begin(folder: io.Folder) {
  if not folder.exists(name) {
    var file = Journal.new(name, heading)
    file.commit(folder)
  } else if not journal.is_blank(folder, name, heading) {
    fail Damaged { name, problem: "it's in the way of the voyage's own, so move or rename it" }
  }
}

pub fn load(folder: io.Folder, is_needed: Bool = true) -> Found {
  contents = load_contents(folder, is_needed)
  Found { ledger: Ledger.of(contents.lines), contents }
}

// The file is needed, unless the folder is from before there were receipts or they're in memory.
pub fn load_contents(folder: io.Folder, is_needed: Bool) -> Contents {
  contents = journal.load(folder, name) catch io.Error { reason: :missing, .. } {
    if is_needed { fail Damaged { name, problem: "it's missing" } }
    Contents { heading }
  }

  if contents.heading != heading { fail Damaged { name, problem: "it's another file" } }
  contents
}

pub fn Ledger.of(lines: [Text]) -> Ledger {
  var ledger = Ledger.new()
  for line in lines {
    (standing, supplement, entries) = parse_line(line) else fail out_of_place(line)
    ledger.set(supplement, standing, entries)
  }

  ledger
}

// Sorts the lines by supplement, for a reader that needs the ledger of only one at a time.
pub fn by_supplement(take lines: List<Text>) -> Map<Text, List<Text>> {
  var sorted = Map<Text, List<Text>>()
  for line in take lines {
    supplement = copy (parse_line(line) else fail out_of_place(line)).1
    sorted.get_or_insert(supplement, []).push(line)
  }

  sorted
}

fn out_of_place(line: Str) -> Damaged {
  Damaged { name, problem: "this line doesn't belong: {line}" }
}

// After any failure this may be ahead of the disk, so drop it and open the file again.
pub type Receipts { pub readonly ledger: Ledger, file: Journal }

pub fn Receipts.open(folder: io.Folder, is_needed: Bool = true) -> Receipts {
  var receipts = Receipts.take_up(folder, is_needed)
  receipts.file.commit(folder)
  receipts
}

// Returns what can be read of the file, to be written anew at the next commit. One that's ruined or
// gone mustn't stop today's log, so word of it is set aside, and `verify` reports it there.
fn Receipts.take_up(folder: io.Folder, is_needed: Bool) -> Receipts {
  found = load(folder, is_needed) catch Damaged(damage) {
    remains = folder.read(name) catch io.Error { reason: :missing, .. } { [] }
    text = concat([if is_needed { damage.problem } else { "" }, "\n", remains])
    lines = text.split('\n').filter(raw => not raw.is_empty())
    unreadable = lines.map(raw => Unreadable { raw: copy raw, flaw: :damaged })
    Found { contents: Contents { heading, unreadable }, ledger: Ledger.new() }
  }

  journal.set_aside(folder, name, found.contents.unreadable)
  var file = Journal.new(name, heading, may_replace: true)
  for line in found.contents.lines { file.add(line) }
  Receipts { ledger: take found.ledger, file }
}

// Gives these entries this standing, and adds a line for those that didn't have it.
pub fn Receipts.record(
  edit self,
  supplement: Str,
  standing: Standing,
  entries: [Fingerprint],
  now: Instant,
) {
  claim every other: Text, entry: Fingerprint {
    @ledger.standing(other, entry)
      == if other == supplement and entries.has(entry) {
        some(standing)
      } else {
        (old @ledger).standing(other, entry)
      }
  }

  news = entries.filter(entry => @ledger.standing(supplement, entry) != standing)
  if news.is_empty() { return }

  @file.add("{utc(now)} {standing.name} {supplement} {news.map(entry => entry.hex(15)).join(" ")}")
  @ledger.set(supplement, standing, news)
}

// Makes all that was recorded durable. If someone has changed the file, it's written anew with both
// what it has now and what's in memory.
pub fn Receipts.commit(edit self, folder: io.Folder, now: Instant) {
  claim if succeeds { Journal.commit returned _ and @file.is_saved() }

  @file.commit(folder) catch io.Error { reason: :changed, .. } {
    var mended = Receipts.take_up(folder, is_needed: false)
    for supplement in @ledger.supplements() {
      for standing in Standing.all {
        mended.record(supplement, standing, @ledger.absent(supplement, standing, Set()), now)
      }
    }

    mended.file.commit(folder)
    self = mended
    Log.line("someone changed {name}, so it was mended from memory")
  }
}
