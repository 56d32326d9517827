// Which of the files in days/ are this voyage's own. open.log quotes the last sealed day, and each
// day quotes the one before, so this follows the quotes back as far as it's asked to. It reads just
// the files' two ends, unless they disagree. A day that's missing or damaged shows nothing, so the
// one before it is taken on trust.
import io
import ./archive { Listed, Outline }
import ./book { Book }
import ./day_file { Link, Number }
import ./ship_time { Instant }

// A whole file that isn't the one that the next day quotes. The days before it may have come with
// it, so no file is believed for the time before `until`.
pub data Disowned { name: Text, until: Instant }

pub Disowned is Shown {
  fn text(self) -> Text {
    "{archive.path_of(@name)}: it isn't the file that the next day quotes, "
      + "so it and the days before it may be another voyage's"
  }
}

// What a day says of the one before it. `file` is none if that needs no checking.
data Quote { link: Link, start: Instant, file: Text? }

// The quotes that were found to be true, by the days that have them. With these, a backlog
// for old days doesn't open all the later ones for each batch.
pub type Memory { quotes: Map<Link, Quote> }

pub fn Memory.new() -> Memory { Memory { quotes: Map() } }

pub type Chain {
  days: Map<Number, List<Listed>>,
  earliest: Number,  // the day that it's been followed back to
  quote: Quote?,     // what that day says, if it can be read
  links: Map<Number, Link> = Map(),
  vouched_from: Number,  // from this day on, none is taken on trust
  disowned: Disowned? = none,
  pub memory: Memory,
  pub readonly is_fresh: Bool,  // whether it goes only by the files as they are now
}

pub fn Chain.new(files: [Listed], book: Book, take memory: Memory = Memory.new()) -> Chain {
  Chain {
    is_fresh: memory.quotes.is_empty(),
    memory,
    days: files.filter(file => not file.is_supplement()).group_by(file => file.number),
    earliest: book.number,
    quote: book.follows.map(link => Quote { link, start: book.calendar.start, file: none }),
    vouched_from: book.number,
  }
}

// Returns what this voyage's file for a sealed day is taken to be, or none if nothing says.
pub fn Chain.link(edit self, folder: io.Folder, number: Number) -> Link? {
  while @earliest > number and @disowned is none { @step_back(folder) }
  @links.get(number)
}

// Whether a day that has a link was reached with no gap, so that no other file can tell against it.
pub fn Chain.vouches_for(self, number: Number) -> Bool { number >= @vouched_from }

// Fails if this instant's day is disowned, or comes before one that is.
pub fn Chain.check(edit self, folder: io.Folder, at: Instant) {
  require @is_fresh

  _ = @link(folder, 1)
  if @disowned is some(day) and at < day.until { fail day }
}

fn Chain.step_back(edit self, folder: io.Folder) {
  @earliest -= 1
  var quote = @quote.take()
  if quote is some(quoted) and @memory.quotes.get(quoted.link) is some(known) {
    @quote = known
    return @confirm(quoted)
  }

  // Where the two disagree, either file may merely have been edited.
  var found = @file_for(folder, @earliest, quote?.link)
  if quote is some(quoted) and found is some((name, outline)) and outline.link != quoted.link {
    if not archive.is_whole(folder, name) {
      found = none
    } else if quoted.file is some(next) and not archive.is_whole(folder, next) {
      quote = none
    } else {
      @disowned = Disowned { name, until: quoted.start }
      return
    }
  }

  (name, outline) = found else {
    if quote is some(quoted) { @links[@earliest] = quoted.link }
    return
  }

  if quote is some(quoted) { @confirm(quoted) } else { @links[@earliest] = outline.link }
  @quote = outline.heading.follows.map(link => {
    Quote { link, start: outline.heading.start, file: name }
  })
}

// The earliest day is the one that the next day quotes.
fn Chain.confirm(edit self, quote: Quote) {
  @links[@earliest] = quote.link
  if @vouched_from == @earliest + 1 { @vouched_from = @earliest }
  if quote.file is not none and @links.get(@earliest + 1) is some(next) {
    @memory.quotes[next] = Quote { ..quote, file: none }
  }
}

// A stray file may have the same number as the day's own.
fn Chain.file_for(self, folder: io.Folder, number: Number, quoted: Link?) -> (Text, Outline)? {
  files = try @days.get(number)
  found = files.filter_map(file => (copy file.name, try archive.outline_of(folder, file)))
  found.first_where(((_, outline)) => outline.link == quoted) else found.first()
}
