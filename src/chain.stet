// Which of the files in days/ are this voyage's own. open.log quotes the last sealed day, and each
// day quotes the one before, so this follows the quotes back as far as it's asked to. It reads just
// the files' two ends, unless they disagree. A day that's missing or damaged shows nothing, so the
// one before it is taken on trust.
import io
import ./archive { Listed, Outline }
import ./book { Book }
import ./day_file { Link, Number }
import ./ship_time { Instant }

// A whole file that isn't the one that the next day quotes. The days before it may have come with
// it, so no file is believed for the time before `until`.
pub data Disowned { name: Text, until: Instant }

pub Disowned is Shown {
  fn text(self) -> Text {
    "{archive.path_of(@name)}: it isn't the file that the next day quotes, "
      + "so it and the days before it may be another voyage's"
  }
}

// What a day says of the one before it. `file` is none if that needs no checking.
data Quote { link: Link, start: Instant, file: Text? }

// A file that's `certain` was reached with no gap, so no other file can tell against it. One that's
// taken `on_trust` may yet be disowned, by a later day that's put back.
pub type Ownership = certain | on_trust | stray

// What this voyage's file for a day is taken to be.
data OwnDay { link: Link, ownership: Ownership }

// How far back the quotes have been followed in one listing of the folder, and what they showed.
data Walk {
  earliest: Number,
  quote: Quote?,  // what that day says, if it can be read
  own: Map<Number, OwnDay> = Map(),
  has_gap: Bool = false,
  disowned: Disowned? = none,
  is_resumed: Bool = false,  // whether it began with quotes that an earlier walk had found
}

fn Walk.new(book: Book) -> Walk {
  quote = book.follows.map(link => Quote { link, start: book.calendar.start, file: none })
  Walk { earliest: book.number, quote }
}

// `remembered` has the quotes that were found to be true, by the days that have them. With these, a
// backlog for old days doesn't open all the later ones for each batch.
pub type Chain { days: Map<Number, List<Listed>>, walk: Walk, remembered: Map<Link, Quote> = Map() }

pub fn Chain.new(files: [Listed], book: Book) -> Chain {
  Chain { days: by_number(files), walk: Walk.new(book) }
}

fn by_number(files: [Listed]) -> Map<Number, List<Listed>> {
  files.filter(file => not file.is_supplement()).group_by(file => file.number)
}

// Goes back to the open day, with a new listing, and keeps what's remembered.
pub fn Chain.start_again(edit self, files: [Listed], book: Book) {
  @days = by_number(files)
  @walk = Walk { ..Walk.new(book), is_resumed: not @remembered.is_empty() }
}

// Returns what this voyage's file for a sealed day is taken to be, or none if nothing says.
pub fn Chain.link(edit self, folder: io.Folder, number: Number) -> Link? {
  @walk_back_to(folder, number)
  @walk.own.get(number)?.link
}

// Whose day the file with this number and link is.
pub fn Chain.ownership(edit self, folder: io.Folder, number: Number, link: Link) -> Ownership {
  @walk_back_to(folder, number)
  if @walk.own.get(number) is some(own) and own.link == link { own.ownership } else { :stray }
}

// Fails if this instant's day is disowned, or comes before one that is.
pub fn Chain.check(edit self, folder: io.Folder, book: Book, at: Instant) {
  // What's remembered from an earlier walk can't show that a file has been replaced since.
  if @walk.is_resumed {
    @remembered.clear()
    @walk = Walk.new(book)
  }

  @walk_back_to(folder, 1)
  if @walk.disowned is some(day) and at < day.until { fail day }
}

fn Chain.walk_back_to(edit self, folder: io.Folder, number: Number) {
  while @walk.earliest > number and @walk.disowned is none { @step_back(folder) }
}

fn Chain.step_back(edit self, folder: io.Folder) {
  @walk.earliest -= 1
  var quote = @walk.quote.take()
  if quote is some(quoted) and @remembered.get(quoted.link) is some(known) {
    @walk.quote = known
    return @confirm(quoted)
  }

  // Where the two disagree, either file may merely have been edited.
  var found = @file_for(folder, @walk.earliest, quote?.link)
  if quote is some(quoted) and found is some((name, outline)) and outline.link != quoted.link {
    if not archive.is_whole(folder, name) {
      found = none
    } else if quoted.file is some(next) and not archive.is_whole(folder, next) {
      quote = none
    } else {
      @walk.disowned = Disowned { name, until: quoted.start }
      return
    }
  }

  (name, outline) = found else return @walk.trust(quote?.link)
  if quote is some(quoted) { @confirm(quoted) } else { @walk.trust(outline.link) }
  @walk.quote = outline.heading.follows.map(link => {
    Quote { link, start: outline.heading.start, file: name }
  })
}

// The earliest day is the one that the next day quotes.
fn Chain.confirm(edit self, quote: Quote) {
  ownership: Ownership = if @walk.has_gap { :on_trust } else { :certain }
  @walk.own[@walk.earliest] = OwnDay { link: quote.link, ownership }
  if quote.file is not none and @walk.own.get(@walk.earliest + 1) is some(next) {
    @remembered[next.link] = Quote { ..quote, file: none }
  }
}

// The earliest day's file or its quote is missing, so this goes by whichever is left.
fn Walk.trust(edit self, take link: Link?) {
  @has_gap = true
  if take link is some(left) {
    @own[@earliest] = OwnDay { link: left, ownership: :on_trust }
  }
}

// A stray file may have the same number as the day's own.
fn Chain.file_for(self, folder: io.Folder, number: Number, quoted: Link?) -> (Text, Outline)? {
  files = try @days.get(number)
  found = files.filter_map(file => (copy file.name, try archive.outline_of(folder, file)))
  found.first_where(((_, outline)) => outline.link == quoted) else found.first()
}
