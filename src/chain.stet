// Follows the quotes back from open.log for the logger, as far as it's asked to. A day that's
// missing or damaged shows nothing, so the one before it is taken on trust.
import io
import ./archive { Listed, Outline }
import ./book { Book }
import ./day_file { Link, Number }
import ./quotes { Disowned, Quote }
import ./ship_time { Instant }

// A file that's `certain` was reached with no gap, so no other file can tell against it. One that's
// taken `on_trust` may yet be disowned, by a later day that's put back.
pub type Ownership = certain | on_trust | stray

// What this voyage's file for a day is taken to be.
data OwnDay { link: Link, ownership: Ownership }

// How far back the quotes have been followed in one listing of the folder, and what they showed.
data Walk {
  earliest: Number,
  quote: Quote?,  // what that day says, if it can be read
  own: Map<Number, OwnDay> = Map(),
  has_gap: Bool = false,
  disowned: Disowned? = none,
  is_resumed: Bool = false,  // whether it began with quotes that an earlier walk had found
}

fn Walk.new(book: Book) -> Walk {
  Walk { earliest: book.number, quote: Quote.by_open_day(book) }
}

// `remembered` has the quotes that were found to be true, by the days that have them. With these, a
// backlog for old days doesn't open all the later ones for each batch.
pub type Chain {
  files: Map<Number, List<Listed>>,
  walk: Walk,
  remembered: Map<Link, Quote> = Map(),
}

pub fn Chain.new(files: [Listed], book: Book) -> Chain {
  Chain { files: files.group_by(file => file.number), walk: Walk.new(book) }
}

// Goes back to the open day, with a new listing, and keeps what's remembered.
pub fn Chain.start_again(edit self, files: [Listed], book: Book) {
  @files = files.group_by(file => file.number)
  @walk = Walk { ..Walk.new(book), is_resumed: not @remembered.is_empty() }
}

// Returns what this voyage's file for a sealed day is taken to be, or none if nothing says.
pub fn Chain.link(edit self, folder: io.Folder, number: Number) -> Link? {
  @walk_back_to(folder, number)
  @walk.own.get(number)?.link
}

// Whose day the file with this number and link is.
pub fn Chain.ownership(edit self, folder: io.Folder, number: Number, link: Link) -> Ownership {
  @walk_back_to(folder, number)
  if @walk.own.get(number) is some(own) and own.link == link { own.ownership } else { :stray }
}

// Fails if this instant's day is disowned, or comes before one that is.
pub fn Chain.check(edit self, folder: io.Folder, book: Book, at: Instant) {
  // What's remembered from an earlier walk can't show that a file has been replaced since.
  if @walk.is_resumed {
    @remembered.clear()
    @walk = Walk.new(book)
  }

  @walk_back_to(folder, 1)
  if @walk.disowned is some(day) and at < day.until { fail day }
}

fn Chain.walk_back_to(edit self, folder: io.Folder, number: Number) {
  while @walk.earliest > number and @walk.disowned is none { @step_back(folder) }
}

fn Chain.step_back(edit self, folder: io.Folder) {
  @walk.earliest -= 1
  quote = @walk.quote.take() else return @walk.trust_file(@choose_file(folder, none))
  quoted = quote.link else return @walk.trust_file(@choose_file(folder, none))
  if @remembered.get(quoted) is some(its_quote) { return @confirm(quote, quoted, its_quote) }
  day = @choose_file(folder, quoted) else return @walk.trust_quote(quoted)
  if day.link == quoted { return @confirm(quote, quoted, Quote.by_sealed_day(day)) }

  match quote.settle(folder, day) {
    :day_was_edited => @walk.trust_quote(quoted)
    :quote_was_edited => @walk.trust_file(day)
    :disowned(disowned) => @walk.disowned = disowned
  }
}

fn Chain.choose_file(self, folder: io.Folder, quoted: Link?) -> Outline? {
  days = (try @files.get(@walk.earliest)).filter(file => not file.is_supplement())
  quotes.choose(days.filter_map(file => archive.outline_of(folder, file)), quoted)
}

// The earliest day has the link that the next day's quote gives, so the walk goes on by its own.
fn Chain.confirm(edit self, quote: Quote, link: Link, take its_quote: Quote) {
  ownership: Ownership = if @walk.has_gap { :on_trust } else { :certain }
  @walk.own[@walk.earliest] = OwnDay { link, ownership }
  @walk.quote = its_quote
  if quote.file is not none and @walk.own.get(@walk.earliest + 1) is some(next) {
    @remembered[next.link] = Quote { ..quote, file: none }
  }
}

// No quote can be had for the earliest day, so its file is believed, if it has one.
fn Walk.trust_file(edit self, file: Outline?) {
  @has_gap = true
  day = file else return
  @own[@earliest] = OwnDay { link: day.link, ownership: :on_trust }
  @quote = Quote.by_sealed_day(day)
}

// The earliest day's file is missing or edited. Its supplement can still be told by the quote.
fn Walk.trust_quote(edit self, link: Link) {
  @has_gap = true
  @own[@earliest] = OwnDay { link, ownership: :on_trust }
}
