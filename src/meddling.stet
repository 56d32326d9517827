// What's set aside when someone has changed open.log under a running logger. The file is then
// written anew from memory, so a line that may say anything else has to be kept for a person.
import ./book { Book }
import ./journal { Journal, Unreadable }
import ./open_file { parse_heading, parse_record }
import ./order_trail { OrderTrail }

// Returns the lines that fail their checksums, and those that the logger can't account for. `found`
// is what someone has left in the place of `file`.
pub fn lines_to_set_aside(
  found: [u8],
  file: Journal,
  take book: Book,
  take trail: OrderTrail,
) -> List<Unreadable> {
  // An older copy may have another heading, and the checksums that go with it.
  its_heading = journal.checked("", found.cut('\n').0) else file.heading
  var known = Known { book, trail }, set_aside = List<Unreadable>()
  for raw in found.split('\n') {
    line = journal.checked(its_heading, raw) else journal.checked("", raw)
    is_own = line is some(text) and known.account_for(text)
    if not is_own and not raw.is_empty() {
      set_aside.push(Unreadable { raw: copy raw, flaw: :damaged })
    }
  }

  set_aside
}

// A copy of what the logger knows, which changes as the lines are gone through.
data Known { book: Book, trail: OrderTrail }

// Returns whether the logger has had this line, or it would change nothing. Someone else's change
// is applied, so that a later line which undoes it is set aside too.
fn Known.account_for(edit self, line: Str) -> Bool {
  (_, record) = parse_record(line) else return parse_heading(line)?.number == @book.number
  match record {
    :change(change) | :offline(change) =>
      @trail.cross_off(change) or @book.apply(change) is :already
    :down(outage) => @book.outages.has(outage)
    :running | :stopped | :closing => true
  }
}
