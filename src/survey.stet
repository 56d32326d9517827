// Finds where each sealed day lies, for `read`, without reading its entries. It goes by the rules
// in quotes.stet, as the logger's chain does. But the logger only has to keep entries out of the
// wrong file, while `read` has to name all damage and skip no day that's asked for. So:
// - The chain goes back only to the day that's wanted, and stops at one that's disowned. This gives
//   every day a place.
// - The chain passes over a file that has no outline, and follows one that's been renamed. This
//   prefers a file that has its own name, and settles for any, so as to report it.
// - The chain compares only links. This skips days by their times, so it compares those too, and
//   checks in full a day whose neighbor can't bear it out.
// - The day after a disowned one is this voyage's, so it takes entries. But the link between them
//   is broken, and this reports that of both.
import io
import ./archive { Listed, Outline }
import ./damage { Damaged }
import ./day_file { Link, Number }
import ./quotes { Disowned, Quote }
import ./request { Reach, Span, all_time }

// A sealed day, whose file may be missing or damaged.
pub data Place {
  number: Number,
  files: List<Listed>,  // all that have its number
  file: Text?,          // the one that's taken for the day's own
  outline: Outline?,
  quoted: Link? = none,  // what the next day says that file is
  reach: Reach,
  broken_links: List<Damaged> = [],
  disowned_after: Text? = none,  // a later day's file that isn't the one quoted for it
}

// Returns a place for each day up to `last`. `after` is from the day that follows them.
pub fn places(folder: io.Folder, files: [Listed], last: Int, after: Quote?) -> List<Place> {
  var found = find_files(folder, files, last, after?.link), disowned: (Size, Disowned)? = none
  for index in 0..found.size {
    quote = quote_for(found, index, after)
    if check_link(folder, edit found[index..min(index + 2, found.size)], quote) is some(day) {
      disowned = (index, day)
    }
  }

  // This comes after all the checks, since a day that has lost its outline quotes nothing.
  for index in 0..found.size { found[index].quoted = quote_for(found, index, after)?.link }

  set_reaches(edit found, after)
  if disowned is some((index, day)) { disown(edit found, index, day) }
  found
}

// Goes from the last day back, since each says which file to choose for the one before.
fn find_files(folder: io.Folder, files: [Listed], last: Int, take last_link: Link?) -> List<Place> {
  by_number = files.group_by(file => file.number)
  var found = List<Place>(), quoted = last_link
  for number in reverse 1..=last {
    place = Place.find(folder, number, by_number.get(number) else [], quoted)
    quoted = place.outline?.heading.follows
    found.push(place)
  }

  found.reverse()
  found
}

fn Place.find(folder: io.Folder, number: Number, files: [Listed], quoted: Link?) -> Place {
  days = files.filter(file => not file.is_supplement())
  outlines = days.filter_map(file => archive.outline_of(folder, file))
  own = quotes.choose(outlines.filter(day => day.file == day.link.name), quoted)?.file
    else days.first()?.name
  outline = outlines.first_where(day => day.file == own)
  reach = Reach { first: number, last: number, time: all_time }
  Place { number, files: copy files, file: own, outline, reach }
}

fn quote_for(found: [Place], index: Size, after: Quote?) -> Quote? {
  next = found.get(index + 1) else return after
  Quote.by_sealed_day(try next.outline)
}

// Drops any outline that turns out to be of an edited file. `pair` has a day, and then the one that
// quotes it if that's sealed too. Returns the day if it's disowned.
fn check_link(folder: io.Folder, edit pair: [Place], next: Quote?) -> Disowned? {
  (some(day), some(quote)) = (pair[0].outline, next) else {
    check_in_full(folder, edit pair)
    return none
  }

  mismatches = quote.mismatches(day)
  if mismatches.is_empty() { return none }

  match quote.settle(folder, day) {
    :day_was_edited => {
      pair[0].outline = none
      check_in_full(folder, edit pair[1..])
    }
    :quote_was_edited => pair[1].outline = none
    :disowned(disowned) => {
      for edit place in pair { place.broken_links.extend(mismatches) }
      return disowned
    }
  }

  none
}

// Drops each outline that its whole file doesn't bear out. One that's only renamed keeps its true
// date.
fn check_in_full(folder: io.Folder, edit days: [Place]) {
  for edit place in days {
    if place.outline is some(day) and not archive.is_whole(folder, day.file) {
      place.outline = none
    }
  }
}

// The day at `last` isn't the one that the next day quotes, and those before it may have come from
// the same wrong backup. So nothing that their files say is believed, even of their times and
// dates.
fn disown(edit found: [Place], last: Size, day: Disowned) {
  time = Span { ..all_time, until: day.until }
  found[last].reach.time = time
  for edit place in found[..last] {
    place.disowned_after = day.name
    place.quoted = none
    place.reach = Reach { first: place.number, last: place.number, time }
  }
}

// A day may have any time between the nearest days that have outlines, and any date that's given
// it.
fn set_reaches(edit found: [Place], after: Quote?) {
  var from = all_time.from
  for edit place in found {
    place.reach.time.from = min(from, place.outline?.heading.start else from)
    from = place.outline?.heading.end else from
    place.reach.dates = place.dates()
  }

  var until = after?.end else all_time.until
  for edit place in reverse found {
    place.reach.time.until = max(until, place.outline?.heading.end else until)
    until = place.outline?.heading.start else until
  }
}

fn Place.dates(self) -> List<Int> {
  links = [@outline?.link, @quoted].filter_map(link => archive.listed((try link).name))
  (@files + links).map(file => file.date.day_number())
}

// The name to report if the day's file is missing.
pub fn Place.missing_name(self) -> Text {
  @quoted?.name
    else @files.first().map(file => file.name.replace(".supplement", ""))
    else "{@number.zero_pad(4)}_*.log"
}
