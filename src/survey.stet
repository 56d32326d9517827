// Finds where each sealed day lies without reading its entries. A file's two ends are believed as
// far as the days beside it agree with them. Where they don't, the files are checked in full.
import io
import ./archive { Listed, Outline }
import ./day_file { Link, Number }
import ./request { Reach, Span, all_time }
import ./ship_time { Instant }
import ./verify { Report, Tail }

// A sealed day, whose file may be missing or damaged.
pub data Place {
  number: Number,
  files: List<Listed>,  // all that have its number
  file: Text?,          // the one that's taken for the day's own
  outline: Outline?,
  quoted: Link? = none,  // what the next day says that file is
  reach: Reach,
  broken_links: List<Text> = [],
  disowned_after: Text? = none,  // a later day's file that isn't the one quoted for it
}

// How a day takes up from the one before.
pub data Opening { name: Text, start: Instant, follows: Link? }

// Returns a place for each day up to `last`. `after` is for the day that follows them.
pub fn places(folder: io.Folder, files: [Listed], last: Int, after: Opening?) -> List<Place> {
  by_number = files.group_by(file => file.number)
  var found = List<Place>(), quoted = after?.follows
  for number in reverse 1..=last {
    place = Place.find(folder, number, by_number.get(number) else [], quoted)
    quoted = place.outline?.heading.follows
    found.push(place)
  }

  found.reverse()
  for index in 0..found.size {
    if broken_links(found[index], opening_after(found, index, after))?.is_empty() != true {
      for edit place in found[index..min(index + 2, found.size)] { place.confirm(folder) }
    }
  }

  var disowned: (Size, Instant)? = none
  for index in 0..found.size {
    next = opening_after(found, index, after)
    found[index].quoted = next?.follows

    // Either of two days may be the one that's wrong.
    problems = broken_links(found[index], next) else []
    for edit place in found[index..min(index + 2, found.size)] {
      place.broken_links.extend(problems)
    }

    if next is some(opening) and not problems.is_empty() { disowned = (index, opening.start) }
  }

  set_reaches(edit found, after)
  if disowned is some((index, until)) { disown(edit found, index, until) }
  found
}

// The day at `last` isn't the one that the next day quotes, and those before it may have come from
// the same wrong backup. So nothing that their files say is believed, even of their times and
// dates.
fn disown(edit found: [Place], last: Size, until: Instant) {
  time = Span { ..all_time, until }
  found[last].reach.time = time
  name = found[last].file
  for edit place in found[..last] {
    place.disowned_after = name
    place.quoted = none
    place.reach = Reach { first: place.number, last: place.number, time }
  }
}

fn Place.find(folder: io.Folder, number: Number, files: [Listed], quoted: Link?) -> Place {
  days = files
    .filter(file => not file.is_supplement())
    .map(file => (copy file.name, archive.outline_of(folder, file)))
  own = days.first_where(((name, outline)) => outline?.link == quoted and quoted?.name == name)
    else days.first_where(((name, outline)) => outline?.link.name == name)
    else days.first()
  reach = Reach { first: number, last: number, time: all_time }
  Place { number, files: copy files, file: own?.0, outline: own?.1, reach }
}

// Drops the outline, unless the whole file bears it out. One that's only renamed keeps its true
// date.
fn Place.confirm(edit self, folder: io.Folder) {
  if @outline is not none and @file is some(name) and not archive.is_whole(folder, name) {
    @outline = none
  }
}

fn opening_after(found: [Place], index: Size, after: Opening?) -> Opening? {
  next = found.get(index + 1) else return after
  outline = try next.outline
  Opening {
    name: outline.link.name,
    start: outline.heading.start,
    follows: outline.heading.follows,
  }
}

// Returns none if either day can't be read.
pub fn broken_links(place: Place, next: Opening?) -> List<Text>? {
  (outline, opening) = (try place.outline, try next)
  var report = Report {}
  tail = Tail { number: place.number, end: outline.heading.end, link: outline.link }
  report.check_link(opening.name, opening.start, opening.follows, tail)
  take report.problems
}

// A day may have any time between the nearest days that have outlines, and any date that's given
// it.
fn set_reaches(edit found: [Place], after: Opening?) {
  var from = all_time.from
  for edit place in found {
    place.reach.time.from = min(from, place.outline?.heading.start else from)
    from = place.outline?.heading.end else from
    place.reach.dates = place.dates()
  }

  var until = after?.start else all_time.until
  for edit place in reverse found {
    place.reach.time.until = max(until, place.outline?.heading.end else until)
    until = place.outline?.heading.start else until
  }
}

fn Place.dates(self) -> List<Int> {
  links = [@outline?.link, @quoted].filter_map(link => archive.listed((try link).name))
  (@files + links).map(file => file.date.day_number())
}

// The name to report if the day's file is missing.
pub fn Place.missing_name(self) -> Text {
  @quoted?.name
    else @files.first().map(file => file.name.replace(".supplement", ""))
    else "{@number.zero_pad(4)}_*.log"
}
