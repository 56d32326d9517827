// The files in days/, for `verify` and `read`. They hold no lock, so a day may be sealed while they
// read open.log. A file is therefore too new only if it was there before that, and is missing only
// if it isn't there afterward.
import io
import ./archive { Listed }
import ./damage { Damaged }
import ./open_file { Replayed }

// `files` is the listing from afterward.
pub type Listing { before: List<Listed>, pub readonly files: List<Listed> }

// Lists the files on both sides of `load`, which reads open.log.
pub fn Listing.around<T: Owned, E>(
  list: fn() -> List<Listed> fails io.Error,
  load: fn() -> T fails E,
) -> (T, Listing) {
  before = list()
  loaded = load()
  (loaded, Listing { before, files: list() })
}

// Returns a problem for each file that shows open.log to be an old copy.
pub fn Listing.too_new(self, state: Replayed) -> List<Damaged> {
  @before
    .filter(file => state.is_older_than(file.number))
    .map(file => Damaged { name: file.name, problem: "it's newer than the open day" })
}
