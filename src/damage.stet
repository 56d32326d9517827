// Trouble with one of a voyage's files.
import io

// A file that can't be used, and that no crash explains.
pub data Damaged { name: Text, problem: Text }

pub Damaged is Shown {
  fn text(self) -> Text { "{@name}: {@problem}" }
}

// Reads a file. If the system can't, that counts as damage to the file with this name.
pub fn blaming<T: Owned>(name: Str, load: fn() -> T fails Damaged | io.Error) -> T {
  load() catch io.Error(error) { fail Damaged { name, problem: "{error.reason}" } }
}
