// The folder of sealed days.
import io
import ./day_file { Heading, Number }
import ./journal { Damaged }

pub const folder_name = "days"

pub fn path_of(name: Str) -> Text { "{folder_name}/{name}" }

// A file in the folder that's named as a day or as a supplement.
pub data Listed { number: Number, name: Text, is_supplement: Bool }

// Lists the files by their days' numbers.
pub fn list(folder: io.Folder) -> List<Listed> {
  folder.list_names(folder_name).filter_map(name => listed(name)).sorted_by(file => file.number)
}

fn listed(name: Str) -> Listed? {
  (digits, _) = (try name.strip_suffix(".log")).cut('_')
  number = try Number.of(try digits.parse_digits(10))
  Listed { number, name, is_supplement: name.ends_with(".supplement.log") }
}

// Saves a day's file as read-only. It may be there already, if a crash left the day half closed.
pub fn store(folder: io.Folder, heading: Heading, text: Str) {
  // Nothing here can replace a file.
  claim never uses files except [files.read, io.Folder.save_new, io.Folder.sync]

  name = path_of(heading.name())
  folder.save_new(name, text, mode: 0o444) catch io.Error { reason: :exists, .. } {
    if folder.read(name) != text.bytes {
      fail Damaged { name, problem: "it's in the way of the day that's being sealed" }
    }

    folder.sync(folder_name)
  }
}
