import system { FakeDisk, FakeLog }
import ./damage { Damaged }

with Fs, Disk, FileInfo, FileControl = FakeDisk.new(), Log = FakeLog.new()

type Few = Int where 0 <= it <= 2

// `put_back` picks any version that the file has had.
type Step = record(Few, Standing, List<Few>) | restart | delete | cut(Size) | put_back(Size)

test "the file says what was last recorded of each entry, whatever befalls it in a run" (
  steps: List<Step>,
) {
  folder = io.Folder.open_or_create("log")
  begin(folder)
  var receipts = Receipts.open(folder), model = Map<(Few, Few), Standing>()
  var versions = List<List<u8>>()
  for step in steps {
    bytes = folder.read(name)
    versions.push(bytes)
    match step {
      :record(day, standing, entries) => {
        receipts.record("day{day}", standing, entries.map(entry => Fingerprint(entry)), 0)
        for entry in entries { model[(day, entry)] = standing }
      }
      :restart => receipts = Receipts.open(folder)
      :delete => folder.remove(name)
      :cut(at) => folder.save(name, bytes[..at % bytes.size])
      :put_back(version) => folder.save(name, versions[version % versions.size])
    }

    receipts.commit(folder, 0)
    ledger = load(folder).ledger
    for day in 0..=2 {
      for entry in 0..=2 {
        expect ledger.standing("day{day}", entry) == model.get((day, entry))
      }
    }
  }
}

test "a copy that's put back in a run keeps the receipts that the logger didn't have" {
  folder = io.Folder.open_or_create("log")
  begin(folder)
  var receipts = Receipts.open(folder)
  receipts.record("day", :filed, [1], 0)
  receipts.commit(folder, 0)
  folder.rename(name, "backup")

  receipts = Receipts.open(folder)
  receipts.record("day", :filed, [2], 0)
  folder.rename("backup", name)
  receipts.commit(folder, 0)
  expect load(folder).ledger.absent("day", :filed, Set()) == [1, 2]
}

test "a ruined file is set aside" {
  folder = io.Folder.open_or_create("log")
  folder.save(name, "ruined\n")
  expect load(folder) fails Damaged { .. }
  _ = Receipts.open(folder)
  expect folder.read_text(journal.unreadable_name)
    == "DAMAGED receipts.log: its first line is damaged\nDAMAGED receipts.log: ruined\n"
  expect load(folder).ledger.supplements().is_empty()
}
