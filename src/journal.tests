import system { FakeDisk, FakeLog }
import ./damage { Damaged }

with Fs, Disk, FileInfo, FileControl = FakeDisk.new(), Log = FakeLog.new()

fn write(folder: io.Folder, name: Str, lines: [Str]) -> Journal {
  var journal = Journal.new(name, "heading of {name}")
  for line in lines {
    journal.add(line)
    journal.commit(folder)
  }

  journal
}

test "what's committed outlasts a power cut" {
  _ = write(io.Folder.open_or_create("log"), "a", ["one", "two"])
  Disk.restart(each(0..4))
  expect load(io.Folder.open_to_read("log"), "a")
    == Contents { heading: "heading of a", lines: ["one", "two"] }
}

test "torn, damaged and foreign lines are set aside, and the rest are kept" {
  folder = io.Folder.open_or_create("log")
  _ = write(folder, "a", ["one", "two", "three", "four"])
  _ = write(folder, "b", ["foreign"])
  foreign = copy folder.read_text("b").lines()[1]
  folder.save("a", folder.read_text("a").replace("two", "tw0\n{foreign}").trim_suffix("ur\n"))

  var journal = Journal.resume(folder, "a", load(folder, "a"))
  journal.add("five")
  journal.commit(folder)
  expect load(folder, "a") == Contents { heading: "heading of a", lines: ["one", "three", "five"] }
  expect folder.read_text(unreadable_name).lines() == [
    "DAMAGED a: {checksum("heading of a", "two")} tw0",
    "DAMAGED a: {foreign}",
    "a: {checksum("heading of a", "four")} fo",
  ]
}

test "whatever a power cut does to a long commit, no line counts as damaged" {
  folder = io.Folder.open_or_create("log")
  var journal = write(folder, "a", ["noon one", "dusk two"])
  for index in 0..100 { journal.add("night {index}") }
  Disk.power_loss_after = each(0..3)
  journal.commit(folder) catch _ {}
  Disk.restart(each(0..40))

  contents = load(io.Folder.open_to_read("log"), "a")
  expect contents.lines[..2] == ["noon one", "dusk two"]
  expect contents.unreadable.all(line => line.flaw is not :damaged)
}

test "zeros are damage once two later commits show that the line was synced" {
  folder = io.Folder.open_or_create("log")
  _ = write(folder, "a", ["dawn one", "noon two", "dusk three"])
  (word, flaw) = each(("one", Flaw.damaged), ("two", Flaw.zeroed))
  folder.save("a", folder.read_text("a").replace(word, "\u{0}"))
  expect load(folder, "a").unreadable.map(line => line.flaw) == [flaw]
}

test "a new journal doesn't take the place of a file that has come meanwhile" {
  folder = io.Folder.open_or_create("log")
  var journal = Journal.new("a", "heading")
  folder.save("a", "put back")
  expect journal.commit(folder) fails io.Error { reason: :exists, .. }
  expect folder.read_text("a") == "put back"
}

test "a file that someone else has cut isn't added to" {
  folder = io.Folder.open_or_create("log")
  var journal = write(folder, "a", ["one"])
  folder.save("a", "")
  journal.add("two")
  expect journal.commit(folder) fails io.Error { reason: :changed, .. }
  expect load(folder, "a") fails Damaged { .. }
}
