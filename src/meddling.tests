// What others do to open.log while the logger runs.
import io
import system { FakeDisk, FakeLog }
import ./calendar { Order }
import ./journal { Journal }
import ./logbook { Logbook, submit_offline }
import ./logbook_helpers { OrderChange, entry_at, new_voyage, prompt, retard }
import ./open_file { Record }
import ./ship_time { Instant, full_day, hour }
import ./time_helpers { Hour, OrderHour }

with Fs, Disk, FileInfo, FileControl = FakeDisk.new(), Log = FakeLog.new()

test "the logger still has today's entries if open.log is deleted or rolled back under it" {
  folder = new_voyage()
  var logbook = Logbook.open(folder)
  old_copy = folder.read(open_file.name)
  expect logbook.submit([entry_at(1)], hour) == [:taken]
  if each(false, true) {
    folder.remove(open_file.name)
  } else {
    folder.save(open_file.name, old_copy)
  }

  expect logbook.submit([entry_at(2)], hour) == [:taken]
  expect Logbook.open(folder).book.entries.size == 2
  expect not folder.exists(journal.unreadable_name)
}

type Mishap = delete | cut(Size) | overwrite(Size, u8) | add(List<u8>) | older_copy(Size)

// Returns what a mishap leaves of open.log, given all its versions so far.
fn after_mishap(mishap: Mishap, versions: [List<u8>]) -> List<u8>? {
  var bytes = copy versions[versions.size - 1]
  match mishap {
    :delete => return none
    :cut(at) => bytes.truncate(at % bytes.size)
    :overwrite(at, byte) => bytes[at % bytes.size] = byte
    :add(more) => bytes.extend(more)
    :older_copy(version) => bytes = versions[version % versions.size]
  }

  bytes
}

test "whatever is done to open.log while the logger runs, all that was acknowledged is kept" (
  steps: List<(Mishap, Hour?)>,
) {
  folder = new_voyage()
  var logbook = Logbook.open(folder), versions = List<List<u8>>()
  now = 23 * hour
  _ = logbook.submit([entry_at(0), :order(Order { at: 2 * full_day, zone: 60 })], now)
  logbook.catch_up(now, prompt)
  for (mishap, entry) in steps {
    // The logger misses an edit that keeps the file's size and time, as one within a tick of the
    // disk's clock may.
    Disk.time += 1_000_000_000
    versions.push(folder.read(open_file.name))
    folder.remove(open_file.name)
    if after_mishap(mishap, versions) is some(bytes) { folder.save(open_file.name, bytes) }

    var expected = copy logbook.book
    if entry is some(hours) {
      _ = expected.apply(entry_at(hours))
      expect logbook.submit([entry_at(hours)], now)[0] is :taken | :already
    } else {
      logbook.catch_up(now, prompt)
    }

    expect open_file.replay(journal.load(folder, open_file.name)).book == expected
  }
}

test "what someone else put in a running logger's open.log is set aside, and not lost" {
  folder = new_voyage()
  var logbook = Logbook.open(folder)
  _ = logbook.submit([entry_at(1)], hour)
  stranger = each("a note", "0123abcd {Record.change(entry_at(2)).line(hour)}")
  folder.append_lines(open_file.name, "{stranger}\n")

  expect logbook.submit([entry_at(1)], hour) == [:already]
  expect folder.read_text(journal.unreadable_name) == "DAMAGED open.log: {stranger}\n"
  expect not folder.read_text(open_file.name).contains(stranger)
}

// `put_back` picks any version that the open day's file has had in this run, and `garble` changes a
// byte in any of its lines. `add` adds an order that was never given, with a true checksum.
type Meddling = touch | put_back(Size) | garble(Size, Size) | add(OrderHour)

// Orders are for one of three instants, so that they often undo each other.
type Doing = online(OrderChange) | offline(OrderChange) | restart | seal | meddle(Meddling)

test "whatever was ordered and undone, just the lines that someone changed or added are set aside" (
  doings: List<Doing>,
) {
  folder = new_voyage()
  var logbook = Logbook.open(folder), now: Instant = 0, versions = List<Text>()
  for doing in doings {
    versions.push(folder.read_text(open_file.name))
    match doing {
      :online(order) | :offline(order) => {
        change = OrderChange { ..order, hours: order.hours % 3 * 24 }.change()
        if doing is :online(_) {
          _ = logbook.submit([change], now)
        } else {
          _ = submit_offline(folder, change, now)
        }
      }
      :restart => {}
      :seal => {
        now = logbook.book.calendar.end()
        logbook.catch_up(now, prompt)
        versions.clear()
      }
      :meddle(meddling) => {
        Disk.time += 1_000_000_000
        stranger = meddle(folder, meddling, versions)
        _ = logbook.submit([], now)
        expect open_file.replay(journal.load(folder, open_file.name)).book == logbook.book
        if stranger is some(line) {
          expect folder.read_text(journal.unreadable_name) == "DAMAGED open.log: {line}\n"
          folder.remove(journal.unreadable_name)
        }
      }
    }

    if doing is :offline(_) | :restart {
      logbook = Logbook.open(folder)
      versions.clear()
    }

    expect not folder.exists(journal.unreadable_name)
  }
}

// Returns the line that the logger didn't put there, if there is one.
fn meddle(folder: io.Folder, meddling: Meddling, versions: [Text]) -> Text? {
  text = folder.read_text(open_file.name)
  match meddling {
    :touch => folder.save(open_file.name, text)
    :put_back(version) => folder.save(open_file.name, versions[version % versions.size])
    :garble(line, at) => {
      var lines = text.lines().map(each => copy each)
      index = line % lines.size
      cut = at % lines[index].size
      lines[index] = "{lines[index][..cut]}~{lines[index][cut + 1..]}"
      folder.save(open_file.name, lines.join("\n") + "\n")
      return lines[index]
    }
    :add(hours) => {
      var file = Journal.resume(folder, open_file.name, journal.load(folder, open_file.name))
      Record.change(:order(Order { at: hours % 3 * full_day, zone: 30 })).add_to(edit file, 0)
      file.commit(folder)
      return folder.read_text(open_file.name).lines().last().map(line => copy line)
    }
  }

  none
}

test "a withdrawn order's line is set aside if someone adds it again" {
  folder = new_voyage()
  var logbook = Logbook.open(folder)
  expect logbook.submit([retard, :withdrawal(20 * hour)], hour) == [:taken, :taken]
  text = folder.read_text(open_file.name)
  order = text.lines().first_where(line => line.contains(" order ")) else panic("it isn't there")
  folder.append_lines(open_file.name, "{order}\n")
  _ = logbook.submit([], hour)
  expect folder.read_text(journal.unreadable_name) == "DAMAGED open.log: {order}\n"
}
