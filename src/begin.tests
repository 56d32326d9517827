// `begin` in a folder that isn't empty, on the real program.
import server/scenarios { CommandResult, main_host, power_loss, read_file, remove_file, write_file }
import ./program_helpers { aboard, ask, files_and_folders, shiplog, start_logger }

with scenarios

fn in_a_folder(scene: fn()) {
  aboard(() => {
    main_host().edit_disk(disk => { disk.folders["voyage"] = true })
    scene()
  })
}

const bunkers = "bunkers USD 41,000\n"

test "someone else's receipts.log is named and left alone, and is no obstacle once it's renamed" {
  in_a_folder(() => {
    write_file("voyage/receipts.log", bunkers)
    before = files_and_folders()
    expect shiplog("begin +12:00") == CommandResult {
      exit_code: 1,
      stderr: "shiplog: receipts.log: it's in the way of the voyage's own, so move or rename it\n",
    }

    expect files_and_folders() == before
    remove_file("voyage/receipts.log")
    write_file("voyage/bunkers.txt", bunkers)
    expect shiplog("begin +12:00") == CommandResult {}
    expect read_file("voyage/bunkers.txt") == bunkers
  })
}

table Name   | path: Str                         | is_in_the_way: Bool {
  open       | "voyage/open.log"                 | true
  receipts   | "voyage/receipts.log"             | true
  day        | "voyage/days/0001_2027-03-01.log" | true
  unreadable | "voyage/unreadable.log"           | false
  note       | "voyage/notes.log"                | false
  filed_note | "voyage/days/notes.log"           | false
}

// The last of these begins as the program's own receipts.log does.
const texts = [bunkers, "", "3081f817 receipts for late entries\n{bunkers}"]

test "whatever others have left in the folder, begin keeps it, and a refusal changes nothing" (
  left: List<Name>,
) {
  text = each(texts)
  in_a_folder(() => {
    for name in left { write_file(name.path, text) }
    before = files_and_folders()
    is_refused = left.any(name => name.is_in_the_way)
    expect shiplog("begin +12:00").exit_code == Int(is_refused)
    expect left.all(name => read_file(name.path) == text)
    if is_refused { expect files_and_folders() == before }
  })
}

test "wherever a begin is cut short, it has begun the voyage or can be given again" {
  in_a_folder(() => {
    first_try = simulate(() => shiplog("begin +12:00"))
    if each(false, true) { power_loss() }
    has_begun = read_file("voyage/open.log") is not none
    expect shiplog("begin +12:00").exit_code == Int(has_begun)

    // A try that stopped at its last sync left an open.log that a power cut may still take away.
    power_loss()
    if has_begun and first_try.exit_code != 0 and read_file("voyage/open.log") is none {
      expect shiplog("begin +12:00") == CommandResult {}
    }

    _ = start_logger()
    expect ask("log Fog") == "ok" and ask("verify").ends_with("the record is continuous")
  })
}
