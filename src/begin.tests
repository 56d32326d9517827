// `begin` in a folder that isn't empty, on the real program.
import server/scenarios { CommandResult, main_host, read_file, remove_file, write_file }
import ./main
import ./voyage { shiplog }

with scenarios

fn in_a_folder(scene: fn()) {
  scenarios.run(main.main, autostart: false, () => {
    main_host().edit_disk(disk => { disk.folders["voyage"] = true })
    scene()
  })
}

fn changes_tried() -> Int { main_host().edit_disk(disk => disk.changes_tried) }

const bunkers = "bunkers USD 41,000\n"

test "someone else's receipts.log is named and left alone, and is no obstacle once it's renamed" {
  in_a_folder(() => {
    write_file("voyage/receipts.log", bunkers)
    before = changes_tried()
    expect shiplog("begin +12:00") == CommandResult {
      exit_code: 1,
      stderr: "shiplog: receipts.log: it's in the way of the voyage's own, so move or rename it\n",
    }

    expect changes_tried() == before and read_file("voyage/receipts.log") == bunkers
    remove_file("voyage/receipts.log")
    write_file("voyage/bunkers.txt", bunkers)
    expect shiplog("begin +12:00") == CommandResult {}
    expect read_file("voyage/bunkers.txt") == bunkers
  })
}
