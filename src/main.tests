// These tests run the real main on a simulated machine.
import server/scenarios { CommandResult }
import ./voyage { day_text, file_names, set_sail, shiplog, wait_until }

with scenarios

fn aboard(scene: fn()) { scenarios.run(main, autostart: false, scene) }

test "the logger seals each day a minute after the ship's midnight" {
  aboard(() => {
    logger = set_sail("+09:30")
    wait_until("2027-03-02T00:00:59+09:30")
    expect file_names().is_empty()
    wait_until("2027-03-02T00:01:01+09:30")
    expect file_names() == ["0001_2027-03-01.log"]
    expect day_text("0001_2027-03-01.log").contains("length 24h00m00s\nentries 0\n")

    logger.signal(:hup)
    expect logger.wait_for_exit(10s) is none
    logger.signal(:term)
    expect logger.wait_for_exit(10s) == 0
  })
}

test "a folder has one voyage and one logger" {
  aboard(() => {
    expect shiplog("run").exit_code == 1
    expect shiplog("begin +15:00").exit_code == 2
    expect shiplog("begin -03:00 --from 2028-01-01T00:00:00Z")
      == CommandResult { exit_code: 1, stderr: "shiplog: a voyage can't begin in the future\n" }

    logger = set_sail("-03:00")
    expect shiplog("run") == CommandResult {
      exit_code: 1,
      stderr: "shiplog: a logger is already running in this folder\n",
    }

    logger.signal(:kill)
    expect shiplog("begin +01:00") == CommandResult {
      exit_code: 1,
      stderr: "shiplog: a voyage has already begun in this folder\n",
    }
  })
}
