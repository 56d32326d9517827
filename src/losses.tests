// Late entries that go missing, on the real program.
import server/scenarios { HostProcess, move_clock, remove_file, write_file }
import ./main
import ./voyage {
  ask, begin_at, day_text, feed, file_names, shiplog, start_logger, stop, time_until,
}

with scenarios

const supplement = "0001_2030-03-01.supplement.log"
const path = "voyage/days/0001_2030-03-01.supplement.log"

fn expect_filed(line: Str) { expect feed("{line}\n").stdout == "ok late {supplement}\n" }

// Plays a scene in which day 1 is sealed and has two late entries, and the logger is running.
fn with_two_late_entries(scene: fn(HostProcess)) {
  scenarios.run(main.main, autostart: false, () => {
    begin_at("2030-03-01T08:00:00Z")
    logger = start_logger()
    move_clock(time_until("2030-03-02T08:00:00Z"))
    expect_filed("2030-03-01T10:00:00Z a Fire drill")
    expect_filed("2030-03-01T11:00:00Z b Bilge pumped")
    scene(logger)
  })
}

fn expect_loss() {
  result = shiplog("verify")
  expect result.exit_code == 1 and result.stdout.contains("\nPROBLEM {supplement}: ")
}

fn expect_sound(late: Int) {
  report = ask("verify")
  expect report.lines()[0].ends_with("  late {late}") and report.ends_with("is continuous")
}

test "a supplement that's moved away is reported until it's put back" {
  with_two_late_entries(logger => {
    stop(logger)
    whole = day_text(supplement)
    remove_file(path)
    expect_loss()
    write_file(path, whole)
    expect_sound(2)
  })
}

test "a supplement's lost last line is still reported after a restart and another day" {
  with_two_late_entries(logger => {
    stop(logger)
    write_file(path, day_text(supplement).lines()[..2].join("\n") + "\n")
    expect_loss()

    next_run = start_logger()
    move_clock(time_until("2030-03-03T08:00:00Z"))
    stop(next_run)
    expect file_names().has("0002_2030-03-02.log")
    expect_loss()
  })
}

test "new late entries don't hide a loss, and accepting it covers no later one" {
  with_two_late_entries(logger => {
    remove_file(path)
    for id in ["c", "d", "e"] { expect_filed("2030-03-01T12:00:00Z {id} Fog") }
    expect_loss()

    if each(false, true) { stop(logger) }
    expect ask("accept-loss {supplement}") == "ok"
    expect ask("accept-loss {supplement}") == "ok already"
    expect_sound(3)
    expect ask("verify")
      .contains("\nreceipts.log  a person accepted the loss of 2 from {supplement}\n")
    remove_file(path)
    expect_loss()
  })
}

test "a loss is mended by sending the entries again, in any order" {
  with_two_late_entries(_ => {
    remove_file(path)
    expect_filed("2030-03-01T11:00:00Z b Bilge pumped")
    expect_loss()
    expect_filed("2030-03-01T22:00:00+12:00 a Fire drill")
    expect_sound(2)
  })
}

test "a loss is accepted only for a supplement that has had entries" {
  with_two_late_entries(logger => {
    if each(false, true) { stop(logger) }
    expect shiplog("accept-loss 0001_2030-03-01.log").exit_code == 2
    result = shiplog("accept-loss 0002_2030-03-02.supplement.log")
    expect result.exit_code == 1 and result.stdout.starts_with("refused ")
  })
}
