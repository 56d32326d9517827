// Late entries that go missing, on the real program.
import tasks
import server/scenarios { HostProcess, move_clock, power_loss, remove_file, write_file }
import ./program_helpers {
  aboard, ask, begin_at, day_text, feed, file_names, shiplog, start_logger, stop, time_until,
}

with scenarios

const supplement = "0001_2030-03-01.supplement.log"
const path = "voyage/days/0001_2030-03-01.supplement.log"

fn expect_filed(line: Str) { expect feed("{line}\n").stdout == "ok late {supplement}\n" }

// Plays a scene in which day 1 is sealed and has two late entries, and the logger is running.
fn with_two_late_entries(scene: fn(HostProcess)) {
  aboard(() => {
    begin_at("2030-03-01T08:00:00Z")
    logger = start_logger()
    move_clock(time_until("2030-03-02T08:00:00Z"))
    expect_filed("2030-03-01T10:00:00Z a Fire drill")
    expect_filed("2030-03-01T11:00:00Z b Bilge pumped")
    scene(logger)
  })
}

fn expect_loss() {
  result = shiplog("verify")
  expect result.exit_code == 1 and result.stdout.contains("\nPROBLEM {supplement}: ")
}

fn expect_sound(late: Int) {
  report = ask("verify")
  expect report.lines()[0].ends_with("  late {late}") and report.ends_with("is continuous")
}

test "a supplement that's moved away is reported until it's put back" {
  with_two_late_entries(logger => {
    stop(logger)
    whole = day_text(supplement)
    remove_file(path)
    expect_loss()
    write_file(path, whole)
    expect_sound(2)
  })
}

test "a supplement's lost last line is still reported after a restart and another day" {
  with_two_late_entries(logger => {
    stop(logger)
    write_file(path, day_text(supplement).lines()[..2].join("\n") + "\n")
    expect_loss()

    next_run = start_logger()
    move_clock(time_until("2030-03-03T08:00:00Z"))
    stop(next_run)
    expect file_names().has("0002_2030-03-02.log")
    expect_loss()
  })
}

test "new late entries don't hide a loss, and accepting it covers no later one" {
  with_two_late_entries(logger => {
    remove_file(path)
    for id in ["c", "d", "e"] { expect_filed("2030-03-01T12:00:00Z {id} Fog") }
    expect_loss()

    if each(false, true) { stop(logger) }
    expect ask("accept-loss {supplement}") == "ok"
    expect ask("accept-loss {supplement}") == "ok already"
    expect_sound(3)
    expect ask("verify")
      .contains("\nreceipts.log  a person accepted the loss of 2 from {supplement}\n")
    remove_file(path)
    expect_loss()
  })
}

test "a loss is mended by sending the entries again, in any order" {
  with_two_late_entries(_ => {
    remove_file(path)
    expect_filed("2030-03-01T11:00:00Z b Bilge pumped")
    expect_loss()
    expect_filed("2030-03-01T22:00:00+12:00 a Fire drill")
    expect_sound(2)
  })
}

test "a loss is mended by adding a copy's lines to the new supplement" {
  with_two_late_entries(_ => {
    (_, lines) = day_text(supplement).cut('\n')
    remove_file(path)
    expect_filed("2030-03-01T12:00:00Z c Fog")
    write_file(path, day_text(supplement) + (lines else ""))
    expect_sound(3)
  })
}

test "a loss is accepted only for a supplement that has had entries" {
  with_two_late_entries(logger => {
    if each(false, true) { stop(logger) }
    expect shiplog("accept-loss 0001_2030-03-01.log").exit_code == 2
    result = shiplog("accept-loss 0002_2030-03-02.supplement.log")
    expect result.exit_code == 1 and result.stdout.starts_with("refused ")
  })
}

test "whatever fails while a late entry is stored, no loss is reported, and a real one would be" {
  set_time_limit(120s)
  with_two_late_entries(logger => {
    third = "2030-03-01T12:00:00Z c Fog\n"
    before = day_text(supplement)
    first_reply = simulate(() => feed(third).stdout)
    expect not shiplog("verify").stdout.contains(" it lacks ")

    if each(false, true) { power_loss() } else { logger.signal(:kill) }
    _ = start_logger()
    expect shiplog("verify").exit_code == 0
    reply = feed(third).stdout
    expect reply == "ok already\n" or (reply == "ok late {supplement}\n" and first_reply != reply)
    expect_sound(3)

    power_loss()
    write_file(path, before)
    expect_loss()
  })
}

test "verify finds no loss while senders add to old supplements and make new ones" {
  with_two_late_entries(_ => {
    move_clock(time_until("2030-03-03T08:00:00Z"))
    exit_codes = simulate(only: [], () => tasks.map_index(4, turn => {
      if turn < 2 {
        return feed("2030-03-0{turn + 1}T12:00:00Z c Fog\n").exit_code
      }

      shiplog("verify").exit_code
    }))

    expect exit_codes == [0, 0, 0, 0]
    expect_sound(3)
  })
}
