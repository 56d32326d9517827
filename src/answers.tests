// Exact answers in corners where two commands, or the logger and `read`, are meant to differ.
import server/scenarios {
  CommandResult, HostProcess, main_host, read_file, remove_file, run_command, start_command,
  write_file,
}
import ./program_helpers {
  aboard, ask, begin_at, day_text, feed, remove_socket, shiplog, start_logger, stop, wait_until,
  write_socket,
}

with scenarios

const began = "2030-03-01T08:00:00+12:00"
const fourth_morning = "2030-03-04T09:00:00+12:00"
const second_day = "0002_2030-03-02.log"
const supplement = "0001_2030-03-01.supplement.log"

// Begins a voyage that has one entry, and returns its logger.
fn leave_port() -> HostProcess {
  begin_at(began, "+12:00")
  logger = start_logger()
  expect ask("log --at {began} --id a Deck") == "ok"
  logger
}

// Plays a scene in which the logger has run for three days.
fn at_sea(scene: fn(HostProcess)) {
  aboard(() => {
    logger = leave_port()
    wait_until(fourth_morning)
    scene(logger)
  })
}

test "lines of every kind that are written to the socket in one go are answered in order" {
  at_sea(_ => {
    fog = "entry 2030-03-04T08:00:00+12:00 b Fog"
    expect write_socket("status\n{fog}\nhello\naccept-loss {supplement}\n{fog}\n") == """
      ok
      ok
      refused expected entry, order or withdraw
      refused no entry is known to have been filed in that supplement
      ok already

      """
  })
}

test "digits past the microsecond don't tell entries apart, and a leap second is refused" {
  at_sea(_ => {
    result = feed("""
      2030-03-04T08:00:00.1234561+12:00 b Fog
      2030-03-04T08:00:00.1234569+12:00 b Fog
      2030-03-04T07:59:60+12:00 c Fog

      """)
    expect result.exit_code == 1
    expect result.stdout.starts_with("ok\nok already\nrefused expected a time")
    expect ask("read --day 4") == """
      day 4 2030-03-04 open
      entry 2030-03-04T08:00:00.123456+12:00 b Fog
      the extract is sound: entries 1
      """
  })
}

test "behind a logger that can't be reached, accept-loss exits with 1 and withdraw with 3" {
  at_sea(_ => {
    expect ask("log --at 2030-03-01T09:00:00+12:00 Fog") == "ok late {supplement}"
    remove_file("voyage/days/{supplement}")
    remove_socket()
    expect shiplog("accept-loss {supplement}") == CommandResult {
      exit_code: 1,
      stderr: "shiplog: a logger is already running in this folder\n",
    }

    withdrawal = shiplog("withdraw 2030-03-06T02:00:00+12:00")
    expect withdrawal.exit_code == 3 and withdrawal.stderr.contains("the folder is in use")
    expect ask("status").starts_with("the logger is NOT RUNNING\n")
    expect shiplog("verify").stdout.contains("\nPROBLEM {supplement}: it lacks 1 of ")
  })
}

test "the day after another voyage's file still takes entries, though its extract isn't sound" {
  aboard(() => {
    _ = leave_port()
    expect run_command("engine begin +12:00 --from {began}").exit_code == 0
    engine = start_command("engine run")
    expect scenarios.becomes_true(10s, () => engine.stderr().contains("ready"))
    expect run_command("engine log --at {began} --id a Engine").exit_code == 0
    wait_until(fourth_morning)

    own = day_text(second_day)
    foreign = read_file("engine/days/{second_day}") else panic("it isn't there")
    write_file("voyage/days/{second_day}", foreign)
    too_early = "log --at 2030-02-20T08:00:00+12:00 --id b Fog"
    held_up = shiplog(too_early)
    expect held_up.exit_code == 3 and held_up.stdout.starts_with("failed days/{second_day}:")
    expect shiplog("read --day 3") == CommandResult {
      exit_code: 1,
      stdout: """
        day 3 2030-03-03 sealed
        PROBLEM 0003_2030-03-03.log: it was written after another 0002_2030-03-02.log
        the extract is NOT sound: entries 0

        """,
    }

    expect ask("log --at 2030-03-03T08:00:00+12:00 Fog") == "ok late 0003_2030-03-03.supplement.log"
    write_file("voyage/days/{second_day}", own)
    refusal = shiplog(too_early)
    expect refusal.exit_code == 1 and refusal.stdout.starts_with("refused ")
  })
}

fn expect_only_read_goes_on(name: Str, problem: Str, days: [Int]) {
  checked = shiplog("verify")
  expect checked.exit_code == 1 and checked.stdout == "" and checked.stderr.contains(name)

  printed = shiplog("read").stdout
  expect printed.lines().filter_map(line => (try line.strip_prefix("day ")).cut(' ').0.to_int())
    == days
  expect printed.ends_with("\nPROBLEM {name}: {problem}\nthe extract is NOT sound: entries 1\n")
}

test "a folder in a day's place stops verify, and read goes on" {
  at_sea(_ => {
    remove_file("voyage/days/{second_day}")
    main_host().edit_disk(disk => { disk.folders["voyage/days/{second_day}"] = true })
    expect_only_read_goes_on(second_day, "it's a folder", [1, 3, 4])
  })
}

test "a missing open.log stops verify, and read goes on" {
  at_sea(logger => {
    stop(logger)
    remove_file("voyage/open.log")
    expect_only_read_goes_on("open.log", "no such file or folder", [1, 2, 3])
  })
}
