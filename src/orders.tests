// `order` and `withdraw` while the logger is down, on the real program.
import tasks
import server/scenarios {
  CommandResult, main_host, move_clock, power_loss, read_file, remove_file, set_disk_fault,
  write_file,
}
import ./program_helpers {
  aboard, ask, begin_at, day_text, feed, file_names, files_and_folders, remove_socket, shiplog,
  start_logger, stop, time_until,
}

with scenarios

// Plays a scene in which day 1 is sealed, and day 2 ended ten hours ago with the logger stopped.
fn while_down(scene: fn()) {
  aboard(() => {
    begin_at("2030-03-01T08:00:00+12:00", "+12:00")
    logger = start_logger()
    move_clock(time_until("2030-03-02T09:00:00+12:00"))
    stop(logger)
    move_clock(time_until("2030-03-02T22:00:00Z"))
    scene()
  })
}

const second_day = "0002_2030-03-02.log"
const retard = "order 2030-03-02T20:00:00+12:00 +11:00"

test "a date line that was crossed while the logger was down repeats its date" {
  while_down(() => {
    expect ask("order 2030-03-03T00:00:00+12:00 -12:00") == "ok"
    expect ask("order 2030-03-03T00:00:00+12:00 -12:00") == "ok already"
    expect file_names() == ["0001_2030-03-01.log"]

    // The commands take some milliseconds.
    (before, after) = ask("status").cut_text("\nship's time 2030-03-02T10:00:00.")
    expect before == "the logger is NOT RUNNING"
    expect (after else "").cut('-').1 == """
      12:00
      open day 2 2030-03-02
      from 2030-03-02T00:00:00.000+12:00
      until 2030-03-03T00:00:00.000+12:00
      length 24h00m00s
      unsealed entries 0
      order 2030-03-03T00:00:00.000+12:00 -12:00
      """

    _ = start_logger()
    expect file_names()[1..] == [second_day] and ask("status").contains("\nopen day 3 2030-03-02\n")
  })
}

test "missed orders can be given in any sequence" {
  while_down(() => {
    expect ask("order 2030-03-03T02:00:00+11:00 +10:00") == "ok" and ask(retard) == "ok"
    _ = start_logger()
    expect day_text(second_day).contains("\nuntil 2030-03-03T00:00:00.000+11:00\n")
    expect day_text(second_day).contains("\nclocks 2030-03-02T19:00:00.000+11:00 from +12:00\n")
    expect ask("status").contains("\nopen day 3 2030-03-03\n")
    expect ask("status").contains("\nlength 25h00m00s\n")
  })
}

test "a mistake shows in an extract at once, and can be withdrawn" {
  while_down(() => {
    expect ask("order 2030-03-02T20:00:00+12:00 +13:00") == "ok"
    expect ask("read --day 2").contains("\nclocks 2030-03-02T21:00:00.000+13:00 from +12:00\n")
    expect ask("withdraw 2030-03-02T20:00:00+12:00") == "ok"
    expect ask("withdraw 2030-03-02T20:00:00+12:00") == "ok already"
    _ = start_logger()
    expect day_text(second_day).contains("\nuntil 2030-03-03T00:00:00.000+12:00\n")
    expect not day_text(second_day).contains("\nclocks ")
  })
}

test "a touch of open.log sets nothing aside, though an order was withdrawn or corrected" {
  while_down(() => {
    correction = "order 2030-03-06T02:00:00.000+12:00 +11:00"
    (second, restarts) = (each("withdraw 2030-03-06T02:00:00+12:00", correction), each(false, true))
    logger = start_logger()
    expect ask("order 2030-03-06T02:00:00+12:00 +13:00") == "ok" and ask(second) == "ok"
    if restarts {
      stop(logger)
      _ = start_logger()
    }

    scenarios.wait(1s)
    write_file("voyage/open.log", read_file("voyage/open.log") else panic("there's no open.log"))
    expect ask("log Fog") == "ok" and read_file("voyage/unreadable.log") is none
    expect shiplog("verify").exit_code == 0 and shiplog("read --day 1").exit_code == 0
    expect ask("status").ends_with(if second == correction { correction } else { "entries 1" })
  })
}

test "entries still need a running logger" {
  while_down(() => {
    expect shiplog("log Fog").exit_code == 3
    expect feed("2030-03-02T10:00:00Z a Fog\n").exit_code == 3
  })
}

test "where no voyage has begun, nothing is created" {
  aboard(() => {
    // The last is what an older `begin` may leave if it's cut short.
    for name in ["voyage", "voyage/days"][..each(0..3)] {
      main_host().edit_disk(disk => { disk.folders[name] = true })
    }

    changes = main_host().edit_disk(disk => disk.changes_tried)
    expect shiplog(each(retard, "withdraw 2030-03-02T20:00:00+12:00"))
      == CommandResult { exit_code: 1, stderr: "shiplog: no voyage has begun in this folder\n" }
    expect main_host().edit_disk(disk => disk.changes_tried) == changes
  })
}

test "--max-gap doesn't limit an order, and an order doesn't vouch for the system's clock" {
  while_down(() => {
    move_clock(time_until("2030-04-12T10:00:00+12:00"))
    expect ask("order 2030-03-20T02:00:00+12:00 +11:00") == "ok"
    refusal = shiplog("run")
    expect refusal.exit_code == 1 and refusal.stderr.ends_with("--max-gap 40\n")

    _ = start_logger("--max-gap 40")
    expect day_text("0020_2030-03-20.log").contains("\nlength 25h00m00s\n")
    expect file_names().count(name => day_text(name).contains("\nDOWNTIME")) == 40
  })
}

const in_use = CommandResult {
  exit_code: 3,
  stderr: "shiplog: the folder is in use by another command, or by a logger that can't be reached\n",
}

test "nothing is changed behind a logger that can't be reached" {
  while_down(() => {
    _ = start_logger()
    remove_socket()
    before = files_and_folders()
    expect shiplog("order 2030-03-03T20:00:00+12:00 +11:00") == in_use
    expect files_and_folders() == before and not ask("status").contains("\norder ")
  })
}

test "sealed time is refused as a running logger would refuse it" {
  while_down(() => {
    before = files_and_folders()
    command = each(
      "order 2030-03-01T20:00:00+12:00 +11:00",
      "order 2030-03-02T00:00:00+12:00 +11:00",
      "order 2029-01-01T00:00:00Z +11:00",
      "withdraw 2030-03-01T20:00:00+12:00",
    )
    expect shiplog(command)
      == CommandResult { exit_code: 1, stdout: "refused that would change a sealed day\n" }
    expect files_and_folders() == before
  })
}

test "an order that a sealed day has is there already" {
  while_down(() => {
    expect ask(retard) == "ok"
    stop(start_logger())
    expect file_names().has(second_day) and ask(retard) == "ok already"
  })
}

type Trouble = full_disk | ruined | deleted

test "an order fails if open.log can't be used, and can be given again" {
  while_down(() => {
    whole = read_file("voyage/open.log") else panic("there's no open.log")
    match each(Trouble.all) {
      :full_disk => set_disk_fault(:full)
      :ruined => write_file("voyage/open.log", "ruined")
      :deleted => remove_file("voyage/open.log")
    }

    result = shiplog(retard)
    expect result.exit_code == 3 and result.stdout.starts_with("failed ")
    set_disk_fault(:ok)
    write_file("voyage/open.log", whole)
    expect ask(retard) == "ok"
  })
}

// Whether `status` shows the order that this command gives.
fn stands(command: Str) -> Bool { ask("status").lines().has(command) }

fn mend_a_mistake_under_faults(command: Str, replay: Str = "") {
  while_down(() => {
    mistake = "order 2030-03-02T10:00:00+12:00 +13:00"
    expect ask(mistake) == "ok"

    // A second try may find the first one's line, which needn't be on the disk.
    replies = simulate(replay: replay, () => [shiplog(command).stdout, shiplog(command).stdout])
    power_loss()
    expect file_names().size == 1
    set_aside = read_file("voyage/unreadable.log")
    last = shiplog(command)
    expect last.exit_code == 0
    if replies.any(earlier => earlier.starts_with("ok")) { expect last.stdout == "ok already\n" }
    expect last.stderr
      == if read_file("voyage/unreadable.log") == set_aside {
        ""
      } else {
        "moved 1 torn or damaged lines from open.log to unreadable.log\n"
      }

    power_loss()
    _ = start_logger()
    day = day_text(second_day)
    expect day.contains(if command.starts_with("order") { "\nlength 25h" } else { "\nlength 24h" })
    expect day.lines().any(line => {
      line.starts_with("down 2030-03-02T09:00:00.") and line.ends_with(": the logger was stopped")
    })

    expect ask("verify").ends_with("the record is continuous")
  })
}

const withdrawal = "withdraw 2030-03-02T10:00:00+12:00"

test "whatever fails, what was answered ok outlasts a power cut, and the outage keeps its cause" {
  set_time_limit(120s)
  mend_a_mistake_under_faults(each(withdrawal, "order 2030-03-02T10:00:00+12:00 +11:00"))
}

test "a withdrawal that a power cut tore is set aside, and taken when it's given again" {
  faults = "disk_full(write, 3), crash(Disk.open, 3), torn_power_loss(crash, 1)"
  mend_a_mistake_under_faults(withdrawal, faults)
}

test "wherever a sealing stops, an order inside its day is taken just when the day has no file" {
  set_time_limit(120s)
  while_down(() => {
    logger = simulate(() => {
      started = scenarios.start_command("voyage run")
      scenarios.wait(1s)
      started
    })

    logger.signal(:kill)
    _ = logger.wait_for_exit(10s)
    if each(false, true) { power_loss() }
    stored = read_file("voyage/days/{second_day}")
    reply = shiplog(retard).stdout
    expect reply == if stored is none { "ok\n" } else { "refused that would change a sealed day\n" }
    expect ask("order 2030-03-03T05:00:00Z +10:00") == "ok"
    power_loss()
    expect read_file("voyage/days/{second_day}") == stored

    _ = start_logger()
    day = day_text(second_day)
    expect if stored is some(text) { day == text } else { day.contains("\nlength 25h00m00s\n") }
    expect ask("status").ends_with(" +10:00")
    expect ask("verify").ends_with("the record is continuous")
  })
}

test "of officers who race each other and a starting logger, just those who hear ok give an order" {
  set_time_limit(120s)
  while_down(() => {
    orders = [1, 2, 3].map(hour => "order 2030-03-04T0{hour}:00:00.000+12:00 +12:00")
    logger_starts = each(false, true)
    results = simulate(only: [], () => {
      if logger_starts { _ = scenarios.start_command("voyage run") }
      tasks.map_index(orders.size, turn => shiplog(orders[turn]))
    })

    power_loss()
    taken = CommandResult { stdout: "ok\n" }
    expect logger_starts or results.has(taken)
    for turn, result in results {
      expect result == if stands(orders[turn]) { taken } else { in_use }
    }

    _ = start_logger()
    expect ask("verify").ends_with("the record is continuous")
  })
}
