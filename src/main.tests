// These tests run the real main on a simulated machine.
import server/scenarios {
  CommandResult, move_clock, power_loss, set_disk_fault, write_file, remove_file,
}
import tasks
import ./outage
import ./program_helpers {
  aboard, ask, begin_at, day_text, feed, file_names, moment, set_sail, shiplog, start_logger, stop,
  time_until, wait_until,
}

with scenarios

test "the logger seals each day a minute after the ship's midnight" {
  aboard(() => {
    logger = set_sail("+09:30")
    wait_until("2027-03-02T00:00:59+09:30")
    expect file_names().is_empty()
    wait_until("2027-03-02T00:01:01+09:30")
    expect file_names() == ["0001_2027-03-01.log"]
    expect day_text("0001_2027-03-01.log").contains("length 24h00m00s\nentries 0\n")

    logger.signal(:hup)
    expect logger.wait_for_exit(10s) is none
    logger.signal(:term)
    expect logger.wait_for_exit(10s) == 0
  })
}

test "a folder has one voyage and one logger" {
  aboard(() => {
    expect shiplog("run").exit_code == 1
    expect shiplog("begin +15:00").exit_code == 2
    expect shiplog("begin -03:00 --from 2028-01-01T00:00:00Z")
      == CommandResult { exit_code: 1, stderr: "shiplog: a voyage can't begin in the future\n" }

    logger = set_sail("-03:00")
    expect shiplog("run") == CommandResult {
      exit_code: 1,
      stderr: "shiplog: a logger is already running in this folder\n",
    }

    logger.signal(:kill)
    expect shiplog("begin +01:00") == CommandResult {
      exit_code: 1,
      stderr: "shiplog: a voyage has already begun in this folder\n",
    }
  })
}

test "crossing the date line eastward repeats a date, and westward skips one" {
  aboard(() => {
    _ = set_sail("+12:00")
    expect ask("order 2027-03-02T00:00:00+12:00 -12:00") == "ok"
    expect ask("order 2027-03-02T00:00:00-12:00 +12:00") == "ok"
    expect ask("log 'First Monday' --at 2027-03-01T20:00:00+12:00 --id a") == "ok"
    wait_until("2027-03-01T20:00:00-12:00")
    expect ask("log 'Second Monday'") == "ok"
    wait_until("2027-03-04T01:00:00+12:00")

    expect file_names() == ["0001_2027-03-01.log", "0002_2027-03-01.log", "0003_2027-03-03.log"]
    expect day_text("0001_2027-03-01.log")
      .contains("\n\nentry 2027-03-01T20:00:00.000+12:00 a First Monday\n\n")
    expect day_text("0002_2027-03-01.log").contains("REPEATED DATE")
    expect day_text("0002_2027-03-01.log").contains(" Second Monday\n\n")
    expect day_text("0003_2027-03-03.log").contains("SKIPPED DATE")
  })
}

fn marks_of(name: Str) -> List<Text> {
  day_text(name).lines().filter(line => line.contains(" DATE: ")).map(line => copy line)
}

test "a date that comes again after another is marked, with or without restarts" {
  aboard(() => {
    begin_at("2030-03-02T06:00:00+12:00", "+12:00")
    var logger = start_logger()
    expect ask("order 2030-03-02T12:00:00+12:00 -12:00") == "ok"
    restarts = each(false, true)
    for day in 1..=4 {
      move_clock(time_until("2030-03-0{day}T18:00:00-12:00"))
      expect ask("log Fog") == "ok"
      if restarts {
        stop(logger)
        logger = start_logger()
      }
    }

    expect file_names().size == 4 and marks_of("0001_2030-03-02.log").is_empty()
    expect marks_of("0002_2030-03-01.log")
      == ["REPEATED DATE: the day before this one was 2030-03-02"]
    expect marks_of("0003_2030-03-02.log") == ["REPEATED DATE: day 1 had this date too"]
    expect marks_of("0004_2030-03-03.log").is_empty()
  })
}

test "a date that comes again at once is marked just once" {
  aboard(() => {
    begin_at("2030-03-02T06:00:00+12:00", "+12:00")
    _ = start_logger()
    expect ask("order 2030-03-03T00:00:00+12:00 -12:00") == "ok"
    move_clock(time_until("2030-03-03T06:00:00-12:00"))
    expect ask("log Fog") == "ok"
    expect marks_of("0002_2030-03-02.log")
      == ["REPEATED DATE: the day before this one was 2030-03-02"]
  })
}

test "orders make days of 25 and 23 hours, and can be replaced or withdrawn until they're sealed" {
  aboard(() => {
    _ = set_sail("+10:00")
    expect ask("order 2027-03-02T00:00:00+10:00 +08:00") == "ok"
    expect ask("order 2027-03-02T00:00:00+10:00 +09:00") == "ok"
    expect ask("order 2027-03-02T02:00:00+09:00 +10:00") == "ok"
    expect ask("order 2027-03-02T02:00:00+09:00 +10:00") == "ok already"
    expect ask("order 2027-03-02T12:00:00+10:00 +05:00") == "ok"
    expect ask("withdraw 2027-03-02T12:00:00+10:00") == "ok"
    wait_until("2027-03-03T00:10:00+10:00")
    expect day_text("0001_2027-03-01.log").contains("length 25h00m00s")
    expect day_text("0002_2027-03-02.log").contains("length 23h00m00s")
    expect ask("order 2027-03-02T02:00:00+09:00 +10:00") == "ok already"

    command = each(
      "order 2027-03-02T20:00:00+10:00 +11:00",
      "order 2027-03-03T00:00:00+10:00 +09:00",
      "withdraw 2027-03-02T02:00:00+09:00",
    )
    expect shiplog(command)
      == CommandResult { exit_code: 1, stdout: "refused that would change a sealed day\n" }
  })
}

test "an entry that wasn't acknowledged can be sent again, once the disk or the logger is back" {
  aboard(() => {
    logger = set_sail("+10:00")
    if each(false, true) { set_disk_fault(:full) } else { logger.signal(:kill) }
    first_try = shiplog("log Fog")
    expect first_try.exit_code == 3

    set_disk_fault(:ok)
    if logger.wait_for_exit(1s) is not none { _ = start_logger() }
    (_, advice) = first_try.stderr.trim_end().cut_text("try again with ")
    expect ask("log Fog {advice else ""}") == "ok"
    expect ask("log Fog {advice else ""}") == "ok already"
    wait_until("2027-03-02T00:10:00+10:00")
    expect day_text("0001_2027-03-01.log").count(" Fog\n") == 1
  })
}

test "an entry is one line, and an id is no use without a time" {
  aboard(() => {
    expect shiplog("log 'Fog\nwithdraw 2027-03-02T00:00:00Z'").exit_code == 2
    expect shiplog("log Fog --id a").exit_code == 2
  })
}

test "a late entry goes once into a supplement that's linked to its day, which doesn't change" {
  aboard(() => {
    logger = set_sail("+10:00")
    on_time = "log Fog --at 2027-03-01T18:00:00+10:00 --id a"
    late = "log Whale --at 2027-03-01T14:30:00Z --id a"
    expect ask(on_time) == "ok" and ask("order 2027-03-02T00:00:00+10:00 +09:00") == "ok"
    wait_until("2027-03-02T01:00:00+09:00")
    sealed = day_text("0001_2027-03-01.log")

    expect ask(on_time) == "ok already" and file_names().size == 1
    expect ask(late) == "ok late 0001_2027-03-01.supplement.log"
    expect ask(late) == "ok already"
    logger.signal(:kill)
    _ = start_logger()
    expect ask(late) == "ok already"

    [heading, line] = day_text("0001_2027-03-01.supplement.log").lines() else panic("not two lines")
    expect heading.ends_with(
      " supplement to 0001_2027-03-01.log {sealed.trim_end().last_bytes(64)}"
    )
    expect line.ends_with(" entry 2027-03-01T23:30:00.000+09:00 a Whale")
    expect day_text("0001_2027-03-01.log") == sealed
  })
}

test "an entry from before the voyage or from far ahead is refused" {
  aboard(() => {
    _ = set_sail("+00:00")
    expect shiplog("log Fog --at 2027-02-28T23:59:59.999999Z").stdout
      .starts_with("refused that's before")
    expect shiplog("log Fog --at 2027-03-01T10:01:00Z").stdout
      == "refused that's over an hour from now\n"
    expect ask("log Fog --at 2027-03-01T00:00:00Z") == "ok"
    expect ask("log Fog --at 2027-03-01T09:59:00Z") == "ok"
  })
}

test "an old day that's edited or gone takes no late entries, and holds up no others" {
  aboard(() => {
    _ = set_sail("+10:00")
    wait_until("2027-03-02T01:00:00+10:00")
    path = "voyage/days/0001_2027-03-01.log"
    sealed = day_text("0001_2027-03-01.log")
    late = "log Whale --at 2027-03-01T05:00:00Z"

    write_file(path, sealed.replace("entries 0", "entries 1"))
    expect shiplog(late).stdout
      == "failed days/0001_2027-03-01.log: it has changed since it was sealed\n"
    expect shiplog("verify").exit_code == 1
    remove_file(path)
    expect shiplog(late).exit_code == 1 and ask("log Fog") == "ok"
    write_file(path, sealed)
    expect ask("verify").ends_with("the record is continuous")
    expect ask(late) == "ok late 0001_2027-03-01.supplement.log"
  })
}

test "the days of the downtime are made, marked and empty, and follow the orders that stood" {
  aboard(() => {
    logger = set_sail("+12:00")
    expect ask("log Fog") == "ok" and ask("order 2027-03-03T00:00:00+12:00 -12:00") == "ok"
    wait_until("2027-03-01T22:35:00+12:00")
    cause = each(outage.Cause.all)
    match cause {
      :stopped => logger.signal(:term)
      :interrupted => power_loss()
      :stalled => {}
    }

    is_running = logger.wait_for_exit(10s) is none
    move_clock(70h)
    if not is_running { _ = start_logger() }
    expect ask("log Clear") == "ok"
    wait_until("2027-03-04T01:00:00-12:00")

    names = file_names()
    expect names == [
      "0001_2027-03-01.log", "0002_2027-03-02.log", "0003_2027-03-02.log", "0004_2027-03-03.log",
    ]
    days = names.map(name => day_text(name))
    expect days.map(day => day.contains("\nDOWNTIME")) == [false, true, true, false]
    expect days.map(day => day.count("\nentry ")) == [1, 0, 0, 1]
    expect days[0].contains("down 2027-03-01T22:3")
    expect days[0].contains(" until 2027-03-02T00:00:00.000+12:00: {cause.explanation}\n")
    expect days[3].count("\ndown ") == 1
    expect days[3].contains("down 2027-03-03T00:00:00.000-12:00 until 2027-03-03T20:35")
  })
}

test "a day that the machine sleeps through is marked, even if it lasted only an hour" {
  aboard(() => {
    _ = set_sail("+12:00")
    length = each(1h, 23h, 24h)
    if length < 24h {
      expect ask("order {moment("2027-03-02T00:00:00+12:00") + length} -12:00") == "ok"
    }

    wait_until("2027-03-01T23:59:00+12:00")
    move_clock(length + 5m)
    expect ask("log Clear") == "ok"
    expect file_names().map(name => day_text(name).contains("\nDOWNTIME")) == [false, true]
  })
}

test "a quiet day isn't downtime" {
  aboard(() => {
    _ = set_sail("+12:00")
    wait_until("2027-03-03T01:00:00+12:00")
    expect not day_text("0002_2027-03-02.log").lower_ascii().contains("down")
  })
}

test "a system clock that's far ahead seals nothing, unless the operator vouches for it" {
  aboard(() => {
    expect shiplog("begin +00:00") == CommandResult {}
    logger = start_logger("--max-gap 2")
    move_clock(24h * 4)
    expect shiplog("log Fog").stdout.ends_with("If that's right, run with --max-gap 3\n")
    move_clock(-24h * 4)
    expect ask("log Fog") == "ok" and file_names().is_empty()

    logger.signal(:kill)
    move_clock(24h * 4)
    expect shiplog("run --max-gap 2").exit_code == 1 and file_names().is_empty()
    _ = start_logger("--max-gap 3")
    expect file_names().size == 4
  })
}

test "a year of downtime is believed if --max-gap allows it, and a grace is at most 24 hours" {
  set_time_limit(120s)
  aboard(() => {
    expect shiplog("begin +00:00") == CommandResult {}
    expect shiplog("run --grace 24h1s").exit_code == 2
    move_clock(time_until("2027-03-02T00:00:01Z") + 24h * 367)
    expect shiplog("run --max-gap 366").stderr.ends_with("run with --max-gap 367\n")
    expect file_names().is_empty()
    move_clock(-1h)

    // The simulated disk needs more time for a year of files than `start_logger` allows.
    logger = scenarios.start_command("voyage run --max-gap 366")
    expect scenarios.becomes_true(2m, () => logger.stderr().contains("ready"))
    expect file_names().size == 367
  })
}

test "a clock that's a year ahead for five minutes seals nothing" {
  set_time_limit(120s)
  aboard(() => {
    begin_at("2030-03-01T08:00:00Z")
    _ = start_logger()
    move_clock(time_until("2031-03-01T08:00:00Z"))
    reply = shiplog("log Fog").stdout
    expect reply.starts_with("failed ") and reply.ends_with("--max-gap 364\n")
    expect file_names().is_empty()

    move_clock(time_until("2030-03-01T08:05:00Z"))
    expect ask("log Fog --at 2030-03-01T08:05:00Z") == "ok"
    expect ask("order 2030-03-02T02:00:00Z +01:00") == "ok"
  })
}

test "a lay-up of 14 days past the open day is believed, and a longer one needs --max-gap" {
  aboard(() => {
    begin_at("2030-03-01T08:00:00Z")
    stop(start_logger())
    if each(false, true) {
      move_clock(time_until("2030-03-16T23:59:00Z"))
      _ = start_logger()
    } else {
      move_clock(time_until("2030-03-17T00:00:00Z"))
      refusal = scenarios.start_command("voyage run")
      expect refusal.wait_for_exit(10s) == 1 and refusal.stderr().ends_with("--max-gap 15\n")
      expect file_names().is_empty()
      _ = start_logger("--max-gap 15")
    }

    expect file_names().size == 15
  })
}

// How long after the open day's end the clock comes to. `near` is counted from the limit.
type Jump = near(NearMinutes) | days(JumpDays)
type NearMinutes = Int where -3000 <= it <= 3000
type JumpDays = Int where 0 <= it <= 800
type Meeting = while_running | at_restart | at_first_run

test "with no options, a jump seals at most 15 days, and a longer one leaves the open day open" (
  jump: Jump,
  meeting: Meeting,
) {
  set_time_limit(120s)
  past_end = match jump {
    :near(minutes) => 24h * 15 + 1m * minutes
    :days(days) => 24h * days + 1h
  }

  aboard(() => {
    begin_at("2030-03-01T08:00:00Z")
    if meeting is :at_restart { stop(start_logger()) }
    if meeting is :while_running { _ = start_logger() }
    move_clock(time_until("2030-03-02T00:00:00Z") + past_end)
    if meeting is not :while_running {
      _ = scenarios.start_command("voyage run").wait_for_exit(10s)
    }

    is_believed = past_end < 24h * 15
    expect (shiplog("log Fog").exit_code == 0) == is_believed
    if is_believed {
      expect 1 <= file_names().size <= 15
    } else {
      move_clock(time_until("2030-03-01T08:05:00Z"))
      if meeting is not :while_running { _ = start_logger() }
      expect ask("log Fog") == "ok" and file_names().is_empty()
    }
  })
}

test "a system clock that goes back reopens nothing and loses nothing" {
  aboard(() => {
    _ = set_sail("+12:00")
    wait_until("2027-03-02T00:10:00+12:00")
    move_clock(-1h)
    expect ask("log Fog") == "ok late 0001_2027-03-01.supplement.log"
    wait_until("2027-03-02T00:10:00+12:00")
    expect ask("log Clear") == "ok" and file_names().size == 2
  })
}

test "a feed gets a reply for each line, in order, and a bad line spoils no other" {
  aboard(() => {
    _ = set_sail("+00:00")
    at = "2027-03-01T08:00:00Z"
    input = concat([
      "{at} a Fog\r\n\n{at} a Fog\n{at} b {"x".repeat(70_000)}\n{at} c ",
      [u8(0xff)],
      "\n{at} d Fog\n",
    ])
    expect feed(input) == CommandResult {
      exit_code: 1,
      stdout: """
        ok
        refused expected a time such as 2027-03-01T09:00:00+12:00, in the years 1970 to 9998
        ok already
        refused the line is over 65536 bytes
        refused the line isn't UTF-8
        ok

        """,
    }
  })
}

test "a line that was cut short isn't logged" {
  aboard(() => {
    _ = set_sail("+00:00")
    result = feed("2027-03-01T08:00:00Z a Fog\n2027-03-01T08:00:00Z b Depth 1")
    expect result.exit_code == 3 and result.stdout == "ok\n"
    expect not (scenarios.read_file("voyage/open.log") else "Depth").contains("Depth")
  })
}

test "senders who race with each other and with midnight get each entry logged once" {
  aboard(() => {
    _ = set_sail("+14:00")
    move_clock(time_until("2027-03-02T00:01:00+14:00") - each(0ms, 1ms, 1s))
    replies = simulate(only: [], () => tasks.map_index(3, sender => {
      feed("2027-03-01T23:59:59+14:00 all Fog\n2027-03-01T23:59:59+14:00 {sender} Own\n").stdout
    }))

    expect replies.all(reply => reply.count("ok") == 2)
    expect replies.sum(reply => reply.count("already")) == 2
    wait_until("2027-03-02T00:05:00+14:00")
    all = file_names().map(name => day_text(name)).join("")
    expect all.count(" Fog\n") == 1 and all.count(" Own\n") == 3
  })
}

test "the status shows the open day and the orders that stand, even with the logger down" {
  aboard(() => {
    logger = set_sail("+10:00")
    expect ask("log Fog") == "ok" and ask("order 2027-03-01T14:00:00Z +09:00") == "ok"
    expect ask("order 2027-03-02T00:00:00+09:00 -13:00") == "ok"
    expect ask("status").starts_with("the logger is running\nship's time 2027-03-01T19:00:0")

    logger.signal(:kill)
    expect ask("status").starts_with("the logger is NOT RUNNING\n")
    expect ask("status").ends_with("""
      open day 1 2027-03-01
      from 2027-03-01T00:00:00.000+10:00
      until 2027-03-02T00:00:00.000+09:00
      length 25h00m00s
      unsealed entries 1
      order 2027-03-02T00:00:00.000+10:00 +09:00
      order 2027-03-02T00:00:00.000+09:00 -13:00
      """)
  })
}

test "a sealed entry is still recognized after the system's clock has gone back past it" {
  aboard(() => {
    _ = set_sail("+12:00")
    line = "log Fog --at 2027-03-01T21:00:00+12:00 --id a"
    expect ask(line) == "ok"
    wait_until("2027-03-02T00:10:00+12:00")
    move_clock(-17h)
    expect ask(line) == "ok already"
  })
}

test "a machine that starts with its clock far behind doesn't turn a day's work into downtime" {
  aboard(() => {
    logger = set_sail("+00:00")
    wait_until("2027-03-02T22:00:00Z")
    expect ask("log Fog") == "ok"
    logger.signal(:kill)

    move_clock(time_until("2000-01-01T00:00:00Z"))
    _ = start_logger()
    move_clock(time_until(each("2027-03-02T22:30:00Z", "2027-03-03T02:00:00Z")))
    wait_until("2027-03-03T02:10:00Z")

    day = day_text("0002_2027-03-02.log")
    expect not day.contains("DOWNTIME") and day.count("\ndown ") == 1
    expect day.contains("\ndown 2027-03-02T22:00:") and day.contains(": a crash")
  })
}
