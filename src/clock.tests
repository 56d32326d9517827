// A system clock that's wrong for a while under a running logger, on the real program.
import server/scenarios { HostProcess, move_clock, read_file, set_disk_fault, wait, write_file }
import ./outage { Cause }
import ./program_helpers {
  aboard, ask, begin_at, day_text, feed, file_names, shiplog, start_logger, stop, time_until,
}

with scenarios

fn set_clock(when: Str) { move_clock(time_until(when)) }

// Plays a scene in which the logger has just left a sign of life, at 12:09.
fn under_way(scene: fn(HostProcess)) {
  aboard(() => {
    begin_at("2030-03-01T12:00:00+12:00", "+12:00")
    logger = start_logger()
    set_clock("2030-03-01T12:09:00+12:00")
    expect ask("log Clear") == "ok"
    scene(logger)
  })
}

// Seals day 1, and returns its outages from 12:09 on. The commands take some milliseconds, so the
// times are cut to the minute.
fn outages_of_first_day() -> List<Text> {
  while time_until("2030-03-02T00:01:00+12:00") > 0s {
    move_clock(50m)
    expect ask("log Clear") == "ok"
  }

  lines = day_text("0001_2030-03-01.log").lines().filter(line => line.starts_with("down "))
  lines[1..].map(line => {
    [_, from, _, until, ..] = line.split(' ').list() else panic("it has no times")
    "{from[11..16]} until {until[11..16]}: {line.cut_text(": ").1 else ""}"
  })
}

const a_year_ahead = "2031-03-01T12:09:00+12:00"

test "a clock that's a year ahead for five minutes is recorded as a jump" {
  under_way(_ => {
    set_clock(a_year_ahead)
    expect shiplog("log Fog").stdout.starts_with("failed ")
    set_clock("2030-03-01T12:14:00+12:00")
    expect ask("log Fog") == "ok"
    expect outages_of_first_day()
      == ["12:09 until 12:14: the logger was suspended, or the system's clock jumped"]
  })
}

test "a stop while the clock is wrong is recorded as a stop, and hides no later downtime" {
  under_way(logger => {
    set_clock(a_year_ahead)
    expect shiplog("log Fog").stdout.starts_with("failed ")
    stop(logger)
    set_clock("2030-03-01T12:14:00+12:00")
    next_run = start_logger()
    expect outages_of_first_day() == ["12:09 until 12:14: the logger was stopped"]

    set_clock("2030-03-02T01:00:00+12:00")
    stop(next_run)
    set_clock("2030-03-05T01:00:00+12:00")
    _ = start_logger()
    expect file_names().map(name => day_text(name).contains("\nDOWNTIME"))
      == [false, false, true, true]
  })
}

test "the status says that nothing is being logged while the clock is wrong" {
  under_way(_ => {
    set_clock(a_year_ahead)
    if each(false, true) { expect shiplog("log Fog").exit_code == 3 }
    lines = ask("status").lines().map(line => copy line)
    expect lines[0].starts_with("the logger is running, but NOT LOGGING: the system's clock says")
    expect lines[1].starts_with("ship's time 2031-") and lines[2] == "open day 1 2030-03-01"
    set_clock("2030-03-01T12:14:00+12:00")
    expect ask("status").starts_with("the logger is running\n")
  })
}

table WrongClock | shows: Str {
  weeks_ahead    | "2030-03-20T00:00:00Z"
  year_ahead     | a_year_ahead
  before_1970    | "1969-01-01T00:00:00Z"
}

// What happens while the clock is wrong.
type Meanwhile = entry | status | accept_loss | pause | touch

// Each spell lasts five minutes. It ends with the logger running, stopped or killed, by its cause.
data Spell { clock: WrongClock, meanwhile: List<Meanwhile>, cause: Cause } where meanwhile.size <= 4

type Spells = List<Spell> where it.size <= 4

test "whatever happens while the clock is wrong, each outage has its true times and cause" (
  spells: Spells,
) {
  set_time_limit(120s)
  under_way(first_run => {
    var logger = first_run, expected = List<Text>()
    for index, spell in spells {
      set_clock(spell.clock.shows)
      wait(61s)
      for event in spell.meanwhile {
        match event {
          :entry => expect feed("2030-03-01T00:00:00Z a Fog\n").stdout.starts_with("failed ")
          :status => expect not shiplog("status").stdout.starts_with("the logger is running\n")
          :accept_loss =>
            expect shiplog("accept-loss 0001_2030-03-01.supplement.log").exit_code == 3
          :pause => wait(6s)
          :touch =>
            write_file("voyage/open.log", read_file("voyage/open.log") else panic("it's gone"))
        }
      }

      match spell.cause {
        :stalled => {}
        :stopped => stop(logger)
        :interrupted => logger.signal(:kill)
      }

      (from, until) = ("12:{(9 + 5 * index).zero_pad(2)}", "12:{14 + 5 * index}")
      set_clock("2030-03-01T{until}:00+12:00")
      if spell.cause is not :stalled { logger = start_logger() }
      expect ask("log Fog") == "ok"
      expected.push("{from} until {until}: {spell.cause.explanation}")
    }

    expect outages_of_first_day() == expected
  })
}

test "the status gives the reason that an entry gets while the disk fails" {
  under_way(_ => {
    set_disk_fault(:full)
    _ = shiplog("log Fog")
    reason = shiplog("log Fog").stdout.strip_prefix("failed ") else panic("it didn't fail")
    expect ask("status").starts_with("the logger is running, but NOT LOGGING: {reason}ship's time ")
    set_disk_fault(:ok)
    expect ask("status").starts_with("the logger is running\n")
  })
}

test "the status waits two seconds for a logger that doesn't answer" {
  under_way(logger => {
    set_clock(a_year_ahead)
    logger.signal(:stop)
    status = scenarios.start_command("voyage status")
    expect status.wait_for_exit(1900ms) is none and status.wait_for_exit(200ms) == 0
    expect status.stdout().starts_with("the logger is running\n")
  })
}
