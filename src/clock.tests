// A system clock that's wrong for a while under a running logger, on the real program.
import server/scenarios { HostProcess, move_clock }
import ./main
import ./voyage { ask, begin_at, day_text, file_names, shiplog, start_logger, stop, time_until }

with scenarios

fn set_clock(when: Str) { move_clock(time_until(when)) }

// Plays a scene in which the logger has just left a sign of life, at 12:09.
fn under_way(scene: fn(HostProcess)) {
  scenarios.run(main.main, autostart: false, () => {
    begin_at("2030-03-01T12:00:00+12:00", "+12:00")
    logger = start_logger()
    set_clock("2030-03-01T12:09:00+12:00")
    expect ask("log Clear") == "ok"
    scene(logger)
  })
}

// Seals day 1, and returns its outages from 12:09 on. The commands take some milliseconds, so the
// times are cut to the minute.
fn outages_of_first_day() -> List<Text> {
  while time_until("2030-03-02T00:01:00+12:00") > 0s {
    move_clock(50m)
    expect ask("log Clear") == "ok"
  }

  lines = day_text("0001_2030-03-01.log").lines().filter(line => line.starts_with("down "))
  lines[1..].map(line => {
    [_, from, _, until, ..] = line.split(' ').list() else panic("it has no times")
    "{from[11..16]} until {until[11..16]}: {line.cut_text(": ").1 else ""}"
  })
}

const a_year_ahead = "2031-03-01T12:09:00+12:00"

test "a clock that's a year ahead for five minutes is recorded as a jump" {
  under_way(_ => {
    set_clock(a_year_ahead)
    expect shiplog("log Fog").stdout.starts_with("failed ")
    set_clock("2030-03-01T12:14:00+12:00")
    expect ask("log Fog") == "ok"
    expect outages_of_first_day()
      == ["12:09 until 12:14: the logger was suspended, or the system's clock jumped"]
  })
}

test "a stop while the clock is wrong is recorded as a stop, and hides no later downtime" {
  under_way(logger => {
    set_clock(a_year_ahead)
    expect shiplog("log Fog").stdout.starts_with("failed ")
    stop(logger)
    set_clock("2030-03-01T12:14:00+12:00")
    next_run = start_logger()
    expect outages_of_first_day() == ["12:09 until 12:14: the logger was stopped"]

    set_clock("2030-03-02T01:00:00+12:00")
    stop(next_run)
    set_clock("2030-03-05T01:00:00+12:00")
    _ = start_logger()
    expect file_names().map(name => day_text(name).contains("\nDOWNTIME"))
      == [false, false, true, true]
  })
}

test "the status says that nothing is being logged while the clock is wrong" {
  under_way(_ => {
    set_clock(a_year_ahead)
    if each(false, true) { expect shiplog("log Fog").exit_code == 3 }
    lines = ask("status").lines().map(line => copy line)
    expect lines[0].starts_with("the logger is running, but NOT LOGGING: the system's clock says")
    expect lines[1].starts_with("ship's time 2031-") and lines[2] == "open day 1 2030-03-01"
    set_clock("2030-03-01T12:14:00+12:00")
    expect ask("status").starts_with("the logger is running\n")
  })
}
