// The `read` command, on the real program.
import tasks
import server/scenarios { CommandResult, HostProcess, main_host, move_clock, remove_file, wait }
import ./logbook_helpers { ids_in }
import ./program_helpers {
  aboard, ask, begin_at, day_text, feed, shiplog, start_logger, stop, time_until,
}

with scenarios

const supplement = "0001_2030-03-01.supplement.log"

// Moves the clock in steps that are too short to be outages, and has the logger look at each.
fn sail_until(when: Str) {
  while time_until(when) > 0s {
    move_clock(min(time_until(when), 50m))
    expect ask("withdraw 2099-01-01T00:00:00Z") == "ok already"
  }
}

fn send_on_time(line: Str) {
  sail_until(line.cut(' ').0)
  expect feed("{line}\n").stdout == "ok\n"
}

// Plays a scene in which day 1 is sealed, day 2 is open, and the logger is running.
fn after_collision(scene: fn(HostProcess)) {
  aboard(() => {
    begin_at("2030-03-01T08:00:00+12:00", "+12:00")
    logger = start_logger()
    expect ask("order 2030-03-02T02:00:00+12:00 +11:00") == "ok"
    send_on_time("2030-03-01T22:00:00+12:00 a Fog")
    send_on_time("2030-03-01T23:30:00+12:00 b Speed reduced")
    send_on_time("2030-03-02T01:30:00+12:00 c Vessel sighted")
    send_on_time("2030-03-02T01:20:00+11:00 d Collision")
    sail_until("2030-03-01T14:25:00Z")
    expect feed("2030-03-01T23:10:00+12:00 e Whistle sounded\n").stdout.starts_with("ok late")
    sail_until("2030-03-02T03:00:00+11:00")
    scene(logger)
  })
}

test "a span is read whether or not the logger is running" {
  after_collision(logger => {
    if each(false, true) { stop(logger) }
    (received, _) = day_text(supplement).lines()[1][9..].cut(' ')
    expect received.starts_with("2030-03-01T14:25:00.")
    expect ask("read --from 2030-03-01T23:00:00+12:00 --until 2030-03-02T02:00:00+11:00") == """
      day 1 2030-03-01 sealed
      late 2030-03-01T23:10:00.000+12:00 received {received} e Whistle sounded
      entry 2030-03-01T23:30:00.000+12:00 b Speed reduced
      day 2 2030-03-02 open
      entry 2030-03-02T01:30:00.000+12:00 c Vessel sighted
      clocks 2030-03-02T01:00:00.000+11:00 from +12:00
      entry 2030-03-02T01:20:00.000+11:00 d Collision
      the extract is sound: entries 4
      """
  })
}

test "a day can be asked for by its number, its date or its time, and no option gives them all" {
  after_collision(_ => {
    (first, second) = (ask("read --day 1"), ask("read --day 2"))
    expect first.starts_with("day 1 2030-03-01 sealed\n")
    expect first == ask("read --date 2030-03-01")
      and first == ask("read --until 2030-03-01T12:00:00Z")
    expect second == ask("read --date 2030-03-02")
      and second == ask("read --from 2030-03-01T12:00:00Z")
    expect ask("read").starts_with("{first.cut_last('\n').0}\n{second.cut_last('\n').0}\n")
  })
}

test "if no day meets the request, only standard error says so" {
  after_collision(_ => {
    for (arguments, why) in [
      ("--day 3", "the record ends before that day"),
      ("--until 2030-03-01T08:00:00+12:00", "the record has no day in that time"),
      ("--date 0001-01-01", "no day in the record has that date"),
    ] {
      expect shiplog("read {arguments}")
        == CommandResult { exit_code: 1, stderr: "shiplog: {why}\n" }
    }
  })
}

test "a request is of one kind, and a span isn't empty" {
  aboard(() => {
    arguments = each(
      "--day 0",
      "--date 2030-02-30",
      "--day 1 --date 2030-03-01",
      "--day 1 --until 2030-03-01T00:00:00Z",
      "--date 2030-03-01 --from 2030-03-01T00:00:00Z",
      "--from 2030-03-01T12:00:00+12:00 --until 2030-03-01T00:00:00Z",
      "--from 2030-03-02T00:00:00Z --until 2030-03-01T00:00:00Z",
      "--from yesterday --until 2030-03-01T00:00:00Z",
    )
    expect shiplog("read {arguments}").exit_code == 2
  })
}

test "an extract that isn't sound exits with 1, until the loss is accepted" {
  after_collision(_ => {
    remove_file("voyage/days/{supplement}")
    result = shiplog("read --day 1")
    expect result.exit_code == 1 and result.stdout.ends_with("is NOT sound: entries 2\n")
    expect shiplog("read --day 2").exit_code == 0
    expect ask("accept-loss {supplement}") == "ok"
    expect ask("read --day 1").lines()[1] == "LOST late entries 1, accepted by a person"
  })
}

fn ids_read() -> List<Text> { ids_in(ask("read")) }

test "a reader who races with senders and a sealing has each earlier entry once" {
  set_time_limit(120s)
  after_collision(_ => {
    move_clock(time_until("2030-03-03T00:01:00+11:00") - each(0ms, 2ms))
    extracts = simulate(only: [], () => tasks.map_index(4, turn => {
      if turn >= 2 { return ids_read() }
      expect feed("2030-03-0{turn + 1}T12:00:00+11:00 new Fog\n").exit_code == 0
      ids_read()
    }))

    for turn, ids in extracts {
      expect ids.filter(id => id != "new") == ["a", "e", "b", "c", "d"]
      expect Int(turn < 2) <= ids.count(id => id == "new") <= 2
    }
  })
}

test "whatever stops a sealing, an extract before the restart is sound and changes nothing" {
  set_time_limit(120s)
  after_collision(logger => {
    sail_until("2030-03-03T00:00:59+11:00")
    simulate(() => {
      move_clock(1s)
      _ = feed("\n")
      wait(1s)
    })

    logger.signal(:kill)
    _ = logger.wait_for_exit(10s)

    // The simulation may cut the power after this command too, so this counts writes, and doesn't
    // compare the files.
    changes = main_host().edit_disk(disk => disk.changes_tried)
    printed = ask("read")
    expect printed.count("\nday 2 ") == 1 and ids_in(printed) == ["a", "e", "b", "c", "d"]
    expect main_host().edit_disk(disk => disk.changes_tried) == changes
  })
}
