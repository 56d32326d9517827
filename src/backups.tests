// Files that are put back from the wrong backup, on the real program. The deck's log is in voyage/,
// and the engine room's began with it, so their files have the same names.
import server/scenarios {
  CommandResult, HostProcess, becomes_true, move_clock, read_file, remove_file, run_command,
  start_command, write_file,
}
import ./program_helpers {
  aboard, ask, begin_at, day_text, file_names, shiplog, start_logger, stop, time_until,
}

with scenarios

const began = "2030-03-01T08:00:00+12:00"
const first_day = "0001_2030-03-01.log"
const second_day = "0002_2030-03-02.log"
const drill = "log --at 2030-03-02T11:00:00+12:00 --id d2 'Man overboard drill'"

fn tell_engine(arguments: Str) { expect run_command("engine {arguments}").exit_code == 0 }

// Plays a scene on March 4, with both loggers running. The engine room gives `command` on March 2.
fn two_voyages(command: Str = "status", scene: fn(HostProcess)) {
  aboard(() => {
    begin_at(began, "+12:00")
    tell_engine("begin +12:00 --from {began}")
    logger = start_logger()
    engine = start_command("engine run")
    expect becomes_true(10s, () => engine.stderr().contains("ready"))
    expect ask("log --at {began} --id a Deck") == "ok"
    tell_engine("log --at {began} --id a Engine")

    move_clock(time_until("2030-03-02T11:00:00+12:00"))
    tell_engine(command)
    move_clock(time_until("2030-03-04T09:00:00+12:00"))
    for folder in ["voyage", "engine"] { expect run_command("{folder} log Clear").stdout == "ok\n" }

    scene(logger)
  })
}

// Plays a scene with the engine room's files in place of the deck's, and then puts those back.
fn with_wrong_files(names: [Str], scene: fn()) {
  own = names.map(name => day_text(name))
  for name in names {
    write_file("voyage/days/{name}", read_file("engine/days/{name}") else panic("it isn't there"))
  }

  scene()
  for index, name in names { write_file("voyage/days/{name}", own[index]) }
}

fn fog_on(day: Int) -> Text { "log --at 2030-03-0{day}T08:30:00+12:00 --id f Fog" }

fn late_reply(day: Int) -> Text { "ok late 000{day}_2030-03-0{day}.supplement.log" }

fn expect_held_up(command: Str) {
  before = file_names()
  result = shiplog(command)
  expect result.exit_code == 3 and result.stdout.starts_with("failed days/{second_day}: ")
  expect file_names() == before
}

test "a day takes no entries while another voyage's file stands in for it, and later days do" {
  two_voyages(each("status", drill), _ => {
    with_wrong_files([second_day], () => {
      expect_held_up(drill)
      expect ask(fog_on(3)) == late_reply(3) and ask(fog_on(4)) == "ok"
    })

    expect ask(drill) == late_reply(2)
    expect ask("read --day 2").count(" d2 Man overboard drill\n") == 1
    expect shiplog("verify").exit_code == 0
  })
}

test "two days of another voyage that link up with each other aren't believed" {
  two_voyages(scene: _ => {
    with_wrong_files([first_day, second_day], () => {
      for day in 1..=2 { expect_held_up(fog_on(day)) }
      result = shiplog("read --day 1")
      expect result.exit_code == 1 and result.stdout.starts_with("PROBLEM ")
      expect result.stdout.ends_with("\nthe extract is NOT sound: entries 0\n")
      expect shiplog("read --day 4").exit_code == 0
    })

    expect shiplog("verify").exit_code == 0
    expect ask("read --day 1").contains("\nentry 2030-03-01T08:00:00.000+12:00 a Deck\n")
  })
}

test "an order that only the other voyage's day has is refused, like any in a sealed day" {
  order = "order 2030-03-02T20:00:00+12:00 +12:00"
  two_voyages(order, _ => with_wrong_files([second_day], () => {
    expect shiplog(order)
      == CommandResult { exit_code: 1, stdout: "refused that would change a sealed day\n" }
  }))
}

test "a day that's moved away holds up neither of its neighbors" {
  two_voyages(scene: _ => {
    remove_file("voyage/days/{second_day}")
    for day in [1, 3] { expect ask(fog_on(day)) == late_reply(day) }
  })
}

test "a start beside another voyage's supplement leaves the right one lacking nothing" {
  supplement = "0001_2030-03-01.supplement.log"
  two_voyages(scene: logger => {
    expect ask("log --at 2030-03-01T11:00:00+12:00 --id b Whistle") == late_reply(1)
    tell_engine("log --at 2030-03-01T11:00:00+12:00 --id b Bilge")
    stop(logger)
    with_wrong_files([supplement, first_day][..each(1, 2)], () => {
      stop(start_logger())
      expect shiplog("verify").exit_code == 1
    })

    expect shiplog("verify").exit_code == 0
    extract = ask("read --day 1")
    expect extract.contains(" a Deck\n") and extract.contains(" b Whistle\n")
    expect not extract.contains("LOST") and extract.ends_with("is sound: entries 2")

    remove_file("voyage/days/{supplement}")
    expect shiplog("verify").stdout.contains("\nPROBLEM {supplement}: it lacks 1 of ")
  })
}
