// Helpers for tests that run the whole program, on a simulated machine whose clock starts at 09:00
// UTC on 2027-03-01.
import io
import time
import server/scenarios {
  CommandResult, HostProcess, becomes_true, main_host, move_clock, read_file, run_command,
  start_command, wait,
}
import ./client
import ./main

// Plays a scene on that machine. Nothing is running yet.
pub fn aboard(scene: fn()) {
  scenarios.run(main.main, autostart: false, other_programs: socket_tool, scene)
}

// These run as programs of their own, since a test can't see the machine's sockets.
fn socket_tool(name: Str) -> u8 {
  if name == "write-socket" {
    return client.session("voyage/socket", logger => logger.exchange(io.read_stdin()))
  }

  io.remove("voyage/socket") catch _ { return 1 }
  0
}

// Writes these lines in one go, and returns the replies.
pub fn write_socket(lines: Str) -> Text {
  run_command("", input: lines, program: "write-socket").stdout
}

pub fn remove_socket() {
  expect run_command("", program: "remove-socket").exit_code == 0
}

pub fn shiplog(arguments: Str) -> CommandResult { run_command("voyage {arguments}") }

pub fn feed(input: [u8]) -> CommandResult { run_command("voyage feed", input: input) }

pub fn start_logger(options: Str = "") -> HostProcess {
  logger = start_command("voyage run {options}")
  expect becomes_true(10s, () => logger.stderr().contains("ready"))
  logger
}

// Begins a voyage at the midnight before, and starts its logger.
pub fn set_sail(zone: Str, options: Str = "") -> HostProcess {
  expect shiplog("begin {zone} --from 2027-03-01T00:00:00{zone}") == CommandResult {}
  start_logger(options)
}

// Begins a voyage at this time, with the system's clock set to it.
pub fn begin_at(when: Str, zone: Str = "+00:00") {
  move_clock(time_until(when))
  expect shiplog("begin {zone} --from {when}") == CommandResult {}
}

pub fn stop(logger: HostProcess) {
  logger.signal(:term)
  expect logger.wait_for_exit(10s) == 0
}

pub fn moment(when: Str) -> Moment { time.parse(when) else panic("not a time") }

pub fn time_until(when: Str) -> Duration {
  moment(when) - Moment.from_ms(scenarios.checkpoint().at)
}

pub fn wait_until(when: Str) { wait(time_until(when)) }

pub fn file_names() -> List<Text> {
  paths = main_host().edit_disk(disk => disk.files.keys())
  paths.filter_map(path => path.strip_prefix("voyage/days/").map(name => copy name)).sorted()
}

pub fn files_and_folders() -> (Map<Text, List<u8>>, List<Text>) {
  main_host().edit_disk(disk => (copy disk.files, disk.folders.keys()))
}

pub fn day_text(name: Str) -> Text {
  read_file("voyage/days/{name}") else panic("there's no {name}")
}

// Runs a command that has to succeed, and returns the one line that it prints.
pub fn ask(arguments: Str) -> Text {
  result = shiplog(arguments)
  expect result.exit_code == 0 and result.stderr == ""
  copy result.stdout.trim_end()
}

pub fn time_in(text: Str, label: Str) -> Moment {
  (_, some(rest)) = text.cut_text(label) else panic("there's no {label}")
  time.parse(rest.lines()[0].cut(' ').0) else panic("{label} has no time")
}

// Returns the names of the files that have an entry with this id, once for each time they have it.
pub fn places_of(id: Str) -> List<Text> {
  var places = List<Text>()
  for name in file_names().filter(each => each.ends_with(".log")) {
    for _ in 0..day_text(name).count(" {id} Fog\n") { places.push(name) }
  }

  for _ in 0..(read_file("voyage/open.log") else "").count(" {id} Fog\n") {
    places.push("open.log")
  }

  places
}
