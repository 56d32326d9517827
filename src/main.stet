// shiplog FOLDER COMMAND
//
// Keeps a ship's log in FOLDER, with a file for each of the ship's days.
import cli
import codec
import error
import io
import system
import time
import ./archive
import ./calendar { Order }
import ./change { Change }
import ./client
import ./daemon
import ./day_file
import ./entry { Entry }
import ./extract
import ./journal
import ./logbook
import ./offline
import ./request { Request, Span, all_time }
import ./ship_time { Instant, Zone }
import ./status
import ./verify

// Only `archive.store` writes a day's file, and it can't replace one. The other files that are
// written are the journals, which never have a day's name, and unreadable.log.
claim never uses files except [
  files.read,
  archive.store,
  journal.Journal.commit,
  journal.set_aside,
  io.Folder.open_or_create,
  io.Folder.open_to_edit,
  io.Folder.make_folders,
  io.Folder.lock,
]

// Keeps a ship's log, with a file for each day by the ship's clocks.
data Shiplog { folder: cli.File, command: Command }

type Command =
  | begin(zone: ZoneText, Begin)  // begin a voyage, with the clocks in a zone such as +09:30
  | run(Run)  // run the logger, until SIGTERM or Ctrl-C
  | log(text: entry.Message, NewEntry)  // make an entry
  | feed  // make an entry for each line of input: TIME ID TEXT
  | order(time: TimeText, zone: ZoneText)  // order the clocks to keep a zone from a time on
  | withdraw(time: TimeText)  // withdraw the order for a time
  | status  // show the open day, and the orders that stand
  | read(Wanted)  // print the record, or a span, a day or a date of it
  | verify  // list the days, and check that the record is continuous
  | accept_loss(supplement: SupplementName)  // accept that the entries a supplement lacks are gone

data Begin {
  from: TimeText?,  // when the voyage began, if not now
}

data Run {
  grace: logbook.Grace = 1m,  // how long a day stays open after its end
  max_gap: u32 = 14,          // the most days of downtime to believe
}

data NewEntry {
  at: TimeText?,  // when it happened, if not now
  id: entry.Id?,  // with the same time, id and text, an entry is safe to send again
} where id is none or at is not none, "--id needs --at"

data Wanted {
  from: TimeText?,        // the first instant to print
  until: TimeText?,       // the first instant to leave out
  day: day_file.Number?,  // print the day with this number
  date: time.Date?,       // print every day that has this date
}
  where day is none or date is none, "--day can't go with --date",
    (from is none and until is none) or (day is none and date is none),
    "--from and --until can't go with --day or --date",
    is_in_order(from, until), "--from has to be before --until"

fn is_in_order(from: TimeText?, until: TimeText?) -> Bool {
  (some(first), some(second)) = (from, until) else return true
  instant_of(first) < instant_of(second)
}

type ZoneText = Text where ship_time.parse_zone(it) is not none, "must be from -14:00 to +14:00"

type TimeText = Text
  where ship_time.parse_instant(it) is not none, "must be like 2027-03-01T09:00:00+12:00"

type SupplementName = Text
  where archive.is_supplement_name(it), "must be like 0001_2027-03-01.supplement.log"

Shiplog is cli.Cli { folder as "FOLDER", command as "COMMAND" }
Begin is cli.Cli { from as "--from TIME" }
NewEntry is cli.Cli { at as "--at TIME", id as "--id ID" }

Wanted is cli.Cli {
  from as "--from TIME", until as "--until TIME", day as "--day N", date as "--date YYYY-MM-DD"
}

Run is cli.Cli { grace as "--grace DURATION", max_gap as "--max-gap DAYS" }

fn zone_of(text: ZoneText) -> Zone {
  ship_time.parse_zone(text) else panic("its type says it's a zone")
}

fn instant_of(text: TimeText) -> Instant {
  ship_time.parse_instant(text) else panic("its type says it's a time")
}

fn instant_or_now(text: TimeText?) -> Instant {
  if text is some(given) { instant_of(given) } else { ship_time.now() }
}

fn begin(top: Path, start: Instant, zone: Zone) {
  if start > ship_time.now() { fail error.other("a voyage can't begin in the future") }
  folder = io.Folder.open_or_create(top)
  _lock = logbook.lock(folder)
  logbook.begin(folder, start, zone)
}

fn send(socket: Path, change: Change) -> u8 {
  client.session(socket, logger => logger.exchange("{change.line()}\n"))
}

// Works offline if no logger takes the connection in this time.
fn send_or_work_offline<E>(
  socket: Path,
  line: Str,
  wait: Duration,
  work: fn() -> u8 fails E,
) -> u8 {
  connected = client.reach(socket, wait) else return work()
  connected.converse(logger => logger.exchange("{line}\n"))
}

// Like an entry, an order or a withdrawal waits its turn at a logger that has no room for it.
fn change_orders(top: Path, socket: Path, change: Change) -> u8 {
  send_or_work_offline(socket, change.line(), forever, () => offline.change_orders(top, change))
}

fn accept_loss(top: Path, socket: Path, supplement: SupplementName) -> u8 {
  line = "accept-loss {supplement}"
  send_or_work_offline(socket, line, client.short_wait, () => offline.accept_loss(top, supplement))
}

fn make_entry(socket: Path, take text: entry.Message, options: NewEntry) -> u8 {
  at = instant_or_now(options.at)
  id = options.id else codec.hex(Random.bytes(6))
  exit_code = send(socket, :entry(Entry { at, id, text }))
  if exit_code == client.in_doubt {
    io.print_error(
      "shiplog: so that it's logged once, try again with --at {ship_time.utc(at)} --id={id}"
    )
  }

  exit_code
}

fn check_record(top: Path) -> u8 {
  report = verify.check(io.Folder.open_to_read(top))
  io.write_stdout(report.text())
  if report.problems.is_empty() { 0 } else { 1 }
}

fn Wanted.request(self) -> Request {
  if @day is some(number) { return :day(number) }
  if @date is some(date) { return :date(date.day_number()) }
  :span(Span {
    from: @from.map(text => instant_of(text)) else all_time.from,
    until: @until.map(text => instant_of(text)) else all_time.until,
  })
}

fn read_record(top: Path, request: Request) -> u8 {
  claim never uses files except [files.read]

  folder = io.Folder.open_to_read(top)
  is_sound = extract.print(folder, request, ship_time.now(), text => io.write_stdout(text))
  if is_sound { 0 } else { 1 }
}

fn perform(top: Path, command: Command) -> u8 {
  socket: Path = "{top}/socket"
  match command {
    :begin(zone, options) => begin(top, instant_or_now(options.from), zone_of(zone))
    :run(options) => daemon.run(top, socket, logbook.Policy {
      grace: options.grace,
      max_gap_days: options.max_gap,
    })
    :log(text, options) => return make_entry(socket, text, options)
    :feed => return client.session(socket, logger => logger.feed())
    :order(time, zone) =>
      return change_orders(top, socket, :order(Order { at: instant_of(time), zone: zone_of(zone) }))
    :status => io.write_stdout(
      status.report(io.Folder.open_to_read(top), client.health(socket), ship_time.now())
    )
    :read(wanted) => return read_record(top, wanted.request())
    :verify => return check_record(top)
    :accept_loss(supplement) => return accept_loss(top, socket, supplement)
    :withdraw(time) => return change_orders(top, socket, :withdrawal(instant_of(time)))
  }

  0
}

fn main() -> u8 {
  options = cli.read<Shiplog>("shiplog") catch e { return cli.report(e) }
  perform(options.folder.path(), options.command) catch e {
    io.report(1, "shiplog: {system.unquoted_line("{e}")}")
  }
}
