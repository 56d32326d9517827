// Random voyages, on the real program and on a model that's written from README.md and NOTES.md
// alone. Each reply is compared, and each day's name, bounds, marks and entries, in its file and in
// extracts.
import time
import server/scenarios { HostProcess, move_clock, power_loss }
import ./program_helpers {
  aboard, ask, day_text, feed, file_names, moment, places_of, shiplog, start_logger, time_in,
}

with scenarios

// The model counts minutes since 1970. The machine's clock is kept some seconds past one and moves
// in ticks, so the milliseconds that commands take never carry it over one of the rules' limits.
const tick = 13
const day_length = 24 * 60

fn moment_of(minute: Int) -> Moment { Moment.epoch() + 1m * minute }

fn zone_text(zone: Int) -> Text {
  "{if zone < 0 { "-" } else { "+" }}{(zone.abs() / 60).zero_pad(2)}:{(zone.abs() % 60).zero_pad(2)}"
}

data ModelDay { stem: Text, start: Int, end: Int, date: Int, marks: List<Text> }

// `supplement` is none if the entry came before its day was sealed.
data ModelEntry { at: Moment, supplement: Text? }

data Model {
  first_zone: Int,
  grace: Int,
  now: Int,
  latest: Int,  // the furthest that the clock has been
  open_from: Int,
  outages: List<(Int, Int)>,
  was_away: Bool = false,  // whether a restart has yet to be recorded
  orders: Map<Int, Int> = Map(),
  days: List<ModelDay> = [],
  entries: List<ModelEntry> = [],
}

fn Model.zone_at(self, minute: Int) -> Int {
  latest = @orders.keys().filter(at => at <= minute).max() else return @first_zone
  @orders[latest]
}

fn Model.date_at(self, minute: Int) -> Int { (minute + @zone_at(minute)) / day_length }

// Watches the ship's clocks a minute at a time, until the day that began at `start` is over.
fn Model.end_of(self, start: Int) -> Int {
  date = @date_at(start)
  var minute = start, zone = @zone_at(start)
  loop {
    minute += 1
    new_zone = @orders.get(minute) else zone
    if (minute + new_zone) / day_length > date or zone - new_zone > 12 * 60 { return minute }
    zone = new_zone
  }
}

fn Model.seal_what_is_due(edit self) {
  while @end_of(@open_from) + @grace <= @now { @seal() }
}

fn Model.seal(edit self) {
  (start, end, date) = (@open_from, @end_of(@open_from), @date_at(@open_from))
  var marks = List<Text>()
  if @days.last() is some(before) {
    if date <= before.date or @days.any(earlier => earlier.date == date) {
      marks.push("REPEATED DATE")
    }

    if date > before.date + 1 { marks.push("SKIPPED DATE") }
  }

  if @outages.any(((from, until)) => from < start and until >= end) { marks.push("DOWNTIME") }
  stem = "{(@days.size + 1).zero_pad(4)}_{time.Date.from_day_number(date)}"
  @days.push(ModelDay { stem, start, end, date, marks })
  @open_from = end

  // At a day's start, an order that keeps the zone is the same as none.
  if @zone_at(end) == @zone_at(end - 1) { _ = @orders.swap_remove(end) }
}

fn Model.pass(edit self, gap: Gap, minutes: Int) {
  @now += minutes
  if gap is not :asleep { @was_away = true }
  if @now < @latest { return }
  if @was_away or @now - @latest >= 60 { @outages.push((@latest, @now)) }
  (@latest, @was_away) = (@now, false)
}

fn Model.day_of(self, at: Moment) -> ModelDay? {
  @days.first_where(day => moment_of(day.start) <= at < moment_of(day.end))
}

// Returns how the reply has to begin, as do the next two.
fn Model.log(edit self, at: Moment) -> Text {
  if @day_of(at) is some(day) {
    supplement = "{day.stem}.supplement.log"
    @entries.push(ModelEntry { at, supplement })
    return "ok late {supplement}\n"
  }

  if at < moment_of(@open_from) { return "refused that's before the voyage" }
  if at > moment_of(@now + 60) + 30s { return "refused that's over an hour" }
  @entries.push(ModelEntry { at, supplement: none })
  "ok\n"
}

// A zone of none withdraws the order.
fn Model.order(edit self, at: Int, zone: Int?) -> Text {
  var changed = copy self
  if zone is some(new) { changed.orders[at] = new } else { _ = changed.orders.swap_remove(at) }
  is_at_start = at == @open_from or @days.any(day => day.start == at)
  if is_at_start and zone == @zone_at(at - 1) { _ = changed.orders.swap_remove(at) }
  is_repeat = changed.orders == @orders

  is_sealed =
    at < @open_from or (@days.last() is some(day) and changed.end_of(day.start) != day.end)
  if is_sealed {
    return if is_repeat and @orders.has(at) { "ok already\n" } else { "refused that would change" }
  }

  self = changed
  if is_repeat { "ok already\n" } else { "ok\n" }
}

type Zone = Int where -14 * 60 <= it <= 14 * 60
type Minutes = Int where -2 * day_length <= it <= 2 * day_length
type Ticks = Int where -100 <= it <= 300
type Grace = Int where 0 <= it <= day_length
type Lead = Int where 0 <= it <= 2 * day_length

type When = from_now(Minutes) | open_start | open_end | start_before | last_order
type Setting = to(Zone) | advance | retard | cross_date_line | withdraw
type Gap = asleep | stopped | killed | power_cut
type Downtime = Gap where it is not :asleep
type Missed = List<(When, Setting)> where it.size <= 5

// `log` with true is for the microsecond before. `miss` gives its orders before the logger
// restarts.
type Action =
  | log(When, Bool)
  | resend
  | order(When, Setting)
  | pass(Gap, Ticks)
  | pass_a_day(Gap)
  | miss(Downtime, Ticks, Missed)

type Actions = List<Action> where it.size <= 16

fn Model.minute_for(self, when: When) -> Int {
  match when {
    :from_now(minutes) => @now + minutes
    :open_start => @open_from
    :open_end => @end_of(@open_from)
    :start_before => @days.last()?.start else @open_from
    :last_order => @orders.keys().last() else @now
  }
}

fn zone_for(setting: Setting, before: Int) -> Int? {
  match setting {
    :to(zone) => zone
    :advance => min(before + 60, 14 * 60)
    :retard => max(before - 60, -14 * 60)
    :cross_date_line => if before > 0 { -12 * 60 } else { 12 * 60 }
    :withdraw => none
  }
}

type Trial { model: Model, logger: HostProcess, passes: Int = 0 }

// A minute that the clock comes back to is met a little later each time.
fn set_clock(minute: Int, passes: Int = 0) {
  move_clock(moment_of(minute) + 1s + 3s * passes - Moment.from_ms(scenarios.checkpoint().at))
}

fn Trial.order(edit self, when: When, setting: Setting) {
  at = @model.minute_for(when)
  zone = zone_for(setting, @model.zone_at(at - 1))
  command = if zone is some(new) {
    "order {moment_of(at)} {zone_text(new)}"
  } else {
    "withdraw {moment_of(at)}"
  }

  expect shiplog(command).stdout.starts_with(@model.order(at, zone))
}

fn Trial.pass(edit self, gap: Gap, ticks: Int, missed: Missed = []) {
  match gap {
    :asleep => {}
    :stopped => @logger.signal(:term)
    :killed => @logger.signal(:kill)
    :power_cut => power_loss()
  }

  @model.pass(gap, ticks * tick)
  @passes += 1
  if gap is not :asleep { _ = @logger.wait_for_exit(5s) }
  set_clock(@model.now, @passes)
  for (when, setting) in missed { @order(when, setting) }
  if gap is not :asleep { @logger = start_logger("--grace {@model.grace}m") }
}

fn Trial.act(edit self, action: Action) {
  match action {
    :log(when, is_just_before) => {
      at = moment_of(@model.minute_for(when)) - 1us * Int(is_just_before)
      reply = feed("{at} e{@model.entries.size} Fog\n").stdout
      expect reply.starts_with(@model.log(at))
    }
    :resend => for id, entry in @model.entries {
      expect feed("{entry.at} e{id} Fog\n").stdout == "ok already\n"
    }
    :order(when, setting) => @order(when, setting)
    :pass(gap, ticks) => @pass(gap, ticks)
    :pass_a_day(gap) => @pass(gap, 2 * day_length / tick)
    :miss(gap, ticks, orders) => @pass(gap, ticks, orders)
  }

  @compare_names()
}

fn Trial.compare_names(edit self) {
  // The logger looks at the clock before it answers anything.
  expect ask("withdraw 2099-01-01T00:00:00Z") == "ok already"
  @model.seal_what_is_due()
  expect file_names().filter(name => not name.contains("supplement"))
    == @model.days.map(day => "{day.stem}.log")
}

fn Model.compare_files(self) {
  for day in @days {
    text = day_text("{day.stem}.log")
    expect time_in(text, "\nfrom ") == moment_of(day.start)
    expect time_in(text, "\nuntil ") == moment_of(day.end)
    expect text.cut_text("\n\n").0.lines()[4..].map(line => copy line.cut(':').0) == day.marks
  }

  for id, entry in @entries {
    own_day = @day_of(entry.at).map(day => "{day.stem}.log")
    expect places_of("e{id}") == [entry.supplement else (own_day else "open.log")]
  }
}

// The record ends with the open day, or with the last later day that has an entry.
fn Model.record(self) -> List<ModelDay> {
  var ahead = copy self
  ahead.seal()
  while @entries.any(entry => entry.at >= moment_of(ahead.open_from)) { ahead.seal() }
  ahead.days
}

// Compares the days, marks and entries that `read` prints, for the days and the times that are
// wanted.
fn Model.compare_extract(
  self,
  options: Str,
  has_day: fn(Int, ModelDay) -> Bool,
  has_time: fn(Moment) -> Bool,
) {
  var expected = List<Text>(), count = 0
  for index, day in @record() {
    if not has_day(index + 1, day) { continue }
    state = if index < @days.size { "sealed" } else { "open" }
    expected.push("day {index + 1} {time.Date.from_day_number(day.date)} {state}")
    expected.extend(day.marks)

    var lines = List<(Moment, Text)>()
    for id, entry in @entries {
      if moment_of(day.start) <= entry.at < moment_of(day.end) and has_time(entry.at) {
        kind = if entry.supplement is none { "entry" } else { "late" }
        lines.push((entry.at, "{kind} {entry.at} e{id}"))
      }
    }

    expected.extend(lines.sorted_by(line => line.0).map(line => line.1))
    count += lines.size
  }

  result = shiplog("read {options}")
  expect result.exit_code == Int(expected.is_empty())
  if not expected.is_empty() { expected.push("the extract is sound: entries {count}") }
  expect result.stdout.lines().filter_map(line => match line.split(' ').list() {
    ["clocks" | "down", ..] => none
    ["day" | "the", ..] => some(copy line)
    ["entry", at, id, "Fog"] => some("entry {moment(at)} {id}")
    ["late", at, "received", _, id, "Fog"] => some("late {moment(at)} {id}")
    else => some(copy line.cut(':').0)
  }) == expected
}

fn Model.compare_extracts(self) {
  @compare_extract("", (_, _) => true, _ => true)
  last = @record().size
  for wanted in [last, last + 1] {
    @compare_extract("--day {wanted}", (number, _) => number == wanted, _ => true)
  }

  date = @date_at(@open_from) - 1
  @compare_extract(
    "--date {time.Date.from_day_number(date)}",
    (_, day) => day.date == date,
    _ => true,
  )

  from = @entries.last()?.at else moment_of(@open_from)
  @compare_extract("--from {from}", (_, day) => from < moment_of(day.end), at => at >= from)
  @compare_extract("--until {from}", (_, day) => moment_of(day.start) < from, at => at < from)
}

// The voyage began `lead` minutes before the logger first runs. Returns the marks of each day.
fn sail(zone: Zone, grace: Grace, lead: Lead, actions: [Action]) -> List<Text> {
  var marks = List<Text>()
  aboard(() => {
    now = scenarios.checkpoint().at / 60_000
    start = now - lead
    set_clock(now)
    _ = ask("begin {zone_text(zone)} --from {moment_of(start)}")
    var trial = Trial {
      model: Model {
        first_zone: zone,
        grace,
        now,
        latest: now,
        open_from: start,
        outages: [(start - 1, now)],
      },
      logger: start_logger("--grace {grace}m"),
    }

    trial.compare_names()
    for action in actions { trial.act(action) }
    trial.model.compare_files()
    trial.model.compare_extracts()
    trial.act(:pass_a_day(:power_cut))
    trial.act(:resend)
    trial.model.compare_files()
    trial.model.compare_extracts()
    expect ask("verify").ends_with("the record is continuous")
    marks = trial.model.days.map(day => day.marks.join(", "))
  })

  marks
}

test "from any zone and with any grace, a voyage's replies and files are the model's" (
  zone: Zone,
  grace: Grace,
  lead: Lead,
  actions: Actions,
) {
  set_time_limit(120s)
  _ = sail(zone, grace, lead, actions)
}

test "a voyage that has every mark agrees with the model" {
  marks = sail(12 * 60 + 45, 7, 1, [
    :order(:open_end, :cross_date_line),
    :log(:from_now(0), false),
    :pass(:asleep, 130),
    :order(:open_end, :cross_date_line),
    :log(:start_before, false),
    :log(:start_before, true),
    :log(:open_start, true),
  ])

  // From +12:45 to -12:00 the clocks go back past a whole date, to its eve's last 45 minutes.
  expect marks
    == ["", "REPEATED DATE, DOWNTIME", "REPEATED DATE, DOWNTIME", "", "SKIPPED DATE, DOWNTIME"]
}

test "an order for midnight that changes nothing is gone once that midnight is sealed" {
  _ = sail(0, 0, 0, [
    :order(:open_end, :to(0)),
    :pass(:asleep, 100),
    :order(:open_start, :withdraw),
  ])
}

test "date lines that are ordered after a downtime agree with the model" {
  marks = sail(12 * 60, 1, 0, [
    :log(:from_now(0), false),
    :miss(each(Gap.stopped, Gap.killed, Gap.power_cut), 300, [
      (:open_end, :cross_date_line),
      (:from_now(-day_length), :cross_date_line),
      (:from_now(-60), :advance),
      (:last_order, :withdraw),
    ]),
  ])

  expect marks[..3] == ["", "REPEATED DATE, DOWNTIME", "DOWNTIME"]
}
