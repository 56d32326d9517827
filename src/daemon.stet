// The running logger: one loop that owns the logbook, and waits for senders, midnight and signals.
import io
import sockets
import system
import tasks
import ./change { Change }
import ./entry
import ./logbook { Logbook, Outcome, Policy }
import ./senders { SentLine, Senders }
import ./ship_time { Instant }

// `logbook` is none after a failure, such as a full disk, until it can be opened again. That's
// recorded as a crash, so a wrong clock doesn't drop it.
type Keeper {
  folder: read io.Folder,
  policy: Policy,
  logbook: Logbook? = none,
  trouble: Text? = none,  // why the log couldn't be kept, at the last try
}

// Brings the logbook up to date, and then makes the changes.
fn Keeper.submit(edit self, changes: [Change]) -> List<Outcome> {
  claim before Logbook.submit(_, _, time) {
    any Logbook.catch_up(_, until, _) returned _ { until == time }
  }

  var current = @logbook.take() else Logbook.open(@folder)
  time = @believed_time(current) catch e {
    current.stand_by()
    @logbook = current
    fail e
  }

  current.catch_up(time, @policy)
  outcomes = current.submit(changes, time)
  @logbook = current
  outcomes
}

fn Keeper.believed_time(self, current: Logbook) -> Instant {
  time = ship_time.now()
  current.check_clock(time, @policy)
  time
}

fn Keeper.accept_loss(edit self, supplement: Str) -> Outcome {
  not_now = Outcome.failed("the logger can't keep the log just now")
  if @trouble is not none { return not_now }
  time = ship_time.now()
  var current = @logbook.take() else return not_now
  outcome = current.accept_loss(supplement, time)
  @logbook = current
  outcome
}

// The limit is for a system clock that's set, and for a disk that recovers.
fn Keeper.time_to_wait(self) -> Duration {
  if @trouble is not none { return 5s }
  current = @logbook else return 5s
  due = Moment.epoch() + current.book.calendar.end() * 1us + @policy.grace
  (due - Clock.now()).clamp(0s, 1m)
}

type Parsed = change(Change) | loss(supplement: Text) | status | malformed(Text)

fn parse(line: SentLine) -> Parsed {
  bytes = line.bytes else return :malformed("the line is over {senders.max_line_bytes} bytes")
  text = bytes.utf8() else return :malformed("the line isn't UTF-8")
  if text == "status" { return :status }
  if text.strip_prefix("accept-loss ") is some(supplement) { return :loss(supplement) }
  :change(Change.parse(text) catch e {
    return match e {
      change.Malformed(problem) => :malformed(problem.message)
      entry.Malformed(problem) => :malformed(problem.message)
    }
  })
}

// Returns a reply for each line. All that arrived together share one sync.
fn Keeper.answer(edit self, lines: [SentLine]) -> List<Text> {
  parsed = lines.map(line => parse(line))
  changes = parsed.filter_map(each => if each is :change(change) { change } else { none })
  was_working = @logbook is not none and @trouble is none
  @trouble = none
  replies = @submit(changes).map(outcome => outcome.reply()) catch e {
    if was_working {
      Log.line("can't keep the log, and will try again: {system.unquoted_line("{e}")}")
    }

    @trouble = "{e}"
    List.filled(changes.size, "failed {e}")
  }

  if not was_working and @trouble is none { Log.line("keeping the log again") }

  var answered = 0
  parsed.map(each => match each {
    :malformed(problem) => "refused {problem}"
    :loss(supplement) => @accept_loss(supplement).reply() catch e { "failed {e}" }
    :status => if @trouble is some(reason) { "failed {reason}" } else { "ok" }
    :change(_) => {
      answered += 1
      replies[answered - 1]
    }
  })
}

// Runs until a signal tells it to stop.
pub fn run(top: Path, socket: Path, policy: Policy) {
  folder = io.Folder.open_to_edit(top)
  _lock = logbook.lock(folder)
  sockets.receive_signals([:int, :term, :hup], signals => {
    var callers = Senders.listen(socket), keeper = Keeper { folder, policy }
    _ = keeper.submit([])
    Log.line("ready")
    loop {
      pause = keeper.time_to_wait()
      (_, signal) = tasks.race(() => callers.wait(), () => signals.next(pause))
      lines = callers.take_lines()
      callers.reply(lines, keeper.answer(lines))

      // Other loggers reopen their files at SIGHUP, so it's sent out of habit. It's ignored.
      if signal is some(:int | :term) { break }
    }

    callers.hang_up()
    if keeper.logbook.take() is some(current) {
      current.stop(some(ship_time.now()) catch _ { none })
    }
  })
}
