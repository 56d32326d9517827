// Time when the logger wasn't keeping the log.
import ./ship_time { Instant, parse_instant, utc }

pub table Cause | explanation: Str {
  stopped       | "the logger was stopped"
  interrupted   | "a crash, a power cut or a failing disk"
  stalled       | "the logger was suspended, or the system's clock jumped"
}

// `from` is the logger's last sign of life, and `until` is when it came back.
pub data Outage { from: Instant, until: Instant, cause: Cause } where from < until

// Returns the part of the outage that's between two instants.
pub fn Outage.within(self, start: Instant, end: Instant) -> Outage? {
  from = max(@from, start)
  until = min(@until, end)
  if from < until { Outage { from, until, cause: @cause } } else { none }
}

pub fn Outage.line(self) -> Text { "{utc(@from)} {utc(@until)} {@cause.name}" }

pub fn Outage.parse(line: Str) -> Outage? {
  (first, some(rest)) = line.cut(' ') else return none
  (second, some(cause)) = rest.cut(' ') else return none
  from = try parse_instant(first)
  until = try parse_instant(second)
  if from < until { Outage { from, until, cause: try Cause.from_name(cause) } } else { none }
}

pub proof fn reads_back(outage: Outage) { claim Outage.parse(outage.line()) == outage }

test "an outage reads back" (outage: Outage) { expect Outage.parse(outage.line()) == outage }
