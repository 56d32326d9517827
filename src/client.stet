// The commands that talk to a running logger.
import error
import io
import net
import streams { LineReader }
import system
import tasks

// Exit codes. The worst reply decides.
pub const acknowledged: u8 = 0
pub const refused: u8 = 1
pub const in_doubt: u8 = 3

// The logger may have days to seal before it answers.
const patience = 2m

// How long `status` and `accept-loss` wait for a connection.
pub const short_wait = 5s

pub type Client {
  connection: net.Conn,
  replies: LineReader,
  pub readonly exit_code: u8 = acknowledged,
}

fn Client.connect(socket: Path) -> Client {
  Client { connection: net.connect_at(socket), replies: LineReader.new(system.no_limit) }
}

// Returns none if there's no logger, or it has no room for another connection in this time.
pub fn reach(socket: Path, wait: Duration) -> Client? {
  some(tasks.limit_waits(wait, () => Client.connect(socket))) catch _ { none }
}

pub type Health = not_running | running | not_logging(reason: Text)

// A logger that doesn't answer in time, or is too old to know the question, counts as running.
pub fn health(socket: Path) -> Health {
  var logger = reach(socket, short_wait) else return :not_running
  has_answered = tasks.limit_waits(2s, () => {
    logger.connection.add("status\n")
    logger.connection.next_line(edit logger.replies)
  }) catch _ {
    false
  }

  if has_answered and logger.replies.line().strip_prefix("failed ") is some(reason) {
    :not_logging(reason.utf8_lossy())
  } else {
    :running
  }
}

// Sends whole lines, and prints the reply to each.
pub fn Client.exchange(edit self, lines: [u8]) {
  var output = List<u8>()
  tasks.limit_waits(patience, () => {
    @connection.add(lines)
    for _ in 0..lines.count(byte => byte == '\n') {
      if not @connection.next_line(edit @replies) { fail error.other("it hung up") }
      output.extend(@replies.line_with_ending())
      @exit_code = max(@exit_code, exit_code_for(@replies.line()))
    }
  }) catch e {
    io.write_stdout(output)
    fail e
  }

  io.write_stdout(output)
}

pub fn exit_code_for(reply: [u8]) -> u8 {
  if reply.starts_with("ok") {
    acknowledged
  } else if reply.starts_with("refused") {
    refused
  } else {
    in_doubt
  }
}

// Runs `talk` with a connection to the logger, and returns the exit code.
pub fn session(socket: Path, talk: fn(edit Client) fails error.Error | io.Error) -> u8 {
  client = Client.connect(socket) catch e {
    return io.report(in_doubt, "shiplog: the logger can't be reached: {e}")
  }

  client.converse(talk)
}

pub fn Client.converse(take self, talk: fn(edit Client) fails error.Error | io.Error) -> u8 {
  talk(edit self) catch e {
    return io.report(in_doubt, "shiplog: not all was acknowledged: {e}")
  }

  @exit_code
}

// Sends each line of standard input as an entry, as soon as it comes.
pub fn Client.feed(edit self) {
  var input = LineReader.new(system.no_limit)
  loop {
    chunk = io.read_stdin_chunk()
    has_ended = chunk is none
    var bytes = take chunk else List<u8>(), batch = List<u8>()
    while input.next_from_buffer(edit bytes, has_ended) catch _ {
      panic("its lines have no limit")
    } {
      // A pipe ends in the same way if its writer dies, and the whole line may be sent again.
      if not input.line_with_ending().ends_with("\n") {
        fail error.other("the last line has no newline, and may have been cut short")
      }

      batch.extend("entry ")
      batch.extend(input.line_with_ending())
    }

    if not batch.is_empty() { @exchange(batch) }
    if has_ended { return }
  }
}
