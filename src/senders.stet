// The connections to the logger's socket. Each line that a sender writes gets one line in reply.
import conns { Conns }
import net
import streams { LineReader }
import tasks

pub const max_line_bytes = 1 << 16

// `bytes` is none if it was too long.
pub data SentLine { sender: Int, bytes: List<u8>? }

pub type Senders {
  listener: net.Conn,
  connections: Conns<Int>,
  readers: Map<Int, LineReader> = Map(),
  finished: List<Int> = [],  // These are closed once they've had their replies.
  next_id: Int = 0,
}

pub fn Senders.listen(socket: Path) -> Senders {
  // An instrument may be silent for days, so there's no limit on that.
  limits = conns.Limits {
    max_unsent_bytes: 16 << 20,
    max_connections: 512,
    idle_timeout: forever,
    write_timeout: 1m,
  }

  Senders { listener: net.listen_at(socket), connections: Conns<Int>.new(limits) }
}

// Sends the replies and waits for news. A cancel loses nothing.
pub fn Senders.wait(edit self) { @connections.wait_and_accept([@listener.id()]) }

// Returns the whole lines that have arrived. A line that its sender never finished is dropped,
// since it may be only the beginning of an entry.
pub fn Senders.take_lines(edit self) -> List<SentLine> {
  var lines = List<SentLine>()
  while @connections.next() is some(event) {
    match take event {
      :accepted(connection, _) => {
        @next_id += 1
        if @connections.add(@next_id, take connection) {
          @readers[@next_id] = LineReader.new(max_line_bytes)
        }
      }
      :data(sender, bytes) => {
        edit reader = @readers.get(sender) else panic("every connection has a reader")
        lines.append(split_lines(edit reader, sender, bytes))
      }
      :read_closed(sender) => @finished.push(sender)
      :closed(sender, _) => _ = @readers.swap_remove(sender)
      :writable(_) => {}
    }
  }

  lines
}

fn split_lines(edit reader: LineReader, sender: Int, take bytes: List<u8>) -> List<SentLine> {
  var lines = List<SentLine>()
  loop {
    has_line = reader.next_from_buffer(edit bytes, false) catch _ {
      lines.push(SentLine { sender, bytes: none })
      continue
    }

    if not has_line { return lines }
    lines.push(SentLine { sender, bytes: copy reader.line() })
  }
}

pub fn Senders.reply(edit self, lines: [SentLine], replies: [Text]) {
  require lines.size == replies.size

  for index, line in lines {
    // A sender that doesn't read is cut off, as it would mismatch the replies if one were left out.
    if @connections.send(line.sender, "{replies[index]}\n") is :full {
      @connections.abort(line.sender)
    }
  }

  for sender in replace(edit @finished, []) { @connections.close(sender) }
}

// Gives the senders a moment to take their last replies.
pub fn Senders.hang_up(take self) {
  for sender, _ in @readers { @connections.close(sender) }
  deadline = Clock.monotonic() + 2s
  while not @connections.is_empty() and Clock.monotonic() < deadline {
    tasks.limit_waits(100ms, () => @connections.wait())
    while @connections.next() is not none {}
  }
}
