// The commands that can work offline, which means with no logger running. Each takes the folder's
// lock as a logger does, prints the reply that one would give, and returns the exit code. They
// differ in what they make of trouble.
import io
import ./change { Change }
import ./client
import ./logbook { InUse, Logbook, Outcome }
import ./ship_time { now }

// Trouble exits with 3, as it does with a running logger, so that the officer gives the order
// again.
pub fn change_orders(top: Path, change: Change) -> u8 {
  outcome = submit(top, change) catch e {
    match e {
      NoVoyage(_) => return io.report(1, "shiplog: no voyage has begun in this folder")
      InUse(_) => return io.report(
        client.in_doubt,
        "shiplog: the folder is in use by another command, or by a logger that can't be reached",
      )
      else => Outcome.failed("{e}")
    }
  }

  print_reply(outcome) catch e {
    io.report(client.in_doubt, "shiplog: the reply was lost: {e}")
  }
}

// Trouble is left to main, which exits with 1.
pub fn accept_loss(top: Path, supplement: Str) -> u8 {
  folder = io.Folder.open_to_edit(top)
  print_reply(while_locked(folder, () => {
    var current = Logbook.open(folder)
    current.accept_loss(supplement, now())
  }))
}

data NoVoyage {}

fn submit(top: Path, change: Change) -> Outcome {
  folder = io.Folder.open_to_edit(top) catch io.Error { reason: :missing | :not_folder, .. } {
    fail NoVoyage {}
  }

  while_locked(folder, () => {
    if not logbook.has_begun(folder) { fail NoVoyage {} }
    logbook.submit_offline(folder, change, now())
  })
}

fn while_locked<E>(folder: io.Folder, work: fn() -> Outcome fails E) -> Outcome {
  _lock = logbook.lock(folder)
  work()
}

fn print_reply(outcome: Outcome) -> u8 {
  reply = outcome.reply()
  io.write_stdout("{reply}\n")
  client.exit_code_for(reply)
}
