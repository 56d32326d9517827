// The rules of NOTES.md, tried on the real program under crashes, power cuts and a failing disk.
// The files are judged by their text, with none of the program's own readers.
import time
import server/scenarios { HostProcess, move_clock, power_loss, read_file, start_command, wait }
import ./program_helpers {
  aboard, ask, day_text, feed, file_names, places_of, set_sail, shiplog, start_logger, time_in,
  time_until,
}
import ./time_helpers { ZoneHours }

with scenarios

fn sealed_names() -> List<Text> {
  file_names().filter(name => name.ends_with(".log") and not name.contains("supplement"))
}

fn expect_continuous(start: Str) {
  var end = time.parse(start) else panic("not a time")
  for name in sealed_names() {
    expect time_in(day_text(name), "\nfrom ") == end
    expect time_in(day_text(name), "\nuntil ") > end
    end = time_in(day_text(name), "\nuntil ")
  }

  expect time_in(read_file("voyage/open.log") else "", " from ") == end
  expect ask("verify").ends_with("the record is continuous")
}

const first_day = "0001_2027-03-01.log"
const supplement = "0001_2027-03-01.supplement.log"

test "whatever fails around midnight, acknowledged entries are there once and retries add no more" {
  set_time_limit(120s)
  aboard(() => {
    _ = set_sail("+14:00")
    expect ask("log Fog --at 2027-03-01T12:00:00+14:00 --id early") == "ok"
    move_clock(time_until("2027-03-02T00:00:50+14:00"))
    batches = [
      [("2027-03-01T23:59:59+14:00", "before"), ("2027-03-02T00:00:00+14:00", "after")],
      [("2027-03-01T20:00:00+14:00", "late"), ("2027-03-02T00:01:00+14:00", "next")],
      [("2027-03-01T21:00:00+14:00", "later"), ("2027-03-01T12:00:00+14:00", "early")],
    ]
    inputs = batches.map(batch => batch.map(((at, id)) => "{at} {id} Fog\n").join(""))

    replies = simulate(() => inputs.map(input => {
      printed = feed(input).stdout
      wait(11s)
      printed
    }))

    power_loss()
    _ = start_logger()
    for index, batch in batches {
      for line, reply in replies[index].lines() {
        if reply.starts_with("ok") { expect places_of(batch[line].1).size == 1 }
      }
    }

    for input in inputs { expect feed(input).exit_code == 0 }
    move_clock(time_until("2027-03-03T00:02:00+14:00"))
    expect ask("log Clear") == "ok"
    power_loss()
    _ = start_logger()

    expect places_of("early") == [first_day]
    for id in ["before", "late", "later"] {
      expect places_of(id) == [first_day] or places_of(id) == [supplement]
    }

    for id in ["after", "next"] { expect places_of(id) == ["0002_2027-03-02.log"] }
    expect_continuous("2027-03-01T00:00:00+14:00")
  })
}

test "whatever fails while the logger recovers, the next run completes the record" {
  set_time_limit(120s)
  aboard(() => {
    _ = set_sail("+12:00")
    expect ask("log Fog --id early --at 2027-03-01T12:00:00+12:00") == "ok"
    expect ask("order 2027-03-02T00:00:00+12:00 -12:00") == "ok"
    power_loss()
    move_clock(time_until("2027-03-03T12:00:00-12:00"))
    simulate(() => {
      _ = start_command("voyage run")
      wait(1s)
    })

    seen = sealed_names().map(name => (copy name, day_text(name)))
    power_loss()
    move_clock(time_until("2027-03-03T13:00:00-12:00"))
    _ = start_logger()
    expect sealed_names() == [first_day, "0002_2027-03-01.log", "0003_2027-03-02.log"]
    expect sealed_names().map(name => day_text(name).contains("\nDOWNTIME")) == [false, true, true]
    expect seen.all(((name, text)) => day_text(name) == text)
    expect places_of("early") == [first_day]
    expect_continuous("2027-03-01T00:00:00+12:00")
  })
}

type Hours = Int where -30 <= it <= 30
type Action = log(Hours) | resend | order(Hours, ZoneHours) | pass(Hours) | power_cut(Hours)
type Actions = List<Action> where it.size <= 14

fn hours_from_now(hours: Int) -> Moment {
  Moment.from_ms(scenarios.checkpoint().at).round_down(1h) + 1h * hours
}

test "on any voyage, each entry is in the day that has its time, and sealed days stay" (
  actions: Actions,
) {
  set_time_limit(120s)
  aboard(() => {
    // The voyage ends with a jump of up to five weeks.
    options = "--max-gap 366"
    _ = set_sail("+00:00", options)
    var logged = List<Moment>(), sealed = Map<Text, Text>()
    for action in actions {
      match action {
        :log(hours) => {
          at = hours_from_now(-hours.abs())
          is_in_voyage = at >= (time.parse("2027-03-01T00:00:00Z") else panic("not a time"))
          expect (feed("{at} e{logged.size} Fog\n").exit_code == 0) == is_in_voyage
          if is_in_voyage { logged.push(at) }
        }
        :resend => for id, at in logged { expect feed("{at} e{id} Fog\n").stdout == "ok already\n" }
        :order(hours, zone) => {
          _ = shiplog(
            "order {hours_from_now(hours)} {if zone < 0 { "-" } else { "+" }}{zone.abs().zero_pad(2)}:00"
          )
        }
        :pass(hours) => move_clock(1h * hours)
        :power_cut(hours) => {
          power_loss()
          move_clock(1h * hours * 2)
          _ = start_logger(options)
        }
      }

      for name in sealed_names() {
        expect sealed.get_or_insert(name, day_text(name)) == day_text(name)
      }
    }

    move_clock(
      time_until("2027-03-01T00:00:00Z")
        + 24h * 3
        + 60h * actions.count(action => action is :pass(_) | :power_cut(_))
    )
    expect ask("log Clear") == "ok"
    expect_continuous("2027-03-01T00:00:00Z")
    for name, text in sealed { expect day_text(name) == text }
    for id, at in logged {
      [place] = places_of("e{id}") else panic("e{id} isn't there just once")
      day = day_text(place.replace(".supplement", ""))
      expect time_in(day, "\nfrom ") <= at < time_in(day, "\nuntil ")
    }
  })
}
