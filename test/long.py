#!/usr/bin/env python3
# Has the built program, $PROGRAM, read a voyage of 40 busy days. A short extract mustn't read them
# all, and a long one mustn't hold them all. It runs in an empty folder.
import datetime, glob, os, subprocess

PROGRAM = os.environ["PROGRAM"]
DAYS, ENTRIES = 40, 500
TEXT = "x" * 2000
start = datetime.datetime.now(datetime.timezone.utc) - datetime.timedelta(hours=2)


def stamp(minutes):
    return (start + datetime.timedelta(minutes=minutes)).isoformat()


def shiplog(*arguments, **options):
    subprocess.run([PROGRAM, "voyage", *arguments], check=True, stdout=subprocess.DEVNULL, **options)


def with_logger(grace, work):
    logger = subprocess.Popen([PROGRAM, "voyage", "run", "--grace", grace], stderr=subprocess.PIPE)
    try:
        assert any(b"ready" in line for line in logger.stderr)
        work()
    finally:
        logger.kill()
        logger.wait()


def feed(prefix):
    for day in range(DAYS):
        shiplog("feed", input="".join(f"{stamp(day)} {prefix}{n} {TEXT}\n" for n in range(ENTRIES)).encode())


def fill_the_open_days():
    """Each crossing of the date line ends a day, so these days last a minute."""
    for day in range(1, DAYS + 1):
        shiplog("order", stamp(day), "-12:00" if day % 2 else "+12:00")
    feed("a")


def measure(*options):
    """Returns the last line, the bytes that were read, and the peak of memory in bytes."""
    with open("extract", "w") as output:
        reader = subprocess.Popen([PROGRAM, "voyage", "read", *options], stdout=output)
    os.waitid(os.P_PID, reader.pid, os.WEXITED | os.WNOWAIT)
    bytes_read = int(open(f"/proc/{reader.pid}/io").readline().split()[1])
    peak = os.wait4(reader.pid, 0)[2].ru_maxrss * 1024
    return subprocess.check_output(["tail", "-n", "1", "extract"], text=True), bytes_read, peak


shiplog("begin", "+12:00", "--from", stamp(0))
with_logger("24h", fill_the_open_days)
with_logger("0s", lambda: feed("late"))
total = sum(os.path.getsize(path) for path in glob.glob("voyage/days/*"))

verdict, bytes_read, short_peak = measure("--from", stamp(20), "--until", stamp(20.5))
assert verdict == f"the extract is sound: entries {2 * ENTRIES}\n", verdict
assert bytes_read < 2 * total / DAYS, bytes_read

verdict, _, long_peak = measure()
assert verdict == f"the extract is sound: entries {2 * ENTRIES * DAYS}\n", verdict
assert long_peak < short_peak + total / 4, (long_peak, short_peak)
print(f"{total} bytes in all: a day read {bytes_read}, and the peaks were {short_peak} and {long_peak}")
