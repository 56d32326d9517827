#!/usr/bin/env python3
# Kills the built program, $PROGRAM, again and again while four senders write to its socket, days are
# sealed, and verify and read are run. It runs in an empty folder.
import collections, datetime, glob, os, random, socket, subprocess, threading, time

PROGRAM = os.environ["PROGRAM"]


def stamp(seconds):
    return datetime.datetime.fromtimestamp(seconds, datetime.timezone.utc).isoformat()


def ask(line):
    """Sends one request until it's answered, as a sender should, and returns the reply."""
    deadline = time.monotonic() + 60
    while time.monotonic() < deadline:
        try:
            with socket.socket(socket.AF_UNIX) as connection:
                connection.settimeout(30)
                connection.connect("voyage/socket")
                connection.sendall(f"{line}\n".encode())
                reply = connection.makefile().readline()
            if reply.endswith("\n"):
                return reply
        except OSError:
            pass
        time.sleep(0.005)
    return "no answer"


def send_entries(sender):
    while not done.is_set():
        tag = f"{sender}-{len(replies[sender])}"
        at = time.time() - random.choice([0, 0, 1, 3, 86400])
        replies[sender][tag] = ask(f"entry {stamp(at)} {tag} Fog")


def zigzag_across_the_date_line():
    """Each crossing ends a day, so there are several days in a second."""
    zone = "+12:00"
    while not done.is_set():
        zone = "-12:00" if zone == "+12:00" else "+12:00"
        ask(f"order {stamp(time.time() + 0.05)} {zone}")
        time.sleep(0.1)


def keep_verifying():
    while not done.is_set():
        result = subprocess.run([PROGRAM, "voyage", "verify"], capture_output=True, text=True)
        if result.returncode != 0:
            alarms.append(result.stdout[-500:] + result.stderr)


def check_extract():
    acknowledged = [tag for sender in replies for tag in list(sender)]
    result = subprocess.run([PROGRAM, "voyage", "read"], capture_output=True, text=True)
    printed = collections.Counter(line.split()[-2] for line in result.stdout.splitlines() if line.endswith(" Fog"))
    if result.returncode != 0:
        alarms.append(result.stdout[-500:] + result.stderr)
    elif any(count > 1 for count in printed.values()) or any(tag not in printed for tag in acknowledged):
        alarms.append("an extract lacks or repeats an entry")


def keep_reading():
    while not done.is_set():
        check_extract()


def start_logger():
    return subprocess.Popen([PROGRAM, "voyage", "run", "--grace", "0s"], stderr=subprocess.DEVNULL)


subprocess.run([PROGRAM, "voyage", "begin", "+12:00", "--from", stamp(time.time() - 3 * 86400)], check=True)
done = threading.Event()
replies = [{} for _ in range(4)]
alarms = []
threads = [threading.Thread(target=send_entries, args=(n,), daemon=True) for n in range(4)]
threads.append(threading.Thread(target=zigzag_across_the_date_line, daemon=True))
threads.append(threading.Thread(target=keep_verifying, daemon=True))
threads.append(threading.Thread(target=keep_reading, daemon=True))
logger = start_logger()
try:
    for thread in threads:
        thread.start()
    for _ in range(60):
        time.sleep(random.uniform(0, 0.2))
        assert logger.poll() is None, "the logger ended by itself"
        logger.kill()
        logger.wait()
        logger = start_logger()
    done.set()
    for thread in threads:
        thread.join()
    assert ask(f"withdraw {stamp(time.time() + 86400)}") == "ok already\n"
    logger.terminate()
    assert logger.wait(30) == 0
finally:
    logger.kill()

check_extract()
assert not alarms, alarms[0]
sent = {tag: reply for sender in replies for tag, reply in sender.items()}
assert all(reply.startswith("ok") for reply in sent.values()), set(sent.values())
found = collections.Counter(
    line.split()[-2]
    for path in glob.glob("voyage/days/*.log") + ["voyage/open.log"]
    for line in open(path)
    if line.endswith(" Fog\n")
)
assert sent and found == collections.Counter(sent.keys()), "an entry is missing or repeated"
subprocess.run([PROGRAM, "voyage", "verify"], check=True, stdout=subprocess.DEVNULL)
print(len(sent), "entries in", len(os.listdir("voyage/days")), "files")
