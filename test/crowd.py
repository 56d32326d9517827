#!/usr/bin/env python3
# Holds 512 connections to the built program, $PROGRAM, and then has one sender leave its replies
# unread. It runs in an empty folder.
import datetime, os, socket, subprocess

PROGRAM = os.environ["PROGRAM"]


def connect():
    connection = socket.socket(socket.AF_UNIX)
    connection.settimeout(60)
    connection.connect("voyage/socket")
    return connection


def log(connection, tag):
    connection.sendall(f"entry {now} {tag} Fog\n".encode())
    return connection.makefile().readline()


subprocess.run([PROGRAM, "voyage", "begin", "+00:00"], check=True)
now = datetime.datetime.now(datetime.timezone.utc).isoformat()
logger = subprocess.Popen([PROGRAM, "voyage", "run", "--grace", "1h"], stderr=subprocess.PIPE)
try:
    assert any(b"ready" in line for line in logger.stderr)
    crowd = []
    for tag in range(512):
        crowd.append(connect())
        assert log(crowd[-1], tag) == "ok\n"

    # Each empty line gets a refusal, which piles up until the logger cuts the sender off.
    try:
        for _ in range(1000):
            crowd[0].sendall(b"\n" * 10_000)
        raise AssertionError("a sender that never reads wasn't cut off")
    except ConnectionError:
        pass

    for tag in range(1, 512):
        assert log(crowd[tag], tag) == "ok already\n"
finally:
    logger.kill()
    logger.wait()
