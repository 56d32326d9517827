#!/bin/sh
# Tests the built program, $PROGRAM, with real files, sockets and signals. It runs in an empty folder.
set -eu

# wait_for TEST...: waits up to thirty seconds for the test to pass.
wait_for() {
  for _ in $(seq 300); do
    if "$@"; then return; fi
    sleep 0.1
  done
  echo "still not true: $*"
  exit 1
}

utc() { date -u -d "$1" +%Y-%m-%dT%H:%M:%SZ; }

# The zone makes it about noon aboard, so that no midnight comes while this runs.
zone=$(printf '%+03d:00' $((12 - $(date -u +%-H))))
"$PROGRAM" voyage begin "$zone" --from "$(utc '3 days ago')"
"$PROGRAM" voyage run --grace 0s 2> messages &
logger=$!
trap 'kill $logger 2> /dev/null || true' EXIT
wait_for grep -q ready messages

test "$(ls voyage/days | wc -l)" = 3
test "$(stat -c %A voyage/days/0001_* | tr -dc w)" = ""
head -n -1 voyage/days/0001_* | sha256sum | cut -d ' ' -f 1 > digest
grep -qf digest voyage/days/0002_*
if "$PROGRAM" voyage run 2> second; then echo "a second logger started"; exit 1; fi

kill -TERM $logger
wait $logger
