#!/bin/sh
# Gives orders to the built program, $PROGRAM, where no logger answers. It runs in an empty folder.
set -eu

utc() { date -u -d "$1" +%Y-%m-%dT%H:%M:%SZ; }

# turned_away FOLDER CODE WORDS: an order there exits with that code, and says those words.
turned_away() {
  code=0
  "$PROGRAM" "$1" order "$(utc tomorrow)" +11:00 > reply 2> complaint || code=$?
  test "$code" = "$2"
  test ! -s reply
  grep -q "$3" complaint
}

mkdir empty
turned_away empty 1 "no voyage has begun"
turned_away nowhere 1 "no voyage has begun"
turned_away nowhere/deeper 1 "no voyage has begun"
test -z "$(ls -A empty)"
test ! -e nowhere

# The zone makes it about noon aboard, so that no midnight comes while this runs.
zone=$(printf '%+03d:00' $((12 - $(date -u +%-H))))
"$PROGRAM" voyage begin "$zone" --from "$(utc '3 days ago')"
test "$("$PROGRAM" voyage order "$(utc '47 hours ago')" "$zone")" = ok
test "$("$PROGRAM" voyage order "$(utc '48 hours ago')" "${zone%:00}:30")" = ok
test -z "$(ls -A voyage/days)"

"$PROGRAM" voyage run 2> messages &
logger=$!
trap 'kill $logger 2> /dev/null || true' EXIT
for _ in $(seq 300); do
  if grep -qs ready messages; then break; fi
  sleep 0.1
done
grep -qx "clock-orders 2" voyage/days/0002_*

rm voyage/socket
cp voyage/open.log before
turned_away voyage 3 "in use"
cmp before voyage/open.log
"$PROGRAM" voyage status > status
if grep -q '^order' status; then echo "an order was taken behind the logger's back"; exit 1; fi

kill -TERM $logger
wait $logger
