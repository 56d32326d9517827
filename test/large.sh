#!/bin/sh
# Puts a very busy day through the built program, $PROGRAM, and then a line of the largest size.
# It runs in an empty folder.
set -eu

count=${COUNT:-300000}
utc() { date -u -d "$1" +%Y-%m-%dT%H:%M:%SZ; }

start_logger() {
  : > messages
  "$PROGRAM" voyage run --grace "$1" 2>> messages &
  logger=$!
  for _ in $(seq 600); do
    if grep -q ready messages; then return; fi
    sleep 0.1
  done
  exit 1
}

trap 'kill ${logger:-} 2> /dev/null || true' EXIT

# The first day ends at the date line an hour ago, before the logger has run at all. The grace keeps
# it open for the entries.
zone=$(printf '%+03d:00' $((12 - $(date -u +%-H))))
at=$(utc '2 hours ago')
"$PROGRAM" voyage begin "$zone" --from "$at"
start_logger 24h
"$PROGRAM" voyage order "$(utc '61 minutes ago')" +14:00
"$PROGRAM" voyage order "$(utc '60 minutes ago')" -14:00
seq "$count" | sed "s/.*/$at & Main engine 92 rpm, exhaust 341 C/" > entries
"$PROGRAM" voyage feed < entries > replies
test "$(grep -cx ok replies)" = "$count"

"$PROGRAM" voyage read > extract
test "$(tail -n 1 extract)" = "the extract is sound: entries $count"

kill -KILL $logger
wait $logger || true
test "$("$PROGRAM" voyage order "$at" +14:00)" = ok
test "$("$PROGRAM" voyage withdraw "$at")" = ok
start_logger 0s
"$PROGRAM" voyage feed < entries > replies
test "$(grep -cx 'ok already' replies)" = "$count"
sed 's/Main/Port/' entries | "$PROGRAM" voyage feed > replies
test "$(grep -c '^ok late' replies)" = "$count"

# With "entry ", the time, the id and the newline, this makes 65,536 bytes.
text=$(head -c 65506 /dev/zero | tr '\0' x)
echo "$at a $text" | "$PROGRAM" voyage feed
if echo "$at a x$text" | "$PROGRAM" voyage feed; then echo "a line over the limit was taken"; exit 1; fi

"$PROGRAM" voyage verify > report
grep -q "^0001_.* entries $count  late $((count + 1))  DOWNTIME$" report
"$PROGRAM" voyage read --day 1 > extract
test "$(grep -c '^entry ' extract) $(grep -c '^late ' extract)" = "$count $((count + 1))"

rm voyage/days/0001_*.supplement.log
if "$PROGRAM" voyage verify > report; then echo "a deleted supplement passed"; exit 1; fi
supplement=$(sed -n "s/^PROBLEM \(.*\): it lacks $((count + 1)) .*/\1/p" report)
"$PROGRAM" voyage accept-loss "$supplement"
"$PROGRAM" voyage verify > report
