#!/bin/sh
# Runs the examples in README.md, in order, with the built program, $PROGRAM. Every command in them
# has to succeed. It runs in an empty folder.
set -eu

sed -n '/^```sh$/,/^```$/p' "$(dirname "$0")/../README.md" | grep -v '^```' > examples
mkdir commands
ln -s "$PROGRAM" commands/shiplog
PATH=$PWD/commands:$PATH

trap 'kill ${logger:-} 2> /dev/null || true' EXIT
. ./examples > printed

grep -q '^ok late 0002_' printed
grep -q '^late .* Whistle sounded$' printed
grep -qx 'the extract is sound: entries 1' printed
grep -q 'a person accepted the loss of 1 from 0002_' printed
