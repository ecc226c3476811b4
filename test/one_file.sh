#!/bin/sh
# The worksheet and the key can't share a file. This needs a real shell's redirects and pipes.
set -eu

fail() { echo "$1" >&2; exit 1; }

# Without --out the worksheet is printed, and the shell may send that to the key's file.
status=0
"$PROGRAM" --key both.svg > both.svg || status=$?
[ "$status" = 2 ] || fail "--key both.svg > both.svg exited with $status"

echo kept > old.svg
status=0
"$PROGRAM" --key old.svg >> old.svg || status=$?
[ "$status" = 2 ] || fail "--key old.svg >> old.svg exited with $status"
[ "$(cat old.svg)" = kept ] || fail "a refused run changed old.svg"

piped=$("$PROGRAM" --key /dev/stdout || echo "exit $?")
[ "$piped" = "exit 2" ] || fail "--key /dev/stdout wasn't refused in a pipe"
