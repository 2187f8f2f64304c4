#!/bin/sh
# Starts the built program, PROGRAM, on a save that's a named pipe which nobody writes to.
fail() { echo "$1" >&2; exit 1; }

mkfifo pipe || fail "the pipe couldn't be made"
timeout -s KILL 10 "$PROGRAM" --save pipe 2>said
code=$?

[ "$code" = 1 ] || fail "it waited for the pipe, or exited with $code"
grep -q "it isn't a save of this game" said || fail "it said: $(cat said)"
[ -p pipe ] || fail "the pipe wasn't left in place"
