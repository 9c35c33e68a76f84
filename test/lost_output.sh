#!/bin/sh
# A command that can't print its last line exits with 101, and has saved its card all the same.
set -eu

[ -e /dev/full ] || exit 0

expect_101() {
  code=0
  "$PROGRAM" "$@" > /dev/full 2> err || code=$?
  [ "$code" = 101 ] || { echo "$*: exited with $code: $(cat err)"; exit 1; }
}

expect_101 blank unwritten --size 16
"$PROGRAM" dump unwritten > blank

expect_101 write card 'Hooray!' --size 16
[ "$("$PROGRAM" develop card --plain)" = 'Hooray!' ] || { echo "write saved no greeting"; exit 1; }

expect_101 use card
"$PROGRAM" dump card > dump
if cmp -s blank dump; then echo "use saved no data"; exit 1; fi

expect_101 erase card
"$PROGRAM" dump card > dump
cmp blank dump
