#!/bin/sh
# Runs commands whose standard output is on a full disk.
set -eu
. "$(dirname "$0")/helpers.sh"

[ -e /dev/full ] || exit 0

# A command that can't print its last line exits with 101, and has saved its card all the same.
expect_exit 101 blank unwritten --size 16 > /dev/full
expect_blank unwritten 16

printf 'Hooray!' > greeting
expect_exit 101 write card 'Hooray!' --size 16 > /dev/full
expect_greeting card

expect_exit 101 use card > /dev/full
"$PROGRAM" dump unwritten > blank
"$PROGRAM" dump card > used
if cmp -s blank used; then fail "use saved no data"; fi

expect_exit 101 erase card > /dev/full
expect_blank card 16

# A picture that's lost is an error too.
expect_exit 2 develop card > /dev/full
