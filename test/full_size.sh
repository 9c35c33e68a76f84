#!/bin/sh
# Takes full-size cards through their whole life with the built program, $PROGRAM.
set -eu

fail() { echo "$1"; exit 1; }

expect_blank() {
  "$PROGRAM" dump "$1" > dump
  printf '000000  ff ff ff ff ff ff ff ff ff ff ff ff ff ff ff ff\n*\n080000\n' | cmp - dump
}

expect_greeting() {
  "$PROGRAM" develop --plain "$1" > developed
  cmp greeting developed
}

expect_exit() {
  expected=$1
  shift
  code=0
  "$PROGRAM" "$@" > out 2> err || code=$?
  [ "$code" = "$expected" ] || fail "$*: expected exit code $expected, but got $code: $(cat err)"
  [ ! -s out ] || fail "$*: printed $(cat out)"
}

# The longest greeting that the usual chip of 4,194,304 cells holds.
seq -s ' ' 1000 | head -c 1013 > greeting

start=$(date +%s)
"$PROGRAM" write card < greeting
expect_greeting card
"$PROGRAM" develop card > picture
[ $(($(date +%s) - start)) -le 10 ] || fail "writing and developing took over 10 seconds"

# The picture has the whole greeting, and only the line below it has any other digits.
[ "$(sed '$d' picture | tr -cd 0-9)" = "$(tr -cd 0-9 < greeting)" ] || fail "the picture is wrong"
expect_blank card

# After the serial number, whose length varies, the file is what the first edition wrote.
[ "$(tail -c 12582924 card | cksum)" = "1750891149 12582924" ] || fail "other cells were worn"

"$PROGRAM" use card --rewrites 10000
[ "$(wc -c < card)" -le $((3 * 4194304 + 100)) ] || fail "the card has over 3 bytes a cell"
"$PROGRAM" erase card
expect_blank card
expect_greeting card

# Output that is lost is an error.
if [ -e /dev/full ]; then
  code=0
  "$PROGRAM" develop card > /dev/full 2> err || code=$?
  [ "$code" = 2 ] || fail "a full disk gave exit code $code"
fi

"$PROGRAM" use card --rewrites 200000
expect_exit 1 develop card
grep -q unreadable err

# The greeting would survive either of these alone, so neither one's wear may be lost.
"$PROGRAM" write shared < greeting
"$PROGRAM" use shared --rewrites 28000 &
other=$!
"$PROGRAM" use shared --rewrites 28000
wait "$other"
expect_exit 1 develop shared

"$PROGRAM" blank unwritten
expect_blank unwritten
expect_exit 1 develop unwritten
grep -q unreadable err

# An argument in Latin-1 is refused, and not hidden as some other text.
expect_exit 2 write latin "$(printf 'Ren\351e')"
[ ! -e latin ] || fail "a refused greeting made a card"
