#!/bin/sh
# Takes full-size cards through their whole life with the built program, $PROGRAM.
set -eu
. "$(dirname "$0")/helpers.sh"

# The longest greeting that the usual chip of 4,194,304 cells holds.
numbers 1013 > greeting

start=$(date +%s)
"$PROGRAM" write card < greeting
expect_greeting card
"$PROGRAM" develop card > picture
[ $(($(date +%s) - start)) -le 10 ] || fail "writing and developing took over 10 seconds"

# The picture has the whole greeting, and only the line below it has any other digits.
[ "$(sed '$d' picture | tr -cd 0-9)" = "$(tr -cd 0-9 < greeting)" ] || fail "the picture is wrong"
expect_blank card 512
expect_first_edition card 1750891149 12582924

"$PROGRAM" use card --rewrites 10000
[ "$(wc -c < card)" -le $((3 * 4194304 + 100)) ] || fail "the card has over 3 bytes a cell"
"$PROGRAM" erase card
expect_blank card 512
expect_greeting card

"$PROGRAM" use card --rewrites 200000
expect_failure 1 develop card
grep -q unreadable err

# The greeting would survive either of these alone, so neither one's wear may be lost.
"$PROGRAM" write shared < greeting
"$PROGRAM" use shared --rewrites 28000 &
other=$!
"$PROGRAM" use shared --rewrites 28000
wait "$other"
expect_failure 1 develop shared

"$PROGRAM" blank unwritten
expect_blank unwritten 512
expect_failure 1 develop unwritten
grep -q unreadable err
