#!/bin/sh
# Takes the longest greeting on the largest chip, of 134 million cells, through every command.
set -eu
. "$(dirname "$0")/helpers.sh"

numbers 32757 > greeting
"$PROGRAM" write card --size 16384 < greeting
expect_first_edition card 1349982722 402653198

"$PROGRAM" use card --rewrites 10000
"$PROGRAM" erase card
expect_blank card 16384
expect_greeting card
rm card
