#!/bin/sh
# Follows the trail with the most riddles, on the largest chip.
set -eu
. "$(dirname "$0")/helpers.sh"

# 503 riddles of 65 bytes, and a greeting of 62, fill the chip's room of 32,757.
numbers 62 > greeting
seq 503 | sed 's/.*/?\nanswer: &/' > riddles
"$PROGRAM" write card --size 16384 --riddles riddles < greeting
expect_greeting card $(seq 503 | sed 's/^/--answer=/')
rm card
