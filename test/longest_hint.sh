#!/bin/sh
# The longest hint, on the largest chip, comes out whole and on one line, after the message.
set -eu
. "$(dirname "$0")/helpers.sh"

# A greeting and a riddle of one byte each, and an answer, leave 32,691 of the chip's 32,757 bytes.
hint=$(seq -s ' "\' 10000 | head -c 32690).
printf '?\nhint: %s\nanswer: x\n' "$hint" > riddles
"$PROGRAM" write card '!' --size 16384 --riddles riddles
expect_wrong_answer "$hint" develop card --answer y
rm card
