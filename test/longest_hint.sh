#!/bin/sh
# The longest hint, on the largest chip, comes out whole and on one line, after the message.
set -eu

# A greeting and a riddle of one byte each, and an answer, leave 32,691 of the chip's 32,757 bytes.
hint=$(seq -s ' "\' 10000 | head -c 32690).
printf '?\nhint: %s\nanswer: x\n' "$hint" > riddles
"$PROGRAM" write card '!' --size 16384 --riddles riddles

code=0
"$PROGRAM" develop card --answer y > out 2> err || code=$?
rm card
[ "$code" = 4 ] || { echo "develop exited with $code"; exit 1; }
[ ! -s out ] || { echo "standard output isn't empty"; exit 1; }
printf "wornflash: that isn't the answer to riddle 1\nHint: %s\n" "$hint" | cmp - err
