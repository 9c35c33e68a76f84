#!/bin/sh
# Follows the trail with the most riddles, on the largest chip, and tries answers that are awkward
# to pass to the built program.
set -eu

expect_exit() {
  expected=$1
  shift
  code=0
  "$PROGRAM" "$@" > out 2> err || code=$?
  [ "$code" = "$expected" ] || { echo "$1: exited with $code: $(cat err)"; exit 1; }
}

# 503 riddles of 65 bytes, and a greeting of 62, fill the chip's room of 32,757.
seq -s ' ' 100 | head -c 62 > greeting
seq 503 | sed 's/.*/?\nanswer: &/' > riddles
"$PROGRAM" write card --size 16384 --riddles riddles < greeting
expect_exit 0 develop card --plain $(seq 503 | sed 's/^/--answer=/')
rm card
cmp greeting out

# An argument in Latin-1 is a wrong answer, and isn't taken for some other text.
printf 'Who?\nanswer: Ren\303\251e\nanswer: Ren\357\277\275e\n' > riddles
"$PROGRAM" write card Hooray --size 128 --riddles riddles
expect_exit 4 develop card --answer "$(printf 'Ren\351e')"
expect_exit 0 develop card --answer "$(printf 'REN\303\211E')"

# Away from a terminal, standard input is left for whatever comes next.
printf 'Ren\303\251e\n' > typed
{ expect_exit 3 develop card; cat > unread; } < typed
cmp typed unread
