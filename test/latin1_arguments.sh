#!/bin/sh
# An argument in Latin-1 isn't taken for some other text.
set -eu
. "$(dirname "$0")/helpers.sh"

# Such a greeting is refused.
expect_failure 2 write card "$(printf 'Ren\351e')"
[ ! -e card ] || fail "a refused greeting made a card"

# Such an answer is wrong, even if the same word in UTF-8 is right, or the word with U+FFFD.
printf 'Who?\nanswer: Ren\303\251e\nanswer: Ren\357\277\275e\n' > riddles
"$PROGRAM" write card Hooray --size 128 --riddles riddles
expect_failure 4 develop card --answer "$(printf 'Ren\351e')"
expect_exit 0 develop card --answer "$(printf 'REN\303\211E')" > out
