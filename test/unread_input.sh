#!/bin/sh
# Away from a terminal, develop leaves standard input for whatever comes next.
set -eu
. "$(dirname "$0")/helpers.sh"

printf 'Who?\nanswer: Ren\303\251e\n' > riddles
"$PROGRAM" write card Hooray --size 128 --riddles riddles

printf 'Ren\303\251e\n' > typed
{ expect_exit 3 develop card > out; cat > unread; } < typed
cmp typed unread
