# What the scripts here share. They start in an empty folder, with the built program in $PROGRAM.
# This file has no #! line, so it isn't run as a test.

fail() { echo "$1" >&2; exit 1; }

# expect_exit CODE ARGUMENT...
# Leaves the program's standard error in the file err. Its standard output is the caller's.
expect_exit() {
  expected=$1
  shift
  code=0
  "$PROGRAM" "$@" 2> err || code=$?
  [ "$code" = "$expected" ] || fail "$*: expected exit code $expected, but got $code: $(cat err)"
}

# expect_failure CODE ARGUMENT...
# The same, for a command that should print nothing on standard output.
expect_failure() {
  expect_exit "$@" > out
  shift
  [ ! -s out ] || fail "$*: printed $(cat out)"
}

# expect_refusal MESSAGE ARGUMENT...
expect_refusal() {
  message=$1
  shift
  expect_failure 2 "$@"
  [ "$(cat err)" = "wornflash: $message" ] || fail "$*: said $(cat err)"
}

# expect_wrong_answer HINT ARGUMENT...
# The answer to the first riddle is wrong, and brings this hint.
expect_wrong_answer() {
  hint=$1
  shift
  expect_failure 4 "$@"
  printf "wornflash: that isn't the answer to riddle 1\nHint: %s\n" "$hint" | cmp - err
}

# expect_greeting CARD [OPTION...]
# The card develops to exactly what's in the file greeting.
expect_greeting() {
  expect_exit 0 develop --plain "$@" > developed
  cmp greeting developed
}

# expect_blank CARD KIB
expect_blank() {
  expect_exit 0 dump "$1" > dump
  printf '000000  ff ff ff ff ff ff ff ff ff ff ff ff ff ff ff ff\n*\n%06x\n' $(($2 * 1024)) |
    cmp - dump
}

# expect_first_edition CARD CHECKSUM BYTES
# After the serial number, whose length varies, the file is what the first edition wrote.
expect_first_edition() {
  [ "$(tail -c "$3" "$1" | cksum)" = "$2 $3" ] || fail "other cells were worn"
}

# numbers BYTES
# Prints "1 2 3" and so on, cut to this length.
numbers() { seq -s ' ' 10000 | head -c "$1"; }
