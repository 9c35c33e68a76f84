#!/bin/sh
# Input that's far too large is refused, without being read into memory.
set -eu

expect_refusal() {
  message=$1
  shift
  code=0
  "$PROGRAM" "$@" 2> err || code=$?
  [ "$code" = 2 ] && [ "$(cat err)" = "wornflash: $message" ] && return
  echo "$*: exited with $code: $(cat err)"
  exit 1
}

# A sparse file, which takes no room on the disk.
truncate -s 1T disk.img
for command in develop dump use erase; do
  expect_refusal "\"disk.img\": it's too large" "$command" disk.img
done
expect_refusal "\"disk.img\": it's too large" write card Hooray --riddles disk.img
rm disk.img

# The writer only finishes if all that it wrote was read.
{ head -c 1000000000 /dev/zero && touch drained; } |
  expect_refusal "\"/dev/stdin\": it's too large" develop /dev/stdin
{ head -c 1000000000 /dev/zero && touch drained; } |
  expect_refusal "the greeting has over 1048576 bytes, but the largest chip holds 32757" write card
[ ! -e drained ] || { echo "a pipe was read to its end"; exit 1; }
[ ! -e card ] || { echo "a refused greeting made a card"; exit 1; }
