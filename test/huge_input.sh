#!/bin/sh
# Input that's far too large is refused, without being read into memory.
set -eu
. "$(dirname "$0")/helpers.sh"

# A sparse file, which takes no room on the disk.
truncate -s 1T disk.img
for command in develop dump use erase; do
  expect_refusal "\"disk.img\": it's too large" "$command" disk.img
done
expect_refusal "\"disk.img\": it's too large" write card Hooray --riddles disk.img
rm disk.img

# The writer only finishes if all that it wrote was read.
{ head -c 1000000000 /dev/zero && touch drained; } |
  expect_refusal "\"/dev/stdin\": it's too large" develop /dev/stdin
{ head -c 1000000000 /dev/zero && touch drained; } |
  expect_refusal "the greeting has over 1048576 bytes, but the largest chip holds 32757" write card
[ ! -e drained ] || fail "a pipe was read to its end"
[ ! -e card ] || fail "a refused greeting made a card"
