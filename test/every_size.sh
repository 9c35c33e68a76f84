#!/bin/sh
# Writes and develops the longest greeting on each size of chip, and so in each layout. The largest
# chip has largest.sh to itself.
set -eu
. "$(dirname "$0")/helpers.sh"

for size in 16 32 64 128 256 512 1024 2048 4096 8192; do
  numbers $((2 * size - 11)) > greeting
  "$PROGRAM" write card --size "$size" < greeting
  expect_greeting card
  rm card
done
