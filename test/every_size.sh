#!/bin/sh
# Writes and develops the longest greeting on each size of chip, and so in each layout. The largest
# chip has largest.sh to itself.
set -eu

for size in 16 32 64 128 256 512 1024 2048 4096 8192; do
  seq -s ' ' 10000 | head -c $((2 * size - 11)) > greeting
  "$PROGRAM" write card --size "$size" < greeting
  "$PROGRAM" develop card --plain > developed
  rm card
  cmp greeting developed
done
