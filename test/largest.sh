#!/bin/sh
# Takes the longest greeting on the largest chip, of 134 million cells, through every command.
set -eu

seq -s ' ' 10000 | head -c 32757 > greeting
"$PROGRAM" write card --size 16384 < greeting

# After the serial number, whose length varies, the file is what the first edition wrote.
cells=$(tail -c 402653198 card | cksum)
[ "$cells" = "1349982722 402653198" ] || { echo "other cells were worn"; exit 1; }

"$PROGRAM" use card --rewrites 10000
"$PROGRAM" erase card
"$PROGRAM" dump card > dump
printf '000000  ff ff ff ff ff ff ff ff ff ff ff ff ff ff ff ff\n*\n1000000\n' | cmp - dump
"$PROGRAM" develop card --plain > developed
rm card
cmp greeting developed
