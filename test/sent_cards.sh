#!/bin/sh
# Develops cards that earlier editions of wornflash wrote, as their recipients would with $PROGRAM.
# Cards like these have been sent, so never make the ones in sent/ again to get this to pass.
set -eu

sent=$(dirname "$0")/sent

expect_greeting() {
  "$PROGRAM" develop --plain card > developed
  cmp greeting developed
}

check_card() {
  gzip -dc "$sent/$1.card.gz" > card
  printf '%s' "$2" > greeting
  expect_greeting

  "$PROGRAM" use card --rewrites 10000
  "$PROGRAM" erase card
  expect_greeting
}

check_card smallest 'Happy birthday, Rosa!'
check_card second_layout '誕生日おめでとう 🎂 and many more'

expect_exit() {
  expected=$1
  shift
  code=0
  "$PROGRAM" develop --plain card "$@" > out 2> err || code=$?
  [ "$code" = "$expected" ] || { echo "$*: exited with $code"; exit 1; }
}

# This card's answer has U+200B and U+2028 in it, and its riddle has lines that look like labels.
gzip -dc "$sent/pasted_riddle.card.gz" > card
expect_exit 3
printf 'Q?\342\200\250hint: h\nAnswer : b' | cmp - out
for wrong in piano b 'piano hint: x'; do
  expect_exit 4 --answer "$wrong"
  printf "wornflash: that isn't the answer to riddle 1\nHint: so\302\255ft\n" | cmp - err
done
expect_exit 0 --answer "$(printf 'piano\342\200\213\342\200\250hint: x')"
printf 'Hooray!' | cmp - out
