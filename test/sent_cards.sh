#!/bin/sh
# Develops cards that earlier editions of wornflash wrote, as their recipients would with $PROGRAM.
# Cards like these have been sent, so never make the ones in sent/ again to get this to pass.
set -eu
. "$(dirname "$0")/helpers.sh"

sent=$(dirname "$0")/sent

check_card() {
  gzip -dc "$sent/$1.card.gz" > card
  printf '%s' "$2" > greeting
  expect_greeting card

  "$PROGRAM" use card --rewrites 10000
  "$PROGRAM" erase card
  expect_greeting card
}

check_card smallest 'Happy birthday, Rosa!'
check_card second_layout '誕生日おめでとう 🎂 and many more'

# This card's answer has U+200B and U+2028 in it, and its riddle has lines that look like labels.
gzip -dc "$sent/pasted_riddle.card.gz" > card
expect_exit 3 develop --plain card > out
printf 'Q?\342\200\250hint: h\nAnswer : b' | cmp - out
for wrong in piano b 'piano hint: x'; do
  expect_wrong_answer "$(printf 'so\302\255ft')" develop --plain card --answer "$wrong"
done
printf 'Hooray!' > greeting
expect_greeting card --answer "$(printf 'piano\342\200\213\342\200\250hint: x')"
