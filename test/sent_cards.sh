#!/bin/sh
# Develops cards that the first edition of wornflash wrote, as their recipients would with $PROGRAM.
# Cards like these have been sent, so never make the ones in sent/ again to get this to pass.
set -eu

sent=$(dirname "$0")/sent

expect_greeting() {
  "$PROGRAM" develop --plain card > developed
  cmp greeting developed
}

check_card() {
  gzip -dc "$sent/$1.card.gz" > card
  printf '%s' "$2" > greeting
  expect_greeting

  "$PROGRAM" use card --rewrites 10000
  "$PROGRAM" erase card
  expect_greeting
}

check_card smallest 'Happy birthday, Rosa!'
check_card second_layout '誕生日おめでとう 🎂 and many more'
