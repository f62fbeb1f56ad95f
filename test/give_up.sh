#!/bin/sh
# improve has to give up about as soon with bans as it does without. This compares processor time,
# which other scripts and a slow machine don't upset.
set -euf
. "$(dirname "$0")/helpers.sh"

printf 'cat\ncore\nrat\ntoe\n' > words
theme='winter snow frost sleigh blizzard icicle mitten holly jumper lattice console potential'

random_words 170000 | outside_theme $theme > random
awk 'length($0) == 4 && count++ < 300' random > short
awk 'length($0) >= 5' random > long

row=......
set -- "$PROGRAM" improve words $row/$row/$row/$row/$row/$row $(theme_options $theme)

(expect_to_give_up "$@"; times > used)
seconds=$(seconds_in used)

for bans in short long; do
  echo "With the $bans list, it has twice the $seconds s that it took with none."
  (ulimit -t $((2 * seconds)); expect_to_give_up "$@" --ban $bans)
done
