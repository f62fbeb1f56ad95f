#!/bin/sh
# improve has to give up about as soon with bans as it does without. This compares processor time,
# which other scripts and a slow machine don't upset.
set -euf

printf 'cat\ncore\nrat\ntoe\n' > words
theme='winter snow frost sleigh blizzard icicle mitten holly jumper lattice console potential'

# The words are random, with letters about as common as they are in English. None is in the theme.
awk -v theme="$theme" 'BEGIN {
  for (i = length(theme); i > 0; i--) backwards = backwards substr(theme, i, 1)
  letters = "eeeeeeeaaaaaiiiiooootttttnnnnssssrrrrlllddcchhuummppggbfywkvxzjq"
  state = 1
  for (count = 0; count < 170000; count++) {
    word = ""
    for (size = 3 + count % 10; size > 0; size--) {
      state = state * 16807 % 2147483647
      word = word substr(letters, 1 + state % length(letters), 1)
    }
    if (!index(theme " " backwards, word)) print word
  }
}' > random
awk 'length($0) == 4 && count++ < 300' random > short
awk 'length($0) >= 5' random > long

row=......
set -- improve words $row/$row/$row/$row/$row/$row $(printf -- '--theme %s ' $theme)

expect_to_give_up() {
  code=0
  "$PROGRAM" "$@" > out || code=$?
  test "$code" = 1
  grep -q '^No grid that fits was found' out
}

(expect_to_give_up "$@"; times > used)
seconds=$(awk -F '[ms]' 'NR == 2 { print int(60 * $1 + $2) + 1 }' used)

for bans in short long; do
  echo "With the $bans list, it has twice the $seconds s that it took with none."
  (ulimit -t $((2 * seconds)); expect_to_give_up "$@" --ban $bans)
done
