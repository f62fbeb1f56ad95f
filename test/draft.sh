#!/bin/sh
# Runs --from at full size, with a list of 170,000 words.
set -euf

# The words are random, with letters about as common as they are in English.
awk 'BEGIN {
  letters = "eeeeeeeaaaaaiiiiooootttttnnnnssssrrrrlllddcchhuummppggbfywkvxzjq"
  state = 1
  for (count = 0; count < 170000; count++) {
    word = ""
    for (size = 3 + count % 10; size > 0; size--) {
      state = state * 16807 % 2147483647
      word = word substr(letters, 1 + state % length(letters), 1)
    }
    print word
  }
}' > words

# Print the first grid of the report in `out`, and its score.
first_grid() { sed -n 's/^1\. \([a-z/]*\) .*/\1/p' out; }
first_score() { sed -n 's/^1\. .* spells \([0-9,]*\) word.*/\1/p' out | tr -d ,; }

score_of() { "$PROGRAM" score words "$1" | cut -d ' ' -f 2; }

echo 'A run that is stopped at once keeps what a long one found.'
open=..../..../..../....
"$PROGRAM" improve words $open --climbs 64 > out
draft=$(first_grid)
for command in improve best; do
  code=0
  "$PROGRAM" $command words $open --from "$draft" --time-limit 0s > out || code=$?
  test "$command $code" = 'improve 0' || test "$command $code" = 'best 1'
  test "$(first_grid)" = "$draft"
done

echo 'One core prints just what several do.'
for command in "improve words $open --from star/nile/code/hump --climbs 17" \
    'best words [a-n][e-s][k-w]/[a-w]e[n-w]/[a-i][n-t][a-w] --from nor/tes/ina --theme ten'; do
  STET_CORES=1 "$PROGRAM" $command --top 3 > one_core
  "$PROGRAM" $command --top 3 > out
  cmp one_core out
done

echo 'An 8 by 8 draft is kept, and is climbed from, with a theme that improve cannot place.'

# The theme has each row and each column of the draft, but leaves its last square free.
draft=tsnrealo/eiacdtih/rlmeosnu/anstirpe/dotelagb/hcuinefy/weraskot/mplovdis
themes=$(echo $draft | awk -F / '{
  for (i = 1; i <= 8; i++) {
    column = ""
    for (j = 1; j <= 8; j++) column = column substr($j, i, 1)
    size = i < 8 ? 8 : 7
    print "--theme", substr($i, 1, size), "--theme", substr(column, 1, size)
  }
}')
set -- words "$(echo $draft | tr a-z .)" $themes --climbs 1
"$PROGRAM" improve "$@" --from $draft --time-limit 0s > out
test "$(first_score)" -ge "$(score_of $draft)"
"$PROGRAM" improve "$@" --from $draft > out
test "$(first_score)" -gt "$(score_of $draft)"
"$PROGRAM" show words "$(first_grid)" $themes > shown
