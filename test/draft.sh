#!/bin/sh
# Runs --from at full size, with a list of 170,000 words.
set -euf
. "$(dirname "$0")/helpers.sh"

random_words 170000 > words

score_of() { "$PROGRAM" score words "$1" | cut -d ' ' -f 2; }

echo 'A run that is stopped at once keeps what a long one found.'
open=..../..../..../....
"$PROGRAM" improve words $open --climbs 64 > out
draft=$(first_grid out)
set -- words $open --from "$draft" --time-limit 0s
expect_exit 0 "$PROGRAM" improve "$@"
test "$(first_grid out)" = "$draft"
expect_exit 1 "$PROGRAM" best "$@"
test "$(first_grid out)" = "$draft"

echo 'One core prints just what several do.'
for command in "improve words $open --from star/nile/code/hump --climbs 17" \
    'best words [a-n][e-s][k-w]/[a-w]e[n-w]/[a-i][n-t][a-w] --from nor/tes/ina --theme ten'; do
  STET_CORES=1 "$PROGRAM" $command --top 3 > one_core
  "$PROGRAM" $command --top 3 > out
  cmp one_core out
done

echo 'An 8 by 8 draft is kept, and is climbed from, with a theme that improve cannot place.'

# The theme has each row and each column of the draft, but leaves its last square free.
draft=tsnrealo/eiacdtih/rlmeosnu/anstirpe/dotelagb/hcuinefy/weraskot/mplovdis
themes=$(echo $draft | awk -F / '{
  for (i = 1; i <= 8; i++) {
    column = ""
    for (j = 1; j <= 8; j++) column = column substr($j, i, 1)
    size = i < 8 ? 8 : 7
    print "--theme", substr($i, 1, size), "--theme", substr(column, 1, size)
  }
}')
set -- words "$(echo $draft | tr a-z .)" $themes --climbs 1
"$PROGRAM" improve "$@" --from $draft --time-limit 0s > out
test "$(first_score out)" -ge "$(score_of $draft)"
"$PROGRAM" improve "$@" --from $draft > out
test "$(first_score out)" -gt "$(score_of $draft)"
"$PROGRAM" show words "$(first_grid out)" $themes > shown
