#!/bin/sh
# Runs --theme and --ban at full size: a list of 170,000 words, and a few hundred banned ones.
set -eu
. "$(dirname "$0")/helpers.sh"

random_words 170000 > words
awk 'length($0) == 4 && count++ < 300' words > banned

# Asks the score command whether the grids in `out` spell these words and no banned one.
expect_to_fit() {
  printf '%s\n' "$@" > theme
  grids out > offered
  test "$("$PROGRAM" score theme < offered | cut -d ' ' -f 2 | sort -u)" = $#
  test "$("$PROGRAM" score banned < offered | cut -d ' ' -f 2 | sort -u)" = 0
}

echo 'The search agrees with scoring each of 262,144 grids, and dropping those that do not fit.'
set -- dglp aeio nrst aeio nrst aeiu bcfm aeou hrtw
every_grid "$@" > grids
printf 'tea\nour\n' > theme
for list in words theme banned; do "$PROGRAM" score $list < grids > $list.scores; done
paste words.scores theme.scores banned.scores | awk '$4 == 2 && $6 == 0 { print $2 }' |
  sort -rn > fitting
expect_exit 0 "$PROGRAM" best words "[$1][$2][$3]/[$4][$5][$6]/[$7][$8][$9]" \
  --theme tea --theme our --ban banned --top 50 --climbs 1
test "$(scores out)" = "$(head -n 50 fitting)"
expect_to_fit tea our

echo 'An open 3 by 3 with a theme word is searched to the end.'
expect_exit 0 "$PROGRAM" best words .../.../... --theme winter --ban banned --time-limit 2m
expect_to_fit winter

echo 'One core prints just what several do.'
themes='--theme winter --theme snow --theme frost'
for command in 'best words [a-n][e-s][k-w]/[a-w]e[n-w]/[a-i][n-t][a-w] --theme snow' \
    "improve words ..../..../..../.... $themes"; do
  set -f
  expect_exit 0 env STET_CORES=1 "$PROGRAM" $command --ban banned --top 3
  mv out one_core
  expect_exit 0 "$PROGRAM" $command --ban banned --top 3
  cmp one_core out
done
expect_to_fit winter snow frost

echo 'With four theme words, a 5 by 5 has at least half the words of one with none.'
row=.....
expect_exit 0 "$PROGRAM" improve words "$row/$row/$row/$row/$row"
free=$(scores out)
expect_exit 0 "$PROGRAM" improve words "$row/$row/$row/$row/$row" $themes --theme sleigh --ban banned
expect_to_fit winter snow frost sleigh
test "$((2 * $(scores out)))" -ge "$free"

echo 'The time limit and Ctrl-C stop a hopeless search for a grid that fits.'

# The 25 letters leave no square for a second Z, and the one Z can't touch nine others.
hopeless='--theme abcdefghijklmnopqrstuvwx --theme aze --theme izo --theme uzb --theme gzm --theme sz'
set -- words "$row/$row/$row/$row/$row" $hopeless
expect_to_give_up timeout -s KILL 30 "$PROGRAM" improve "$@" --time-limit 1s
expect_exit 1 timeout -s KILL 30 "$PROGRAM" best "$@" --time-limit 1s
grep -q '^Stopped early, before any grid that fits was found' out
expect_exit 130 timeout --foreground --preserve-status -s INT 3 "$PROGRAM" best "$@"
grep -q '^Stopped early, before any grid that fits was found' out

echo 'With no time limit, improve still gives up on bans that no grid can avoid.'

# These part the alphabet in three, and any four squares that all touch have two from one part.
awk 'BEGIN { for (a = 0; a < 26; a++) for (b = a; b < 26; b += 3) printf "%c%c\n", 97 + a, 97 + b }' > pairs
expect_to_give_up timeout -s KILL 150 "$PROGRAM" improve words "$row/$row/$row/$row/$row" --ban pairs

echo 'On the largest grid, best soon sees that the bans or the squares leave no room for a theme.'
row=........
rest=$row/$row/$row/$row/$row/$row
{ awk 'length($0) >= 7' words; printf 'aa\nbb\n'; } > long
expect_exit 3 timeout -s KILL 30 "$PROGRAM" best words "$rest/......[ab][ab]/.......[ab]" \
  --theme winter --theme snow --ban long
grep -qx 'No allowed grid fits.' out
expect_exit 3 timeout -s KILL 30 "$PROGRAM" best words "$(echo "$rest/$row/" | sed 's/\./[^aeiou]/g')....xxxx" \
  --theme winter --theme summer --theme fall --theme snow
grep -qx 'No allowed grid fits.' out
