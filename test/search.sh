#!/bin/sh
# Runs the built program at full size: a list of 200,000 words, and grids of up to 64 squares.
set -eu
. "$(dirname "$0")/helpers.sh"

random_words 200000 > words

# Prints a report's count of the grids with this label.
tally() { sed -n "s/^ *\([0-9,]*\) $2.*/\1/p" "$1" | tr -d ,; }

echo 'The search agrees with scoring each of 262,144 grids, no two of which are mirror images.'
set -- dglp aeio nrst aeio nrst aeiu bcfm aeou hrtw
every_grid "$@" | "$PROGRAM" score words | cut -d ' ' -f 2 | sort -rn > every_score
test "$(wc -l < every_score)" -eq 262144
expect_exit 0 "$PROGRAM" best words "[$1][$2][$3]/[$4][$5][$6]/[$7][$8][$9]" --top 50 --climbs 1
test "$(scores out)" = "$(head -n 50 every_score)"

echo 'One core prints just what several do, for a family that has to be divided.'
row='[a-j][a-j][a-j]'
for middle in "$row" '[a-j][a-k][a-j]'; do
  set -- best words "$row/$middle/$row" --top 5 --climbs 2
  expect_exit 0 env STET_CORES=1 "$PROGRAM" "$@"
  mv out one_core
  expect_exit 0 "$PROGRAM" "$@"
  cmp one_core out
  grep -q '^Best possible' out
  grep -q ' [1-9][0-9,]* skipped as mirror images' out
done

echo 'Searching a family by racks agrees with searching its two halves by placements.'

# Racks are given up for words that are all random. So most short ones come from paths in 40 grids.
awk 'length($0) > 5' words > clustered
awk '
  function draw(limit) { state = state * 16807 % 2147483647; return state % limit }
  BEGIN {
    letters = "aaabcddeeeefghiiijkllmnnoop"
    state = 1
    for (count = 0; count < 20000; count++) {
      for (square = 0; square < 9 && count % 500 == 0; square++) {
        hidden[square] = substr(letters, 1 + draw(length(letters)), 1)
      }
      word = ""; split("", used); row = draw(3); column = draw(3)
      for (tries = 4 + draw(30); tries > 0; tries--) {
        r = row + draw(3) - 1; c = column + draw(3) - 1
        if (r < 0 || r > 2 || c < 0 || c > 2 || (r, c) in used) continue
        row = r; column = c; used[r, c]
        word = word hidden[3 * r + c]
      }
      print word
    }
  }
' >> clustered
row='[a-p][a-p][a-p]'
expect_exit 0 "$PROGRAM" best clustered "$row/$row/$row" --top 20 --climbs 1
mv out whole

# Racks rule out most grids before any is seen as a mirror image, and placements do the opposite.
test "$(tally whole 'ruled out')" -gt "$(tally whole skipped)"

# The middle square stays put in a mirror, so no puzzle is in both halves.
for middle in a-h i-p; do
  expect_exit 0 "$PROGRAM" best clustered "$row/[a-p][$middle][a-p]/$row" --top 20 --climbs 1
  test "$(tally out 'ruled out')" -lt "$(tally out skipped)"
  test "$((2 * $(tally out allowed)))" -eq "$(tally whole allowed)"
  scores out >> halves
done
test "$(scores whole)" = "$(sort -rn halves | head -n 20)"

echo 'Grids on standard input score the same as each does alone, whatever their shapes.'
awk 'BEGIN {
  letters = "eeeeaaaiiiooottnnssrrlldchumpgbfywkvxzjq"
  state = 1
  for (count = 0; count < 6000; count++) {
    shape = int(count / 100)
    grid = ""
    for (row = 1 + shape % 6; row > 0; row--) {
      for (column = 1 + int(shape / 6); column > 0; column--) {
        state = state * 16807 % 2147483647
        grid = grid substr(letters, 1 + state % length(letters), 1)
      }
      if (row > 1) grid = grid "/"
    }
    print grid
  }
}' > grids
"$PROGRAM" score words < grids > together
"$PROGRAM" score words $(cat grids) > alone
test "$(wc -l < together)" -eq 6000
cmp together alone

echo 'For every shape, those scores agree with a walk that shares no code with the program.'
awk 'NR % 50 == 0' together > sample
awk '
  function walk(row, column, start,   r, c) {
    if (!((row, column) in letter) || (row, column) in used) return
    start = start letter[row, column]
    if (!(start in starts)) return
    if (start in listed && !(start in found)) { found[start]; count++ }
    used[row, column]
    for (r = row - 1; r <= row + 1; r++) {
      for (c = column - 1; c <= column + 1; c++) walk(r, c, start)
    }
    delete used[row, column]
  }
  NR == FNR {
    listed[$0]
    for (size = length($0); size > 0; size--) starts[substr($0, 1, size)]
    next
  }
  {
    split("", letter); split("", found); count = 0
    rows = split($1, lines, "/")
    for (y = 1; y <= rows; y++) {
      for (x = 1; x <= length(lines[y]); x++) letter[y, x] = substr(lines[y], x, 1)
    }
    for (y = 1; y <= rows; y++) {
      for (x = 1; x <= length(lines[y]); x++) walk(y, x, "")
    }
    print $1, count
  }
' words sample > walked
cmp sample walked

echo 'The largest grid stops at its time limit, with a path for every word.'
row=........
expect_exit 1 "$PROGRAM" best words "$row/$row/$row/$row/$row/$row/$row/$row" --time-limit 1s
grep -q '^Stopped early' out
test "$(grep -c '^  [a-z][a-z]*  *[0-9-]*$' out)" -eq "$(scores out)"

echo 'Ctrl-C prints the best grid so far.'
expect_exit 130 timeout --foreground --preserve-status -s INT 5 \
  "$PROGRAM" best words ..../..../..../....
grep -q '^Stopped early' out
test "$(scores out)" -gt 0
