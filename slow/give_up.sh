#!/bin/sh
# However the bans are made, improve has to give up within twice the processor time that it takes
# with none. This takes a few minutes. Run it in an empty folder, with the built program in $PROGRAM.
set -euf

printf 'cat\ncore\nrat\ntoe\n' > words
english=eeeeeeeaaaaaiiiiooootttttnnnnssssrrrrlllddcchhuummppggbfywkvxzjq

# draw SEED COUNT SHORTEST LONGEST LETTERS prints random words.
draw() {
  awk -v state="$1" -v count="$2" -v low="$3" -v high="$4" -v letters="$5" 'BEGIN {
    while (count-- > 0) {
      word = ""
      for (size = low + count % (high - low + 1); size > 0; size--) {
        state = state * 16807 % 2147483647
        word = word substr(letters, 1 + state % length(letters), 1)
      }
      print word
    }
  }'
}

# allowed ROWS COLUMNS SQUARE prints a family whose squares are all alike.
allowed() { draw 1 "$1" "$2" "$2" x | paste -s -d / - | sed "s/x/$3/g"; }

# Prints an option for each word of the file `theme`, and bans the words of `drawn` that aren't in it.
wishes() {
  awk 'NR == FNR { theme = theme " " $0; for (i = length($0); i > 0; i--) theme = theme substr($0, i, 1); next }
    !index(theme, $0)' theme drawn > bans
  sed 's/^/--theme /' theme
  echo --ban bans
}

expect_to_give_up() {
  code=0
  "$PROGRAM" improve words "$@" > out || code=$?
  test "$code" = 1
  grep -q '^No grid that fits was found' out
}

seconds_used() { awk -F '[ms]' 'NR == 2 { print int(60 * $1 + $2) + 1 }' used; }

expect_to_give_up_soon() {
  (ulimit -t $((2 * plain)); expect_to_give_up "$@"; times > used)
  echo "$(seconds_used) s with $(wc -l < bans) bans"
}

draw 1 12 7 7 $english > theme
(expect_to_give_up "$(allowed 6 6 .)" $(sed 's/^/--theme /' theme); times > used)
plain=$(seconds_used)
echo "$plain s with no bans"

# The theme is too crowded to place. Each line has the rows, the columns, the number of theme words,
# and the number of bans with their shortest and longest size.
while read -r rows columns theme_size count shortest longest; do
  draw 2 "$theme_size" 7 7 $english > theme
  draw 3 "$count" "$shortest" "$longest" $english > drawn
  expect_to_give_up_soon "$(allowed "$rows" "$columns" .)" $(wishes)
done <<END
5 5 8 30 3 3
5 5 8 2000000 6 12
6 6 12 3000 4 6
8 8 24 300 4 4
8 8 24 200000 5 12
2 32 20 200000 5 12
END

# With no theme, there are too many bans to avoid. Each line has the side, the letters, and the
# number of bans with their size. A grid of one letter would often fit, so that's banned too.
while read -r side letters count size; do
  draw 4 "$count" "$size" "$size" "$letters" > bans
  for letter in $(echo "$letters" | fold -w 1); do draw 1 1 "$size" "$size" "$letter" >> bans; done
  expect_to_give_up_soon "$(allowed "$side" "$side" "[$letters]")" --ban bans
done <<END
5 abcdefghijklmnopqrstuvwxyz 60000 3
6 abcdefghij 200000 5
8 abcdefgh 2000000 7
END
