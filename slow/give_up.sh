#!/bin/sh
# However the bans are made, improve has to give up within twice the processor time that it takes
# with none. This takes a few minutes. Run it in an empty folder, with the built program in $PROGRAM.
set -euf
. "$(dirname "$0")/../test/helpers.sh"

printf 'cat\ncore\nrat\ntoe\n' > words

# allowed ROWS COLUMNS SQUARE prints a family whose squares are all alike.
allowed() { random_words "$1" "$2" "$2" x | paste -s -d / - | sed "s/x/$3/g"; }

expect_to_give_up_soon() {
  (ulimit -t $((2 * plain)); expect_to_give_up "$PROGRAM" improve words "$@" --ban bans; times > used)
  echo "$(seconds_in used) s with $(wc -l < bans) bans"
}

theme=$(random_words 12 7 7)
(expect_to_give_up "$PROGRAM" improve words "$(allowed 6 6 .)" $(theme_options $theme); times > used)
plain=$(seconds_in used)
echo "$plain s with no bans"

# The theme is too crowded to place. Each line has the rows, the columns, the number of theme words,
# and the number of bans with their shortest and longest size.
while read -r rows columns theme_size count shortest longest; do
  theme=$(random_words "$theme_size" 7 7 $english 2)
  random_words "$count" "$shortest" "$longest" $english 3 | outside_theme $theme > bans
  expect_to_give_up_soon "$(allowed "$rows" "$columns" .)" $(theme_options $theme)
done <<END
5 5 8 30 3 3
5 5 8 2000000 6 12
6 6 12 3000 4 6
8 8 24 300 4 4
8 8 24 200000 5 12
2 32 20 200000 5 12
END

# With no theme, there are too many bans to avoid. Each line has the side, the letters, and the
# number of bans with their size. A grid of one letter would often fit, so that's banned too.
while read -r side letters count size; do
  random_words "$count" "$size" "$size" "$letters" 4 > bans
  for letter in $(echo "$letters" | fold -w 1); do random_words 1 "$size" "$size" "$letter" >> bans; done
  expect_to_give_up_soon "$(allowed "$side" "$side" "[$letters]")"
done <<END
5 abcdefghijklmnopqrstuvwxyz 60000 3
6 abcdefghij 200000 5
8 abcdefgh 2000000 7
END
