#!/bin/sh
# A report has to come whole after Ctrl-C, even if it waits for longer than a round may go on. This
# takes over a minute. Run it in an empty folder, with the built program in $PROGRAM.
set -euf

# The words are random, with letters about as common as they are in English.
awk 'BEGIN {
  letters = "eeeeeeeaaaaaiiiiooootttttnnnnssssrrrrlllddcchhuummppggbfywkvxzjq"
  state = 1
  for (count = 0; count < 170000; count++) {
    word = ""
    for (size = 3 + count % 10; size > 0; size--) {
      state = state * 16807 % 2147483647
      word = word substr(letters, 1 + state % length(letters), 1)
    }
    print word
  }
}' > words

{
  timeout --foreground --preserve-status -s INT 5 "$PROGRAM" best words ..../..../..../.... --top 100 ||
    echo $? > code
} | { sleep 75; cat > report; }

test "$(cat code)" = 130
test "$(grep -c '^[0-9]*\. ' report)" = 100

# Each word of each grid has its line.
awk '/^[0-9]+\. / { gsub(",", "", $4); left += $4 } /^  [a-z]+ +[0-9-]+$/ { left-- } END { exit left != 0 }' report
