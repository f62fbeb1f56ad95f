#!/bin/sh
# A report has to come whole after Ctrl-C, even if it waits for longer than a round may go on. This
# takes over a minute. Run it in an empty folder, with the built program in $PROGRAM.
set -euf
. "$(dirname "$0")/../test/helpers.sh"

random_words 170000 > words

{
  timeout --foreground --preserve-status -s INT 5 "$PROGRAM" best words ..../..../..../.... --top 100 ||
    echo $? > code
} | { sleep 75; cat > report; }

test "$(cat code)" = 130
test "$(grids report | wc -l)" -eq 100

# Each word of each grid has its line.
awk '/^[0-9]+\. / { gsub(",", "", $4); left += $4 } /^  [a-z]+ +[0-9-]+$/ { left-- } END { exit left != 0 }' report
