#!/bin/sh
# Tests the output and exit codes of the built program, $PROGRAM. It runs in an empty folder.
set -eu
. "$(dirname "$0")/helpers.sh"

printf 'cat\ncore\nrat\ntoe\n' > words

test "$("$PROGRAM" score words cat/ore)" = 'cat/ore 3'
test "$(echo toe | "$PROGRAM" score words)" = 'toe 1'

expect_exit 2 "$PROGRAM" score missing cat 2> err
grep -q 'no such file or folder' err

# Lost output only gives 101 in place of 0.
to_full_disk() { "$PROGRAM" "$@" > /dev/full 2> err; }
expect_exit 101 to_full_disk show words cat
expect_exit 3 to_full_disk show words cat --theme dog
