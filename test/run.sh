#!/bin/sh
# Tests the output and exit codes of the built program, $PROGRAM. It runs in an empty folder.
set -eu

printf 'cat\ncore\nrat\ntoe\n' > words

test "$("$PROGRAM" score words cat/ore)" = 'cat/ore 3'
test "$(echo toe | "$PROGRAM" score words)" = 'toe 1'

code=0
"$PROGRAM" score missing cat 2> err || code=$?
test "$code" = 2
grep -q 'no such file or folder' err
