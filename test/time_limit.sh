#!/bin/sh
# The time limit is only looked at between rounds, so these fail if some input makes a round long.
set -eu

# Searches for a second, and allows far longer than that for the last round and the report.
expect_to_stop() {
  echo "$@"
  code=0
  timeout -s KILL 30 "$PROGRAM" best "$@" --time-limit 1s > out || code=$?
  case $(head -n 1 out) in
    'Best possible'*) test "$code" = 0 ;;
    'Stopped early'*) test "$code" = 1 ;;
    *) echo "It printed no verdict, and ended with $code."; exit 1 ;;
  esac
}

# With so few words, nearly all grids tie.
printf 'at\ncat\ncore\nrat\ntoe\n' > few

expect_to_stop few s../.../... --top 1000000
