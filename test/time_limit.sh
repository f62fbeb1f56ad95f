#!/bin/sh
# The time limit is only looked at between rounds, so these fail if some input makes a round long.
set -eu
. "$(dirname "$0")/helpers.sh"

# Searches for a second, and allows far longer than that for the last round and the report.
expect_to_stop() {
  echo "$@"
  code=0
  timeout -s KILL 30 "$PROGRAM" best "$@" --time-limit 1s > out || code=$?
  case $(head -n 1 out) in
    'Best possible'*) test "$code" = 0 ;;
    'Stopped early'*) test "$code" = 1 ;;
    *) echo "It printed no verdict, and ended with $code."; exit 1 ;;
  esac
}

# With so few words, nearly all grids tie.
printf 'at\ncat\ncore\nrat\ntoe\n' > few

# With these, a new leader may belong anywhere in the list.
random_words 3000 2 6 eeeeaaaiiiooottnnssrrlldchumpgb > many

# The first family can be searched by racks, and the last has to be divided many times.
for words in few many; do
  for allowed in .../... s../.../... ..../..../..../....; do
    for top in 30000 1000000; do
      expect_to_stop "$words" "$allowed" --top "$top"
    done
  done
done
