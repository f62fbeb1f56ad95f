#!/bin/sh
# Sends Ctrl-C while a report is waiting for its reader. slow/pager.sh keeps one waiting far longer.
set -euf

printf 'at\ncat\ncore\nrat\ntoe\n' > words

# The report is too long for a pipe to hold.
print_report() {
  code=0
  timeout --foreground -s KILL 100 sh -c 'echo $$ > pid; exec "$@"' sh \
    "$PROGRAM" best words .../... --top 30000 || code=$?
  echo $code > code
}

# Signals are sent a second apart, so that two aren't taken for one.
interrupt() { kill -s INT "$(cat pid)"; sleep 1; }

print_report > whole
test "$(cat code)" = 0

echo 'After one, the whole report comes, and the run ends by the signal.'
print_report | { read -r line; interrupt; echo "$line"; cat; } > report
test "$(cat code)" = 130
cmp whole report

echo 'A second one ends the run, though nothing more is read.'
rm code
print_report | { read -r line; interrupt; interrupt; until test -s code; do sleep 1; done; }
test "$(cat code)" = 130

echo 'So does closing the pager.'
print_report | { read -r line; interrupt; }
test "$(cat code)" = 130
