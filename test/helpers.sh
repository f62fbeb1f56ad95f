# What the scripts in test/ and slow/ share. It has no #! line, so it isn't run as a test.

# Each letter is about as common here as it is in English.
english=eeeeeeeaaaaaiiiiooootttttnnnnssssrrrrlllddcchhuummppggbfywkvxzjq

# random_words COUNT [SHORTEST LONGEST [LETTERS [SEED]]] prints the same words on every machine.
random_words() {
  awk -v total="$1" -v low="${2-3}" -v high="${3-12}" -v letters="${4-$english}" -v state="${5-1}" '
    BEGIN {
      for (count = 0; count < total; count++) {
        word = ""
        for (size = low + count % (high - low + 1); size > 0; size--) {
          state = state * 16807 % 2147483647
          word = word substr(letters, 1 + state % length(letters), 1)
        }
        print word
      }
    }'
}

# Drops the words of its input that are inside any of these theme words, forwards or backwards.
outside_theme() {
  awk -v theme="$*" '
    BEGIN { for (i = length(theme); i > 0; i--) backwards = backwards substr(theme, i, 1) }
    !index(theme " " backwards, $0)'
}

theme_options() { printf -- '--theme %s ' "$@"; }

# Prints every 3 by 3 grid whose squares take their letters from these nine sets.
every_grid() {
  printf '%s\n' "$@" | awk '
    function choose(square, grid,   i) {
      if (square > NR) { print grid; return }
      if (square == 4 || square == 7) grid = grid "/"
      for (i = 1; i <= length(allowed[square]); i++) {
        choose(square + 1, grid substr(allowed[square], i, 1))
      }
    }
    { allowed[NR] = $0 }
    END { choose(1, "") }'
}

# These print the grids of the report in a file, or their scores, one on each line.
grids() { sed -n 's/^[0-9]*\. \([a-z/]*\) .*/\1/p' "$1"; }
scores() { sed -n 's/^[0-9]*\. .* spells \([0-9,]*\) word.*/\1/p' "$1" | tr -d ,; }
first_grid() { grids "$1" | sed -n 1p; }
first_score() { scores "$1" | sed -n 1p; }

# Runs a command that has to exit with the given code, and saves what it prints in `out`.
expect_exit() {
  expected=$1
  shift
  code=0
  "$@" > out || code=$?
  test "$code" = "$expected"
}

# Runs an improve command that has to find no grid that fits.
expect_to_give_up() {
  expect_exit 1 "$@"
  grep -q '^No grid that fits was found' out
}

# Reads what `times` wrote to a file, and prints the children's processor time, rounded up.
seconds_in() { awk -F '[ms]' 'NR == 2 { print int(60 * $1 + $2) + 1 }' "$1"; }
