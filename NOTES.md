# Notes

## Rules that must always hold
1. A grid's score is the number of different words that it spells. A word counts once, however many
   paths spell it and however often it's listed.
2. Every word that a grid spells is printed with a path that spells it, steps only between touching
   squares, and uses no square twice.
3. Every grid that `best` or `improve` offers has an allowed letter in each square, and fits: it spells
   every theme word and no banned word.
4. The bound for a family of grids is never below the real score of any of its members.
5. A grid is called the best possible only when every rival has been scored or ruled out, so no allowed
   grid that fits spells more words. With `--top N`, no such grid beats one that's printed, unless it
   or a turn or flip of it is printed too.
6. "No allowed grid fits" is only printed when that's true.
7. A draft can be offered if it fits, and it or a turn or flip of it is allowed. The first grid never
   spells fewer words than such a draft. With any other draft, it never spells fewer than a grid that
   can be offered and is one swap from the draft. Both hold even if the run is stopped early.
8. No line of a ban file is skipped: it's blank, it's applied, or the run is refused.

## Other rules
Words and grids:
- The alphabet is A to Z, with capitals read as small letters. Q is a letter by itself, and not "Qu".
- Every listed word counts, even one of a single letter, unless `--min-length` says otherwise.
- A word list's blank lines and the spaces around its words are ignored. The warning about its skipped
  lines says how many there were.
- `score` answers each line of its input as it comes, and stops at the first grid that it can't read.
- For a very large family, `bound` only counts the words that the squares have enough letters for.

Reports:
- Grids that are turns or flips of each other are one puzzle, and share a place. The alphabetically
  first that's allowed is printed.
- Of two grids that tie, the one that was found first keeps its place. Which that is, and how many grids
  `best` scores, rules out or skips, may change from one version to the next, but the scores don't.
- `best` counts grids that don't fit as ruled out, unless it scored them first.
- `improve` prints only the draft, mended if need be, and the best grid of each climb, so it may print
  fewer than `--top` asks for.
- The same command prints the same answer on any number of cores, unless it's stopped early.
- Words are listed longest first and then alphabetically, each with its first path in the order of
  the squares' numbers.
- The block of theme words and banned words has a blank line before it, and one after it if any words
  follow.

Themes and bans:
- Theme words and banned words apply whatever `--min-length` is. A theme word that's given twice is one.
- A theme word is bad input if it's empty, has a character other than A to Z (even a space around
  it), or contains a banned word forwards or backwards. One that's too long for the grid is only missing.
- In the number of a ban file's bad line, LF, CR and CR LF each end one line. A banned word that's too
  long for any grid isn't bad input, since every grid obeys it.
- An empty ban file bans nothing, but `best` words its report as it does for any other.

Drafts:
- A mended draft may be one that's only allowed once it's turned or flipped. If several are the richest,
  the one whose last changed square comes first stands in for the draft.
- If no swap mends the draft and no turn or flip of it is allowed, its climb starts with an allowed
  letter in each square that needs one.
- The draft's climb stays ahead of the other climbs in a tie.

Stopping and giving up:
- SIGTERM stops a run as Ctrl-C does. After the report, the run ends by that signal. If a round goes on
  for a minute after the signal, the run ends with no report.
- The first Ctrl-C waits for a grid that's slow to score, or to find a theme word in.
- If the theme's letters can't each have a square, or the bans plainly leave no grid, `best` says that
  no grid fits even with a time limit of 0s.
- If `improve` gives up or is stopped before it has a grid that fits, it says that one may still exist.
  If it has a draft that can be offered or mended, it prints that or what its climb found instead.
  `best` never gives up.
