# Notes

## Open questions
None.

## Rules that must always hold
1. A grid's score is the number of different words that it spells. A word counts once, however many
   paths spell it and however often it's listed.
2. Every word that a grid spells is printed with a path that spells it, steps only between touching
   squares, and uses no square twice.
3. Every grid that's offered has an allowed letter in each square.
4. The bound for a family of grids is never below the real score of any of its members.
5. A grid is called the best possible only when every rival has been scored or ruled out.
6. Every grid that `best` or `improve` offers fits: it spells every theme word and no banned word.
7. "Best possible" means that no allowed grid that fits spells more words. With `--top N`, no puzzle
   that fits and is left out beats one that's printed.
8. "No allowed grid fits" is only printed when that's true.
9. The first grid that's printed never spells fewer words than her draft, if the draft fits and it, or
   a turn or flip of it, is allowed. Any other draft gives way to rules 3 and 6.
10. No line of a ban file is skipped: it's blank, it's applied, or the run is refused.
11. Unless the run is stopped early, the first grid is no poorer than any grid that's allowed, fits, and
    is one swap from a draft that can't be offered.

## Other rules
- Each word scores 1, and squares that meet only at a corner touch.
- The alphabet is A to Z, with capitals read as small letters.
- A grid that's slow to score, or to find a theme word in, isn't refused. The time limit and the first
  Ctrl-C wait for it.
- Every listed word counts, even one of a single letter, unless `--min-length` says otherwise. Q is a
  letter by itself, and not "Qu".
- Blank lines and the spaces around a word are ignored. A word list's lines with a character other than
  A to Z are left out, and standard error says how many there were.
- Grids that are turns or flips of each other are one puzzle, and share a place. The alphabetically
  first that's allowed is printed.
- Other grids may tie with the best possible. The one that was found first keeps its place.
- Which of two tied grids `best` finds first, and how many grids it scores, rules out or skips, depend
  on how it searches. They may change from one version to the next, but the scores don't.
- `improve` prints only the draft, mended if need be, and the best grid of each climb, so it may print
  fewer than `--top` asks for.
- The same command prints the same answer on any number of cores, unless it's stopped early.
- Words are listed longest first and then alphabetically, each with its first path in the order of
  the squares' numbers.
- For a very large family, `bound` only counts the words that the squares have enough letters for.
- `score` answers each line of its input as it comes, and stops at the first grid that it can't read.
- After Ctrl-C or SIGTERM, `best` and `improve` print what they have, however slowly it's read, and then
  end by that signal. A second Ctrl-C ends them at once, and so does a round that goes on for a minute
  more.
- Theme words and banned words apply whether or not they're listed, and whatever `--min-length` is.
  They change no score and no list of words. A theme word that's given twice is one.
- In the number of a ban file's bad line, LF, CR and CR LF each end one line. A banned word that's too
  long for any grid isn't bad input, since every grid obeys it.
- An empty ban file bans nothing, but `best` still words its report as it does for `--ban`.
- A theme word is bad input if it's empty, has a character other than A to Z (even a space around
  it), or contains a banned word forwards or backwards. One that's too long for the grid is only missing.
- The block of theme words and banned words has a blank line before it, and one after it if any words
  follow. `show` exits with 3 if the grid doesn't fit.
- `best` counts grids that don't fit as ruled out, unless it scored them first. If the theme's letters
  can't each have a square, or the bans plainly leave no grid, it says so even with a time limit of 0s.
- If `improve` is stopped before it has a grid that fits, it prints that none was found.
- `improve` gives up on finding a grid that fits after about ten seconds' work, however long the ban
  files are, and says that one may still exist. If it has a draft that can be offered or mended, it
  prints that or what its climb found instead. `best` never gives up.
- A draft that's only allowed once it's turned or flipped counts as that image. A 3 by 2 draft for a
  2 by 3 puzzle is still bad input.
- A mended draft may be one that's only allowed once it's turned or flipped. Only the richest is
  offered, and in a tie it's the one whose last changed square comes first.
- If no swap mends the draft and no image of it is allowed, its climb starts with an allowed letter in
  each square that needs one.
- The draft's climb leaves the other climbs as they were, and stays ahead of them in a tie.
