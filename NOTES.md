# Notes

## Open questions
- **Does a long word count for more than a short one?** SPEC.md says "as many words as possible", so
  every word scores 1.
- **Do squares that meet only at a corner touch?** They do here, so a square has up to eight
  neighbors.
- **Which alphabet?** A to Z, with capitals read as small letters. A word with any other character,
  such as an accent or an apostrophe, can't be spelled by any grid.
- **Should a grid that takes too long to score be refused?** It isn't here, since every score is
  exact. A word of 25 As on a 5 by 5 grid of As has billions of paths, and the time limit and the
  first Ctrl-C wait for them all. The alternative is a limit on one grid's paths, past which the
  command fails and gives no score.

## Rules that must always hold
1. A grid's score is the number of different words that it spells. A word counts once, however many
   paths spell it and however often it's listed.
2. Every word that a grid spells is printed with a path that spells it, steps only between touching
   squares, and uses no square twice.
3. Every grid that's offered has an allowed letter in each square.
4. The bound for a family of grids is never below the real score of any of its members.
5. A grid is called the best possible only when every rival has been scored or ruled out.

## Other rules
- Every listed word counts, even one of a single letter, unless `--min-length` says otherwise. Q is a
  letter by itself, and not "Qu".
- Blank lines and the spaces around a word are ignored. Lines with a character other than A to Z are
  left out, and standard error says how many there were.
- Grids that are turns or flips of each other are one puzzle, and share a place. The alphabetically
  first that's allowed is printed.
- "Best possible" means that no allowed grid has more words. Others may tie, and the one that was
  found first keeps its place. With `--top N`, no puzzle that's left out beats one that's printed.
- Which of two tied grids `best` finds first, and how many grids it scores, rules out or skips, depend
  on how it searches. They may change from one version to the next, but the scores don't.
- `improve` prints only the best grid of each climb, so it may print fewer than `--top` asks for.
- The same command prints the same answer on any number of cores, unless it's stopped early.
- Words are listed longest first and then alphabetically, each with its first path in the order of
  the squares' numbers.
- For a very large family, `bound` only counts the words that the squares have enough letters for.
- `score` answers each line of its input as it comes, and stops at the first grid that it can't read.
- After Ctrl-C or SIGTERM, `best` and `improve` print what they have, and then end by that signal. A
  second Ctrl-C ends them at once with no report, and so does a round that goes on for a minute more.
