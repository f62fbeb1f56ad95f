# Richest Letter Grid

Arranges letters so that paths through touching squares spell as many words as possible. You give it
a word list and the letters that each square allows. It improves grids by swapping letters, rules out
the rest by branch and bound, and prints the best with every word's path.

    stet build -o richest
    ./richest best example/words.txt 's../[aeiou][^qxz]t' --min-length 4

prints

    Best possible: no allowed grid spells more than 8 words.
      77,740 allowed
           0 scored
      77,740 ruled out by a bound
           0 skipped as mirror images

    1. sar/ett spells 8 words

      S A R    1 2 3
      E T T    4 5 6

      rates  3-2-5-4-1
      arts   2-3-5-1
      east   4-2-1-5
      eats   4-2-5-1
      rate   3-2-5-4
      seat   1-4-2-5
      star   1-5-2-3
      tear   5-4-2-3

## Using it
The word list has a word on each line. A grid is a rectangle of up to 64 squares, written row by row
with `/` between the rows. Where letters are to be chosen, a square is a letter, `.` for any letter,
or a set such as `[aeiou]`, `[a-m]` or `[^qxz]`.

| To | Run |
|-|-|
| Find the best grids, and rule out all others | `./richest best example/words.txt .../.../... --top 3` |
| Find rich grids, at a size that's too large for that | `./richest improve example/words.txt ..../..../..../....` |
| List a grid's words and paths | `./richest show example/words.txt sta/ner` |
| Score grids, or one on each line of input | `./richest score example/words.txt sta/ner ear/nts` |
| Get a count that no allowed grid is above | `./richest bound example/words.txt 's../[aeiou].t'` |

`--min-length N` ignores shorter words. `best` and `improve` also take `--top N`, `--climbs N`,
`--seed N` and `--time-limit 90s`. At the time limit or Ctrl-C they print the best grids so far. The
exit code is 1 if `best` ran out of time, and 2 for bad input.

## Speed
These are for a list of 170,000 English-like words, on four cores with AVX-512. With only AVX2, they
take up to twice as long.

| Job | Time | Memory |
|-|-|-|
| `score`, for a million random 4 by 4 grids on standard input | 0.7 s | 15 MB |
| `improve`, 5 by 5 with any letters | 0.9 s | 20 MB |
| `best --top 10`, 3 by 3 with any letters (5 trillion grids) | 0.25 s | 23 MB |
| `best --top 10`, 4 by 4 with four letters for each square | 0.2 to 0.3 s | 27 MB |
| `best --top 10`, 3 by 3 with an S in one corner, and any letters elsewhere | 6 s | 200 MB |
| `best --top 10`, 2 by 5 with any letters | 40 s | 330 MB |

`best` has a much quicker method for up to nine squares that all allow the same letters. `improve` and
`score` have quicker ones for up to 32 squares, so `improve` takes over a minute on 8 by 8.

`best` can't finish a 4 by 4 grid with any letters, so narrow the squares or set a time limit. Scoring
follows every path that starts a word, so a word of 25 As on a 5 by 5 grid of As means billions of
them, and the time limit doesn't interrupt the scoring of one grid.

## What's proved, checked and tested
Proved:
- A square's neighbors are exactly those that share a side or a corner with it.
- Each path that's found for a word spells it, steps between touching squares and uses none twice.
  That every word is found, and the printing of its path, are only tested.
- Halving a square's letters puts each of a family's grids in just one half.
- The leaderboard keeps its best grids first, and the score needed to get on it never falls.

Checked on every run, which panics if one fails:
- Each grid on the leaderboard has an allowed letter in every square.
- "Best possible" is only printed when no family is left, and the grids that were scored, ruled out
  or skipped as mirror images add up to exactly the number allowed.
- A second, plain walk finds as many words in each grid that's printed with paths as the scorer did.

Only tested, against a slow model that tries every word in every grid (src/model.tests):
- A grid's score counts each of its words once, when it's scored alone, in bulk or after a swap.
- A bound is never below the score of a grid that it covers.
- Dropping branches, racks and mirror images never loses a better grid.

Reading word lists and grids, and annealing, are tested against plain versions. test/search.sh runs
the built program at full size, and compares its different methods there.

## Where things are
| In src/ | What it has |
|-|-|
| shape, grid, family, mirror | Squares and their neighbors, grids, sets of grids, and symmetries |
| word_list, trie | The words, as a prefix tree of eight bytes a node |
| scorer, paths | The walk that counts any one grid's words, and the plain one that finds their paths |
| row, trails, bulk | Vectors, walks that take sixteen steps at once, and scoring many grids together |
| climb, tracker, leaderboard | Simulated annealing, scoring just what a swap changes, and the best grids so far |
| placement, bound | The letters that each word needs, and the bound that the `bound` command prints |
| term, stage, branch | A tighter sum, its bounds for 64 branches at once, and branch and bound in one family |
| rack, arrange | Branch and bound over the letters of a small grid, and then over their order |
| split, search, tally | Dividing large families, and the whole search |
| report, main | Output, and the command line |
