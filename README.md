# Richest Letter Grid

This command helps a puzzle columnist make small letter grids that are crammed with words. A word is
traced through squares that touch at a side or a corner, with no square used twice. A grid's score is
the number of different words that it spells.

You give the command a word list and the letters that each square allows. It finds rich grids by
swapping letters, rules out all the grids that can't beat them, and prints the best with every word's
path. These two lines build it, and find the best 2 by 3 grid that starts with S and ends with T, with a
vowel below the S and no Q, X or Z beside that.

    stet build -o richest
    ./richest best example/words.txt 's../[aeiou][^qxz]t' --min-length 4

It prints this report, in which the numbers beside each word are the squares of its path.

    Best possible: no allowed grid spells more than 8 words.
      77,740 allowed
           0 scored
      77,740 ruled out by a bound
           0 skipped as mirror images

    1. sar/ett spells 8 words

      S A R    1 2 3
      E T T    4 5 6

      rates  3-2-5-4-1
      arts   2-3-5-1
      east   4-2-1-5
      eats   4-2-5-1
      rate   3-2-5-4
      seat   1-4-2-5
      star   1-5-2-3
      tear   5-4-2-3

Other grids may tie with the best possible, but none beats it.

## Using it
The word list has a word on each line. A line with a character other than A to Z is skipped, with a
warning. A grid is a rectangle of up to 64 squares, written row by row with `/` between the rows. Where
letters are to be chosen, a square is a letter, `.` for any letter, or a set such as `[aeiou]`, `[a-m]`
or `[^qxz]`. All the grids that those choices allow are called a **family**.

| To | Run |
|-|-|
| Find the best grids, and rule out all others | `./richest best example/words.txt .../.../... --top 3` |
| Find rich grids, at a size that's too large for that | `./richest improve example/words.txt ..../..../..../....` |
| List a grid's words and paths | `./richest show example/words.txt sta/ner` |
| Score grids, or one on each line of input | `./richest score example/words.txt sta/ner ear/nts` |
| Get a count that no allowed grid is above | `./richest bound example/words.txt 's../[aeiou].t'` |

Every command takes `--min-length N`, which ignores shorter words. `best` and `improve` both begin with
**climbs**, each of which starts on a random grid and keeps swapping letters to gain words. They take
`--top N` to print several grids, `--climbs N` to make more or fewer than 16 climbs, and `--seed N` to
start from other random grids.

### Theme words and banned words
`best`, `improve` and `show` take `--theme WORD` and `--ban FILE`, each as often as you like. A grid
**fits** if it spells every theme word and no word of a ban file. Neither has to be in the word list,
and neither changes a score or which words count toward it.

    ./richest best example/words.txt .../.../... --theme winter --ban example/bans.txt

A ban file has a word on each line. Capitals, blank lines, spaces around a word, CR and a UTF-8
byte-order mark are fine. A line with any other character outside A to Z, such as a no-break space, is
bad input, and so is UTF-16. The message names the file and the first such line.

`best` and `improve` only offer grids that fit, and print each theme word's path below the drawing.
`show` also says which theme words are missing, and which banned words are there. If `improve` finds
no grid that fits, one may still exist, and `best` can settle that, though it may take long.

`best` says "No allowed grid fits." within seconds if it would say so at once with the theme left out,
or if the letters that the theme needs can't each have a square of their own that allows them. Theme
words may share squares, so a letter is needed as often as it's in the word that has it most. **Other
impossible themes may still take long,** so set a time limit.

### Starting from your own draft
`best` and `improve` take `--from GRID`, written as for `show`. It has to have as many rows and as many
columns as the allowed letters. If `--from` is given twice, the last one counts.

    ./richest improve example/words.txt .../... --from sta/ner --top 3

A draft can be offered if it fits, and it or a turn or flip of it is allowed. It then counts as found
before any other grid, even if the run is stopped at once. So it stays ahead of its ties, and `best`
rules out poorer grids by it from the start. One more climb starts from it, on top of `--climbs`.

It's printed like any other grid, so it may come out turned or flipped. A draft that's allowed in several
turns may be printed in one that a swap would improve.

With a draft that can't be offered, a warning says that the grids in the report may spell fewer words.
If one swap **mends** it, by changing a square's letter or trading two squares' letters, the richest such
grid stands in for the draft. Otherwise the draft only gets its climb, and the report may have no grid.

### Stopping early
`best` and `improve` take a time limit, such as `--time-limit 90s`. At that limit or at Ctrl-C, they
finish their round of work, which can take several seconds, and print the best grids so far. `best` says
that it was stopped, but `improve` doesn't. The limit may run out before your draft has been improved at
all, so getting the draft back doesn't show that nothing is better.

The report waits for a slow reader, such as a pager, but a second Ctrl-C ends the run at once. A hang-up
signal, as from closing the terminal, ends a run with no report.

### Exit codes
| Code | What it means |
|-|-|
| 0 | The command did its job. |
| 1 | `best` ran out of time, or `improve` found no grid that fits. |
| 2 | The input was bad. |
| 3 | `best` showed that no grid fits, or the grid that was given to `show` doesn't fit. |
| 101 | The output couldn't be written, and the code would otherwise have been 0. |

If the output is lost in a run that has another code to give, it keeps that code, and only standard
error tells of the loss.

## Speed
These times are for a list of 170,000 English-like words, on four cores with AVX-512. With only AVX2, they
take up to twice as long.

| Job | Time | Memory |
|-|-|-|
| `score`, for a million random 4 by 4 grids on standard input | 0.7 s | 15 MB |
| `improve`, 5 by 5 with any letters | 0.9 s | 20 MB |
| `best --top 10`, 3 by 3 with any letters (5 trillion grids) | 0.25 s | 23 MB |
| `best --top 10`, 4 by 4 with four letters for each square | 0.2 to 0.3 s | 27 MB |
| `best --top 10`, 3 by 3 with an S in one corner, and any letters elsewhere | 6 s | 200 MB |
| `best --top 10`, 2 by 5 with any letters | 40 s | 330 MB |
| `best`, 3 by 3 with any letters, WINTER or SNOW, and 300 banned words | 3 s | 30 MB |
| `improve`, 5 by 5 with WINTER, SNOW, FROST, SLEIGH and 300 banned words | 1 to 2 s | 16 MB |

`best` has a much quicker method for up to nine squares that all allow the same letters. `improve` and
`score` have quicker ones for up to 32 squares, so `improve` takes over a minute on 8 by 8. With a
list of random strings, `best` gives its quicker method up, and 3 by 3 takes up to a minute.

`best` can't finish a 4 by 4 grid with any letters, so narrow the squares or set a time limit. Scoring
follows every path that starts a word, so a word of 25 As on a 5 by 5 grid of As means billions of
them. Such a grid isn't refused, and the time limit doesn't interrupt its scoring. A theme word with
dozens of one letter can be as slow to look for.

`improve` gives up on finding a grid that fits after 5 to 15 s, however long the ban files are. That
happened to some themes that could have fitted, such as twelve words on 5 by 5 or eight on 6 by 6 that
have to share most of their squares. Bans make each try slower, so it gets through fewer with them.
Under very dense bans, the climbs can take minutes even after a grid that fits is found.

## What's proved, checked and tested
Stet's compiler proves the program's claims for every input, while a test only tries some. The claims
use the meanings of a path, a spelled word and a score in src/rules.stet, and of fitting in
src/fit.stet. With no theme and no bans, every grid fits.

These are proved, for every word list and grid:
- **A word counts once.** A grid's score is the number of different listed words that it spells,
  whether it's scored alone or sixteen at a time, as `score` does with its standard input.
- **Every word is found.** Each listed word that a grid spells gets one path, which spells it, steps
  between touching squares and uses none twice. No other word gets one.
- **The bound is never too low.** No allowed grid spells more words than the `bound` command's answer.
- **Every grid that's offered fits.** Each that `best` or `improve` lists has an allowed letter in each
  square, and spells every theme word and no banned word. They're listed best first.
- **The check of whether a grid fits is right.** It passes every grid that fits, and no other. A theme
  word gets a path that spells it, unless the grid has none.
- **"Best possible" is true.** When it's printed, no allowed grid that fits spells more words than it
  says, and the first grid spells that many. With `--top N`, a grid that fits is only left out if a turn
  or flip of it is listed, or all N places are taken and it beats none of them. This covers every
  shortcut that the search takes.
- **"No allowed grid fits" is true** whenever it's printed.
- **The first grid is no poorer than your draft,** if the draft can be offered. With any other draft,
  it's no poorer than any grid that can be offered and is one swap from the draft. A first grid is only
  promised if the draft can be offered or one swap mends it, and then even if the run was stopped early.
- **No word is lost to save time.** A search only sets a listed word aside if no allowed grid that fits
  can spell it.

The proofs stop at these places:
- They start from the words, themes, bans, grids, drafts and allowed letters as they were read. A line
  of a word list with a character other than A to Z is skipped with a warning, so that word isn't
  counted. That no line of a ban file is skipped is only tested.
- They end at the scores and paths to print. The first line of `best`'s report is the only text that
  they cover. The counts of grids below it aren't proved, and nothing above rests on them.
- They're about runs that get as far as a report. A panic or a second Ctrl-C leaves none. They don't
  say that a search ends, how fast, or how close a bound is.
- They assume that Stet's own libraries are right, and that work on several cores gives a plain loop's
  result.

These are checked on every run, which panics (stops with an error) if one fails. The proofs rely on the
first three.
- The prefix tree, which holds the words, is built from them in order and is well formed.
- A grid has an allowed letter in each square before it's ranked.
- A grid's score in a report is the number of words that are listed with it. So the climbs' own way of
  scoring a swap, which isn't proved, can't put a wrong score there.
- In a complete search, the grids that were scored, ruled out or skipped add up to the number allowed.

The rest is only tested:
- Word lists, theme words, ban files, grids, drafts and allowed letters are read correctly, and a theme
  word that contains a banned one is refused. Each command works on its own word list and allowed letters.
- Reports are printed correctly, and each of `score`'s numbers is beside its own grid.
- The exit codes are right, such as the one by which `show` says whether a grid fits.
- Climbs find rich grids, and score each swap correctly. A slip there could only give poorer grids, a
  slower search or a panic.
- `improve` finds a grid that fits, and a word's path is its first in the order of the squares.
- A draft stays ahead of its ties, and one that can't be offered gets a warning. A draft that's allowed as
  you wrote it doesn't stay first if one swap would improve it, unless the run is stopped early.
- `best` is quick to see that the bans or the theme's letters leave no grid, and `improve` gives up in time.
- Searches finish, they stop when asked, and the whole report follows. Any number of cores prints the same.

Most tests compare the program with a slow model that tries every word in every grid. Others run it on
lists of up to 200,000 words.

## For programmers
`stet prove --thorough` proves the claims, and `stet test --thorough --scripts` runs the tests and the
scripts in test/. The scripts in slow/ take minutes, and are run by hand. The slow model is
src/model.tests, and NOTES.md has the program's finer rules.

`best` has two ways to rule grids out. One goes by **placements**, which are the letters that a word's
path needs in the squares that have a choice. The quicker one, for small grids, goes by **racks**, which
are a grid's letters in no order.

| In src/ | What it has |
|-|-|
| shape, grid, family, mirror | Squares and their neighbors, grids, sets of grids, and symmetries |
| bit_set | Sets of squares, lanes, ranks, tiles or steps in one machine word |
| rules | What the claims mean by a path, a spelled word and a score |
| word_list, trie | The words, as a prefix tree of eight bytes a node |
| scorer, paths | The walk that counts any one grid's words, and the plain one that finds their paths |
| row, trails, bulk | Vectors, walks that take sixteen steps at once, and scoring many grids together |
| fit, pin, start | Theme words and bans, narrowing a family to the grids that fit, and finding one to climb from |
| budget | When to give up looking for a grid that fits |
| seating | Whether each letter of the theme can have a square |
| draft | The user's own grid, or its best mend, as an entry and as the start of a climb |
| swap, climb, tracker, leaderboard | Swaps, simulated annealing, scoring just what a swap changes, and the best grids so far |
| placement, bound | The letters that each word needs, and the bound that the `bound` command prints |
| term, stage, branch | A tighter sum, its bounds for 64 branches at once, and branch and bound in one family |
| rack, arrange | Branch and bound over the letters of a small grid, and then over their order |
| split, search, tally | Dividing large families, and the whole search |
| request | What `improve` and `best` are asked for, and the order of their work |
| options, input, stop | The command line, reading what it names, and stopping at a signal or a time limit |
| report, score_command, main | Output, and running each command |
| proofs/ | The lemmas behind the modules' claims, none of which runs |
