# Reviews

## 2027-01-09, after `--from` was added
Two bugs were found. Neither gave a wrong score, path or verdict.

### What was tried
- About 2,300 random puzzles, from 1 by 1 to 8 by 8 and 64 by 1, through all five commands, against a
  separate program that scores every grid. They mixed themes, bans, drafts, ties, `--top`,
  `--min-length`, extreme seeds, a time limit of 0s and one core. Every answer agreed.
- Lists of 30,000 and 170,000 words on grids up to 8 by 8, for time, memory and stopping. On 16 to 33
  squares, twenty drafts each came back no poorer, and with no swap left that would improve the result.
- Bad grids, sets and drafts. Lists with repeats, CR, a byte-order mark or UTF-16, read through a link
  or a pipe, or emptied during a run. `score` piped into itself, signals, and a full disk.

### Bugs
**1. With a long ban file, `improve` works for five minutes before it gives up on a theme.**
Make the file `words` as test/draft.sh does. Then ban its longer words, as someone might ban all of
a dictionary's obscure ones. That's 135,999 words.

    awk 'length >= 5 && !index("winter retniw frost tsorf sleigh hgiels blizzard drazzilb " \
      "icicle elcici mitten nettim holly ylloh jumper repmuj", $0)' words > bans
    themes=$(printf -- '--theme %s ' winter snow frost sleigh blizzard icicle mitten holly jumper)
    ./richest improve example/words.txt ....../....../....../....../....../...... $themes --ban bans

- Right: an answer within seconds. README.md says that it gives up "after 5 to 15 s", and NOTES.md
  "after about ten seconds' work".
- Seen: no output for 314 s, on four cores with AVX-512, and then "No grid that fits was found". On the
  same machine it finds a grid in 3 s without `--ban`, and gives up in 12 s with three more theme words
  and no `--ban`. A ban file of about 300 English words took 39 s to give up.
- A draft that fits doesn't help. With `--from blwchg/zzioim/dantec/retsll/jspaoy/fumhrf --climbs 1`,
  that grid's words taken out of `bans`, and a list of 30,000 words, it took 295 s to print the draft.
  `--time-limit` does stop it.

**2. Lost output doesn't give exit code 101 if the command had another code to give.**

    ./richest best example/words.txt ..../..../.... --time-limit 0s > /dev/full; echo $?

- Right: 101, which README.md gives "if the output couldn't be written". A `best` that finishes gives it.
- Seen: 1, just as when the best grids so far were saved. So a script can't tell from the code that a
  long run's report was lost. Standard error does say so. Likewise `improve` gives 1, and `best` and
  `show` give 3, when no grid fits and the output is lost.

### For the owner to decide
These are as NOTES.md or README.md describes them, but could hurt.
- **A draft that can't be offered may beat the first grid,** against the ticket's "Must hold".
  With `rat` in a ban file, `best example/words.txt .../... --from sta/ner --ban FILE` prints a grid of
  22 words, and the draft has 26. It exits with 0, and only standard error warns. The warning doesn't
  name the word or the square that's at fault. This is the open question in NOTES.md.
- **A ban that has a stray character isn't applied.** If the line is `rat` and a no-break space, as
  in text pasted from a web page, or the file is UTF-16, `show example/words.txt sta/ner --ban FILE`
  exits with 0 although the grid spells RAT. Standard error counts the ignored lines, but doesn't show
  them. Should such a line be bad input?
- **The time limit can't interrupt one grid.** With a word of 25 As, a 5 by 5 draft of As and
  `--time-limit 1s`, `improve` was still running when it was killed at 20 s. A real list is unlikely to
  do this.

Two more aren't written down anywhere:
- A hang-up signal, as from closing the terminal, ends a long run with no report, even in a file.
- If `--from` is given twice, the first draft is dropped without a warning.

## 2027-01-09, a second look at the same code
Two more bugs were found. Neither gave a wrong score, path or verdict. The two above still stand.

### What was tried
- About 6,800 random `best` runs, aimed at families too large to score grid by grid: up to nine squares
  with the same letters, symmetrical families, and up to 64 squares with a few open. They mixed themes,
  bans, drafts and `--top` up to 400. None panicked or ran far past its limit. The counts of grids added
  up, no puzzle was listed twice, and drafts stayed ahead of their ties. A separate program agreed on the
  score and fit of the first two grids and the last. It didn't check that they were the best.
- Lists of real English words, and one of 170,000 English-like ones, with `--min-length` up to 9, `--top`
  up to 10,000, ban files of single letters or the whole list, and theme phrases that fill 16 to 64 squares.
- Themes and bans that can't be met, a good draft after one of its words is banned, and Ctrl-C with a
  slow reader. Odd time limits, sets, file names and standard input.

### Bugs
**1. With a theme, `best` can work for minutes on a puzzle that plainly has no grid that fits.**
Here both letters of one square make a banned word.

    printf 'rat\nrot\n' > bans
    ./richest best example/words.txt 'r[ao]t../...../...../...../.....' --ban bans --theme winter

- Right: "No allowed grid fits." within seconds. The program says so in under 0.1 s without `--theme`,
  and a theme can only take grids away. With the theme, it's as quick for `rat..` and for `rot..`.
- Seen: with `--time-limit 300s`, on four cores, "Stopped early, before any grid that fits was found",
  with half of the grids not yet examined. On 4 by 4 it took 28 s, and 41 s with SNOW as well. `improve`
  took 21 s to give up on that last one, where README.md says 5 to 15 s.
- It also happens with no bans. These themes need five vowels, and only four squares allow one. There
  was no verdict after 180 s. README.md sends her to `best` to settle just this question.

      c='[^aeiou]' v='[aeiou]'
      ./richest best example/words.txt "$c$c$c$c$c/$c$v$c$v$c/$c$c$c$c$c/$c$v$c$v$c/$c$c$c$c$c" \
        --theme winter --theme spring --theme summer --theme fall --theme snow

**2. After Ctrl-C, a long report is cut short if she spends over a minute reading it in a pager.**
Make `words` as test/draft.sh does. Run `best` into `less`, press Ctrl-C once, and stay on the first
pages for a minute. Or, without a terminal:

    timeout -s INT 5 ./richest best words ..../..../..../.... --top 100 | (sleep 70; cat > report)

- Right: all 100 grids, as with `sleep 50`. NOTES.md says that after Ctrl-C it prints what it has, unless
  there's a second Ctrl-C or a round goes on for a minute. The round had ended, and the pipe was open.
- Seen: the report ends in the middle of a path of grid 38, at 1 MB, and the other grids are lost.
  Standard error says "stopped: the grace period after a signal ran out". A report of 470 KB was whole.

### For the owner to decide
No rule forbids these, but they could hurt. The first two use this draft, which spells 38 words.

    draft=bzgrdj/zlaesu/wintpm/cotsoh/hielir/gmcylf
    themes=$(printf -- '--theme %s ' winter snow frost sleigh blizzard icicle mitten holly jumper)
    ./richest improve example/words.txt ....../....../....../....../....../...... $themes --from $draft

- **Banning one word of a good draft can lose the whole draft,** when the theme is tight. Add a ban file
  with `sump`, and `improve` says "No grid that fits was found". With `rest` in its place, it offers a grid
  of 9 words. In both cases, trading the draft's squares 3 and 11 gives a grid that fits and has 37.
  Should a draft that one swap would mend always be mended?
- **A time limit can run out before the draft is improved at all.** Add the themes `lattice`, `console`
  and `potential`, which the draft spells, and `--time-limit 5s`. The draft comes back unchanged, though
  an E in square 29 gives 40. With no limit, it gives 43 after 15 s. Nothing in `improve`'s report or exit
  code shows that it was stopped early.
- **A draft that's allowed in several turns or flips may be printed in one that a swap would improve.**
  With `crossword` as the only word, `improve FILE '.[^r]./.../[^d].[^dx]' --from cwo/rsr/osx` prints
  `osx/rsr/cwo` with 0 words, and `osd/rsr/cwo` is allowed and has 1. This input was made for the purpose.
