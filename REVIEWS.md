# Reviews

## 2027-01-09, after `--from` was added
Two bugs were found. Neither gave a wrong score, path or verdict.

### What was tried
- About 2,300 random puzzles, from 1 by 1 to 8 by 8 and 64 by 1, through all five commands, against a
  separate program that scores every grid. They mixed themes, bans, drafts, ties, `--top`,
  `--min-length`, extreme seeds, a time limit of 0s and one core. Every answer agreed.
- Lists of 30,000 and 170,000 words on grids up to 8 by 8, for time, memory and stopping. On 16 to 33
  squares, twenty drafts each came back no poorer, and with no swap left that would improve the result.
- Bad grids, sets and drafts. Lists with repeats, CR, a byte-order mark or UTF-16, read through a link
  or a pipe, or emptied during a run. `score` piped into itself, signals, and a full disk.

### Bugs
**1. With a long ban file, `improve` works for five minutes before it gives up on a theme.**
Make the file `words` as test/draft.sh does. Then ban its longer words, as someone might ban all of
a dictionary's obscure ones. That's 135,999 words.

    awk 'length >= 5 && !index("winter retniw frost tsorf sleigh hgiels blizzard drazzilb " \
      "icicle elcici mitten nettim holly ylloh jumper repmuj", $0)' words > bans
    themes=$(printf -- '--theme %s ' winter snow frost sleigh blizzard icicle mitten holly jumper)
    ./richest improve example/words.txt ....../....../....../....../....../...... $themes --ban bans

- Right: an answer within seconds. README.md says that it gives up "after 5 to 15 s", and NOTES.md
  "after about ten seconds' work".
- Seen: no output for 314 s, on four cores with AVX-512, and then "No grid that fits was found". On the
  same machine it finds a grid in 3 s without `--ban`, and gives up in 12 s with three more theme words
  and no `--ban`. A ban file of about 300 English words took 39 s to give up.
- A draft that fits doesn't help. With `--from blwchg/zzioim/dantec/retsll/jspaoy/fumhrf --climbs 1`,
  that grid's words taken out of `bans`, and a list of 30,000 words, it took 295 s to print the draft.
  `--time-limit` does stop it.

**2. Lost output doesn't give exit code 101 if the command had another code to give.**

    ./richest best example/words.txt ..../..../.... --time-limit 0s > /dev/full; echo $?

- Right: 101, which README.md gives "if the output couldn't be written". A `best` that finishes gives it.
- Seen: 1, just as when the best grids so far were saved. So a script can't tell from the code that a
  long run's report was lost. Standard error does say so. Likewise `improve` gives 1, and `best` and
  `show` give 3, when no grid fits and the output is lost.

### For the owner to decide
These are as NOTES.md or README.md describes them, but could hurt.
- **A draft that can't be offered may beat the first grid,** against the ticket's "Must hold".
  With `rat` in a ban file, `best example/words.txt .../... --from sta/ner --ban FILE` prints a grid of
  22 words, and the draft has 26. It exits with 0, and only standard error warns. The warning doesn't
  name the word or the square that's at fault. This is the open question in NOTES.md.
- **A ban that has a stray character isn't applied.** If the line is `rat` and a no-break space, as
  in text pasted from a web page, or the file is UTF-16, `show example/words.txt sta/ner --ban FILE`
  exits with 0 although the grid spells RAT. Standard error counts the ignored lines, but doesn't show
  them. Should such a line be bad input?
- **The time limit can't interrupt one grid.** With a word of 25 As, a 5 by 5 draft of As and
  `--time-limit 1s`, `improve` was still running when it was killed at 20 s. A real list is unlikely to
  do this.

Two more aren't written down anywhere:
- A hang-up signal, as from closing the terminal, ends a long run with no report, even in a file.
- If `--from` is given twice, the first draft is dropped without a warning.
