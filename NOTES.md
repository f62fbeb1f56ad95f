# Notes

## Open questions
- **Does a long word count for more than a short one?** SPEC.md says "as many words as possible", so
  every word scores 1.
- **Do squares that meet only at a corner touch?** They do here, so a square has up to eight
  neighbors.
- **Which alphabet?** A to Z, with capitals read as small letters. A word with any other character,
  such as an accent or an apostrophe, can't be spelled by any grid.

## Rules that must always hold
1. A grid's score is the number of different words that it spells. A word counts once, however many
   paths spell it and however often it's listed.
2. Every word that a grid spells is printed with a path that spells it, steps only between touching
   squares, and uses no square twice.
3. Every grid that's offered has an allowed letter in each square.
4. The bound for a family of grids is never below the real score of any of its members.
5. A grid is called the best possible only when every rival has been scored or ruled out.
