// What the command line may say. The comments below are the text of --help.
import cli

// Finds the letter grids that spell the most words. WORDS is a file with a word on each line. Write
// a grid row by row, as in cat/ore. ALLOWED is written the same way, but a square may also be . for
// any letter, or a set such as [aeiou], [a-m] or [^qxz].
pub data Options {
  min_length: Positive = 1,  // ignore words with fewer than N letters
  command: Command,
}

pub type Command =
  | score(words: cli.File, grids: List<Text>)  // count each grid's words, or each input line's
  | show(words: cli.File, grid: Text, Wishes)  // list a grid's words with their paths
  | improve(words: cli.File, allowed: Text, Effort, Wishes)  // find rich grids by swapping letters
  | best(words: cli.File, allowed: Text, Effort, Wishes)  // improve, then rule out every other grid
  | bound(words: cli.File, allowed: Text)  // print a count of words that no allowed grid is above

pub data Effort {
  top: Positive = 1,  // print the best N grids
  climbs: Positive = 16,  // improve N random grids
  seed: Int = 1,  // choose other random grids
  draft: Text?,  // start from this grid of your own too, which stays ahead of any that it ties with
  time_limit: Duration?,  // stop after about this long, as Ctrl-C does, and print the best so far
}

pub data Wishes {
  theme: List<Text>,    // a word that a grid must spell
  ban: List<cli.File>,  // a list of words that a grid mustn't spell
}

pub type Positive = Int where it >= 1

pub Options is cli.Cli { command as "COMMAND" }
pub Effort is cli.Cli { draft as "--from GRID" }
pub Wishes is cli.Cli { theme as "--theme WORD" }
