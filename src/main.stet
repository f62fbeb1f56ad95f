// The command line. Only this module reads files or prints.
import cli
import io
import ./grid { Grid, Letter }
import ./report
import ./scorer { Scorer }
import ./trie { Trie }
import ./word_list { WordList }

// Finds the letter grids that spell the most words. WORDS is a file with a word on each line. Write
// a grid row by row, as in cat/ore.
data Options {
  min_length: Positive = 1,  // ignore words with fewer than N letters
  command: Command,
}

type Command =
  | score(words: cli.File, grids: List<Text>)  // count each grid's words, or each input line's
  | show(words: cli.File, grid: Text)          // list a grid's words with their paths

type Positive = Int where it >= 1

Options is cli.Cli { command as "COMMAND" }

// The user wrote something that isn't a grid.
type BadInput { text: Text, problem: LogLine }

fn parse_grid(text: Str) -> Grid {
  Grid.parse(text) catch e { fail BadInput { text, problem: "{e}" } }
}

fn read_words(file: cli.File, min_length: Int, keep: fn([Letter]) -> Bool) -> Trie {
  list = WordList.parse(io.read(file.path()), min_length)
  if list.unspellable_count > 0 {
    lines = list.unspellable_count.with_noun("line", "lines")
    io.print_error("richest: ignoring {lines} of the word list with characters other than A to Z")
  }

  Trie.new(list, keep)
}

// Reads the grids from standard input if none is given.
fn score_grids(words: Trie, texts: [Text]) {
  var counter = Scorer.new(words)
  for text in texts { print_score(edit counter, text) }
  if texts.is_empty() {
    io.each_stdin_line(line => {
      if not line.trim().is_empty() { print_score(edit counter, line.trim().utf8_lossy()) }
    })
  }
}

fn print_score(edit counter: Scorer, text: Str) {
  scored = parse_grid(text)
  Console.print("{scored.text()} {counter.score(scored)}")
}

fn show_grid(file: cli.File, min_length: Int, shown: Grid) {
  words = read_words(file, min_length, _ => true)
  var counter = Scorer.new(words)
  Stdout.write(report.grid_with_paths(words, shown, counter.score(shown)))
}

fn run(options: Options) {
  match options.command {
    :score(file, texts) => score_grids(read_words(file, options.min_length, _ => true), texts)
    :show(file, text) => show_grid(file, options.min_length, parse_grid(text))
  }
}

fn main() -> u8 {
  options = cli.read<Options>("richest") catch e { return cli.report(e) }
  run(options) catch e {
    return match e {
      BadInput(bad) => io.report(2, "richest: {bad.text}: {bad.problem}")
      io.Error(reason) => io.report(2, "richest: {reason}")
    }
  }

  0
}
