// The command line. Only this module reads files or prints.
import cli
import cores
import io
import sockets
import tasks
import unix
import ./bound
import ./bulk
import ./climb
import ./draft
import ./family { Family }
import ./fit { Demands }
import ./grid { Grid, Letter, NotALetter }
import ./leaderboard { Leaderboard }
import ./report
import ./rules
import ./scorer { Scorer }
import ./search { Search }
import ./shape { Shape }
import ./trie { Trie }
import ./word_list { WordList }

// Finds the letter grids that spell the most words. WORDS is a file with a word on each line. Write
// a grid row by row, as in cat/ore. ALLOWED is written the same way, but a square may also be . for
// any letter, or a set such as [aeiou], [a-m] or [^qxz].
data Options {
  min_length: Positive = 1,  // ignore words with fewer than N letters
  command: Command,
}

type Command =
  | score(words: cli.File, grids: List<Text>)  // count each grid's words, or each input line's
  | show(words: cli.File, grid: Text, Wishes)  // list a grid's words with their paths
  | improve(words: cli.File, allowed: Text, Effort, Wishes)  // find rich grids by swapping letters
  | best(words: cli.File, allowed: Text, Effort, Wishes)  // improve, then rule out every other grid
  | bound(words: cli.File, allowed: Text)  // print a count of words that no allowed grid is above

data Effort {
  top: Positive = 1,  // print the best N grids
  climbs: Positive = 16,  // improve N random grids
  seed: Int = 1,  // choose other random grids
  draft: Text?,  // start from this grid of your own too, which stays ahead of any that it ties with
  time_limit: Duration?,  // stop after about this long, as Ctrl-C does, and print the best so far
}

data Wishes {
  theme: List<Text>,    // a word that a grid must spell
  ban: List<cli.File>,  // a list of words that a grid mustn't spell
}

type Positive = Int where it >= 1

Options is cli.Cli { command as "COMMAND" }
Effort is cli.Cli { draft as "--from GRID" }
Wishes is cli.Cli { theme as "--theme WORD" }

// The bound command gives a looser bound in place of listing more paths than this, which take about
// a second and a few hundred megabytes.
const max_bound_steps = 30_000_000

const stop_signals: List<unix.SignalKind> = [:int, :term]

// After a signal, the current step has this long to end. A second Ctrl-C doesn't wait.
const stop_grace = 1m

type Stopper { start: MonotonicTime, time_limit: Duration? }

// The user wrote something that isn't a grid, a family, a ban file, or a possible theme word or
// draft.
type BadInput { text: Text, problem: LogLine }

fn parse_grid(text: Str) -> Grid {
  Grid.parse(text) catch e { fail BadInput { text, problem: "{e}" } }
}

fn parse_family(text: Str) -> Family {
  Family.parse(text) catch e { fail BadInput { text, problem: "{e}" } }
}

fn parse_theme_word(text: Str) -> List<Letter> {
  if text.is_empty() {
    fail BadInput { text, problem: "a theme word can't be empty" }
  }

  text.char_list().map(found => {
    grid.letter_of(found)
      else fail BadInput { text, problem: "in this theme word, {NotALetter { found }}" }
  })
}

fn read_list(file: cli.File, min_length: Int) -> WordList {
  list = WordList.parse(io.read(file.path()), min_length)
  if list.unspellable_count > 0 {
    lines = list.unspellable_count.with_noun("line", "lines")
    io.print_error("richest: ignoring {lines} of the word list with characters other than A to Z")
  }

  list
}

// Skipping a line could let the word that it was meant to ban into a puzzle.
fn read_bans(files: [cli.File]) -> WordList {
  var lines = List<u8>()
  for file in files {
    contents = io.read(file.path())
    if WordList.parse(contents).first_unspellable_line is some(number) {
      fail BadInput {
        text: "{file}",
        problem: "line {number} of this ban file has a character other than A to Z",
      }
    }

    lines.push('\n')
    lines.extend(contents.strip_prefix(word_list.byte_order_mark) else contents)
  }

  WordList.parse(lines)
}

fn read_demands(outline: Shape, wishes: Wishes) -> Demands {
  if wishes.theme.is_empty() and wishes.ban.is_empty() { return Demands.nothing(outline) }
  var theme = List<List<Letter>>()
  for text in wishes.theme { theme.push_unique(parse_theme_word(text)) }

  demands = Demands.new(outline, theme, read_bans(wishes.ban))
  for word in demands.theme {
    banned = grid.spell(demands.banned_within(word) else continue)
    fail BadInput {
      text: grid.spell(word),
      problem: "this theme word contains the banned word {banned}, forwards or backwards",
    }
  }

  demands
}

// Warns if the draft can't be offered.
fn read_draft(members: Family, demands: Demands, written: Text?) -> Grid? {
  text = try written
  drafted = parse_grid(text)
  if drafted.shape != members.shape {
    (rows, columns) = (members.shape.rows, members.shape.columns)
    fail BadInput {
      text,
      problem: "the draft has to be {rows} by {columns}, like the allowed letters",
    }
  }

  fault = if draft.allowed_image(members, drafted) is none {
    "has a letter that its square doesn't allow"
  } else if not demands.are_met_by(drafted) {
    "lacks a theme word or spells a banned word"
  } else {
    return drafted
  }

  io.print_error(
    "richest: the draft {text} {fault}, so it isn't offered, and those that are may spell fewer words"
  )
  drafted
}

fn read_words(file: cli.File, min_length: Int) -> Trie {
  Trie.new(read_list(file, min_length), _ => true)
}

// Reads the grids from standard input if none is given.
fn score_grids(words: Trie, texts: [Text]) {
  var counter = Scorer.new(words)
  for text in texts {
    scored = parse_grid(text)
    Console.print("{scored.text()} {counter.score(scored)}")
  }

  if not texts.is_empty() { return }
  _ = cores.fold_stream(
    Input { file: io.stdin(), partial_line: [], is_at_start: true },
    Input.next_lines,
    :in_order,
    0,
    lines => bulk.score_lines(words, lines),
    (edit _, take scores) => {
      Stdout.write(scores.output)
      _ = Stdout.flush()
      if scores.unread is some(text) {
        _ = parse_grid(text)  // This fails with the reason.
        panic("the two ways of reading a grid disagree")
      }
    },
  )
}

type Input { file: io.Reader, partial_line: List<u8>, is_at_start: Bool }

// Returns the whole lines that have come in. It doesn't wait for more, since whoever writes them
// may be waiting for the scores.
fn Input.next_lines(edit self) -> List<u8>? {
  var lines = replace(edit @partial_line, [])
  while @file.next() is some(chunk) {
    end = chunk.find_last('\n').map(at => at + 1)
    lines.extend(chunk[..end else chunk.size])
    if end is some(at) {
      @partial_line.extend(chunk[at..])
      break
    }
  }

  if lines.is_empty() { return none }
  if replace(edit @is_at_start, false) and lines.starts_with(word_list.byte_order_mark) {
    lines.remove_range(0, word_list.byte_order_mark.size)
  }

  lines
}

// Exits with 3 if the grid doesn't fit.
fn show_grid(file: cli.File, min_length: Int, shown: Grid, wishes: Wishes) -> u8 {
  demands = read_demands(shown.shape, wishes)
  words = read_words(file, min_length)
  var counter = Scorer.new(words)
  Stdout.write(report.grid_with_paths(words, demands, shown, counter.score(shown)))
  if demands.are_met_by(shown) { 0 } else { 3 }
}

// After a signal, the command may take as long as its reader does to print what it has. Then the
// program ends by that signal. A second Ctrl-C doesn't wait.
fn with_signal_deferred(command: fn() -> u8) -> u8 {
  (exit_code, received) = sockets.until_signal(stop_signals, forever, () => {
    code = command()
    _ = Stdout.flush()  // Any output that was lost is reported at exit.
    code
  })

  if received is some(signal) { Signals.exit_with_signal(signal) }
  exit_code
}

// Runs work that asks between its steps whether to stop, and returns what it has either way.
fn until_stopped<R>(time_limit: Duration?, work: fn(Stopper) -> R) -> R {
  // Nothing waits for a reader while the grace period may be running, since its end would lose it.
  claim never uses Stdout
  claim never uses Console

  stopper = Stopper { start: Clock.monotonic(), time_limit }
  sockets.until_signal(stop_signals, stop_grace, () => work(stopper)).0
}

fn Stopper.should_stop(self) -> Bool {
  is_interrupted = not tasks.yield_now()  // A signal is only noticed at a wait.
  is_interrupted or (@time_limit is some(limit) and Clock.monotonic() - @start >= limit)
}

fn climbed(
  words: Trie,
  members: Family,
  demands: Demands,
  drafted: Grid?,
  effort: Effort,
  stopper: Stopper,
) -> Leaderboard {
  claim result.family == members and result.demands == demands and result.places == effort.top
  claim draft.is_matched(words, result, drafted)

  var leaders = Leaderboard.new(members, effort.top, demands)
  start = if drafted is some(board) { draft.offer(words, edit leaders, board) } else { none }
  climb.run(words, edit leaders, effort.seed, effort.climbs, () => stopper.should_stop(), start)
  leaders
}

// Exits with 1 if it found no grid that fits.
fn improve(
  file: cli.File,
  min_length: Int,
  members: Family,
  demands: Demands,
  drafted: Grid?,
  effort: Effort,
) -> u8 {
  // Every grid that's offered is allowed, and fits what was asked for.
  claim before report.leaders_with_paths(_, offered) {
    every entry in offered.entries { members.has(entry.grid) and demands.fit(entry.grid) }
  }

  // The first grid spells at least as many words as a draft that's allowed and fits. With any other
  // draft, that goes for each such grid that's one swap from it.
  claim before report.leaders_with_paths(counted, offered) {
    offered.family == members
      and offered.demands == demands
      and draft.is_matched(counted, offered, drafted)
  }

  // If there's such a grid, there's always a first one.
  claim every board: Grid {
    if succeeds and drafted is some(own) and draft.is_promised(members, demands, own, board) {
      result == 0
    }
  }

  words = demands.possible_words(members, read_list(file, min_length))
  with_signal_deferred(() => {
    leaders = until_stopped(effort.time_limit, stopper => {
      climbed(words, members, demands, drafted, effort, stopper)
    })

    prove leaders.family == members and leaders.demands == demands
    if leaders.entries.is_empty() {
      Console.print("No grid that fits was found by swapping letters. One may still exist.")
      return 1
    }

    Console.print("Best found by swapping letters. Another grid may spell more.")
    Stdout.write(report.leaders_with_paths(words, leaders))
    0
  })
}

// Exits with 1 if it was stopped while some rivals were left, and with 3 if no grid fits.
fn find_best(
  file: cli.File,
  min_length: Int,
  members: Family,
  demands: Demands,
  drafted: Grid?,
  effort: Effort,
) -> u8 {
  // Every grid that's offered is allowed, and fits what was asked for.
  claim before report.leaders_with_paths(_, offered) {
    every entry in offered.entries { members.has(entry.grid) and demands.fit(entry.grid) }
  }

  // The first grid spells at least as many words as a draft that's allowed and fits. With any other
  // draft, that goes for each such grid that's one swap from it.
  claim before report.leaders_with_paths(counted, offered) {
    offered.family == members
      and offered.demands == demands
      and draft.is_matched(counted, offered, drafted)
  }

  // The verdict is about the search that was asked for, and its leaders really have their scores.
  claim before report.verdict(judged) {
    judged.leaders.family == members
      and judged.leaders.demands == demands
      and judged.leaders.places == effort.top
      and every entry in judged.leaders.entries {
        entry.score == rules.score_of(judged.words, entry.grid)
      }
  }

  words = demands.possible_words(members, read_list(file, min_length))
  with_signal_deferred(() => {
    rivals = until_stopped(effort.time_limit, stopper => {
      var begun = Search.new(words, climbed(words, members, demands, drafted, effort, stopper))
      spec before = begun.leaders
      begun.run(() => stopper.should_stop())
      proof draft.stays_matched(words, begun.leaders, before, drafted)
      begun
    })

    // Listing the leaders checks their scores, so it comes before any verdict is printed.
    listing = report.leaders_with_paths(words, rivals.leaders)
    Stdout.write(report.verdict(rivals))
    Stdout.write(listing)
    if not rivals.is_complete() { 1 } else if rivals.leaders.entries.is_empty() { 3 } else { 0 }
  })
}

fn print_bound(file: cli.File, min_length: Int, members: Family) {
  words = members.possible_words(read_list(file, min_length))
  limit = bound.of_family(words, members, max_bound_steps)
  Console.print("No allowed grid spells more than {report.count_of_words(limit)}.")
}

fn run(options: Options) -> u8 {
  min_length = options.min_length
  match options.command {
    :score(file, texts) => score_grids(read_words(file, min_length), texts)
    :show(file, text, wishes) => return show_grid(file, min_length, parse_grid(text), wishes)
    :improve(file, text, effort, wishes) => {
      members = parse_family(text)
      demands = read_demands(members.shape, wishes)
      drafted = read_draft(members, demands, effort.draft)
      return improve(file, min_length, members, demands, drafted, effort)
    }
    :best(file, text, effort, wishes) => {
      members = parse_family(text)
      demands = read_demands(members.shape, wishes)
      drafted = read_draft(members, demands, effort.draft)
      return find_best(file, min_length, members, demands, drafted, effort)
    }
    :bound(file, text) => print_bound(file, min_length, parse_family(text))
  }

  0
}

fn main() -> u8 {
  options = cli.read<Options>("richest") catch e { return cli.report(e) }
  run(options) catch e {
    match e {
      BadInput(bad) => io.report(2, "richest: {bad.text}: {bad.problem}")
      io.Error(reason) => io.report(2, "richest: {reason}")
    }
  }
}
