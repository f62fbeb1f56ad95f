// Reads the grids, words, bans and draft that the command line names, and refuses bad ones.
import cli
import io
import ./draft
import ./family { Family }
import ./fit { Demands }
import ./grid { Grid, Letter, NotALetter }
import ./options { Effort, Wishes }
import ./request { Request }
import ./shape { Shape }
import ./trie { Trie }
import ./word_list { WordList }

// The user wrote something that isn't a grid, a family, a ban file, or a possible theme word or
// draft.
pub data BadInput { text: Text, problem: LogLine }

pub fn parse_grid(text: Str) -> Grid {
  Grid.parse(text) catch e { fail BadInput { text, problem: "{e}" } }
}

pub fn parse_family(text: Str) -> Family {
  Family.parse(text) catch e { fail BadInput { text, problem: "{e}" } }
}

fn parse_theme_word(text: Str) -> List<Letter> {
  if text.is_empty() {
    fail BadInput { text, problem: "a theme word can't be empty" }
  }

  text.char_list().map(found => {
    grid.letter_of(found)
      else fail BadInput { text, problem: "in this theme word, {NotALetter { found }}" }
  })
}

pub fn read_list(file: cli.File, min_length: Int) -> WordList {
  list = WordList.parse(io.read(file.path()), min_length)
  if list.unspellable_count > 0 {
    lines = list.unspellable_count.with_noun("line", "lines")
    io.print_error("richest: ignoring {lines} of the word list with characters other than A to Z")
  }

  list
}

// Skipping a line could let the word that it was meant to ban into a puzzle.
fn read_bans(file: cli.File) -> WordList {
  list = WordList.parse(io.read(file.path()))
  if list.first_unspellable_line is some(number) {
    fail BadInput {
      text: "{file}",
      problem: "line {number} of this ban file has a character other than A to Z",
    }
  }

  list
}

pub fn read_demands(outline: Shape, wishes: Wishes) -> Demands {
  if wishes.theme.is_empty() and wishes.ban.is_empty() { return Demands.nothing(outline) }
  var theme = List<List<Letter>>()
  for text in wishes.theme { theme.push_unique(parse_theme_word(text)) }

  demands = Demands.new(outline, theme, WordList.union(wishes.ban.map(read_bans)))
  for word in demands.theme {
    banned = grid.spell(demands.banned_within(word) else continue)
    fail BadInput {
      text: grid.spell(word),
      problem: "this theme word contains the banned word {banned}, forwards or backwards",
    }
  }

  demands
}

// Warns if the draft can't be offered.
fn read_draft(members: Family, demands: Demands, written: Text?) -> Grid? {
  text = try written
  drafted = parse_grid(text)
  if drafted.shape != members.shape {
    (rows, columns) = (members.shape.rows, members.shape.columns)
    fail BadInput {
      text,
      problem: "the draft has to be {rows} by {columns}, like the allowed letters",
    }
  }

  fault = if draft.allowed_image(members, drafted) is none {
    "has a letter that its square doesn't allow"
  } else if not demands.are_met_by(drafted) {
    "lacks a theme word or spells a banned word"
  } else {
    return drafted
  }

  io.print_error(
    "richest: the draft {text} {fault}, so it isn't offered, and those that are may spell fewer words"
  )
  drafted
}

pub fn read_words(file: cli.File, min_length: Int) -> Trie {
  Trie.new(read_list(file, min_length), _ => true)
}

pub fn read_request(
  file: cli.File,
  min_length: Int,
  allowed: Str,
  effort: Effort,
  wishes: Wishes,
) -> Request {
  members = parse_family(allowed)
  demands = read_demands(members.shape, wishes)
  drafted = read_draft(members, demands, effort.draft)
  words = demands.possible_words(members, read_list(file, min_length))
  Request { words, members, demands, drafted, effort }
}
