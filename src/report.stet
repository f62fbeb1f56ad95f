// Writes results for a person to read.
import big { Nat }
import ./fit { Demands }
import ./grid { Grid }
import ./leaderboard { Leaderboard }
import ./paths
import ./rules { score_of }
import ./search { Search }
import ./shape { Square }
import ./trie { Trie }

pub fn count_of_words(count: Int) -> Text {
  claim result == "{count.with_commas()} word" or result == "{count.with_commas()} words"

  "{count.with_commas()} {if count == 1 { "word" } else { "words" }}"
}

// Says how good the leaders are known to be, and what became of every allowed grid.
pub fn verdict(rivals: Search) -> Text {
  spec leaders = rivals.leaders
  spec is_complete = rivals.is_complete()
  claim result.starts_with("Best possible") == (is_complete and leaders.entries.size > 0)
  claim result.starts_with("No allowed grid fits") == (is_complete and leaders.entries.size == 0)
  claim if is_complete and leaders.entries.first() is some(best) {
    most = count_of_words(best.score)
    if leaders.demands.are_given {
      result.starts_with("Best possible: no allowed grid that fits spells more than {most}.")
    } else {
      result.starts_with("Best possible: no allowed grid spells more than {most}.")
    }
  }

  // Nobody is told to give up on a theme that some allowed grid has.
  claim every board: Grid {
    if leaders.family.has(board) and leaders.demands.fit(board) {
      not result.starts_with("No allowed grid fits")
    }
  }

  leader = rivals.leaders.entries.first() else {
    if rivals.is_complete() { return "No allowed grid fits.\n" }
    return "Stopped early, before any grid that fits was found.\n{accounts(rivals)}"
  }

  if not rivals.is_complete() {
    return "Stopped early, so another grid may spell more than the best found.\n{accounts(rivals)}"
  }

  most = count_of_words(leader.score)
  if rivals.leaders.demands.are_given {
    "Best possible: no allowed grid that fits spells more than {most}.\n{accounts(rivals)}"
  } else {
    "Best possible: no allowed grid spells more than {most}.\n{accounts(rivals)}"
  }
}

fn accounts(rivals: Search) -> Text {
  ruled_out = if rivals.leaders.demands.are_given { "ruled out" } else { "ruled out by a bound" }
  var rows: List<(Nat, Str)> = [
    (rivals.leaders.family.member_count(), "allowed"),
    (rivals.tally.scored, "scored"),
    (rivals.tally.ruled_out, ruled_out),
    (rivals.tally.mirrored, "skipped as mirror images"),
  ]

  if not rivals.is_complete() { rows.push((rivals.open_count(), "not yet examined")) }
  width = with_commas(rows[0].0).size
  rows.map(((count, label)) => "  {with_commas(count).pad_start(width)} {label}\n").join("")
}

fn with_commas(count: Nat) -> Text { count.decimal().with_commas() }

pub fn leaders_with_paths(words: Trie, leaders: Leaderboard) -> Text {
  // So a leader's score needn't be trusted, even if a climb offered it.
  claim every entry in leaders.entries { entry.score == score_of(words, entry.grid) }

  var text = ""
  for index, entry in leaders.entries {
    text.add("\n{index + 1}. {grid_with_paths(words, leaders.demands, entry.grid, entry.score)}")
  }

  text
}

// Draws the grid beside its squares' numbers, which start at 1, and lists every word with its path.
// The longest words come first.
pub fn grid_with_paths(words: Trie, demands: Demands, board: Grid, score: Size) -> Text {
  claim score == score_of(words, board)

  spellings = paths.find_all(words, board)
  if spellings.size != score { panic("the scorer and the path finder disagree") }

  var text = "{board.text()} spells {count_of_words(score)}\n\n{drawing(board)}"
  block = demand_lines(demands, board)
  if not block.is_empty() { text.add("\n{block}") }
  if score > 0 { text.add("\n") }
  width = spellings.map(spelling => spelling.word.size).max() else 0
  for spelling in spellings.sorted_by(spelling => (-spelling.word.size, spelling.word[..])) {
    text.add("  {grid.spell(spelling.word).pad_end(width)}  {numbered(spelling.path)}\n")
  }

  text
}

// Lists every theme word, and then the banned words that the grid spells.
fn demand_lines(demands: Demands, board: Grid) -> Text {
  var text = ""
  for word in demands.theme {
    path = demands.first_path(word, board).map(squares => numbered(squares)) else "missing"
    text.add("  Theme word {grid.spell(word)}: {path}\n")
  }

  for spelling in paths.find_all(demands.banned, board).sorted_by(spelling => spelling.word[..]) {
    text.add("  Banned word {grid.spell(spelling.word)}: {numbered(spelling.path)}\n")
  }

  text
}

fn numbered(path: [Square]) -> Text { path.map(square => "{square + 1}").join("-") }

fn drawing(board: Grid) -> Text {
  columns = board.shape.columns
  width = "{board.shape.size()}".size
  var text = ""
  for first in 0..board.letters.size by columns {
    letters = board.letters[first..first + columns].map(letter => grid.spell([letter]))
    numbers = List.filled_by(columns, column => "{first + column + 1}".pad_start(width))
    text.add("  {letters.join(" ").upper_ascii()}    {numbers.join(" ")}\n")
  }

  text
}
