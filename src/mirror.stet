// The ways to flip or turn a grid so that it keeps its shape. Squares that touched still do, so
// a mirror image spells the same words. "Mirror" covers turns too.
part proofs/mirror

import ./grid { Grid, Letter, Word }
import ./rules { Path, score_of, scores_for, spells, traces }
import ./shape { Shape, Square }
import ./trie { Trie }

pub spec data Turn { flips_rows: Bool, flips_columns: Bool, transposes: Bool }

pub spec fn Turn.suits(self, outline: Shape) -> Bool {
  not @transposes or outline.rows == outline.columns
}

// Returns the square that a square of the image is taken from.
pub spec fn Turn.source_of(self, outline: Shape, square: Int) -> Int {
  opaque
  (row, column) = @moved(outline, square / outline.columns, square % outline.columns)
  row * outline.columns + column
}

spec fn Turn.moved(self, outline: Shape, row: Int, column: Int) -> (Int, Int) {
  new_row = if @flips_rows { outline.rows - 1 - row } else { row }
  new_column = if @flips_columns { outline.columns - 1 - column } else { column }
  if @transposes { (new_column, new_row) } else { (new_row, new_column) }
}

pub spec fn Turn.gives(self, board: Grid, image: Grid) -> Bool {
  @suits(board.shape) and image.shape == board.shape and every square, letter in image.letters {
    board.letters.get(@source_of(board.shape, square)) == letter
  }
}

// Says whether one grid is the other, or a turn or a flip of it.
pub spec fn same_puzzle(a: Grid, b: Grid) -> Bool {
  opaque
  any turn: Turn { turn.gives(a, b) }
}

// A mirror image spells just as many words.
pub proof fn images_score_alike(words: Trie, a: Grid, b: Grid) {
  require same_puzzle(a, b)
  claim score_of(words, a) == score_of(words, b)

  puzzle_is_shared(a, b)
  prove every word: Word { spells(a, word.letters) == spells(b, word.letters) } by {
    image_spells_no_more(a, b, word.letters)
  }

  prove every node in 0..words.nodes.size {
    scores_for(words, a, node) == scores_for(words, b, node)
  }
}

// `sources` has the square that each square of the image is taken from.
pub type Mirror { pub readonly sources: List<Square> }

pub spec fn Mirror.makes(self, turn: Turn, outline: Shape) -> Bool {
  turn.suits(outline)
    and @sources.size == outline.size()
    and every square, source in @sources { source == turn.source_of(outline, square) }
}

pub spec fn Mirror.is_for(self, outline: Shape) -> Bool {
  any turn: Turn { @makes(turn, outline) }
}

pub spec fn Mirror.gives(self, board: Grid, image: Grid) -> Bool {
  image.shape == board.shape
    and @sources.size == image.letters.size
    and every square, source in @sources { board.letters.get(source) == image.letters[square] }
}

pub spec fn are_all_for(mirrors: [Mirror], outline: Shape) -> Bool {
  opaque
  every each in mirrors { each.is_for(outline) } and every turn: Turn {
    if turn.suits(outline) {
      any each in mirrors { each.makes(turn, outline) }
    }
  }
}

// Includes the mirror that changes nothing.
pub fn all_for(outline: Shape) -> List<Mirror> {
  claim are_all_for(result, outline)

  mirrors = List.filled_by(if outline.rows == outline.columns { 8 } else { 4 }, number => {
    Mirror.new(outline, number / 2 % 2 == 1, number % 2 == 1, number >= 4)
  })

  prove every turn: Turn {
    if turn.suits(outline) {
      mirrors[4 * Int(turn.transposes) + 2 * Int(turn.flips_rows) + Int(turn.flips_columns)].makes(
        turn, outline,
      )
    }
  }

  mirrors
}

fn Mirror.new(outline: Shape, flips_rows: Bool, flips_columns: Bool, transposes: Bool) -> Mirror {
  claim if not transposes or outline.rows == outline.columns {
    result.makes(Turn { flips_rows, flips_columns, transposes }, outline)
  }

  sources = List.filled_by(outline.size(), square => {
    var row = square / outline.columns, column = square % outline.columns
    if flips_rows { row = outline.rows - 1 - row }
    if flips_columns { column = outline.columns - 1 - column }
    if transposes { swap(edit row, edit column) }
    Square(row * outline.columns + column)
  })

  Mirror { sources }
}

pub fn Mirror.source_of(self, square: Square) -> Square { @sources[square] }

// `items` has something for each square.
pub fn Mirror.image<T: Copy>(self, items: [T]) -> List<T> { @sources.map(source => items[source]) }
