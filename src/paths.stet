// Finds a path for each word in a grid. This walk only runs for the grids that are printed, so it's
// a plain recursive one.
import ./grid { Grid, Letter }
import ./shape { Square }
import ./trie { Node, Trie }

pub data Spelling { word: List<Letter>, path: List<Square> }

// A path stays on the grid, steps between touching squares, and uses no square twice.
spec fn is_path(board: Grid, path: [Square]) -> Bool {
  every square in path { square < board.letters.size }
    and every i in 1..path.size { board.shape.touches(path[i - 1], path[i]) }
    and every i in 0..path.size {
      every j in 0..i { path[i] != path[j] }
    }
}

spec fn Spelling.is_on(self, board: Grid) -> Bool {
  is_path(board, @path)
    and @word.size == @path.size
    and every i in 0..@path.size { @word[i] == board.letters[@path[i]] }
}

// Returns each word that the grid spells, with the first of its paths in the order of the squares.
pub fn find_all(words: Trie, board: Grid) -> List<Spelling> {
  claim every spelling in result { spelling.is_on(board) }

  var found = Map<Size, Spelling>()
  extend(words, board, words.root(), [], edit found)
  found.values()
}

// Tries each way to continue a path that has reached `node`. A word's key in `found` is the index
// of its last node.
fn extend(words: Trie, board: Grid, node: Node, path: [Square], edit found: Map<Size, Spelling>) {
  proved require is_path(board, path), every _, spelling in found { spelling.is_on(board) }
  claim every _, spelling in found { spelling.is_on(board) }

  allowed = if path.last() is some(last) { board.shape.neighbors(last) } else { u64.max_value() }
  for square, letter in board.letters {
    invariant every _, spelling in found { spelling.is_on(board) }

    if (allowed >> square) & 1 == 0 or not node.has(letter) or path.has(square) { continue }
    longer = path + [Square(square)]
    child = node.child(letter)
    if words.nodes[child].is_word() and not found.has(child) {
      found[child] = Spelling { word: longer.map(step => board.letters[step]), path: longer }
    }

    extend(words, board, words.nodes[child], longer, edit found)
  }
}
