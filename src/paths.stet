// Finds a path for each word in a grid. This walk only runs for the grids that are printed, so it's
// a plain recursive one.
import ./grid { Grid, Letter, Word }
import ./rules { leads_to, score_of, spells, squares_of, traces }
import ./shape { Square }
import ./trie { Node, Trie }

pub data Spelling { word: List<Letter>, path: List<Square> }

spec fn Spelling.is_on(self, board: Grid) -> Bool { traces(board, @path, @word) }

// Returns each word that the grid spells, with the first of its paths in the order of the squares.
pub fn find_all(words: Trie, board: Grid) -> List<Spelling> {
  // Each is a listed word, and its path spells it.
  claim every spelling in result { spelling.is_on(board) and words.has(spelling.word) }

  // No word is left out, and none comes twice.
  claim every word: Word {
    if words.has(word.letters) and spells(board, word.letters) {
      any spelling in result { spelling.word == word.letters }
    }
  }

  claim result.all_distinct(spelling => spelling.word)
  claim result.size == score_of(words, board)

  var found = Map<Size, Spelling>()
  extend(words, board, words.root(), [], edit found)
  prove every word: Word {
    if words.has(word.letters) and spells(board, word.letters) {
      found.get(words.node_of(word.letters)) is some(spelling) and spelling.word == word.letters
    }
  } by {
    node = words.node_of(word.letters)
    rules.word_scores(words, board, word.letters)
    rules.walk_follows_the_rules(words, board, node)
    trie.one_word_per_node(words, word.letters, found[node].word)
  }

  spellings = found.values()
  prove every spelling in spellings { spells(board, spelling.word) } by {
    rules.path_spells(board, spelling.path, spelling.word)
  }

  proof rules.each_word_counts_once(words, board, spellings.map(spelling => spelling.word))
  spellings
}

spec fn are_right(found: Map<Size, Spelling>, words: Trie, board: Grid) -> Bool {
  every node, spelling in found {
    spelling.is_on(board) and words.has(spelling.word) and words.node_of(spelling.word) == node
  }
}

spec fn letters_on(board: Grid, path: [Square]) -> [Letter] {
  path.map(square => board.letters.get(square) else 0)
}

// Tries each way to continue a path that has reached `node`. A word's key in `found` is the index
// of its last node.
fn extend(words: Trie, board: Grid, node: Node, path: [Square], edit found: Map<Size, Spelling>) {
  spec prefix = letters_on(board, path)
  proved require traces(board, path, prefix), are_right(found, words, board)
  proved require words.node_of(prefix) >= 0 and node == words.nodes[words.node_of(prefix)]
  claim are_right(found, words, board)
  claim every target in 0..words.nodes.size { found.has(target) or not (old found).has(target) }
  claim every next in 0..board.letters.size { has_all_past(found, words, board, node, path, next) }

  allowed = if path.last() is some(last) { board.shape.neighbors(last) } else { u64.max_value() }
  for square, letter in board.letters {
    invariant every next in 0..square { has_all_past(found, words, board, node, path, next) }

    if (allowed >> square) & 1 == 0 or not node.has(letter) or path.has(square) { continue }
    longer = path + [Square(square)]
    child = node.child(letter)
    prove squares_of(longer) == squares_of(path) | shape.only(square)
    if words.nodes[child].is_word() and not found.has(child) {
      found[child] = Spelling { word: longer.map(step => board.letters[step]), path: longer }
    }

    extend(words, board, words.nodes[child], longer, edit found)
  }
}

// Says whether `found` has each word that the path can go on to spell by way of this square.
spec fn has_all_past(
  found: Map<Size, Spelling>,
  words: Trie,
  board: Grid,
  node: Node,
  path: [Square],
  next: Int,
) -> Bool {
  every target in 0..words.nodes.size {
    if (path.size == 0 or board.shape.touches(path[path.size - 1], next))
        and words.nodes[target].is_word()
        and leads_to(words, board, node, squares_of(path), next, target) {
      found.has(target)
    }
  }
}
