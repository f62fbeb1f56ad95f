// What the words of SPEC.md mean, for claims to use. Nothing here runs.
part proofs/rules

import ./bit_set { has_bit }
import ./grid { Grid, Letter, Word }
import ./shape { Squares, max_squares }
import ./trie { Node, Trie }

// A path stays on the grid, steps between touching squares, and uses no square twice.
pub spec fn is_path(outline: shape.Shape, path: [Int]) -> Bool {
  every square in path { 0 <= square < outline.size() }
    and every i in 1..path.size { outline.touches(path[i - 1], path[i]) }
    and every i in 0..path.size {
      every j in 0..i { path[i] != path[j] }
    }
}

pub spec fn traces(board: Grid, path: [Int], word: [Letter]) -> Bool {
  is_path(board.shape, path)
    and word.size == path.size
    and every i in 0..path.size { word[i] == board.letters[path[i]] }
}

// This lets a claim speak of every path, however long.
pub spec data Path { squares: List<Int> }

pub spec fn spells(board: Grid, word: [Letter]) -> Bool {
  opaque
  any path: Path { traces(board, path.squares, word) }
}

// Says whether a listed word ends at this node, and the grid spells it.
pub spec fn scores_for(words: Trie, board: Grid, node: Int) -> Bool {
  opaque
  any word: Word {
    words.has(word.letters) and words.node_of(word.letters) == node and spells(board, word.letters)
  }
}

pub spec fn score_of(words: Trie, board: Grid) -> Int {
  opaque
  range_list(0, words.nodes.size).count(node => scores_for(words, board, node))
}

// A score counts each word once: write down the listed words that a grid spells, with no repeats,
// and its score is how many you wrote.
pub proof fn each_word_counts_once(words: Trie, board: Grid, spelled: [List<Letter>]) {
  require spelled.all_distinct(word => word)
  require every word in spelled { words.has(word) and spells(board, word) }
  require every word: Word {
    if words.has(word.letters) and spells(board, word.letters) { spelled.has(word.letters) }
  }

  claim score_of(words, board) == spelled.size

  nodes = spelled.map(word => words.node_of(word))
  prove every i in 0..nodes.size {
    every j in 0..i { nodes[i] != nodes[j] }
  } by {
    trie.one_word_per_node(words, spelled[i], spelled[j])
  }

  prove every node in 0..words.nodes.size {
    if scores_for(words, board, node) { nodes.has(node) }
  }

  score_is_size(words, board, nodes)
}
