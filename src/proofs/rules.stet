// Ties the rules to a walk that takes one step at a time, which is how all the code finds words.
part of rules

pub proof fn path_spells(board: Grid, path: [Int], word: [Letter]) {
  require traces(board, path, word)
  claim spells(board, word)
}

pub proof fn word_scores(words: Trie, board: Grid, word: [Letter]) {
  require words.has(word), spells(board, word)
  claim scores_for(words, board, words.node_of(word))
}

// A list that has each scoring node once is as long as the score.
pub proof fn score_is_size(words: Trie, board: Grid, nodes: [Int]) {
  require nodes.all_distinct(node => node)
  require every node in nodes {
    0 <= node < words.nodes.size and scores_for(words, board, node)
  }

  require every node in 0..words.nodes.size {
    if scores_for(words, board, node) { nodes.has(node) }
  }

  claim score_of(words, board) == nodes.size

  unfold score_of(words, board)
  scoring = range_list(0, words.nodes.size).filter(node => scores_for(words, board, node))
  filter_is(range_list(0, words.nodes.size), node => scores_for(words, board, node))
  prove scoring.all_distinct(node => node)
  pigeonhole(nodes, node => node, scoring)
  pigeonhole(scoring, node => node, nodes)
}

pub spec fn scoring_nodes(words: Trie, board: Grid) -> [Int] {
  claim result.size == score_of(words, board) and result.all_distinct(node => node)
  claim every node in result { scores_for(words, board, node) }

  range_list(0, words.nodes.size).filter(node => scores_for(words, board, node))
}

pub proof fn score_is_in_range(words: Trie, board: Grid) {
  claim 0 <= score_of(words, board) <= words.word_count

  indexes = range_list(0, words.nodes.size)
  prove every node in indexes {
    if scores_for(words, board, node) { words.nodes[node].is_word() }
  }
}

// Says whether a walk that has come to `node` by the `visited` squares can enter `square`, and
// come to `target` there or later.
pub spec fn leads_to(
  words: Trie,
  board: Grid,
  node: Node,
  visited: Squares,
  square: Int,
  target: Int,
) -> Bool {
  opaque

  decreases (~visited).count_ones()

  if not 0 <= square < board.letters.size or has_bit(visited, square) { return false }
  child = node.child(board.letters[square])
  if not node.has(board.letters[square]) or child >= words.nodes.size { return false }
  visiting_leaves_fewer(visited, square)
  child == target or any next in 0..max_squares {
    board.shape.touches(square, next)
      and leads_to(words, board, words.nodes[child], visited | shape.only(square), next, target)
  }
}

pub proof fn only_allowed_steps_lead(
  words: Trie,
  board: Grid,
  node: Node,
  visited: Squares,
  target: Int,
) {
  claim every square in 0..max_squares {
    if leads_to(words, board, node, visited, square, target) {
      square < board.letters.size
        and node.has(board.letters[square])
        and not has_bit(visited, square)
    }
  }
}

pub proof fn visiting_leaves_fewer(visited: Squares, square: shape.Square) {
  require not has_bit(visited, square)
  claim (~(visited | shape.only(square))).count_ones() < (~visited).count_ones()
}

pub spec fn squares_of(path: [Int]) -> Squares {
  claim every square in 0..max_squares { has_bit(result, square) == path.has(square) }

  last = path.last() else return 0
  squares_of(path[..path.size - 1]) | if 0 <= last < max_squares { shape.only(last) } else { 0 }
}

// The walk from the root finds just the words that the grid spells.
pub proof fn walk_follows_the_rules(words: Trie, board: Grid, target: Int) {
  require 0 <= target < words.nodes.size
  claim scores_for(words, board, target)
    == (words.nodes[target].is_word() and any square in 0..max_squares {
      leads_to(words, board, words.nodes[0], 0, square, target)
    })

  prove every square in 0..max_squares {
    if words.nodes[target].is_word() and leads_to(words, board, words.nodes[0], 0, square, target) {
      scores_for(words, board, target)
    }
  } by {
    walk_finds_only_words(words, board, [], [], square, target)
  }

  prove every word: Word {
    if words.has(word.letters) and spells(board, word.letters) {
      any square in 0..max_squares {
        leads_to(words, board, words.nodes[0], 0, square, words.node_of(word.letters))
      }
    }
  } by {
    walk_finds_word(words, board, word.letters)
  }
}

proof fn walk_finds_word(words: Trie, board: Grid, word: [Letter]) {
  require words.has(word), spells(board, word)
  claim any square in 0..max_squares {
    leads_to(words, board, words.nodes[0], 0, square, words.node_of(word))
  }

  prove every path: Path {
    if traces(board, path.squares, word) {
      leads_to(words, board, words.nodes[0], 0, path.squares[0], words.node_of(word))
    }
  } by {
    walk_follows_path(words, board, path.squares, word, 0)
  }
}

proof fn walk_follows_path(words: Trie, board: Grid, path: [Int], word: [Letter], at: Int) {
  require traces(board, path, word), words.node_of(word) >= 0, 0 <= at < path.size
  decreases path.size - at
  claim words.node_of(word[..at]) >= 0
    and leads_to(
      words,
      board,
      words.nodes[words.node_of(word[..at])],
      squares_of(path[..at]),
      path[at],
      words.node_of(word),
    )

  if at + 1 < path.size { walk_follows_path(words, board, path, word, at + 1) }
  prove words.node_of(word[..at + 1]) == words.after(words.node_of(word[..at]), word[at])
  prove squares_of(path[..at + 1]) == squares_of(path[..at]) | shape.only(path[at])
  node = words.nodes[words.node_of(word[..at])]
  unfold leads_to(words, board, node, squares_of(path[..at]), path[at], words.node_of(word))
}

proof fn walk_finds_only_words(
  words: Trie,
  board: Grid,
  path: [Int],
  word: [Letter],
  square: Int,
  target: Int,
) {
  require traces(board, path, word), words.node_of(word) >= 0
  require path.size == 0 or board.shape.touches(path[path.size - 1], square)
  require 0 <= target < words.nodes.size, words.nodes[target].is_word()
  require leads_to(words, board, words.nodes[words.node_of(word)], squares_of(path), square, target)
  decreases (~squares_of(path)).count_ones()
  claim scores_for(words, board, target)

  node = words.nodes[words.node_of(word)]
  unfold leads_to(words, board, node, squares_of(path), square, target)
  (longer, spelled) = (path + [square], word + [board.letters[square]])
  child = node.child(board.letters[square])
  prove traces(board, longer, spelled) and words.node_of(spelled) == child
  prove squares_of(longer) == squares_of(path) | shape.only(square)
  if child == target { path_spells(board, longer, spelled) }

  prove every next in 0..max_squares {
    if board.shape.touches(square, next)
        and leads_to(words, board, words.nodes[child], squares_of(longer), next, target) {
      scores_for(words, board, target)
    }
  } by {
    walk_finds_only_words(words, board, longer, spelled, next, target)
  }
}

// Says whether there are enough of each letter to make a word.
pub spec fn is_made_from(word: [Letter], letters: [Letter]) -> Bool {
  every letter: Letter { word.count_of(letter) <= letters.count_of(letter) }
}

pub spec fn picks(letters: [Letter], squares: [Int], word: [Letter]) -> Bool {
  squares.all_distinct(square => square)
    and word.size == squares.size
    and every i, square in squares { letters.get(square) == word[i] }
}

pub proof fn picks_are_made_from(letters: [Letter], squares: [Int], word: [Letter]) {
  require picks(letters, squares, word)
  claim word.size <= letters.size by {
    pigeonhole_in_range(squares, square => square, 0, letters.size)
  }

  claim is_made_from(word, letters)

  prove every letter: Letter { word.count_of(letter) <= letters.count_of(letter) } by {
    (used, holding) = (positions_of(word, letter), positions_of(letters, letter))
    pigeonhole(used, i => squares.get(i) else 0, holding)
  }
}

spec fn positions_of(letters: [Letter], letter: Letter) -> [Int] {
  claim result.size == letters.count_of(letter) and result.all_distinct(at => at)
  claim every at in result { letters.get(at) == letter }
  claim every at, each in letters { each != letter or result.has(at) }

  last = letters.last() else return []
  positions_of(letters[..letters.size - 1], letter)
    + if last == letter { [letters.size - 1] } else { [] }
}

pub proof fn word_is_made_from_grid(board: Grid, word: [Letter]) {
  require spells(board, word)
  claim word.size <= board.letters.size and is_made_from(word, board.letters)

  prove every path: Path {
    if traces(board, path.squares, word) {
      word.size <= board.letters.size and is_made_from(word, board.letters)
    }
  } by {
    picks_are_made_from(board.letters, path.squares, word)
  }
}

pub proof fn word_is_spelled_backwards(board: Grid, word: [Letter]) {
  require spells(board, word)
  claim spells(board, word.reversed())

  prove every path: Path {
    if traces(board, path.squares, word) { spells(board, word.reversed()) }
  } by {
    path_spells(board, path.squares.reversed(), word.reversed())
  }
}

pub proof fn part_is_spelled(board: Grid, word: [Letter], start: Int, end: Int) {
  require spells(board, word), 0 <= start <= end <= word.size
  claim spells(board, word[start..end])

  prove every path: Path {
    if traces(board, path.squares, word) { spells(board, word[start..end]) }
  } by {
    path_spells(board, path.squares[start..end], word[start..end])
  }
}
