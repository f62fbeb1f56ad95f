// Why the walks find each theme word and each banned word that's there, and no others.
part of fit

pub proof fn what_fits(demands: Demands, board: Grid) {
  claim demands.fit(board)
    == (every word in demands.theme { spells(board, word) } and not demands.ban(board))
  claim demands.are_given or demands.fit(board)
}

// A mirror image spells the same words, so it fits just as well.
pub proof fn images_fit_alike(demands: Demands, a: Grid, b: Grid) {
  require mirror.same_puzzle(a, b)
  claim demands.fit(a) == demands.fit(b)

  mirror.puzzle_is_shared(a, b)
  prove every word in demands.theme { spells(a, word) == spells(b, word) } by {
    mirror.image_spells_no_more(a, b, word)
  }

  prove every word: Word { spells(a, word.letters) == spells(b, word.letters) }
}

// Some theme word uses each letter as often as its count says.
spec fn are_reached(counts: [Int; alphabet_size], theme: [List<Letter>]) -> Bool {
  every letter: Letter {
    counts[letter] == 0 or any word in theme { counts[letter] == word.count_of(letter) }
  }
}

pub proof fn fitting_grid_has_letters(demands: Demands, board: Grid) {
  require demands.fit(board)
  claim every letter: Letter {
    0 <= demands.letter_counts[letter] <= board.letters.count_of(letter)
  }

  prove every word in demands.theme { rules.is_made_from(word, board.letters) } by {
    rules.word_is_made_from_grid(board, word)
  }
}

proof fn long_word_is_not_spelled(word: [Letter]) {
  require word.size > max_squares
  claim every board: Grid { not spells(board, word) } by {
    if spells(board, word) { rules.word_is_made_from_grid(board, word) }
  }
}

spec fn is_around(outline: Shape, squares: Squares, reach: Squares) -> Bool {
  every a in 0..max_squares {
    every b in 0..max_squares {
      if has_bit(squares, a) and outline.touches(a, b) { has_bit(reach, b) }
    }
  }
}

proof fn one_more_is_around(
  outline: Shape,
  neighbors: [Squares; max_squares],
  squares: Squares,
  left: Squares,
  found: Squares,
) {
  require outline.has_neighbors(neighbors), left != 0, is_around(outline, squares & ~left, found)
  claim is_around(outline, squares & ~(left & (left - 1)), found | neighbors[left.trailing_zeros()])

  bit_set.lowest_bit(left)
}

// Says whether each square of a path allows its letter of the word.
spec fn can_trace(members: Family, path: [Int], word: [Letter]) -> Bool {
  is_path(members.shape, path)
    and path.size == word.size
    and every i, square in path { grid.has_letter(members.allowed[square], word[i]) }
}

// From `first` on, the places allow their letters, and take in every path that could spell the
// word.
spec fn are_places(
  members: Family,
  word: [Letter],
  places: [Squares; max_squares],
  reach: Squares,
  first: Int,
) -> Bool {
  0 <= first <= word.size <= max_squares
    and (if first == word.size {
      reach == u64.max_value()
    } else {
      is_around(members.shape, places[first], reach)
    })
    and every i in first..word.size {
      every square in 0..max_squares {
        if has_bit(places[i], square) {
          square < members.allowed.size and grid.has_letter(members.allowed[square], word[i])
        }
      }
    }
    and every path: Path {
      if can_trace(members, path.squares, word) {
        every i in first..word.size { has_bit(places[i], path.squares[i]) }
      }
    }
}

proof fn place_is_added(
  members: Family,
  word: [Letter],
  before: [Squares; max_squares],
  reach_before: Squares,
  at: Int,
  places: [Squares; max_squares],
  reach: Squares,
) {
  require 0 <= at, are_places(members, word, before, reach_before, at + 1)
  require every i in at + 1..word.size { places[i] == before[i] }
  require is_around(members.shape, places[at], reach)
  require every square in 0..max_squares {
    has_bit(places[at], square)
      == (has_bit(reach_before, square)
        and square < members.allowed.size
        and grid.has_letter(members.allowed[square], word[at]))
  }

  claim are_places(members, word, places, reach, at)

  prove every path: Path {
    if can_trace(members, path.squares, word) { has_bit(places[at], path.squares[at]) }
  }
}

spec fn are_inside(outline: Shape, places: [Squares]) -> Bool {
  every squares in places {
    every square in outline.size()..max_squares { not has_bit(squares, square) }
  }
}

// The path starts within reach, has a square of each place, and avoids the visited squares.
spec fn goes_through(
  outline: Shape,
  path: [Int],
  places: [Squares],
  reach: Squares,
  visited: Squares,
) -> Bool {
  opaque
  is_path(outline, path)
    and path.size == places.size
    and (path.size == 0 or has_bit(reach, path[0]))
    and every i, square in path { has_bit(places[i], square) and not has_bit(visited, square) }
}

spec fn only_start_in(
  outline: Shape,
  places: [Squares],
  reach: Squares,
  visited: Squares,
  firsts: Squares,
) -> Bool {
  every path: Path {
    if goes_through(outline, path.squares, places, reach, visited) {
      path.squares.first() is some(first) and has_bit(firsts, first)
    }
  }
}

proof fn paths_from_lowest(
  outline: Shape,
  neighbors: [Squares; max_squares],
  places: [Squares],
  reach: Squares,
  visited: Squares,
  untried: Squares,
) {
  spec square = untried.trailing_zeros()

  require outline.has_neighbors(neighbors), places.size > 0, untried != 0

  claim if only_start_in(outline, places, reach, visited, untried) {
    only_start_in(outline, places, reach, visited, untried & (untried - 1)) or any rest: Path {
      goes_through(
        outline,
        rest.squares,
        places[1..],
        neighbors[square],
        visited | shape.only(square),
      )
    }
  }

  prove every path: Path {
    if goes_through(outline, path.squares, places, reach, visited)
        and path.squares.first() == square {
      any rest: Path {
        goes_through(
          outline,
          rest.squares,
          places[1..],
          neighbors[square],
          visited | shape.only(square),
        )
      }
    }
  } by {
    later = Path { squares: path.squares[1..] }
    prove goes_through(
      outline,
      later.squares,
      places[1..],
      neighbors[square],
      visited | shape.only(square),
    )
  }
}

// Says whether a walk that has come to `node` can go on to the end of a word, by a square in reach.
spec fn ends_word(words: Trie, board: Grid, node: Node, reach: Squares, visited: Squares) -> Bool {
  opaque
  any square in 0..max_squares {
    has_bit(reach, square) and ends_word_by(words, board, node, visited, square)
  }
}

spec fn ends_word_by(words: Trie, board: Grid, node: Node, visited: Squares, square: Int) -> Bool {
  opaque
  any target in 0..words.nodes.size {
    words.nodes[target].is_word() and leads_to(words, board, node, visited, square, target)
  }
}

spec fn are_alike(
  words: Trie,
  members: Family,
  node: Node,
  reach: Squares,
  untried: Squares,
  visited: Squares,
) -> Bool {
  every board: Grid {
    if members.has(board) {
      ends_word(words, board, node, reach, visited)
        == ends_word(words, board, node, untried, visited)
    }
  }
}

proof fn step_ends_word(
  demands: Demands,
  board: Grid,
  node: Node,
  visited: Squares,
  square: Square,
) {
  spec words = demands.banned
  spec child = node.child(board.letters[square])

  require board.shape == demands.outline

  claim ends_word_by(words, board, node, visited, square)
    == (square < board.letters.size
      and not has_bit(visited, square)
      and node.has(board.letters[square])
      and child < words.nodes.size
      and (words.nodes[child].is_word()
        or ends_word(
          words,
          board,
          words.nodes[child],
          demands.neighbors[square],
          visited | shape.only(square),
        )))
}

proof fn visited_are_skipped(
  words: Trie,
  members: Family,
  node: Node,
  reach: Squares,
  visited: Squares,
) {
  claim are_alike(words, members, node, reach, reach & ~visited, visited)
  claim every board: Grid { not ends_word(words, board, node, 0, visited) }

  prove every board: Grid {
    every square in 0..max_squares {
      if has_bit(visited, square) { not ends_word_by(words, board, node, visited, square) }
    }
  }
}

proof fn lowest_is_walked(
  demands: Demands,
  members: Family,
  node: Node,
  untried: Squares,
  visited: Squares,
) {
  spec (words, square) = (demands.banned, untried.trailing_zeros())
  spec letter = Letter(members.allowed[square].trailing_zeros())
  spec child = node.child(letter)

  require members.shape == demands.outline, members.is_fixed_outside(visited)
  require untried != 0, untried & visited == 0

  claim members.is_fixed_outside(visited | shape.only(square))
  claim every board: Grid {
    if members.has(board) {
      ends_word(words, board, node, untried, visited)
        == (ends_word(words, board, node, untried & (untried - 1), visited)
          or (square < members.allowed.size
            and node.has(letter)
            and child < words.nodes.size
            and (words.nodes[child].is_word()
              or ends_word(
                words,
                board,
                words.nodes[child],
                demands.neighbors[square],
                visited | shape.only(square),
              ))))
    }
  } by {
    bit_set.lowest_bit(untried)
    step_ends_word(demands, board, node, visited, square)
    prove not has_bit(visited, square)
    prove square >= members.allowed.size or board.letters[square] == letter
    prove ends_word(words, board, node, untried, visited)
      == (ends_word(words, board, node, untried & (untried - 1), visited)
        or ends_word_by(words, board, node, visited, square))
  }
}

// A walk that avoids some squares is still one if it needn't.
proof fn fewer_visited_still_leads(
  words: Trie,
  board: Grid,
  node: Node,
  visited: Squares,
  fewer: Squares,
  square: Int,
  target: Int,
) {
  require fewer & ~visited == 0, leads_to(words, board, node, visited, square, target)
  decreases (~visited).count_ones()
  claim leads_to(words, board, node, fewer, square, target)

  unfold leads_to(words, board, node, visited, square, target)
  (child, bit) = (words.nodes[node.child(board.letters[square])], shape.only(square))
  rules.visiting_leaves_fewer(visited, square)
  prove every next in 0..max_squares {
    if leads_to(words, board, child, visited | bit, next, target) {
      leads_to(words, board, child, fewer | bit, next, target)
    }
  } by {
    fewer_visited_still_leads(words, board, child, visited | bit, fewer | bit, next, target)
  }
}

proof fn walk_finds_bans(demands: Demands, board: Grid, open: Squares) {
  spec words = demands.banned
  spec is_found = ends_word(words, board, words.nodes[0], u64.max_value(), open)

  claim if is_found or open == 0 { is_found == demands.ban(board) }

  prove every square in 0..max_squares {
    every target in 0..words.nodes.size {
      if words.nodes[target].is_word()
          and leads_to(words, board, words.nodes[0], open, square, target) {
        demands.ban(board)
      }
    }
  } by {
    fewer_visited_still_leads(words, board, words.nodes[0], open, 0, square, target)
    rules.walk_follows_the_rules(words, board, target)
  }

  prove every word: Word {
    if words.has(word.letters) and spells(board, word.letters) {
      any square in 0..max_squares { ends_word_by(words, board, words.nodes[0], 0, square) }
    }
  } by {
    rules.walk_follows_the_rules(words, board, words.node_of(word.letters))
  }
}

proof fn part_is_banned(demands: Demands, word: [Letter], start: Int, end: Int) {
  require 0 <= start <= end <= word.size, demands.banned.has(word[start..end])
  claim every board: Grid {
    if spells(board, word) { demands.ban(board) }
  } by {
    rules.part_is_spelled(board, word, start, end)
  }
}
