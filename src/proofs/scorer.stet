// Why the scorer's count is the grid's score. Each word that the grid spells has either been found,
// or lies ahead of a walk that's still in the list.
part of scorer

spec fn are_holders(holding: [Squares; 28], letters: [Letter]) -> Bool {
  every letter in 0..28 {
    every square in 0..max_squares {
      has_bit(holding[letter], square) == (square < letters.size and letters[square] == letter)
    }
  }
}

// Says whether a square has one of a set of the letters in a group of seven.
spec fn holds_one(letters: [Letter], square: Int, group: Int, set: Int) -> Bool {
  0 <= square < letters.size
    and 7 * group <= letters[square] < 7 * group + 7
    and (set >> (letters[square] - 7 * group)) & 1 == 1
}

spec fn is_table(table: [Squares; 128], size: Int, letters: [Letter], group: Int) -> Bool {
  every set in 0..min(size, 128) {
    every square in 0..max_squares {
      has_bit(table[set], square) == holds_one(letters, square, group, set)
    }
  }
}

proof fn table_grows(
  table: [Squares; 128],
  letters: [Letter],
  group: Int,
  bit: Int,
  set: Int,
  squares: Squares,
) {
  require 0 <= group < 4,
    0 <= bit < 7,
    0 <= set < 1 << bit,
    is_table(table, 1 << bit, letters, group)
  require every square in 0..max_squares {
    has_bit(squares, square) == (square < letters.size and letters[square] == 7 * group + bit)
  }

  claim every square in 0..max_squares {
    has_bit(table[set] | squares, square) == holds_one(letters, square, group, (1 << bit) + set)
  }
}

spec fn SquareIndex.is_for(self, letters: [Letter]) -> Bool {
  opaque
  every group in 0..4 { is_table(@tables[group], 128, letters, group) }
}

proof fn index_finds_letters(index: SquareIndex, letters: [Letter], node: Node) {
  require index.is_for(letters)
  claim every square in 0..max_squares {
    has_bit(index.squares_with(node.next_letters()), square)
      == (square < letters.size and node.has(letters[square]))
  }
}

// `found` has each node whose bit is set, once.
spec fn is_listed(counted: [u64], found: [u32]) -> Bool {
  opaque
  found.all_distinct(node => node) and every at in 0..counted.size {
    every bit in 0..64 {
      has_bit(counted[at], bit) == any node in found { node == 64 * at + bit }
    }
  }
}

proof fn word_is_listed(
  counted: [u64],
  found: [u32],
  child: Int,
  is_word: Bool,
  counted_after: [u64],
  found_after: [u32],
) {
  spec new_bit = (u64(Int(is_word)) << (child % 64)) & ~counted[child / 64]

  require is_listed(counted, found), 0 <= child < 64 * counted.size, child <= u32.max_value()
  require counted_after == counted.with_item_at(child / 64, counted[child / 64] | new_bit)
  require found_after == if new_bit != 0 { found + [u32(child)] } else { found }

  claim is_listed(counted_after, found_after)
  claim every target: u32 {
    found_after.has(target) == (found.has(target) or (is_word and target == child))
  }

  prove (new_bit != 0) == (is_word and not has_bit(counted[child / 64], child % 64))
}

spec fn Walk.is_open(self, board: Grid) -> Bool {
  opaque
  @untried != 0 and every square in 0..max_squares {
    if has_bit(@untried, square) {
      square < board.letters.size
        and @node.has(board.letters[square])
        and not has_bit(@visited, square)
    }
  }
}

spec fn Walk.reaches(self, words: Trie, board: Grid, target: Int) -> Bool {
  opaque
  any square in 0..max_squares {
    has_bit(@untried, square) and leads_to(words, board, @node, @visited, square, target)
  }
}

spec fn is_ahead(words: Trie, board: Grid, walks: [Walk], target: Int) -> Bool {
  opaque
  any walk in walks { walk.reaches(words, board, target) }
}

spec fn is_under_way(
  words: Trie,
  board: Grid,
  waiting: [Walk],
  batch: [Walk],
  found: [u32],
) -> Bool {
  opaque
  every walk in waiting { walk.is_open(board) }
    and every walk in batch { walk.is_open(board) }
    and every node in found { node < words.nodes.size }
    and every target in 0..words.nodes.size {
      scores_for(words, board, target)
        == ((any node in found { node == target })
          or (words.nodes[target].is_word()
            and (is_ahead(words, board, waiting, target) or is_ahead(words, board, batch, target))))
    }
}

proof fn walk_starts(
  words: Trie,
  board: Grid,
  index: SquareIndex,
  walks: [Walk],
  counted: [u64],
  found: [u32],
) {
  spec starts = index.squares_with(words.nodes[0].next_letters())

  require index.is_for(board.letters), every bits in counted { bits == 0 }
  require walks.size > 0, walks[0] == Walk { node: words.nodes[0], visited: 0, untried: starts }

  claim is_listed(counted, found[..0])
  claim is_under_way(words, board, walks[..Int(starts != 0)], [], found[..0])

  index_finds_letters(index, board.letters, words.nodes[0])
  prove every target in 0..words.nodes.size {
    scores_for(words, board, target)
      == (words.nodes[target].is_word() and starts != 0 and walks[0].reaches(words, board, target))
  } by {
    rules.walk_follows_the_rules(words, board, target)
  }
}

proof fn batch_is_taken(words: Trie, board: Grid, walks: [Walk], start: Int, found: [u32]) {
  require is_under_way(words, board, walks, [], found), 0 <= start <= walks.size
  claim is_under_way(words, board, walks[..start], walks[start..], found)
}

spec fn Walk.next_square(self) -> Int { min(@untried.trailing_zeros(), max_squares - 1) }

spec fn Walk.child(self, board: Grid) -> Int {
  @node.child(board.letters.get(@next_square()) else 0)
}

spec fn Walk.skipped(self) -> Walk { Walk { ..self, untried: @untried & (@untried -% 1) } }

spec fn Walk.stepped(
  self,
  node: Node,
  index: SquareIndex,
  neighbors: [Squares; max_squares],
) -> Walk {
  visited = @visited | shape.only(@next_square())
  Walk {
    node,
    visited,
    untried: neighbors[@next_square()] & ~visited & index.squares_with(node.next_letters()),
  }
}

spec fn Walk.if_open(self) -> [Walk] {
  if @untried != 0 { [self] } else { [] }
}

// What lay ahead of a walk is at its next node, or ahead of one of the two that take its place.
proof fn walk_divides(
  words: Trie,
  board: Grid,
  index: SquareIndex,
  neighbors: [Squares; max_squares],
  walk: Walk,
) {
  spec skipped = walk.skipped()
  spec stepped = walk.stepped(words.nodes[walk.child(board)], index, neighbors)

  require index.is_for(board.letters), board.shape.has_neighbors(neighbors)
  require walk.is_open(board), 0 <= walk.child(board) < words.nodes.size

  claim skipped.untried == 0 or skipped.is_open(board)
  claim stepped.untried == 0 or stepped.is_open(board)
  claim every target in 0..words.nodes.size {
    walk.reaches(words, board, target)
      == (target == walk.child(board)
        or (skipped.untried != 0 and skipped.reaches(words, board, target))
        or (stepped.untried != 0 and stepped.reaches(words, board, target)))
  } by {
    square = walk.next_square()
    rules.only_allowed_steps_lead(words, board, stepped.node, stepped.visited, target)
    prove leads_to(words, board, walk.node, walk.visited, square, target)
      == (target == walk.child(board) or stepped.reaches(words, board, target))

    prove walk.reaches(words, board, target)
      == (leads_to(words, board, walk.node, walk.visited, square, target)
        or skipped.reaches(words, board, target))
  }

  bit_set.lowest_bit(walk.untried)
  index_finds_letters(index, board.letters, stepped.node)
}

proof fn walk_steps(
  words: Trie,
  board: Grid,
  index: SquareIndex,
  neighbors: [Squares; max_squares],
  waiting: [Walk],
  batch: [Walk],
  found: [u32],
  waiting_after: [Walk],
  found_after: [u32],
) {
  spec child = batch[0].child(board)
  spec skipped = batch[0].skipped()
  spec stepped = batch[0].stepped(words.nodes[child], index, neighbors)

  require index.is_for(board.letters), board.shape.has_neighbors(neighbors)
  require is_under_way(words, board, waiting, batch, found),
    batch.size > 0,
    0 <= child < words.nodes.size
  require child <= u32.max_value()
  require waiting_after == waiting + skipped.if_open() + stepped.if_open()
  require every target: u32 {
    found_after.has(target)
      == (found.has(target) or (words.nodes[child].is_word() and target == child))
  }

  claim is_under_way(words, board, waiting_after, batch[1..], found_after)

  walk_divides(words, board, index, neighbors, batch[0])
  prove every target in 0..words.nodes.size {
    (is_ahead(words, board, waiting, target) or is_ahead(words, board, batch, target))
      == (target == child
        or is_ahead(words, board, waiting_after, target)
        or is_ahead(words, board, batch[1..], target))
  } by {
    ahead_of_both(words, board, [batch[0]], batch[1..], target)
    ahead_of_one(words, board, batch[0], target)
  }

  prove every target in 0..words.nodes.size {
    (any node in found_after { node == target })
      == ((any node in found { node == target })
        or (words.nodes[child].is_word() and target == child))
  }
}

proof fn ahead_of_both(words: Trie, board: Grid, a: [Walk], b: [Walk], target: Int) {
  claim is_ahead(words, board, a + b, target)
    == (is_ahead(words, board, a, target) or is_ahead(words, board, b, target))
}

proof fn ahead_of_one(words: Trie, board: Grid, walk: Walk, target: Int) {
  claim is_ahead(words, board, [walk], target) == walk.reaches(words, board, target)
  claim not is_ahead(words, board, [], target)
}

proof fn walk_ends(words: Trie, board: Grid, counted: [u64], found: [u32]) {
  require is_listed(counted, found), is_under_way(words, board, [], [], found)
  claim found.size == score_of(words, board)
  claim every at, bits in counted {
    bits == 0 or any node in found { node / 64 == at }
  }

  rules.score_is_size(words, board, found.map(node => Int(node)))
}
