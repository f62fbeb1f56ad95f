// Counts the words in a grid, by walking the prefix tree and the grid together.
//
// A recursive walk spends most of its time on branches that the processor can't predict. This one
// keeps its unfinished paths in a list, and extends a batch of them at a time with no branches:
// each result is always written, and the list only grows over it if it's wanted.
part proofs/scorer

import ./bit_set { has_bit }
import ./grid { Grid, Letter, Letters }
import ./rules { leads_to, score_of, scores_for }
import ./shape { Shape, Squares, max_squares }
import ./trie { Node, Trie }

const batch_size = 128

// A path that has reached `node`. Each square in `untried` touches its end, hasn't been visited and
// has a letter that the node allows. A Walk is only kept while it has such a square.
type Walk { node: Node, visited: Squares, untried: Squares }

const no_walk = Walk { node: trie.leaf, visited: 0, untried: 0 }

// Finds the squares that hold any of a set of letters, by looking up seven letters at a time.
type SquareIndex { tables: [[Squares; 128]; 4] }

inline fn SquareIndex.fill(edit self, letters: [Letter]) {
  claim @is_for(letters)

  var holding = [u64(0); 28]
  for square, letter in letters {
    invariant are_holders(holding, letters[..square])

    holding[letter] |= shape.only(square)
  }

  for group in 0..4 {
    @tables[group][0] = 0
    for bit in 0..7 {
      invariant every done in 0..group { is_table(@tables[done], 128, letters, done) }
      invariant is_table(@tables[group], 1 << bit, letters, group)

      squares = holding[7 * group + bit]
      for set in 0..1 << bit {
        invariant is_table(@tables[group], (1 << bit) + set, letters, group)

        proof table_grows(@tables[group], letters, group, bit, set, squares)
        @tables[group][(1 << bit) + set] = @tables[group][set] | squares
      }
    }
  }
}

inline fn SquareIndex.squares_with(self, letters: Letters) -> Squares {
  @tables[0][letters & 127]
    | @tables[1][(letters >> 7) & 127]
    | @tables[2][(letters >> 14) & 127]
    | @tables[3][letters >> 21]
}

// Holds the working memory for scoring one grid after another.
pub type Scorer {
  pub readonly trie: read Trie,
  pub readonly steps: Int = 0,  // This is how many steps all of its walks have taken.
  last_shape: Shape?,
  neighbors: [Squares; max_squares],  // These are last_shape's.
  index: SquareIndex,
  walks: List<Walk>,
  batch: [Walk; batch_size],
  counted: List<u64>,  // It has a bit for each node, and they're all clear between grids.
  found: List<u32>,    // These are the nodes whose bits have been set.
}
  claim every bits in @counted { bits == 0 }
  claim if @last_shape is some(outline) { outline.has_neighbors(@neighbors) }

pub fn Scorer.new(words: Trie) -> Scorer {
  claim result.trie == words

  Scorer {
    trie: words,
    last_shape: none,
    neighbors: [0; max_squares],
    index: SquareIndex { tables: [[0; 128]; 4] },
    walks: List.filled(2 * batch_size, no_walk),
    batch: [no_walk; batch_size],
    counted: List.filled(words.nodes.size.ceil_div(64), 0),
    found: [],
  }
}

// Returns how many different words the grid spells.
pub simd fn Scorer.score(edit self, scored: Grid) -> Size {
  claim result == score_of(@trie, scored)
  claim @trie == old @trie

  if @last_shape != scored.shape {
    @last_shape = scored.shape
    @neighbors = scored.shape.neighbor_table()
  }

  var letter_at = [Letter(0); max_squares]
  letter_at[..scored.letters.size].copy_from(scored.letters)
  @index.fill(scored.letters)

  nodes = @trie.nodes[..]
  starts = @index.squares_with(nodes[0].next_letters())
  @walks[0] = Walk { node: nodes[0], visited: 0, untried: starts }
  var walk_count = Int(starts != 0), word_count = 0
  proof walk_starts(@trie, scored, @index, @walks, @counted, @found)
  while walk_count > 0 {
    invariant 0 <= walk_count <= @walks.size and 0 <= word_count <= @found.size
    invariant is_listed(@counted, @found[..word_count])
    invariant is_under_way(@trie, scored, @walks[..walk_count], [], @found[..word_count])

    spec waiting = @walks[..walk_count]
    size = min(walk_count, batch_size)
    walk_count -= size
    @steps += size
    @batch[..size].copy_from(@walks[walk_count..walk_count + size])
    @walks.grow_to(walk_count + 2 * size, no_walk)
    @found.grow_to(word_count + size, 0)

    edit walks = @walks[..]
    edit counted = @counted[..]
    edit found = @found[..]
    proof batch_is_taken(@trie, scored, waiting, walk_count, found[..word_count])
    prove walks[..walk_count] == waiting[..walk_count] and @batch[..size] == waiting[walk_count..]
    for done, walk in @batch[..size] {
      invariant 0 <= walk_count <= walks.size and 0 <= word_count <= found.size
      invariant is_listed(counted, found[..word_count])
      invariant is_under_way(
        @trie,
        scored,
        walks[..walk_count],
        @batch[done..size],
        found[..word_count],
      )

      spec (walks_before, found_before) = (walks[..walk_count], found[..word_count])
      spec counted_before = counted
      square = walk.untried.trailing_zeros()
      others = walk.untried & (walk.untried - 1)
      walks[walk_count] = Walk { ..walk, untried: others }
      walk_count += Int(others != 0)

      child = walk.node.child(letter_at[square])
      node = nodes[child]
      visited = walk.visited | shape.only(square)
      untried = @neighbors[square] & ~visited & @index.squares_with(node.next_letters())
      walks[walk_count] = Walk { node, visited, untried }
      walk_count += Int(untried != 0)

      new_bit = (u64(Int(node.is_word())) << (child % 64)) & ~counted[child / 64]
      counted[child / 64] |= new_bit
      found[word_count] = u32(child)
      word_count += Int(new_bit != 0)

      proof {
        word_is_listed(
          counted_before,
          found_before,
          child,
          node.is_word(),
          counted,
          found[..word_count],
        )
        walk_steps(
          @trie,
          scored,
          @index,
          @neighbors,
          walks_before,
          @batch[done..size],
          found_before,
          walks[..walk_count],
          found[..word_count],
        )
        prove @batch[done..size][1..] == @batch[done + 1..size]
      }
    }
  }

  proof walk_ends(@trie, scored, @counted, @found[..word_count])
  for done, node in @found[..word_count] {
    invariant every at, bits in @counted {
      bits == 0 or any i in done..word_count { @found[i] / 64 == at }
    }

    @counted[node / 64] = 0
  }

  word_count
}
