// Lists the ways that the grids of a family can spell each word. A placement is the letters that
// one path needs in the family's open squares, which are those with a choice of letter.
import sorted/numbers
import ./family { Family }
import ./grid { Letter, Letters, alphabet_size }
import ./shape { Square, Squares, max_squares }
import ./trie { Node, Trie }

// Each open square has a field of bits. That's 0 if the path doesn't use the square, and otherwise
// 1 plus the position of the needed letter among the square's choices.
pub type Placement = u64

// The field takes the bits from `start` up to, but not including, `end`.
pub data Field { square: Square, start: Int where 0 <= it < 64, end: Int where 0 < it <= 64 }

// `sorted` has each different placement of each word, so anagrams repeat a value. `word_count` is
// how many words have any. The fields are in order from the lowest bits up.
pub data Placements { fields: List<Field>, sorted: List<Placement>, word_count: Size }

// A path that spells the start of a word. It can go on to the squares in `reach`.
type Trail { placement: Placement, visited: Squares, reach: Squares }

type Walker {
  nodes: [Node],
  neighbors: [Squares; max_squares],
  allowing: [Squares; alphabet_size],
  needs: [[Placement; max_squares]; alphabet_size],  // It has the bits for a letter in a square.
  has_fixed_square: Bool,
  trails: List<Trail>,  // It has those of each prefix of the current one, shortest first.
  steps_left: Int,
  found: List<Placement>,
  word_count: Size,
}

// Returns none if the family is too large: either its fields don't fit in a Placement, or it has
// more than `max_steps` paths that start a word.
pub fn find_all(words: Trie, members: Family, max_steps: Size) -> Placements? {
  fields = try lay_out(members)
  var walker = Walker {
    nodes: words.nodes,
    neighbors: members.shape.neighbor_table(),
    allowing: [0; alphabet_size],
    needs: [[0; max_squares]; alphabet_size],
    has_fixed_square: fields.size < members.allowed.size,
    trails: [Trail { placement: 0, visited: 0, reach: u64.max_value() }],
    steps_left: max_steps,
    found: [],
    word_count: 0,
  }

  for square, choices in members.allowed {
    grid.each_letter(choices, letter => walker.allowing[letter] |= shape.only(square))
  }

  for field in fields {
    var code: u64 = 0
    grid.each_letter(members.allowed[field.square], letter => {
      code += 1
      walker.needs[letter][field.square] = code << field.start
    })
  }

  walker.walk(words.root(), 0, u64.max_value(), 0, false)
  if walker.steps_left < 0 { return none }

  numbers.sort_u64s(edit walker.found)
  Placements { fields, word_count: walker.word_count, sorted: take walker.found }
}

// The squares with the most neighbors get the highest bits, so the search settles them first.
fn lay_out(members: Family) -> List<Field>? {
  var fields = List<Field>(), start = 0
  for square in reverse members.open_squares() {
    end = start + u32(members.allowed[square].count_ones()).bit_width()
    if end > 64 { return none }
    fields.push(Field { square, start, end })
    start = end
  }

  fields
}

// Follows each letter that can come after a prefix. The prefix's trails are those from `first` on,
// and between them they can reach the squares in `reach`. It has the letters in `used`.
simd fn Walker.walk(
  edit self,
  node: Node,
  first: Size,
  reach: Squares,
  used: Letters,
  repeats: Bool,
) {
  end = @trails.size
  var letters = node.next_letters()
  while letters != 0 and @steps_left >= 0 {
    letter = Letter(letters.trailing_zeros())
    letters &= letters - 1
    targets = @allowing[letter] & reach
    if targets == 0 { continue }

    var next_reach: Squares = 0
    for index in first..end {
      trail = @trails[index]
      shape.each_square(trail.reach & targets, square => {
        visited = trail.visited | shape.only(square)
        onward = @neighbors[square] & ~visited
        placement = trail.placement | @needs[letter][square]
        @trails.push(Trail { placement, visited, reach: onward })
        next_reach |= onward
      })
    }

    @steps_left -= @trails.size - end
    child = @nodes[node.child(letter)]
    child_repeats = repeats or grid.has_letter(used, letter)
    if child.is_word() { @add_word(end, child_repeats or @has_fixed_square) }
    @walk(child, end, next_reach, used | (u32(1) << letter), child_repeats)
    @trails.truncate(end)
  }
}

// Records the word that the trails from `first` on spell. Two paths can only have the same
// placement if the word repeats a letter, or if they differ in squares that have no choice.
inline fn Walker.add_word(edit self, first: Size, may_coincide: Bool) {
  start = @found.size
  for trail in @trails[first..] { @found.push(trail.placement) }
  @word_count += 1
  if not may_coincide { return }

  numbers.sort_u64s(edit @found[start..])
  var kept = start + 1

  // A word with an empty placement is in every member, so its other placements add nothing.
  if @found[start] != 0 {
    for index in start + 1..@found.size {
      @found[kept] = @found[index]
      kept += Int(@found[kept] != @found[kept - 1])
    }
  }

  @found.truncate(kept)
}
