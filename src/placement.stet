// Lists the ways that the grids of a family can spell each word. A placement is the letters that
// one path needs in the family's open squares, which are those with a choice of letter.
part proofs/fields

import sorted/numbers
import ./family { Family }
import ./grid { Grid, Letter, alphabet_size }
import ./shape { Square, Squares, max_squares }
import ./trie { Node, Trie }

// Each open square has a field of bits. That's 0 if the path doesn't use the square, and otherwise
// 1 plus the position of the needed letter among the square's choices.
pub type Placement = u64

// The field takes the bits from `start` up to, but not including, `end`.
pub data Field { square: Square, start: Int where 0 <= it < 64, end: Int where 0 < it <= 64 }

// The fields are in order from the lowest bits up. `top_bits` has the highest bit of each, and
// `other_bits` has the rest.
pub type Fields {
  pub readonly list: List<Field>,
  pub readonly top_bits: u64,
  pub readonly other_bits: u64,
}
  claim are_in_order(@list)
  claim are_packed(@top_bits, @other_bits)
  claim @top_bits | @other_bits == low_bits(end_of(@list))
  claim every field in @list { field.lies_in(@top_bits, @other_bits) }

// Each open square has one field, which is wide enough for its letters.
pub spec fn Fields.is_for(self, members: Family) -> Bool {
  members.are_open(@list.map(field => field.square))
    and every field in @list { field.suits(members) }
}

pub spec fn Field.suits(self, members: Family) -> Bool {
  @square < members.allowed.size
    and 1 <= @end - @start <= 5
    and members.allowed[@square].count_ones() < 1 << (@end - @start)
}

pub spec fn Field.value_in(self, needed: Placement) -> u64 { (needed & @bits()) >> @start }

// Returns the value that stands for the grid's letter in this field.
pub spec fn Field.value_for(self, members: Family, board: Grid) -> Int {
  1 + grid.position_of(members.allowed.get(@square) else 0, board.letters.get(@square) else 0)
}

// A member's code is the placement that needs all of its letters.
pub spec fn Fields.code_of(self, members: Family, board: Grid) -> Placement {
  opaque
  code_in(@list, members, board)
}

// Says whether the member with this code has the letters that a placement needs.
pub spec fn Fields.agree(self, code: Placement, needed: Placement) -> Bool {
  opaque
  code & @bits_of(needed) == needed
}

// Gives these squares fields, from the lowest bits up. Returns none if they don't fit.
pub fn Fields.new(members: Family, squares: [Square], max_bits: Size = 64) -> Fields? {
  claim if result is some(fields) and members.are_open(squares) { fields.is_for(members) }
  claim if result is some(fields) {
    fields.list.size == squares.size and end_of(fields.list) <= max_bits
  }

  var list = List<Field>(), start = 0
  for done, square in squares {
    invariant are_in_order(list) and start == end_of(list) <= max_bits and list.size == done
    invariant every i, field in list { field.square == squares[i] and field.suits(members) }

    proof width_fits(members.allowed.get(square) else 1)
    end = start + u32(members.allowed[square].count_ones()).bit_width()
    if end > max_bits { return none }
    list.push(Field { square, start, end })
    start = end
  }

  Fields.of_list(list)
}

fn Fields.of_list(take list: List<Field>) -> Fields {
  proved require are_in_order(list)
  claim result.list == old list

  var top_bits: u64 = 0, other_bits: u64 = 0
  for done, field in list {
    invariant are_packed(top_bits, other_bits)
      and top_bits | other_bits == low_bits(end_of(list[..done]))
    invariant every earlier in list[..done] { earlier.lies_in(top_bits, other_bits) }

    proof field_is_added(top_bits, other_bits, field, list[..done])
    top = u64(1) << (field.end - 1)
    top_bits |= top
    other_bits |= top - (u64(1) << field.start)
  }

  Fields { list, top_bits, other_bits }
}

pub fn Fields.bit_count(self) -> Size { @top_bits.bit_width() }

// Drops some fields, and moves the others down into their bits.
pub fn Fields.without_lowest(self, count: Size) -> Fields {
  spec dropped = @list[count - 1].end
  proved require 0 < count <= @list.size and dropped < 64
  claim result.top_bits == @top_bits >> dropped and result.other_bits == @other_bits >> dropped
  claim result.list.size == @list.size - count and every i, field in result.list {
    field.square == @list[count + i].square
      and field.start == @list[count + i].start - dropped
      and field.end == @list[count + i].end - dropped
  }

  shift = @list[count - 1].end
  list = @list[count..].map(field => Field {
    ..field,
    start: field.start - shift,
    end: field.end - shift,
  })

  proof fields_move_down(self, count, list)
  Fields { list, top_bits: @top_bits >> shift, other_bits: @other_bits >> shift }
}

// Returns the top bit of each field that isn't 0. Any other bit of a field carries into that one.
pub inline fn Fields.used_by(self, needed: Placement) -> u64 {
  claim result == @tops_of(needed)

  (((needed & @other_bits) + @other_bits) | needed) & @top_bits
}

// Returns all the bits of each field that isn't 0. A field has at most five.
pub inline fn Fields.mask_of(self, needed: Placement) -> u64 {
  claim result == @bits_of(needed)

  var mask = @used_by(needed)
  for count in 0..4 {
    invariant mask == spread(@tops_of(needed), @other_bits, count)

    mask |= (mask >> 1) & @other_bits
  }

  mask
}

// `all` has each different placement of one word after another, so anagrams repeat a value. Each of
// the words that have any has an item in `word_ends`.
pub data Placements { fields: Fields, all: List<Placement>, word_ends: List<u32> }

// A word's placements are in order.
pub inline fn Placements.each_word(self, visit: fn([Placement])) {
  var start: u32 = 0
  for end in @word_ends {
    visit(@all[start..end])
    start = end
  }
}

// A path that spells the start of a word. It can go on to the squares in `reach`.
type Trail { placement: Placement, visited: Squares, reach: Squares }

const no_trail = Trail { placement: 0, visited: 0, reach: 0 }

type Walker {
  nodes: [Node],
  neighbors: [Squares; max_squares],
  allowing: [Squares; alphabet_size],
  needs: [[Placement; max_squares]; alphabet_size],  // It has the bits for a letter in a square.
  trails: List<Trail>,  // It has those of each prefix of the current one, shortest first.
  steps_left: Int,
  found: List<Placement>,
  word_ends: List<u32>,
  is_sampling: Bool = false,
}

// A sample has one in this many of the prefixes of three letters.
const sample_stride = 16

// Returns none if the family has more than `max_steps` paths that start a word.
pub fn find_all(words: Trie, members: Family, fields: Fields, max_steps: Size) -> Placements? {
  var walker = Walker.new(words, members, fields, max_steps)
  walker.walk(words.root(), 0, 1, u64.max_value(), 0)
  if walker.steps_left < 0 { return none }

  Placements { fields, all: take walker.found, word_ends: take walker.word_ends }
}

// Guesses from a sample of the words whether `find_all` would give up, in a fraction of its time.
pub fn seems_too_large(words: Trie, members: Family, fields: Fields, max_steps: Size) -> Bool {
  var walker = Walker.new(words, members, fields, max_steps / sample_stride)
  walker.is_sampling = true
  walker.walk(words.root(), 0, 1, u64.max_value(), 0)
  walker.steps_left < 0
}

fn Walker.new(words: Trie, members: Family, fields: Fields, max_steps: Size) -> Walker {
  from words

  var walker = Walker {
    nodes: words.nodes,
    neighbors: members.shape.neighbor_table(),
    allowing: [0; alphabet_size],
    needs: [[0; max_squares]; alphabet_size],
    trails: [Trail { placement: 0, visited: 0, reach: u64.max_value() }],
    steps_left: max_steps,
    found: [],
    word_ends: [],
  }

  for square, choices in members.allowed {
    grid.each_letter(choices, letter => walker.allowing[letter] |= shape.only(square))
  }

  for field in fields.list {
    var code: u64 = 0
    grid.each_letter(members.allowed[field.square], letter => {
      code += 1
      walker.needs[letter][field.square] = code << field.start
    })
  }

  walker
}

// Follows each letter that can come after a prefix. The prefix's trails are those in `first..end`,
// and between them they can reach the squares in `reach`.
simd fn Walker.walk(edit self, node: Node, first: Size, end: Size, reach: Squares, depth: Size) {
  var letters = node.next_letters()
  while letters != 0 and @steps_left >= 0 {
    letter = Letter(letters.trailing_zeros())
    letters &= letters - 1
    targets = @allowing[letter] & reach
    index = node.child(letter)
    if targets == 0 or (@is_sampling and depth == 2 and index % sample_stride != 0) { continue }

    child = @nodes[index]
    @nodes.prefetch(child.first_child)
    (new_end, next_reach) = @extend(first, end, letter)
    if depth >= 2 or not @is_sampling { @steps_left -= new_end - end }
    if child.is_word() and not @is_sampling { @add_word(end, new_end) }
    if child.next_letters() != 0 { @walk(child, end, new_end, next_reach, depth + 1) }
  }
}

// Adds each way to continue the trails in `first..end` with a letter. Returns where the new trails
// end, and the squares that they reach.
//
// How many squares a trail goes on to is hard to predict. So each is written to the end of the list
// with its untried squares as its reach, and the list only grows over it if it has any.
inline fn Walker.extend(edit self, first: Size, end: Size, letter: Letter) -> (Size, Squares) {
  targets = @allowing[letter]
  most_each = if first == 0 { targets.count_ones() } else { min(targets.count_ones(), 8) }
  @trails.grow_to(end + (end - first) * most_each + 1, no_trail)
  edit trails = @trails[..]
  var new_end = end, next_reach: Squares = 0
  for from in first..end {
    untried = trails[from].reach & targets
    trails[new_end] = Trail { ..trails[from], reach: untried }
    new_end += Int(untried != 0)
  }

  var at = end
  while at < new_end {
    trail = trails[at]
    square = trail.reach.trailing_zeros()
    others = trail.reach & (trail.reach - 1)
    trails[new_end] = Trail { ..trail, reach: others }
    new_end += Int(others != 0)

    visited = trail.visited | shape.only(square)
    onward = @neighbors[square] & ~visited
    trails[at] = Trail {
      placement: trail.placement | @needs[letter][square],
      visited,
      reach: onward,
    }

    next_reach |= onward
    at += 1
  }

  (new_end, next_reach)
}

// Records the word that the trails in `first..end` spell.
inline fn Walker.add_word(edit self, first: Size, end: Size) {
  start = @found.size
  for trail in @trails[first..end] { @found.push(trail.placement) }
  numbers.sort_u64s(edit @found[start..])
  var kept = start + 1

  // A word with an empty placement is in every member, so its other placements add nothing.
  if @found[start] != 0 {
    for index in start + 1..@found.size {
      @found[kept] = @found[index]
      kept += Int(@found[kept] != @found[kept - 1])
    }
  }

  @found.truncate(kept)
  @word_ends.push(u32(kept))
}
