// Lists the ways that the grids of a family can spell each word. A placement is the letters that
// one path needs in the family's open squares, which are those with a choice of letter.
part proofs/fields, proofs/placement

import sorted/numbers
import ./bit_set { has_bit }
import ./family { Family }
import ./grid { Grid, Letter, alphabet_size }
import ./rules { leads_to, score_of, scores_for }
import ./shape { Square, Squares, max_squares }
import ./trie { Node, Trie }

// Each open square has a field of bits. That's 0 if the path doesn't use the square, and otherwise
// 1 plus the position of the needed letter among the square's choices.
pub type Placement = u64

// The field takes the bits from `start` up to, but not including, `end`.
pub data Field { square: Square, start: Int where 0 <= it < 64, end: Int where 0 < it <= 64 }

// The fields are in order from the lowest bits up. `top_bits` has the highest bit of each, and
// `other_bits` has the rest.
pub type Fields {
  pub readonly list: List<Field>,
  pub readonly top_bits: u64,
  pub readonly other_bits: u64,
}
  claim are_in_order(@list)
  claim are_packed(@top_bits, @other_bits)
  claim @top_bits | @other_bits == low_bits(end_of(@list))
  claim every field in @list { field.lies_in(@top_bits, @other_bits) }

// The fields suit the family, and each open square has one.
pub spec fn Fields.is_for(self, members: Family) -> Bool {
  members.are_open(@list.map(field => field.square)) and @suit(members)
}

// Each field is for a square of its own, and is wide enough for its letters.
pub spec fn Fields.suit(self, members: Family) -> Bool {
  @list.all_distinct(field => field.square) and every field in @list { field.suits(members) }
}

pub spec fn Field.suits(self, members: Family) -> Bool {
  @square < members.allowed.size
    and 1 <= @end - @start <= 5
    and members.allowed[@square].count_ones() < 1 << (@end - @start)
}

pub spec fn Field.value_in(self, needed: Placement) -> u64 { (needed & @bits()) >> @start }

// Returns the value that stands for the grid's letter in this field.
pub spec fn Field.value_for(self, members: Family, board: Grid) -> Int {
  1 + grid.position_of(members.allowed.get(@square) else 0, board.letters.get(@square) else 0)
}

// A member's code is the placement that needs all of its letters.
pub spec fn Fields.code_of(self, members: Family, board: Grid) -> Placement {
  opaque
  code_in(@list, members, board)
}

// Says whether the member with this code has the letters that a placement needs.
pub spec fn Fields.agree(self, code: Placement, needed: Placement) -> Bool {
  opaque
  code & @bits_of(needed) == needed
}

// Gives these squares fields, from the lowest bits up. Returns none if they don't fit.
pub fn Fields.new(members: Family, squares: [Square], max_bits: Size = 64) -> Fields? {
  claim if result is some(fields) and members.are_open(squares) { fields.is_for(members) }
  claim if result is some(fields) {
    fields.list.size == squares.size and end_of(fields.list) <= max_bits
  }

  var list = List<Field>(), start = 0
  for done, square in squares {
    invariant are_in_order(list) and start == end_of(list) <= max_bits and list.size == done
    invariant every i, field in list { field.square == squares[i] and field.suits(members) }

    proof width_fits(members.allowed.get(square) else 1)
    end = start + u32(members.allowed[square].count_ones()).bit_width()
    if end > max_bits { return none }
    list.push(Field { square, start, end })
    start = end
  }

  Fields.of_list(list)
}

fn Fields.of_list(take list: List<Field>) -> Fields {
  proved require are_in_order(list)
  claim result.list == old list

  var top_bits: u64 = 0, other_bits: u64 = 0
  for done, field in list {
    invariant are_packed(top_bits, other_bits)
      and top_bits | other_bits == low_bits(end_of(list[..done]))
    invariant every earlier in list[..done] { earlier.lies_in(top_bits, other_bits) }

    proof field_is_added(top_bits, other_bits, field, list[..done])
    top = u64(1) << (field.end - 1)
    top_bits |= top
    other_bits |= top - (u64(1) << field.start)
  }

  Fields { list, top_bits, other_bits }
}

pub fn Fields.bit_count(self) -> Size { @top_bits.bit_width() }

// Says whether these are what's left of some fields without the lowest `count`.
pub spec fn Fields.follow(self, all: Fields, count: Int) -> Bool {
  if not 0 < count <= all.list.size or all.list[count - 1].end >= 64 { return false }
  shift = all.list[count - 1].end
  @top_bits == all.top_bits >> shift
    and @other_bits == all.other_bits >> shift
    and @list.size == all.list.size - count
    and every i, field in @list {
      field.square == all.list[count + i].square
        and field.start == all.list[count + i].start - shift
        and field.end == all.list[count + i].end - shift
    }
}

// Drops some fields, and moves the others down into their bits.
pub fn Fields.without_lowest(self, count: Size) -> Fields {
  proved require 0 < count <= @list.size and @list[count - 1].end < 64
  claim result.follow(self, count)

  shift = @list[count - 1].end
  list = @list[count..].map(field => Field {
    ..field,
    start: field.start - shift,
    end: field.end - shift,
  })

  proof fields_move_down(self, count, list)
  Fields { list, top_bits: @top_bits >> shift, other_bits: @other_bits >> shift }
}

// Returns the top bit of each field that isn't 0. Any other bit of a field carries into that one.
pub inline fn Fields.used_by(self, needed: Placement) -> u64 {
  claim result == @tops_of(needed)

  (((needed & @other_bits) + @other_bits) | needed) & @top_bits
}

// Returns all the bits of each field that isn't 0. A field has at most five.
pub inline fn Fields.mask_of(self, needed: Placement) -> u64 {
  claim result == @bits_of(needed)

  var mask = @used_by(needed)
  for count in 0..4 {
    invariant mask == spread(@tops_of(needed), @other_bits, count)

    mask |= (mask >> 1) & @other_bits
  }

  mask
}

// `all` has each different placement of one word after another, so anagrams repeat a value. Each of
// the words that have any has an item in `word_ends`.
pub data Placements { fields: Fields, all: List<Placement>, word_ends: List<u32> }

pub spec fn Placements.is_tidy(self) -> Bool {
  every i, end in @word_ends { start_of(@word_ends, i) <= end <= @all.size }
    and every needed in @all { @fields.hold(needed) }
}

pub spec fn start_of(word_ends: [u32], word: Int) -> Int { word_ends.get(word - 1) else 0 }

// Says whether the member with this code has one of a word's placements.
pub spec fn Placements.has_word(self, code: Placement, word: Int) -> Bool {
  opaque
  any at, needed in @all {
    start_of(@word_ends, word) <= at < start_of(@word_ends, word + 1)
      and @fields.agree(code, needed)
  }
}

pub spec fn Placements.words_had(self, code: Placement) -> Int {
  claim 0 <= result <= @word_ends.size

  range_list(0, @word_ends.size).count(word => @has_word(code, word))
}

// A member has a placement for each word that it spells.
pub spec fn Placements.cover(self, words: Trie, members: Family) -> Bool {
  opaque
  every board: Grid {
    if members.has(board) {
      score_of(words, board) <= @words_had(@fields.code_of(members, board))
    }
  }
}

// A member that has all the placements that another has scores at least as much.
pub spec fn Placements.explain(self, words: Trie, members: Family) -> Bool {
  opaque
  every board: Grid {
    every rival: Grid {
      if members.has(board) and members.has(rival) and @go_along(members, board, rival) {
        score_of(words, board) <= score_of(words, rival)
      }
    }
  }
}

pub spec fn Placements.go_along(self, members: Family, board: Grid, rival: Grid) -> Bool {
  every needed in @all {
    if has_letters(@fields, members, board, needed) { has_letters(@fields, members, rival, needed) }
  }
}

pub spec fn has_letters(fields: Fields, members: Family, board: Grid, needed: Placement) -> Bool {
  opaque
  every field in fields.list {
    field.value_in(needed) == 0 or field.value_in(needed) == field.value_for(members, board)
  }
}

// A word's placements are in order.
pub fn Placements.of_word(self, word: Size) -> [Placement] {
  @all[if word == 0 { 0 } else { @word_ends[word - 1] }..@word_ends[word]]
}

// A path that spells the start of a word. It can go on to the squares in `reach`.
type Trail { placement: Placement, visited: Squares, reach: Squares }

const no_trail = Trail { placement: 0, visited: 0, reach: 0 }
const first_trail = Trail { placement: 0, visited: 0, reach: u64.max_value() }

type Walker {
  nodes: [Node],
  neighbors: [Squares; max_squares],
  allowing: [Squares; alphabet_size],
  needs: [[Placement; max_squares]; alphabet_size],  // It has the bits for a letter in a square.
  trails: List<Trail>,  // It has those of each prefix of the current one, shortest first.
  steps_left: Int,
  found: List<Placement>,
  word_ends: List<u32>,
  is_sampling: Bool = false,
  context: ProofOnly<Context>,
  listed: ProofOnly<List<Listed>> = proof_only([]),
}
  claim @nodes == @context.words.nodes
  claim @context.has_tables(@neighbors, @allowing, @needs)
  claim @context.has_listed(@listed, @found, @word_ends)

// A sample has one in this many of the prefixes of three letters.
const sample_stride = 16

// Returns none if the family has more than `max_steps` paths that start a word.
pub fn find_all(words: Trie, members: Family, fields: Fields, max_steps: Size) -> Placements? {
  proved require fields.is_for(members)
  claim if result is some(found) {
    found.fields == fields
      and found.is_tidy()
      and found.cover(words, members)
      and found.explain(words, members)
  }

  var walker = Walker.new(words, members, fields, max_steps)
  proof walk_starts(walker.context)
  walker.walk(words.root(), 0, 1, u64.max_value(), 0)
  if walker.steps_left < 0 { return none }

  proof walk_ends(walker.context, walker.listed, Placements {
    fields,
    all: walker.found,
    word_ends: walker.word_ends,
  })

  Placements { fields, all: take walker.found, word_ends: take walker.word_ends }
}

// Guesses from a sample of the words whether `find_all` would give up, in a fraction of its time.
pub fn seems_too_large(words: Trie, members: Family, fields: Fields, max_steps: Size) -> Bool {
  proved require fields.is_for(members)

  var walker = Walker.new(words, members, fields, max_steps / sample_stride)
  proof walk_starts(walker.context)
  walker.is_sampling = true
  walker.walk(words.root(), 0, 1, u64.max_value(), 0)
  walker.steps_left < 0
}

fn Walker.new(words: Trie, members: Family, fields: Fields, max_steps: Size) -> Walker {
  from words

  proved require fields.is_for(members)
  claim result.context == Context { words, members, fields }
  claim result.trails == [first_trail] and not result.is_sampling

  var allowing = [u64(0); alphabet_size]
  for letter in 0..alphabet_size {
    invariant every done in 0..letter { are_allowing(members, Letter(done), allowing[done]) }

    allowing[letter] = squares_allowing(members, Letter(letter))
  }

  var needs = [[u64(0); max_squares]; alphabet_size]
  for letter in 0..alphabet_size {
    invariant every done in 0..letter { are_needs(members, fields, Letter(done), needs[done]) }

    needs[letter] = needs_for(members, fields, Letter(letter))
  }

  Walker {
    nodes: words.nodes,
    neighbors: members.shape.neighbor_table(),
    allowing,
    needs,
    trails: [first_trail],
    steps_left: max_steps,
    found: [],
    word_ends: [],
    context: proof_only(Context { words, members, fields }),
  }
}

pub fn squares_allowing(members: Family, letter: Letter) -> Squares {
  claim are_allowing(members, letter, result)

  var found: Squares = 0
  for square in 0..members.allowed.size {
    if members.allows(square, letter) { found |= shape.only(square) }
  }

  found
}

// Returns the placement that needs this letter in each square.
fn needs_for(members: Family, fields: Fields, letter: Letter) -> [Placement; max_squares] {
  proved require fields.is_for(members)
  claim are_needs(members, fields, letter, result)

  var needs = [u64(0); max_squares]
  for done, field in fields.list {
    invariant every square in 0..max_squares {
      needs[square] == 0 or any earlier in fields.list[..done] { earlier.square == square }
    }

    invariant every earlier in fields.list[..done] {
      is_need(members, earlier, letter, needs[earlier.square])
    }

    choices = members.allowed[field.square]
    if not grid.has_letter(choices, letter) { continue }
    value = 1 + (choices & ((u32(1) << letter) - 1)).count_ones()
    proof letter_is_in_range(field, members, letter)
    proof value_is_placed(fields, done, value, 0)
    needs[field.square] = u64(value) << field.start
  }

  needs
}

// Follows each letter that can come after a prefix. The prefix's trails are those in `first..end`,
// and between them they can reach the squares in `reach`.
simd fn Walker.walk(edit self, node: Node, first: Size, end: Size, reach: Squares, depth: Size) {
  spec own = (old @trails)[first..end]
  proved require first <= end <= @trails.size
  proved require every trail in own { trail.is_sound(@context, node) and trail.reach & ~reach == 0 }
  claim @goes_on_from(old self, end)
  claim if @is_thorough() {
    every letter: Letter { @context.covers(@listed, own, node, letter) }
  }

  // The limit on steps is also one on memory, even for a family that's given up.
  claim @is_sampling or @trails.size <= max(old @trails.size, end + old @steps_left + 1)

  var letters = node.next_letters()
  proof other_letters_are_covered(@context, @listed, own, node)
  while letters != 0 and @steps_left >= 0 {
    invariant @goes_on_from(old self, end) and letters & ~node.next_letters() == 0
    invariant if @is_thorough() {
      every done: Letter {
        grid.has_letter(letters, done) or @context.covers(@listed, own, node, done)
      }
    }

    spec listed_before = @listed
    letter = Letter(letters.trailing_zeros())
    letters &= letters - 1
    targets = @allowing[letter] & reach
    index = node.child(letter)
    proof unreachable_letter_is_covered(
      @context,
      @listed,
      own,
      node,
      letter,
      @stepper(letter),
      reach,
    )
    if targets == 0 or (@is_sampling and depth == 2 and index % sample_stride != 0) { continue }

    child = @nodes[index]
    @nodes.prefetch(child.first_child)
    is_counted = depth >= 2 or not @is_sampling
    if not @make_room(first, end, letter, is_counted) { return }
    (new_end, next_reach) = @extend(first, end, letter)
    spec longer = @trails[end..new_end]
    spec stepper = @stepper(letter)
    proof longer_trails_are_sound(@context, stepper, own, longer, node, letter)
    if is_counted { @steps_left -= new_end - end }
    if child.is_word() and not @is_sampling { @add_word(end, new_end, proof_only(index)) }
    spec listed_between = @listed
    proof other_letters_are_covered(@context, @listed, longer, child)
    if child.next_letters() != 0 { @walk(child, end, new_end, next_reach, depth + 1) }
    proof if @is_thorough() {
      letter_is_covered(@context, stepper, listed_between, @listed, own, longer, node, letter)
      cover_is_kept(@context, listed_before, @listed, own, node)
    }
  }
}

// Makes room for `extend`. If that would take more steps than are left, it gives up the walk
// instead and returns false.
inline fn Walker.make_room(
  edit self,
  first: Size,
  end: Size,
  letter: Letter,
  is_counted: Bool,
) -> Bool {
  // Only the empty path can go on to more than eight squares.
  if first > 0 and end + 8 * (end - first) < @trails.size { return true }

  targets = @allowing[letter]
  count = @trails[first..end].sum(trail => (trail.reach & targets).count_ones())
  if is_counted and count > @steps_left {
    @steps_left -= count
    return false
  }

  @trails.grow_to(end + count + 1, no_trail)
  true
}

// Adds each way to continue the trails in `first..end` with a letter. Returns where the new trails
// end, and the squares that they reach.
//
// How many squares a trail goes on to is hard to predict. So each is written to the end of the list
// with its untried squares as its reach, and the list only grows over it if it has any.
inline fn Walker.extend(edit self, first: Size, end: Size, letter: Letter) -> (Size, Squares) {
  spec own = (old @trails)[first..end]
  spec stepper = (old self).stepper(letter)
  proved require first <= end <= @trails.size
  claim @goes_on_from(old self, end) and @listed == old @listed and @steps_left == old @steps_left
  claim end <= result.0 <= @trails.size and stepper.is_midway(own, @trails[end..result.0], [])
  claim every trail in @trails[end..result.0] { trail.reach & ~result.1 == 0 }
  claim @trails.size == old @trails.size

  targets = @allowing[letter]
  edit trails = @trails[..]
  var new_end = end, next_reach: Squares = 0
  spec earlier = trails[..end]
  for from in first..end {
    invariant end <= new_end <= trails.size and trails[..end] == earlier

    spec waiting = trails[end..new_end]
    untried = trails[from].reach & targets
    trails[new_end] = Trail { ..trails[from], reach: untried }
    new_end += Int(untried != 0)
    proof trail_is_queued(
      stepper,
      earlier[first..from + 1],
      earlier[first..from],
      waiting,
      trails[end..new_end],
    )
  }

  var at = end
  while at < new_end {
    invariant every done in end..at { trails[done].reach & ~next_reach == 0 }

    spec (stepped, waiting) = (trails[end..at], trails[at..new_end])
    trail = trails[at]
    square = trail.reach.trailing_zeros()
    others = trail.reach & (trail.reach - 1)
    trails[new_end] = Trail { ..trail, reach: others }
    new_end += Int(others != 0)

    visited = trail.visited | shape.only(square)
    onward = @neighbors[square] & ~visited
    trails[at] = Trail {
      placement: trail.placement | @needs[letter][square],
      visited,
      reach: onward,
    }

    next_reach |= onward
    at += 1
    proof trail_steps(stepper, own, stepped, waiting, trails[end..at], trails[at..new_end])
  }

  (new_end, next_reach)
}

// Records the word that the trails in `first..end` spell.
inline fn Walker.add_word(edit self, first: Size, end: Size, node: ProofOnly<Int>) {
  spec own = (old @trails)[first..end]
  proved require first <= end <= @trails.size
  proved require every trail in own { @context.is_spelling(trail.placement, node) }
  claim @goes_on_from(old self, end) and @trails == old @trails and @steps_left == old @steps_left
  claim @context.has_spellings(@listed, own, node)

  start = @found.size
  for done, trail in @trails[first..end] {
    invariant @found == old @found + own[..done].map(each => each.placement)

    @found.push(trail.placement)
  }

  spec unsorted = @found[start..]
  kept = start + keep_different(edit @found[start..])
  @found.truncate(kept)
  @word_ends.push(u32(kept))
  @listed = proof_only(@listed + [Listed { node, placements: @found[start..] }])
  proof word_is_listed(
    @context,
    old @listed,
    old @found,
    old @word_ends,
    own,
    node,
    @found[start..],
  )
}

// Sorts a word's placements, moves those that matter to the front, and returns how many do.
inline fn keep_different(edit placements: [Placement]) -> Size {
  claim result <= placements.size
  claim every needed in placements[..result] { (old placements).has(needed) }
  claim placements[..result].has(0)
    or every needed in old placements { placements[..result].has(needed) }

  numbers.sort_u64s(edit placements)
  spec sorted = placements

  // A word with an empty placement is in every member, so its other placements add nothing.
  if placements[0] == 0 { return 1 }
  var kept = 1
  for index in 1..placements.size {
    invariant every later in index..sorted.size { placements[later] == sorted[later] }
    invariant every needed in sorted[..index] { placements[..kept].has(needed) }

    placements[kept] = placements[index]
    kept += Int(placements[kept] != placements[kept - 1])
  }

  kept
}
