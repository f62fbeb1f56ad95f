// Finds the best ways to lay out a few letter tiles, by branch and bound.
//
// Of the words that can be made from the tiles, a grid loses just those that need two tiles to
// touch that don't. So each pair of tiles has a set of the words that need it, with a bit for each
// word, and a branch's bound is the number of words that are in none of the sets of its parted
// pairs.
part proofs/arrange, proofs/place, proofs/planes

import masks
import ./bit_set { has_bit }
import ./grid { Grid, Letter, Word }
import ./mirror { Turn, same_puzzle }
import ./placement
import ./rules { Path, is_made_from, spells }
import ./shape { Shape, Square }
import ./stage

pub const max_tiles = 9

// Tiles and steps are both numbered from 0. A set of either has a bit for each.
type Index = Int where 0 <= it < max_tiles

// A word, with seven bits for each letter from the lowest bits up. Those are 1 plus the letter, and
// above that, how often the word has had the letter before. A count that doesn't fit stays at 3,
// but then the word needs more tiles of one letter than `max_planes` allows, and it isn't looked
// at.
pub type Coded = u64

pub inline fn code_of(letter: Letter, times_before: Size) -> u8 {
  u8(1 + letter + 32 * min(times_before, 3))
}

pub spec fn code_at(coded: Coded, position: Int) -> Int {
  if 0 <= position < max_tiles { Int((coded >> (7 * position)) & 127) } else { 0 }
}

pub spec fn is_code(coded: Coded, word: [Letter]) -> Bool {
  opaque
  word.size <= max_tiles and every position in 0..max_tiles {
    code_at(coded, position)
      == if position < word.size {
        1 + word[position] + 32 * min(times_before(word, position), 3)
      } else {
        0
      }
  }
}

pub spec fn times_before(word: [Letter], position: Int) -> Int {
  claim result >= 0

  if 0 <= position < word.size { word[..position].count_of(word[position]) } else { 0 }
}

pub spec fn is_spelled(board: Grid, coded: Coded) -> Bool {
  opaque
  any word: Word { is_code(coded, word.letters) and spells(board, word.letters) }
}

pub spec fn count_spelled(board: Grid, words: [Coded]) -> Int {
  words.count(coded => is_spelled(board, coded))
}

// Says whether tiles with the same letter are next to each other.
pub spec fn are_grouped(tiles: [Letter]) -> Bool {
  every j in 1..tiles.size {
    every i in 0..j { tiles[i] != tiles[j] or tiles[j - 1] == tiles[j] }
  }
}

pub spec fn has_puzzle(grids: [[Letter; max_tiles]], board: Grid) -> Bool {
  board.letters.size <= max_tiles and any letters in grids {
    same_puzzle(board, Grid { shape: board.shape, letters: letters[..board.letters.size] })
  }
}

// A word could use tiles that have the same letter in any order. Each order is a plane, with sets
// of its own, and a word is lost once it's lost in every plane. Tiles with more planes than this
// have few arrangements, so those are all visited.
const max_planes = 24

const count_bits = 20
const max_count = (1 << count_bits) - 1

// A count of words, with their blocks' padding, has to fit in `count_bits`.
const max_words = 1 << (count_bits - 1)

// Three tiles share a number for their counts.
type Group = Int where 0 <= it < 3

const block_size = 512

// A bit for each of a block of words.
type Block = [u64; block_size / 64]

// A step puts a tile in a square. `parted` has the earlier steps whose squares don't touch this
// one. `lesser` has those that must have had a lower tile, or else a mirror image stands in for the
// grid.
type Step { square: Square, parted: u32, lesser: u32 }

pub type Plan { steps: List<Step>, pub readonly outline: ProofOnly<Shape> }
  claim @steps.size <= max_tiles and fill(@steps, @outline) and have_mirrors(@steps, @outline)

pub fn Plan.new(outline: Shape) -> Plan {
  require outline.size() <= max_tiles
  claim result.outline == outline

  var steps = steps_for(outline)
  spec squares = squares_of(steps)

  // The mirrors that leave the earlier squares alone can bring the lowest tile of a square's images
  // to that square.
  var mirrors = mirror.all_for(outline)
  for index in 0..steps.size {
    invariant squares_of(steps) == squares and fill(steps, outline) and have_mirrors(steps, outline)

    square = steps[index].square
    for later in index + 1..steps.size {
      invariant squares_of(steps) == squares
        and fill(steps, outline)
        and have_mirrors(steps, outline)

      if mirrors.any(each => each.source_of(square) == steps[later].square) {
        proof mirror_brings_square(mirrors, outline, squares, index, later)
        spec before = steps
        steps[later].lesser |= u32(1) << index
        proof step_is_marked(before, steps, outline, index, later)
      }
    }

    mirrors.retain(each => each.source_of(square) == square)
  }

  Plan { steps, outline: proof_only(outline) }
}

// Each step takes the square that's apart from the most so far, so that bounds fall soon.
fn steps_for(outline: Shape) -> List<Step> {
  proved require outline.size() <= max_tiles
  claim fill(result, outline) and every step in result { step.lesser == 0 }

  var steps = List<Step>(), left = List.filled_by(outline.size(), square => Square(square))
  var filled: u64 = 0
  while left.find_min_by(
    square => (
      (outline.neighbors(square) & filled).count_ones(),
      outline.neighbors(square).count_ones(),
    )
  ) is some(position) {
    invariant steps.size + left.size == outline.size() and left.all_distinct(square => square)
    invariant every square in left {
      square < outline.size() and every step in steps { step.square != square }
    }

    square = left.remove(position)
    steps.push(Step { square, parted: steps_apart(steps, outline, square), lesser: 0 })
    filled |= shape.only(square)
  }

  steps
}

fn steps_apart(steps: [Step], outline: Shape, square: Square) -> u32 {
  claim every i in 0..64 {
    not has_bit(result, i) or (i < steps.size and not outline.touches(square, steps[i].square))
  }

  var parted: u32 = 0
  neighbors = outline.neighbors(square)
  for index, step in steps {
    if (neighbors >> step.square) & 1 == 0 { parted |= u32(1) << index }
  }

  parted
}

// Each of the tiles' grids is counted once. `hopeful` has those that weren't ruled out or mirrored,
// with a letter for each square. `work` is the number of blocks that it took.
pub data Arrangements {
  hopeful: List<[Letter; max_tiles]> = [],
  ruled_out: Int = 0,
  mirrored: Int = 0,
  work: Int = 0,
}

pub type Arranger {
  pub readonly plan: read Plan,
  tiles: [Letter; max_tiles] = [0; max_tiles],
  alike: [u32; max_tiles] = [0; max_tiles],  // For each tile, it has those with the same letter.
  plane_count: Size = 0,
  block_count: Size = 0,
  // A set of words takes this many blocks: each plane of one, and then the next's.
  width: Size = 0,
  // For each of those blocks and each tile, this has the words that need it to touch each other
  // tile.
  needing: List<[Block; max_tiles]> = [],
  lost: List<Block> = [],  // It has a set for each step, of the words lost before it.
  may_lose: Int = 0,  // A branch that loses more words than this is dropped.
  placed: [Index; max_tiles] = [0; max_tiles],  // It has each step's tile.
  found: Arrangements = Arrangements {},
}

pub fn Arranger.new(plan: Plan) -> Arranger {
  claim result.plan == plan

  Arranger { plan }
}

// Finds the grids of these tiles that may spell more than `score_to_beat`, apart from mirror
// images. `words` has to have all that can be made from the tiles, and tiles with the same letter
// have to be next to each other.
pub fn Arranger.arrange(
  edit self,
  tiles: [Letter],
  words: [Coded],
  score_to_beat: Int,
) -> Arrangements {
  require tiles.size == @plan.steps.size, words.size <= max_words
  proved require are_grouped(tiles)
  claim @plan == old @plan
  claim every board: Grid {
    if board.shape == @plan.outline and is_made_from(board.letters, tiles) {
      count_spelled(board, words) <= score_to_beat or has_puzzle(result.hopeful, board)
    }
  }

  @tiles[..tiles.size].copy_from(tiles)
  var codes = [u8(0); max_tiles], order_count = 1
  for tile, letter in tiles {
    invariant order_count == orders_of(tiles, tile)
    invariant every done in 0..tile {
      are_alike(tiles, tiles[done], @alike[done]) and codes[done] == tile_code(tiles, done)
    }

    @alike[tile] = tiles_with(tiles, letter)
    first = @alike[tile].trailing_zeros()
    proof first_is_lowest(tiles, tile, @alike[tile])
    codes[tile] = code_of(letter, tile - first)
    order_count *= 1 + tile - first
  }

  block_count = if order_count <= max_planes { words.size.ceil_div(block_size) } else { 0 }
  (@plane_count, @block_count) = (order_count, block_count)
  @width = block_count * order_count
  @needing.grow_to(max_tiles * @width, [[0; 8]; max_tiles])
  @lost.grow_to((max_tiles + 1) * @width, [0; 8])
  @lost[..@width].fill([0; 8])
  @may_lose = words.size - score_to_beat - 1
  for block in 0..block_count { @fill_block(block, words, codes, proof_only(tiles)) }

  spec table = @table()
  @place(0, (u32(1) << tiles.size) - 1, 1)
  prove every board: Grid {
    if board.shape == @plan.outline and is_made_from(board.letters, tiles) {
      count_spelled(board, words) <= score_to_beat or has_puzzle(@found.hopeful, board)
    }
  } by {
    grid_is_dealt_with(
      Layout { table, outline: @plan.outline, tiles, words, codes },
      @found.hopeful,
      board,
    )
  }

  // Each grid has been counted once for each order of the tiles that are alike.
  found = replace(edit @found, Arrangements {})
  Arrangements {
    ..found,
    ruled_out: found.ruled_out / order_count,
    mirrored: found.mirrored / order_count,
  }
}

fn tiles_with(tiles: [Letter], letter: Letter) -> u32 {
  claim are_alike(tiles, letter, result)

  var found: u32 = 0
  for tile, each in tiles {
    if each == letter { found |= u32(1) << tile }
  }

  found
}

// Works out which of a block's words need each pair of tiles, in each plane.
simd fn Arranger.fill_block(
  edit self,
  block: Size,
  words: [Coded],
  codes: [u8; max_tiles],
  tiles: ProofOnly<List<Letter>>,
) {
  proved require @plane_count >= 1 and tiles.size == @plan.steps.size <= max_tiles
  proved require every tile, letter in tiles { are_alike(tiles, letter, @alike[tile]) }
  proved require are_filled(@needing, tiles, words, codes, @plane_count, block * @plane_count)
  claim @is_refilled(old self)
    and are_filled(@needing, tiles, words, codes, @plane_count, (block + 1) * @plane_count)

  own = words[block * block_size..].first_items(block_size)
  var padded = [u64(0); block_size]
  padded[..own.size].copy_from(own)
  var pairs = [[[u64(0); 8]; max_tiles]; max_tiles]
  find_pairs(padded, own.size.ceil_div(64), codes, edit pairs)

  size = @plan.steps.size
  for plane in 0..@plane_count {
    role = @roles_in(plane, tiles)
    at = block * @plane_count + plane
    spec before = @needing
    for a in 0..size {
      edit sets = @needing[at * max_tiles + a]
      for b in 0..size { sets[b] = pairs[role[a]][role[b]] }
    }

    proof plane_is_filled(
      before, @needing, tiles, words, codes, @plane_count, block, plane, padded, pairs, role,
    )
  }
}

// Adds each word to the sets of the pairs of tiles that it has next to each other.
inline fn find_pairs(
  words: [Coded; block_size],
  part_count: Size,
  codes: [u8; max_tiles],
  edit pairs: [[Block; max_tiles]; max_tiles],
) {
  proved require pairs == [[[u64(0); 8]; max_tiles]; max_tiles]
  claim are_pairs(pairs, words, codes)

  // For each position in a word and each tile, this has the words that have that tile there.
  var having = [[[u64(0); 8]; max_tiles]; max_tiles]
  for part in 0..part_count {
    these = words[64 * part..64 * part + 64]
    for position in 0..max_tiles {
      var there = [u8(0); 64]
      for i in 0..64 { there[i] = u8((these[i] >> (7 * position)) & 127) }
      for tile in 0..max_tiles {
        code = codes[tile]
        having[position][tile][part] = masks.bitmask_x64(i => there[i] == code)
      }
    }
  }

  for a in 0..max_tiles {
    invariant are_pairs(pairs, words, codes)

    for b in 0..a {
      var either = [u64(0); 8]
      for next in 1..max_tiles {
        spec before = either
        add_joined(
          edit either,
          having[next - 1][a],
          having[next][b],
          having[next - 1][b],
          having[next][a],
        )
        proof words_are_joined(having, words, codes, a, b, next, before, either)
      }

      proof joining_is_mutual(either, words, codes[a], codes[b])
      (pairs[a][b], pairs[b][a]) = (either, either)
    }
  }
}

inline fn add_joined(
  edit words: Block,
  a_first: Block,
  b_next: Block,
  b_first: Block,
  a_next: Block,
) {
  claim every i in 0..8 {
    words[i] == (old words)[i] | ((a_first[i] & b_next[i]) | (b_first[i] & a_next[i]))
  }

  for i in 0..8 {
    words[i] |= (a_first[i] & b_next[i]) | (b_first[i] & a_next[i])
  }
}

// Returns one of the ways to reorder the tiles that are alike. The plane's digits choose the swaps.
fn Arranger.roles_in(self, plane: Size, tiles: ProofOnly<List<Letter>>) -> [Index; max_tiles] {
  proved require tiles.size == @plan.steps.size <= max_tiles
  proved require every tile, letter in tiles { are_alike(tiles, letter, @alike[tile]) }
  claim every tile: Index { result[tile] == roles_of(tiles, plane, tiles.size)[tile] }

  var role: [Index; max_tiles] = [0, 1, 2, 3, 4, 5, 6, 7, 8], digits = plane
  for tile in 0..@plan.steps.size {
    invariant digits == plane / orders_of(tiles, tile)
    invariant every each: Index { role[each] == roles_of(tiles, plane, tile)[each] }

    choice_count = 1 + tile - @alike[tile].trailing_zeros()
    proof first_is_lowest(tiles, tile, @alike[tile])
    proof roles_take_a_digit(tiles, plane, tile)
    if choice_count == 1 { continue }
    role.swap(tile, tile - digits % choice_count)
    digits /= choice_count
  }

  role
}

pub const factorials = [1, 1, 2, 6, 24, 120, 720, 5040, 40_320, 362_880]

// Tries each free tile at a step. Of tiles that are alike, only the lowest is tried, and the branch
// so far stands for `copies` of the ways to place the tiles themselves.
simd fn Arranger.place(edit self, index: Size, free: u32, copies: Int) {
  spec table = (old self).table()
  spec order = (old @placed)[..index]
  proved require index <= @plan.steps.size <= max_tiles
    and table.is_tidy()
    and table.leaves_free(order, free)
  proved require table.has_lost(order, @lost)
  claim @is_inside(old self, index)
  claim table.has_tried(order, 0, @found.hopeful)

  if free == 0 {
    @keep_grid()
    return
  }

  (least, parted) = (@least_at(index), @parted_at(index))
  mirrored = free & ((u32(1) << least) - 1)
  enough = @tiles_that_keep_enough(index, parted)
  var hopeful = free & ~mirrored & enough
  copies_each = copies * factorials[free.count_ones() - 1]
  @found.mirrored += copies_each * mirrored.count_ones()
  @found.ruled_out += copies_each * (free & ~mirrored & ~hopeful).count_ones()
  @found.work += max_tiles * (@width + 1)

  proof other_tiles_are_dropped(table, order, free, least, enough, @found.hopeful)
  while hopeful != 0 {
    invariant @is_inside(old self, index) and hopeful & ~free == 0

    spec (was_hopeful, grids_before) = (hopeful, @found.hopeful)
    proof tile_is_taken(table, order, free, hopeful)
    tile = hopeful.trailing_zeros()
    tile_copies = copies * (hopeful & @alike[tile]).count_ones()
    hopeful &= ~@alike[tile]
    @placed[index] = tile
    prove @placed[..index + 1] == order + [tile]
    proof lost_is_kept(table, order, old @lost, @lost)
    @part_from(index, tile, parted)
    @place(index + 1, free ^ (u32(1) << tile), tile_copies)
    proof tile_is_tried(table, order, free, was_hopeful, grids_before, @found.hopeful)
  }
}

// Returns the lowest tile that a step can have, unless a mirror image stands in for the grid.
inline fn Arranger.least_at(self, index: Size) -> Index {
  claim result == 0 or any earlier in 0..max_tiles {
    has_bit(@plan.steps[index].lesser, earlier) and @placed[earlier] == result
  }

  var least: Index = 0
  bit_set.each_bit(@plan.steps[index].lesser, earlier => { least = max(least, @placed[earlier]) })

  least
}

// Returns the tiles so far that a step's tile won't touch.
inline fn Arranger.parted_at(self, index: Size) -> u32 {
  proved require index < @plan.steps.size <= max_tiles and @table().is_tidy()
  claim @table().are_parted(@placed[..index], result)

  var parted: u32 = 0
  bit_set.each_bit(@plan.steps[index].parted, earlier => { parted |= u32(1) << @placed[earlier] })

  parted
}

// Works out which words are lost once a step's tile has been parted from these ones.
inline fn Arranger.part_from(edit self, index: Size, tile: Index, parted: u32) {
  spec table = (old self).table()
  spec order = (old @placed)[..index]
  proved require index < max_tiles
    and table.are_parted(order, parted)
    and table.has_lost(order, @lost)
  claim @is_inside(old self, index) and @placed == old @placed and @found == old @found
  claim table.has_lost(order + [tile], @lost)

  for at in 0..@width {
    var lost = @lost[index * @width + at]
    sets = @needing[at * max_tiles + tile]
    proof lost_stays_lost(table, order, tile, at, lost)
    bit_set.each_bit(parted, other => {
      invariant table.are_lost(order + [tile], at, lost)

      add_all(edit lost, sets[other])
    })

    @lost[(index + 1) * @width + at] = lost
  }
}

// Returns the tiles that wouldn't lose too many words at a step, by being parted from these ones.
// Working that out for every tile is quicker than picking out the free ones.
inline fn Arranger.tiles_that_keep_enough(self, index: Size, parted: u32) -> u32 {
  spec table = @table()
  spec order = @placed[..index]
  proved require index < max_tiles
    and table.is_tidy()
    and table.are_parted(order, parted)
    and table.has_lost(order, @lost)
  claim every tile: Index {
    has_bit(result, tile) or table.lost_count(order + [tile]) > @may_lose
  }

  var counts = [[u64(0); 8]; 3]  // Each number has three tiles' counts.
  for block in 0..@block_count {
    invariant every group in 0..3 {
      every part in 0..8 {
        table.has_counts(order, group, part, block, counts[group][part])
      }
    }

    everywhere = @lost_in_every_plane(index, parted, block)
    for group in 0..3 {
      spec before = counts[group]
      add_counts(edit counts[group], everywhere, group)
      prove every part in 0..8 {
        table.has_counts(order, group, part, block + 1, counts[group][part])
      } by {
        counts_grow(table, order, group, part, block, before[part], everywhere)
      }
    }
  }

  var enough: u32 = 0
  for group in 0..3 {
    var total: u64 = 0
    for i in 0..8 { total += counts[group][i] }

    proof counts_add_up(table, order, group, counts[group], total)
    for n in 0..3 {
      invariant every tile: Index {
        tile >= 3 * group + n
          or has_bit(enough, tile)
          or table.lost_count(order + [tile]) > @may_lose
      }

      lost_count = Int((total >> (count_bits * n)) & max_count)
      prove lost_count == count_in(total, n)
      enough |= u32(Int(lost_count <= @may_lose)) << (3 * group + n)
    }
  }

  enough
}

// For each tile that a step could have, returns the words of a block that would then be lost.
inline fn Arranger.lost_in_every_plane(
  self,
  index: Size,
  parted: u32,
  block: Size,
) -> [Block; max_tiles] {
  spec table = @table()
  spec order = @placed[..index]
  proved require index < max_tiles and table.is_tidy() and block < @block_count
  proved require table.are_parted(order, parted) and table.has_lost(order, @lost)
  claim every tile: Index {
    table.are_lost_in(order + [tile], block, @plane_count, result[tile])
  }

  var everywhere = [[u64.max_value(); 8]; max_tiles]
  proof scaling_keeps_order(block, @block_count, @plane_count)
  for plane in 0..@plane_count {
    invariant every tile: Index {
      table.are_lost_in(order + [tile], block, plane, everywhere[tile])
    }

    at = block * @plane_count + plane
    var lost = [@lost[index * @width + at]; max_tiles]
    prove every tile: Index { table.are_lost(order + [tile], at, lost[tile]) } by {
      lost_stays_lost(table, order, tile, at, lost[tile])
    }

    bit_set.each_bit(parted, other => {
      invariant every tile: Index { table.are_lost(order + [tile], at, lost[tile]) }

      add_each(edit lost, @needing[at * max_tiles + other])
    })

    keep_common(edit everywhere, lost)
  }

  everywhere
}

inline fn add_all(edit words: Block, others: Block) {
  claim every i in 0..8 { words[i] == (old words)[i] | others[i] }

  for i in 0..8 { words[i] |= others[i] }
}

inline fn add_each(edit sets: [Block; max_tiles], others: [Block; max_tiles]) {
  claim every tile: Index {
    every i in 0..8 { sets[tile][i] == (old sets)[tile][i] | others[tile][i] }
  }

  for tile in 0..max_tiles { add_all(edit sets[tile], others[tile]) }
}

inline fn keep_common(edit sets: [Block; max_tiles], others: [Block; max_tiles]) {
  claim every tile: Index {
    every i in 0..8 { sets[tile][i] == (old sets)[tile][i] & others[tile][i] }
  }

  for tile in 0..max_tiles { keep_all(edit sets[tile], others[tile]) }
}

inline fn keep_all(edit words: Block, others: Block) {
  claim every i in 0..8 { words[i] == (old words)[i] & others[i] }

  for i in 0..8 { words[i] &= others[i] }
}

// Adds the sizes of three tiles' sets, a part of a block at a time.
inline fn add_counts(edit counts: [u64; 8], sets: [Block; max_tiles], group: Group) {
  claim every i in 0..8 { counts[i] == (old counts)[i] + packed_sizes(sets, group, i) }

  for i in 0..8 {
    counts[i] += u64(sets[3 * group][i].count_ones())
      + (u64(sets[3 * group + 1][i].count_ones()) << count_bits)
      + (u64(sets[3 * group + 2][i].count_ones()) << (2 * count_bits))
  }
}

fn Arranger.keep_grid(edit self) {
  proved require @plan.steps.size <= max_tiles and @table().is_tidy()
  claim @is_inside(old self, @plan.steps.size) and @lost == old @lost and @placed == old @placed
  claim @table().has_grid(@placed[..@plan.steps.size], @found.hopeful)

  var letters = [Letter(0); max_tiles]
  for index, step in @plan.steps { letters[step.square] = @tiles[@placed[index]] }

  @found.hopeful.push(letters)
}
