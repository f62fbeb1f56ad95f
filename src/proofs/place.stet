// Why `Arranger.place` only drops an order of the tiles if the table of sets says that it loses too
// many words. An order has the tile of each step.
part of arrange

// What stays the same while tiles are placed.
spec data Table {
  steps: List<Step>,
  tiles: [Letter; max_tiles],
  alike: [u32; max_tiles],
  plane_count: Int,
  block_count: Int,
  width: Int,
  needing: List<[Block; max_tiles]>,
  may_lose: Int,
}

spec data Order { tiles: List<Int> }

spec fn Arranger.table(self) -> Table {
  Table {
    steps: @plan.steps,
    tiles: @tiles,
    alike: @alike,
    plane_count: @plane_count,
    block_count: @block_count,
    width: @width,
    needing: @needing,
    may_lose: @may_lose,
  }
}

// Says whether only this step and the later ones have been worked on.
spec fn Arranger.is_inside(self, earlier: Arranger, index: Int) -> Bool {
  @table() == earlier.table()
    and @plan == earlier.plan
    and 0 <= index <= max_tiles
    and @placed[..index] == earlier.placed[..index]
    and earlier.found.hopeful.is_prefix_of(@found.hopeful)
    and @lost.size == earlier.lost.size
    and every i in 0..min((index + 1) * @width, @lost.size) { @lost[i] == earlier.lost[i] }
}

spec fn Table.is_tidy(self) -> Bool {
  @steps.size <= max_tiles
    and @plane_count >= 1
    and 0 <= @block_count <= max_words / block_size
    and @width == @block_count * @plane_count
    and @steps.all_distinct(step => step.square)
    and every i, step in @steps {
      every j in 0..64 {
        j < i or not (has_bit(step.parted, j) or has_bit(step.lesser, j))
      }
    }
}

// Says whether the table has a word down as needing two tiles to touch.
spec fn Table.needs(self, at: Int, a: Int, b: Int, part: Int, bit: Int) -> Bool {
  @needing.get(at * max_tiles + a) is some(sets)
    and 0 <= b < max_tiles
    and 0 <= part < 8
    and has_bit(sets[b][part], bit)
}

spec fn Table.parts(self, later: Int, earlier: Int) -> Bool {
  @steps.get(later) is some(step) and has_bit(step.parted, earlier)
}

spec fn Table.is_lost(self, order: [Int], at: Int, part: Int, bit: Int) -> Bool {
  opaque
  any i in 0..order.size {
    any j in 0..i {
      @parts(i, j)
        and (@needs(at, order[i], order[j], part, bit) or @needs(at, order[j], order[i], part, bit))
    }
  }
}

spec fn Table.are_lost(self, order: [Int], at: Int, words: Block) -> Bool {
  every part in 0..8 {
    every bit in 0..64 {
      not has_bit(words[part], bit) or @is_lost(order, at, part, bit)
    }
  }
}

spec fn Table.has_lost_at(self, order: [Int], at: Int, lost: [Block]) -> Bool {
  lost.get(order.size * @width + at) is some(words) and @are_lost(order, at, words)
}

spec fn Table.has_lost(self, order: [Int], lost: [Block]) -> Bool {
  opaque
  every at in 0..@width { @has_lost_at(order, at, lost) }
}

spec fn Table.is_lost_in(
  self,
  order: [Int],
  block: Int,
  plane_count: Int,
  part: Int,
  bit: Int,
) -> Bool {
  every plane in 0..plane_count { @is_lost(order, block * @plane_count + plane, part, bit) }
}

spec fn Table.are_lost_in(self, order: [Int], block: Int, plane_count: Int, words: Block) -> Bool {
  every part in 0..8 {
    every bit in 0..64 {
      not has_bit(words[part], bit) or @is_lost_in(order, block, plane_count, part, bit)
    }
  }
}

// Counts the words of one part of a block that are lost in every plane.
spec fn Table.lost_of(self, order: [Int], block: Int, part: Int) -> Int {
  opaque

  claim 0 <= result <= 64

  range_list(0, 64).count(bit => @is_lost_in(order, block, @plane_count, part, bit))
}

spec fn Table.lost_before(self, order: [Int], block: Int, part: Int) -> Int {
  decreases block
  claim 0 <= result <= 64 * max(block, 0)

  if block <= 0 {
    0
  } else {
    @lost_before(order, block - 1, part) + @lost_of(order, block - 1, part)
  }
}

spec fn Table.lost_in_parts(self, order: [Int], block: Int, part_count: Int) -> Int {
  decreases part_count

  if part_count <= 0 {
    0
  } else {
    @lost_in_parts(order, block, part_count - 1) + @lost_before(order, block, part_count - 1)
  }
}

spec fn Table.lost_count(self, order: [Int]) -> Int {
  opaque
  @lost_in_parts(order, @block_count, 8)
}

spec fn Table.are_parted(self, order: [Int], parted: u32) -> Bool {
  every other in 0..64 {
    not has_bit(parted, other) or any j, tile in order { tile == other and @parts(order.size, j) }
  }
}

proof fn lost_is_kept(table: Table, order: [Int], before: [Block], after: [Block]) {
  require table.has_lost(order, before), after.size == before.size, table.width >= 0
  require every i in 0..min((order.size + 1) * table.width, after.size) { after[i] == before[i] }
  claim table.has_lost(order, after)
}

proof fn lost_stays_lost(table: Table, order: [Int], tile: Int, at: Int, words: Block) {
  require table.are_lost(order, at, words)
  claim table.are_lost(order + [tile], at, words)
}

// Returns one of the three counts that a number has.
spec fn count_in(counts: Int, n: Int) -> Int {
  (if n == 0 {
    counts
  } else if n == 1 {
    counts / (1 << count_bits)
  } else {
    counts / (1 << (2 * count_bits))
  }) % (1 << count_bits)
}

spec fn packed(first: Int, second: Int, third: Int) -> Int {
  first + second * (1 << count_bits) + third * (1 << (2 * count_bits))
}

spec fn packed_sizes(sets: [Block; max_tiles], group: Int, part: Int) -> Int {
  require 0 <= group < 3, 0 <= part < 8

  packed(
    sets[3 * group][part].count_ones(),
    sets[3 * group + 1][part].count_ones(),
    sets[3 * group + 2][part].count_ones(),
  )
}

spec fn is_within(counts: Int, first: Int, second: Int, third: Int) -> Bool {
  0 <= counts < 1 << (3 * count_bits)
    and count_in(counts, 0) <= first
    and count_in(counts, 1) <= second
    and count_in(counts, 2) <= third
}

spec fn Table.has_counts(
  self,
  order: [Int],
  group: Int,
  part: Int,
  block: Int,
  counts: Int,
) -> Bool {
  is_within(
    counts,
    @lost_before(order + [3 * group], block, part),
    @lost_before(order + [3 * group + 1], block, part),
    @lost_before(order + [3 * group + 2], block, part),
  )
}

proof fn counts_are_packed(first: Int, second: Int, third: Int) {
  spec counts = packed(first, second, third)

  require 0 <= first <= max_count, 0 <= second <= max_count, 0 <= third <= max_count

  claim count_in(counts, 0) == first
    and count_in(counts, 1) == second
    and count_in(counts, 2) == third
}

proof fn counts_are_unpacked(counts: Int) {
  require 0 <= counts < 1 << (3 * count_bits)
  claim counts == packed(count_in(counts, 0), count_in(counts, 1), count_in(counts, 2))
}

proof fn bits_are_counted(bits: u64, end: Int) {
  require 0 <= end <= 64
  decreases end
  claim range_list(0, end).count(bit => has_bit(bits, bit))
    == (bits & placement.low_bits(end)).count_ones()

  if end > 0 {
    bits_are_counted(bits, end - 1)
    one_more_bit(bits, end - 1)
  }
}

proof fn one_more_bit(bits: u64, bit: Int) {
  require 0 <= bit < 64
  claim (bits & placement.low_bits(bit + 1)).count_ones()
    == (bits & placement.low_bits(bit)).count_ones() + Int(has_bit(bits, bit)) by bits
}

proof fn set_is_counted(table: Table, order: [Int], block: Int, part: Int, words: Block) {
  require 0 <= part < 8, block >= 0, table.are_lost_in(order, block, table.plane_count, words)
  claim table.lost_before(order, block, part) + words[part].count_ones()
    <= table.lost_before(order, block + 1, part)

  bits_are_counted(words[part], 64)
  prove words[part].count_ones() <= table.lost_of(order, block, part) by {
    unfold table.lost_of(order, block, part)
  }
}

proof fn counts_grow(
  table: Table,
  order: [Int],
  group: Int,
  part: Int,
  block: Int,
  counts: Int,
  sets: [Block; max_tiles],
) {
  require 0 <= group < 3,
    0 <= part < 8,
    0 <= block < max_words / block_size,
    table.has_counts(order, group, part, block, counts)
  require every tile: Index {
    table.are_lost_in(order + [tile], block, table.plane_count, sets[tile])
  }

  claim table.has_counts(order, group, part, block + 1, counts + packed_sizes(sets, group, part))

  (a, b, c) = (3 * group, 3 * group + 1, 3 * group + 2)
  set_is_counted(table, order + [a], block, part, sets[a])
  set_is_counted(table, order + [b], block, part, sets[b])
  set_is_counted(table, order + [c], block, part, sets[c])
  counts_are_unpacked(counts)
}

proof fn parts_add_up(table: Table, order: [Int], group: Int, counts: [u64; 8], end: Int) {
  spec blocks = table.block_count

  require 0 <= blocks <= max_words / block_size,
    0 <= end <= 8,
    every part in 0..8 { table.has_counts(order, group, part, blocks, counts[part]) }
  decreases end

  claim is_within(
    counts[..end].sum(),
    min(table.lost_in_parts(order + [3 * group], blocks, end), end * max_words / 8),
    min(table.lost_in_parts(order + [3 * group + 1], blocks, end), end * max_words / 8),
    min(table.lost_in_parts(order + [3 * group + 2], blocks, end), end * max_words / 8),
  )

  if end > 0 {
    parts_add_up(table, order, group, counts, end - 1)
    (sum, last) = (counts[..end - 1].sum(), Int(counts[end - 1]))
    counts_are_unpacked(sum)
    counts_are_packed(
      count_in(sum, 0) + count_in(last, 0),
      count_in(sum, 1) + count_in(last, 1),
      count_in(sum, 2) + count_in(last, 2),
    )
  }
}

proof fn counts_add_up(table: Table, order: [Int], group: Int, counts: [u64; 8], total: Int) {
  require table.is_tidy(),
    total == counts[..8].sum(),
    every part in 0..8 {
      table.has_counts(order, group, part, table.block_count, counts[part])
    }

  claim every n in 0..3 {
    count_in(total, n) <= table.lost_count(order + [3 * group + n])
  }

  parts_add_up(table, order, group, counts, 8)
}

spec fn Table.are_alike(self, a: Int, b: Int) -> Bool { has_bit(@alike.get(a) else 0, b) }

// The search tries the orders that have tiles with one letter from the lowest up, and that no
// mirror image stands in for.
spec fn Table.is_wanted(self, order: [Int]) -> Bool {
  opaque
  order.size == @steps.size and order.all_distinct(tile => tile) and every i, tile in order {
    0 <= tile < order.size
      and every earlier in 0..i {
        not has_bit(@steps[i].lesser, earlier) or order[earlier] <= tile
      }
      and every lower in 0..tile { not @are_alike(lower, tile) or order[..i].has(lower) }
  }
}

spec fn Table.is_grid(self, order: [Int], letters: [Letter; max_tiles]) -> Bool {
  every i, step in @steps { letters.get(step.square) == @tiles.get(order.get(i) else 0) }
}

spec fn Table.has_grid(self, order: [Int], grids: [[Letter; max_tiles]]) -> Bool {
  any letters in grids { @is_grid(order, letters) }
}

spec fn Table.loses_too_many(self, order: [Int]) -> Bool {
  any end in 0..order.size + 1 { @lost_count(order[..end]) > @may_lose }
}

// Each wanted order that starts this way has been dealt with, unless its next tile is still `left`.
spec fn Table.has_tried(self, start: [Int], left: u32, grids: [[Letter; max_tiles]]) -> Bool {
  opaque
  every order: Order {
    if @is_wanted(order.tiles) and start.is_prefix_of(order.tiles) {
      has_bit(left, order.tiles.get(start.size) else -1)
        or @loses_too_many(order.tiles)
        or @has_grid(order.tiles, grids)
    }
  }
}

spec fn Table.leaves_free(self, order: [Int], free: u32) -> Bool {
  every tile in 0..64 {
    has_bit(free, tile) == (tile < @steps.size and not order.has(tile))
  }
}

proof fn next_tile_is_free(table: Table, start: [Int], free: u32, order: [Int]) {
  require table.is_tidy(),
    table.leaves_free(start, free),
    table.is_wanted(order),
    start.is_prefix_of(order)
  claim order.size == table.steps.size
    and (start.size == order.size or has_bit(free, order[start.size]))
}

proof fn other_tiles_are_dropped(
  table: Table,
  start: [Int],
  free: u32,
  least: Index,
  enough: u32,
  grids: [[Letter; max_tiles]],
) {
  spec hopeful = free & ~(free & ((u32(1) << least) - 1)) & enough

  require table.is_tidy(), table.leaves_free(start, free), start.size < table.steps.size
  require least == 0 or any earlier, tile in start {
    has_bit(table.steps[start.size].lesser, earlier) and tile == least
  }

  require every tile: Index {
    has_bit(enough, tile) or table.lost_count(start + [tile]) > table.may_lose
  }

  claim table.has_tried(start, hopeful, grids)

  prove every order: Order {
    if table.is_wanted(order.tiles) and start.is_prefix_of(order.tiles) {
      has_bit(hopeful, order.tiles.get(start.size) else -1) or table.loses_too_many(order.tiles)
    }
  } by {
    next_tile_is_free(table, start, free, order.tiles)
  }
}

proof fn tile_is_taken(table: Table, start: [Int], free: u32, hopeful: u32) {
  spec tile = hopeful.trailing_zeros()

  require table.leaves_free(start, free), hopeful != 0, hopeful & ~free == 0

  claim tile < 32 and table.leaves_free(start + [tile], free ^ (u32(1) << tile))
}

proof fn tile_is_tried(
  table: Table,
  start: [Int],
  free: u32,
  hopeful: u32,
  before: [[Letter; max_tiles]],
  grids: [[Letter; max_tiles]],
) {
  spec tile = hopeful.trailing_zeros()
  spec left = hopeful & ~table.alike[tile]

  require table.is_tidy(),
    table.leaves_free(start, free),
    hopeful != 0,
    hopeful & ~free == 0,
    tile < max_tiles
  require table.has_tried(start, hopeful, before),
    before.is_prefix_of(grids),
    table.has_tried(start + [tile], 0, grids)

  claim table.has_tried(start, left, grids)
}
