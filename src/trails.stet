// Walks the prefix tree and a grid of up to 32 squares together, sixteen paths at a time.
import ./grid { Grid, Letter, Letters }
import ./row { Lanes, Packing, Row, lane_count }
import ./shape { Shape }
import ./trie { Node, word_flag }

// A trail keeps its squares in a 32-bit lane, so this is fewer than a grid may have.
pub const max_trail_squares = 32

// Paths that each spell the start of a word. `bits` and `first_child` are those of the node that a
// path has come to, and `reach` has the squares that it can go on to. Each list has room for a
// whole row after the first `size` items.
pub data Trails {
  size: Size = 0,
  bits: List<u32> = [],
  first_child: List<u32> = [],
  visited: List<u32> = [],
  reach: List<u32> = [],
}

pub data TrailRow { bits: Row, first_child: Row, visited: Row, reach: Row }

pub spec data Trail { bits: u32, first_child: u32, visited: u32, reach: u32 }

pub spec fn Trails.at(self, i: Int) -> Trail {
  Trail {
    bits: @bits.get(i) else 0,
    first_child: @first_child.get(i) else 0,
    visited: @visited.get(i) else 0,
    reach: @reach.get(i) else 0,
  }
}

pub spec fn Trails.between(self, start: Int, end: Int) -> [Trail] {
  opaque

  claim result.size == max(end - start, 0) and every i, trail in result { trail == @at(start + i) }

  range_list(0, max(end - start, 0)).map(i => @at(start + i))
}

pub spec fn Trails.list(self) -> [Trail] { @between(0, @size) }

pub spec fn TrailRow.at(self, lane: row.Lane) -> Trail {
  Trail {
    bits: @bits[lane],
    first_child: @first_child[lane],
    visited: @visited[lane],
    reach: @reach[lane],
  }
}

pub inline fn Trails.make_room(edit self, extra: Size) {
  claim @size == old @size and @list() == (old self).list()

  if @size + extra + lane_count > @bits.size { @grow(@size + extra + lane_count) }
}

fn Trails.grow(edit self, room: Size) {
  claim @size == old @size and every i in 0..@size { @at(i) == (old self).at(i) }

  @bits.grow_to(room, 0)
  @first_child.grow_to(room, 0)
  @visited.grow_to(room, 0)
  @reach.grow_to(room, 0)
}

pub inline fn Trails.row_at(self, at: Size) -> TrailRow {
  claim every lane: row.Lane { result.at(lane) == @at(at + lane) }

  TrailRow {
    bits: row.load(@bits, at),
    first_child: row.load(@first_child, at),
    visited: row.load(@visited, at),
    reach: row.load(@reach, at),
  }
}

// Writes the kept trails from `at` on, and returns where they end.
pub inline fn Trails.put(edit self, at: Size, some_trails: TrailRow, kept: Lanes) -> Size {
  claim result == at + kept.count_ones() and @size == old @size
  claim every i: Int { at <= i < at + lane_count or @at(i) == (old self).at(i) }
  claim every lane: row.Lane {
    if row.has_lane(kept, lane) {
      row.place_of(kept, lane) < lane_count
        and @at(at + row.place_of(kept, lane)) == some_trails.at(lane)
    }
  }

  packing = Packing.new(kept)
  row.store(edit @bits, at, packing.apply(some_trails.bits))
  row.store(edit @first_child, at, packing.apply(some_trails.first_child))
  row.store(edit @visited, at, packing.apply(some_trails.visited))
  row.store(edit @reach, at, packing.apply(some_trails.reach))
  at + kept.count_ones()
}

// What a walk has to know about a grid, in tables that are small enough to stay in registers.
pub type Layout {
  neighbors: [u32; max_trail_squares],
  earlier_letters: [Letters; max_trail_squares],  // These come before the square's in the alphabet.
  holding: [[u32; 32]; 5],  // For each five letters from A to Y, it has the squares with any set.
  holding_z: u32,
}

pub fn Layout.new(outline: Shape) -> Layout {
  require outline.size() <= max_trail_squares

  var neighbors = [u32(0); max_trail_squares]
  for square in 0..outline.size() { neighbors[square] = u32(outline.neighbors(square)) }
  Layout { neighbors, earlier_letters: [0; max_trail_squares], holding: [[0; 32]; 5], holding_z: 0 }
}

pub simd fn Layout.fill(edit self, letters: [Letter]) {
  var holding = [u32(0); grid.alphabet_size]
  for square, letter in letters {
    holding[letter] |= u32(1) << square
    @earlier_letters[square] = (u32(1) << letter) - 1
  }

  @holding_z = holding[25]
  for group in 0..5 {
    var squares = [u32(0); 32]
    for bit in 0..5 {
      these = holding[5 * group + bit]
      for set in 0..32 {
        squares[set] |= if (set >> bit) & 1 == 1 { these } else { 0 }
      }
    }

    @holding[group] = squares
  }
}

pub inline fn Layout.squares_with(self, letters: u32) -> u32 {
  @holding[0][Int(letters & 31)]
    | @holding[1][Int((letters >> 5) & 31)]
    | @holding[2][Int((letters >> 10) & 31)]
    | @holding[3][Int((letters >> 15) & 31)]
    | @holding[4][Int((letters >> 20) & 31)]
    | if letters & (1 << 25) != 0 { @holding_z } else { 0 }
}

// A trail in `waiting` reaches only the squares that it has yet to try, and its node has a child
// for each of those. `taken` has the trails that have come from them, and `nodes` has their nodes.
pub data Walk { waiting: Trails = Trails {}, taken: Trails = Trails {}, nodes: List<u32> = [] }

// Follows the waiting trails as far as they go, and returns how many of the new ones end a word.
// Gives up, and returns none, rather than take more than `max_steps`.
pub fn Walk.finish(edit self, tree: [Node], layout: Layout, max_steps: Int) -> Size? {
  var word_paths = 0
  @taken.size = 0
  while @waiting.size > 0 {
    // Reading nodes means waiting for memory, so all of the steps come first.
    start = @taken.size
    while @waiting.size > 0 {
      if @taken.size + @waiting.size > max_steps { return none }
      @step(layout)
    }

    word_paths += @arrive(tree, layout, start)
  }

  word_paths
}

// Moves each waiting trail to the first of its squares. It keeps waiting if it has others.
simd fn Walk.step(edit self, layout: Layout) {
  (start, count) = (@taken.size, @waiting.size)
  @taken.make_room(count)
  @nodes.grow_to(@taken.bits.size, 0)

  room = count.round_up(lane_count)
  edit new_nodes = @nodes[start..start + room]
  edit new_visited = @taken.visited[start..start + room]
  edit new_reach = @taken.reach[start..start + room]
  (neighbors, earlier_letters) = (layout.neighbors, layout.earlier_letters)
  var kept = 0, at = 0
  while at < room {
    from = @waiting.row_at(at)
    squares = row.of(lane => u32(from.reach[lane].trailing_zeros()))
    entered = row.of(lane => u32(1) << Int(squares[lane] & 31))
    visited = row.of(lane => from.visited[lane] | entered[lane])
    earlier = row.of(lane => from.bits[lane] & earlier_letters[Int(squares[lane] & 31)])
    children = row.of(lane => from.first_child[lane] + u32(earlier[lane].count_ones()))
    row.store(edit new_nodes, at, children)
    row.store(edit new_visited, at, visited)
    reach = row.of(lane => neighbors[Int(squares[lane] & 31)] & ~visited[lane])
    row.store(edit new_reach, at, reach)

    others = row.of(lane => from.reach[lane] & ~entered[lane])
    has_others = row.lanes_where(lane => others[lane] != 0) & row.first_lanes(count - at)
    kept = @waiting.put(kept, TrailRow { ..from, reach: others }, has_others)
    at += lane_count
  }

  (@waiting.size, @taken.size) = (kept, start + count)
}

// Reads the nodes of the taken trails from `start` on, and those that can go on start to wait.
// Returns how many of them end a word.
simd fn Walk.arrive(edit self, tree: [Node], layout: Layout, start: Size) -> Size {
  end = @taken.size
  look_up(
    tree,
    @nodes[start..end],
    edit @taken.bits[start..end],
    edit @taken.first_child[start..end],
  )
  @waiting.make_room(end - start)
  var kept = 0, word_paths = 0, at = start
  while at < end {
    from = @taken.row_at(at)
    in_use = row.first_lanes(end - at)
    reach = row.of(lane => from.reach[lane] & layout.squares_with(from.bits[lane]))
    goes_on = row.lanes_where(lane => reach[lane] != 0) & in_use
    first = kept
    kept = @waiting.put(kept, TrailRow { ..from, reach }, goes_on)

    // About half of the lanes go on, and their next nodes can come while the others are worked on.
    for child in @waiting.first_child[first..first + 8] { tree.prefetch(child) }
    word_paths += (row.lanes_where(lane => from.bits[lane] >= word_flag) & in_use).count_ones()
    at += lane_count
  }

  @waiting.size = kept
  word_paths
}

inline fn look_up(tree: [Node], indexes: [u32], edit bits: [u32], edit first_child: [u32]) {
  require bits.size == indexes.size, first_child.size == indexes.size

  for i, index in indexes {
    node = tree[index]
    bits[i] = node.bits
    first_child[i] = node.first_child
  }
}
