// Follows a grid through small changes. It keeps every path that starts a word, so that scoring a
// change only has to walk the paths that go through the squares that changed.
import ./grid { Grid, Letter, all_letters }
import ./row { Packing, lane_count }
import ./scorer { Scorer }
import ./trails { Layout, TrailRow, Trails, Walk }
import ./trie { Trie, word_flag }

// Paths that spell a whole word, with the node that it ends at. The lists have room for a whole row
// after the first `size` items.
type WordPaths { size: Size = 0, nodes: List<u32> = [], visited: List<u32> = [] }

// A word's place in the Tracker's lists. Slot 0 stands for the words that have none.
type Slot = u16

// This keeps each word's Slot in range.
type PathLimit = Int where 0 <= it < 65_535

// Even a short walk takes as long as this many steps of a long one.
const work_per_walk = 500

// Only grids with a great many paths are scored from scratch.
const work_per_scoring = 100_000

pub type Tracker {
  trie: read Trie,
  pub readonly board: Grid,
  pub readonly score: Size,
  pub readonly work: Size = 0,  // This is roughly how many steps its walks have taken.

  // A grid with too many squares or paths has no layout, and each change is scored from scratch.
  layout: Layout?,
  max_paths: PathLimit,
  counter: Scorer,

  unfinished: Trails,  // These are the board's paths that some letter could continue.
  word_paths: WordPaths,
  slot_of: List<Slot>,  // It has an item for each node.
  slot_nodes: List<u32>,
  avoidable: List<u32>,  // For each slot, it has the squares that one of the word's paths avoids.

  // These are only working memory.
  walk: Walk,
  new_paths: WordPaths,
  starters: List<u32>,
  is_spelled: List<u8>,
}

pub fn Tracker.new(words: Trie, board: Grid, max_paths: PathLimit = 65_000) -> Tracker {
  from words

  is_small = board.letters.size <= trails.max_trail_squares
  var tracker = Tracker {
    trie: words,
    board,
    score: 0,
    layout: if is_small { Layout.new(board.shape) } else { none },
    max_paths,
    counter: Scorer.new(words),
    unfinished: Trails {},
    word_paths: WordPaths {},
    slot_of: List.filled(if is_small { words.nodes.size } else { 0 }, 0),
    slot_nodes: [0],
    avoidable: [0],
    walk: Walk {},
    new_paths: WordPaths {},
    starters: [],
    is_spelled: [],
  }

  // At first there's only the empty path, and every square is new.
  edit empty = tracker.unfinished
  empty.make_room(1)
  empty.size = 1
  empty.bits[0] = words.root().bits
  empty.first_child[0] = words.root().first_child
  empty.reach[0] = u32.max_value()
  _ = tracker.change(board, u32.max_value(), 0)
  tracker
}

// Moves to another grid of the same shape if it spells at least `least` words, and returns its
// score. Otherwise it stays, and returns a number below `least` that the other grid's score isn't
// above.
pub fn Tracker.move_to(edit self, next: Grid, least: Int) -> Size {
  require next.shape == @board.shape

  var changed: u32 = 0
  if @layout is not none {
    for square, letter in next.letters {
      changed |= u32(Int(letter != @board.letters[square])) << square
    }
  }

  @change(next, changed, least)
}

fn Tracker.change(edit self, next: Grid, changed: u32, least: Int) -> Size {
  new_path_count = @walk_through(next, changed) else {
    score = @counter.score(next)
    @work += work_per_scoring
    if score >= least { (@board, @score, @layout) = (next, score, none) }
    return score
  }

  // Each bound is tighter than the last, and costs more.
  loose = count_avoiding(@avoidable[1..], changed) + new_path_count
  if loose < least { return loose }
  @list_new_paths()
  tight = @bound_with_new_paths(changed)
  if tight < least { return tight }

  @keep_new_paths(changed)
  score = @score
  if score >= least {
    @board.letters.copy_from(next.letters)
  } else {
    // The bound overlooked a word that can avoid each of the squares, but not all of them at once.
    _ = @change(copy @board, changed, 0)
  }

  score
}

// Finds the paths of `next` that use a changed square, and returns how many of them end a word.
// Returns none if they can't be tracked.
fn Tracker.walk_through(edit self, next: Grid, changed: u32) -> Size? {
  edit layout = @layout else return none
  layout.fill(next.letters)
  queue_starters(@unfinished, next.letters, changed, layout, edit @starters, edit @walk.waiting)
  count = @walk.finish(@trie.nodes, layout, @max_paths - max(@unfinished.size, @word_paths.size))
  @work += work_per_walk + @walk.taken.size
  count
}

// Queues the paths that avoid the changed squares, and can now go on to one.
simd fn queue_starters(
  unfinished: Trails,
  letters: [Letter],
  changed: u32,
  layout: Layout,
  edit starters: List<u32>,
  edit waiting: Trails,
) {
  var new_letters: u32 = 0
  for square, letter in letters { new_letters |= ((changed >> square) & 1) << letter }

  room = unfinished.size.round_up(lane_count)
  starters.grow_to(room + lane_count, 0)
  edit positions = starters[..]
  (bits, reaches) = (unfinished.bits[..room], unfinished.reach[..room])
  var count = 0, first = 0
  while first < room {
    (next, reach) = (row.load(bits, first), row.load(reaches, first))
    may_start =
      row.lanes_where(lane => (reach[lane] & changed != 0) & (next[lane] & new_letters != 0))
    count = row.put_positions(edit positions, count, first, may_start)
    first += lane_count
  }

  while count > 0 and positions[count - 1] >= unfinished.size { count -= 1 }
  waiting.size = 0
  waiting.make_room(count)
  for i, index in starters[..count] {
    waiting.bits[i] = unfinished.bits[index]
    waiting.first_child[i] = unfinished.first_child[index]
    waiting.visited[i] = unfinished.visited[index]
    waiting.reach[i] = unfinished.reach[index]
  }

  tables = layout
  var kept = 0
  for at in 0..count by lane_count {
    from = waiting.row_at(at)
    reach = row.of(lane => from.reach[lane] & changed & tables.squares_with(from.bits[lane]))
    goes_on = row.lanes_where(lane => (reach[lane] != 0) & (from.visited[lane] & changed == 0))
      & row.first_lanes(count - at)
    kept = waiting.put(kept, TrailRow { ..from, reach }, goes_on)
  }

  waiting.size = kept
}

simd fn count_avoiding(avoidable: [u32], changed: u32) -> Size {
  avoidable.count(squares => squares & changed == changed)
}

simd fn Tracker.list_new_paths(edit self) {
  count = @walk.taken.size
  @new_paths.size = 0
  @new_paths.make_room(count)
  var kept = 0
  for at in 0..count by lane_count {
    from = @walk.taken.row_at(at)
    ends_word = row.lanes_where(lane => from.bits[lane] >= word_flag) & row.first_lanes(count - at)
    kept = @new_paths.put(kept, row.load(@walk.nodes, at), from.visited, ends_word)
  }

  @new_paths.size = kept
}

// Counts the words that have a new path or can avoid each changed square.
simd fn Tracker.bound_with_new_paths(edit self, changed: u32) -> Size {
  old_end = @avoidable.size
  nodes = @new_paths.nodes[..@new_paths.size]
  @is_spelled.grow_to(old_end + nodes.size, 0)
  edit is_spelled = @is_spelled[..old_end + nodes.size]
  for slot, squares in @avoidable { is_spelled[slot] = u8(Int(squares & changed == changed)) }
  is_spelled[old_end..].fill(0)

  // A new word borrows a slot, so that it's only counted once.
  edit slot_of = @slot_of[..]
  for node in nodes { slot_of.prefetch(node) }
  for i, node in nodes {
    known = Int(slot_of[node])
    slot = known + Int(known == 0) * (old_end + i)
    slot_of[node] = Slot(slot)
    is_spelled[slot] = 1
  }

  for node in nodes { slot_of[node] *= Slot(Int(slot_of[node] < old_end)) }
  is_spelled[1..].count(flag => flag != 0)
}

// Replaces the paths that use a changed square with the new ones.
simd fn Tracker.keep_new_paths(edit self, changed: u32) {
  @unfinished.make_room(@walk.taken.size)
  var kept = 0
  for at in 0..@unfinished.size by lane_count {
    from = @unfinished.row_at(at)
    avoids = row.lanes_where(lane => from.visited[lane] & changed == 0)
    kept = @unfinished.put(kept, from, avoids & row.first_lanes(@unfinished.size - at))
  }

  for at in 0..@walk.taken.size by lane_count {
    from = @walk.taken.row_at(at)
    goes_on =
      row.lanes_where(lane => (from.bits[lane] & all_letters != 0) & (from.reach[lane] != 0))
    kept = @unfinished.put(kept, from, goes_on & row.first_lanes(@walk.taken.size - at))
  }

  @unfinished.size = kept

  @word_paths.make_room(@new_paths.size)
  kept = 0
  for at in 0..@word_paths.size by lane_count {
    visited = row.load(@word_paths.visited, at)
    avoids =
      row.lanes_where(lane => visited[lane] & changed == 0) & row.first_lanes(@word_paths.size - at)
    kept = @word_paths.put(kept, row.load(@word_paths.nodes, at), visited, avoids)
  }

  added = @new_paths.size
  @word_paths.nodes[kept..kept + added].copy_from(@new_paths.nodes[..added])
  @word_paths.visited[kept..kept + added].copy_from(@new_paths.visited[..added])
  @word_paths.size = kept + added
  @assign_slots()
}

inline fn Tracker.assign_slots(edit self) {
  edit slot_of = @slot_of[..]
  for node in @slot_nodes { slot_of[node] = 0 }

  count = @word_paths.size
  @slot_nodes.grow_to(count + 1, 0)
  @avoidable.clear()
  @avoidable.grow_to(count + 1, 0)
  edit slot_nodes = @slot_nodes[..]
  edit avoidable = @avoidable[..]
  visited = @word_paths.visited[..count]
  var end = 1
  for i, node in @word_paths.nodes[..count] {
    known = Int(slot_of[node])
    slot = known + Int(known == 0) * end
    slot_of[node] = Slot(slot)
    slot_nodes[end] = node
    avoidable[slot] |= ~visited[i]
    end += Int(known == 0)
  }

  @slot_nodes.truncate(end)
  @avoidable.truncate(end)
  @score = end - 1
}

inline fn WordPaths.make_room(edit self, extra: Size) {
  @nodes.grow_to(@size + extra + lane_count, 0)
  @visited.grow_to(@size + extra + lane_count, 0)
}

// Writes the kept paths from `at` on, and returns where they end.
inline fn WordPaths.put(
  edit self,
  at: Size,
  nodes: row.Row,
  visited: row.Row,
  kept: row.Lanes,
) -> Size {
  packing = Packing.new(kept)
  row.store(edit @nodes, at, packing.apply(nodes))
  row.store(edit @visited, at, packing.apply(visited))
  at + kept.count_ones()
}
