// Why a group's counts are its grids' scores. As in the scorer, each word that a grid spells has
// either been found, or lies ahead of a trail. These first say what the vectors do to one lane.
part of bulk

// What a group knows about its grids, which doesn't change as they're walked.
spec data Tables {
  words: Trie,
  grids: List<Grid>,
  outline: Shape?,
  square_count: Int,
  neighbors: [u32; max_trail_squares],
  letter_bits: [Row; max_trail_squares],
  letter_bytes: [Row; max_trail_squares / 4],
}

// A trail that has stepped, and whose node hasn't been looked at.
spec data Arrival { key: u32, visited: u32, reach: u32 }

spec fn Group.tables(self) -> Tables {
  Tables {
    words: @words,
    grids: @grids,
    outline: @outline,
    square_count: @square_count,
    neighbors: @neighbors,
    letter_bits: @letter_bits,
    letter_bytes: @letter_bytes,
  }
}

spec fn Group.arrival(self, i: Int) -> Arrival {
  Arrival { key: @keys.get(i) else 0, visited: @visited.get(i) else 0, reach: @reach.get(i) else 0 }
}

spec fn Group.arrivals(self, count: Size) -> [Arrival] {
  opaque

  claim result.size == count and every i, each in result { each == @arrival(i) }

  range_list(0, count).map(i => @arrival(i))
}

spec fn Group.is_ready(self) -> Bool {
  @size == @grids.size <= lane_count
    and @tables().are_filled()
    and @waiting.size == 0
    and every grids in @spelled_in { grids == 0 }
}

spec fn byte_of(four: u32, place: Int) -> Int {
  opaque

  claim four != 0 or result == 0

  Int((four >> (8 * place.clamp(0, 3))) & 255)
}

spec fn are_neighbors(squares: u32, outline: Shape, square: Int) -> Bool {
  opaque
  every other in 0..shape.max_squares { has_bit(squares, other) == outline.touches(square, other) }
}

spec fn are_alike_but(a: [Row], b: [Row], lane: Int) -> Bool {
  a.size == b.size and every i in 0..a.size {
    every other: row.Lane { other == lane or a[i][other] == b[i][other] }
  }
}

spec fn Tables.has_grid(self, number: row.Lane, board: Grid) -> Bool {
  opaque
  @outline == board.shape
    and board.letters.size <= max_trail_squares
    and every square, letter in board.letters {
      @letter_bits[square][number] == u32(1) << letter
        and byte_of(@letter_bytes[square / 4][number], square % 4) == letter
    }
}

spec fn Tables.are_filled(self) -> Bool {
  opaque
  @grids.size <= lane_count
    and (@grids.size == 0 or @words.nodes.size <= max_nodes)
    and every number, board in @grids { @has_grid(number, board) }
    and if @outline is some(outline) {
      @square_count == outline.size() <= max_trail_squares
        and every square in 0..@square_count { are_neighbors(@neighbors[square], outline, square) }
    } else {
      true
    }
}

proof fn byte_is_added(four: u32, letter: Letter, place: Int) {
  spec fuller = four | (u32(letter) << (8 * place))

  require 0 <= place < 4, byte_of(four, place) == 0

  claim every each in 0..4 {
    byte_of(fuller, each) == if each == place { letter } else { byte_of(four, each) }
  }
}

proof fn grid_is_added(before: Tables, after: Tables, board: Grid) {
  spec added = before.grids.size

  require before.are_filled(),
    added < lane_count,
    added == 0 or before.outline == board.shape,
    after.words.nodes.size <= max_nodes
  require after.grids == before.grids + [board],
    after.outline == board.shape,
    after.square_count == board.letters.size <= max_trail_squares
  require are_alike_but(after.letter_bytes, before.letter_bytes, added),
    are_alike_but(after.letter_bits, before.letter_bits, added)
  require every square, letter in board.letters {
    after.letter_bits[square][added] == u32(1) << letter
      and byte_of(after.letter_bytes[square / 4][added], square % 4) == letter
      and are_neighbors(after.neighbors[square], board.shape, square)
  }

  claim after.are_filled()

  prove every number, each in after.grids { after.has_grid(number, each) }
}

proof fn tables_are_emptied(before: Tables, after: Tables) {
  require before.are_filled(), after == Tables { ..before, grids: [] }
  claim after.are_filled()
}

spec fn number_of(trail: Trail) -> row.Lane { Int((trail.bits >> number_shift) & 15) }
spec fn node_of(trail: Trail) -> Node { Node.of(trail.bits & all_letters, trail.first_child) }
spec fn next_square(trail: Trail) -> Int { Int(u32(trail.reach.trailing_zeros()) & 31) }

spec fn Tables.four_at(self, number: row.Lane, square: Int) -> u32 {
  if 0 <= square < max_trail_squares and square / 4 < (@square_count + 3) / 4 {
    @letter_bytes[square / 4][number]
  } else {
    0
  }
}

spec fn Tables.stepped(self, trail: Trail) -> Arrival {
  opaque
  square = next_square(trail)
  letter = Int((@four_at(number_of(trail), square) >> (8 * (square % 4))) & 31)
  child = trail.first_child +% u32((trail.bits & ((u32(1) << letter) - 1)).count_ones())
  visited = trail.visited | (u32(1) << square)
  Arrival {
    key: ((child & 0xfff_ffff) << number_bits) | u32(number_of(trail)),
    visited,
    reach: @neighbors[square] & ~visited,
  }
}

spec fn skipped(trail: Trail) -> Trail {
  opaque
  Trail { ..trail, reach: trail.reach & ~(u32(1) << next_square(trail)) }
}

spec fn Tables.node(self, key: u32) -> Node { @words.nodes.get(key / lane_count) else trie.leaf }

// Returns the squares before `end` that have one of the letters.
spec fn Tables.allowed(self, number: row.Lane, letters: u32, end: Int) -> u32 {
  decreases end

  if not 0 < end <= max_trail_squares { return 0 }
  earlier = @allowed(number, letters, end - 1)
  if letters & @letter_bits[end - 1][number] != 0 {
    earlier | (u32(1) << (end - 1))
  } else {
    earlier
  }
}

spec fn Tables.arrived(self, arrival: Arrival) -> Trail {
  opaque
  node = @node(arrival.key)
  Trail {
    bits: (node.bits & all_letters) | ((arrival.key & 15) << number_shift),
    first_child: node.first_child,
    visited: arrival.visited,
    reach: arrival.reach & @allowed(Int(arrival.key & 15), node.bits, @square_count),
  }
}

spec fn with_squares(trails: [Trail]) -> [Trail] { trails.filter(trail => trail.reach != 0) }
spec fn left_of(trails: [Trail]) -> [Trail] { with_squares(trails.map(trail => skipped(trail))) }

spec fn Tables.going_on(self, arrivals: [Arrival]) -> [Trail] {
  with_squares(arrivals.map(each => @arrived(each)))
}

spec fn Tables.word_keys(self, arrivals: [Arrival]) -> [u32] {
  arrivals.map(each => each.key).filter(key => @node(key).is_word())
}

proof fn row_is_put(
  before: Trails,
  after: Trails,
  at: Int,
  lanes: TrailRow,
  kept: row.Lanes,
  trails: [Trail],
) {
  require at >= 0,
    trails.size <= lane_count,
    every lane, trail in trails { lanes.at(lane) == trail }
  require every lane in 0..lane_count {
    row.has_lane(kept, lane) == (lane < trails.size and lanes.reach[lane] != 0)
  }

  require every i in 0..at { after.at(i) == before.at(i) }
  require every lane: row.Lane {
    if row.has_lane(kept, lane) {
      row.place_of(kept, lane) < lane_count
        and after.at(at + row.place_of(kept, lane)) == lanes.at(lane)
    }
  }

  claim kept.count_ones() <= trails.size
    and after.between(0, at + kept.count_ones()) == before.between(0, at) + with_squares(trails)

  packed = after.between(at, at + lane_count)
  row.packing_filters(packed, trails, kept, trail => trail.reach != 0)
}

proof fn word_keys_are_packed(
  tables: Tables,
  arrivals: [Arrival],
  keys: Row,
  packed: Row,
  kept: row.Lanes,
) {
  require arrivals.size <= lane_count,
    every lane, each in arrivals { keys[lane] == each.key },
    row.are_packed(packed, keys, kept)
  require every lane in 0..lane_count {
    row.has_lane(kept, lane) == (lane < arrivals.size and tables.node(keys[lane]).is_word())
  }

  claim packed[..kept.count_ones()] == tables.word_keys(arrivals)

  row.packing_filters(
    packed,
    arrivals.map(each => each.key),
    kept,
    key => tables.node(key).is_word(),
  )
}

proof fn more_are_left(trails: [Trail], start: Int, middle: Int, end: Int) {
  require 0 <= start <= middle <= end <= trails.size
  claim left_of(trails[start..end]) == left_of(trails[start..middle]) + left_of(trails[middle..end])
}

proof fn more_have_arrived(tables: Tables, arrivals: [Arrival], middle: Int, end: Int) {
  spec (all, earlier, later) = (arrivals[..end], arrivals[..middle], arrivals[middle..end])

  require 0 <= middle <= end <= arrivals.size

  claim tables.going_on(all) == tables.going_on(earlier) + tables.going_on(later)
  claim tables.word_keys(all) == tables.word_keys(earlier) + tables.word_keys(later)
}

// `found` has each key whose bit is set, once.
spec fn is_listed(spelled_in: [u16], found: [u32]) -> Bool {
  opaque
  found.all_distinct(key => key) and every node, grids in spelled_in {
    every number in 0..lane_count { row.has_lane(grids, number) == has_key(found, number, node) }
  }
}

spec fn has_key(keys: [u32], number: Int, node: Int) -> Bool {
  any key in keys { key == lane_count * node + number }
}

proof fn key_is_listed(spelled_in: [u16], found: [u32], key: u32, marked: [u16], longer: [u32]) {
  spec (node, number) = (Int(key) / lane_count, Int(key) % lane_count)
  spec (grids, bit) = (spelled_in[node], u16(1) << number)

  require is_listed(spelled_in, found),
    node < spelled_in.size,
    marked == spelled_in.with_item_at(node, grids | bit)
  require longer == if grids & bit == 0 { found + [key] } else { found }

  claim is_listed(marked, longer)
    and every each: u32 { longer.has(each) == (found.has(each) or each == key) }
}

// Says whether a walk at this node can enter one of the squares, and come to `target`.
spec fn Tables.leads_on(
  self,
  number: Int,
  node: Node,
  visited: u32,
  squares: u32,
  target: Int,
) -> Bool {
  opaque
  @grids.get(number) is some(board) and any square in 0..shape.max_squares {
    has_bit(squares, square) and leads_to(@words, board, node, visited, square, target)
  }
}

spec fn Tables.trail_reaches(self, trail: Trail, number: Int, target: Int) -> Bool {
  opaque
  number == number_of(trail)
    and @leads_on(number, node_of(trail), trail.visited, trail.reach, target)
}

spec fn Tables.arrival_reaches(self, arrival: Arrival, number: Int, target: Int) -> Bool {
  opaque
  number == arrival.key % lane_count
    and (target == arrival.key / lane_count
      or @leads_on(number, @node(arrival.key), arrival.visited, arrival.reach, target))
}

spec fn Tables.is_open(self, trail: Trail) -> Bool {
  opaque
  trail.reach != 0
    and @grids.get(number_of(trail)) is some(board)
    and every square in 0..shape.max_squares {
      if has_bit(trail.reach, square) {
        square < board.letters.size
          and not has_bit(trail.visited, square)
          and node_of(trail).has(board.letters[square])
          and node_of(trail).child(board.letters[square]) < @words.nodes.size
      }
    }
}

spec fn Tables.is_valid(self, arrival: Arrival) -> Bool {
  opaque
  arrival.key % lane_count < @grids.size
    and arrival.key / lane_count < @words.nodes.size
    and arrival.reach & arrival.visited == 0
}

spec fn Tables.is_ahead(self, trails: [Trail], number: Int, target: Int) -> Bool {
  opaque
  any trail in trails { @trail_reaches(trail, number, target) }
}

spec fn Tables.is_coming(self, arrivals: [Arrival], number: Int, target: Int) -> Bool {
  opaque
  any each in arrivals { @arrival_reaches(each, number, target) }
}

spec fn Tables.is_under_way(self, trails: [Trail], arrivals: [Arrival], found: [u32]) -> Bool {
  opaque
  every trail in trails { @is_open(trail) }
    and every each in arrivals { @is_valid(each) }
    and every key in found { key / lane_count < @words.nodes.size }
    and every number, board in @grids {
      every target, node in @words.nodes {
        scores_for(@words, board, target)
          == (has_key(found, number, target)
            or (node.is_word()
              and (@is_ahead(trails, number, target) or @is_coming(arrivals, number, target))))
      }
    }
}

proof fn first_square_is_taken(trail: Trail) {
  spec (square, entered) = (next_square(trail), u32(1) << next_square(trail))

  require trail.reach != 0

  claim has_bit(trail.reach, square) by bits
  claim u64(trail.visited | entered) == u64(trail.visited) | shape.only(square) by bits
  claim every other in 0..shape.max_squares {
    has_bit(trail.reach & ~entered, other) == (has_bit(trail.reach, other) and other != square)
  }
}

proof fn squares_are_masked(a: u32, b: u32) {
  claim every square in 0..shape.max_squares {
    has_bit(a & b, square) == (has_bit(a, square) and has_bit(b, square))
      and has_bit(a & ~b, square) == (has_bit(a, square) and not has_bit(b, square))
  }

  claim (a & ~b) & b == 0 by bits
}

proof fn key_is_made(bits: u32, child: u32, number: row.Lane, letter: Letter) {
  require child < max_nodes
  claim ((child & 0xfff_ffff) << number_bits) | u32(number)
    == lane_count * Int(child) + number by bits
  claim bits & ((u32(1) << letter) - 1) == (bits & all_letters) & ((u32(1) << letter) - 1) by bits
}

proof fn step_finds_child(tables: Tables, trail: Trail) {
  spec (square, number) = (next_square(trail), number_of(trail))
  spec (board, next) = (tables.grids[number], tables.stepped(trail))

  require tables.are_filled(), tables.is_open(trail)

  claim number < tables.grids.size and trail.reach != 0 and square < board.letters.size
  claim node_of(trail).has(board.letters[square]) and not has_bit(trail.visited, square)
  claim next.key == lane_count * node_of(trail).child(board.letters[square]) + number
    and tables.is_valid(next)
  claim u64(next.visited) == u64(trail.visited) | shape.only(square)
  claim every other in 0..shape.max_squares {
    has_bit(next.reach, other)
      == (board.shape.touches(square, other) and not has_bit(next.visited, other))
  }

  unfold tables.is_open(trail)
  first_square_is_taken(trail)
  unfold tables.are_filled()
  unfold tables.has_grid(number, board)
  (letter, four) = (board.letters[square], tables.four_at(number, square))
  prove byte_of(four, square % 4) == letter
  prove (four >> (8 * (square % 4))) & 31 == letter by { unfold byte_of(four, square % 4) }
  key_is_made(trail.bits, u32(node_of(trail).child(letter)), number, letter)
  unfold tables.stepped(trail)
  squares_are_masked(tables.neighbors[square], next.visited)
  unfold are_neighbors(tables.neighbors[square], board.shape, square)
  unfold tables.is_valid(next)
}

// What lay ahead of a trail is ahead of one of the two that take its place.
proof fn trail_divides(tables: Tables, trail: Trail, number: Int, target: Int) {
  spec (rest, next) = (skipped(trail), tables.stepped(trail))

  require tables.are_filled(), tables.is_open(trail)

  claim tables.is_valid(next) and (rest.reach == 0 or tables.is_open(rest))
  claim tables.trail_reaches(trail, number, target)
    == ((rest.reach != 0 and tables.trail_reaches(rest, number, target))
      or tables.arrival_reaches(next, number, target))

  step_finds_child(tables, trail)
  first_square_is_taken(trail)

  if number != number_of(trail) { return }
  (board, node, square) = (tables.grids[number], node_of(trail), next_square(trail))
  prove next.key / lane_count < tables.words.nodes.size
  prove leads_to(tables.words, board, node, trail.visited, square, target)
      == (target == next.key / lane_count
        or tables.leads_on(number, tables.node(next.key), next.visited, next.reach, target)) by {
    rules.only_allowed_steps_lead(tables.words, board, tables.node(next.key), next.visited, target)
  }

  unfold tables.leads_on(number, node, trail.visited, rest.reach, target)
}

proof fn squares_are_allowed(
  tables: Tables,
  number: row.Lane,
  board: Grid,
  letters: u32,
  end: Int,
) {
  require tables.has_grid(number, board), 0 <= end <= board.letters.size
  decreases end
  claim every square in 0..shape.max_squares {
    has_bit(tables.allowed(number, letters, end), square)
      == (square < end and grid.has_letter(letters, board.letters[square]))
  }

  if end == 0 { return }
  squares_are_allowed(tables, number, board, letters, end - 1)
}

proof fn number_is_kept(bits: u32, key: u32, letter: Letter) {
  spec (both, below) = ((bits & all_letters) | ((key & 15) << number_shift), (u32(1) << letter) - 1)
  claim (both >> number_shift) & 15 == key & 15 and both & all_letters == bits & all_letters by bits
  claim ((bits & all_letters) >> letter) & 1 == (bits >> letter) & 1
    and (bits & all_letters) & below == bits & below by bits
}

proof fn arrival_goes_on(tables: Tables, arrival: Arrival, number: Int, target: Int) {
  spec trail = tables.arrived(arrival)

  require tables.are_filled(), tables.is_valid(arrival)

  claim trail.reach == 0 or tables.is_open(trail)
  claim tables.arrival_reaches(arrival, number, target)
    == ((number == arrival.key % lane_count and target == arrival.key / lane_count)
      or (trail.reach != 0 and tables.trail_reaches(trail, number, target)))

  (own, index, node) =
    (Int(arrival.key) % lane_count, Int(arrival.key) / lane_count, tables.node(arrival.key))
  board = tables.grids[own]

  number_is_kept(node.bits, arrival.key, 0)
  prove number_of(trail) == own
  prove every letter: Letter {
    node_of(trail).has(letter) == node.has(letter)
      and node_of(trail).child(letter) == node.child(letter)
  } by {
    number_is_kept(node.bits, arrival.key, letter)
  }

  prove every square in 0..shape.max_squares {
    has_bit(trail.reach, square)
      == (has_bit(arrival.reach, square)
        and square < board.letters.size
        and node.has(board.letters[square]))
  } by {
    squares_are_allowed(tables, own, board, node.bits, tables.square_count)
    squares_are_masked(arrival.reach, tables.allowed(own, node.bits, tables.square_count))
  }

  prove trail.reach == 0 or tables.is_open(trail) by {
    prove every letter: Letter {
      if node.has(letter) { node.child(letter) < tables.words.nodes.size }
    } by {
      trie.child_exists(tables.words, index, letter)
    }
  }

  prove every square in 0..shape.max_squares {
    leads_to(tables.words, board, node_of(trail), trail.visited, square, target)
      == leads_to(tables.words, board, node, trail.visited, square, target)
  }

  rules.only_allowed_steps_lead(tables.words, board, node, trail.visited, target)
  unfold tables.leads_on(own, node_of(trail), trail.visited, trail.reach, target)
  unfold tables.arrival_reaches(arrival, number, target)
}

proof fn ahead_of_those_with_squares(tables: Tables, trails: [Trail], number: Int, target: Int) {
  require every trail in trails { trail.reach == 0 or tables.is_open(trail) }
  claim every trail in with_squares(trails) { tables.is_open(trail) }
  claim tables.is_ahead(with_squares(trails), number, target) == any trail in trails {
    trail.reach != 0 and tables.trail_reaches(trail, number, target)
  }
}

proof fn trails_divide(
  tables: Tables,
  trails: [Trail],
  arrivals: [Arrival],
  number: Int,
  target: Int,
) {
  require tables.are_filled(),
    arrivals.size == trails.size,
    every i, trail in trails {
      tables.is_open(trail) and arrivals[i] == tables.stepped(trail)
    }

  claim (every trail in left_of(trails) { tables.is_open(trail) })
    and every each in arrivals { tables.is_valid(each) }
  claim tables.is_ahead(trails, number, target)
    == (tables.is_ahead(left_of(trails), number, target)
      or tables.is_coming(arrivals, number, target))

  rests = trails.map(trail => skipped(trail))
  prove every i in 0..trails.size {
    tables.is_valid(arrivals[i])
      and (rests[i].reach == 0 or tables.is_open(rests[i]))
      and tables.trail_reaches(trails[i], number, target)
        == ((rests[i].reach != 0 and tables.trail_reaches(rests[i], number, target))
          or tables.arrival_reaches(arrivals[i], number, target))
  } by {
    trail_divides(tables, trails[i], number, target)
  }
}

proof fn trails_step(
  tables: Tables,
  trails: [Trail],
  start: Int,
  arrivals: [Arrival],
  found: [u32],
) {
  spec left = trails[..start] + left_of(trails[start..])

  require tables.are_filled(),
    tables.is_under_way(trails, [], found),
    0 <= start == trails.size - arrivals.size
  require every i, each in arrivals { each == tables.stepped(trails[start + i]) }

  claim tables.is_under_way(left, arrivals, found)

  trails_divide(tables, trails[start..], arrivals, 0, 0)
  prove every number in 0..tables.grids.size {
    every target in 0..tables.words.nodes.size {
      not tables.is_coming([], number, target)
        and tables.is_ahead(trails, number, target)
          == (tables.is_ahead(left, number, target) or tables.is_coming(arrivals, number, target))
    }
  } by {
    trails_divide(tables, trails[start..], arrivals, number, target)
  }
}

proof fn arrivals_go_on(tables: Tables, arrivals: [Arrival], number: row.Lane, target: Int) {
  spec is_word = tables.words.nodes[target].is_word()

  require tables.are_filled(),
    0 <= target < tables.words.nodes.size,
    every each in arrivals { tables.is_valid(each) }

  claim every trail in tables.going_on(arrivals) { tables.is_open(trail) }
  claim every key in tables.word_keys(arrivals) { key / lane_count < tables.words.nodes.size }
  claim (is_word and tables.is_coming(arrivals, number, target))
    == (has_key(tables.word_keys(arrivals), number, target)
      or (is_word and tables.is_ahead(tables.going_on(arrivals), number, target)))

  (trails, keys) = (arrivals.map(each => tables.arrived(each)), arrivals.map(each => each.key))
  prove every i in 0..arrivals.size {
    (trails[i].reach == 0 or tables.is_open(trails[i]))
      and tables.arrival_reaches(arrivals[i], number, target)
        == (keys[i] == lane_count * target + number
          or (trails[i].reach != 0 and tables.trail_reaches(trails[i], number, target)))
  } by {
    arrival_goes_on(tables, arrivals[i], number, target)
  }

  ahead_of_those_with_squares(tables, trails, number, target)
  filter_is(keys, key => tables.node(key).is_word())
}

proof fn keys_are_joined(a: [u32], b: [u32], both: [u32], number: Int, node: Int) {
  require every key: u32 { both.has(key) == (a.has(key) or b.has(key)) }
  claim has_key(both, number, node) == (has_key(a, number, node) or has_key(b, number, node))
}

proof fn trails_arrive(
  tables: Tables,
  trails: [Trail],
  arrivals: [Arrival],
  earlier: [u32],
  found: [u32],
) {
  spec (more, keys) = (trails + tables.going_on(arrivals), tables.word_keys(arrivals))

  require tables.are_filled(), tables.is_under_way(trails, arrivals, earlier)
  require every key: u32 { found.has(key) == (earlier.has(key) or keys.has(key)) }

  claim tables.is_under_way(more, [], found)

  prove every each in arrivals { tables.is_valid(each) } by {
    unfold tables.is_under_way(trails, arrivals, earlier)
  }

  arrivals_go_on(tables, arrivals, 0, 0)
  prove every number in 0..tables.grids.size {
    every target, node in tables.words.nodes {
      (has_key(earlier, number, target)
          or (node.is_word()
            and (tables.is_ahead(trails, number, target)
              or tables.is_coming(arrivals, number, target))))
        == (has_key(found, number, target)
          or (node.is_word()
            and (tables.is_ahead(more, number, target) or tables.is_coming([], number, target))))
    }
  } by {
    arrivals_go_on(tables, arrivals, number, target)
    keys_are_joined(earlier, keys, found, number, target)
  }

  prove every key in found { key / lane_count < tables.words.nodes.size }
}

spec fn first_arrival(number: row.Lane) -> Arrival {
  Arrival { key: u32(number), visited: 0, reach: u32.max_value() }
}

proof fn first_arrival_reaches_words(tables: Tables, own: row.Lane, number: Int, target: Int) {
  require tables.are_filled(),
    0 <= number < tables.grids.size,
    0 <= target < tables.words.nodes.size
  claim (own == number and scores_for(tables.words, tables.grids[number], target))
    == (tables.words.nodes[target].is_word()
      and tables.arrival_reaches(first_arrival(own), number, target))

  (board, root) = (tables.grids[number], tables.words.nodes[0])
  unfold tables.has_grid(number, board)
  rules.walk_follows_the_rules(tables.words, board, target)
  rules.only_allowed_steps_lead(tables.words, board, root, 0, target)
}

proof fn walks_start(tables: Tables, firsts: [Arrival], spelled_in: [u16]) {
  require tables.are_filled(),
    firsts.size == tables.grids.size <= lane_count,
    every number, each in firsts { each == first_arrival(number) }
  require every grids in spelled_in { grids == 0 }
  claim is_listed(spelled_in, []) and tables.is_under_way(tables.going_on(firsts), [], [])

  prove every number, board in tables.grids {
    every target, node in tables.words.nodes {
      not tables.is_ahead([], number, target)
        and scores_for(tables.words, board, target)
          == (node.is_word() and tables.is_coming(firsts, number, target))
    }
  } by {
    prove every own, each in firsts {
      (own == number and scores_for(tables.words, board, target))
        == (node.is_word() and tables.arrival_reaches(each, number, target))
    } by {
      first_arrival_reaches_words(tables, own, number, target)
    }
  }

  trie.root_is_no_word(tables.words)
  prove every _key in tables.word_keys(firsts) { false }
  trails_arrive(tables, [], firsts, [], [])
}

spec fn count_for(keys: [u32], number: Int) -> Int { keys.count(key => key % lane_count == number) }

proof fn keys_are_score(words: Trie, board: Grid, found: [u32], number: row.Lane) {
  require found.all_distinct(key => key), every key in found { key / lane_count < words.nodes.size }
  require every target in 0..words.nodes.size {
    scores_for(words, board, target) == has_key(found, number, target)
  }

  claim count_for(found, number) == score_of(words, board)

  own = found.filter(key => key % lane_count == number)
  nodes = own.map(key => Int(key) / lane_count)

  prove every target in 0..words.nodes.size {
    if has_key(found, number, target) { nodes.has(target) }
  }

  rules.score_is_size(words, board, nodes)
}

proof fn walks_end(tables: Tables, spelled_in: [u16], found: [u32]) {
  require is_listed(spelled_in, found),
    tables.is_under_way([], [], found),
    tables.grids.size <= lane_count
  claim every number, board in tables.grids {
    count_for(found, number) == score_of(tables.words, board)
  } by {
    unfold tables.is_under_way([], [], found)

    keys_are_score(tables.words, board, found, number)
  }

  claim every node, grids in spelled_in {
    grids == 0 or any key in found { key / lane_count == node }
  }
}
