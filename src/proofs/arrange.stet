// Why the arranger loses no winning grid: one of a grid's mirror images has a wanted order of the
// tiles, and a word that it spells isn't lost in the plane that suits the word's path.
part of arrange

spec fn squares_of(steps: [Step]) -> [Int] { steps.map(step => Int(step.square)) }

spec fn are_steps(steps: [Step], outline: Shape) -> Bool {
  steps.all_distinct(step => step.square) and every i, step in steps {
    step.square < outline.size() and every j in 0..64 {
      not has_bit(step.parted, j) or (j < i and not outline.touches(step.square, steps[j].square))
    }
  }
}

spec fn fill(steps: [Step], outline: Shape) -> Bool {
  steps.size == outline.size() and are_steps(steps, outline)
}

spec fn brings(turn: Turn, outline: Shape, squares: [Int], earlier: Int, later: Int) -> Bool {
  turn.suits(outline)
    and 0 <= earlier < later < squares.size
    and turn.source_of(outline, squares[earlier]) == squares[later]
    and every kept in 0..earlier { turn.source_of(outline, squares[kept]) == squares[kept] }
}

// Says whether a mirror brings a later step's tile to an earlier step, and leaves those before.
spec fn can_bring(outline: Shape, squares: [Int], earlier: Int, later: Int) -> Bool {
  opaque
  any turn: Turn { brings(turn, outline, squares, earlier, later) }
}

spec fn have_mirrors(steps: [Step], outline: Shape) -> Bool {
  every i, step in steps {
    every j in 0..64 {
      not has_bit(step.lesser, j) or (j < i and can_bring(outline, squares_of(steps), j, i))
    }
  }
}

proof fn mirror_brings_square(
  mirrors: [mirror.Mirror],
  outline: Shape,
  squares: [Int],
  earlier: Int,
  later: Int,
) {
  require 0 <= earlier < later < squares.size
  require every each in mirrors {
    each.is_for(outline)
      and every done in 0..earlier { each.sources.get(squares[done]) == squares[done] }
  }

  require any each in mirrors { each.sources.get(squares[earlier]) == squares[later] }
  claim can_bring(outline, squares, earlier, later)
}

proof fn step_is_marked(before: [Step], after: [Step], outline: Shape, earlier: Index, later: Int) {
  require fill(before, outline),
    have_mirrors(before, outline),
    earlier < later < before.size,
    can_bring(outline, squares_of(before), earlier, later)
  require after == before.with_item_at(later, Step {
    ..before[later],
    lesser: before[later].lesser | (u32(1) << earlier),
  })

  claim squares_of(after) == squares_of(before)
    and fill(after, outline)
    and have_mirrors(after, outline)
}

spec data Layout {
  table: Table,
  outline: Shape,
  tiles: List<Letter>,
  words: List<Coded>,
  codes: [u8; max_tiles],
}

spec fn Layout.has_plan(self) -> Bool {
  fill(@table.steps, @outline)
    and have_mirrors(@table.steps, @outline)
    and @tiles.size == @table.steps.size <= max_tiles
}

spec fn Layout.has_tiles(self) -> Bool {
  are_grouped(@tiles) and @tiles.size <= max_tiles and every tile, letter in @tiles {
    @table.tiles[tile] == letter
      and are_alike(@tiles, letter, @table.alike[tile])
      and @codes[tile] == tile_code(@tiles, tile)
  }
}

spec fn Layout.has_sets(self) -> Bool {
  @table.plane_count == orders_of(@tiles, @tiles.size)
    and @table.block_count >= 0
    and (@table.block_count == 0 or @table.plane_count <= max_planes)
    and are_filled(
      @table.needing,
      @tiles,
      @words,
      @codes,
      @table.plane_count,
      @table.block_count * @table.plane_count,
    )
}

spec fn Layout.can_make(self, board: Grid) -> Bool {
  board.shape == @outline and is_made_from(board.letters, @tiles)
}

// Returns the grid's letter at each step.
spec fn Layout.letters_of(self, board: Grid) -> [Letter] {
  @table.steps.map(step => board.letters.get(step.square) else 0)
}

// Orders grids by their tiles at the first steps, as a dictionary orders words.
spec fn key_of(tiles: [Letter], letters: [Letter], end: Int) -> Int {
  decreases end
  claim result >= 0

  if end <= 0 {
    0
  } else {
    key_of(tiles, letters, end - 1) * 16 + first_of(tiles, letters.get(end - 1) else 0)
  }
}

proof fn key_is_lower(tiles: [Letter], a: [Letter], b: [Letter], at: Int, end: Int) {
  require tiles.size <= max_tiles, 0 <= at < a.size, a.size == b.size, 0 <= end <= a.size
  require every i in 0..at { a[i] == b[i] }, first_of(tiles, a[at]) < first_of(tiles, b[at])
  decreases end
  claim if end <= at {
    key_of(tiles, a, end) == key_of(tiles, b, end)
  } else {
    key_of(tiles, a, end) < key_of(tiles, b, end)
  }

  if end > 0 { key_is_lower(tiles, a, b, at, end - 1) }
}

spec fn Layout.key(self, board: Grid) -> Int {
  key_of(@tiles, @letters_of(board), @table.steps.size)
}

spec fn Layout.is_out_of_order(self, board: Grid, earlier: Int, later: Int) -> Bool {
  0 <= earlier < later < @table.steps.size
    and has_bit(@table.steps[later].lesser, earlier)
    and first_of(@tiles, @letters_of(board)[earlier]) > first_of(@tiles, @letters_of(board)[later])
}

spec fn Layout.is_least(self, board: Grid) -> Bool {
  opaque
  every later in 0..@table.steps.size {
    every earlier in 0..later { not @is_out_of_order(board, earlier, later) }
  }
}

spec fn Layout.has_least_image(self, board: Grid) -> Bool {
  opaque
  any image: Grid {
    same_puzzle(board, image) and @can_make(image) and @is_least(image)
  }
}

proof fn turn_lowers_key(layout: Layout, board: Grid, turn: Turn, earlier: Int, later: Int) {
  require layout.has_plan(), layout.can_make(board), layout.is_out_of_order(board, earlier, later)
  require brings(turn, layout.outline, squares_of(layout.table.steps), earlier, later)
  claim any image: Grid {
    same_puzzle(board, image) and layout.can_make(image) and layout.key(image) < layout.key(board)
  }

  sources = range_list(0, board.letters.size).map(square => turn.source_of(board.shape, square))

  prove every i in 0..sources.size {
    every j in 0..i { sources[i] != sources[j] }
  } by {
    mirror.turn_keeps_neighbors(turn, board.shape, i, j)
  }

  image = Grid {
    shape: board.shape,
    letters: sources.map(source => board.letters.get(source) else 0),
  }

  mirror.turn_keeps_puzzle(turn, board, image)
  rules.picks_are_made_from(board.letters, sources, image.letters)
  squares = squares_of(layout.table.steps)

  prove sources[squares[earlier]] == squares[later]
  key_is_lower(
    layout.tiles,
    layout.letters_of(image),
    layout.letters_of(board),
    earlier,
    squares.size,
  )
}

proof fn least_image_exists(layout: Layout, board: Grid) {
  require layout.has_plan(), layout.can_make(board)
  decreases layout.key(board)
  claim layout.has_least_image(board)

  if layout.is_least(board) {
    mirror.puzzle_has_itself(board)
  } else {
    lower_image_exists(layout, board)
    prove every image: Grid {
      if same_puzzle(board, image)
          and layout.can_make(image)
          and layout.key(image) < layout.key(board) {
        layout.has_least_image(board)
      }
    } by {
      least_image_exists(layout, image)
      prove every least: Grid {
        if same_puzzle(image, least) { same_puzzle(board, least) }
      } by {
        mirror.puzzles_chain(board, image, least)
      }
    }
  }
}

proof fn lower_image_exists(layout: Layout, board: Grid) {
  spec squares = squares_of(layout.table.steps)

  require layout.has_plan(), layout.can_make(board), not layout.is_least(board)

  claim any image: Grid {
    same_puzzle(board, image) and layout.can_make(image) and layout.key(image) < layout.key(board)
  }

  prove every later in 0..squares.size {
    every earlier in 0..later {
      if layout.is_out_of_order(board, earlier, later) {
        any image: Grid {
          same_puzzle(board, image)
            and layout.can_make(image)
            and layout.key(image) < layout.key(board)
        }
      }
    }
  } by {
    unfold can_bring(layout.outline, squares, earlier, later)
    prove every turn: Turn {
      if brings(turn, layout.outline, squares, earlier, later) {
        any image: Grid {
          same_puzzle(board, image)
            and layout.can_make(image)
            and layout.key(image) < layout.key(board)
        }
      }
    } by {
      turn_lowers_key(layout, board, turn, earlier, later)
    }
  }
}

// Gives each step the lowest tile with its letter that's still free.
spec fn order_for(tiles: [Letter], letters: [Letter]) -> [Int] {
  range_list(0, letters.size).map(i => role_at(tiles, letters, i))
}

proof fn group_is_counted(tiles: [Letter], letter: Letter, end: Int) {
  spec first = first_of(tiles, letter)

  require are_grouped(tiles), 0 <= end <= tiles.size
  decreases end

  claim every tile in 0..end {
    (tiles[tile] == letter) == (first <= tile < first + tiles[..end].count_of(letter))
  }

  claim tiles[..end].count_of(letter) <= max(end - first, 0)

  if end > 0 { group_is_counted(tiles, letter, end - 1) }
}

proof fn times_grow(letters: [Letter], position: Int, end: Int) {
  require 0 <= position < end <= letters.size
  claim times_before(letters, position) < letters[..end].count_of(letters[position])
}

proof fn earlier_time_exists(letters: [Letter], letter: Letter, end: Int, times: Int) {
  require 0 <= end <= letters.size, 0 <= times < letters[..end].count_of(letter)
  decreases end
  claim any position in 0..end {
    letters[position] == letter and times_before(letters, position) == times
  }

  if times < letters[..end - 1].count_of(letter) {
    earlier_time_exists(letters, letter, end - 1, times)
  }
}

proof fn step_has_tile(tiles: [Letter], letters: [Letter], step: Int) {
  require are_grouped(tiles), is_made_from(letters, tiles), 0 <= step < letters.size
  claim tiles.get(role_at(tiles, letters, step)) == letters[step]

  group_is_counted(tiles, letters[step], tiles.size)
}

proof fn tiles_keep_order(tiles: [Letter], letters: [Letter], earlier: Int, later: Int) {
  spec (a, b) = (role_at(tiles, letters, earlier), role_at(tiles, letters, later))

  require are_grouped(tiles), is_made_from(letters, tiles), 0 <= earlier < later < letters.size

  claim a != b and (first_of(tiles, letters[earlier]) > first_of(tiles, letters[later]) or a < b)

  step_has_tile(tiles, letters, earlier)
  times_grow(letters, earlier, later)
  group_is_unbroken(tiles, a)
}

proof fn order_is_wanted(layout: Layout, board: Grid) {
  spec (tiles, letters) = (layout.tiles, layout.letters_of(board))
  spec order = order_for(tiles, letters)

  require layout.has_plan(), layout.has_tiles(), layout.can_make(board), layout.is_least(board)

  claim layout.table.is_wanted(order) and rules.picks(tiles, order, letters)

  rules.picks_are_made_from(board.letters, squares_of(layout.table.steps), letters)
  prove every i, tile in order { tiles.get(tile) == letters[i] } by {
    step_has_tile(tiles, letters, i)
  }

  prove every i in 0..order.size {
    every j in 0..i {
      order[i] != order[j]
        and (not has_bit(layout.table.steps[i].lesser, j) or order[j] <= order[i])
    }
  } by {
    tiles_keep_order(tiles, letters, j, i)
  }

  prove every i, tile in order {
    every lower in 0..tile {
      not layout.table.are_alike(lower, tile) or order[..i].has(lower)
    }
  } by {
    times = lower - first_of(tiles, letters[i])
    earlier_time_exists(letters, letters[i], i, times)
    prove every j in 0..i {
      if letters[j] == letters[i] and times_before(letters, j) == times { order[..i][j] == lower }
    }
  }
}

// Returns the step that fills a square.
spec fn step_of(steps: [Step], square: Int) -> Int {
  steps.find_where(step => step.square == square) else 0
}

proof fn square_has_step(steps: [Step], outline: Shape, square: Int) {
  require fill(steps, outline), 0 <= square < outline.size()
  claim 0 <= step_of(steps, square) < steps.size and steps[step_of(steps, square)].square == square

  pigeonhole_in_range(steps, step => step.square, 0, steps.size)
}

// Says whether this order of the tiles makes the grid.
spec fn Layout.makes(self, order: [Int], board: Grid) -> Bool {
  @has_plan()
    and @has_tiles()
    and @has_sets()
    and board.shape == @outline
    and rules.picks(@tiles, order, @letters_of(board))
}

// Returns the tile on each square of a path.
spec fn Layout.tiles_on(self, order: [Int], path: [Int]) -> [Int] {
  path.map(square => order.get(step_of(@table.steps, square)) else 0)
}

proof fn path_picks_tiles(layout: Layout, order: [Int], board: Grid, path: [Int], word: [Letter]) {
  spec (used, steps) = (layout.tiles_on(order, path), layout.table.steps)

  require layout.makes(order, board), rules.traces(board, path, word)

  claim rules.picks(layout.tiles, used, word)
  claim every position, square in path {
    every i, tile in order { tile != used[position] or steps[i].square == square }
  }

  prove every square in path {
    0 <= step_of(steps, square) < steps.size and steps[step_of(steps, square)].square == square
  } by {
    square_has_step(steps, layout.outline, square)
  }
}

// In the plane that casts a word's tiles, a code that the word has is that of its own tile there.
proof fn code_shows_tile(
  layout: Layout,
  coded: Coded,
  word: [Letter],
  used: [Int],
  roles: [Int],
  position: Int,
  tile: Int,
) {
  spec tiles = layout.tiles

  require layout.has_tiles(),
    orders_of(tiles, tiles.size) <= max_planes,
    is_code(coded, word),
    rules.picks(tiles, used, word)
  require is_cast(tiles, word, used, roles, word.size),
    0 <= tile < tiles.size,
    0 <= position < max_tiles

  claim if code_at(coded, position) == layout.codes[roles[tile]] {
    position < word.size and used[position] == tile
  }

  groups_are_small(tiles, roles[tile])
  if position < word.size { groups_are_small(tiles, roles[used[position]]) }
}

proof fn joined_tiles_touch(
  layout: Layout,
  order: [Int],
  board: Grid,
  path: [Int],
  coded: Coded,
  word: [Letter],
  roles: [Int],
  i: Int,
  j: Int,
) {
  spec (used, steps) = (layout.tiles_on(order, path), layout.table.steps)

  require layout.makes(order, board),
    rules.traces(board, path, word),
    is_code(coded, word),
    layout.table.block_count > 0
  require is_cast(layout.tiles, word, used, roles, word.size),
    0 <= i < order.size,
    0 <= j < order.size
  require joins(coded, layout.codes[roles[order[i]]], layout.codes[roles[order[j]]])

  claim layout.outline.touches(steps[i].square, steps[j].square)
    and layout.outline.touches(steps[j].square, steps[i].square)

  (a, b) = (layout.codes[roles[order[i]]], layout.codes[roles[order[j]]])
  path_picks_tiles(layout, order, board, path, word)
  prove every position in 0..max_tiles {
    (code_at(coded, position) != a or path.get(position) == Int(steps[i].square))
      and (code_at(coded, position) != b or path.get(position) == Int(steps[j].square))
  } by {
    code_shows_tile(layout, coded, word, used, roles, position, order[i])
    code_shows_tile(layout, coded, word, used, roles, position, order[j])
  }

  unfold joins(coded, a, b)
}

proof fn needed_tiles_are_joined(
  layout: Layout,
  block: Int,
  plane: Int,
  a: Int,
  b: Int,
  part: Int,
  bit: Int,
) {
  spec (table, tiles) = (layout.table, layout.tiles)
  spec roles = roles_of(tiles, plane, tiles.size)
  spec at = block * table.plane_count + plane

  require layout.has_sets(),
    tiles.size <= max_tiles,
    0 <= block < table.block_count,
    0 <= plane < table.plane_count,
    0 <= a < tiles.size,
    0 <= b < tiles.size

  claim if table.needs(at, a, b, part, bit) {
    joins(
      layout.words.get(block * block_size + 64 * part + bit) else 0,
      layout.codes[roles[a]],
      layout.codes[roles[b]],
    )
  }

  division_is_unique(at, table.plane_count, block, plane)
}

// A word's place in the sets.
spec data Spot { block: Int, part: Int, bit: Int }

spec fn Layout.word_at(self, spot: Spot) -> Coded {
  @words.get(spot.block * block_size + 64 * spot.part + spot.bit) else 0
}

proof fn word_is_kept_in_plane(
  layout: Layout,
  order: [Int],
  end: Int,
  board: Grid,
  path: [Int],
  word: [Letter],
  spot: Spot,
  plane: Int,
) {
  spec (table, roles) = (layout.table, roles_of(layout.tiles, plane, layout.tiles.size))
  spec at = spot.block * table.plane_count + plane

  require layout.makes(order, board),
    rules.traces(board, path, word),
    is_code(layout.word_at(spot), word),
    0 <= end <= order.size
  require is_cast(layout.tiles, word, layout.tiles_on(order, path), roles, word.size),
    0 <= spot.block < table.block_count,
    0 <= plane < table.plane_count

  claim not table.is_lost(order[..end], at, spot.part, spot.bit)

  prove every i in 0..order.size {
    every j in 0..order.size {
      if table.needs(at, order[i], order[j], spot.part, spot.bit) {
        not table.parts(i, j) and not table.parts(j, i)
      }
    }
  } by {
    needed_tiles_are_joined(layout, spot.block, plane, order[i], order[j], spot.part, spot.bit)
    joined_tiles_touch(layout, order, board, path, layout.word_at(spot), word, roles, i, j)
  }
}

proof fn traced_word_is_kept(
  layout: Layout,
  order: [Int],
  end: Int,
  board: Grid,
  path: [Int],
  word: [Letter],
  spot: Spot,
) {
  spec (table, tiles, used) = (layout.table, layout.tiles, layout.tiles_on(order, path))

  require layout.makes(order, board),
    rules.traces(board, path, word),
    is_code(layout.word_at(spot), word)
  require 0 <= end <= order.size, 0 <= spot.block < table.block_count

  claim not table.is_lost_in(order[..end], spot.block, table.plane_count, spot.part, spot.bit)

  path_picks_tiles(layout, order, board, path, word)
  word_is_cast(tiles, word, used, word.size)
  prove every roles: Order {
    if is_cast(tiles, word, used, roles.tiles, word.size) {
      not table.is_lost_in(order[..end], spot.block, table.plane_count, spot.part, spot.bit)
    }
  } by {
    shuffle_has_a_plane(tiles, roles.tiles, tiles.size)
    if range_list(0, table.plane_count)
          .first_where(plane => roles_of(tiles, plane, tiles.size) == roles.tiles)
        is some(plane) {
      word_is_kept_in_plane(layout, order, end, board, path, word, spot, plane)
    }
  }
}

// A lost word is a real one, and the grid doesn't spell it.
proof fn lost_word_is_not_spelled(layout: Layout, order: [Int], end: Int, board: Grid, spot: Spot) {
  spec (table, coded) = (layout.table, layout.word_at(spot))

  require layout.makes(order, board), 0 <= end <= order.size, 0 <= spot.block < table.block_count
  require table.is_lost_in(order[..end], spot.block, table.plane_count, spot.part, spot.bit)

  claim not is_spelled(board, coded)

  prove every word: Word {
    if is_code(coded, word.letters) { not spells(board, word.letters) }
  } by {
    prove every path: Path { not rules.traces(board, path.squares, word.letters) } by {
      traced_word_is_kept(layout, order, end, board, path.squares, word.letters, spot)
    }
  }
}

// Padding is the code of a word with no letters, which every grid spells.
proof fn padding_is_spelled(board: Grid) {
  claim is_spelled(board, 0)

  rules.path_spells(board, [], [])
}

// Counts the words before `end` that the grid doesn't spell.
spec fn Layout.missed(self, board: Grid, end: Int) -> Int {
  decreases end

  if end <= 0 {
    0
  } else {
    @missed(board, end - 1) + Int(not is_spelled(board, @words.get(end - 1) else 0))
  }
}

proof fn missed_are_counted(layout: Layout, board: Grid, end: Int) {
  spec some_words = layout.words[..min(end, layout.words.size)]

  require end >= 0
  decreases end

  claim layout.missed(board, end) + count_spelled(board, some_words) == some_words.size

  padding_is_spelled(board)
  if end > 0 { missed_are_counted(layout, board, end - 1) }
}

proof fn lost_bits_are_missed(
  layout: Layout,
  order: [Int],
  end: Int,
  board: Grid,
  block: Int,
  part: Int,
  bits: Int,
) {
  spec (table, start) = (layout.table, block * block_size + 64 * part)

  require layout.makes(order, board),
    0 <= end <= order.size,
    0 <= block < table.block_count,
    part >= 0,
    bits >= 0
  decreases bits

  claim layout.missed(board, start) + range_list(0, bits)
      .count(bit => table.is_lost_in(order[..end], block, table.plane_count, part, bit))
    <= layout.missed(board, start + bits)

  if bits > 0 {
    lost_bits_are_missed(layout, order, end, board, block, part, bits - 1)
    if table.is_lost_in(order[..end], block, table.plane_count, part, bits - 1) {
      lost_word_is_not_spelled(layout, order, end, board, Spot { block, part, bit: bits - 1 })
    }
  }
}

proof fn lost_parts_are_missed(
  layout: Layout,
  order: [Int],
  end: Int,
  board: Grid,
  block: Int,
  parts: Int,
) {
  spec table = layout.table

  require layout.makes(order, board),
    0 <= end <= order.size,
    0 <= block < table.block_count,
    parts >= 0
  decreases parts

  claim layout.missed(board, block * block_size)
      + table.lost_in_parts(order[..end], block + 1, parts)
    <= layout.missed(board, block * block_size + 64 * parts)
      + table.lost_in_parts(order[..end], block, parts)

  if parts > 0 {
    lost_parts_are_missed(layout, order, end, board, block, parts - 1)
    lost_bits_are_missed(layout, order, end, board, block, parts - 1, 64)
  }
}

proof fn lost_blocks_are_missed(layout: Layout, order: [Int], end: Int, board: Grid, blocks: Int) {
  require layout.makes(order, board),
    0 <= end <= order.size,
    0 <= blocks <= layout.table.block_count
  decreases blocks
  claim layout.table.lost_in_parts(order[..end], blocks, 8)
    <= layout.missed(board, blocks * block_size)

  if blocks > 0 {
    lost_blocks_are_missed(layout, order, end, board, blocks - 1)
    lost_parts_are_missed(layout, order, end, board, blocks - 1, 8)
  }
}

proof fn lost_words_are_missed(layout: Layout, order: [Int], end: Int, board: Grid) {
  spec (table, words) = (layout.table, layout.words)

  require layout.makes(order, board), 0 <= end <= order.size

  claim table.lost_count(order[..end]) + count_spelled(board, words) <= words.size

  lost_blocks_are_missed(layout, order, end, board, table.block_count)
  missed_are_counted(layout, board, table.block_count * block_size)
}

proof fn least_grid_is_dealt_with(layout: Layout, grids: [[Letter; max_tiles]], board: Grid) {
  spec table = layout.table

  require layout.has_plan(),
    layout.has_tiles(),
    layout.has_sets(),
    layout.can_make(board),
    layout.is_least(board),
    table.has_tried([], 0, grids)

  claim count_spelled(board, layout.words) < layout.words.size - table.may_lose
    or any letters in grids { letters[..board.letters.size] == board.letters }

  order = order_for(layout.tiles, layout.letters_of(board))
  order_is_wanted(layout, board)

  prove every end in 0..order.size + 1 {
    table.lost_count(order[..end]) + count_spelled(board, layout.words) <= layout.words.size
  } by {
    lost_words_are_missed(layout, order, end, board)
  }

  prove every letters in grids {
    every square, letter in board.letters {
      not table.is_grid(order, letters) or letters[square] == letter
    }
  } by {
    square_has_step(table.steps, layout.outline, square)
  }
}

proof fn image_spells_as_many(board: Grid, image: Grid, words: [Coded]) {
  require same_puzzle(board, image)
  claim count_spelled(board, words) <= count_spelled(image, words)

  mirror.puzzle_is_shared(board, image)
  prove every word: Word {
    if spells(board, word.letters) { spells(image, word.letters) }
  } by {
    mirror.image_spells_no_more(image, board, word.letters)
  }
}

proof fn grid_is_dealt_with(layout: Layout, grids: [[Letter; max_tiles]], board: Grid) {
  require layout.has_plan(),
    layout.has_tiles(),
    layout.has_sets(),
    layout.can_make(board),
    layout.table.has_tried([], 0, grids)
  claim count_spelled(board, layout.words) < layout.words.size - layout.table.may_lose
    or has_puzzle(grids, board)

  least_image_exists(layout, board)
  prove every image: Grid {
    if same_puzzle(board, image) and layout.can_make(image) and layout.is_least(image) {
      count_spelled(board, layout.words) < layout.words.size - layout.table.may_lose
        or has_puzzle(grids, board)
    }
  } by {
    least_grid_is_dealt_with(layout, grids, image)
    image_spells_as_many(board, image, layout.words)
  }
}

pub proof fn code_has_one_word(coded: Coded, a: [Letter], b: [Letter]) {
  require is_code(coded, a), is_code(coded, b)
  claim a == b

  prove every position in 0..max_tiles {
    (position < a.size) == (code_at(coded, position) != 0)
      and (position < b.size) == (code_at(coded, position) != 0)
  }
}
