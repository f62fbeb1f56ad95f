// Why a rack is only dropped if none of its grids can win a place.
part of rack

// A tile that's being added, with the number that will come after it.
spec data Tile { rank: Int, later: Int }

spec fn Tile.finishes(self, need: Need) -> Bool { need & rank_bits == @rank }

spec fn Tile.leaves_waiting(self, need: Need) -> Bool {
  not @finishes(need)
    and (need & 31 == @rank or (need & 31 > @rank and need & rank_bits < power_of_32(@later)))
}

spec fn Tile.finished(self, needs: [Need]) -> [Need] { needs.filter(need => @finishes(need)) }
spec fn Tile.waiting(self, needs: [Need]) -> [Need] { needs.filter(need => @leaves_waiting(need)) }

spec fn Tile.after(self, need: Need) -> Need {
  if need & 31 == @rank { (need & ~rank_bits) | ((need & rank_bits) >> 5) } else { need }
}

spec fn picked(needs: [Need], positions: [u32]) -> [Need] {
  positions.map(position => needs.get(position) else 0)
}

proof fn positions_pick_filter(
  needs: [Need],
  first: Int,
  end: Int,
  positions: [u32],
  is_kept: fn(Need) -> Bool,
) {
  require 0 <= first <= end <= needs.size, row.are_rising(positions)
  require every position in positions { first <= position < end and is_kept(needs[position]) }
  require every at in first..end {
    not is_kept(needs[at]) or any position in positions { position == at }
  }

  decreases end
  claim picked(needs, positions) == needs[first..end].filter(is_kept)

  if first == end { return }

  if is_kept(needs[end - 1]) {
    last = positions.size - 1

    prove positions[last] == end - 1
    positions_pick_filter(needs, first, end - 1, positions[..last], is_kept)
  } else {
    positions_pick_filter(needs, first, end - 1, positions, is_kept)
  }
}

proof fn row_is_filtered(
  needs: [Need],
  first: Int,
  kept: row.Lanes,
  before: [u32],
  after: [u32],
  is_kept: fn(Need) -> Bool,
) {
  spec end = min(first + row.lane_count, needs.size)

  require 0 <= first <= needs.size,
    not is_kept(0),
    before.is_prefix_of(after),
    picked(needs, before) == needs[..first].filter(is_kept)
  require row.are_positions(after[before.size..], first, kept)
  require every lane in 0..row.lane_count {
    row.has_lane(kept, lane) == is_kept(needs.get(first + lane) else 0)
  }

  claim picked(needs, after) == needs[..end].filter(is_kept)

  more = after[before.size..]
  positions_pick_filter(needs, first, end, more, is_kept)
}

proof fn batch_is_added(context: Context, tile: Tile, needs: [Need], batch: [Need]) {
  claim tile.waiting(needs + batch) == tile.waiting(needs) + tile.waiting(batch)
  claim context.words_of(tile.finished(needs + batch))
    == context.words_of(tile.finished(needs)) + context.words_of(tile.finished(batch))

  filter_join(needs, batch, need => tile.leaves_waiting(need))
}

proof fn fitting_ranks_are_few(ranks: Int, tiles: [Int]) {
  require can_be_taken(ranks, tiles), tiles.size <= max_tiles
  decreases tiles.size
  claim ranks < power_of_32(tiles.size)
  claim ranks == 0 or tiles.has(ranks % 32)

  if ranks > 0 {
    fitting_ranks_are_few(if ranks % 32 == tiles[0] { ranks / 32 } else { ranks }, tiles[1..])
  }
}

proof fn due_word_is_kept(context: Context, need: Need, board: Grid, tiles: [Int]) {
  spec tile = Tile { rank: tiles[0], later: tiles.size - 1 }

  require 0 < tiles.size <= max_tiles, context.is_due(need, board, tiles)

  claim if tile.finishes(need) {
    is_spelled(board, context.word_of(need))
  } else {
    tile.leaves_waiting(need) and context.is_due(tile.after(need), board, tiles[1..])
  }

  ranks = ranks_needed(need)
  if ranks % 32 != tiles[0] { fitting_ranks_are_few(ranks, tiles[1..]) }
}

proof fn due_words_are_kept(context: Context, needs: [Need], board: Grid, tiles: [Int]) {
  spec tile = Tile { rank: tiles[0], later: tiles.size - 1 }

  require 0 < tiles.size <= max_tiles
  decreases needs.size

  claim needs.count(need => context.is_due(need, board, tiles))
    <= count_spelled(board, context.words_of(tile.finished(needs)))
      + tile.waiting(needs)
        .map(need => tile.after(need))
        .count(need => context.is_due(need, board, tiles[1..]))

  if needs.last() is some(last) {
    earlier = needs[..needs.size - 1]
    due_words_are_kept(context, earlier, board, tiles)
    prove needs == earlier + [last]
    batch_is_added(context, tile, earlier, [last])
    prove tile.waiting([last]) == (if tile.leaves_waiting(last) { [last] } else { [] })
    prove tile.finished([last]) == (if tile.finishes(last) { [last] } else { [] })
    if context.is_due(last, board, tiles) { due_word_is_kept(context, last, board, tiles) }
  }
}

spec fn Rack.can_take(self, context: Context, rank: Int) -> Bool {
  @is_sound(context)
    and @size < context.size
    and 1 <= rank
    and @last_rank <= rank <= context.by_rank.size
}

spec fn Rack.goes_on(self, context: Context, rank: Int, deal: Deal) -> Bool {
  @holds(context, deal) and deal.ranks.get(@size) == rank
}

spec fn Rack.follows(self, context: Context, shorter: Rack, rank: Int) -> Bool {
  every deal: Deal {
    @holds(context, deal) == shorter.goes_on(context, rank, deal)
  }
}

proof fn tile_is_added(context: Context, rack: Rack, rank: Int, longer: Rack) {
  spec tile = Tile { rank, later: context.size - rack.size - 1 }

  require rack.can_take(context, rank), longer.size == rack.size + 1, longer.last_rank == rank
  require every i, letter in longer.tiles {
    letter == if i == rack.size { context.by_rank[rank - 1] } else { rack.tiles[i] }
  }

  require longer.made == rack.made + context.words_of(tile.finished(rack.needs))
  require longer.needs == tile.waiting(rack.needs).map(need => tile.after(need))

  claim longer.is_sound(context) and longer.follows(context, rack, rank)

  prove longer.is_tidy(context) and longer.follows(context, rack, rank)
  prove every deal: Deal {
    if longer.holds(context, deal) {
      score_of(context.words, deal.board) <= longer.limit_for(context, deal)
    }
  } by {
    prove score_of(context.words, deal.board) <= rack.limit_for(context, deal)

    due_words_are_kept(context, rack.needs, deal.board, deal.ranks[rack.size..])
  }
}

spec fn cell_of(need: Need, to_come: Int) -> Int {
  opaque
  ranks = ranks_needed(need)
  32 * (ranks % 32)
    + if ranks >= power_of_32(to_come - 1) {
      ranks / 32 % 32
    } else if ranks >= power_of_32(to_come - 2) {
      all_but_one
    } else {
      fewer
    }
}

spec fn count_in_cell(needs: [Need], to_come: Int, cell: Int) -> Int {
  needs.count(need => cell_of(need, to_come) == cell)
}

spec fn is_among_fewer(cell: Int, first: Int, last: Int) -> Bool {
  cell % 32 == fewer and 32 * first <= cell < 32 * last + 32
}

spec fn count_fewer(needs: [Need], to_come: Int, first: Int, last: Int) -> Int {
  needs.count(need => is_among_fewer(cell_of(need, to_come), first, last))
}

proof fn fewer_are_added(needs: [Need], to_come: Int, first: Int, last: Int) {
  require 0 <= first <= last
  decreases needs.size
  claim count_fewer(needs, to_come, first, last)
    == count_fewer(needs, to_come, first + 1, last)
      + count_in_cell(needs, to_come, 32 * first + fewer)

  if needs.size > 0 {
    fewer_are_added(needs[..needs.size - 1], to_come, first, last)
  }
}

// Returns the rank of the second tile to come, or 0 if there's only one.
spec fn second_of(tiles: [Int]) -> Int { tiles.get(1) else 0 }

proof fn open_word_has_cell(need: Need, tiles: [Int], last: Int) {
  spec (cell, first, second) = (cell_of(need, tiles.size), tiles[0], second_of(tiles))

  require 0 < tiles.size <= max_tiles,
    is_open(need, tiles),
    are_ascending(tiles),
    every rank in tiles { 1 <= rank <= last }

  claim cell == 32 * first + second
    or cell == 32 * first + all_but_one
    or (second > first and cell == 32 * second + all_but_one)
    or is_among_fewer(cell, first, last)

  ranks = ranks_needed(need)
  rest = if ranks % 32 == first { ranks / 32 } else { ranks }
  if tiles.size >= 2 {
    if rest >= power_of_32(tiles.size - 2) and rest % 32 != second {
      fitting_ranks_are_few(rest, tiles[1..][1..])
    }
  }
}

proof fn due_words_have_cells(
  context: Context,
  needs: [Need],
  board: Grid,
  tiles: [Int],
  last: Int,
) {
  spec (size, first, second) = (tiles.size, tiles[0], second_of(tiles))

  require 0 < tiles.size <= max_tiles,
    are_ascending(tiles),
    every rank in tiles { 1 <= rank <= last }
  decreases needs.size

  claim needs.count(need => context.is_due(need, board, tiles))
    <= count_in_cell(needs, size, 32 * first + second)
      + count_in_cell(needs, size, 32 * first + all_but_one)
      + (if second > first { count_in_cell(needs, size, 32 * second + all_but_one) } else { 0 })
      + count_fewer(needs, size, first, last)

  if needs.last() is some(need) {
    due_words_have_cells(context, needs[..needs.size - 1], board, tiles, last)
    if is_open(need, tiles) { open_word_has_cell(need, tiles, last) }
  }
}

// No grid whose rack goes on with a tile of this rank is above the limit.
spec fn Rack.loses(self, context: Context, rank: Int, limit: Int) -> Bool {
  opaque
  every deal: Deal {
    if @goes_on(context, rank, deal) { score_of(context.words, deal.board) <= limit }
  }
}

proof fn other_ranks_are_empty(context: Context, rack: Rack, limit: Int) {
  require rack.is_tidy(context)
  claim every rank in 0..64 {
    rack.last_rank <= rank <= context.by_rank.size or rack.loses(context, rank, limit)
  }
}

proof fn rank_loses(
  context: Context,
  rack: Rack,
  rank: Int,
  counts: [u32; 32 * 32],
  later_all: [u32; 32],
  most: Int,
  limit: Int,
) {
  spec (to_come, last) = (context.size - rack.size, context.by_rank.size)

  require rack.can_take(context, rank),
    every cell in 0..32 * 32 { counts[cell] == count_in_cell(rack.needs, to_come, cell) }
  require every later in rank + 1..last + 1 { later_all[later] == counts[32 * later + all_but_one] }
  require every next in 0..all_but_one { counts[32 * rank + next] + later_all[next] <= most }
  require rack.made.size
      + counts[32 * rank + all_but_one]
      + count_fewer(rack.needs, to_come, rank, last)
      + most
    <= limit

  claim rack.loses(context, rank, limit)

  prove every deal: Deal {
    if rack.goes_on(context, rank, deal) { score_of(context.words, deal.board) <= limit }
  } by {
    tiles = deal.ranks[rack.size..]
    prove tiles.size == to_come
      and are_ascending(tiles)
      and every each in tiles { 1 <= each <= last }

    due_words_have_cells(context, rack.needs, deal.board, tiles, last)
  }
}
