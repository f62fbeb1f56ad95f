// Why a rack's words and needs take in every word that one of its grids spells.
part of rack

spec fn are_ranked(by_rank: [Letter], members: Family) -> Bool {
  by_rank.size <= alphabet_size
    and by_rank.all_distinct(letter => letter)
    and every choices in members.allowed {
      every letter: Letter { not grid.has_letter(choices, letter) or by_rank.has(letter) }
    }
}

spec fn Context.rank(self, letter: Letter) -> Int {
  opaque

  claim 0 <= result <= @by_rank.size and (result > 0) == @by_rank.has(letter)
  claim result == 0 or @by_rank[result - 1] == letter

  @by_rank.find_where(each => each == letter).map(index => index + 1) else 0
}

spec fn Context.ranks_of(self, letters: [Letter]) -> [Int] { letters.map(letter => @rank(letter)) }

// A member, with its letters' ranks in order.
spec data Deal { board: Grid, ranks: List<Int> }

spec fn are_ascending(ranks: [Int]) -> Bool {
  every j in 0..ranks.size {
    every i in 0..j { ranks[i] <= ranks[j] }
  }
}

spec fn Context.has(self, deal: Deal) -> Bool {
  opaque
  @members.has(deal.board)
    and deal.ranks.size == @size
    and are_ascending(deal.ranks)
    and every rank in deal.ranks { 1 <= rank <= @by_rank.size }
    and is_permutation(deal.ranks, @ranks_of(deal.board.letters))
}

spec fn Rack.holds(self, context: Context, deal: Deal) -> Bool {
  context.has(deal)
    and @size <= min(max_tiles, deal.ranks.size)
    and every i in 0..@size { deal.ranks[i] == context.rank(@tiles[i]) }
}

// Says whether the ranks that a word needs can be taken from these tiles, which are in order.
spec fn can_be_taken(ranks: Int, tiles: [Int]) -> Bool {
  decreases tiles.size

  if ranks <= 0 { return ranks == 0 }
  first = tiles.first() else return false
  if ranks % 32 == first {
    can_be_taken(ranks / 32, tiles[1..])
  } else {
    ranks % 32 > first and can_be_taken(ranks, tiles[1..])
  }
}

spec fn ranks_needed(need: Need) -> Int { Int(need & rank_bits) }

spec fn is_open(need: Need, tiles: [Int]) -> Bool {
  ranks_needed(need) > 0 and can_be_taken(ranks_needed(need), tiles)
}

spec fn Context.word_of(self, need: Need) -> Coded {
  @coded.get(Int(need >> (5 * max_tiles))) else 0
}

spec fn Context.words_of(self, needs: [Need]) -> [Coded] { needs.map(need => @word_of(need)) }

// Says whether the grid spells a word that the tiles to come would finish.
spec fn Context.is_due(self, need: Need, board: Grid, tiles: [Int]) -> Bool {
  opaque
  is_open(need, tiles) and is_spelled(board, @word_of(need))
}

spec fn Rack.limit_for(self, context: Context, deal: Deal) -> Int {
  to_come = deal.ranks[min(@size, deal.ranks.size)..]
  count_spelled(deal.board, @made) + @needs.count(need => context.is_due(need, deal.board, to_come))
}

spec fn Rack.is_tidy(self, context: Context) -> Bool {
  @size <= context.size
    and @last_rank == (if @size == 0 { 1 } else { context.rank(@tiles[@size - 1]) })
    and every j in 0..@size {
      context.rank(@tiles[j]) >= 1
        and every i in 0..j { context.rank(@tiles[i]) <= context.rank(@tiles[j]) }
    }
}

spec fn Rack.has_words(self, context: Context) -> Bool {
  opaque
  every deal: Deal {
    if @holds(context, deal) {
      score_of(context.words, deal.board) <= @limit_for(context, deal)
    }
  }
}

spec fn Rack.is_sound(self, context: Context) -> Bool { @is_tidy(context) and @has_words(context) }

spec data Listing { words: Trie, allowed: Letters, size: Int }

spec fn Listing.wants(self, word: [Letter]) -> Bool {
  @words.has(word)
    and word.size <= @size
    and every letter in word { grid.has_letter(@allowed, letter) }
}

// Each wanted word that goes on from a prefix has been listed, unless its next letter is `left`.
spec fn Listing.has_all(self, coded: [Coded], prefix: [Letter], left: Letters) -> Bool {
  opaque
  every word: Word {
    if @wants(word.letters)
        and prefix.size < word.letters.size
        and prefix.is_prefix_of(word.letters) {
      grid.has_letter(left, word.letters[prefix.size])
        or any each in coded { is_code(each, word.letters) }
    }
  }
}

proof fn code_is_placed(prefix: Coded, code: u8, depth: Int, position: Int) {
  require code < 128, 0 <= depth < max_tiles, 0 <= position < max_tiles, code_at(prefix, depth) == 0
  claim code_at(prefix | (u64(code) << (7 * depth)), position)
    == if position == depth { Int(code) } else { code_at(prefix, position) }
}

proof fn letter_is_coded(prefix: Coded, spelled: [Letter], letter: Letter, longer: Coded) {
  spec code = u8(1 + letter + 32 * min(spelled.count_of(letter), 3))

  require spelled.size < max_tiles,
    is_code(prefix, spelled),
    longer == prefix | (u64(code) << (7 * spelled.size))

  claim is_code(longer, spelled + [letter])

  unfold is_code(prefix, spelled)
  word = spelled + [letter]
  prove every position in 0..max_tiles {
    code_at(longer, position)
      == if position < word.size {
        1 + word[position] + 32 * min(arrange.times_before(word, position), 3)
      } else {
        0
      }
  } by {
    code_is_placed(prefix, code, spelled.size, position)
  }
}

proof fn next_letter_is_allowed(words: Trie, word: [Letter], prefix: [Letter]) {
  require words.has(word), prefix.size < word.size, prefix.is_prefix_of(word)
  claim words.nodes.get(words.node_of(prefix)) is some(node)
    and grid.has_letter(node.next_letters(), word[prefix.size])

  trie.start_has_node(words, word, prefix.size)
}

proof fn other_letters_start_nothing(
  listing: Listing,
  coded: [Coded],
  prefix: [Letter],
  letters: Letters,
) {
  require listing.words.nodes.get(listing.words.node_of(prefix)) is some(node)
    and letters == node.next_letters() & listing.allowed
  claim listing.has_all(coded, prefix, letters)

  prove every word: Word {
    if listing.wants(word.letters)
        and prefix.size < word.letters.size
        and prefix.is_prefix_of(word.letters) {
      grid.has_letter(letters, word.letters[prefix.size])
    }
  } by {
    next_letter_is_allowed(listing.words, word.letters, prefix)
  }
}

proof fn letter_is_listed(
  listing: Listing,
  before: [Coded],
  coded: [Coded],
  prefix: [Letter],
  was_left: Letters,
  left: Letters,
  letter: Letter,
  code: Coded,
) {
  spec longer = prefix + [letter]
  spec child = listing.words.nodes[listing.words.node_of(longer)]

  require listing.has_all(before, prefix, was_left),
    before.is_prefix_of(coded),
    listing.words.node_of(longer) >= 0
  require every other: Letter {
    grid.has_letter(left, other) == (grid.has_letter(was_left, other) and other != letter)
  }

  require is_code(code, longer), not child.is_word() or coded.has(code)
  require longer.size >= listing.size
    or child.next_letters() == 0
    or listing.has_all(coded, longer, 0)

  claim listing.has_all(coded, prefix, left)

  prove every word: Word {
    if listing.wants(word.letters)
        and prefix.size < word.letters.size
        and prefix.is_prefix_of(word.letters) {
      grid.has_letter(left, word.letters[prefix.size])
        or any each in coded { is_code(each, word.letters) }
    }
  } by {
    if word.letters[prefix.size] == letter {
      if word.letters.size == longer.size {} else {
        next_letter_is_allowed(listing.words, word.letters, longer)
      }
    }
  }
}

spec fn column(ranks: [row.Row; max_tiles], lane: row.Lane) -> [Int] {
  opaque

  claim result.size == max_tiles
    and every position, rank in result { rank == ranks[position][lane] }

  range_list(0, max_tiles).map(position => Int(ranks[position][lane]))
}

// Returns the rank of each of a word's letters, and then a 0 for each that it's short of.
spec fn ranks_in(coded: Coded, rank_of: [u32; 32]) -> [Int] {
  opaque

  claim result.size == max_tiles
    and every position, rank in result { rank == rank_of[code_at(coded, position) % 32] }

  range_list(0, max_tiles).map(position => Int(rank_of[code_at(coded, position) % 32]))
}

// The ranks up to `last` fall, apart from the one at `moving`, which may have further to go up.
spec fn is_sorted_from(ranks: [Int], unsorted: [Int], last: Int, moving: Int) -> Bool {
  opaque
  is_permutation(ranks, unsorted) and every j in 0..min(last + 1, ranks.size) {
    every i in 0..j { j == moving or ranks[i] >= ranks[j] }
  }
}

proof fn rank_moves_up(before: [Int], after: [Int], unsorted: [Int], last: Int, at: Int) {
  require is_sorted_from(before, unsorted, last, at + 1),
    0 <= at < last < before.size,
    after.size == before.size
  require after[at] == max(before[at], before[at + 1]),
    after[at + 1] == min(before[at], before[at + 1])
  require every i, rank in after { i == at or i == at + 1 or rank == before[i] }
  claim is_sorted_from(after, unsorted, last, at)

  prove after == if before[at] >= before[at + 1] { before } else { before.swapped(at, at + 1) }
}

spec fn power_of_32(count: Int) -> Int { 1 << (5 * count.clamp(0, max_tiles)) }

// Packs the ranks before `end` that aren't 0, with the last of them in the lowest bits.
spec fn packed(ranks: [Int], end: Int) -> Int {
  decreases end
  claim result >= 0

  if end <= 0 { return 0 }
  rank = ranks.get(end - 1) else 0
  if rank <= 0 { packed(ranks, end - 1) } else { 32 * packed(ranks, end - 1) + rank }
}

spec data Ranks { list: List<Int> }

spec fn is_need(need: Need, number: Int, coded: Coded, rank_of: [u32; 32]) -> Bool {
  opaque
  need >> (5 * max_tiles) == number and any ranks: Ranks {
    is_sorted_from(ranks.list, ranks_in(coded, rank_of), max_tiles - 1, 0)
      and ranks_needed(need) == packed(ranks.list, max_tiles)
  }
}

proof fn ranks_are_small(ranks: [Int], coded: Coded, rank_of: [u32; 32]) {
  require is_sorted_from(ranks, ranks_in(coded, rank_of), max_tiles - 1, 0),
    every rank in rank_of { rank < 32 }
  claim ranks.size == max_tiles and every rank in ranks { 0 <= rank < 32 }
  claim packed(ranks, max_tiles) <= rank_bits
  claim every j in 0..max_tiles {
    every i in 0..j { ranks[i] >= ranks[j] }
  }
}

proof fn packed_ranks_can_be_taken(ranks: [Int], end: Int, tiles: [Int]) {
  require 0 <= end <= ranks.size, are_ascending(tiles), every rank in ranks { 0 <= rank < 32 }
  require every j in 0..ranks.size {
    every i in 0..j { ranks[i] >= ranks[j] }
  }

  require every rank in 1..32 { ranks[..end].count_of(rank) <= tiles.count_of(rank) }
  decreases end + tiles.size
  claim can_be_taken(packed(ranks, end), tiles)

  if end == 0 { return }
  last = ranks[end - 1]
  prove every rank in 1..32 {
    ranks[..end].count_of(rank) == ranks[..end - 1].count_of(rank) + Int(rank == last)
  }

  if last == 0 {
    packed_ranks_can_be_taken(ranks, end - 1, tiles)
    return
  }

  count_of_positive(tiles, last)

  if last == tiles[0] {
    packed_ranks_can_be_taken(ranks, end - 1, tiles[1..])
  } else {
    packed_ranks_can_be_taken(ranks, end, tiles[1..])
  }
}

proof fn packed_has_a_rank(ranks: [Int], end: Int) {
  require 0 <= end <= ranks.size, any rank in ranks[..end] { rank > 0 }
  decreases end
  claim packed(ranks, end) > 0

  if ranks[end - 1] <= 0 { packed_has_a_rank(ranks, end - 1) }
}

proof fn ranks_are_counted(context: Context, letters: [Letter], rank: Int) {
  require rank >= 1
  decreases letters.size
  claim context.ranks_of(letters).count_of(rank)
    == if rank <= context.by_rank.size { letters.count_of(context.by_rank[rank - 1]) } else { 0 }

  if letters.last() is some(last) {
    earlier = letters[..letters.size - 1]
    ranks_are_counted(context, earlier, rank)
    prove letters == earlier + [last]
      and context.ranks_of(letters) == context.ranks_of(earlier) + [context.rank(last)]
  }
}

spec fn Context.has_table(self, rank_of: [u32; 32]) -> Bool {
  rank_of[0] == 0
    and every rank in rank_of { rank < 32 }
    and every index, letter in @by_rank { rank_of[1 + letter] == 1 + index }
}

proof fn word_has_allowed_letters(context: Context, board: Grid, word: [Letter]) {
  require context.members.has(board), spells(board, word)
  claim word.size <= context.size and is_made_from(word, board.letters)
  claim every letter in word {
    any choices in context.members.allowed { grid.has_letter(choices, letter) }
  } by {
    count_of_positive(board.letters, letter)
  }

  rules.word_is_made_from_grid(board, word)
}

proof fn word_has_ranks(context: Context, rank_of: [u32; 32], coded: Coded, word: [Letter]) {
  spec ranks = ranks_in(coded, rank_of)

  require context.has_table(rank_of),
    is_code(coded, word),
    every letter in word { context.rank(letter) > 0 }

  claim every rank in 1..32 {
    ranks.count_of(rank) == context.ranks_of(word).count_of(rank)
  }

  claim word.size == 0 or ranks[0] > 0

  prove ranks == context.ranks_of(word) + ranks[word.size..]
}

proof fn spelled_word_is_due(
  context: Context,
  rank_of: [u32; 32],
  deal: Deal,
  need: Need,
  number: Int,
  word: [Letter],
) {
  spec coded = context.coded[number]

  require context.has(deal), context.has_table(rank_of), 0 <= number < context.coded.size
  require is_need(need, number, coded, rank_of),
    is_code(coded, word),
    spells(deal.board, word),
    word.size > 0

  claim context.is_due(need, deal.board, deal.ranks)

  unfold context.has(deal)
  word_has_allowed_letters(context, deal.board, word)
  word_has_ranks(context, rank_of, coded, word)
  unsorted = ranks_in(coded, rank_of)
  prove every rank in 1..32 { unsorted.count_of(rank) <= deal.ranks.count_of(rank) } by {
    ranks_are_counted(context, word, rank)
  }

  prove every ranks: Ranks {
    if is_sorted_from(ranks.list, unsorted, max_tiles - 1, 0) {
      packed(ranks.list, max_tiles) > 0 and can_be_taken(packed(ranks.list, max_tiles), deal.ranks)
    }
  } by {
    sorted_ranks_can_be_taken(ranks.list, coded, rank_of, deal.ranks)
  }
}

proof fn sorted_ranks_can_be_taken(ranks: [Int], coded: Coded, rank_of: [u32; 32], tiles: [Int]) {
  spec unsorted = ranks_in(coded, rank_of)

  require is_sorted_from(ranks, unsorted, max_tiles - 1, 0),
    every rank in rank_of { rank < 32 },
    are_ascending(tiles)
  require unsorted[0] > 0, every rank in 1..32 { unsorted.count_of(rank) <= tiles.count_of(rank) }

  claim packed(ranks, max_tiles) > 0 and can_be_taken(packed(ranks, max_tiles), tiles)

  ranks_are_small(ranks, coded, rank_of)

  packed_has_a_rank(ranks, max_tiles)
  packed_ranks_can_be_taken(ranks, max_tiles, tiles)
}

spec fn Context.is_word_at(self, coded: Coded, node: Int) -> Bool {
  opaque
  any word: Word {
    is_code(coded, word.letters) and @words.node_of(word.letters) == node
  }
}

spec fn Context.has_needs(self, needs: [Need], rank_of: [u32; 32]) -> Bool {
  suits(@members)
    and @has_table(rank_of)
    and Listing { words: @words, allowed: @members.allowed[0], size: @size }.has_all(@coded, [], 0)
    and needs.size == @coded.size
    and every number, need in needs { is_need(need, number, @coded[number], rank_of) }
}

proof fn scoring_word_is_due(
  context: Context,
  needs: [Need],
  rank_of: [u32; 32],
  deal: Deal,
  word: [Letter],
) {
  require context.has_needs(needs, rank_of),
    context.has(deal),
    context.words.has(word),
    spells(deal.board, word)
  claim any need in needs {
    context.is_due(need, deal.board, deal.ranks)
      and context.is_word_at(context.word_of(need), context.words.node_of(word))
  }

  word_has_allowed_letters(context, deal.board, word)

  if context.coded.find_where(each => is_code(each, word)) is some(number) {
    spelled_word_is_due(context, rank_of, deal, needs[number], number, word)
  }
}

proof fn need_has_one_node(context: Context, coded: Coded, a: Int, b: Int) {
  require context.is_word_at(coded, a), context.is_word_at(coded, b)
  claim a == b

  prove every first: Word {
    every second: Word {
      if is_code(coded, first.letters) and is_code(coded, second.letters) {
        first.letters == second.letters
      }
    }
  } by {
    arrange.code_has_one_word(coded, first.letters, second.letters)
  }
}

spec fn Context.need_for(self, needs: [Need], node: Int) -> Need {
  needs.first_where(need => @is_word_at(@word_of(need), node)) else 0
}

proof fn scoring_words_are_due(context: Context, needs: [Need], rank_of: [u32; 32], deal: Deal) {
  require context.has_needs(needs, rank_of), context.has(deal)
  claim score_of(context.words, deal.board)
    <= needs.count(need => context.is_due(need, deal.board, deal.ranks))

  nodes = rules.scoring_nodes(context.words, deal.board)
  due = needs.filter(need => context.is_due(need, deal.board, deal.ranks))
  prove every node in nodes {
    any need in due { context.is_word_at(context.word_of(need), node) }
  } by {
    prove every word: Word {
      if context.words.has(word.letters) and spells(deal.board, word.letters) {
        any need in due {
          context.is_word_at(context.word_of(need), context.words.node_of(word.letters))
        }
      }
    } by {
      scoring_word_is_due(context, needs, rank_of, deal, word.letters)
    }
  }

  prove every i in 0..nodes.size {
    every j in 0..i {
      context.need_for(due, nodes[i]) != context.need_for(due, nodes[j])
    }
  } by {
    need_has_one_node(context, context.word_of(context.need_for(due, nodes[i])), nodes[i], nodes[j])
  }

  pigeonhole(nodes, node => context.need_for(due, node), due)
}

proof fn empty_rack_is_sound(context: Context, empty: Rack, rank_of: [u32; 32]) {
  require context.has_needs(empty.needs, rank_of), empty.size == 0, empty.last_rank == 1
  claim empty.is_sound(context)

  prove every deal: Deal {
    if empty.holds(context, deal) {
      score_of(context.words, deal.board) <= empty.limit_for(context, deal)
    }
  } by {
    scoring_words_are_due(context, empty.needs, rank_of, deal)
  }
}
