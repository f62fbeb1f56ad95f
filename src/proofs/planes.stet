// What the arranger's table of sets says of real words, and why one of the planes suits any path.
part of arrange

// Returns the lowest tile that has a letter.
spec fn first_of(tiles: [Letter], letter: Letter) -> Int {
  opaque

  claim 0 <= result <= tiles.size and (result == tiles.size or tiles[result] == letter)
  claim every tile in 0..result { tiles[tile] != letter }

  tiles.find_where(each => each == letter) else tiles.size
}

spec fn are_alike(tiles: [Letter], letter: Letter, alike: u32) -> Bool {
  every tile in 0..64 { has_bit(alike, tile) == (tiles.get(tile) == letter) }
}

// Counts the tiles up to and including this one that have its letter.
spec fn choices_at(tiles: [Letter], tile: Int) -> Int {
  claim 1 <= result <= max(tile + 1, 1)

  if 0 <= tile < tiles.size { 1 + tile - first_of(tiles, tiles[tile]) } else { 1 }
}

spec fn tile_code(tiles: [Letter], tile: Int) -> Int {
  1 + (tiles.get(tile) else 0) + 32 * min(choices_at(tiles, tile) - 1, 3)
}

spec fn orders_of(tiles: [Letter], end: Int) -> Int {
  decreases end
  claim result >= 1

  if end <= 0 { 1 } else { orders_of(tiles, end - 1) * choices_at(tiles, end - 1) }
}

proof fn first_is_lowest(tiles: [Letter], tile: Int, alike: u32) {
  require 0 <= tile < tiles.size <= max_tiles, are_alike(tiles, tiles[tile], alike)
  claim alike.trailing_zeros() == first_of(tiles, tiles[tile]) <= tile
}

spec fn roles_of(tiles: [Letter], plane: Int, end: Int) -> [Int] {
  opaque

  decreases end
  claim result.size == max_tiles and every role in result { 0 <= role < max_tiles }

  if end <= 0 or end > max_tiles or plane < 0 { return range_list(0, max_tiles) }
  digit = plane / orders_of(tiles, end - 1) % choices_at(tiles, end - 1)
  roles_of(tiles, plane, end - 1).swapped(end - 1, end - 1 - digit)
}

proof fn roles_take_a_digit(tiles: [Letter], plane: Int, tile: Int) {
  spec digits = plane / orders_of(tiles, tile)

  require 0 <= tile < max_tiles, plane >= 0

  claim digits >= 0 and plane / orders_of(tiles, tile + 1) == digits / choices_at(tiles, tile)
  claim roles_of(tiles, plane, tile + 1)
    == roles_of(tiles, plane, tile).swapped(tile, tile - digits % choices_at(tiles, tile))
}

proof fn later_digits_are_ignored(tiles: [Letter], plane: Int, end: Int, extra: Int) {
  require 0 <= end <= max_tiles, plane >= 0, extra >= 0
  decreases end
  claim roles_of(tiles, plane + orders_of(tiles, end) * extra, end) == roles_of(tiles, plane, end)

  if end > 0 {
    (count, choices) = (orders_of(tiles, end - 1), choices_at(tiles, end - 1))
    later_digits_are_ignored(tiles, plane, end - 1, choices * extra)
    multiple_is_added(plane, count, choices * extra)
  }
}

proof fn multiple_is_added(number: Int, divisor: Int, times: Int) {
  require number >= 0, divisor > 0, times >= 0
  claim number / divisor >= 0
  claim (number + divisor * times) / divisor == number / divisor + times
    and (number + divisor * times) % divisor == number % divisor
}

// Says whether the roles reorder the tiles before `end`, each among those with its letter.
spec fn is_shuffle(tiles: [Letter], roles: [Int], end: Int) -> Bool {
  roles.size == max_tiles
    and end <= tiles.size <= max_tiles
    and roles.all_distinct(role => role)
    and every tile, role in roles {
      if tile < end { 0 <= role < end and tiles[role] == tiles[tile] } else { role == tile }
    }
}

// Returns the tile that has a role.
spec fn holder_of(roles: [Int], role: Int) -> Int { roles.find_where(each => each == role) else 0 }

proof fn role_is_held(tiles: [Letter], roles: [Int], end: Int, role: Int) {
  require is_shuffle(tiles, roles, end), 0 <= role < end
  claim 0 <= holder_of(roles, role) < end and roles[holder_of(roles, role)] == role

  pigeonhole_in_range(roles, each => each, 0, max_tiles)
}

proof fn swap_is_shuffle(tiles: [Letter], roles: [Int], end: Int, a: Int, b: Int) {
  require is_shuffle(tiles, roles, end), 0 <= a < end, 0 <= b < end, tiles[a] == tiles[b]
  claim is_shuffle(tiles, roles.swapped(a, b), end)
}

proof fn shuffle_has_a_plane(tiles: [Letter], roles: [Int], end: Int) {
  require is_shuffle(tiles, roles, end), end >= 0
  decreases end
  claim any plane in 0..orders_of(tiles, end) { roles_of(tiles, plane, end) == roles }

  if end == 0 {} else {
    (tile, holder) = (end - 1, holder_of(roles, end - 1))
    role_is_held(tiles, roles, end, tile)
    fewer = roles.swapped(tile, holder)
    shuffle_has_a_plane(tiles, fewer, tile)
    if range_list(0, orders_of(tiles, tile))
          .first_where(plane => roles_of(tiles, plane, tile) == fewer)
        is some(plane) {
      digit_is_added(tiles, plane, tile, tile - holder)
    }
  }
}

proof fn digit_is_added(tiles: [Letter], plane: Int, tile: Int, digit: Int) {
  spec larger = plane + orders_of(tiles, tile) * digit

  require 0 <= tile < max_tiles,
    0 <= plane < orders_of(tiles, tile),
    0 <= digit < choices_at(tiles, tile)

  claim 0 <= larger < orders_of(tiles, tile + 1)
  claim roles_of(tiles, larger, tile + 1)
    == roles_of(tiles, plane, tile).swapped(tile, tile - digit)

  division_is_unique(larger, orders_of(tiles, tile), digit, plane)
  later_digits_are_ignored(tiles, plane, tile, digit)
}

proof fn group_is_unbroken(tiles: [Letter], tile: Int) {
  require are_grouped(tiles), 0 <= tile < tiles.size
  decreases tile
  claim every other in first_of(tiles, tiles[tile])..tile { tiles[other] == tiles[tile] }

  if first_of(tiles, tiles[tile]) < tile { group_is_unbroken(tiles, tile - 1) }
}

// Returns the tile that stands for one of a word's letters: the first for its first A, and so on.
spec fn role_at(tiles: [Letter], word: [Letter], position: Int) -> Int {
  first_of(tiles, word.get(position) else 0) + times_before(word, position)
}

// `used` has the tile of each of the word's letters. Those before `end` have been given their
// roles.
spec fn is_cast(tiles: [Letter], word: [Letter], used: [Int], roles: [Int], end: Int) -> Bool {
  is_shuffle(tiles, roles, tiles.size)
    and 0 <= end <= min(word.size, used.size)
    and every position in 0..end { roles.get(used[position]) == role_at(tiles, word, position) }
    and every tile, letter in tiles {
      used[..end].has(tile)
        == (roles[tile] < first_of(tiles, letter) + word[..end].count_of(letter))
    }
}

proof fn one_more_is_cast(tiles: [Letter], word: [Letter], used: [Int], roles: [Int], end: Int) {
  require are_grouped(tiles),
    rules.picks(tiles, used, word),
    is_cast(tiles, word, used, roles, end),
    end < word.size
  claim any next: Order { is_cast(tiles, word, used, next.tiles, end + 1) }

  (tile, letter, role) = (used[end], word[end], role_at(tiles, word, end))
  prove not used[..end].has(tile) and tiles[tile] == letter
  prove role <= roles[tile]
  holder = holder_of(roles, role)
  role_is_held(tiles, roles, tiles.size, role)
  swap_is_shuffle(tiles, roles, tiles.size, tile, holder)
  prove used[..end + 1] == used[..end] + [tile] and word[..end + 1] == word[..end] + [letter]
}

proof fn word_is_cast(tiles: [Letter], word: [Letter], used: [Int], end: Int) {
  require are_grouped(tiles),
    rules.picks(tiles, used, word),
    0 <= end <= word.size,
    tiles.size <= max_tiles
  decreases end
  claim any roles: Order { is_cast(tiles, word, used, roles.tiles, end) }

  if end == 0 {
    prove is_cast(tiles, word, used, Order { tiles: range_list(0, max_tiles) }.tiles, 0)
  } else {
    word_is_cast(tiles, word, used, end - 1)
    prove every roles: Order {
      if is_cast(tiles, word, used, roles.tiles, end - 1) {
        any next: Order { is_cast(tiles, word, used, next.tiles, end) }
      }
    } by {
      one_more_is_cast(tiles, word, used, roles.tiles, end - 1)
    }
  }
}

proof fn orders_grow(tiles: [Letter], end: Int, later: Int) {
  require 0 <= end <= later
  decreases later
  claim orders_of(tiles, end) <= orders_of(tiles, later)

  if end < later { orders_grow(tiles, end, later - 1) }
}

// Five tiles with one letter have more orders than there can be planes.
proof fn groups_are_small(tiles: [Letter], tile: Int) {
  require are_grouped(tiles), 0 <= tile < tiles.size, orders_of(tiles, tiles.size) <= max_planes
  claim choices_at(tiles, tile) <= 4

  if choices_at(tiles, tile) > 4 {
    group_is_unbroken(tiles, tile)
    first = first_of(tiles, tiles[tile])
    prove orders_of(tiles, first + 3) >= 3
    orders_grow(tiles, first + 5, tiles.size)
  }
}

// Says whether a word has two codes next to each other.
spec fn joins(coded: Coded, a: Int, b: Int) -> Bool {
  opaque
  any next in 1..max_tiles {
    (code_at(coded, next - 1) == a and code_at(coded, next) == b)
      or (code_at(coded, next - 1) == b and code_at(coded, next) == a)
  }
}

spec fn are_having(
  having: [[Block; max_tiles]; max_tiles],
  words: [Coded; block_size],
  codes: [u8; max_tiles],
) -> Bool {
  every position: Index {
    every tile: Index {
      every part in 0..8 {
        every bit in 0..64 {
          not has_bit(having[position][tile][part], bit)
            or code_at(words[64 * part + bit], position) == codes[tile]
        }
      }
    }
  }
}

spec fn are_joined(set: Block, words: [Coded; block_size], a: Int, b: Int) -> Bool {
  opaque
  every part in 0..8 {
    every bit in 0..64 {
      not has_bit(set[part], bit) or joins(words[64 * part + bit], a, b)
    }
  }
}

spec fn are_pairs(
  pairs: [[Block; max_tiles]; max_tiles],
  words: [Coded; block_size],
  codes: [u8; max_tiles],
) -> Bool {
  every a: Index {
    every b: Index { are_joined(pairs[a][b], words, codes[a], codes[b]) }
  }
}

proof fn words_are_joined(
  having: [[Block; max_tiles]; max_tiles],
  words: [Coded; block_size],
  codes: [u8; max_tiles],
  a: Index,
  b: Index,
  next: Index,
  before: Block,
  after: Block,
) {
  require next >= 1, are_having(having, words, codes), are_joined(before, words, codes[a], codes[b])
  require every i in 0..8 {
    after[i]
      == before[i]
        | ((having[next - 1][a][i] & having[next][b][i])
          | (having[next - 1][b][i] & having[next][a][i]))
  }

  claim are_joined(after, words, codes[a], codes[b])

  unfold are_joined(before, words, codes[a], codes[b])
  prove every part in 0..8 {
    every bit in 0..64 {
      not has_bit(after[part], bit) or joins(words[64 * part + bit], codes[a], codes[b])
    }
  } by {
    prove has_bit(before[part], bit)
      or (has_bit(having[next - 1][a][part], bit) and has_bit(having[next][b][part], bit))
      or (has_bit(having[next - 1][b][part], bit) and has_bit(having[next][a][part], bit))
    unfold joins(words[64 * part + bit], codes[a], codes[b])
  }
}

proof fn joining_is_mutual(set: Block, words: [Coded; block_size], a: Int, b: Int) {
  require are_joined(set, words, a, b)
  claim are_joined(set, words, b, a)
}

spec fn Arranger.is_refilled(self, earlier: Arranger) -> Bool {
  @table() == Table { ..earlier.table(), needing: @needing }
    and @plan == earlier.plan
    and @lost == earlier.lost
}

// A word is only in a pair's set if it has the codes of their roles next to each other.
spec fn is_filled(
  sets: [Block; max_tiles],
  tiles: [Letter],
  words: [Coded],
  codes: [u8; max_tiles],
  block: Int,
  plane: Int,
  a: Index,
) -> Bool {
  opaque
  roles = roles_of(tiles, plane, tiles.size)
  every b in 0..min(tiles.size, max_tiles) {
    every part in 0..8 {
      every bit in 0..64 {
        not has_bit(sets[b][part], bit)
          or joins(
            words.get(block * block_size + 64 * part + bit) else 0,
            codes[roles[a]],
            codes[roles[b]],
          )
      }
    }
  }
}

spec fn are_filled(
  needing: [[Block; max_tiles]],
  tiles: [Letter],
  words: [Coded],
  codes: [u8; max_tiles],
  plane_count: Int,
  end: Int,
) -> Bool {
  opaque
  plane_count >= 1 and every at in 0..end {
    every a in 0..min(tiles.size, max_tiles) {
      needing.get(at * max_tiles + a) is some(sets)
        and is_filled(sets, tiles, words, codes, at / plane_count, at % plane_count, a)
    }
  }
}

proof fn plane_is_filled(
  before: [[Block; max_tiles]],
  after: [[Block; max_tiles]],
  tiles: [Letter],
  words: [Coded],
  codes: [u8; max_tiles],
  plane_count: Int,
  block: Int,
  plane: Int,
  padded: [Coded; block_size],
  pairs: [[Block; max_tiles]; max_tiles],
  role: [Index; max_tiles],
) {
  spec at = block * plane_count + plane

  require block >= 0,
    0 <= plane < plane_count,
    tiles.size <= max_tiles,
    are_filled(before, tiles, words, codes, plane_count, at)
  require after.size == before.size,
    every i in 0..min(at * max_tiles, before.size) { after[i] == before[i] }
  require every i in 0..block_size { padded[i] == (words.get(block * block_size + i) else 0) }
  require are_pairs(pairs, padded, codes),
    every tile: Index { role[tile] == roles_of(tiles, plane, tiles.size)[tile] }
  require every a in 0..tiles.size {
    after.get(at * max_tiles + a) is some(sets)
      and every b in 0..tiles.size { sets[b] == pairs[role[a]][role[b]] }
  }

  claim are_filled(after, tiles, words, codes, plane_count, at + 1)

  prove every a in 0..tiles.size {
    is_filled(after[at * max_tiles + a], tiles, words, codes, block, plane, a)
  } by {
    prove every b in 0..tiles.size {
      every part in 0..8 {
        every bit in 0..64 {
          not has_bit(after[at * max_tiles + a][b][part], bit)
            or joins(padded[64 * part + bit], codes[role[a]], codes[role[b]])
        }
      }
    } by {
      unfold are_joined(pairs[role[a]][role[b]], padded, codes[role[a]], codes[role[b]])
    }
  }
}
