// The theme words that a grid has to spell, and the banned words that it mustn't.
//
// The walks here work on families, so that one test can rule out many grids. A square is fixed if
// it allows only one letter, and a grid is a family whose squares are all fixed.
part proofs/fit

import ./bit_set { has_bit }
import ./family { Family }
import ./grid { Grid, Letter, Word, alphabet_size }
import ./mirror
import ./placement
import ./rules { Path, is_path, leads_to, spells, traces }
import ./scorer { Scorer }
import ./shape { Shape, Square, Squares, max_squares }
import ./trie { Node, Trie }
import ./word_list { WordList }

// They're for grids of one shape. `are_given` is false if the user gave neither option.
pub type Demands {
  pub readonly outline: Shape,
  pub readonly are_given: Bool,
  pub readonly theme: List<List<Letter>>,
  pub readonly banned: Trie,
  // For each letter, it has the most times that one theme word uses it.
  pub readonly letter_counts: [Int; alphabet_size],
  neighbors: [Squares; max_squares],
}
  claim @outline.has_neighbors(@neighbors)
  claim @are_given or (@theme.is_empty() and every word: Word { not @banned.has(word.letters) })
  claim are_reached(@letter_counts, @theme)

// A grid fits if it spells every theme word and no banned word.
pub spec fn Demands.fit(self, board: Grid) -> Bool {
  opaque
  every word in @theme { spells(board, word) } and not @ban(board)
}

pub spec fn Demands.ban(self, board: Grid) -> Bool {
  opaque
  any word: Word { @banned.has(word.letters) and spells(board, word.letters) }
}

// No member of the family fits.
pub spec fn Demands.exclude(self, members: Family) -> Bool {
  every board: Grid {
    if members.has(board) { not @fit(board) }
  }
}

pub fn Demands.new(outline: Shape, take theme: List<List<Letter>>, banned: WordList) -> Demands {
  claim result.outline == outline and result.are_given and result.theme == old theme
  claim every word: Word { result.banned.has(word.letters) == banned.has(word.letters) }

  Demands {
    outline,
    are_given: true,
    letter_counts: most_uses(theme),
    theme,
    banned: Trie.new(banned, _ => true),
    neighbors: outline.neighbor_table(),
  }
}

fn most_uses(theme: [List<Letter>]) -> [Int; alphabet_size] {
  claim are_reached(result, theme)

  var counts = [0; alphabet_size]
  for word in theme {
    for letter in 0..alphabet_size {
      counts[letter] = max(counts[letter], word.count(other => other == letter))
    }
  }

  counts
}

pub fn Demands.nothing(outline: Shape) -> Demands {
  claim result.outline == outline and not result.are_given

  Demands {
    outline,
    are_given: false,
    theme: [],
    banned: Trie.new(WordList.parse(""), _ => false),
    letter_counts: [0; alphabet_size],
    neighbors: outline.neighbor_table(),
  }
}

pub fn Demands.without_theme(self) -> Demands {
  claim result.outline == @outline
  claim every board: Grid {
    if @fit(board) { result.fit(board) }
  }

  Demands { ..self, theme: [], letter_counts: [0; alphabet_size] }
}

pub fn Demands.are_met_by(self, board: Grid) -> Bool {
  require board.shape == @outline
  claim result == @fit(board)

  if not @are_given { return true }
  var steps = 0
  @theme.all(word => @first_path(word, board) is not none)
    and not @force_banned(Family.of(board), 0, edit steps)
}

// Returns a word's first path in the order of the squares, without looking for the others.
pub fn Demands.first_path(self, word: [Letter], board: Grid) -> List<Square>? {
  require board.shape == @outline
  claim if result is some(path) { traces(board, path, word) } else { not spells(board, word) }

  // A grid with one A too few for a word of many As has a great many paths that nearly spell it.
  alone = Family.of(board)
  if not alone.room().has_letters_for(word) { return none }
  if @lead_for(word, alone, 0) is some(:spelled(path)) { path } else { none }
}

// Counts the theme's gaps and the banned words, which `bans` has to be the scorer of. That's 0 just
// when the grid fits.
pub inline fn Demands.fault_count(self, board: Grid, edit bans: Scorer) -> Size {
  if not @are_given { return 0 }
  count = @gap_count(board) + bans.score(board)
  if count > 0 { count } else { Int(not @are_met_by(board)) }
}

// Says roughly how far a grid is from spelling the theme, which guides a search back to it. Each
// word is cut into as few pieces as it takes to find them all. A piece may reuse a square here.
pub fn Demands.gap_count(self, board: Grid) -> Size {
  var holding = [u64(0); alphabet_size], count = 0
  for square, letter in board.letters { holding[letter] |= shape.only(square) }
  for letter, wanted in @letter_counts { count += max(wanted - holding[letter].count_ones(), 0) }
  for word in @theme {
    var reach = u64.max_value()
    for letter in word {
      ends = holding[letter] & reach
      count += Int(ends == 0)
      reach = @around(if ends == 0 { holding[letter] } else { ends })
    }
  }

  count
}

// How far a family's fixed squares go toward spelling a word.
pub type Lead = spelled(List<Square>) | started(Start)

// The fixed squares spell all but the last few letters, the first of which could be in any of these
// open squares.
pub data Start { letters_left: Size, squares: Squares }

// Returns the word's first path through fixed squares, or else its longest start that could be
// finished. Returns none only if no member spells it.
pub fn Demands.lead_for(self, word: [Letter], members: Family, open: Squares) -> Lead? {
  require members.shape == @outline
  claim every board: Grid {
    if result is none and members.has(board) { not spells(board, word) }
  }

  claim if result is some(:spelled(path)) { can_trace(members, path, word) }
  claim open != 0 or result is not some(:started(_))

  if word.size > max_squares {
    proof long_word_is_not_spelled(word)
    return none
  }

  // A letter's place has to touch one of the next letter's.
  var places = [u64(0); max_squares], reach = u64.max_value()
  for at, letter in reverse word {
    invariant are_places(members, word, places, reach, at)

    spec (places_before, reach_before) = (places, reach)
    places[at] = placement.squares_allowing(members, letter) & reach
    reach = @around(places[at])
    proof place_is_added(members, word, places_before, reach_before, at, places, reach)
  }

  @follow(places[..word.size], open, u64.max_value(), 0)
}

fn Demands.around(self, squares: Squares) -> Squares {
  claim is_around(@outline, squares, result)

  var found: Squares = 0, left = squares
  while left != 0 {
    proof one_more_is_around(@outline, @neighbors, squares, left, found)
    found |= @neighbors[left.trailing_zeros()]
    left &= left - 1
  }

  found
}

// `places` has the squares that each of the remaining letters could be in.
fn Demands.follow(
  self,
  places: [Squares],
  open: Squares,
  reach: Squares,
  visited: Squares,
) -> Lead? {
  proved require are_inside(@outline, places)
  claim if result is some(:spelled(path)) { goes_through(@outline, path, places, reach, visited) }
  claim every path: Path {
    result is not none or not goes_through(@outline, path.squares, places, reach, visited)
  }

  claim open != 0 or result is not some(:started(_))

  if places.is_empty() { return :spelled([]) }
  next = places[0] & reach & ~visited
  var best: Start? = none, untried = next & ~open
  if next & open != 0 {
    best = Start { letters_left: places.size, squares: next & open }
  }

  while untried != 0 {
    invariant untried & ~next == 0 and (open != 0 or best is none)
    invariant best is not none or only_start_in(@outline, places, reach, visited, untried)

    square: Square = untried.trailing_zeros()
    proof paths_from_lowest(@outline, @neighbors, places, reach, visited, untried)
    untried &= untried - 1
    match @follow(places[1..], open, @neighbors[square], visited | shape.only(square)) {
      some(:spelled(rest)) => return :spelled([square] + rest)
      some(:started(start)) => {
        if best is not some(other) or start.letters_left < other.letters_left { best = start }
      }
      none => {}
    }
  }

  :started(try best)
}

// Says whether the fixed squares spell a banned word. Adds the squares that it tried to `steps`.
pub fn Demands.force_banned(self, members: Family, open: Squares, edit steps: Int) -> Bool {
  proved require members.shape == @outline and members.is_fixed_outside(open)
  claim every board: Grid {
    if members.has(board) and (result or open == 0) { result == @ban(board) }
  } by {
    walk_finds_bans(self, board, open)
  }

  @reach_banned(members, @banned.root(), u64.max_value(), open, edit steps)
}

fn Demands.reach_banned(
  self,
  members: Family,
  node: Node,
  reach: Squares,
  visited: Squares,
  edit steps: Int,
) -> Bool {
  proved require members.shape == @outline and members.is_fixed_outside(visited)
  claim every board: Grid {
    if members.has(board) { result == ends_word(@banned, board, node, reach, visited) }
  }

  var untried = reach & ~visited
  proof visited_are_skipped(@banned, members, node, reach, visited)
  while untried != 0 {
    invariant are_alike(@banned, members, node, reach, untried, visited)

    square = untried.trailing_zeros()
    proof lowest_is_walked(self, members, node, untried, visited)
    untried &= untried - 1
    steps += 1
    letter = Letter((members.allowed.get(square) else continue).trailing_zeros())
    if not node.has(letter) { continue }
    child = @banned.nodes[node.child(letter)]
    if child.is_word()
        or @reach_banned(
          members,
          child,
          @neighbors[square],
          visited | shape.only(square),
          edit steps,
        ) {
      return true
    }
  }

  false
}

// Builds a tree of the words that a member that fits might spell. Leaving out those with a banned
// word inside them makes the bounds tighter.
pub fn Demands.possible_words(self, members: Family, list: WordList) -> Trie {
  // So a member that fits scores just what it would with the whole list.
  claim every board: Grid {
    every word: Word {
      if members.has(board) and @fit(board) and spells(board, word.letters) {
        result.has(word.letters) == list.has(word.letters)
      }
    }
  }

  if @banned.word_count == 0 { return members.possible_words(list) }
  room = members.room()
  Trie.new(list, word => room.has_letters_for(word) and @banned_within(word) is none)
}

// Returns a banned word that this one contains, forwards or backwards.
pub fn Demands.banned_within(self, word: [Letter]) -> List<Letter>? {
  claim every board: Grid {
    if result is not none and spells(board, word) { @ban(board) }
  } by {
    if spells(board, word) { rules.word_is_spelled_backwards(board, word) }
  }

  @banned_part(word) else @banned_part(word.reversed())
}

fn Demands.banned_part(self, word: [Letter]) -> List<Letter>? {
  claim never panics
  claim every board: Grid {
    if result is not none and spells(board, word) { @ban(board) }
  }

  for start in 0..word.size {
    var node = @banned.root()
    for at in start..word.size {
      invariant @banned.node_of(word[start..at]) >= 0
        and node == @banned.nodes[@banned.node_of(word[start..at])]

      if not node.has(word[at]) { break }
      proof trie.child_exists(@banned, @banned.node_of(word[start..at]), word[at])
      node = @banned.nodes[node.child(word[at])]
      if node.is_word() {
        proof part_is_banned(self, word, start, at + 1)
        return copy word[start..at + 1]
      }
    }
  }

  none
}
