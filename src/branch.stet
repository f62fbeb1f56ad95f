// Branch and bound within one family whose placements fit in memory. It gives the open squares
// letters in turn, and drops each branch whose bound can't win a place on the leaderboard.
import big { Nat }
import ./bound { Node, Tree }
import ./family { Family }
import ./grid { Grid, Letter, Letters }
import ./leaderboard { Entry, Leaderboard }
import ./placement { Placements }
import ./scorer { Scorer }
import ./tally { Tally }
import ./trie { Trie }

// Each of a family's grids is either in the tally or in one of the unfinished families. `finds` has
// those that won a place.
pub data Outcome { finds: List<Entry> = [], tally: Tally = Tally {}, unfinished: List<Family> = [] }

// These affect the time and the memory that a search takes, and never the scores that it finds.
pub data Limits {
  max_steps: Size = 4_000_000,  // A family with more paths than this is divided.
  max_tries: Size = 400_000,    // After about this many tries of a letter, the rest is given back.
  rebuild_size: Size = 1500,    // A branch with more grids than this doesn't get a new tree.
}

// A tree counts a word once for each of its placements, so it overrates grids that repeat letters.
// A new tree, for a branch alone, no longer tells apart paths that only differ in settled squares.
// It costs as much as scoring dozens of grids, so it's kept for small branches whose bounds are at
// least this far above the score to beat.
const rebuild_margin_percent = 8

// Other work is counted in tries too, at these rough rates.
const scored_words_per_try = 64
const placements_per_try = 8

// A family that's being searched with a tree of its own.
type Piece {
  members: Family,
  word_count: Size,
  tree: Tree,
  // This is how many squares are open in the branches that may get a new tree.
  rebuild_level: Size?,
  dropped: List<Size>,  // Item n counts the dropped branches that had n squares still open.
}

type Descent {
  words: read Trie,
  counter: Scorer,
  leaders: Leaderboard,
  board: Grid,  // It has the letters of the squares that are settled.
  limits: Limits,
  tries_left: Int,
  scored_count: Size = 0,
  contender_count: Size = 0,  // These are the scored grids that were above the score to beat.
  ruled_out: Nat = Nat.zero(),
  finds: List<Entry> = [],
  unfinished: List<Family> = [],
}

// `found` has the family's placements. When its tries run out, this gives back the rest as smaller
// families, so that no core is kept busy for long.
pub fn explore(
  words: Trie,
  members: Family,
  take found: Placements,
  leaders: Leaderboard,
  limits: Limits,
) -> Outcome {
  var descent = Descent {
    words,
    counter: Scorer.new(words),
    leaders,
    board: members.first_member(),
    limits,
    tries_left: limits.max_tries,
  }

  descent.search_piece(members, found)
  tally = Tally { scored: Nat.from_u64(u64(descent.scored_count)), ruled_out: descent.ruled_out }
  Outcome { finds: descent.finds, tally, unfinished: descent.unfinished }
}

fn Descent.search_piece(edit self, members: Family, take found: Placements) {
  letter_counts = found.fields.map(field => members.allowed[field.square].count_ones())
  var piece = Piece {
    members,
    word_count: found.word_count,
    tree: Tree.new(found),
    rebuild_level: rebuild_level(letter_counts, @limits.rebuild_size),
    dropped: List.filled(letter_counts.size, 0),
  }

  root = piece.tree.root
  @descend(edit piece, root, letter_counts.size)

  var branch_size = Nat.from_u64(1)
  for open, count in piece.dropped {
    @ruled_out = @ruled_out.add(branch_size.mul(Nat.from_u64(u64(count))))
    branch_size = branch_size.mul(Nat.from_u64(u64(letter_counts[open])))
  }
}

// Returns the most fields that a branch can have open and still be small enough for a new tree, or
// none if the whole family is that small.
fn rebuild_level(letter_counts: [Int], rebuild_size: Size) -> Size? {
  var branch_size = 1
  for open, count in letter_counts {
    branch_size *= count
    if branch_size > rebuild_size { return open }
  }

  none
}

// Deals with every grid that differs from `board` only in the lowest `open` fields. `sum` is the
// bound for those grids.
simd fn Descent.descend(edit self, edit piece: Piece, sum: Node, open: Size) {
  if open == 0 { return @score_board() }

  square = piece.tree.fields[open - 1].square
  (rest, choice) = piece.tree.cut(sum, open - 1)
  var letters: Letters = piece.members.allowed[square]
  var has_losing_letter = false  // No grid with one of the earlier letters here was a contender.
  for n in 0..letters.count_ones() {
    // Always trying one letter makes sure that what's given back is smaller.
    if n > 0 and @tries_left <= 0 { return @unfinished.push(@narrowed(piece, open, letters)) }
    @tries_left -= 1
    letter = Letter(letters.trailing_zeros())
    @board.letters[square] = letter
    letters &= letters - 1

    chosen = piece.tree.choose(choice, n)
    to_beat = @leaders.score_to_beat()
    contenders_before = @contender_count

    // If no word needs this letter here, any other letter would spell all the same words.
    is_outdone = has_losing_letter and chosen.bound == 0
    if is_outdone
        or piece.word_count <= to_beat
        or not piece.tree.is_total_above(rest, chosen, to_beat) {
      piece.dropped[open - 1] += 1
    } else if piece.rebuild_level == open - 1
        and piece.tree.is_total_above(rest, chosen, with_margin(to_beat)) {
      @rebuild(@narrowed(piece, open, u32(1) << letter))
    } else {
      size = piece.tree.size()
      total = piece.tree.add(rest, chosen)
      @descend(edit piece, total, open - 1)
      piece.tree.shrink_to(size)
    }

    // A branch is only left unfinished once the tries have run out, which ends this loop too.
    if @contender_count == contenders_before { has_losing_letter = true }
  }
}

fn with_margin(score: Int) -> Int { score + score * rebuild_margin_percent / 100 }

fn Descent.rebuild(edit self, members: Family) {
  found = placement.find_all(@words, members, @limits.max_steps)
    else panic("a branch is larger than its family")
  @tries_left -= found.sorted.size / placements_per_try
  @search_piece(members, found)
}

// The bound counts a word once for each of its placements, so even a single grid's can be too high.
fn Descent.score_board(edit self) {
  @scored_count += 1
  score = @counter.score(@board)
  @tries_left -= score / scored_words_per_try
  if score <= @leaders.score_to_beat() { return }
  @contender_count += 1

  // allow(slow-guard): Few grids are offered, and each should be checked against the family.
  if @leaders.offer(@board, score) { @finds.push(Entry { grid: @board, score }) }
}

// Returns the piece's grids that have the settled letters, and one of `letters` in the next square.
fn Descent.narrowed(self, piece: Piece, open: Size, letters: Letters) -> Family {
  var members = piece.members
  for field in piece.tree.fields[open..] {
    members.allowed[field.square] = u32(1) << @board.letters[field.square]
  }

  members.allowed[piece.tree.fields[open - 1].square] = letters
  members
}
