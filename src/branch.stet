// Branch and bound within one family whose placements fit in memory. It gives the open squares
// letters in turn, and drops each branch whose bound can't win a place on the leaderboard.
import big { Nat }
import ./bound { Node, Tree }
import ./family { Family }
import ./grid { Grid, Letter, Letters }
import ./leaderboard { Entry, Leaderboard }
import ./placement { Placements }
import ./scorer { Scorer }
import ./tally { Tally }
import ./trie { Trie }

// Each of a family's grids is either in the tally or in one of the unfinished families. `finds` has
// those that won a place.
pub data Outcome { finds: List<Entry> = [], tally: Tally = Tally {}, unfinished: List<Family> = [] }

// Scoring a grid takes about as long as this many tries of a letter.
const tries_per_score = 20

type Descent {
  members: read Family,
  word_count: Size,
  tree: Tree,
  counter: Scorer,
  leaders: Leaderboard,
  board: Grid,  // It has the letters of the squares that are settled.
  tries_left: Int,
  scored_count: Size,
  dropped: List<Size>,  // Item n counts the dropped branches that had n squares still open.
  finds: List<Entry> = [],
  unfinished: List<Family> = [],
}

// `found` has the family's placements. After about `max_tries` tries of a letter, this gives back
// the rest as smaller families, so that no core is kept busy for long.
pub fn explore(
  words: Trie,
  members: Family,
  take found: Placements,
  leaders: Leaderboard,
  max_tries: Size,
) -> Outcome {
  field_count = found.fields.size
  var descent = Descent {
    members,
    word_count: found.word_count,
    tree: Tree.new(found),
    counter: Scorer.new(words),
    leaders,
    board: members.first_member(),
    tries_left: max_tries,
    scored_count: 0,
    dropped: List.filled(field_count, 0),
  }

  descent.descend(descent.tree.root, field_count)
  Outcome { finds: descent.finds, tally: descent.tally(), unfinished: descent.unfinished }
}

// Deals with every grid that differs from `board` only in the lowest `open` fields. `sum` is the
// bound for those grids.
simd fn Descent.descend(edit self, sum: Node, open: Size) {
  if open == 0 { return @score_board() }

  square = @tree.fields[open - 1].square
  (rest, choice) = @tree.cut(sum, open - 1)
  var letters: Letters = @members.allowed[square]
  for n in 0..letters.count_ones() {
    // Always trying one letter makes sure that what's given back is smaller.
    if n > 0 and @tries_left <= 0 { return @give_back(open, letters) }
    @tries_left -= 1
    @board.letters[square] = Letter(letters.trailing_zeros())
    letters &= letters - 1

    chosen = @tree.choose(choice, n)
    to_beat = @leaders.score_to_beat()
    if @word_count > to_beat and @tree.is_total_above(rest, chosen, to_beat) {
      size = @tree.size()
      total = @tree.add(rest, chosen)
      @descend(total, open - 1)
      @tree.shrink_to(size)
    } else {
      @dropped[open - 1] += 1
    }
  }
}

// The bound counts a word once for each of its placements, so even a single grid's can be too high.
fn Descent.score_board(edit self) {
  @scored_count += 1
  @tries_left -= tries_per_score
  score = @counter.score(@board)
  if score > @leaders.score_to_beat() and @leaders.offer(@board, score) {
    @finds.push(Entry { grid: @board, score })
  }
}

// Gives back the grids that have the settled letters, and one of `letters` in the next square.
fn Descent.give_back(edit self, open: Size, letters: Letters) {
  var rest = copy @members
  for field in @tree.fields[open..] {
    rest.allowed[field.square] = u32(1) << @board.letters[field.square]
  }

  rest.allowed[@tree.fields[open - 1].square] = letters
  @unfinished.push(rest)
}

fn Descent.tally(self) -> Tally {
  var ruled_out = Nat.zero(), branch_size = Nat.from_u64(1)
  for open, count in @dropped {
    ruled_out = ruled_out.add(branch_size.mul(Nat.from_u64(u64(count))))
    choices = @members.allowed[@tree.fields[open].square]
    branch_size = branch_size.mul(Nat.from_u64(u64(choices.count_ones())))
  }

  Tally { scored: Nat.from_u64(u64(@scored_count)), ruled_out }
}
