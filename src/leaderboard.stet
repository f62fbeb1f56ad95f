// The best grids that fit, of those that have been found in a family. Mirror images are one puzzle,
// so they share a place.
part proofs/leaderboard

import ./family { Family }
import ./fit { Demands }
import ./grid { Grid }
import ./mirror { Mirror, Turn, same_puzzle }

pub data Entry { grid: Grid, score: Size }

pub type Places = Int where it >= 1

pub type Leaderboard {
  pub readonly family: Family,
  pub readonly demands: Frozen<Demands>,
  pub readonly places: Places,
  pub readonly entries: List<Entry>,
  mirrors: List<Mirror>,
}
  // Every grid has an allowed letter in each square.
  claim every entry in @entries { @family.has(entry.grid) }

  // Every grid spells each theme word and no banned word.
  claim every entry in @entries { @demands.fit(entry.grid) }

  // The best come first.
  claim every i in 0..@entries.size {
    every j in 0..i { @entries[j].score >= @entries[i].score }
  }
  claim @entries.size <= @places

  // No puzzle has two places for one score.
  claim every entry in @entries { is_first_image(@family, entry.grid) }
  claim @entries.all_distinct(entry => entry)
  claim mirror.are_all_for(@mirrors, @family.shape)

  // A grid that has been settled stays so, whatever is offered later.
  claim every method { @includes(old self) }

// A grid is settled if it doesn't fit, if its puzzle has a place, or if all the places are taken
// and it beats none.
pub spec fn Leaderboard.settles(self, board: Grid, score: Int) -> Bool {
  opaque
  not @demands.fit(board)
    or (@entries.size == @places and every entry in @entries { score <= entry.score })
    or any entry in @entries { entry.score == score and same_puzzle(entry.grid, board) }
}

pub spec fn Leaderboard.includes(self, earlier: Leaderboard) -> Bool {
  opaque
  @family == earlier.family
    and @demands == earlier.demands
    and @places == earlier.places
    and @score_to_beat() >= earlier.score_to_beat()
    and every entry in earlier.entries { @settles(entry.grid, entry.score) }
}

// Says whether this could be a copy of `start` that has only been offered the `finds`.
pub spec fn Leaderboard.came_from(self, start: Leaderboard, finds: [Entry]) -> Bool {
  opaque
  @family == start.family
    and @demands == start.demands
    and @places == start.places
    and every entry in @entries {
      start.entries.has(entry) or any find in finds {
        find.score == entry.score and same_puzzle(entry.grid, find.grid)
      }
    }
}

spec fn is_first_image(members: Family, board: Grid) -> Bool {
  opaque
  every image: Grid {
    if same_puzzle(board, image) and members.has(image) { not image.letters < board.letters }
  }
}

pub fn Leaderboard.new(
  take members: Family,
  places: Places,
  take demands: Demands? = none,
) -> Leaderboard {
  claim result.family == old members and result.places == places
  claim if old demands is some(given) { result.demands == given }

  Leaderboard {
    mirrors: mirror.all_for(members.shape),
    demands: Frozen.of(demands else Demands.nothing(members.shape)),
    family: members,
    places,
    entries: [],
  }
}

// A grid needs more words than this to win a place. While a place is free, even 0 is enough.
pub fn Leaderboard.score_to_beat(self) -> Int {
  if @entries.size < @places { -1 } else { @entries[@places - 1].score }
}

// A grid that can win a place may be compared with every entry, or move them all. A search has to
// count that, or its rounds get longer with the number of places. The unit is src/branch.stet's.
pub fn Leaderboard.work_per_offer(self) -> Int { 4 * @entries.size }

// Returns whether the grid won a new place. In a tie, the earlier grid keeps its place.
pub fn Leaderboard.offer(edit self, board: Grid, score: Size) -> Bool {
  require @family.has(board)

  claim @settles(board, score)
  claim @family == old @family and @demands == old @demands
  claim if result { @came_from(old self, [Entry { grid: board, score }]) } else { self == old self }

  // So a grid that has been ruled out can never deserve a place later.
  claim @score_to_beat() >= (old self).score_to_beat()

  // No grid that fits and was offered is better than the leader.
  claim if @demands.fit(board) { @entries.size > 0 and @entries[0].score >= score }
  claim if (old @entries).size > 0 { @entries[0].score >= (old @entries)[0].score }

  spec before = self
  if score <= @score_to_beat() or not @demands.are_met_by(board) { return false }
  entry = Entry { grid: @first_image(board), score }
  proof mirror.puzzle_is_shared(board, entry.grid)
  proof fit.images_fit_alike(@demands, board, entry.grid)
  place = @entries.partition_point(other => other.score >= score)
  first_tie = @entries.partition_point(other => other.score > score)
  if @entries[first_tie..place].has(entry) { return false }

  spec placed = entry
  @entries.insert(place, entry)
  if @entries.size > @places { @entries.truncate(@places) }
  proof place_is_won(before, self, placed, board, place)
  true
}

pub fn Leaderboard.offer_all(edit self, finds: [Entry]) {
  claim every find in finds { @settles(find.grid, find.score) }

  proof includes_itself(self)
  for done, find in finds {
    spec before = self

    // allow(slow-guard): Few grids are offered, and each should be checked against the family.
    _ = @offer(find.grid, find.score)
    prove every earlier in finds[..done] { @settles(earlier.grid, earlier.score) } by {
      stays_settled(self, before, earlier.grid, earlier.score)
    }
  }
}

// Of a member's mirror images, returns the alphabetically first that's also a member.
fn Leaderboard.first_image(self, board: Grid) -> Grid {
  proved require @family.has(board)
  claim @family.has(result) and same_puzzle(board, result) and is_first_image(@family, result)

  var first = board
  for done, each in @mirrors {
    invariant every earlier in @mirrors[..done] { is_no_earlier(@family, earlier, board, first) }

    image = Grid { shape: board.shape, letters: each.image(board.letters) }
    proof mirror.mirror_keeps_puzzle(@mirrors, each, board, image)
    prove every other: Grid {
      if each.gives(board, other) { other == image }
    }

    if image.letters < first.letters and @family.has(image) { first = image }
  }

  proof every_image_is_tried(@family, @mirrors, board, first)
  first
}
