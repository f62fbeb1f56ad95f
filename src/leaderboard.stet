// The best grids that have been found in a family. Mirror images are one puzzle, so they share a
// place.
import ./family { Family }
import ./grid { Grid }
import ./mirror { Mirror }

pub data Entry { grid: Grid, score: Size }

pub type Places = Int where it >= 1

pub type Leaderboard {
  pub readonly family: Family,
  pub readonly places: Places,
  pub readonly entries: List<Entry>,
  mirrors: List<Mirror>,
}
  // Every grid has an allowed letter in each square.
  claim every entry in @entries { @family.has(entry.grid) }

  // The best come first.
  claim every i in 0..@entries.size {
    every j in 0..i { @entries[j].score >= @entries[i].score }
  }
  claim @entries.size <= @places

pub fn Leaderboard.new(take members: Family, places: Places) -> Leaderboard {
  Leaderboard { mirrors: mirror.all_for(members.shape), family: members, places, entries: [] }
}

// A grid needs more words than this to win a place. While a place is free, even 0 is enough.
pub fn Leaderboard.score_to_beat(self) -> Int {
  if @entries.size < @places { -1 } else { @entries[@places - 1].score }
}

// Returns whether the grid won a new place. In a tie, the earlier grid keeps its place.
pub fn Leaderboard.offer(edit self, board: Grid, score: Size) -> Bool {
  require @family.has(board)

  // So a grid that has been ruled out can never deserve a place later.
  claim @score_to_beat() >= (old self).score_to_beat()

  // No grid that was offered is better than the leader.
  claim @entries.size > 0 and @entries[0].score >= score
  claim if (old @entries).size > 0 { @entries[0].score >= (old @entries)[0].score }

  if score <= @score_to_beat() { return false }
  entry = Entry { grid: @first_image(board), score }
  if @entries.has(entry) { return false }

  @entries.insert(@entries.find_where(other => other.score < score) else @entries.size, entry)
  if @entries.size > @places { @entries.truncate(@places) }
  true
}

// Of a member's mirror images, returns the alphabetically first that's also a member.
fn Leaderboard.first_image(self, board: Grid) -> Grid {
  claim if @family.has(board) { @family.has(result) }

  var first = board
  for each in @mirrors {
    image = Grid { shape: board.shape, letters: each.image(board.letters) }
    if image.letters < first.letters and @family.has(image) { first = image }
  }

  first
}
