// The user's own grid, which counts as found before any other.
import ./family { Family }
import ./grid { Grid }
import ./leaderboard { Leaderboard }
import ./mirror
import ./scorer { Scorer }
import ./trie { Trie }

// Like any other grid, it wins no place unless it's allowed and fits.
pub fn offer(words: Trie, edit leaders: Leaderboard, drafted: Grid) {
  board = allowed_image(leaders.family, drafted) else return
  var counter = Scorer.new(words)

  // allow(slow-guard): Few grids are offered, and each should be checked against the family.
  _ = leaders.offer(board, counter.score(board))
}

// Returns the draft if it's a member, or else a turn or a flip of it that is.
pub fn allowed_image(members: Family, drafted: Grid) -> Grid? {
  for each in mirror.all_for(drafted.shape) {
    image = Grid { shape: drafted.shape, letters: each.image(drafted.letters) }
    if members.has(image) { return image }
  }

  none
}

// Returns where the draft's climb starts. If no image is allowed, each square that doesn't allow
// its letter gets the first that it does.
pub fn nearest_member(members: Family, drafted: Grid) -> Grid {
  require drafted.shape == members.shape
  claim members.has(result)

  if allowed_image(members, drafted) is some(image) { return image }
  var board = members.first_member()
  for square, letter in drafted.letters {
    if members.allows(square, letter) { board.letters[square] = letter }
  }

  board
}
