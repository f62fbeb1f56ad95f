// The user's own grid, which counts as found before any other.
import ./family { Family }
import ./fit { Demands }
import ./grid { Grid }
import ./leaderboard { Leaderboard }
import ./mirror { Mirror, same_puzzle }
import ./rules { score_of }
import ./scorer { Scorer }
import ./trie { Trie }

pub spec fn is_allowed(members: Family, drafted: Grid) -> Bool {
  any image: Grid { same_puzzle(drafted, image) and members.has(image) }
}

spec fn can_be_offered(members: Family, demands: Demands, board: Grid) -> Bool {
  is_allowed(members, board) and demands.fit(board)
}

// A swap changes one square's letter, or trades two squares' letters.
spec fn is_one_swap(before: Grid, after: Grid) -> Bool {
  opaque
  after.shape == before.shape and any a in 0..before.letters.size {
    any b in 0..before.letters.size {
      (a == b or (after.letters[a] == before.letters[b] and after.letters[b] == before.letters[a]))
        and every square, letter in before.letters {
          square == a or square == b or after.letters[square] == letter
        }
    }
  }
}

// The user can count on her draft if it can be offered, and otherwise on each grid that can be and
// is one swap from it.
pub spec fn is_promised(members: Family, demands: Demands, drafted: Grid, board: Grid) -> Bool {
  can_be_offered(members, demands, board)
    and if can_be_offered(members, demands, drafted) {
      board == drafted
    } else {
      is_one_swap(drafted, board)
    }
}

// Says whether the first leader is no poorer than any grid that the draft promises.
pub spec fn is_matched(words: Trie, leaders: Leaderboard, drafted: Grid?) -> Bool {
  every board: Grid {
    if drafted is some(own) and is_promised(leaders.family, leaders.demands, own, board) {
      leaders.entries.size > 0 and leaders.entries[0].score >= score_of(words, board)
    }
  }
}

// Like any other grid, it wins no place unless it's allowed and fits.
pub fn offer(words: Trie, edit leaders: Leaderboard, drafted: Grid) {
  claim leaders.includes(old leaders) and is_matched(words, leaders, drafted)

  proof leaderboard.includes_itself(leaders)
  board = allowed_image(leaders.family, drafted) else return
  proof mirror.images_score_alike(words, drafted, board)
  proof fit.images_fit_alike(leaders.demands, drafted, board)
  var counter = Scorer.new(words)

  // allow(slow-guard): Few grids are offered, and each should be checked against the family.
  _ = leaders.offer(board, counter.score(board))
}

// Returns the draft if it's a member, or else a turn or a flip of it that is.
pub fn allowed_image(members: Family, drafted: Grid) -> Grid? {
  claim (result is not none) == is_allowed(members, drafted)
  claim if result is some(image) { same_puzzle(drafted, image) and members.has(image) }

  mirrors = mirror.all_for(drafted.shape)
  for done, each in mirrors {
    invariant every earlier in mirrors[..done] { gives_no_member(earlier, drafted, members) }

    image = Grid { shape: drafted.shape, letters: each.image(drafted.letters) }
    proof mirror.mirror_keeps_puzzle(mirrors, each, drafted, image)
    if members.has(image) { return image }
  }

  // Every image has been tried, since some mirror gives it.
  prove every image: Grid {
    if same_puzzle(drafted, image) { not members.has(image) }
  } by {
    mirror.each_image_has_a_mirror(mirrors, drafted, image)
  }

  none
}

spec fn gives_no_member(used: Mirror, drafted: Grid, members: Family) -> Bool {
  every image: Grid {
    if used.gives(drafted, image) { not members.has(image) }
  }
}

// Returns where the draft's climb starts. If no image is allowed, each square that doesn't allow
// its letter gets the first that it does.
pub fn nearest_member(members: Family, drafted: Grid) -> Grid {
  require drafted.shape == members.shape
  claim members.has(result)

  if allowed_image(members, drafted) is some(image) { return image }
  var board = members.first_member()
  for square, letter in drafted.letters {
    if members.allows(square, letter) { board.letters[square] = letter }
  }

  board
}
