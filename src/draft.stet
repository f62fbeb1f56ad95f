// The user's own grid, which counts as found before any other. If it can't be offered, the richest
// grid that can and is one swap from it stands in for it.
import parallel
import ./family { Family }
import ./fit { Demands }
import ./grid { Grid, Letter, alphabet_size }
import ./leaderboard { Entry, Leaderboard }
import ./mirror { Mirror, same_puzzle }
import ./rules { score_of }
import ./scorer { Scorer }
import ./trie { Trie }

spec fn is_allowed(members: Family, drafted: Grid) -> Bool {
  any image: Grid { same_puzzle(drafted, image) and members.has(image) }
}

spec fn can_be_offered(members: Family, demands: Demands, board: Grid) -> Bool {
  is_allowed(members, board) and demands.fit(board)
}

// A swap changes one square's letter, or trades two squares' letters.
spec fn is_one_swap(before: Grid, after: Grid) -> Bool {
  opaque
  any a in 0..before.letters.size {
    any b in 0..a + 1 { swaps(before, after, a, b) }
  }
}

// Says whether two squares trade their letters, or if they're one square, whether only it changes.
spec fn swaps(before: Grid, after: Grid, a: Int, b: Int) -> Bool {
  after.shape == before.shape and every square, letter in after.letters {
    if square == a {
      a == b or before.letters.get(b) == letter
    } else if square == b {
      before.letters.get(a) == letter
    } else {
      before.letters[square] == letter
    }
  }
}

// The user can count on her draft if it can be offered, and otherwise on each grid that can be and
// is one swap from it.
pub spec fn is_promised(members: Family, demands: Demands, drafted: Grid, board: Grid) -> Bool {
  can_be_offered(members, demands, board)
    and if can_be_offered(members, demands, drafted) {
      board == drafted
    } else {
      is_one_swap(drafted, board)
    }
}

// Says whether the first leader is no poorer than any grid that the draft promises.
pub spec fn is_matched(words: Trie, leaders: Leaderboard, drafted: Grid?) -> Bool {
  every board: Grid {
    if drafted is some(own) and is_promised(leaders.family, leaders.demands, own, board) {
      leaders.entries.size > 0 and leaders.entries[0].score >= score_of(words, board)
    }
  }
}

pub proof fn stays_matched(words: Trie, later: Leaderboard, earlier: Leaderboard, drafted: Grid?) {
  require later.includes(earlier), is_matched(words, earlier, drafted)
  claim is_matched(words, later, drafted)
}

// Offers the draft, or if it can't be offered, the richest grid one swap from it that can. Returns
// the member for the draft's climb to start on.
pub fn offer(words: Trie, edit leaders: Leaderboard, drafted: Grid) -> Grid {
  require drafted.shape == leaders.family.shape
  claim leaders.includes(old leaders) and is_matched(words, leaders, drafted)

  proof leaderboard.includes_itself(leaders)
  entry = entry_for(words, leaders.family, leaders.demands, drafted)
    else richest_mend(words, leaders.family, leaders.demands, drafted)
    else return nearest_member(leaders.family, drafted)

  // allow(slow-guard): Few grids are offered, and each should be checked against the family.
  _ = leaders.offer(entry.grid, entry.score)
  entry.grid
}

// Returns an allowed image of the grid with its score, if the grid can be offered.
fn entry_for(words: Trie, members: Family, demands: Demands, board: Grid) -> Entry? {
  claim (result is not none) == can_be_offered(members, demands, board)
  claim if result is some(entry) {
    demands.fit(entry.grid) and entry.score == score_of(words, board)
  }

  image = try allowed_image(members, board)
  proof mirror.images_score_alike(words, board, image)
  proof fit.images_fit_alike(demands, board, image)
  if not demands.are_met_by(image) { return none }
  var counter = Scorer.new(words)
  Entry { grid: image, score: counter.score(image) }
}

fn richest_mend(words: Trie, members: Family, demands: Demands, drafted: Grid) -> Entry? {
  claim if result is some(entry) { demands.fit(entry.grid) }
  claim every board: Grid {
    if is_one_swap(drafted, board) and can_be_offered(members, demands, board) {
      result is some(entry) and entry.score >= score_of(words, board)
    }
  }

  entries =
    parallel.map(after_each_swap(drafted), board => entry_for(words, members, demands, board))
  entries.filter_map(entry => entry).max_by(entry => entry.score)
}

// A climb's swaps wouldn't do, since they take the grid to be a member.
fn after_each_swap(drafted: Grid) -> List<Grid> {
  claim every board: Grid {
    if is_one_swap(drafted, board) { result.has(board) }
  }

  var boards = List<Grid>()
  for square in 0..drafted.letters.size {
    invariant every board: Grid {
      every a in 0..square {
        every b in 0..a + 1 {
          if swaps(drafted, board, a, b) { boards.has(board) }
        }
      }
    }

    changed = List.filled_by(alphabet_size, letter => with_letter(drafted, square, Letter(letter)))
    traded = List.filled_by(square, other => with_trade(drafted, square, other))

    // A swap whose later square is this one gives a grid of one list or the other.
    prove every board: Grid {
      if swaps(drafted, board, square, square) { changed[board.letters[square]] == board }
    }

    prove every board: Grid {
      every other in 0..square {
        if swaps(drafted, board, square, other) { traded[other] == board }
      }
    }

    boards.extend(changed + traded)
  }

  boards
}

fn with_letter(take board: Grid, square: Size, letter: Letter) -> Grid {
  board.letters[square] = letter
  board
}

fn with_trade(take board: Grid, a: Size, b: Size) -> Grid {
  board.letters.swap(a, b)
  board
}

// Returns the draft if it's a member, or else a turn or a flip of it that is.
pub fn allowed_image(members: Family, drafted: Grid) -> Grid? {
  claim (result is not none) == is_allowed(members, drafted)
  claim if result is some(image) { same_puzzle(drafted, image) and members.has(image) }

  mirrors = mirror.all_for(drafted.shape)
  for done, each in mirrors {
    invariant every earlier in mirrors[..done] { gives_no_member(earlier, drafted, members) }

    image = Grid { shape: drafted.shape, letters: each.image(drafted.letters) }
    proof mirror.mirror_keeps_puzzle(mirrors, each, drafted, image)
    if members.has(image) { return image }
  }

  // Every image has been tried, since some mirror gives it.
  prove every image: Grid {
    if same_puzzle(drafted, image) { not members.has(image) }
  } by {
    mirror.each_image_has_a_mirror(mirrors, drafted, image)
  }

  none
}

spec fn gives_no_member(used: Mirror, drafted: Grid, members: Family) -> Bool {
  every image: Grid {
    if used.gives(drafted, image) { not members.has(image) }
  }
}

// If no image is allowed, each square that doesn't allow its letter gets the first that it does.
fn nearest_member(members: Family, drafted: Grid) -> Grid {
  require drafted.shape == members.shape
  claim members.has(result)

  if allowed_image(members, drafted) is some(image) { return image }
  var board = members.first_member()
  for square, letter in drafted.letters {
    if members.allows(square, letter) { board.letters[square] = letter }
  }

  board
}
