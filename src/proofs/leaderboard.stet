// Why a grid stays settled, even when cores work on copies of the leaderboard.
part of leaderboard

pub proof fn image_is_settled(leaders: Leaderboard, board: Grid, image: Grid, score: Int) {
  require same_puzzle(board, image), leaders.settles(image, score)
  claim leaders.settles(board, score)

  mirror.puzzle_is_shared(board, image)
  fit.images_fit_alike(leaders.demands, board, image)
  prove every entry in leaders.entries {
    if same_puzzle(entry.grid, image) { same_puzzle(entry.grid, board) }
  } by {
    mirror.puzzles_chain(entry.grid, image, board)
  }
}

pub proof fn includes_itself(leaders: Leaderboard) {
  claim leaders.includes(leaders) and leaders.came_from(leaders, [])
}

pub proof fn stays_settled(later: Leaderboard, earlier: Leaderboard, board: Grid, score: Int) {
  require later.includes(earlier)
  claim if earlier.settles(board, score) { later.settles(board, score) }

  prove every entry in earlier.entries {
    if entry.score == score and same_puzzle(entry.grid, board) { later.settles(board, score) }
  } by {
    mirror.puzzle_is_shared(entry.grid, board)
    image_is_settled(later, board, entry.grid, score)
  }
}

pub proof fn includes_chain(last: Leaderboard, middle: Leaderboard, first: Leaderboard) {
  require last.includes(middle), middle.includes(first)
  claim last.includes(first)
  claim last.family == middle.family == first.family
  claim last.demands == middle.demands == first.demands
  claim last.score_to_beat() >= middle.score_to_beat()

  prove every entry in first.entries { last.settles(entry.grid, entry.score) } by {
    stays_settled(last, middle, entry.grid, entry.score)
  }
}

proof fn place_is_won(
  before: Leaderboard,
  after: Leaderboard,
  entry: Entry,
  board: Grid,
  place: Int,
) {
  spec all = before.entries[..place] + [entry] + before.entries[place..]

  require 0 <= place <= before.entries.size, entry.score > before.score_to_beat()
  require every i, other in before.entries { (other.score < entry.score) == (i >= place) }
  require after.family == before.family, after.places == before.places
  require after.demands == before.demands
  require after.entries == all[..min(all.size, before.places)], same_puzzle(entry.grid, board)

  claim after.settles(board, entry.score)
  claim after.includes(before)
  claim after.came_from(before, [Entry { grid: board, score: entry.score }])

  prove every i, other in before.entries { after.settles(other.grid, other.score) } by {
    mirror.puzzle_has_itself(other.grid)
    prove all[if i < place { i } else { i + 1 }] == other
  }
}

spec fn is_no_earlier(members: Family, used: Mirror, board: Grid, first: Grid) -> Bool {
  every image: Grid {
    if used.gives(board, image) and members.has(image) { not image.letters < first.letters }
  }
}

proof fn every_image_is_tried(members: Family, mirrors: [Mirror], board: Grid, first: Grid) {
  require mirror.are_all_for(mirrors, board.shape), same_puzzle(board, first)
  require every each in mirrors { is_no_earlier(members, each, board, first) }
  claim is_first_image(members, first)

  prove every image: Grid {
    if same_puzzle(first, image) and members.has(image) { not image.letters < first.letters }
  } by {
    mirror.puzzles_chain(board, first, image)
    mirror.each_image_has_a_mirror(mirrors, board, image)
  }
}

proof fn first_image_is_unique(members: Family, a: Grid, b: Grid) {
  require members.has(a), members.has(b), is_first_image(members, a), is_first_image(members, b)
  claim if same_puzzle(a, b) { a == b }

  mirror.puzzle_is_shared(a, b)
}

pub proof fn finds_add_up(
  after: Leaderboard,
  before: Leaderboard,
  start: Leaderboard,
  finds: [Entry],
  find: Entry,
) {
  require after.came_from(before, [find]), before.came_from(start, finds)
  claim after.came_from(start, finds + [find])
}

// A core drops grids by its own copy's score to beat. Once its finds have been offered, the real
// leaderboard's is at least as high, since it can't have room for all of the copy's grids and more.
pub proof fn copy_is_included(
  real: Leaderboard,
  copied: Leaderboard,
  start: Leaderboard,
  finds: [Entry],
) {
  require real.includes(start), copied.came_from(start, finds)
  require every find in finds { real.settles(find.grid, find.score) }
  claim real.includes(copied)

  prove every entry in copied.entries {
    every find in finds {
      if find.score == entry.score and same_puzzle(entry.grid, find.grid) {
        real.settles(entry.grid, entry.score)
      }
    }
  } by {
    image_is_settled(real, entry.grid, find.grid, entry.score)
  }

  if real.score_to_beat() < copied.score_to_beat() {
    better = real.entries[..min(real.entries.size, real.places - 1)]
    prove every entry in copied.entries { better.has(entry) } by { winner_is_listed(real, entry) }
    pigeonhole(copied.entries, entry => entry, better)
  }
}

proof fn winner_is_listed(leaders: Leaderboard, entry: Entry) {
  require leaders.settles(entry.grid, entry.score), entry.score > leaders.score_to_beat()
  require leaders.family.has(entry.grid), is_first_image(leaders.family, entry.grid)
  require leaders.demands.fit(entry.grid)
  claim leaders.entries[..min(leaders.entries.size, leaders.places - 1)].has(entry)

  prove every other in leaders.entries {
    if same_puzzle(other.grid, entry.grid) { other.grid == entry.grid }
  } by {
    first_image_is_unique(leaders.family, other.grid, entry.grid)
  }
}
