import random
import ./helpers { demands_for, list_of, trie_of }
import ./model { Wishes }

fn complete_search(
  words: [Text],
  pattern: Str,
  places: Size,
  limits: Limits,
) -> (Leaderboard, Tally) {
  members = Family.parse(pattern)
  prefixes = members.possible_words(list_of(words))
  var search = Search.new(prefixes, Leaderboard.new(members, places), limits)
  while not search.is_complete() { search.advance() }
  (search.leaders, search.tally)
}

// Small limits send small puzzles down the paths that large ones take.
table Room    | limits: Limits {
  plenty      | Limits {}
  few_steps   | Limits { max_steps: 300 * short_round_divisor }
  little_work | Limits { max_work: 500, max_lanes: 6 }
  few_lanes   | Limits { max_lanes: 1 }
  nothing     | Limits { max_steps: 0, max_work: 0 }
}

type Top = Int where 1 <= it <= 6

test "it finds the same best scores as trying every grid" (seed: u32, room: Room, places: Top) {
  puzzle = model.random_puzzle(seed, 300)
  entries = complete_search(puzzle.words, puzzle.pattern(), places, room.limits).0.entries
  expect entries.map(entry => Int(entry.score)) == puzzle.best_scores(places)
  for entry in entries {
    expect puzzle.grids().has(entry.grid.text())
    expect entry.score == model.score(puzzle.words, entry.grid.text())
  }
}

test "it finds the same best scores as trying every grid that fits" (
  seed: u32,
  room: Room,
  places: Top,
  climbs: Bool,
) {
  puzzle = model.random_puzzle(seed, 300)
  (members, wishes) = (Family.parse(puzzle.pattern()), puzzle.random_wishes(seed))
  demands = demands_for(members.shape, wishes)
  prefixes = demands.possible_words(members, list_of(puzzle.words))
  var leaders = Leaderboard.new(members, places, demands)
  if climbs { climb.run(prefixes, edit leaders, seed, 2, () => true) }
  var search = Search.new(prefixes, leaders, room.limits)
  search.run(() => false)
  expect search.is_complete()
  entries = search.leaders.entries
  expect entries.map(entry => Int(entry.score)) == puzzle.best_scores(places, wishes)
  for entry in entries {
    expect puzzle.grids().has(entry.grid.text()) and wishes.fit(entry.grid.text())
    expect entry.score == model.score(puzzle.words, entry.grid.text())
  }
}

test "a grid with many paths for a few words doesn't win" {
  words: List<Text> = ["aa", "aaa", "ab", "bc", "bd", "cd"]
  (leaders, _) = complete_search(words, "[ab][ab]/[ac][ad]", 1, Limits {})
  expect leaders.entries.map(entry => (entry.grid.text(), entry.score)) == [("ab/cd", 4)]
}

test "ties don't have to be tried one by one" {
  (leaders, tally) = complete_search([], "..../..../..../....", 3, Limits {})
  expect leaders.entries.size == 3 and tally.total() == Nat.from_u64(26).pow(16)
}

test "skipping mirror images loses no leader" (seed: u32) {
  (columns, size, letters) = each((3, 9, "ah"), (2, 4, "aehz"), (3, 6, "ahz"))
  var rng = random.new(seed)
  words = model.random_words(edit rng, 30, letters)
  puzzle = model.Puzzle { words, columns, squares: List.filled(size, letters) }
  limits = each(Limits { max_steps: 0 }, Limits { max_work: 0, max_lanes: 4 })
  (leaders, tally) = complete_search(words, puzzle.pattern(), 8, limits)
  expect leaders.entries.map(entry => Int(entry.score)) == puzzle.best_scores(8)
  expect not tally.mirrored.is_zero()
}

test "after every round, each grid is either counted or still open" (seed: u32, room: Room) {
  puzzle = model.random_puzzle(seed, 300)
  members = Family.parse(puzzle.pattern())
  prefixes = trie_of(puzzle.words)
  var search = Search.new(prefixes, Leaderboard.new(members, 2), room.limits)
  while not search.is_complete() {
    search.advance()
    expect search.tally.total().add(search.open_count()) == Nat.from_u64(u64(puzzle.grids().size))
  }
}

test "with a theme and bans too, each grid is either counted or still open" (
  seed: u32,
  room: Room,
) {
  puzzle = model.random_puzzle(seed, 300)
  members = Family.parse(puzzle.pattern())
  leaders = Leaderboard.new(members, 2, demands_for(members.shape, puzzle.random_wishes(seed)))
  prefixes = trie_of(puzzle.words)
  var search = Search.new(prefixes, leaders, room.limits)
  loop {
    expect search.tally.total().add(search.open_count()) == Nat.from_u64(u64(puzzle.grids().size))
    if search.is_complete() { break }
    search.advance()
  }
}

test "climbing first, or letters that no word has, don't change the best scores" (
  seed: u32,
  room: Room,
  places: Top,
) {
  var rng = random.new(seed)
  words = model.random_words(edit rng, rng.below(20), each("ah", "ehz", model.few_letters))
  puzzle = model.Puzzle { ..model.random_puzzle(seed, 300), words }
  prefixes = trie_of(words)
  var leaders = Leaderboard.new(Family.parse(puzzle.pattern()), places)
  climb.run(prefixes, edit leaders, seed, 2, () => true)
  var search = Search.new(prefixes, leaders, room.limits)
  search.run(() => false)
  expect search.is_complete()
  expect search.leaders.entries.map(entry => Int(entry.score)) == puzzle.best_scores(places)
}

test "racks and placements agree on eight or nine squares of up to eight letters" (
  seed: u32,
  places: Top,
  is_short: Bool,
) {
  set_time_limit(120s)
  var rng = random.new(seed)
  (size, columns) = [(8, 4), (8, 2), (9, 3)][rng.below(3)]
  letters = "aehimoyz"[..rng.between(4, 8)]
  words = model.uneven_words(edit rng, rng.between(50, 400), letters)
  pattern = model.Puzzle { words, columns, squares: List.filled(size, letters) }.pattern()
  prefixes = trie_of(words)
  var by_racks = Leaderboard.new(Family.parse(pattern), places)
  climb.run(prefixes, edit by_racks, seed, places, () => true)

  // Climbs may end on the same grid, and racks are given up while a place is free.
  climb.fill_places(prefixes, edit by_racks, () => false)
  expect by_racks.entries.size == places

  var by_placements = Search.new(prefixes, by_racks)
  while not by_placements.is_complete() { by_placements.advance() }
  limits = rack.Limits {
    max_looseness: 1 << 20,
    max_work_per_word: 1 << 40,
    max_job_work: if is_short { 1000 } else { 1 << 30 },
  }

  tally = rack.search(prefixes, edit by_racks, limits, () => false) else panic("it gave up")
  expect tally.total() == by_racks.family.member_count()
  expect by_racks.entries.map(entry => entry.score)
    == by_placements.leaders.entries.map(entry => entry.score)
}
