import ./helpers { trie_of }
import ./model

fn explore_words(words: [Text], members: Family, leaders: Leaderboard, limits: Limits) -> Outcome {
  prefixes = trie_of(words)
  explore(prefixes, members, leaders, limits) else panic("too large")
}

test "branches that can't beat the leader are dropped without being scored" {
  members = Family.parse("[b-d][aeiou]t")
  var leaders = Leaderboard.new(members, 1)
  _ = leaders.offer(Grid.parse("bat"), 1)
  outcome = explore_words(["at", "cat", "dot"], members, leaders, Limits {})
  expect outcome.finds == [Entry { grid: Grid.parse("cat"), score: 2 }]
  expect outcome.tally == Tally { scored: Nat.from_u64(1), ruled_out: Nat.from_u64(14) }
}

test "each grid is given back once, or else it doesn't beat the finds" (
  seed: u32,
  work: u8,
  lanes: u8,
) {
  limits = Limits { max_work: 20 * Int(work), max_lanes: 1 + lanes % 64 }
  puzzle = model.random_puzzle(seed, 150)
  members = Family.parse(puzzle.pattern())
  outcome = explore_words(puzzle.words, members, Leaderboard.new(members, 1), limits)
  best = outcome.finds.last() else panic("the first grid always wins a free place")
  expect best.score == model.score(puzzle.words, best.grid.text())

  var settled_count: u64 = 0
  for text in puzzle.grids() {
    times_given_back = outcome.unfinished.count(rest => rest.has(Grid.parse(text)))
    expect times_given_back <= 1
    if times_given_back == 0 {
      expect model.score(puzzle.words, text) <= best.score
      settled_count += 1
    }
  }

  expect outcome.tally.total() == Nat.from_u64(settled_count)
}

test "grids that only repeat their letters are dropped without being scored" {
  // Every grid has three paths or more, and none has three words.
  members = Family.parse("[ab][ab][ab]")
  var leaders = Leaderboard.new(members, 1)
  _ = leaders.offer(Grid.parse("aab"), 2)
  outcome = explore_words(["a", "b", "aaa"], members, leaders, Limits {})
  expect outcome.tally == Tally { ruled_out: Nat.from_u64(8) }
}

test "letters that no word needs are dropped once another letter has lost" {
  // The terms count three paths in each of the 26 grids that start with "aaxaaxaa", but none of the
  // grids has two words.
  members = Family.parse("[ab][ab]x[ab][ab]x[ab][ab]x.")
  outcome = explore_words(
    ["aa", "bbxbbxbbxa", "bbxbbxaaxa"],
    members,
    Leaderboard.new(members, 1),
    Limits {},
  )
  expect outcome.tally.scored.compare(Nat.from_u64(26)) < 0
}

test "a letter that no word needs is kept while its grids can win a place" {
  members = Family.parse("a[b-e]")
  var leaders = Leaderboard.new(members, 3)
  _ = leaders.offer(Grid.parse("ab"), 1)
  outcome = explore_words(["a"], members, leaders, Limits {})
  expect outcome.finds.map(find => find.grid.text()) == ["ac", "ad"]
}
