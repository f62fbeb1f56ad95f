import ./helpers { demands_for, trie_of }
import ./model

// Returns the seed's first climber, with no theme or bans.
fn plain_climber(words: Trie, members: Family, seed: Int) -> Climber {
  Climber.new(words, Demands.nothing(members.shape), Origin.random(members, seed, 0))
}

test "a climb ends on a member that no swap improves, with its real score" (seed: u32) {
  puzzle = model.random_puzzle(seed, 300)
  var leaders = Leaderboard.new(Family.parse(puzzle.pattern()), 1)
  run(trie_of(puzzle.words), edit leaders, seed, 1, () => false)
  peak = leaders.entries[0]
  text = peak.grid.text()
  expect puzzle.grids().has(text) and peak.score == model.score(puzzle.words, text)
  for rival in puzzle.grids().filter(rival => model.is_one_swap_apart(text, rival)) {
    expect model.score(puzzle.words, rival) <= peak.score
  }
}

test "if any member fits, a climb ends on one that no swap that fits improves" (seed: u32) {
  puzzle = model.random_puzzle(seed, 300)
  (members, wishes) = (Family.parse(puzzle.pattern()), puzzle.random_wishes(seed))
  var leaders = Leaderboard.new(members, 1, demands_for(members.shape, wishes))
  run(trie_of(puzzle.words), edit leaders, seed, 1, () => false)
  fitting = puzzle.grids().filter(text => wishes.fit(text))
  expect leaders.entries.is_empty() == fitting.is_empty()
  peak = leaders.entries.first() else return
  text = peak.grid.text()
  expect fitting.has(text) and peak.score == model.score(puzzle.words, text)
  for rival in fitting.filter(rival => model.is_one_swap_apart(text, rival)) {
    expect model.score(puzzle.words, rival) <= peak.score
  }
}

test "a head start is one more climb, and leaves the others as they were" (seed: u32) {
  members = Family.parse("[ab][cd][ef][gh]/[ij][kl][mn][op]")
  drafted = Entry { grid: Grid.parse("aceg/ikmo"), score: 0 }
  count = each(1, climbs_at_once, climbs_at_once + 1)
  var plain = Leaderboard.new(members, 99), helped = Leaderboard.new(members, 99)

  // With no words, each climb's best grid is the one that it starts on.
  run(trie_of([]), edit plain, seed, count, () => false)
  run(trie_of([]), edit helped, seed, count, () => false, drafted.grid)
  expect helped.entries == [drafted] + plain.entries.filter(entry => entry != drafted)
}

test "a climb from a draft that doesn't fit ends on a grid that does, even a poorer one" {
  members = Family.parse("ca[bt]")
  demands = demands_for(members.shape, model.Wishes { banned: ["at"] })
  words = trie_of(["cat", "at", "cab"])
  var climber = Climber.new(words, demands, Origin.at_draft(Grid.parse("cat"), 1))
  expect climber.best is none
  climber.sweep(words, members, demands, swap.all_for(members), 1 << 40)
  expect climber.best == Entry { grid: Grid.parse("cab"), score: 1 }
}

test "a climb that never comes to a grid that fits has no best" {
  members = Family.parse("[bc]at")
  demands = demands_for(members.shape, model.Wishes { banned: ["at"] })
  words = trie_of(["cat", "at"])
  var climber = Climber.new(words, demands, Origin.at_draft(Grid.parse("cat"), 1))
  climber.sweep(words, members, demands, swap.all_for(members), 1 << 40)
  expect climber.is_at_peak and climber.best is none
}

test "a climb can move its theme by way of grids that don't fit" {
  // Every way to take "abc" from one end to the other breaks it or spells "cab".
  members = Family.parse("[ax][by][cz][ax][by][cz]")
  demands = demands_for(members.shape, model.Wishes { theme: ["abc"], banned: ["cab"] })
  words = trie_of(["x", "y", "z", "xy", "yz", "za", "yza", "zab", "xyzabc"])
  origins = List.filled_by(8, i => Origin { board: Grid.parse("abcxyz"), rng: random.new(i) })
  var climbers = origins.map(origin => Climber.new(words, demands, origin))
  for edit climber in climbers {
    climber.sweep(words, members, demands, swap.all_for(members), 1 << 40)
  }

  expect climbers.any(climber => climber.best?.grid == Grid.parse("xyzabc"))
}

test "polishing goes on while a swap gains a word" {
  members = Family.parse("...")
  words = trie_of(["ab", "zb", "zbc", "bc", "c"])
  nothing = Demands.nothing(members.shape)
  var climber = plain_climber(words, members, 1)
  (climber.best, climber.sweeps_done) =
    (Entry { grid: Grid.parse("axx"), score: 0 }, annealing_sweeps)
  while not climber.is_at_peak {
    climber.sweep(words, members, nothing, swap.all_for(members), 1)
  }

  expect climber.best?.score == 4
}

test "a few climbs fit a whole list into a grid" {
  var leaders = Leaderboard.new(Family.parse("../.."), 1)
  run(trie_of(["sea", "tea", "set", "east", "seat", "at"]), edit leaders, 1, 4, () => false)
  expect leaders.entries[0].score == 6
}

test "climbs that are stopped still offer what they have" {
  var leaders = Leaderboard.new(Family.parse("../.."), 100), times_asked = 0
  run(trie_of(["sea"]), edit leaders, 1, 1000, () => {
    times_asked += 1
    true
  })

  expect times_asked == 1 and leaders.entries.size == climbs_at_once
}

// A sweep of annealing that scores every grid from scratch.
fn Climber.plain_anneal(edit self, words: Trie, members: Family, swaps: [Swap]) {
  var counter = Scorer.new(words), before = counter.score(@board)
  share_left = 1.0 - F64(@sweeps_done) / F64(annealing_sweeps)
  for _ in 0..swaps.size {
    undo = swap.apply(swaps[@rng.below(swaps.size)], members, edit @board) else continue
    score = counter.score(@board)
    heat = (starting_heat * F64(before) + 0.5) * share_left
    if score >= before or @rng.float() < (F64(score - before) / heat).exp() {
      before = score
      if score > (@best?.score else 0) { @best = Entry { grid: @board, score } }
    } else {
      _ = swap.apply(undo, members, edit @board)
    }
  }
}

test "annealing takes the same steps as it would by scoring every grid" (seed: u32, sweeps: u8) {
  puzzle = model.random_puzzle(seed, 100_000)
  (words, members) = (trie_of(puzzle.words), Family.parse(puzzle.pattern()))
  var fast = plain_climber(words, members, seed)
  fast.sweeps_done = sweeps % (annealing_sweeps - 2)
  var plain = copy fast
  var tracker = Tracker.new(words, fast.board)
  for _ in 0..3 {
    fast.anneal(members, Demands.nothing(members.shape), swap.all_for(members), edit tracker)
    fast.sweeps_done += 1
    plain.plain_anneal(words, members, swap.all_for(members))
    plain.sweeps_done += 1
  }

  expect fast.board == plain.board and fast.best == plain.best
  expect fast.rng.next() == plain.rng.next()
}

test "the free places are filled from the leaders' neighbors" {
  var leaders = Leaderboard.new(Family.parse("[b-h][aeiou]t"), 3)
  _ = leaders.offer(Grid.parse("bat"), 2)
  fill_places(trie_of(["at", "bat", "cat", "cot", "ot", "dog"]), edit leaders, () => false)
  expect leaders.entries.map(entry => entry.grid.text()) == ["bat", "cat", "cot"]
}

test "with no luck at all, a swap is kept for as long as its chance isn't 0" {
  expect least_kept(100, 5.0, 0.0) == 0 and least_kept(10_000, 1.0, 0.0) == 10_000 - 745
}

test "how a climb is cut into rounds doesn't change it" (seed: u32) {
  puzzle = model.random_puzzle(seed, 30)
  (words, members) = (trie_of(puzzle.words), Family.parse(puzzle.pattern()))
  nothing = Demands.nothing(members.shape)
  var whole = plain_climber(words, members, seed), cut = plain_climber(words, members, seed)
  whole.sweep(words, members, nothing, swap.all_for(members), 1 << 40)
  while not cut.is_at_peak { cut.sweep(words, members, nothing, swap.all_for(members), 0) }

  expect whole.is_at_peak and whole.best == cut.best and whole.sweeps_done == cut.sweeps_done
}
