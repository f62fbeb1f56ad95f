import ./model
import ./word_list { WordList }

fn trie_of(words: [Text]) -> Trie { Trie.new(WordList.parse(words.join("\n")), _ => true) }

// Says whether two grids differ in one square, or by a trade between two.
fn is_one_swap_apart(a: Str, b: Str) -> Bool {
  changed = List.filled_by(a.size, i => i).filter(i => a[i] != b[i])
  changed.size == 1 or (changed is [i, j] and a[i] == b[j] and a[j] == b[i])
}

test "a climb ends on a member that no swap improves, with its real score" (seed: u32) {
  puzzle = model.random_puzzle(seed, 300)
  var leaders = Leaderboard.new(Family.parse(puzzle.pattern()), 1)
  run(trie_of(puzzle.words), edit leaders, seed, 1, () => false)
  peak = leaders.entries[0]
  text = peak.grid.text()
  expect puzzle.grids().has(text) and peak.score == model.score(puzzle.words, text)
  for rival in puzzle.grids().filter(rival => is_one_swap_apart(text, rival)) {
    expect model.score(puzzle.words, rival) <= peak.score
  }
}

test "polishing goes on while a swap gains a word" {
  members = Family.parse("...")
  words = trie_of(["ab", "zb", "zbc", "bc", "c"])
  var counter = Scorer.new(words)
  var peak = Entry { grid: Grid.parse("axx"), score: 0 }
  while polish(edit peak, members, possible_swaps(members), edit counter) {}
  expect peak.score == 4
}

test "a few climbs fit a whole list into a grid" {
  var leaders = Leaderboard.new(Family.parse("../.."), 1)
  run(trie_of(["sea", "tea", "set", "east", "seat", "at"]), edit leaders, 1, 4, () => false)
  expect leaders.entries[0].score == 6
}

test "climbs that are stopped still offer what they have" {
  var leaders = Leaderboard.new(Family.parse("../.."), 100), times_asked = 0
  run(trie_of(["sea"]), edit leaders, 1, 1000, () => {
    times_asked += 1
    true
  })

  expect times_asked == 1 and leaders.entries.size == climbs_at_once
}
