import ./model
import ./word_list { WordList }

fn trie_of(words: [Text]) -> Trie { Trie.new(WordList.parse(words.join("\n")), _ => true) }

// Says whether two grids differ in one square, or by a trade between two.
fn is_one_swap_apart(a: Str, b: Str) -> Bool {
  changed = List.filled_by(a.size, i => i).filter(i => a[i] != b[i])
  changed.size == 1 or (changed is [i, j] and a[i] == b[j] and a[j] == b[i])
}

test "a climb ends on a member that no swap improves, with its real score" (seed: u32) {
  puzzle = model.random_puzzle(seed, 300)
  peak = climb(trie_of(puzzle.words), Family.parse(puzzle.pattern()), seed, 0)
  text = peak.grid.text()
  expect puzzle.grids().has(text) and peak.score == model.score(puzzle.words, text)
  for rival in puzzle.grids().filter(rival => is_one_swap_apart(text, rival)) {
    expect model.score(puzzle.words, rival) <= peak.score
  }
}

test "polishing goes on while a swap gains a word" {
  members = Family.parse("...")
  words = trie_of(["ab", "zb", "zbc", "bc", "c"])
  var counter = Scorer.new(words)
  peak = polish(
    Entry { grid: Grid.parse("axx"), score: 0 },
    possible_swaps(members),
    members,
    edit counter,
  )
  expect peak.score == 4
}

test "a few climbs fit a whole list into a grid" {
  var leaders = Leaderboard.new(Family.parse("../.."), 1)
  run(trie_of(["sea", "tea", "set", "east", "seat", "at"]), edit leaders, 1, 0, 4)
  expect leaders.entries[0].score == 6
}
