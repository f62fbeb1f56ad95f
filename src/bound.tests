import ./helpers { list_of }
import ./model

fn trie_for(words: [Text], members: Family) -> Trie { members.possible_words(list_of(words)) }

fn bound_of(words: Str, pattern: Str, max_steps: Size = 1000) -> Int {
  members = Family.parse(pattern)
  of_family(trie_for(words.words().map(word => copy word), members), members, max_steps)
}

test "words that need different letters in one square don't add up" {
  expect bound_of("bat cat hat at", "[bch]at") == 2
  expect bound_of("ab ba b cd dc", "[ac][bd]") == 3
}

test "a word with many placements counts once" { expect bound_of("a", "[ab][ab][ab]") == 1 }

test "a family that's too large for a tree is bounded by the words that it has room for" {
  expect bound_of("bat cat hat at tat", "[bch]at", max_steps: 2) == 4
}

test "the bound is never below a member's score" (seed: u32) {
  puzzle = model.random_puzzle(seed, 100)
  members = Family.parse(puzzle.pattern())
  words = trie_for(puzzle.words, members)
  best =
    puzzle.grids().map(member => model.score(puzzle.words, member)).max() else panic("no grids")
  expect of_family(words, members, 1_000_000) >= best and of_family(words, members, 10) >= best
}

test "the bound of a single grid is its score" (seed: u32) {
  puzzle = model.random_puzzle(seed, 1)
  members = Family.parse(puzzle.pattern())
  expect of_family(trie_for(puzzle.words, members), members, 1_000_000)
    == model.score(puzzle.words, puzzle.grids()[0])
}

test "fields can fill all 64 bits of a placement" {
  expect bound_of("a b", "[ab]".repeat(32)) == 2
  expect bound_of("{"a".repeat(32)} {"b".repeat(32)}", "[ab]".repeat(32), max_steps: 9999) == 1
}

test "a family whose fields don't fit in 64 bits is bounded by the words that it has room for" {
  expect bound_of("{"a".repeat(33)} {"b".repeat(33)} c", "[ab]".repeat(33), max_steps: 9999) == 2
}
