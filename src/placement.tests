import random
import ./helpers { trie_of }
import ./model

fn placements_of(words: Str, pattern: Str, max_steps: Size = 1000) -> Placements? {
  members = Family.parse(pattern)
  fields = try Fields.new(members, members.open_squares().reversed())
  find_all(trie_of(words.words().map(word => "{word}")), members, fields, max_steps)
}

fn sorted_of(words: Str, pattern: Str) -> List<Placement>? {
  placements_of(words, pattern).map(found => found.all.sorted())
}

test "each open square has a field, in the order given" {
  expect placements_of("", "[ab][a-d]c")?.fields.list
    == [Field { square: 0, start: 0, end: 2 }, Field { square: 1, start: 2, end: 5 }]
}

test "each path of each word is listed" {
  // The second square's field is the low two bits.
  expect sorted_of("ab ba b", "[ab][ab]") == [0b00_10, 0b01_10, 0b01_10, 0b10_00, 0b10_01, 0b10_01]
  expect placements_of("ab ba b abb", "[ab][ab]")?.word_ends == [2, 4, 6]
}

test "paths of a word that need the same letters are listed once" {
  expect sorted_of("aa", "[ab][ab]") == [0b01_01]
  expect sorted_of("ab", "b[ac]b") == [0b01]
}

test "a word that every member spells is listed once" { expect sorted_of("ab", "ab[ac]") == [0] }

test "a family can be too large" {
  expect placements_of("ab", "..", max_steps: 4) is not none
  expect placements_of("ab", "..", max_steps: 3) is none
  expect placements_of("ab", "[ab]".repeat(32)) is not none
  expect placements_of("ab", "[ab]".repeat(33)) is none
}

test "a sample tells a family that's far too large from a small one" {
  var words = List<Text>()
  for n in 0..1000 {
    words.push(grid.spell([Letter(n / 100), Letter(n / 10 % 10), Letter(n % 10)]))
  }

  (prefixes, members) = (trie_of(words), Family.parse("..."))
  fields = Fields.new(members, members.open_squares()) else panic("too large")
  expect seems_too_large(prefixes, members, fields, 1000)
  expect not seems_too_large(prefixes, members, fields, 4000)
}

test "giving up on a family doesn't first take room for all of its paths" {
  words = trie_of(["a".repeat(25)])
  members = Family.parse("aaaaa/aaaaa/aa.aa/aaaaa/aaaaa")
  fields = Fields.new(members, members.open_squares()) else panic("too large")
  var walker = Walker.new(words, members, fields, 1000)
  walker.walk(words.root(), 0, 1, u64.max_value(), 0)
  expect walker.steps_left < 0

  // The list also has the empty path, and a spare item at its end.
  expect walker.trails.size <= 1000 + 2
}

test "a walk or a sample keeps no more paths than its limit allows" (seed: u32, is_sampling: Bool) {
  var rng = random.new(seed)
  puzzle = model.random_puzzle(seed, 100_000)
  members = Family.parse(puzzle.pattern())
  fields = Fields.new(members, members.open_squares()) else panic("too large")
  words = trie_of(puzzle.words)
  max_steps = rng.below(500)
  var walker = Walker.new(words, members, fields, max_steps)
  walker.is_sampling = is_sampling
  walker.walk(words.root(), 0, 1, u64.max_value(), 0)

  // A sample doesn't count the paths of one or two letters.
  uncounted = if is_sampling { 9 * members.allowed.size } else { 0 }
  expect walker.trails.size <= max_steps + uncounted + 2
}
