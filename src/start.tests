import ./helpers { demands_for }
import ./model { Wishes }

fn starts_for(pattern: Str, wishes: Wishes, seed: Int) -> List<Text> {
  members = Family.parse(pattern)
  rngs = List.filled_by(2, number => random.stream(seed, number))
  grids_that_fit(demands_for(members.shape, wishes), members, rngs, () => false)
    .map(board => board.text())
}

fn open_square(side: Size) -> Text { List.filled(side, ".".repeat(side)).join("/") }

test "it finds a member that fits just when there is one" (seed: u32) {
  puzzle = model.random_puzzle(seed, 300)
  wishes = puzzle.random_wishes(seed)
  found = starts_for(puzzle.pattern(), wishes, seed)
  expect found.all(text => puzzle.grids().has(text) and wishes.fit(text))
  expect found.is_empty() == not puzzle.grids().any(text => wishes.fit(text))
}

test "it places a word that takes every square" {
  side = each(3, 5, 8)
  word = "thequickbrownfxjmpsvlazydg".repeat(3)[..side * side]
  found = starts_for(open_square(side), Wishes { theme: [word] }, each(1, 2, 3))
  expect not found.is_empty() and found.all(text => model.score([word], text) == 1)
}

test "it places words that only fit by sharing most of their squares" {
  var rng = random.new(each(0..10))
  wishes = Wishes {
    theme: List.filled_by(8, _ => model.random_path(edit rng, "abcd/efgh/ijkl/mnop")),
  }

  found = starts_for(open_square(4), wishes, 1)
  expect not found.is_empty() and found.all(text => wishes.fit(text))
}
