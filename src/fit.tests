import random
import ./helpers { demands_for, trie_of }
import ./model { Wishes }
import ./paths

fn fits(text: Str, wishes: Wishes) -> Bool {
  board = Grid.parse(text)
  demands_for(board.shape, wishes).are_met_by(board)
}

test "theme words may share squares, but one word can't use a square twice" {
  expect fits("win/ret", Wishes { theme: ["winter", "wet", "ire"] })
  expect not fits("win/ret", Wishes { theme: ["winter", each("tent", "wt", "snow")] })
}

test "a banned word counts in any direction, and even with one letter" {
  expect fits("win/ret", Wishes { banned: ["wrt", "tent", "winters"] })
  expect not fits("win/ret", Wishes { banned: [each("niw", "t", "winter")] })
}

test "a theme word can fill the largest grid, and no more" {
  word = "abcdefgh".repeat(8)
  expect fits(word, Wishes { theme: [word] }) and not fits(word, Wishes { theme: ["{word}a"] })
}

test "a grid fits just when the model says so" (seed: u32) {
  var rng = random.new(seed)
  text = model.random_grid(edit rng, rng.between(1, 8), rng.between(1, 8))
  wishes = model.random_wishes(edit rng, text)
  for tried in [wishes, Wishes { theme: wishes.theme }, Wishes { banned: wishes.banned }] {
    expect fits(text, tried) == tried.fit(text)
  }
}

test "a banned word is found in a word just when it's there, forwards or backwards" (seed: u32) {
  var rng = random.new(seed)
  banned = model.random_words(edit rng, rng.below(12))
  word = Grid.parse(model.random_text(edit rng, rng.between(1, 9)))
  inside = banned.filter(part => model.images(word.text()).any(image => image.contains(part)))
  match demands_for(word.shape, Wishes { banned }).banned_within(word.letters) {
    some(found) => expect inside.has(grid.spell(found))
    none => expect inside.is_empty()
  }
}

test "a grid that spells the theme has no gaps, and one that's further off has more" {
  demands = demands_for(Grid.parse("abcd").shape, Wishes { theme: ["snow"] })
  expect ["snow", "snwo", "nwso"].map(text => demands.gap_count(Grid.parse(text))) == [0, 1, 3]
}

test "a theme word gets the same path as it would in a list of words" (seed: u32) {
  var rng = random.new(seed)
  board = Grid.parse(model.random_grid(edit rng, rng.between(1, 8), rng.between(1, 8)))
  word = model.random_path(edit rng, board.text())
  listed = paths.find_all(trie_of([word]), board)[0]
  expect Demands.nothing(board.shape).first_path(listed.word, board) == listed.path
}
