import random
import ./model

test "a draft counts as it's written if that's allowed, or else as any image that is" (seed: u32) {
  puzzle = model.random_puzzle(seed, 300)
  var rng = random.new(seed)
  grids = puzzle.grids()
  stranger = model.random_grid(edit rng, puzzle.squares.size / puzzle.columns, puzzle.columns)
  for text in model.images(grids[rng.below(grids.size)]) + [stranger] {
    allowed = model.images(text).filter(image => grids.has(image))
    found = allowed_image(Family.parse(puzzle.pattern()), Grid.parse(text)).map(it => it.text())
    expect if found is some(image) { allowed.has(image) } else { allowed.is_empty() }
    if grids.has(text) { expect found == text }
  }
}

test "a draft's climb starts on its allowed image, or else keeps the letters that are allowed" {
  members = Family.parse("[b-d].[st]")
  (text, start) = each(("cat", "cat"), ("tac", "cat"), ("rot", "bot"), ("dog", "dos"))
  expect nearest_member(members, Grid.parse(text)).text() == start
}
