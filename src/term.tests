import ./family { Family }
import ./grid { Grid }
import ./model
import ./term_model { placements_for, total_for }

test "the terms add up to at least a member's score, and at most its placements" (seed: u32) {
  puzzle = model.random_puzzle(seed, 100)
  members = Family.parse(puzzle.pattern())
  found = placements_for(puzzle.words, members)
  terms = from_placements(found)
  uncorrected = Terms { placements: found.all, weights: List.filled(found.all.size, 1) }
  for text in puzzle.grids() {
    total = total_for(terms, found.fields, members, Grid.parse(text))
    expect model.score(puzzle.words, text) <= total
    expect total <= total_for(uncorrected, found.fields, members, Grid.parse(text))
  }
}

test "a second path that differs in one square is canceled" {
  members = Family.parse("[ab][bc][ab]")
  found = placements_for(["ac"], members)
  expect total_for(from_placements(found), found.fields, members, Grid.parse("aca")) == 1
}

test "a word with more placements than are compared still counts" (seed: u32) {
  puzzle = model.Puzzle { words: ["aha", "aahh"], columns: 3, squares: List.filled(9, "ah") }
  members = Family.parse(puzzle.pattern())
  found = placements_for(puzzle.words, members)
  expect found.all.size > 2 * max_compared
  text = puzzle.grids()[seed % 512]
  total = total_for(from_placements(found), found.fields, members, Grid.parse(text))
  expect total >= model.score(puzzle.words, text)
}
