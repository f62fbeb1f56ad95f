import ./model

fn divide_evenly(members: Family) -> Parts { divide(members, even_cut(members)) }

test "vowels are parted from consonants" {
  parts = divide_evenly(Family.parse("a."))
  expect parts
    == Parts { kept: [Family.parse("a[aeiouy]"), Family.parse("a[^aeiouy]")], mirrored: [] }
}

test "four corners make 16 parts, and 6 of them stand in for the rest" {
  parts = divide_evenly(Family.parse("../.."))
  expect parts.kept.size == 6 and parts.mirrored.size == 10
}

test "each member is in one part, and has an image in a part that's kept" (seed: u32) {
  puzzle = model.random_puzzle(seed, 700)
  members = Family.parse(puzzle.pattern())
  parts = divide_evenly(members)
  for text in puzzle.grids() {
    expect (parts.kept + parts.mirrored).count(part => part.has(Grid.parse(text))) == 1
    expect model.images(text).any(image => parts.kept.any(part => part.has(Grid.parse(image))))
  }
}
