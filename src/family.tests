import ./model
import ./shape { ShapeError }

fn letters_of(pattern: Str) -> List<Text> {
  Family.parse(pattern).allowed.map(choices => {
    var letters = List<Letter>()
    grid.each_letter(choices, letter => letters.push(letter))
    grid.spell(letters)
  })
}

test "a square is a letter, a period or a set" {
  expect letters_of("Q./[uoieA][b-dzx-y]") == ["q", "abcdefghijklmnopqrstuvwxyz", "aeiou", "bcdxyz"]
  expect letters_of("[^b-x][aa][c-c]") == ["ayz", "a", "c"]
  expect Family.parse("a[bc]d/...").shape == Shape { rows: 2, columns: 3 }
}

test "a bad family is refused" {
  expect Family.parse("[ab/c]") fails SetError.unclosed
  expect Family.parse(each("[]", "[^a-z]")) fails SetError.empty
  expect Family.parse(each("[z-a]", "[a-]")) fails SetError.bad_range
  expect Family.parse(each("a]", "[.]", "[-a]", "[[a]]", "é")) fails NotALetter { .. }
  expect Family.parse("[ab]c/d") fails ShapeError.uneven_rows
}

test "members are counted exactly, however many there are" {
  expect Family.parse("[ab]c/.[xyz]").member_count() == Nat.from_u64(156)
  expect Family.parse(".".repeat(64)).member_count() == Nat.from_u64(26).pow(64)
}

test "a member has the family's shape, and an allowed letter in each square" {
  family = Family.parse("[ab]c")
  expect family.has(Grid.parse("bc"))
  expect not family.has(Grid.parse(each("cc", "ab", "b/c", "bcc")))
}

test "there's no room for a word that's too long, or needs a letter too often" {
  family = Family.parse("[ab][ac][bc]")
  expect family.room().has_letters_for(Grid.parse("aab").letters)
  expect not family.room().has_letters_for(Grid.parse(each("aaa", "abca", "d")).letters)
}

test "there's room for every word that a member spells" (seed: u32) {
  puzzle = model.random_puzzle(seed, 20)
  family = Family.parse(puzzle.pattern())
  for member in puzzle.grids() {
    expect family.has(Grid.parse(member))
    expect model.words_in(puzzle.words, member)
      .all(word => family.room().has_letters_for(Grid.parse(word).letters))
  }
}
