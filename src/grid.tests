import ./shape { ShapeError }

test "a grid is read row by row, in either case" {
  grid = Grid.parse("Abc/xyZ")
  expect grid == Grid { shape: Shape { rows: 2, columns: 3 }, letters: [0, 1, 2, 23, 24, 25] }
  expect grid.text() == "abc/xyz"
}

test "a bad grid is refused" {
  expect Grid.parse("ab/c1") fails NotALetter { found: '1' }
  expect Grid.parse("café") fails NotALetter { found: 'é' }
  expect Grid.parse("ab/c") fails ShapeError.uneven_rows
  expect Grid.parse("") fails ShapeError.no_squares
}

fn expect_same_reading(text: Str) {
  var letters = [Letter(0); 64]
  outline = read_letters(text, edit letters)
  parsed = Grid.parse(text) catch _ {
    expect outline is none
    return
  }

  expect outline == parsed.shape and letters[..parsed.letters.size] == parsed.letters
}

test "reading just the letters agrees with parsing" (picks: List<u8>) {
  pieces = ["a", "Z", "bc", "/", "/", "de/", "é", "`", "abcdefgh/"]
  expect_same_reading(picks.first_items(6).map(pick => pieces[pick % pieces.size]).join(""))
}

test "reading just the letters has the same limit" {
  expect_same_reading(
    each("a".repeat(64), "a".repeat(65), "{"ab/".repeat(31)}ab", "{"ab/".repeat(32)}ab")
  )
}
