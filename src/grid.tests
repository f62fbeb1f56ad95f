import ./shape { ShapeError }

test "a grid is read row by row, in either case" {
  grid = Grid.parse("Abc/xyZ")
  expect grid == Grid { shape: Shape { rows: 2, columns: 3 }, letters: [0, 1, 2, 23, 24, 25] }
  expect grid.text() == "abc/xyz"
}

test "a bad grid is refused" {
  expect Grid.parse("ab/c1") fails NotALetter { found: '1' }
  expect Grid.parse("café") fails NotALetter { found: 'é' }
  expect Grid.parse("ab/c") fails ShapeError.uneven_rows
  expect Grid.parse("") fails ShapeError.no_squares
}
