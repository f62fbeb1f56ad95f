fn listed(squares: Squares) -> List<Int> {
  var list = List<Int>()
  bit_set.each_bit(squares, square => list.push(square))
  list
}

test "squares touch at sides and corners, and never around an edge" {
  neighbors = Shape { rows: 3, columns: 4 }.neighbor_table()
  expect listed(neighbors[0]) == [1, 4, 5]
  expect listed(neighbors[4]) == [0, 1, 5, 8, 9]
  expect listed(neighbors[6]) == [1, 2, 3, 5, 7, 9, 10, 11]
  expect listed(neighbors[11]) == [6, 7, 10]
}

test "the smallest and the largest shapes have the right neighbors" {
  expect Shape { rows: 1, columns: 1 }.neighbors(0) == 0
  expect listed(Shape { rows: 8, columns: 8 }.neighbors(63)) == [54, 55, 62]
  expect listed(Shape { rows: 64, columns: 1 }.neighbors(63)) == [62]
}

test "rows have to make a rectangle of 1 to 64 squares" {
  expect Shape.of_rows([32, 32]) == Shape { rows: 2, columns: 32 }
  expect Shape.of_rows([]) fails :no_squares
  expect Shape.of_rows([0, 0]) fails :no_squares
  expect Shape.of_rows([2, 0]) fails :uneven_rows
  expect Shape.of_rows([13, 13, 13, 13, 13]) fails :too_many_squares
  expect Shape.of_rows(List.filled(65, 1)) fails :too_many_squares
}
