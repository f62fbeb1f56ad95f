// The outline of a grid, and which of its squares touch. Squares are numbered from 0, row by row.
import ./bit_set { has_bit }

// A set of squares has to fit in one machine word.
pub const max_squares = 64

pub type Square = Int where 0 <= it < max_squares
pub type Side = Int where 1 <= it <= max_squares

// A set of squares, in which square n is bit n.
pub type Squares = u64

pub data Shape { rows: Side, columns: Side } where rows * columns <= max_squares

pub table ShapeError | message: LogLine {
  no_squares         | "a grid needs at least one square"
  uneven_rows        | "every row needs the same number of squares"
  too_many_squares   | "a grid can have at most 64 squares"
}

pub ShapeError is Shown {
  fn text(self) -> LogLine { @message }
}

// Returns the shape whose rows have these numbers of squares.
pub fn Shape.of_rows(sizes: [Size]) -> Shape {
  if sizes.all(size => size == 0) { fail ShapeError.no_squares }
  if sizes.any(size => size != sizes[0]) { fail ShapeError.uneven_rows }
  if sizes[0] > max_squares / sizes.size { fail ShapeError.too_many_squares }
  Shape { rows: sizes.size, columns: sizes[0] }
}

pub fn Shape.size(self) -> Side { @rows * @columns }

// Two different squares touch if they share a side or a corner.
pub spec fn Shape.touches(self, a: Int, b: Int) -> Bool {
  0 <= a < @rows * @columns
    and 0 <= b < @rows * @columns
    and a != b
    and -1 <= a / @columns - b / @columns <= 1
    and -1 <= a % @columns - b % @columns <= 1
}

pub inline fn only(square: Square) -> Squares { u64(1) << square }

// Returns the squares that touch this one.
pub fn Shape.neighbors(self, square: Square) -> Squares {
  require square < @size()
  claim every other in 0..max_squares { has_bit(result, other) == @touches(square, other) }

  var found: Squares = 0
  for other in 0..@size() {
    rows_apart = (square / @columns - other / @columns).abs()
    columns_apart = (square % @columns - other % @columns).abs()
    if max(rows_apart, columns_apart) == 1 { found |= only(other) }
  }

  found
}

// Returns each square's neighbors. The table is full size so that no lookup needs a guard.
pub fn Shape.neighbor_table(self) -> [Squares; max_squares] {
  claim @has_neighbors(result)

  var neighbors = [u64(0); max_squares]
  for square in 0..@size() { neighbors[square] = @neighbors(square) }
  neighbors
}

pub spec fn Shape.has_neighbors(self, neighbors: [Squares; max_squares]) -> Bool {
  opaque
  every square in 0..@size() {
    every other in 0..max_squares { has_bit(neighbors[square], other) == @touches(square, other) }
  }
}
