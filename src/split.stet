// Divides a family that's too large to search in one piece.
import ./family { Choices, Family }
import ./grid { Grid, Letters }
import ./shape { Square }

// A, E, I, O, U and Y. Letters that behave alike give tighter bounds, so these are kept together.
const vowels: Letters = 0b01_0001_0000_0100_0001_0001_0001

// Returns two smaller families that have the members of this one between them.
pub fn divide(members: Family) -> List<Family> {
  square = widest_square(members)
  (first, second) = halves(members, square)
  [first, second]
}

fn widest_square(members: Family) -> Square {
  members.open_squares().max_by(square => members.allowed[square].count_ones())
    else panic("a single grid can't be divided")
}

// Shares out one square's letters.
fn halves(members: Family, square: Square) -> (Family, Family) {
  // Each member is in just one half, and the halves have nothing else.
  claim every board: Grid {
    Int(result.0.has(board)) + Int(result.1.has(board)) == Int(members.has(board))
  }

  choices = members.allowed[square]
  half = half_of(choices)
  var first = members, second = members
  first.allowed[square] = choices & half
  second.allowed[square] = choices & ~half
  (first, second)
}

fn half_of(choices: Choices) -> Letters {
  if choices & vowels != 0 and choices & ~vowels != 0 { return vowels }
  var later: Letters = choices
  for _ in 0..choices.count_ones() / 2 { later &= later - 1 }
  later
}
