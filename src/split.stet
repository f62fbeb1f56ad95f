// Divides a family that's too large to search in one piece.
import ./family { Choices, Family }
import ./grid { Grid, Letters }
import ./mirror { Mirror }
import ./shape { Square, Squares }

// A, E, I, O, U and Y. Letters that behave alike give tighter bounds, so these are kept together.
const vowels: Letters = 0b01_0001_0000_0100_0001_0001_0001

// Each member of the divided family is in just one part. A part is `mirrored` if it's the mirror
// image of one that's `kept`, so it has the same puzzles and needn't be searched.
pub data Parts { kept: List<Family>, mirrored: List<Family> }

// Halves a square's letters. If the family is symmetrical, this also halves those of the square's
// images, so that the image of each part is another part.
pub fn divide(members: Family) -> Parts {
  symmetries = symmetries_of(members)

  // A path that avoids the square is listed again for each part, so the busiest wastes least.
  busiest = mirrored_square(members)
    else members.open_squares().first()
    else panic("a single grid can't be divided")
  var squares: Squares = 0
  for each in symmetries { squares |= shape.only(each.source_of(busiest)) }

  var parts: List<Family> = [members]
  shape.each_square(squares, square => {
    parts = parts.flat_map(part => {
      (first, second) = halves(part, square)
      [first, second]
    })
  })

  // Of the parts that are each other's images, the least is kept.
  var sorted = Parts { kept: [], mirrored: [] }
  for part in take parts {
    is_least = symmetries.all(each => part.allowed <= each.image(part.allowed))
    if is_least { sorted.kept.push(part) } else { sorted.mirrored.push(part) }
  }

  sorted
}

// Returns the busiest open square that one of the family's symmetries moves. If there is one,
// dividing the family is sure to leave some parts mirrored.
pub fn mirrored_square(members: Family) -> Square? {
  symmetries = symmetries_of(members)
  members.open_squares()
    .first_where(square => symmetries.any(each => each.source_of(square) != square))
}

fn symmetries_of(members: Family) -> List<Mirror> {
  mirror.all_for(members.shape).filter(each => each.image(members.allowed) == members.allowed)
}

// Shares out one square's letters.
fn halves(members: Family, square: Square) -> (Family, Family) {
  // Each member is in just one half, and the halves have nothing else.
  claim every board: Grid {
    Int(result.0.has(board)) + Int(result.1.has(board)) == Int(members.has(board))
  }

  choices = members.allowed[square]
  half = half_of(choices)
  var first = members, second = members
  first.allowed[square] = choices & half
  second.allowed[square] = choices & ~half
  (first, second)
}

fn half_of(choices: Choices) -> Letters {
  if choices & vowels != 0 and choices & ~vowels != 0 { return vowels }
  var later: Letters = choices
  for _ in 0..choices.count_ones() / 2 { later &= later - 1 }
  later
}
