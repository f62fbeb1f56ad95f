// Divides a family that's too large to search in one piece.
import ./bit_set
import ./family { Choices, Family }
import ./grid { Grid, Letters }
import ./mirror { Mirror, same_puzzle }
import ./shape { Square, Squares }

// A, E, I, O, U and Y. Letters that behave alike give tighter bounds, so these are kept together.
const vowels: Letters = 0b01_0001_0000_0100_0001_0001_0001

// Each member of the divided family is in just one part. A part is `mirrored` if it's the mirror
// image of one that's `kept`, so it has the same puzzles and needn't be searched.
pub data Parts { kept: List<Family>, mirrored: List<Family> }

// Parts the grids that have one of these letters in a square from those that have another. There
// have to be some of each.
pub data Cut { square: Square, letters: Letters }

// Halves the letters of a square. A path that avoids the square is listed again for each part, so
// the busiest wastes least.
pub fn even_cut(members: Family) -> Cut {
  busiest = mirrored_square(members)
    else members.open_squares().first()
    else panic("a single grid can't be divided")
  Cut { square: busiest, letters: half_of(members.allowed[busiest]) }
}

// If the family is symmetrical, this makes the same cut in the square's images, so that the image
// of each part is another part.
pub fn divide(members: Family, cut: Cut) -> Parts {
  // No puzzle is lost with the mirrored parts, and no grid is added.
  claim every board: Grid {
    if members.has(board) { have_puzzle(result.kept, board) }
  }

  claim every part in result.kept { part.is_within(members) }

  symmetries = symmetries_of(members)
  var squares: Squares = 0
  for each in symmetries { squares |= shape.only(each.source_of(cut.square)) }

  var parts: List<Family> = [members]
  bit_set.each_bit(squares, square => {
    invariant make_up(parts, members)

    parts = all_halves(parts, Cut { ..cut, square })
  })

  // Of the parts that are each other's images, the least is kept.
  least = parts.filter(part => symmetries.all(each => part.allowed <= each.image(part.allowed)))
  var sorted = Parts { kept: least, mirrored: [] }
  for done, part in parts {
    invariant every earlier in parts[..done] {
      sorted.kept.has(earlier) or has_image_in(least, earlier)
    }

    if least.has(part) { continue }
    if has_image_in(least, part) { sorted.mirrored.push(part) } else { sorted.kept.push(part) }
  }

  prove every board: Grid {
    if members.has(board) { have_puzzle(sorted.kept, board) }
  } by {
    mirror.puzzle_has_itself(board)
    prove have_puzzle(least, board) or any kept in sorted.kept { kept.has(board) }
  }

  sorted
}

// Says whether one of the families has the grid, or a mirror image of it.
pub spec fn have_puzzle(families: [Family], board: Grid) -> Bool {
  opaque
  any members in families {
    any image: Grid { members.has(image) and same_puzzle(board, image) }
  }
}

spec fn make_up(parts: [Family], members: Family) -> Bool {
  every board: Grid {
    members.has(board) == any part in parts { part.has(board) }
  }
}

fn has_image_in(families: [Family], part: Family) -> Bool {
  claim every board: Grid {
    if result and part.has(board) { have_puzzle(families, board) }
  }

  mirrors = mirror.all_for(part.shape)
  for each in mirrors {
    image = Family { shape: part.shape, allowed: each.image(part.allowed) }
    if families.has(image) {
      prove every board: Grid {
        if part.has(board) { have_puzzle(families, board) }
      } by {
        moved = Grid {
          shape: board.shape,
          letters: each.sources.map(source => board.letters[source]),
        }

        mirror.mirror_keeps_puzzle(mirrors, each, board, moved)
        prove image.has(moved)
      }

      return true
    }
  }

  false
}

// Returns the busiest open square that one of the family's symmetries moves. If there is one,
// dividing the family is sure to leave some parts mirrored.
pub fn mirrored_square(members: Family) -> Square? {
  symmetries = symmetries_of(members)
  members.open_squares()
    .first_where(square => symmetries.any(each => each.source_of(square) != square))
}

fn symmetries_of(members: Family) -> List<Mirror> {
  mirror.all_for(members.shape).filter(each => each.image(members.allowed) == members.allowed)
}

fn all_halves(parts: [Family], cut: Cut) -> List<Family> {
  claim every board: Grid {
    (any half in result { half.has(board) }) == any part in parts { part.has(board) }
  }

  var found = List<Family>()
  for part in parts {
    (first, second) = halves(part, cut)
    found.push(first)
    found.push(second)
  }

  found
}

// Shares out one square's letters.
pub fn halves(members: Family, cut: Cut) -> (Family, Family) {
  // Each member is in just one half, and the halves have nothing else.
  claim every board: Grid {
    Int(result.0.has(board)) + Int(result.1.has(board)) == Int(members.has(board))
  }

  choices = members.allowed[cut.square]
  var first = members, second = members
  first.allowed[cut.square] = choices & cut.letters
  second.allowed[cut.square] = choices & ~cut.letters
  (first, second)
}

fn half_of(choices: Choices) -> Letters {
  if choices & vowels != 0 and choices & ~vowels != 0 { return vowels }
  var later: Letters = choices
  for _ in 0..choices.count_ones() / 2 { later &= later - 1 }
  later
}
