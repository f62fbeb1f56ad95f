// The smallest changes that take one member of a family to another.
import ./family { Family }
import ./grid { Grid, Letter }
import ./shape { Square }

// Either a square gets another of its letters, or two squares trade theirs.
pub type Swap = replace(Square, Letter) | trade(Square, Square)

// Makes the swap, and returns the one that undoes it. Returns none, and leaves the grid alone, if
// the swap isn't allowed or would change nothing.
pub fn apply(change: Swap, members: Family, edit board: Grid) -> Swap? {
  claim if members.has(old board) { members.has(board) }

  match change {
    :replace(square, letter) => {
      if board.letters[square] == letter or not members.allows(square, letter) { return none }
      :replace(square, replace(edit board.letters[square], letter))
    }
    :trade(a, b) => {
      is_allowed = members.allows(a, board.letters[b]) and members.allows(b, board.letters[a])
      if board.letters[a] == board.letters[b] or not is_allowed { return none }
      board.letters.swap(a, b)
      change
    }
  }
}

pub fn all_for(members: Family) -> List<Swap> {
  var swaps = List<Swap>()
  for square, choices in members.allowed {
    if choices.is_power_of_two() { continue }
    grid.each_letter(choices, letter => swaps.push(:replace(square, letter)))
    for other in 0..square {
      if (choices & members.allowed[other]).count_ones() >= 2 { swaps.push(:trade(other, square)) }
    }
  }

  swaps
}
