// Works out whether each letter that the theme needs can have a square of its own that allows it.
part proofs/seating

import ./family { Family }
import ./fit { Demands }
import ./grid { Grid, Letter, Letters, alphabet_size, has_letter }

// They can't if some set of letters is needed more often than there are squares that allow any of
// them. Finding that set isn't proved, so the verdict rests on counting it here.
pub fn is_impossible(demands: Demands, members: Family) -> Bool {
  claim every board: Grid {
    if result and members.has(board) { not demands.fit(board) }
  }

  crowded = crowded_letters(demands, members) else return false
  var needed = 0
  for letter in 0..alphabet_size {
    invariant every board: Grid {
      if demands.fit(board) { needed <= count_below(board.letters, crowded, letter) }
    }

    proof letter_is_needed(demands, crowded, Letter(letter))
    if has_letter(crowded, Letter(letter)) { needed += demands.letter_counts[letter] }
  }

  proof letters_take_squares(members, crowded)
  needed > members.allowed.count(choices => choices & crowded != 0)
}

// Seats the letters one by one. If one finds no square, returns it with those that were in its way.
fn crowded_letters(demands: Demands, members: Family) -> Letters? {
  var seated = List<Letter?>.filled(members.allowed.size, none)
  for letter, count in demands.letter_counts {
    for _ in 0..count {
      var asked: Letters = 0
      if not seat(Letter(letter), members, edit seated, edit asked) { return asked }
    }
  }

  none
}

// Gives the letter a square that's free, or whose letter can move to another. Each letter is only
// asked once.
fn seat(letter: Letter, members: Family, edit seated: List<Letter?>, edit asked: Letters) -> Bool {
  if has_letter(asked, letter) { return false }
  asked |= u32(1) << letter
  for square in 0..seated.size {
    if not members.allows(square, letter) { continue }
    if seated[square] is some(other) and not seat(other, members, edit seated, edit asked) {
      continue
    }

    seated[square] = letter
    return true
  }

  false
}
