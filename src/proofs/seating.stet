// Why a member that fits has a square for each letter that the theme needs.
part of seating

// Counts the letters that are in the set, and come before `end` in the alphabet.
spec fn count_below(letters: [Letter], set: Letters, end: Int) -> Int {
  letters.count(letter => letter < end and has_letter(set, letter))
}

proof fn letter_is_needed(demands: Demands, set: Letters, letter: Letter) {
  spec needed = if has_letter(set, letter) { demands.letter_counts[letter] } else { 0 }
  claim every board: Grid {
    if demands.fit(board) {
      count_below(board.letters, set, letter) + needed
        <= count_below(board.letters, set, letter + 1)
    }
  } by {
    fit.fitting_grid_has_letters(demands, board)
  }
}

proof fn letters_take_squares(members: Family, set: Letters) {
  claim every board: Grid {
    if members.has(board) {
      count_below(board.letters, set, alphabet_size)
        <= members.allowed.count(choices => choices & set != 0)
    }
  } by {
    prove every end in 0..board.letters.size + 1 {
      count_below(board.letters[..end], set, alphabet_size)
        <= members.allowed[..end].count(choices => choices & set != 0)
    }
  }
}
