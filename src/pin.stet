// Works out the next step toward the grids of a family that fit. The theme is pinned a letter at a
// time, by parting the grids that have the letter in some square from those that don't.
part proofs/pin

import ./family { Choices, Family }
import ./fit { Demands, Start }
import ./grid { Grid, Letter, Letters, alphabet_size }
import ./shape { Square, Squares }

pub type Advice =
  | rule_out  // No member fits.
  | narrow(Family)  // This smaller family has all the members that fit.
  | pin(Letter, Squares)  // A theme word could go on with this letter in any of these open squares.
  | search  // The fixed squares spell the theme, and no one letter more would spell a banned word.

// No member that fits is ruled out or narrowed away.
pub spec fn Advice.loses_nothing(self, demands: Demands, members: Family) -> Bool {
  every board: Grid {
    if members.has(board) and demands.fit(board) {
      self is not :rule_out and if self is :narrow(fewer) { fewer.has(board) }
    }
  }
}

pub fn advise(demands: Demands, members: Family) -> Advice {
  require members.shape == demands.outline
  claim result.loses_nothing(demands, members)

  var ban_steps = 0
  advise_and_count(demands, members, edit ban_steps)
}

// Adds the steps of its walks through the banned words to `ban_steps`, for a caller with a budget.
pub fn advise_and_count(demands: Demands, members: Family, edit ban_steps: Int) -> Advice {
  require members.shape == demands.outline
  claim result.loses_nothing(demands, members)

  if not demands.are_given { return :search }
  open = members.open_set()
  (missing, missing_count) = missing_letters(demands, members)
  proof open_squares_are_enough(members, open, missing)
  if missing_count > open.count_ones() or demands.force_banned(members, open, edit ban_steps) {
    return :rule_out
  }

  if missing_count == open.count_ones() {
    fewer = limited_to(members, missing) else return :rule_out
    if fewer != members { return :narrow(fewer) }
  }

  // The word with the fewest ways to go on is the soonest to show a dead end.
  var next: (Letter, Start)? = none
  for word in demands.theme {
    lead = demands.lead_for(word, members, open) else return :rule_out
    :started(start) = lead else continue
    if next is not some((_, other)) or urgency(start) > urgency(other) {
      next = (word[word.size - start.letters_left], start)
    }
  }

  if next is some((letter, start)) { return :pin(letter, start.squares) }
  fewer = without_banned(demands, members, edit ban_steps) else return :rule_out
  if fewer != members { :narrow(fewer) } else { :search }
}

fn urgency(start: Start) -> (Int, Int) { (-start.squares.count_ones(), start.letters_left) }

// Returns the letters that the theme needs more of than the fixed squares have, and how many open
// squares those would take.
fn missing_letters(demands: Demands, members: Family) -> (Letters, Int) {
  claim every board: Grid {
    if members.has(board) and demands.fit(board) {
      result.1 <= count_open_with(members, board, result.0, members.allowed.size)
    }
  }

  var left = demands.letter_counts
  proof all_are_left(demands, members)
  for square, choices in members.allowed {
    invariant are_left(demands, members, left, square)

    if choices.is_power_of_two() { left[choices.trailing_zeros()] -= 1 }
  }

  var missing: Letters = 0, count = 0
  for letter in 0..alphabet_size {
    // A member that fits spends at least `count` open squares on the letters so far.
    invariant take_squares(demands, members, missing, count)

    proof letter_is_missing(demands, members, left, missing, count, Letter(letter))
    if left[letter] <= 0 { continue }
    missing |= u32(1) << letter
    count += left[letter]
  }

  (missing, count)
}

// Returns the members that have one of these letters in each open square, if there are any.
fn limited_to(members: Family, letters: Letters) -> Family? {
  claim every board: Grid {
    if members.has(board) and has_only(members, board, letters) {
      result is some(kept) and kept.has(board)
    }
  }

  var fewer = members
  for square, choices in members.allowed {
    invariant fewer.shape == members.shape and every board: Grid {
      if members.has(board) and has_only(members, board, letters) { fewer.has(board) }
    }

    if not choices.is_power_of_two() { fewer.allowed[square] = try Choices.of(choices & letters) }
  }

  fewer
}

// Drops each letter that would spell a banned word with the fixed squares. Returns none if a square
// has no other.
fn without_banned(demands: Demands, members: Family, edit ban_steps: Int) -> Family? {
  proved require members.shape == demands.outline
  claim every board: Grid {
    if members.has(board) and not demands.ban(board) { result is some(kept) and kept.has(board) }
  }

  var fewer = members
  for square, choices in members.allowed {
    if choices.is_power_of_two() { continue }
    fewer.allowed[square] = try Choices.of(safe_letters(demands, members, square, edit ban_steps))
  }

  fewer
}

fn safe_letters(demands: Demands, members: Family, square: Square, edit ban_steps: Int) -> Letters {
  proved require members.shape == demands.outline and square < members.allowed.size
  claim result <= grid.all_letters and every board: Grid {
    if members.has(board) and not demands.ban(board) {
      grid.has_letter(result, board.letters[square])
    }
  }

  var safe: Letters = members.allowed[square], tried = members
  open = members.open_set() & ~shape.only(square)
  for letter in 0..alphabet_size {
    invariant tried.shape == members.shape and every other, choices in members.allowed {
      other == square or tried.allowed[other] == choices
    }

    if not members.allows(square, Letter(letter)) { continue }
    tried.allowed[square] = u32(1) << letter
    if demands.force_banned(tried, open, edit ban_steps) { safe &= ~(u32(1) << letter) }
  }

  safe
}
