// Why a member that fits has an open square for each letter that the fixed squares lack.
part of pin

spec fn is_open(members: Family, square: Int) -> Bool {
  members.allowed.get(square) is some(choices) and not choices.is_power_of_two()
}

// Counts the open squares before `end` in which the grid has one of these letters.
spec fn count_open_with(members: Family, board: Grid, letters: Letters, end: Int) -> Int {
  decreases end
  claim result >= 0

  if end <= 0 { return 0 }
  counts = is_open(members, end - 1) and grid.has_letter(letters, board.letters.get(end - 1) else 0)
  count_open_with(members, board, letters, end - 1) + Int(counts)
}

// Says whether the grid has one of these letters in each open square.
spec fn has_only(members: Family, board: Grid, letters: Letters) -> Bool {
  every square, letter in board.letters {
    not is_open(members, square) or grid.has_letter(letters, letter)
  }
}

// The letters that are left have to come from the open squares before `end`, or from later squares.
spec fn are_left(demands: Demands, members: Family, left: [Int; alphabet_size], end: Int) -> Bool {
  opaque
  0 <= end <= members.allowed.size and every board: Grid {
    every letter: Letter {
      if members.has(board) and demands.fit(board) {
        left[letter] + board.letters[..end].count_of(letter)
          <= count_open_with(members, board, u32(1) << letter, end) + board.letters.count_of(letter)
      }
    }
  }
}

proof fn all_are_left(demands: Demands, members: Family) {
  claim are_left(demands, members, demands.letter_counts, 0)

  prove every board: Grid {
    if demands.fit(board) {
      every letter: Letter {
        demands.letter_counts[letter] <= board.letters.count_of(letter)
      }
    }
  } by {
    fit.fitting_grid_has_letters(demands, board)
  }
}

// In a member that fits, at least `count` open squares have one of these letters.
spec fn take_squares(demands: Demands, members: Family, letters: Letters, count: Int) -> Bool {
  every board: Grid {
    if members.has(board) and demands.fit(board) {
      count <= count_open_with(members, board, letters, members.allowed.size)
    }
  }
}

proof fn counts_add_up(members: Family, board: Grid, a: Letters, b: Letters, end: Int) {
  require a & b == 0
  decreases end
  claim count_open_with(members, board, a | b, end)
    == count_open_with(members, board, a, end) + count_open_with(members, board, b, end)

  if end > 0 { counts_add_up(members, board, a, b, end - 1) }
}

proof fn letter_is_missing(
  demands: Demands,
  members: Family,
  left: [Int; alphabet_size],
  missing: Letters,
  count: Int,
  letter: Letter,
) {
  spec (size, more) = (members.allowed.size, missing | (u32(1) << letter))

  require are_left(demands, members, left, size), take_squares(demands, members, missing, count)
  require missing >> letter == 0

  claim take_squares(demands, members, more, count + left[letter])

  prove every board: Grid {
    if members.has(board) and demands.fit(board) {
      count + left[letter] <= count_open_with(members, board, more, size)
    }
  } by {
    counts_add_up(members, board, missing, u32(1) << letter, size)
  }
}

proof fn count_is_of_open_squares(members: Family, board: Grid, letters: Letters, end: Int) {
  spec open_count = members.allowed[..end].count(choices => not choices.is_power_of_two())

  require members.has(board), 0 <= end <= members.allowed.size
  decreases end

  claim count_open_with(members, board, letters, end) <= open_count
  claim count_open_with(members, board, letters, end) < open_count or every square in 0..end {
    not is_open(members, square) or grid.has_letter(letters, board.letters[square])
  }

  if end > 0 { count_is_of_open_squares(members, board, letters, end - 1) }
}

// If the letters take all of the open squares, those have no others.
proof fn open_squares_are_enough(members: Family, open: Squares, letters: Letters) {
  require open.count_ones() == members.allowed.count(choices => not choices.is_power_of_two())
  claim every board: Grid {
    if members.has(board) {
      taken = count_open_with(members, board, letters, members.allowed.size)
      taken < open.count_ones()
        or (taken == open.count_ones() and has_only(members, board, letters))
    }
  } by {
    count_is_of_open_squares(members, board, letters, members.allowed.size)
  }
}
