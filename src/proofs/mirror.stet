// Why turns and flips sort grids into puzzles, each of whose grids spells the same words.
part of mirror

pub proof fn turn_moves_square(turn: Turn, outline: Shape, square: Int) {
  spec source = turn.source_of(outline, square)

  require turn.suits(outline), 0 <= square < outline.size()

  claim 0 <= source < outline.size()
  claim (source / outline.columns, source % outline.columns)
    == turn.moved(outline, square / outline.columns, square % outline.columns)
}

pub spec fn Turn.undone(self) -> Turn {
  if not @transposes { return self }
  Turn { flips_rows: @flips_columns, flips_columns: @flips_rows, transposes: true }
}

// Returns the turn whose source for a square is `next`'s source for this turn's.
pub spec fn Turn.then(self, next: Turn) -> Turn {
  Turn {
    flips_rows: @flips_rows != if @transposes { next.flips_columns } else { next.flips_rows },
    flips_columns: @flips_columns != if @transposes { next.flips_rows } else { next.flips_columns },
    transposes: @transposes != next.transposes,
  }
}

pub proof fn turns_combine(first: Turn, next: Turn, outline: Shape, square: Int) {
  require first.suits(outline), next.suits(outline), 0 <= square < outline.size()
  claim first.then(next).source_of(outline, square)
    == next.source_of(outline, first.source_of(outline, square))

  turn_moves_square(first, outline, square)
}

pub proof fn turn_keeps_neighbors(turn: Turn, outline: Shape, a: Int, b: Int) {
  require turn.suits(outline), 0 <= a < outline.size(), 0 <= b < outline.size()
  claim (a == b) == (turn.source_of(outline, a) == turn.source_of(outline, b))
  claim outline.touches(a, b)
    == outline.touches(turn.source_of(outline, a), turn.source_of(outline, b))

  turn_moves_square(turn, outline, a)
  turn_moves_square(turn, outline, b)
}

pub proof fn turn_keeps_puzzle(turn: Turn, board: Grid, image: Grid) {
  require turn.gives(board, image)
  claim same_puzzle(board, image)
}

pub proof fn puzzle_has_itself(board: Grid) { claim same_puzzle(board, board) }

pub proof fn puzzle_is_shared(a: Grid, b: Grid) {
  claim if same_puzzle(a, b) { same_puzzle(b, a) }

  prove every turn: Turn {
    if turn.gives(a, b) { same_puzzle(b, a) }
  } by {
    prove every square, letter in a.letters {
      b.letters.get(turn.undone().source_of(b.shape, square)) == letter
    } by {
      turn_moves_square(turn.undone(), a.shape, square)
    }
  }
}

pub proof fn puzzles_chain(a: Grid, b: Grid, c: Grid) {
  claim if same_puzzle(a, b) and same_puzzle(b, c) { same_puzzle(a, c) }

  prove every first: Turn {
    every second: Turn {
      if first.gives(a, b) and second.gives(b, c) { same_puzzle(a, c) }
    }
  } by {
    prove every square, letter in c.letters {
      a.letters.get(second.then(first).source_of(a.shape, square)) == letter
    } by {
      turns_combine(second, first, a.shape, square)
    }

    turn_keeps_puzzle(second.then(first), a, c)
  }
}

pub proof fn mirror_keeps_puzzle(mirrors: [Mirror], used: Mirror, board: Grid, image: Grid) {
  require are_all_for(mirrors, board.shape), mirrors.has(used), used.gives(board, image)
  claim same_puzzle(board, image)
}

pub proof fn each_image_has_a_mirror(mirrors: [Mirror], board: Grid, image: Grid) {
  require are_all_for(mirrors, board.shape), same_puzzle(board, image)
  claim any each in mirrors { each.gives(board, image) }
}

pub proof fn image_spells_no_more(board: Grid, image: Grid, word: [Letter]) {
  require same_puzzle(board, image)
  claim if spells(image, word) { spells(board, word) }

  prove every turn: Turn {
    every path: Path {
      if turn.gives(board, image) and traces(image, path.squares, word) { spells(board, word) }
    }
  } by {
    path_is_moved(turn, board, image, path.squares, word)
  }
}

proof fn path_is_moved(turn: Turn, board: Grid, image: Grid, path: [Int], word: [Letter]) {
  require turn.gives(board, image), traces(image, path, word)
  claim spells(board, word)

  moved = path.map(square => turn.source_of(board.shape, square))
  prove every i in 0..path.size {
    0 <= moved[i] < board.shape.size() and word[i] == board.letters[moved[i]]
  } by {
    turn_moves_square(turn, board.shape, path[i])
  }

  prove every i in 1..path.size { board.shape.touches(moved[i - 1], moved[i]) } by {
    turn_keeps_neighbors(turn, board.shape, path[i - 1], path[i])
  }

  prove every i in 0..path.size {
    every j in 0..i { moved[i] != moved[j] }
  } by {
    turn_keeps_neighbors(turn, board.shape, path[i], path[j])
  }

  rules.path_spells(board, moved, word)
}
