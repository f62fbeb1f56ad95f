// A family is all the grids that can be made by choosing one allowed letter for each square. It's
// written like a grid, where a square may also be a period for any letter, a set such as [aeiou] or
// [a-m], or the letters outside a set, as in [^qxz].
import big { Nat }
import random { Rng }
import ./bit_set
import ./grid { Grid, Letter, Letters, NotALetter, all_letters, alphabet_size }
import ./rules { spells }
import ./shape { Shape, Square, Squares }
import ./trie { Trie }
import ./word_list { WordList }

// No family is empty, since every square allows a letter.
pub type Choices = Letters where it != 0 and it <= all_letters

pub data Family { shape: Shape, allowed: List<Choices> } where allowed.size == shape.size()

pub table SetError | message: LogLine {
  unclosed         | "a set that starts with [ has to end with ]"
  empty            | "every square has to allow at least one letter"
  bad_range        | "a range has to be two letters in alphabetical order, as in [a-m]"
}

pub SetError is Shown {
  fn text(self) -> LogLine { @message }
}

pub fn Family.parse(text: Str) -> Family {
  rows = text.split('/').map(row => parse_row(row.char_list()))
  Family { shape: Shape.of_rows(rows.map(row => row.size)), allowed: rows.flatten() }
}

fn parse_row(row: [Char]) -> List<Choices> {
  var squares = List<Choices>(), at = 0
  while at < row.size {
    if row[at] == '[' {
      size = row[at..].find(']') else fail SetError.unclosed
      squares.push(parse_set(row[at + 1..at + size]))
      at += size + 1
    } else {
      squares.push(if row[at] == '.' { all_letters } else { u32(1) << parse_letter(row[at]) })
      at += 1
    }
  }

  squares
}

fn parse_set(inside: [Char]) -> Choices {
  is_negated = inside.first() == '^'
  var listed: Letters = 0, at = Int(is_negated)
  while at < inside.size {
    first = parse_letter(inside[at])
    is_range = inside.get(at + 1) == '-'
    last = if is_range {
      parse_letter(inside.get(at + 2) else fail SetError.bad_range)
    } else {
      first
    }

    if last < first { fail SetError.bad_range }
    for letter in first..=last { listed |= u32(1) << letter }
    at += if is_range { 3 } else { 1 }
  }

  Choices.of(if is_negated { all_letters & ~listed } else { listed }) else fail SetError.empty
}

fn parse_letter(found: Char) -> Letter { grid.letter_of(found) else fail NotALetter { found } }

// Returns the family that has just this grid.
pub fn Family.of(board: Grid) -> Family {
  claim result.has(board) and result.is_fixed_outside(0)
  claim every square, letter in board.letters {
    every other: Letter { result.allows(square, other) == (other == letter) }
  }

  Family { shape: board.shape, allowed: board.letters.map(letter => u32(1) << letter) }
}

pub inline fn Family.allows(self, square: Size, letter: Letter) -> Bool {
  grid.has_letter(@allowed[square], letter)
}

pub fn Family.has(self, board: Grid) -> Bool {
  board.shape == @shape
    and every square in 0..@allowed.size { @allows(square, board.letters[square]) }
}

pub spec fn Family.is_within(self, whole: Family) -> Bool {
  every board: Grid {
    if @has(board) { whole.has(board) }
  }
}

pub fn Family.first_member(self) -> Grid {
  claim @has(result)

  Grid { shape: @shape, letters: @allowed.map(choices => Letter(choices.trailing_zeros())) }
}

pub fn Family.random_member(self, edit rng: Rng) -> Grid {
  letters = @allowed.map(choices => {
    listed = grid.list_letters(choices)
    listed[rng.below(listed.size)]
  })

  Grid { shape: @shape, letters }
}

pub fn Family.member_count(self) -> Nat {
  var count = Nat.from_u64(1)
  for choices in @allowed { count = count.mul(Nat.from_u64(u64(choices.count_ones()))) }
  count
}

// Builds a tree of the words that the family has room for.
pub fn Family.possible_words(self, list: WordList) -> Trie {
  // So a member scores just what it would with the whole list.
  claim every board: Grid {
    every word: grid.Word {
      if @has(board) and spells(board, word.letters) {
        result.has(word.letters) == list.has(word.letters)
      }
    }
  }

  room = @room()
  Trie.new(list, word => room.has_letters_for(word))
}

// The number of a family's squares, and how many of them allow each letter.
pub type Room { size: Size, squares_for: [u8; alphabet_size] }

pub fn Family.room(self) -> Room {
  claim result.is_for(self)

  var squares_for = [u8(0); alphabet_size]
  for letter in 0..alphabet_size {
    squares_for[letter] = u8(@allowed.count(choices => grid.has_letter(choices, Letter(letter))))
  }

  Room { size: @allowed.size, squares_for }
}

pub spec fn Room.is_for(self, members: Family) -> Bool {
  @size == members.allowed.size and every letter: Letter {
    @squares_for[letter] == members.allowed.count(choices => grid.has_letter(choices, letter))
  }
}

// A quick test that rules out a word if too few squares allow its letters.
pub fn Room.has_letters_for(self, word: [Letter]) -> Bool {
  // It never rules out one that a member spells.
  claim every members: Family {
    every board: Grid {
      if @is_for(members) and members.has(board) and spells(board, word) { result }
    }
  } by {
    member_has_room(self, members, board, word)
  }

  if word.size > @size { return false }
  var left = @squares_for
  for done, letter in word {
    invariant every other: Letter {
      left[other] + word[..done].count_of(other) == @squares_for[other]
    }

    if left[letter] == 0 { return false }
    left[letter] -= 1
  }

  true
}

proof fn member_has_room(room: Room, members: Family, board: Grid, word: [Letter]) {
  require room.is_for(members), members.has(board), spells(board, word)
  claim word.size <= room.size
  claim every letter: Letter { word.count_of(letter) <= room.squares_for[letter] } by {
    prove every end in 0..board.letters.size + 1 {
      board.letters[..end].count_of(letter)
        <= members.allowed[..end].count(choices => grid.has_letter(choices, letter))
    }
  }

  rules.word_is_made_from_grid(board, word)
}

pub spec fn Family.are_open(self, squares: [Square]) -> Bool {
  squares.all_distinct(square => square)
    and every square in squares { square < @allowed.size }
    and every square, choices in @allowed {
      choices.is_power_of_two() or any open in squares { open == square }
    }
}

// Returns the squares that have a choice of letter. Those with the most neighbors come first, since
// they're on the most paths.
pub fn Family.open_squares(self) -> List<Square> {
  claim @are_open(result)

  List
    .filled_by(@allowed.size, square => Square(square))
    .filter(square => not @allowed[square].is_power_of_two())
    .sorted_by(square => -@shape.neighbors(square).count_ones())
}

pub spec fn Family.is_fixed_outside(self, squares: Squares) -> Bool {
  every square, choices in @allowed {
    bit_set.has_bit(squares, square) or choices.is_power_of_two()
  }
}

// Returns the open squares as a set.
pub fn Family.open_set(self) -> Squares {
  claim @is_fixed_outside(result)
  claim result.count_ones() == @allowed.count(choices => not choices.is_power_of_two())

  var open: Squares = 0
  for square, choices in @allowed {
    invariant open.count_ones() == @allowed[..square].count(each => not each.is_power_of_two())

    prove (open | shape.only(square)).count_ones() == open.count_ones() + 1 by bits
    if not choices.is_power_of_two() { open |= shape.only(square) }
  }

  open
}
