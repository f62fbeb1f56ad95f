// A grid with one letter in each square. It's written row by row, as in "cat/ore".
import ./shape { Shape }

pub const alphabet_size = 26

// A is 0, and Z is 25.
pub type Letter = u8 where it < alphabet_size

// A set of letters, in which letter n is bit n.
pub type Letters = u32

pub const all_letters: Letters = (1 << alphabet_size) - 1

// This lets a claim speak of every word, however long.
pub spec data Word { letters: List<Letter> }

pub data Grid { shape: Shape, letters: List<Letter> } where letters.size == shape.size()

pub type NotALetter { pub found: Char }

pub NotALetter is Shown {
  fn text(self) -> LogLine { "expected a letter from A to Z, but found {@found}" }
}

// Capitals are read as small letters.
pub fn letter_of(character: Char) -> Letter? {
  if character is 'a'..='z' | 'A'..='Z' {
    u8(Int(character.lower_ascii()) - Int('a'))
  } else {
    none
  }
}

pub inline fn has_letter(letters: Letters, letter: Letter) -> Bool { (letters >> letter) & 1 == 1 }

pub proof fn lowest_letter(letters: Letters) {
  require letters != 0, letters & ~all_letters == 0
  claim letters.trailing_zeros() < alphabet_size
    and has_letter(letters, Letter(letters.trailing_zeros()))
  claim every letter: Letter {
    has_letter(letters & (letters - 1), letter)
      == (has_letter(letters, letter) and letter != letters.trailing_zeros())
  }
}

pub inline fn each_letter(letters: Letters, visit: fn(Letter)) {
  var remaining = letters
  while remaining != 0 {
    visit(Letter(remaining.trailing_zeros()))
    remaining &= remaining - 1
  }
}

// Counts the letters of a set that come before this one.
pub spec fn position_of(letters: Letters, letter: Letter) -> Int {
  (letters & ((u32(1) << letter) - 1)).count_ones()
}

pub spec fn lists(listed: [Letter], letters: Letters) -> Bool {
  every i, letter in listed {
    has_letter(letters, letter) and position_of(letters, letter) == i
  }
    and every letter: Letter {
      if has_letter(letters, letter) { listed.get(position_of(letters, letter)) == letter }
    }
}

pub fn list_letters(letters: Letters) -> List<Letter> {
  claim lists(result, letters) and result.size == (letters & all_letters).count_ones()

  var listed = List<Letter>()
  for number in 0..alphabet_size {
    invariant listed.size == (letters & ((u32(1) << number) - 1)).count_ones()

    invariant every letter: Letter {
      if letter < number and has_letter(letters, letter) {
        listed.get(position_of(letters, letter)) == letter
      }
    }

    proof one_more_letter(letters, Letter(number))
    if has_letter(letters, Letter(number)) { listed.push(Letter(number)) }
  }

  listed
}

proof fn one_more_letter(letters: Letters, letter: Letter) {
  claim (letters & ((u32(1) << (letter + 1)) - 1)).count_ones()
    == position_of(letters, letter) + Int(has_letter(letters, letter)) by bits
}

pub proof fn positions_are_in_order(letters: Letters, a: Letter, b: Letter) {
  require has_letter(letters, a)
  claim position_of(letters, a) < (letters & all_letters).count_ones() by bits
  claim if a < b { position_of(letters, a) < position_of(letters, b) } by bits
}

pub fn spell(letters: [Letter]) -> Text {
  var text = ""
  for letter in letters { text.push('a' + letter) }
  text
}

pub fn Grid.parse(text: Str) -> Grid {
  var letters = List<Letter>(), row_sizes = List<Size>()
  for row in text.split('/') {
    for found in row.chars {
      letters.push(letter_of(found) else fail NotALetter { found })
    }

    row_sizes.push(row.size)
  }

  Grid { shape: Shape.of_rows(row_sizes), letters }
}

// Like `Grid.parse`, but it makes no lists, and only says that the text isn't a grid.
pub fn read_letters(text: [u8], edit letters: [Letter; shape.max_squares]) -> Shape? {
  columns = text.find_or_end('/')
  var rows = 0, count = 0
  for start in 0..=text.size by columns + 1 {
    line = try text.slice(start, start + columns)
    if columns == 0
        or count + columns > shape.max_squares
        or (text.get(start + columns) else '/') != '/' {
      return none
    }

    for byte in line {
      letters[count] = try letter_of(Char(byte))
      count += 1
    }

    rows += 1
  }

  Shape { rows, columns }
}

pub fn Grid.text(self) -> Text {
  @letters.chunks(@shape.columns).map(row => spell(row)).join("/")
}
