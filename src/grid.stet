// A grid with one letter in each square. It's written row by row, as in "cat/ore".
import ./shape { Shape }

pub const alphabet_size = 26

// A is 0, and Z is 25.
pub type Letter = u8 where it < alphabet_size

pub data Grid { shape: Shape, letters: List<Letter> } where letters.size == shape.size()

pub type NotALetter { pub found: Char }

pub NotALetter is Shown {
  fn text(self) -> LogLine { "expected a letter from A to Z, but found {@found}" }
}

// Capitals are read as small letters.
pub fn letter_of(character: Char) -> Letter? {
  if character is 'a'..='z' | 'A'..='Z' {
    u8(Int(character.lower_ascii()) - Int('a'))
  } else {
    none
  }
}

pub fn spell(letters: [Letter]) -> Text {
  var text = ""
  for letter in letters { text.push('a' + letter) }
  text
}

pub fn Grid.parse(text: Str) -> Grid {
  var letters = List<Letter>(), row_sizes = List<Size>()
  for row in text.split('/') {
    for found in row.chars {
      letters.push(letter_of(found) else fail NotALetter { found })
    }

    row_sizes.push(row.size)
  }

  Grid { shape: Shape.of_rows(row_sizes), letters }
}

pub fn Grid.text(self) -> Text {
  @letters.chunks(@shape.columns).map(row => spell(row)).join("/")
}
