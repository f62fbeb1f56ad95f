// A slow and obvious version of the rules, for the tests to compare against. It works on text, and
// calls nothing of the program's.
import random

// Returns the different words that a grid such as "cat/ore" spells, in alphabetical order.
pub fn words_in(words: [Text], grid: Str) -> List<Text> {
  rows = grid.split('/').list()
  Set.of(words).keys().filter(word => can_finish(rows, word, [])).sorted()
}

pub fn score(words: [Text], grid: Str) -> Int { words_in(words, grid).size }

// `path` has the row and column of each of the word's letters so far.
fn can_finish(rows: [Str], word: Str, path: [(Int, Int)]) -> Bool {
  if path.size == word.size { return true }
  for row, line in rows {
    for column, letter in line.bytes {
      if letter != word[path.size] or path.has((row, column)) { continue }
      if path.last() is some((r, c)) and ((r - row).abs() > 1 or (c - column).abs() > 1) {
        continue
      }

      if can_finish(rows, word, path + [(row, column)]) { return true }
    }
  }

  false
}

// With so few letters, most words have several paths or nearly have one. These include vowels and
// consonants, and both ends of the alphabet.
pub const few_letters = "aehoyz"

pub fn random_text(edit rng: random.Rng, size: Size, letters: Str = few_letters) -> Text {
  var text = ""
  for _ in 0..size { text.push_char(Char(letters[rng.below(letters.size)])) }
  text
}

// The list isn't sorted, and may have repeats.
pub fn random_words(edit rng: random.Rng, count: Size, letters: Str = few_letters) -> List<Text> {
  List.filled_by(count, _ => random_text(edit rng, rng.between(1, 6), letters))
}

pub fn random_grid(edit rng: random.Rng, rows: Size, columns: Size) -> Text {
  List.filled_by(rows, _ => random_text(edit rng, columns)).join("/")
}

test "the model finds words along touching squares, and reuses none" {
  words: List<Text> = ["cat", "cat", "act", "rat", "tat", "core", "toe", "cot"]
  expect words_in(words, "cat/ore") == ["cat", "core", "rat"]
}
