// Reads a word list, which has a word on each line.
import ./grid { Letter }

pub type Word = List<Letter>

// The words are in alphabetical order, with no repeats. A line is unspellable if it has something
// other than the letters A to Z, since no square can hold that.
pub type WordList { pub readonly words: List<Word>, pub readonly unspellable_count: Size }

const byte_order_mark = "\u{feff}"

// Leaves out the words that have fewer than `min_length` letters.
pub fn WordList.parse(contents: [u8], min_length: Int = 1) -> WordList {
  var words = List<Word>(), unspellable_count = 0
  for line in (contents.strip_prefix(byte_order_mark) else contents).split_where(is_line_end) {
    text = line.trim()
    if text.is_empty() { continue }
    word = text.filter_map(byte => grid.letter_of(Char(byte)))
    if word.size < text.size {
      unspellable_count += 1
    } else if word.size >= min_length {
      words.push(word)
    }
  }

  words.sort()
  words.dedup()
  WordList { words, unspellable_count }
}

fn is_line_end(byte: u8) -> Bool { byte == '\n' or byte == '\r' }
