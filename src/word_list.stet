// Reads a word list, which has a word on each line.
import ./grid { Letter }
import ./shape { max_squares }

// The words are in alphabetical order, with no repeats. A line is unspellable if it has something
// other than the letters A to Z, since no square can hold that.
pub type WordList {
  pub readonly letters: List<Letter>,  // It has one word after another.
  pub readonly sizes: List<u8>,
  pub readonly unspellable_count: Size,
  pub readonly first_unspellable_line: Int?,  // Lines count from 1, blank ones included.
}

pub const byte_order_mark = "\u{feff}"
const alphabet = ascii_set_where(byte => byte is 'a'..='z' | 'A'..='Z')
const line_ends = ascii_set("\n\r")

// Leaves out the words that have fewer than `min_length` letters, and those that are too long for
// any grid, which also limits the depth of every walk.
pub fn WordList.parse(contents: [u8], min_length: Int = 1) -> WordList {
  text = contents.strip_prefix(byte_order_mark) else contents
  var spelled = List<u8>(), sizes = List<u8>(), unspellable_count = 0, at = 0
  var first_unspellable_line: Int? = none
  spelled.reserve(text.size)
  while at < text.size {
    var end = text.skip(at, alphabet), word = text[at..end]
    if end < text.size and not line_ends.has(text[end]) {
      end = at + (text[at..].find_in(line_ends) else text.size - at)
      word = text[at..end].trim()
      if word.skip(0, alphabet) < word.size {
        if unspellable_count == 0 { first_unspellable_line = 1 + line_end_count(text[..at]) }
        unspellable_count += 1
        word = word[..0]
      }
    }

    if max(min_length, 1) <= word.size <= max_squares {
      spelled.extend(word)
      sizes.push(u8(word.size))
    }

    at = end + 1
  }

  for edit byte in spelled { byte = byte.lower_ascii() }
  if not is_in_order(spelled, sizes) { put_in_order(edit spelled, edit sizes) }
  WordList { letters: letters_of(spelled), sizes, unspellable_count, first_unspellable_line }
}

// Returns the words that are in any of the lists. It has no lines, so none is unspellable.
pub fn WordList.union(lists: [WordList]) -> WordList {
  var spelled = List<u8>(), sizes = List<u8>()
  for list in lists {
    spelled.extend(list.letters.map(letter => 'a' + letter))
    sizes.extend(list.sizes)
  }

  if not is_in_order(spelled, sizes) { put_in_order(edit spelled, edit sizes) }
  WordList {
    letters: letters_of(spelled),
    sizes,
    unspellable_count: 0,
    first_unspellable_line: none,
  }
}

// A line ends with LF, CR or CR LF.
fn line_end_count(text: [u8]) -> Size {
  text.replace("\r\n", "\n").count(byte => line_ends.has(byte))
}

simd fn letters_of(spelled: [u8]) -> List<Letter> { spelled.map(byte => Letter(byte - 'a')) }

pub spec fn WordList.start_of(self, index: Int) -> Int {
  decreases index
  claim result >= 0

  if index <= 0 { 0 } else { @start_of(index - 1) + (@sizes.get(index - 1) else 0) }
}

pub spec fn WordList.word(self, index: Int) -> [Letter] {
  @letters.slice(@start_of(index), @start_of(index + 1)) else []
}

pub spec fn WordList.has(self, word: [Letter]) -> Bool {
  any index in 0..@sizes.size { @word(index) == word }
}

// Most lists come sorted, and finding that out is far quicker than sorting them.
fn is_in_order(spelled: [u8], sizes: [u8]) -> Bool {
  var at = 0, last = spelled[..0]
  for size in sizes {
    word = spelled[at..at + size]
    if word <= last { return false }
    at += size
    last = word
  }

  true
}

fn put_in_order(edit spelled: List<u8>, edit sizes: List<u8>) {
  unsorted = replace(edit spelled, [])
  var words = List<[u8]>(), at = 0
  for size in sizes {
    words.push(unsorted[at..at + size])
    at += size
  }

  words.sort_by(word => word)
  words.dedup()
  for word in words { spelled.extend(word) }
  sizes = words.map(word => u8(word.size))
}
