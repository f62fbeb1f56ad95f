import random
import ./model

fn spelled(list: WordList) -> List<Text> {
  var words = List<Text>()
  var at = 0
  for size in list.sizes {
    words.push(grid.spell(list.letters[at..at + size]))
    at += size
  }

  words
}

// The plain way to read a list. Returns its words, and the number of unspellable lines.
fn plain_parse(contents: [u8], min_length: Int) -> (List<Text>, Int) {
  var words = Set<Text>(), unspellable_count = 0
  for line in contents.split_where(byte => byte == '\n' or byte == '\r') {
    text = line.trim()
    if not text.all(byte => byte.is_letter()) {
      unspellable_count += 1
    } else if max(min_length, 1) <= text.size <= 64 {
      words.add(text.lower_ascii().utf8_lossy())
    }
  }

  (words.keys().sorted(), unspellable_count)
}

test "any list is read as it is the plain way" (picks: List<u8>, min_length: u8) {
  // These include the bytes on each side of both ranges of letters.
  some_bytes = concat(["aazAZm\n\n\n\n\r \t@[`\{", [0, 0xe1]])
  contents = picks.map(pick => some_bytes[pick % some_bytes.size])
  list = WordList.parse(contents, min_length % 3)
  expect (spelled(list), list.unspellable_count) == plain_parse(contents, min_length % 3)
}

test "a word is kept once, whatever its case" {
  expect spelled(WordList.parse("tea\nTEA\nate\nTea\n")) == ["ate", "tea"]
}

test "blank lines, spaces, any kind of line end and a byte-order mark are ignored" {
  list = WordList.parse("\u{feff}one\r\n\r\n  two\t\rthree")
  expect spelled(list) == ["one", "three", "two"] and list.unspellable_count == 0
}

test "lines that no grid could spell are counted" {
  list = WordList.parse(concat(["don't\ncafé\nice cream\nok\n", [0xff]]))
  expect spelled(list) == ["ok"] and list.unspellable_count == 4
}

test "short words can be left out" {
  expect spelled(WordList.parse("a\nan\nant", min_length: 2)) == ["an", "ant"]
}

test "a union has the words of one list with all the lines" (seed: u32) {
  var rng = random.new(seed)
  texts =
    List.filled_by(rng.below(4), _ => model.random_words(edit rng, rng.below(8), "az").join("\n"))
  expect WordList.union(texts.map(text => WordList.parse(text))) == WordList.parse(texts.join("\n"))
}
