fn spelled(list: WordList) -> List<Text> { list.words.map(word => grid.spell(word)) }

test "a word is kept once, whatever its case" {
  expect spelled(WordList.parse("tea\nTEA\nate\nTea\n")) == ["ate", "tea"]
}

test "blank lines, spaces, any kind of line end and a byte-order mark are ignored" {
  list = WordList.parse("\u{feff}one\r\n\r\n  two\t\rthree")
  expect spelled(list) == ["one", "three", "two"] and list.unspellable_count == 0
}

test "lines that no grid could spell are counted" {
  list = WordList.parse(concat(["don't\ncafé\nice cream\nok\n", [0xff]]))
  expect spelled(list) == ["ok"] and list.unspellable_count == 4
}

test "short words can be left out" {
  expect spelled(WordList.parse("a\nan\nant", min_length: 2)) == ["an", "ant"]
}
