import random
import ./helpers { trie_of }
import ./model

fn words_found(words: Str, text: Str) -> Int {
  prefixes = trie_of(words.words().map(word => "{word}"))
  var scorer = Scorer.new(prefixes)
  scorer.score(Grid.parse(text))
}

test words_found {
  "cat core rat", "cat/ore" => 3
  "ab", "ab/ba"             => 1
  "aba", "ab"               => 0
  "cd", "abc/def"           => 0
  "a", "a"                  => 1
  "", "ab/cd"               => 0
}

test "every letter of the alphabet is found" {
  expect words_found("abcdefghijklmnopqrstuvwxyz zyx az", "abcdefghijklm/zyxwvutsrqpon") == 3
}

test "a word can use all 64 squares" {
  word = "abcdefgh".repeat(8)
  expect words_found("{word} {word}a", word) == 1
}

test "many more paths than fit in a batch still count once" {
  expect words_found("aaaaa aaaaab", "aaaa/aaaa/aaaa/aaaa") == 1
}

test "one scorer agrees with the model on grid after grid" (seed: u32) {
  var rng = random.new(seed)
  words = model.random_words(edit rng, rng.below(80))
  prefixes = trie_of(words)
  var scorer = Scorer.new(prefixes)
  for _ in 0..2 {
    (rows, columns) = (rng.between(1, 8), rng.between(1, 8))
    for _ in 0..2 {
      text = model.random_grid(edit rng, rows, columns)
      expect scorer.score(Grid.parse(text)) == model.score(words, text)
    }
  }
}
