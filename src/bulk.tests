import random
import ./helpers { trie_of }
import ./model

test "each grid gets the model's score, whatever the shapes around it" (seed: u32) {
  var rng = random.new(seed)
  words = model.random_words(edit rng, rng.below(30))
  var lines = "", expected = ""
  for _ in 0..3 {
    (rows, columns) = (rng.between(1, 4), rng.between(1, 9))
    for _ in 0..rng.below(if rows * columns < 10 { 40 } else { 4 }) {
      text = model.random_grid(edit rng, rows, columns)
      lines.add("{text}\n")
      expected.add("{text} {model.score(words, text)}\n")
    }
  }

  expect score_lines(trie_of(words), lines)
    == Scores { output: expected.into_bytes(), unread: none }
}

test "every letter is found in all 32 squares" {
  word = "abcdefghijklmnopqrstuvwxyzabcdef"
  expect score_lines(trie_of([word, "zabcdefg", "zyx"]), word).output == "{word} 2\n".bytes
}

test "many more paths than fit in a batch still count once" {
  text = "aaaa/aaaa/aaaa/aaaa"
  expect score_lines(trie_of(["aaaaa", "aaaaab"]), text).output == "{text} 1\n".bytes
}

test "it stops at the first line that isn't a grid" {
  expect score_lines(trie_of(["at"]), " AT \r\n\na/bc\nat\n")
    == Scores { output: copy "at 1\n".bytes, unread: "a/bc" }
}
