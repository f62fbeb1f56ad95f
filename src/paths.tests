import random
import ./helpers { trie_of }
import ./model

fn spellings_in(words: [Text], text: Str) -> List<Spelling> {
  find_all(trie_of(words), Grid.parse(text))
}

test "a word with several paths gets the first" {
  expect spellings_in(["ab"], "ba/ab") == [Spelling { word: [0, 1], path: [1, 0] }]
}

test "it finds each of the model's words once" (seed: u32) {
  var rng = random.new(seed)
  words = model.random_words(edit rng, rng.below(60))
  text = model.random_grid(edit rng, rng.between(1, 8), rng.between(1, 8))
  found = spellings_in(words, text).map(spelling => grid.spell(spelling.word))
  expect found.sorted() == model.words_in(words, text)
}
