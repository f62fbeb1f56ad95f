import random
import ./helpers { trie_of }
import ./model

test "it moves just when the model's score is enough" (seed: u32, has_room: Bool) {
  var rng = random.new(seed)
  words = model.random_words(edit rng, rng.below(60))
  prefixes = trie_of(words)
  (rows, columns) = (rng.between(1, 4), rng.between(1, 9))
  var board = Grid.parse(model.random_grid(edit rng, rows, columns))
  var tracker = Tracker.new(prefixes, board, if has_room { 65_000 } else { rng.below(300) })
  expect tracker.score == model.score(words, board.text())
  for _ in 0..5 {
    var next = board
    for _ in 0..rng.below(4) {
      next.letters[rng.below(rows * columns)] = model.random_text(edit rng, 1)[0] - 'a'
    }

    score = model.score(words, next.text())
    least = score + rng.below(2)
    answer = tracker.move_to(next, least)
    expect if score >= least { answer == score } else { score <= answer < least }
    if score >= least { board = next }
    expect tracker.board == board and tracker.score == model.score(words, board.text())
  }
}

test "a word that can avoid each changed square, but not both, is lost" {
  prefixes = trie_of(["ab"])
  var tracker = Tracker.new(prefixes, Grid.parse("bab"))
  expect tracker.move_to(Grid.parse("cac"), 1) == 0
  expect tracker.score == 1 and tracker.move_to(Grid.parse("cab"), 1) == 1
}

test "every letter is found in all 32 squares" {
  word = "abcdefghijklmnopqrstuvwxyzabcdef"
  prefixes = trie_of([word, "zabcdefg", "ez"])
  var tracker = Tracker.new(prefixes, Grid.parse(word))
  expect tracker.score == 1
  expect tracker.move_to(Grid.parse("{word[..31]}z"), 0) == 1 and tracker.score == 1
}
