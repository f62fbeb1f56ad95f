import random
import ./model
import ./word_list { WordList }

fn trie_of(words: [Text]) -> Trie { Trie.new(WordList.parse(words.join("\n")), _ => true) }

// Fills the places with the first grids, as a climb might have.
fn leaders_for(puzzle: model.Puzzle, places: Size) -> Leaderboard {
  var leaders = Leaderboard.new(Family.parse(puzzle.pattern()), places)
  for text in puzzle.grids().first_items(20) {
    _ = leaders.offer(Grid.parse(text), model.score(puzzle.words, text))
  }

  leaders
}

const patient = Limits { max_looseness: 1000, max_work_per_word: 1 << 30 }

test "it finds the same best scores as trying every grid, and counts them all" (
  seed: u32,
  is_short: Bool,
) {
  var rng = random.new(seed)
  shapes = [
    (3, 3, "aehoyz"),
    (4, 2, "aehz"),
    (5, 1, "ahz"),
    (6, 3, "ahz"),
    (8, 4, "az"),
    (9, 3, "hz"),
  ]
  (size, columns, letters) = shapes[rng.below(shapes.size)]
  words = model.random_words(edit rng, rng.below(40), "{letters}b") + ["a", "z", "h"]
  puzzle = model.Puzzle { words, columns, squares: List.filled(size, letters) }
  places = rng.between(1, 4)
  var leaders = leaders_for(puzzle, places)
  limits = if is_short { Limits { ..patient, max_job_work: 0 } } else { patient }
  tally = search(trie_of(words), edit leaders, limits, () => false) else panic("it gave up")
  expect tally.total() == leaders.family.member_count()
  expect leaders.entries.map(entry => Int(entry.score)) == puzzle.best_scores(places)
}

test "every grid of any nine letters is counted" {
  words: List<Text> = ["quizzical", "quiz", "ziz", "cal", "i"]
  var leaders = Leaderboard.new(Family.parse(".../.../..."), 1)
  _ = leaders.offer(Grid.parse("qui/xzz/cal"), 4)
  tally = search(trie_of(words), edit leaders, patient, () => false) else panic("it gave up")
  expect tally.total() == Nat.from_u64(26).pow(9) and leaders.entries[0].score == 5
}

test "it gives no tally if it's stopped, takes too long or doesn't suit the family" {
  puzzle = model.Puzzle {
    words: ["a", "ah", "haz", "zaza"],
    columns: 2,
    squares: List.filled(6, "ahz"),
  }

  words = trie_of(puzzle.words)
  var leaders = leaders_for(puzzle, 1)
  expect search(words, edit leaders, patient, () => true) is none
  expect search(words, edit leaders, Limits { ..patient, max_work_per_word: 0 }, () => false)
    is none
  expect search(words, edit leaders, Limits { ..patient, max_looseness: 0 }, () => false) is none
  expect not suits(Family.parse(each("[ab].", "...../.....")))
}
