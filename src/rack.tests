import random
import ./climb
import ./helpers { trie_of }
import ./model

// Fills the places with the first grids, as a climb might have.
fn leaders_for(puzzle: model.Puzzle, places: Size) -> Leaderboard {
  var leaders = Leaderboard.new(Family.parse(puzzle.pattern()), places)
  for text in puzzle.grids().first_items(20) {
    _ = leaders.offer(Grid.parse(text), model.score(puzzle.words, text))
  }

  leaders
}

const patient = Limits { max_looseness: 1000, max_work_per_word: 1 << 30 }

test "it finds the same best scores as trying every grid, and counts them all" (
  seed: u32,
  is_short: Bool,
) {
  var rng = random.new(seed)
  shapes = [
    (3, 3, "aehoyz"),
    (4, 2, "aehz"),
    (5, 1, "ahz"),
    (6, 3, "ahz"),
    (8, 4, "az"),
    (9, 3, "hz"),
  ]
  (size, columns, letters) = shapes[rng.below(shapes.size)]
  words = model.random_words(edit rng, rng.below(40), "{letters}b") + ["a", "z", "h"]
  puzzle = model.Puzzle { words, columns, squares: List.filled(size, letters) }
  places = rng.between(1, 4)
  var leaders = leaders_for(puzzle, places)
  limits = if is_short { Limits { ..patient, max_job_work: 0 } } else { patient }
  tally = search(trie_of(words), edit leaders, limits, () => false) else panic("it gave up")
  expect tally.total() == leaders.family.member_count()
  expect leaders.entries.map(entry => Int(entry.score)) == puzzle.best_scores(places)
}

// Scores each grid in turn, with no bounds and no skipping.
fn best_of_every_grid(words: Trie, members: Family, places: Size) -> Leaderboard {
  var leaders = Leaderboard.new(members, places), counter = Scorer.new(words)
  letters = grid.list_letters(members.allowed[0])
  var board = members.first_member()
  for number in 0..letters.size.pow(board.letters.size) {
    var rest = number
    for square in 0..board.letters.size {
      board.letters[square] = letters[rest % letters.size]
      rest /= letters.size
    }

    score = counter.score(board)
    if score > leaders.score_to_beat() { _ = leaders.offer(board, score) }
  }

  leaders
}

test "with hundreds of words on eight or nine squares, it finds each of the best grids" {
  set_time_limit(120s)
  (size, columns) = each((8, 4), (8, 2), (9, 3), (9, 9))
  seed = each(1, 2, 3)
  var rng = random.new(seed)
  words = trie_of(model.uneven_words(edit rng, 300 * seed, "aehz"))
  members =
    Family.parse(model.Puzzle { words: [], columns, squares: List.filled(size, "aehz") }.pattern())
  expected = best_of_every_grid(words, members, 10 * seed)

  // With a free place, every rack would have to be laid out.
  var leaders = Leaderboard.new(members, expected.places)
  climb.run(words, edit leaders, seed, 1, () => true)
  climb.fill_places(words, edit leaders, () => false)
  tally = search(words, edit leaders, patient, () => false) else panic("it gave up")
  expect tally.total() == members.member_count() and not tally.ruled_out.is_zero()
  expect leaders.entries.map(entry => entry.score) == expected.entries.map(entry => entry.score)
  for entry in expected.entries {
    expect leaders.entries.has(entry) or entry.score == expected.score_to_beat()
  }
}

test "every grid of any nine letters is counted" {
  words: List<Text> = ["quizzical", "quiz", "ziz", "cal", "i"]
  var leaders = Leaderboard.new(Family.parse(".../.../..."), 1)
  _ = leaders.offer(Grid.parse("qui/xzz/cal"), 4)
  tally = search(trie_of(words), edit leaders, patient, () => false) else panic("it gave up")
  expect tally.total() == Nat.from_u64(26).pow(9) and leaders.entries[0].score == 5
}

test "it gives no tally if it's stopped, takes too long or doesn't suit the family" {
  puzzle = model.Puzzle {
    words: ["a", "ah", "haz", "zaza"],
    columns: 2,
    squares: List.filled(6, "ahz"),
  }

  words = trie_of(puzzle.words)
  var leaders = leaders_for(puzzle, 1)
  expect search(words, edit leaders, patient, () => true) is none
  expect search(words, edit leaders, Limits { ..patient, max_work_per_word: 0 }, () => false)
    is none
  expect search(words, edit leaders, Limits { ..patient, max_looseness: 0 }, () => false) is none
  expect not suits(Family.parse(each("[ab].", "...../.....")))
}
