// A slow and obvious version of the rules, for the tests to compare against. It works on text, and
// calls nothing of the program's.
import random

// Returns the different words that a grid such as "cat/ore" spells, in alphabetical order.
pub fn words_in(words: [Text], grid: Str) -> List<Text> {
  rows = grid.split('/').list()
  Set.of(words).keys().filter(word => can_finish(rows, word, [])).sorted()
}

pub fn score(words: [Text], grid: Str) -> Int { words_in(words, grid).size }

// `path` has the row and column of each of the word's letters so far.
fn can_finish(rows: [Str], word: Str, path: [(Int, Int)]) -> Bool {
  if path.size == word.size { return true }
  for row, line in rows {
    for column, letter in line.bytes {
      if letter != word[path.size] or path.has((row, column)) { continue }
      if path.last() is some((r, c)) and ((r - row).abs() > 1 or (c - column).abs() > 1) {
        continue
      }

      if can_finish(rows, word, path + [(row, column)]) { return true }
    }
  }

  false
}

// With so few letters, most words have several paths or nearly have one. These include vowels and
// consonants, and both ends of the alphabet.
pub const few_letters = "aehoyz"

pub fn random_text(edit rng: random.Rng, size: Size, letters: Str = few_letters) -> Text {
  var text = ""
  for _ in 0..size { text.push_char(Char(letters[rng.below(letters.size)])) }
  text
}

// The list isn't sorted, and may have repeats.
pub fn random_words(edit rng: random.Rng, count: Size, letters: Str = few_letters) -> List<Text> {
  List.filled_by(count, _ => random_text(edit rng, rng.between(1, 6), letters))
}

// As in a real list, some letters are far more common than others, and many words start alike.
// They have up to nine letters.
pub fn uneven_words(edit rng: random.Rng, count: Size, letters: Str) -> List<Text> {
  var bag = ""
  for letter in letters.chars {
    for _ in 0..rng.between(1, 5) { bag.push_char(letter) }
  }

  var words = List<Text>()
  while words.size < count {
    start = if words.is_empty() or rng.below(2) == 0 { "" } else { words[rng.below(words.size)] }
    word = "{start}{random_text(edit rng, rng.between(1, 5), bag)}"
    if word.size <= 9 { words.push(word) }
  }

  words
}

pub fn random_grid(edit rng: random.Rng, rows: Size, columns: Size) -> Text {
  List.filled_by(rows, _ => random_text(edit rng, columns)).join("/")
}

test "the model finds words along touching squares, and reuses none" {
  words: List<Text> = ["cat", "cat", "act", "rat", "tat", "core", "toe", "cot"]
  expect words_in(words, "cat/ore") == ["cat", "core", "rat"]
}

pub data Wishes { theme: List<Text> = [], banned: List<Text> = [] }

// A grid fits if it spells every theme word and no banned word.
pub fn Wishes.fit(self, grid: Str) -> Bool {
  @theme.all(word => score([word], grid) == 1) and score(@banned, grid) == 0
}

// Says whether the grid has enough of each letter for each theme word, wherever they are.
pub fn Wishes.has_letters(self, grid: Str) -> Bool {
  @theme.all(word => word.bytes.all(letter => {
    word.bytes.count(each => each == letter) <= grid.bytes.count(each => each == letter)
  }))
}

// Most of the theme words are from paths in the grid, so it often has them all.
pub fn random_wishes(edit rng: random.Rng, grid: Str) -> Wishes {
  theme = List.filled_by(rng.below(4), _ => {
    if rng.below(8) == 0 { return random_text(edit rng, rng.between(1, 4)) }
    random_path(edit rng, grid)
  })

  Wishes { theme, banned: random_words(edit rng, rng.below(8)) }
}

// Returns the letters along a random path.
pub fn random_path(edit rng: random.Rng, grid: Str) -> Text {
  rows = grid.split('/').list()
  var path: List<(Int, Int)> = [(rng.below(rows.size), rng.below(rows[0].size))]
  for _ in 0..rng.below(20) {
    (row, column) = path[path.size - 1]
    next = (row + rng.between(-1, 1), column + rng.between(-1, 1))
    if 0 <= next.0 < rows.size and 0 <= next.1 < rows[0].size { path.push_unique(next) }
  }

  path.map(((row, column)) => rows[row][column]).utf8_lossy()
}

// A family of grids, with the letters that each square allows.
pub data Puzzle { words: List<Text>, columns: Size, squares: List<Text> }

// Returns a puzzle of at most `max_grids` grids. Its squares often allow the same letters as each
// other, so many such puzzles are symmetrical.
pub fn random_puzzle(seed: u32, max_grids: Size) -> Puzzle {
  var rng = random.new(seed)
  (rows, columns) = (rng.between(1, 3), rng.between(1, 3))
  sets = List.filled_by(rng.between(1, 3), _ => {
    var letters = copy few_letters.bytes
    rng.shuffle(edit letters)
    letters[..rng.between(2, letters.size)].sorted().utf8_lossy()
  })

  var squares = List.filled_by(rows * columns, _ => sets[rng.below(sets.size)])
  while grid_count(squares) > max_grids {
    edit narrowed = squares[rng.below(squares.size)]
    if narrowed.size > 1 { narrowed.truncate(narrowed.size - 1) }
  }

  Puzzle { words: random_words(edit rng, rng.below(120)), columns, squares }
}

fn grid_count(squares: [Text]) -> Int {
  var count = 1
  for letters in squares { count *= letters.size }
  count
}

pub fn Puzzle.random_wishes(self, seed: u32) -> Wishes {
  var rng = random.stream(seed, 1)
  grids = @grids()
  random_wishes(edit rng, grids[rng.below(grids.size)])
}

pub fn Puzzle.pattern(self) -> Text {
  @squares.chunks(@columns).map(row => row.map(letters => "[{letters}]").join("")).join("/")
}

pub fn Puzzle.grids(self) -> List<Text> {
  var starts: List<Text> = [""]
  for square, letters in @squares {
    separator = if square > 0 and square % @columns == 0 { "/" } else { "" }
    starts = starts.flat_map(start => letters.char_list().map(c => "{start}{separator}{c}"))
  }

  starts
}

// Says whether two grids differ in one square, or by a trade between two.
pub fn is_one_swap_apart(a: Str, b: Str) -> Bool {
  changed = List.filled_by(a.size, i => i).filter(i => a[i] != b[i])
  changed.size == 1 or (changed is [i, j] and a[i] == b[j] and a[j] == b[i])
}

// Returns every way to turn or flip a grid that keeps its shape. Some may be the same.
pub fn images(grid: Str) -> List<Text> {
  var rows = grid.split('/').map(row => copy row.bytes), found = List<Text>()
  height = rows.size
  for _ in 0..4 {
    rows = List.filled_by(rows[0].size, column => rows.reversed().map(row => row[column]))
    if rows.size != height { continue }
    for image in [rows, rows.reversed()] {
      found.push(image.map(row => row.utf8_lossy()).join("/"))
    }
  }

  found
}

// Scores every grid that fits, and returns the best `count` scores. Mirror images count as one
// grid.
pub fn Puzzle.best_scores(self, count: Size, wishes: Wishes = Wishes {}) -> List<Int> {
  var seen = Set<Text>(), scores = List<Int>()
  for grid in @grids() {
    if seen.has(grid) or not wishes.fit(grid) { continue }
    seen.extend(images(grid))
    scores.push(score(@words, grid))
  }

  copy scores.sorted().reversed().first_items(count)
}
