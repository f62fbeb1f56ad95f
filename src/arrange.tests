import random
import ./grid { Grid }
import ./model

fn coded(word: Str) -> Coded {
  var code: Coded = 0
  for position, byte in word.bytes {
    times_before = word.bytes[..position].count(other => other == byte)
    code |= u64(code_of(byte - 'a', times_before)) << (7 * position)
  }

  code
}

// Returns each different order of the letters.
fn orders_of(letters: Str) -> List<Text> {
  if letters.is_empty() { return [""] }
  Set.of(letters.char_list()).keys().flat_map(first => {
    (before, after) = letters.cut_text("{first}")
    orders_of("{before}{after else ""}").map(rest => "{first}{rest}")
  })
}

fn check_tiles(tiles: Str, columns: Size, words: [Text], seed: u32) {
  outline = Shape { rows: tiles.size / columns, columns }
  grids = orders_of(tiles)
    .map(order => Grid { shape: outline, letters: Grid.parse(order).letters }.text())
  scores = grids.map(text => model.score(words, text))
  score_to_beat = scores[seed % scores.size] - seed % 2

  plan = Plan.new(outline)
  var arranger = Arranger.new(plan)
  found = arranger.arrange(Grid.parse(tiles).letters, words.map(word => coded(word)), score_to_beat)
  hopeful =
    found.hopeful.map(letters => Grid { shape: outline, letters: letters[..tiles.size] }.text())
  expect hopeful.size + found.ruled_out + found.mirrored == grids.size

  // The bound of a whole grid is its score, or with too many planes, the number of words.
  covered = Set.of(hopeful.flat_map(text => model.images(text)))
  for index, text in grids {
    bound = if arranger.plane_count > max_planes { words.size } else { scores[index] }
    expect covered.has(text) == (bound > score_to_beat)
  }
}

fn words_from(edit rng: random.Rng, tiles: Str, count: Size) -> List<Text> {
  Set.of(List.filled_by(count, _ => {
    var letters = copy tiles.bytes
    rng.shuffle(edit letters)
    letters[..rng.between(1, tiles.size)].utf8_lossy()
  })).keys()
}

test "it keeps an image of each grid that beats the score, and counts every grid" (seed: u32) {
  var rng = random.new(seed)
  (size, columns) = [(1, 1), (3, 3), (4, 1), (4, 2), (5, 5), (6, 2), (6, 3)][rng.below(7)]
  tiles = model.random_text(edit rng, size, "aehz").bytes.sorted().utf8_lossy()
  check_tiles(tiles, columns, words_from(edit rng, tiles, rng.below(20)), seed)
}

test "nine tiles, with many planes or too many" {
  var rng = random.new(1)
  tiles = each("aaahhhhzz", "aaaaaaahz")
  check_tiles(tiles, 3, words_from(edit rng, tiles, 6), 5)
}

test "words can fill several blocks" {
  words = orders_of("abcdez")
  (plan, tiles) = (Plan.new(Shape { rows: 2, columns: 3 }), Grid.parse("abcdez").letters)
  score = model.score(words, "abc/dez")  // Every grid has the same.
  var arranger = Arranger.new(plan)
  expect arranger.arrange(tiles, words.map(word => coded(word)), score - 1).hopeful.size == 180
  expect arranger.arrange(tiles, words.map(word => coded(word)), score).hopeful.is_empty()
}

test "with too many planes, the number of words can still rule out every grid" {
  check_tiles("eeeeeh", 3, ["e", "he", "eeheee"], 0)
}
