import random
import ./helpers { demands_for, trie_of }
import ./model

test "a draft counts as it's written if that's allowed, or else as any image that is" (seed: u32) {
  puzzle = model.random_puzzle(seed, 300)
  var rng = random.new(seed)
  grids = puzzle.grids()
  stranger = model.random_grid(edit rng, puzzle.squares.size / puzzle.columns, puzzle.columns)
  for text in model.images(grids[rng.below(grids.size)]) + [stranger] {
    allowed = model.images(text).filter(image => grids.has(image))
    found = allowed_image(Family.parse(puzzle.pattern()), Grid.parse(text)).map(it => it.text())
    expect if found is some(image) { allowed.has(image) } else { allowed.is_empty() }
    if grids.has(text) { expect found == text }
  }
}

test "a draft's climb starts on its allowed image, or else keeps the letters that are allowed" {
  members = Family.parse("[b-d].[st]")
  (text, start) = each(("cat", "cat"), ("tac", "cat"), ("rot", "bot"), ("dog", "dos"))
  expect nearest_member(members, Grid.parse(text)).text() == start
}

test "the draft is offered if it can be, or else the richest grid one swap from it" (seed: u32) {
  puzzle = model.random_puzzle(seed, 100)
  var rng = random.stream(seed, 2)
  (members, wishes) = (Family.parse(puzzle.pattern()), puzzle.random_wishes(seed))
  images = puzzle.grids().flat_map(text => model.images(text))
  var written = copy images[rng.below(images.size)].bytes
  (a, b) = (rng.below(written.size), rng.below(written.size))
  if written[a] != '/' and written[b] != '/' {
    if rng.below(2) == 0 {
      written.swap(a, b)
    } else {
      written[a] = model.random_text(edit rng, 1)[0]
    }
  }

  text = written.utf8_lossy()
  good = puzzle.grids().filter(each => wishes.fit(each)).flat_map(each => model.images(each))
  promised = good.filter(each => if good.has(text) {
    each == text
  } else {
    model.is_one_swap_apart(text, each)
  })

  var leaders = Leaderboard.new(members, 9, demands_for(members.shape, wishes))
  words = trie_of(puzzle.words)
  start = offer(words, edit leaders, Grid.parse(text))
  expect members.has(start) and leaders.entries.size == Int(not promised.is_empty())
  entry = leaders.entries.first() else return
  expect model.images(entry.grid.text()).any(image => promised.has(image))
  expect entry.score == promised.map(each => model.score(puzzle.words, each)).max()
  expect model.images(start.text()).has(entry.grid.text())
}
