import random
import ./helpers { demands_for, trie_of }
import ./model { Wishes }

test "no round is needed if the bans alone, or the theme's letters, leave no grid" (seed: u32) {
  puzzle = model.random_puzzle(seed, 300)
  var rng = random.stream(seed, 2)
  theme_size = each(0, rng.between(1, 3))
  wishes = Wishes {
    theme: List.filled_by(theme_size, _ => model.random_text(edit rng, rng.between(1, 3))),
    banned: List.filled_by(rng.below(12), _ => model.random_text(edit rng, 2)),
  }

  (members, grids) = (Family.parse(puzzle.pattern()), puzzle.grids())
  asked = Request {
    words: trie_of([]),
    members,
    demands: demands_for(members.shape, wishes),
    drafted: none,
    effort: Effort { climbs: 1, draft: none, time_limit: none },
  }

  // It's stopped before its first round.
  rivals = asked.search(() => true)
  if not grids.any(text => Wishes { banned: wishes.banned }.fit(text))
      or not grids.any(text => wishes.has_letters(text)) {
    expect rivals.is_complete()
  }

  if grids.any(text => wishes.fit(text)) { expect not rivals.is_complete() }
}
