// Searches a whole family for its best grids. Families that are too large are divided, and the rest
// are searched by branch and bound, on all cores.
//
// The work goes in rounds. Every family in a round starts from the same leaderboard, and their
// finds are offered in order afterward, so the answer doesn't depend on the number of cores.
import big { Nat }
import parallel
import ./branch { Limits, Outcome }
import ./climb
import ./family { Family }
import ./leaderboard { Entry, Leaderboard }
import ./rack
import ./scorer { Scorer }
import ./split
import ./tally { Tally }
import ./trie { Trie }

const families_per_round = 64

// While there are too few families to keep the cores busy, much smaller ones are divided.
const short_round_divisor = 32

// Each grid of the leaderboard's family is either in the tally or in one of the `open` families.
pub type Search {
  pub readonly leaders: Leaderboard,
  pub readonly tally: Tally,
  open: List<Family>,
  limits: Limits,
}

// The better the grids that are already on the leaderboard, the more can be ruled out.
pub fn Search.new(take leaders: Leaderboard, limits: Limits = Limits {}) -> Search {
  Search { open: [leaders.family], leaders, tally: Tally {}, limits }
}

// Says whether every grid has been dealt with, which makes the leaders the best possible.
pub fn Search.is_complete(self) -> Bool {
  claim if result {
    @open.is_empty() and @tally.total() == @leaders.family.member_count()
  }

  if not @open.is_empty() { return false }
  if @tally.total() != @leaders.family.member_count() {
    panic("the search lost count of the grids")
  }

  true
}

pub fn Search.open_count(self) -> Nat { member_count(@open) }

// Runs rounds until the search is complete, or `should_stop` says so between two of them.
pub fn Search.run(edit self, words: Trie, should_stop: fn() -> Bool) {
  if should_stop() { return }
  @advance(words)
  if @is_complete() { return }

  // These are only worth their time for a family that takes more than a round.
  climb.fill_places(words, edit @leaders, should_stop)
  if rack.search(words, edit @leaders, rack.Limits {}, should_stop) is some(tally) {
    (@tally, @open) = (tally, [])
  }

  while not @is_complete() and not should_stop() { @advance(words) }
}

// Runs a round. Taking the newest families first keeps the list short.
fn Search.advance(edit self, words: Trie) {
  round = @open.split_off(max(@open.size - families_per_round, 0))
  var limits = copy @limits
  if round.size < families_per_round { limits.max_steps /= short_round_divisor }
  outcomes = parallel.map(round, members => examine(words, members, @leaders, limits))
  for outcome in take outcomes {
    // allow(slow-guard): Few grids are offered, and each should be checked against the family.
    for find in outcome.finds { _ = @leaders.offer(find.grid, find.score) }
    @tally.add(outcome.tally)
    @open.extend(outcome.unfinished)
  }
}

fn examine(words: Trie, members: Family, leaders: Leaderboard, limits: Limits) -> Outcome {
  if words.word_count <= leaders.score_to_beat() {
    return Outcome { tally: Tally { ruled_out: members.member_count() } }
  }

  if members.allowed.all(choices => choices.is_power_of_two()) {
    var counter = Scorer.new(words)
    board = members.first_member()
    find = Entry { grid: board, score: counter.score(board) }
    return Outcome { finds: [find], tally: Tally { scored: Nat.from_u64(1) } }
  }

  outcome = branch.explore(words, members, leaders, limits) else return divided(members)
  if outcome.unfinished.is_empty() or split.mirrored_square(members) is none { return outcome }

  // It's a long search, so starting again without the mirror images is quicker than finishing it.
  Outcome { ..divided(members), finds: outcome.finds }
}

fn divided(members: Family) -> Outcome {
  parts = split.divide(members)
  Outcome { tally: Tally { mirrored: member_count(parts.mirrored) }, unfinished: parts.kept }
}

fn member_count(families: [Family]) -> Nat {
  var count = Nat.zero()
  for members in families { count = count.add(members.member_count()) }
  count
}
