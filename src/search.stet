// Searches a whole family for its best grids. Families that are too large are divided, and the rest
// are searched by branch and bound, on all cores. A family is also divided until its fixed squares
// spell the theme.
//
// The work goes in rounds. Every family in a round starts from the same leaderboard, and their
// finds are offered in order afterward, so the answer doesn't depend on the number of cores.
part proofs/search

import big { Nat }
import parallel
import ./branch { Limits, Outcome, are_accounted_for }
import ./climb
import ./family { Family }
import ./fit
import ./grid { Grid }
import ./leaderboard { Entry, Leaderboard }
import ./mirror { same_puzzle }
import ./pin
import ./rack
import ./rules { score_of }
import ./scorer { Scorer }
import ./split { Cut, have_puzzle }
import ./tally { Tally }
import ./trie { Trie }

const families_per_round = 64

// While there are too few families to keep the cores busy, much smaller ones are divided.
const short_round_divisor = 32

// Each grid of the leaderboard's family is either in the tally or in one of the `open` families.
pub type Search {
  pub readonly words: read Trie,
  pub readonly leaders: Leaderboard,
  pub readonly tally: Tally,
  open: List<Family>,
  limits: Limits,
}
  // A grid is only dropped once it's settled, or if a mirror image of it is still open.
  claim are_accounted_for(@words, @leaders.family, @leaders, @open)

// The better the grids that are already on the leaderboard, the more can be ruled out.
pub fn Search.new(words: Trie, take leaders: Leaderboard, limits: Limits = Limits {}) -> Search {
  claim result.words == words and result.leaders == old leaders

  if pin.advise(leaders.demands, leaders.family) is :rule_out {
    return Search.ruled_out(words, leaders, limits)
  }

  proof whole_family_is_open(words, leaders)
  Search { words, open: [leaders.family], leaders, tally: Tally {}, limits }
}

// Returns a search that's already complete, since no member fits.
pub fn Search.ruled_out(
  words: Trie,
  take leaders: Leaderboard,
  limits: Limits = Limits {},
) -> Search {
  proved require leaders.demands.exclude(leaders.family)
  claim result.words == words and result.leaders == old leaders

  tally = Tally { ruled_out: leaders.family.member_count() }
  proof fitting_members_are_open(words, leaders.family, leaders, [])
  Search { words, open: [], leaders, tally, limits }
}

// Says whether every grid has been dealt with, which makes the leaders the best possible.
pub fn Search.is_complete(self) -> Bool {
  claim result == @open.is_empty()
  claim if result { @tally.total() == @leaders.family.member_count() }

  // If any allowed grid fits, there's a leader, and that grid spells no more words.
  claim if result {
    every board: Grid {
      if @leaders.family.has(board) and @leaders.demands.fit(board) {
        @leaders.entries.size > 0 and score_of(@words, board) <= @leaders.entries[0].score
      }
    }
  }

  // With no theme and no bans, there's always a leader.
  claim if result and not @leaders.demands.are_given { @leaders.entries.size > 0 }

  // A puzzle that fits is only left out if all the places are taken, and it beats none of them.
  claim if result {
    every board: Grid {
      if @leaders.family.has(board)
          and @leaders.demands.fit(board)
          and not @leaders.entries.any(entry => same_puzzle(entry.grid, board)) {
        @leaders.entries.size == @leaders.places
          and every entry in @leaders.entries { score_of(@words, board) <= entry.score }
      }
    }
  }

  if not @open.is_empty() { return false }
  if @tally.total() != @leaders.family.member_count() {
    panic("the search lost count of the grids")
  }

  proof leaders_are_best(@words, @leaders)
  true
}

pub fn Search.open_count(self) -> Nat { member_count(@open) }

// Runs rounds until the search is complete, or `should_stop` says so between two of them.
pub fn Search.run(edit self, should_stop: fn() -> Bool) {
  claim @words == old @words
    and @leaders.family == old @leaders.family
    and @leaders.demands == old @leaders.demands
    and @leaders.places == old @leaders.places
  claim @leaders.includes(old @leaders)

  proof leaderboard.includes_itself(@leaders)
  if should_stop() { return }
  @advance()
  if @is_complete() { return }

  // These are only worth their time for a family that takes more than a round.
  spec before = @leaders
  climb.fill_places(@words, edit @leaders, should_stop)
  spec filled = @leaders
  proof leaders_go_on(@words, before, filled, @open)
  if rack.search(@words, edit @leaders, rack.Limits {}, should_stop) is some(tally) {
    (@tally, @open) = (tally, [])
  }

  proof leaderboard.includes_chain(@leaders, filled, old @leaders)
  while not @is_complete() and not should_stop() { @advance() }
}

// Runs a round. Taking the newest families first keeps the list short.
fn Search.advance(edit self) {
  claim @words == old @words
    and @leaders.family == old @leaders.family
    and @leaders.demands == old @leaders.demands
    and @leaders.places == old @leaders.places
  claim @leaders.includes(old @leaders)

  round = @open.split_off(max(@open.size - families_per_round, 0))
  var limits = copy @limits
  if round.size < families_per_round { limits.max_steps /= short_round_divisor }
  outcomes = parallel.map(round, members => examine(@words, members, @leaders, limits))
  proof leaderboard.includes_itself(@leaders)
  for done, outcome in take outcomes {
    spec (earlier, was_open, ended) = (@leaders, @open, outcome)
    @leaders.offer_all(outcome.finds)
    @tally.add(outcome.tally)
    @open.extend(outcome.unfinished)
    proof family_is_done(@words, old @leaders, earlier, @leaders, was_open, round, done, ended)
  }
}

fn examine(words: Trie, members: Family, leaders: Leaderboard, limits: Limits) -> Outcome {
  claim result.loses_nothing(words, members, leaders)

  proof open_puzzles_are_not_lost(words, members, leaders)
  if words.word_count <= leaders.score_to_beat() {
    outcome = Outcome { tally: Tally { ruled_out: members.member_count() } }
    proof words_are_too_few(words, members, leaders, outcome)
    return outcome
  }

  proof only_misfits_are_lost(words, members, leaders)
  match pin.advise(leaders.demands, members) {
    :rule_out => return narrowed(members, [])
    :narrow(fewer) => return narrowed(members, [fewer])
    :pin(letter, squares) => {
      return divided(members, Cut { square: squares.trailing_zeros(), letters: u32(1) << letter })
    }
    :search => {}
  }

  if members.allowed.all(choices => choices.is_power_of_two()) {
    var counter = Scorer.new(words)
    board = members.first_member()
    find = Entry { grid: board, score: counter.score(board) }
    outcome = Outcome { finds: [find], tally: Tally { scored: Nat.from_u64(1) } }
    proof only_member_is_found(words, members, leaders, outcome)
    return outcome
  }

  outcome = branch.explore(words, members, leaders, limits)
    else return divided(members, split.even_cut(members))
  if outcome.unfinished.is_empty() or split.mirrored_square(members) is none { return outcome }

  // It's a long search, so starting again without the mirror images is quicker than finishing it.
  Outcome { ..divided(members, split.even_cut(members)), finds: outcome.finds }
}

// Rules out the members that none of the `kept` families has.
fn narrowed(members: Family, take kept: List<Family>) -> Outcome {
  ruled_out =
    members.member_count().checked_sub(member_count(kept)) else panic("a narrowed family has grown")
  Outcome { tally: Tally { ruled_out }, unfinished: kept }
}

fn divided(members: Family, cut: Cut) -> Outcome {
  claim every board: Grid {
    if members.has(board) { have_puzzle(result.unfinished, board) }
  }

  parts = split.divide(members, cut)
  Outcome { tally: Tally { mirrored: member_count(parts.mirrored) }, unfinished: parts.kept }
}

fn member_count(families: [Family]) -> Nat {
  var count = Nat.zero()
  for members in families { count = count.add(members.member_count()) }
  count
}
